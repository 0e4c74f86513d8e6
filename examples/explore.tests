import server/scenarios { run_command }
import ../tests/samples { Letter, five_each, hardware, thesaurus_of }

// Runs the explorer on those lines with a window of 1, and returns the lines that it prints.
fn explored(lines: [Text], tokens: Str) -> List<Text> {
  text = lines.join("\n")
  var printed = List<Text>()
  scenarios.run(main, autostart: false, files: [("in", text.bytes)], () => {
    run = run_command("--window 1 in {tokens}")
    expect run.exit_code == 0 and run.stderr == ""
    printed = run.stdout.lines().map(line => "{line}")
  })

  printed
}

test "a token with an empty profile is named, and the rest are judged" with scenarios {
  expect explored(hardware(), "bolt screw rivet banana").last_items(3) == [
    `"rivet" has no associations to compare`,
    "The odd one out",
    "  banana                 0.55  has less of steel (1 before)",
  ]
}

test "rare tokens and empty profiles are left out together" with scenarios {
  expect explored(hardware(), "washer bolt rivet screw rivet banana nail").last_items(4) == [
    `"nail" lacks evidence: it has 1 occurrence, and needs 5`,
    `"rivet", "washer" have no associations to compare`,
    "The odd one out",
    "  banana                 0.55  has less of steel (1 before)",
  ]
}

test "an empty profile is named even if too few tokens remain for a verdict" with scenarios {
  printed = explored(hardware(), each("rivet", "bolt rivet", "bolt rivet screw bolt"))
  expect printed.last() == `"rivet" has no associations to compare`
  expect not printed.has("The odd one out")
}

test "it says whether the odd one has more or less of a context" with scenarios {
  only_car = five_each(["the cat", "the dog", "the car drives"])
  expect explored(only_car, "cat dog car").last()
    == "  car                    0.39  has more of drives (1 after)"

  all_but_car = five_each(["the cat drives", "the dog drives", "the car"])
  expect explored(all_but_car, "cat dog car").last()
    == "  car                    0.57  has less of drives (1 after)"
}

type Noun = cat | dog | car
data Mention { noun: Noun, next: Letter }

test "each reason is printed with its own direction" (mentions: List<Mention>) with scenarios {
  lines = Noun.all.map(noun => "the {noun.name}")
    + mentions.map(mention => "the {mention.noun.name} {mention.next.name}")
  row = explored(five_each(lines), "cat dog car").last() else panic("expected a verdict")
  match thesaurus_of(lines, window: 1).odd_one_out(["cat", "dog", "car"], max_contexts: 3) {
    :tie(tied) => expect row == "  is a tie between {tied.join(", ")}"
    :odd(odd) => {
      reasons = odd.contexts.map(cited => match cited.outlier_has {
        :more => "has more of {cited.context}"
        :less => "has less of {cited.context}"
      })

      expect row.starts_with("  {odd.token} ") and row.ends_with("  {reasons.join(", ")}")
    }
  }
}
