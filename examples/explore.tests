import server/scenarios { run_command }
import ../tests/samples { hardware }

// Runs the explorer on those lines with a window of 1, and returns the lines that it prints.
fn explored(lines: [Text], tokens: Str) -> List<Text> {
  text = lines.join("\n")
  var printed = List<Text>()
  scenarios.run(main, autostart: false, files: [("in", text.bytes)], () => {
    run = run_command("--window 1 in {tokens}")
    expect run.exit_code == 0 and run.stderr == ""
    printed = run.stdout.lines().map(line => "{line}")
  })

  printed
}

test "a token with an empty profile is named, and the rest are judged" with scenarios {
  expect explored(hardware(), "bolt screw rivet banana").last_items(3) == [
    `"rivet" has no associations to compare`,
    "The odd one out",
    "  banana                 0.55  steel (1 before)",
  ]
}

test "rare tokens and empty profiles are left out together" with scenarios {
  expect explored(hardware(), "washer bolt rivet screw rivet banana nail").last_items(4) == [
    `"nail" lacks evidence: it has 1 occurrence, and needs 5`,
    `"rivet", "washer" have no associations to compare`,
    "The odd one out",
    "  banana                 0.55  steel (1 before)",
  ]
}

test "an empty profile is named even if too few tokens remain for a verdict" with scenarios {
  printed = explored(hardware(), each("rivet", "bolt rivet", "bolt rivet screw bolt"))
  expect printed.last() == `"rivet" has no associations to compare`
  expect not printed.has("The odd one out")
}
