import shlex
import server/scenarios { run_command }
import ../tests/model
import ../tests/samples { Letter, catalog, five_each, hardware, shop, spelled, thesaurus_of }

// Runs the explorer on those lines with a window of 1, and returns the lines that it prints.
fn explored(lines: [Text], arguments: Str) -> List<Text> {
  output(lines.join("\n"), arguments).lines().map(line => "{line}")
}

// All that the explorer prints for a file that holds this text, with a window of 1.
fn output(text: Str, arguments: Str) -> Text { output_by_default(text, "--window 1 {arguments}") }

// The same, with no option but those in the arguments.
fn output_by_default(text: Str, arguments: Str) -> Text {
  var printed = ""
  scenarios.run(main, autostart: false, files: [("in", text.bytes)], () => {
    run = run_command("in {arguments}")
    expect run.exit_code == 0 and run.stderr == ""
    printed = run.stdout
  })

  printed
}

const readme_titles: [u8] = embed "titles.txt"

test "the explorer prints what the README shows" with scenarios {
  expect output(readme_titles.utf8_lossy(), `--groups --keep-apart "m8 m10" bolt`).lines() == [
    "Substitutes for bolt",
    "  screw                  0.98  brass (1 before), m10 (1 after), m8 (1 after)",
    "  hinge                  0.11  steel (1 before)",
    "Companions of bolt",
    "  m8                     5.44  m8 (1 after)",
    "  steel                  2.77  steel (1 before)",
    "  m10                    2.36  m10 (1 after)",
    "Groups",
    "  bolt, screw            0.98  brass (1 before), m10 (1 after), m8 (1 after)",
    "Tokens with no group: 4",
    "Tokens that lack evidence: 5",
  ]
}

test "by default, the window is 2, and there are five substitutes with three contexts each"
    with scenarios {
  titles = five_each(List.filled_by(7, number => "buy new steel p{number} m8 zinc box"))
  expect output_by_default(titles.join("\n"), "p0").lines() == [
    "Substitutes for p0",
    "  p1                     1.00  steel (1 before), new (2 before), m8 (1 after)",
    "  p2                     1.00  steel (1 before), new (2 before), m8 (1 after)",
    "  p3                     1.00  steel (1 before), new (2 before), m8 (1 after)",
    "  p4                     1.00  steel (1 before), new (2 before), m8 (1 after)",
    "  p5                     1.00  steel (1 before), new (2 before), m8 (1 after)",
    "Companions of p0",
    "  m8                    10.85  m8 (1 after)",
    "  new                   10.85  new (2 before)",
    "  steel                 10.85  steel (1 before)",
    "  zinc                  10.85  zinc (2 after)",
  ]
}

test "a token with an empty profile is named, and the rest are judged" with scenarios {
  expect explored(hardware(), "bolt screw rivet banana").last_items(3) == [
    `"rivet" has no associations to compare`,
    "The odd one out",
    "  banana                 0.55  has less of steel (1 before)",
  ]
}

test "rare tokens and empty profiles are left out together" with scenarios {
  expect explored(hardware(), "washer bolt rivet screw rivet banana nail").last_items(4) == [
    `"nail" lacks evidence: it has 1 occurrence, and needs 5`,
    `"rivet", "washer" have no associations to compare`,
    "The odd one out",
    "  banana                 0.55  has less of steel (1 before)",
  ]
}

test "an empty profile is named even if too few tokens remain for a verdict" with scenarios {
  printed = explored(hardware(), each("rivet", "bolt rivet", "bolt rivet screw bolt"))
  expect printed.last() == `"rivet" has no associations to compare`
  expect not printed.has("The odd one out")
}

test "it says whether the odd one has more or less of a context" with scenarios {
  only_car = five_each(["the cat", "the dog", "the car drives"])
  expect explored(only_car, "cat dog car").last()
    == "  car                    0.39  has more of drives (1 after)"

  all_but_car = five_each(["the cat drives", "the dog drives", "the car"])
  expect explored(all_but_car, "cat dog car").last()
    == "  car                    0.57  has less of drives (1 after)"
}

type Noun = cat | dog | car
data Mention { noun: Noun, next: Letter }

test "each reason is printed with its own direction" (mentions: List<Mention>) with scenarios {
  lines = Noun.all.map(noun => "the {noun.name}")
    + mentions.map(mention => "the {mention.noun.name} {mention.next.name}")
  row = explored(five_each(lines), "cat dog car").last() else panic("expected a verdict")
  book = thesaurus_of(five_each(lines), window: 1)
  match book.odd_one_out(["cat", "dog", "car"], max_contexts: 3) {
    :tie(tied) => expect row == "  is a tie between {tied.join(", ")}"
    :odd(odd) => {
      reasons = odd.contexts.map(cited => match cited.outlier_has {
        :more => "has more of {cited.context}"
        :less => "has less of {cited.context}"
      })

      expect row.starts_with("  {odd.token} ") and row.ends_with("  {reasons.join(", ")}")
    }
  }
}

test "--groups prints each group and the sizes of the two lists, after the rest" with scenarios {
  tokens = each("", "bolt screw banana washer nail")
  expect explored(catalog(), "--groups {tokens}")
    == explored(catalog(), tokens) + [
      "Groups",
      "  banana, plantain       1.00  ripe (1 before), bunch (1 after)",
      "  screw, bolt, stud       1.00  m8 (1 after), steel (1 before)",
      "Tokens with no group: 5",
      "Tokens that lack evidence: 1",
    ]
}

test "an empty file has no groups" with scenarios {
  expect explored([], "--groups")
    == ["Groups", "Tokens with no group: 0", "Tokens that lack evidence: 0"]
}

test "a group's line has up to three contexts" with scenarios {
  lines = five_each(["a x b", "a y b", "c x d", "c y d"])
  expect explored(lines, "--groups")
    .has("  x, y                   1.00  a (1 before), c (1 before), b (1 after)")
}

// The members that are printed for each group.
fn grouped(lines: [Text], flags: Str) -> List<Text> {
  rows = explored(lines, "--groups {flags}").filter(line => line.starts_with("  "))
  rows.map(row => "{row.trim().cut_text("  ").0}")
}

test "each setting has a flag" with scenarios {
  chain = five_each(["a x b", "a y b", "a z b", "c x d", "e z f"])
  expect grouped(chain, "") == [] and grouped(chain, "--min-similarity 0.4") == ["x, y"]

  cars = five_each(["red car", "blue car"])
  expect grouped(cars, "") == [] and grouped(cars, "--min-shared-contexts 1") == ["blue, red"]

  spices = five_each(["add salt now", "add pepper now", "salt"]) + ["salt pepper", "salt pepper"]
  expect grouped(spices, "") == [] and grouped(spices, "--allow-companions") == ["salt, pepper"]
}

test "each use of --keep-apart is a list of its own" with scenarios {
  expect grouped(catalog(), "--keep-apart 'bolt screw nail anvil'")
    == ["banana, plantain", "bolt, stud"]
  expect grouped(catalog(), "--keep-apart 'bolt washer bolt' --keep-apart 'washer screw'")
    == ["banana, plantain", "screw, bolt, stud"]
}

fn bolts_and_screws() -> List<Text> { five_each(["steel bolt m8", "steel screw m8"]) }

test "a list to keep apart isn't split at a comma or a no-break space, or joined to the next"
    with scenarios {
  expect grouped(bolts_and_screws(), "--keep-apart 'bolt screw'") == []

  flags = each(
    "--keep-apart bolt,screw",
    "--keep-apart 'bolt\u{a0}screw'",
    "--keep-apart bolt --keep-apart screw",
  )
  expect grouped(bolts_and_screws(), flags) == ["bolt, screw"]
}

test "a line is split at a space or a tab, but not at a no-break space" with scenarios {
  expect explored(["a b", "a\u{a0}b", "a\tb"], "--skip-repeats") == ["Repeats skipped: 1"]
  expect explored(["a b", "a\u{a0}b"], "--skip-repeats") == ["Repeats skipped: 0"]
}

test "without --groups, the settings for groups change nothing" with scenarios {
  expect explored(bolts_and_screws(), "--min-similarity 1 --keep-apart 'bolt screw' bolt")
    == explored(bolts_and_screws(), "bolt")
}

test "a setting that's out of range is refused, with or without --groups" with scenarios {
  groups = each("--groups", "")
  (flag, value) = each(
    ("--window", "0"),
    ("--min-similarity", "2"),
    ("--min-similarity", "1.01"),
    ("--min-similarity", "-0.01"),
    ("--min-similarity", "nan"),
    ("--min-shared-contexts", "0"),
  )
  scenarios.run(main, autostart: false, files: [("in", "red car".bytes)], () => {
    run = run_command("{groups} {flag} {value} in")
    expect run.exit_code == 2 and run.stdout == "" and run.stderr.contains(flag)
  })
}

test "a file that isn't UTF-8 is refused" with scenarios {
  scenarios.run(main, autostart: false, files: [("in", [u8(0xff)])], () => {
    run = run_command("--window 1 --skip-repeats --groups in bolt")
    expect run.exit_code == 1 and run.stdout == ""
  })
}

fn unevenly_spaced_shop() -> List<Text> {
  var lines = shop()
  lines[20] = "steel screw  m8 s1"
  lines
}

test "--skip-repeats skips lines that only differ in their spacing" with scenarios {
  expect explored(unevenly_spaced_shop(), "--skip-repeats --groups") == [
    "Repeats skipped: 28",
    "Groups",
    "  bolt, screw            1.00  steel (1 before), m8 (1 after)",
    "Tokens with no group: 2",
    "Tokens that lack evidence: 9",
  ]
}

test "without --skip-repeats, every line is counted" with scenarios {
  expect explored(unevenly_spaced_shop(), "--groups") == [
    "Groups",
    "  returns, shipping       1.00  free (1 before), today (1 after)",
    "  screw, bolt            1.00  steel (1 before), m8 (1 after)",
    "Tokens with no group: 5",
    "Tokens that lack evidence: 4",
  ]
}

test "the number skipped comes first, even if it's 0" with scenarios {
  expect explored([], "--skip-repeats") == ["Repeats skipped: 0"]

  lines = shop()[..10]
  expect explored(lines, "--skip-repeats bolt screw steel s1")
    == ["Repeats skipped: 0"] + explored(lines, "bolt screw steel s1")
}

test "a blank line is an empty sequence, but the file's last newline doesn't start one"
    with scenarios {
  expect explored(["", "a b", " \t", "a b\n"], "--skip-repeats") == ["Repeats skipped: 2"]
}

test "a line ends at LF, CR LF or a lone CR" with scenarios {
  ending = each("\n", "\r\n", "\r")
  text = "a b{ending}c d{ending}".repeat(5)
  expect output(text, "b c").lines() == [
    "Substitutes for b",
    "Companions of b",
    "  a                      5.98  a (1 before)",
    "Substitutes for c",
    "Companions of c",
    "  d                      5.98  d (1 after)",
  ]

  expect output(text, "--skip-repeats") == "Repeats skipped: 8\n"
}

test "a file may mix its endings, and CR LF is just one" with scenarios {
  (text, skipped) =
    each(("a b\r\na b\ra b\na b\r", 3), ("a b\r\rc d\r\r", 1), ("a b\r\n\r\nc d\r\n", 0))
  expect output(text, "--skip-repeats") == "Repeats skipped: {skipped}\n"
}

table Ending | characters: Str {
  lf         | "\n"
  cr         | "\r"
  cr_lf      | "\r\n"
}

data Line { letters: List<Letter>, ending: Ending }

fn file_of(lines: [Line]) -> Text {
  var text = ""
  for line in lines {
    text.add(line.letters.map(letter => letter.name).join(" "))

    // Without a space, an empty line's LF would make one ending with the CR before it.
    if text.ends_with("\r") and line.ending is :lf { text.add(" ") }
    text.add(line.ending.characters)
  }

  text
}

test "each line is one sequence, however it ends" (drawn: List<Line>) with scenarios {
  lines = drawn.flat_map(line => List.filled(5, line))
  sequences = spelled(lines.map(line => line.letters))
  text = each("", "\u{feff}") + file_of(lines)
  skipped = sequences.size - model.without_repeats(sequences).size
  expect output(text, "--skip-repeats") == "Repeats skipped: {skipped}\n"

  plain = file_of(lines.map(line => Line { ..line, ending: :lf }))
  expect output(text, "--groups a b c d e") == output(plain, "--groups a b c d e")

  for row in (output(text, "a").cut_text("Companions of a\n").1 else "").lines() {
    if not row.starts_with("  ") { continue }
    companion = try row.words().first()
    expect sequences.any(sequence => sequence.has("a") and sequence.has(companion))
  }
}

const clearing_screw = "\u{1b}[2Jscrew"

test "a control character is escaped in answers and in what they cite" with scenarios {
  lines = five_each(["steel bolt m8", "steel {clearing_screw} m8"])
  expect explored(lines, "bolt")[1]
    == `  \x1b[2Jscrew           1.00  steel (1 before), m8 (1 after)`
  expect explored(lines, "steel")[2] == `  \x1b[2Jscrew           4.10  \x1b[2Jscrew (1 after)`
}

test "matching and order go by the real token, and other characters print as they are"
    with scenarios {
  pair = five_each(["steel bolt m8", "steel {clearing_screw} m8"])
  expect grouped(pair, "--keep-apart 'bolt {clearing_screw}'") == []
  expect grouped(pair, `--keep-apart 'bolt \x1b[2Jscrew'`) == [`\x1b[2Jscrew, bolt`]

  titles = ["Bolt", "écrou", `a\b`, clearing_screw].map(token => "steel {token} m8")
  expect grouped(five_each(titles), "") == [`\x1b[2Jscrew, Bolt, a\b, écrou`]
}

test "a control character is escaped in headings and refusals" with scenarios {
  lines = five_each(["x\u{9b}y"])
  expect explored(lines, "'no\u{7f}'")
    == [`"no\x7f" lacks evidence: it has 0 occurrences, and needs 5`]
  expect explored(lines, "'x\u{9b}y'")
    == [`Substitutes for x\x9by`, `Companions of x\x9by`, `"x\x9by" has no associations to compare`]
}

fn as_printed(code: Int) -> Text {
  digits = "0123456789abcdef".char_list()
  if code <= 0x1f or 0x7f <= code <= 0x9f { return "\\x{digits[code / 16]}{digits[code % 16]}" }
  character(code)
}

fn character(code: Int) -> Text { "{Char.of(u32(code)) else panic("expected a character")}" }

// Every kind of line is printed, and every token in them ends with the mark.
fn output_with(mark: Str) -> Text {
  text = (catalog() + hardware()).map(line => marked(line, mark).join(" ")).join("\n")
  queries = ["bolt screw banana washer nail", "steel ripe bunch"]
  queries.map(query => output(text, "--groups {shlex.join(marked(query, mark))}")).join("")
}

fn marked(line: Str, mark: Str) -> List<Text> { line.words().map(word => "{word}{mark}") }

test "every kind of line escapes the control characters, and no others" with scenarios {
  set_time_limit(120s)
  plain = output_with("#")
  expect ["is a tie", "has less of", "lacks evidence", "no associations", "screw#, bolt#"].all(
    kind => plain.contains(kind)
  )

  for code in List.filled_by(0xa1, at => at + 1) + [0xad, 0x11b, 0x2028, 0x202e, 0x1f529] {
    token = "x{character(code)}y{character(code)}"
    expect output("", shlex.join([token]))
      .starts_with("\"x{as_printed(code)}y{as_printed(code)}\" lacks evidence")

    // In a file, these end a token.
    if " \t\n\u{c}\r".contains(character(code)) { continue }
    stand_in = "#".repeat(as_printed(code).char_count())
    expect output_with(character(code)) == output_with(stand_in).replace(stand_in, as_printed(code))
  }

  // No argument can hold this one.
  expect grouped(five_each(["a x\u{0} b", "a y b"]), "") == [`x\x00, y`]
}
