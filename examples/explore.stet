// Tries the package on a file of your own.
import cli
import io
import thesaurus {
  Counts, Distance, EmptyProfiles, GroupSettings, Similarity, Thesaurus, Threshold,
}

// No token can send a control character to the terminal. The cli library escapes its own messages.
claim before Console.print(line) { is_printable(line) }
claim never uses Console except [Console.print, cli.read, cli.report]

// Shows each token's substitutes and companions, and the odd one out if there are three or more.
data Explore {
  window: Distance = 2,                // how far to look on each side
  skip_repeats: Bool,                  // count a repeated sequence only once
  groups: Bool,                        // also show all the groups of substitutes
  min_similarity: Similarity = 0.5,    // the least similarity within a group
  min_shared_contexts: Threshold = 2,  // how many contexts a group has to share
  allow_companions: Bool,              // let companions share a group
  keep_apart: List<Text>,              // tokens to keep in separate groups, as in "yes no"
  file: cli.File,                      // a sequence on each line, with spaces between its tokens
  tokens: List<Text>,
}

Explore is cli.Cli { file as "FILE", tokens as "TOKEN" }

fn main() -> u8 {
  explore = cli.read<Explore>("explore") catch e { return cli.report(e) }
  text = with_line_feeds(io.read_text(explore.file.path()))
  var counts = Counts(explore.window, explore.skip_repeats)
  for line in text.lines() { counts.add(line.words().list()) }
  if counts.skip_repeats { print_line("Repeats skipped: {counts.repeats_skipped}") }
  book = Thesaurus(counts)

  for token in explore.tokens {
    print_entry(book, token) catch lack { print_line("{lack}") }
  }

  known = Set.of(explore.tokens.filter(token => book.has_evidence(token)))
  var empty = List<Text>(), rest = List<Text>()
  for token in known.keys().sorted() {
    if book.associations(token).is_empty() { empty.push(token) } else { rest.push(token) }
  }

  if not empty.is_empty() { print_line("{EmptyProfiles { tokens: empty }}") }
  if rest.size >= 3 { print_odd_one_out(book, rest) }
  if explore.groups { print_groups(book, explore.group_settings()) }
  0
}

// A line may also end at CR LF or a lone CR, and `lines` doesn't know the second.
fn with_line_feeds(text: Str) -> Text { text.replace("\r\n", "\n").replace("\r", "\n") }

fn Explore.group_settings(self) -> GroupSettings {
  GroupSettings {
    min_similarity: @min_similarity,
    min_shared_contexts: @min_shared_contexts,
    allow_companions: @allow_companions,
    keep_apart: @keep_apart.map(list => list.words().map(token => "{token}")),
  }
}

fn print_entry(book: Thesaurus, token: Str) {
  substitutes = book.substitutes(token, limit: 5, max_contexts: 3)
  print_line("Substitutes for {token}")
  for each in substitutes {
    print_row(each.token, each.similarity, each.contexts.map(cited => "{cited.context}"))
  }

  print_line("Companions of {token}")
  for each in book.companions(token, limit: 5, max_contexts: 3) {
    print_row(each.token, each.score, each.contexts.map(cited => "{cited.context}"))
  }
}

fn print_odd_one_out(book: Thesaurus, tokens: [Str]) {
  print_line("The odd one out")
  match book.odd_one_out(tokens, max_contexts: 3) {
    :odd(odd) => {
      reasons = odd.contexts.map(cited => "has {cited.outlier_has} of {cited.context}")
      print_row(odd.token, odd.similarity, reasons)
    }
    :tie(tied) => print_line("  is a tie between {tied.join(", ")}")
  }
}

fn print_groups(book: Thesaurus, settings: GroupSettings) {
  grouping = book.groups(settings, max_contexts: 3)
  print_line("Groups")
  for group in grouping.groups {
    print_row(
      group.members.join(", "),
      group.similarity,
      group.contexts.map(cited => "{cited.context}"),
    )
  }

  print_line("Tokens with no group: {grouping.ungrouped.size}")
  print_line("Tokens that lack evidence: {grouping.lacking_evidence.size}")
}

fn print_row(token: Str, score: F64, reasons: [Text]) {
  // The padding has to go by the width that's printed.
  name = escaped(token).pad_end(16)
  print_line("  {name} {score.to_fixed(2).pad_start(10)}  {reasons.join(", ")}")
}

fn print_line(line: Str) { Console.print(escaped(line)) }

// A backslash stays as it is, so escaping twice changes nothing more.
fn escaped(text: Str) -> Text {
  claim is_printable(result)

  var shown = ""
  for char in text.chars {
    if char is '\u{0}'..='\u{1f}' | '\u{7f}'..='\u{9f}' {
      shown.add("\\x{Int(char).hex(2)}")
    } else {
      shown.push_char(char)
    }
  }

  shown
}

spec fn is_printable(text: Str) -> Bool {
  every char in text.char_list() { Int(char) > 0x1f and not 0x7f <= Int(char) <= 0x9f }
}
