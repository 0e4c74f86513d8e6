// Checks that queries whose answers grow with the input don't take time that grows much faster.
// They're timed against making their thesaurus, so a slow machine can pass. A busy one can still
// fail, if it slows one side more than the other.
import thesaurus { Counts, EmptyProfiles, Options, Thesaurus }
import ./support/checks { insist }

const items = 100_000
const everything = Int.max_value()

// The queries take about as long as the making. Quadratic ones take many times this much more.
const allowed_ratio = 10

data Trial { book: Thesaurus, allowed: Duration }

fn Trial.new(size: Int, window: Int, lines: fn(Int) -> List<Text>) -> Trial {
  start = Clock.monotonic()
  var counts = Counts(window)
  for number in 0..size {
    for line in lines(number) { counts.add(line.words().list()) }
  }

  book = Thesaurus(counts, Options { min_occurrences: 1, min_times_in_context: 1 })
  Trial { book, allowed: (Clock.monotonic() - start) * allowed_ratio }
}

// Makes that many calls, each of which returns whether its answer was right.
fn Trial.time<E>(self, name: Literal, calls: Int, call: fn(Thesaurus, Int) -> Bool fails E)
    fails E {
  Log.line("timing {name}")
  start = Clock.monotonic()
  for number in 0..calls {
    insist(call(@book, number), "an answer was wrong")
    insist(Clock.monotonic() - start <= @allowed, "that was too slow")
  }
}

// One token has every item in its profile, and each brand has one of them.
fn try_a_common_token(window: Int) {
  trial = Trial(items, window, number => ["the item{number}", "brand{number} item{number}"])
  trial.time("all substitutes", 1, (book, _) => book.substitutes("the", everything).size == items)
  trial.time("all companions", 1, (book, _) => book.companions("the", everything).size == items)
  trial.time("all associations", 1, (book, _) => book.associations("the").size == items)
  trial.time("all in one list", 1, (book, _) => book.odd_one_out(book.counts.tokens()) is :tie(_))
  trial.time(
    "comparing it with each",
    items,
    (book, number) => book.compare("the", "brand{number}").shared_count == 1,
  )
  trial.time(
    "comparing each with it",
    items,
    (book, number) => book.compare("brand{number}", "the").shared_count == 1,
  )
}

// The vocabulary is large, and each token is related to only a few others.
fn try_small_families() {
  parts = 4 * items
  trial = Trial(parts, 1, number => ["part{number} family{number / 2}"])
  trial.time(
    "each one's substitutes",
    parts,
    (book, number) => book.substitutes("part{number}").size == 1,
  )
  trial.time(
    "each one's companions",
    parts,
    (book, number) => book.companions("part{number}").size == 1,
  )
  trial.time(
    "each one's associations",
    parts,
    (book, number) => book.associations("part{number}").size == 1,
  )
  trial.time(
    "comparing each with its twin",
    parts,
    (book, number) => book.compare("part{number}", "part{number ^ 1}").shared_count == 1,
  )
  trial.time("a short list for each", parts, (book, number) => {
    list: List<Text> = ["part{number}", "part{number ^ 1}", "family0"]
    book.odd_one_out(list) is :odd(odd) and odd.token == "family0"
  })
}

// No token has a neighbor, so a list of them all is refused, and each is named.
fn try_empty_profiles() {
  trial = Trial(4 * items, 1, number => List.filled(5, "loner{number}"))
  tokens = trial.book.counts.tokens()
  trial.time("refusing all in one list", 1, (book, _) => {
    _ = book.odd_one_out(tokens) catch EmptyProfiles(empty) { return empty.tokens == tokens }
    false
  })
}

fn main() {
  try_a_common_token(window: 1)
  try_a_common_token(window: everything)
  try_small_families()
  try_empty_profiles()
}
