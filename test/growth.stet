// Checks that queries whose answers grow with the input don't take time that grows much faster.
// They're timed against making their thesaurus, so the machine's speed doesn't matter.
import thesaurus { Counts, Options, Thesaurus }

const items = 100_000
const everything = Int.max_value()

// The queries take about as long as the making. If they were quadratic, it would be 100 times.
const allowed_ratio = 10

fn main() {
  start = Clock.monotonic()
  var counts = Counts(1)
  for number in 0..items {
    for line in ["the item{number}", "brand{number} item{number}"] {
      counts.add(line.words().list())
    }
  }

  book = Thesaurus(counts, Options { min_occurrences: 1, min_times_in_context: 1 })
  made = Clock.monotonic()
  if book.substitutes("the", everything).size != items { panic("every brand should be found") }
  if Clock.monotonic() - made > (made - start) * allowed_ratio { panic("the search was too slow") }
}
