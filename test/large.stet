// Runs every query on a million tokens, which are counted both whole and in batches.
import random
import thesaurus { Counts, Thesaurus }
import ./support/checks { insist }

const families = 100
const family_size = 100
const batches = 10
const events_per_batch = 25_000

// One long sequence. An event is between its family's own markers, and noise follows it.
fn session(edit rng: random.Rng) -> List<Text> {
  var tokens = List<Text>()
  for _ in 0..events_per_batch {
    family = rng.below(families)
    event = "event{family}.{rng.below(family_size)}"
    tokens.append(["open{family}", event, "close{family}", "noise{rng.below(20)}"])
  }

  tokens
}

fn main() {
  var rng = random.new(1), whole = Counts(2), merged = Counts(2)
  for _ in 0..batches {
    sequence = session(edit rng)
    whole.add(sequence)
    var batch = Counts(2)
    batch.add(sequence)
    merged.merge(batch)
  }

  insist(merged.total_occurrences() == 1_000_000, "every token should be counted")
  insist(merged.has_same_totals(whole), "batches should give the same totals")

  book = Thesaurus(merged)
  for family in 0..families {
    event = "event{family}.0"
    relatives = book.substitutes(event).count(each => each.token.starts_with("event{family}."))
    insist(relatives == 10, "an event's substitutes should be of its family")
    markers = book.companions(event, limit: 2).map(each => each.token).join(" ")
    insist(markers == "close{family} open{family}", "an event's companions should be its markers")
  }

  events =
    book.counts.tokens().filter(token => token.starts_with("event") and book.has_evidence(token))
  verdict = book.odd_one_out(events + ["open0"])
  insist(verdict is :odd(odd) and odd.token == "open0", "a marker should be odd among the events")

  // Thousands of events have the same noise near them, and a search has to visit them all.
  compared = book.counts.tokens()
    .filter(token => token != events[0] and book.has_evidence(token))
    .map(token => book.compare(events[0], token))
  justified = compared.filter(each => each.shared_count > 0).sorted_by(each => -each.similarity)
  insist(justified.size > 9000, "most events should share a context")
  insist(book.substitutes(events[0], Int.max_value()) == justified, "a search should miss nothing")
}
