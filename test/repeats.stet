// Skips repeats among five million tokens. That's timed against counting them with the choice off,
// so a slow machine can pass. A busy one can still fail, if it slows one side more than the other.
import thesaurus { Counts }
import ./support/checks { insist }

const titles = 500_000
const title_size = 10

// Skipping takes about twice as long. The rest allows for noise.
const max_slowdown = 20

// A title is its number's digits, so all are different, though they start alike and many have the
// same tokens.
fn add_titles(edit counts: Counts) {
  for number in 0..titles {
    title = number.zero_pad(title_size).char_list().map(digit => "{digit}")
    counts.add(title)
  }
}

fn main() {
  var plain = Counts(2), skipping = Counts(2, skip_repeats: true)
  start = Clock.monotonic()
  add_titles(edit plain)
  middle = Clock.monotonic()
  add_titles(edit skipping)
  insist(Clock.monotonic() - middle <= (middle - start) * max_slowdown, "skipping was too slow")
  insist(skipping.repeats_skipped == 0, "different titles shouldn't be skipped")
  insist(skipping.total_occurrences() == 5_000_000, "every token should be counted")

  var merged = Counts(2, skip_repeats: true)
  merged.merge(skipping)
  add_titles(edit merged)
  merged.merge(skipping)
  insist(merged.repeats_skipped == 2 * titles, "every title should be remembered")
  insist(merged.has_same_totals(plain), "repeats should change no total")
}
