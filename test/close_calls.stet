// Asks for the odd one out in long lists, ever closer to the margin for a tie. That's where
// rounding could make the verdict and its contexts disagree.
import random
import thesaurus { Counts, Options, Thesaurus }
import ./support/checks { insist }

const lists = 12
const most_copies = 1 << 34

// The counts of that many sequences, each of which is just the token.
fn copies(token: Str, times: Int) -> Counts {
  var total = Counts(1), doubled = Counts(1), left = times
  doubled.add([token])
  while left > 0 {
    if left % 2 == 1 { total.merge(doubled) }
    doubled.merge(copy doubled)
    left /= 2
  }

  total
}

// Checks the verdict, and returns whether it singled out the list's first token.
fn is_odd(take counts: Counts, list: [Str]) -> Bool {
  book = Thesaurus(counts, Options { min_occurrences: 1, min_times_in_context: 1 })
  match book.odd_one_out(list) {
    :odd(odd) => {
      insist(odd.token == list[0], "only the token that differs should be odd")
      insist(not odd.contexts.is_empty(), "an odd one out should cite a context")
      true
    }
    :tie(tied) => {
      insist(tied.size == list.size, "tokens that are alike should tie together")
      false
    }
  }
}

// The tokens have the same contexts, but for one that only the first has. The more common its
// neighbor is, the less it weighs, so a bisection finds the count at which a tie begins.
fn approach_the_margin(list: [Str], shared_contexts: Int, is_weaker: Bool) {
  var alike = Counts(1)
  for number in 0..shared_contexts {
    neighbor = "shared{number}"
    for token in list { alike.add([neighbor[..], token]) }
  }

  alike.add([list[0], "extra"])

  // Near the margin this is below chance, so it just weakens all the shared contexts alike.
  if is_weaker { alike.add(["extra", list[0]]) }

  var odd_at = 0, tied_at = most_copies
  while tied_at - odd_at > 1 {
    middle = (odd_at + tied_at) / 2
    var counts = copy alike
    counts.merge(copies("extra", middle))
    if is_odd(counts, list) { odd_at = middle } else { tied_at = middle }
  }

  insist(odd_at != 0 and tied_at != most_copies, "both verdicts should have been given")
}

fn main() {
  var rng = random.new(1)
  names = List.filled_by(40_000, number => "token{number}")
  tokens = names.map(name => name[..])
  for _ in 0..lists {
    list = tokens[..3 + rng.below(tokens.size - 2)]
    shared_contexts = 2 + rng.below(3)
    for is_weaker in [false, true] { approach_the_margin(list, shared_contexts, is_weaker) }
  }
}
