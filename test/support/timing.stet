// Times grouping against asking for each token's substitutes in turn, so that a slow machine can
// pass. These are real times, so a busy one can still fail, if it slows the grouping more.
import thesaurus { GroupSettings, Grouping, Thesaurus }
import ./checks { insist }

// Other work on the machine can slow down any one try.
const tries = 5

// Grouping may take as long as that many rounds of asking for every token's substitutes.
pub fn timed_groups(book: Thesaurus, settings: GroupSettings, rounds: Int) -> Grouping {
  groups_in_time(book, settings, rounds) else panic("grouping was too slow")
}

// Whether grouping can be done within one round.
pub fn is_quick(book: Thesaurus, settings: GroupSettings) -> Bool {
  for _ in 0..tries {
    if groups_in_time(book, settings, rounds: 1) is not none { return true }
  }

  false
}

fn groups_in_time(book: Thesaurus, settings: GroupSettings, rounds: Int) -> Grouping? {
  tokens = book.counts.tokens().filter(token => book.has_evidence(token))
  start = Clock.monotonic()
  grouping = book.groups(settings)
  grouped = Clock.monotonic()
  for _ in 0..rounds {
    for token in tokens {
      insist(book.substitutes(token).size <= 10, "substitutes should keep to their limit")
      if Clock.monotonic() - grouped >= grouped - start { return grouping }
    }
  }

  none
}
