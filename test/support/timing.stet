// Helpers for the scripts that time grouping.
import thesaurus { GroupSettings, Grouping, Thesaurus }

pub fn insist(holds: Bool, rule: Literal) {
  if not holds { panic(rule) }
}

// Grouping may take as long as that many rounds of asking for every token's substitutes.
pub fn timed_groups(book: Thesaurus, settings: GroupSettings, rounds: Int) -> Grouping {
  tokens = book.counts.tokens().filter(token => book.has_evidence(token))
  start = Clock.monotonic()
  grouping = book.groups(settings)
  grouped = Clock.monotonic()
  for _ in 0..rounds {
    for token in tokens {
      insist(book.substitutes(token).size <= 10, "substitutes should keep to their limit")
      if Clock.monotonic() - grouped >= grouped - start { return grouping }
    }
  }

  panic("grouping was too slow")
}
