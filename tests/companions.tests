import thesaurus { LacksEvidence }
import ./model
import ./samples {
  Corpus, Sample, after, cafe, everything, five_each, is_close, thesaurus_of, wide_corpus,
  wide_tokens,
}

test "a token's neighbors are its companions, and its substitutes aren't" {
  book = thesaurus_of(five_each(cafe), window: 2)
  found = book.companions("tea").map(each => each.token)

  // The first two tie, as do the last four, and ties are in the order of their bytes.
  expect found == ["green", "sip", "brew", "daily", "hot", "slowly"]
  expect book.substitutes("tea").all(each => not each.is_also_companion)
}

test "a substitute that's a companion too is marked" {
  book = thesaurus_of(
    five_each(["add salt now", "add pepper now", "add sugar now", "salt and pepper"]),
    window: 2,
  )
  found = book.substitutes("salt").map(each => (each.token, each.is_also_companion))
  expect found == [("sugar", false), ("pepper", true)]
}

test "a companion cites each place where it stands, and limits leave its score alone" {
  book = thesaurus_of(
    five_each(["lock unlock", "lock read unlock", "lock write unlock", "idle idle idle"]),
    window: 2,
  )
  unlock = book.companions("lock")[0]
  expect unlock.contexts.map(cited => (cited.context, cited.evidence.times))
    == [(after("unlock", 2), 10), (after("unlock"), 5)]

  [cut] = book.companions("lock", limit: 1, max_contexts: 1) else panic("expected one")
  expect cut.contexts == unlock.contexts[..1] and cut.score == unlock.score
}

test "a rare token has no companions, and isn't offered as one" {
  book = thesaurus_of(five_each(["tea", "coffee"]) + ["masala tea", "masala tea"], window: 2)
  expect book.companions("tea").is_empty()
  expect book.companions("masala") fails LacksEvidence {
    token: "masala",
    occurrences: 2,
    needed: 5,
  }
}

test "a token that repeats isn't its own companion" {
  book = thesaurus_of(five_each(["retry retry retry", "all is well"]), window: 2)
  expect not book.associations("retry").is_empty() and book.companions("retry").is_empty()
}

test "companions match the model" (sample: Sample) {
  corpus = sample.corpus()
  check_companions(corpus, model.evidenced_tokens(corpus))
}

test "companions match the model among hundreds of tokens" {
  corpus = wide_corpus()
  expect corpus.thesaurus().companions("the", everything).size > 250
  check_companions(corpus, wide_tokens)
}

fn check_companions(corpus: Corpus, asked: [Text]) {
  book = corpus.thesaurus()
  tokens = model.evidenced_tokens(corpus)
  for token in asked {
    found = book.companions(token, everything, everything)
    expect found.map(each => (-each.score, each.token)).is_sorted()
    expect found.all(each => tokens.has(each.token))
    profile = model.profile(corpus, token)
    for other in tokens {
      is_companion = other != token and profile.any((context, _) => context.neighbor == other)
      expect found.count(each => each.token == other) == Int(is_companion)
      expect book.compare(token, other).is_also_companion == is_companion
    }

    scores = model.companion_scores(corpus, token)
    for each in found {
      expect is_close(each.score, scores[each.token])
      meetings = profile.keys().filter(context => context.neighbor == each.token)
      expect Set.of(each.contexts.map(cited => cited.context)) == Set.of(meetings)
    }
  }
}
