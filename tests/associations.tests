import thesaurus { Counts, LacksEvidence, Options, Thesaurus }
import ./model
import ./samples {
  Corpus, Letter, Sample, after, before, five_each, is_close, thesaurus_of, wide_corpus,
  wide_tokens,
}

test "the most distinctive context comes first" {
  book = thesaurus_of(five_each(["the tea pot", "the old mill"]), window: 2)
  [pot, the] = book.associations("tea") else panic("expected two")

  // Of the 29 other occurrences, 5 are pot and 10 are the.
  expect pot.context == after("pot") and pot.evidence.times == 5
  expect is_close(pot.evidence.strength, (29.0 / 5.0).log2())
  expect the.context == before("the") and is_close(the.evidence.strength, 2.9.log2())
  expect "{the.context}" == "the (1 before)"
}

test "a neighbor that's no more common than chance is dropped, however often it's seen" {
  expect thesaurus_of(five_each(["tick tick tick tick"]), window: 2).associations("tick").is_empty()

  book =
    thesaurus_of(five_each(["open tick", "open read", "tick tick tick tick tick tick"]), window: 2)
  expect book.associations("open").map(each => each.context) == [after("read")]
}

test "a context that was seen once is dropped by default" {
  book = thesaurus_of(five_each(["tea"]) + ["tea cup", "tea pot", "tea pot"], window: 2)
  expect book.associations("tea").map(each => each.context) == [after("pot")]
}

test "a token lacks evidence until its fifth occurrence" {
  book = thesaurus_of(five_each(["tea"]) + ["chai chai", "chai chai"], window: 2)
  expect book.has_evidence("tea") and not book.has_evidence("chai")
  expect book.associations("chai") fails LacksEvidence { token: "chai", occurrences: 4, needed: 5 }
  expect book.associations("mate") fails LacksEvidence { token: "mate", occurrences: 0, needed: 5 }
  lack = LacksEvidence { token: "chai", occurrences: 1, needed: 5 }
  expect "{lack}" == `"chai" lacks evidence: it has 1 occurrence, and needs 5`
}

test "a thesaurus can be made of nothing, or of one token" {
  expect not Thesaurus(Counts(1)).has_evidence("")
  options = Options { min_occurrences: 1, min_times_in_context: 1 }
  book = thesaurus_of(["a"], window: 1, options: options)
  expect book.associations("a").is_empty()
}

test "associations match the model" (sample: Sample, letter: Letter) {
  check_associations(sample.corpus(), letter.name)
}

test "associations match the model among hundreds of tokens" {
  check_associations(wide_corpus(), each(wide_tokens))
}

fn check_associations(corpus: Corpus, token: Str) {
  book = corpus.thesaurus()
  if not model.has_evidence(corpus, token) {
    expect book.associations(token) fails LacksEvidence { .. }
    return
  }

  found = book.associations(token)
  expected = model.profile(corpus, token)
  expect found.size == expected.size
    and Set.of(found.map(each => each.context)) == Set.of(expected.keys())
  expect found.map(each => -each.evidence.strength).is_sorted()
  for each in found {
    expect each.evidence.times == model.times_in(corpus.sequences, token, each.context)
    expect each.evidence.strength > 0.0 and is_close(each.evidence.strength, expected[each.context])
  }
}

test "no answer rests on a context that's seen exactly as often as chance" {
  // Half of what follows a or b is x, and so are 30 of the 60 other occurrences.
  common: List<Text> = ["a x", "a p", "b x", "b q", "x", "x", "x", "x"]
  tied = thesaurus_of(five_each(common) + ["y"], window: 2)
  expect tied.associations("a").map(each => each.context) == [after("p")]
  expect tied.companions("a").map(each => each.token) == ["p"]
  expect tied.substitutes("a").is_empty() and tied.compare("a", "b").similarity == 0.0
  expect tied.odd_one_out(["a", "b", "p"]) == :tie(["a", "b", "p"])

  // With one more occurrence of something else, it's just above chance.
  above = thesaurus_of(five_each(common) + ["y", "y"], window: 2)
  expect above.companions("a").map(each => each.token) == ["p", "x"]
  expect above.substitutes("a").map(each => each.token) == ["b"]
  expect above.odd_one_out(["a", "b", "p"]) is :odd(odd) and odd.token == "p"
}
