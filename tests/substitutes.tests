import thesaurus { LacksEvidence }
import ./model
import ./samples {
  Corpus, Letter, Sample, after, before, cafe, everything, five_each, is_close, thesaurus_of,
  wide_corpus, wide_tokens,
}

test "tokens that keep the same company are substitutes, and that company isn't" {
  found = thesaurus_of(five_each(cafe), window: 2).substitutes("tea")
  expect found.map(each => each.token) == ["coffee", "juice", "floor"]
  expect found[1].contexts.map(cited => cited.context) == [before("sip", 2), after("slowly")]
}

test "a neighbor on the other side, or at another distance, isn't shared" {
  book = thesaurus_of(five_each(["left hub", "hub right", "far gap hub"]), window: 2)
  comparison = book.compare("left", each("right", "far"))
  expect comparison.similarity == 0.0 and comparison.contexts.is_empty()
  expect book.compare("left", "gap").shared_count == 1
}

test "ties are in the order of the tokens' bytes" {
  found = thesaurus_of(five_each(["red car", "teal car", "blue car"]), window: 2).substitutes("red")
  expect found.map(each => (each.token, each.similarity)) == [("blue", 1.0), ("teal", 1.0)]
}

test "limits cut the lists, and leave the scores alone" {
  book = thesaurus_of(five_each(cafe), window: 2)
  whole = book.compare("tea", "coffee", everything)
  [best] = book.substitutes("tea", limit: 1, max_contexts: 2) else panic("expected one")
  expect best.contexts == whole.contexts[..2] and best.shared_count == 5
  expect best.similarity == whole.similarity
  expect book.substitutes("tea", limit: 0).is_empty()
}

test "a rare token is neither offered nor compared, however well it matches" {
  book =
    thesaurus_of(five_each(["brew tea daily"]) + ["brew chai daily", "brew chai daily"], window: 2)
  lack = LacksEvidence { token: "chai", occurrences: 2, needed: 5 }
  expect book.substitutes("tea").is_empty()
  expect book.substitutes("chai") fails lack
  expect book.compare("tea", "chai") fails lack
  expect book.compare("chai", "tea") fails lack
}

test "if both tokens lack evidence, the first is reported" {
  book = thesaurus_of(five_each(cafe) + ["chai chai mate"], window: 2)
  expect book.compare("chai", each("mate", "unseen")) fails LacksEvidence {
    token: "chai",
    occurrences: 2,
    needed: 5,
  }

  expect book.compare("mate", "chai") fails LacksEvidence { token: "mate", .. }
  expect book.compare("unseen", "chai") fails LacksEvidence { token: "unseen", .. }
}

test "a token that's always alone is like nothing" {
  book = thesaurus_of(five_each(["ping", "brew tea"]), window: 2)
  expect book.substitutes("ping").is_empty()
  expect book.compare("ping", each("ping", "tea")).similarity == 0.0
}

test "a comparison matches the model" (sample: Sample, a: Letter, b: Letter) {
  check_comparison(sample.corpus(), a.name, b.name)
}

test "a comparison matches the model among hundreds of tokens" {
  check_comparison(wide_corpus(), each(wide_tokens), each(wide_tokens))
}

fn check_comparison(corpus: Corpus, a: Str, b: Str) {
  book = corpus.thesaurus()
  if not (model.has_evidence(corpus, a) and model.has_evidence(corpus, b)) {
    expect book.compare(a, b) fails LacksEvidence { .. }
    return
  }

  found = book.compare(a, b, everything)
  expect is_close(found.similarity, model.similarity(corpus, a, b))
  expect 0.0 <= found.similarity <= 1.0
  expect found.similarity == book.compare(b, a).similarity

  first = model.direction(corpus, a)
  second = model.direction(corpus, b)
  expect found.contexts.size == found.shared_count
  expect found.shared_count == first.count((context, _) => second.has(context))
  expect found.contexts.map(cited => -cited.contribution).is_sorted()
  for cited in found.contexts {
    expect cited.first.times == model.times_in(corpus.sequences, a, cited.context)
    expect cited.second.times == model.times_in(corpus.sequences, b, cited.context)
    expect is_close(cited.contribution, first[cited.context] * second[cited.context])
  }
}

test "a search finds what comparing with every token would" (sample: Sample) {
  corpus = sample.corpus()
  check_search(corpus, model.evidenced_tokens(corpus))
}

// A search keeps its sums in another way when it can reach little of the vocabulary.
test "a search finds the same among thousands of unrelated tokens" (sample: Sample) {
  var corpus = sample.corpus()
  tokens = model.evidenced_tokens(corpus)
  for number in 0..4000 { corpus.sequences.push(["unrelated{number}"]) }
  check_search(corpus, tokens)
}

test "a search follows a context that hundreds of tokens have" {
  corpus = wide_corpus()
  found = corpus.thesaurus().substitutes("item1", everything, everything)
  expect found.count(each => each.contexts.any(cited => cited.context == before("the"))) > 250
  check_search(corpus, model.evidenced_tokens(corpus))
}

fn check_search(corpus: Corpus, tokens: [Text]) {
  book = corpus.thesaurus()
  for token in tokens {
    compared = tokens.filter(other => other != token).map(other => book.compare(token, other))
    justified = compared.filter(each => not each.contexts.is_empty())
    expect book.substitutes(token, everything) == justified.sorted_by(each => -each.similarity)
  }
}
