import thesaurus { EmptyProfiles, LacksEvidence, Options, Thesaurus, TooFewTokens }
import ./model
import ./samples {
  Corpus, Letter, Sample, after, before, cafe, counted, everything, five_each, is_close, spelled,
  split, thesaurus_of, wide_corpus,
}

test "the odd one out lacks the contexts that the others share" {
  :odd(outlier) = thesaurus_of(five_each(cafe), window: 2)
      .odd_one_out(["tea", "floor", "juice", "coffee"], max_contexts: 2)
    else panic("expected no tie")
  expect outlier.token == "floor" and outlier.similarity < outlier.others_similarity
  expect outlier.contexts.map(cited => cited.context) == [before("sip", 2), after("slowly")]
  expect outlier.contexts[0].shared_by == ["coffee", "juice", "tea"]
  expect outlier.contexts[0].outlier_times == 0
}

test "the list's order and repeats don't matter" {
  book = thesaurus_of(five_each(cafe), window: 2)
  expect book.odd_one_out(["floor", "tea", "floor", "floor", "coffee"])
    == book.odd_one_out(["coffee", "tea", "floor"])
}

test "nobody is singled out from tokens that are all alike, all unlike, or in two pairs" {
  book = thesaurus_of(
    five_each(["red car", "blue car", "teal car", "big box", "small box", "ping pong"]),
    window: 2,
  )
  expect book.odd_one_out(["red", "blue", "teal"]) == :tie(["blue", "red", "teal"])
  expect book.odd_one_out(["red", "big", "ping"]) == :tie(["big", "ping", "red"])
  expect book.odd_one_out(["red", "blue", "big", "small"]) == :tie(["big", "blue", "red", "small"])
  expect book.odd_one_out(["red", "blue", "big", "ping"]) == :tie(["big", "ping"])
}

// Each of a, b and c comes before d and before e this many times, and c before d once more.
fn nearly_alike(times: Int) -> Corpus {
  var letters: List<List<Letter>> = [[:c, :d]]
  for first in [Letter.a, :b, :c] {
    for second in [Letter.d, :e] { letters.grow_by(times, [first, second]) }
  }

  Corpus { sequences: spelled(letters), window: 1, min_occurrences: 1, min_times_in_context: 1 }
}

// How far the mean similarity of c is below that of a, which is the same as that of b.
fn gap_below(corpus: Corpus) -> F64 { (1.0 - model.similarity(corpus, "a", "c")) / 2.0 }

test "mean similarities that are just within 1e-9 are a tie" {
  corpus = nearly_alike(11_500)
  expect 0.98e-9 < gap_below(corpus) < 1e-9
  expect corpus.thesaurus().odd_one_out(["a", "b", "c"]) == :tie(["a", "b", "c"])
}

test "a token that's just over 1e-9 below the rest is odd, and has a context to show for it" {
  corpus = nearly_alike(11_300)
  expect 1e-9 < gap_below(corpus) < 1.02e-9
  :odd(outlier) = corpus.thesaurus().odd_one_out(["a", "b", "c"]) else panic("expected no tie")
  expect outlier.token == "c" and outlier.contexts.map(cited => cited.context) == [after("e")]
}

test "a token that's only just odd among thousands has a context to show for it" {
  names = List.filled_by(12_000, number => "t{number}")
  lines = names.map(name => "d {name}") + names.map(name => "e {name}") + ["d c y", "e c"]
  var counts = counted(split(lines), 1)

  // With 92 million more of y, the context that only c has is barely above chance.
  var padding = counted(List.filled(449, ["y"]), 1)
  for _ in 0..13 { padding.merge(copy padding) }
  for _ in 0..25 { counts.merge(padding) }

  book = Thesaurus(counts, Options { min_occurrences: 1, min_times_in_context: 1 })
  :odd(outlier) = book.odd_one_out(names + ["c"]) else panic("expected no tie")
  expect outlier.token == "c" and not outlier.contexts.is_empty()
}

test "a token with the same contexts in other proportions is still justified as odd" {
  book = thesaurus_of(
    five_each(["a x", "a x", "a y", "b x", "b x", "b y", "c x", "c y", "c y"]),
    window: 2,
  )
  :odd(outlier) = book.odd_one_out(["a", "b", "c"]) else panic("expected no tie")
  expect outlier.token == "c"
  expect outlier.contexts.map(cited => (cited.context, cited.outlier_times)) == [(after("x"), 5)]
}

test "a token that's odd for a context of its own cites that, and not what they all have" {
  book = thesaurus_of(five_each(["the cat", "the dog", "the car drives"]), window: 2)
  :odd(outlier) = book.odd_one_out(["cat", "dog", "car"]) else panic("expected no tie")
  expect outlier.token == "car"
  expect outlier.contexts.map(cited => cited.context) == [after("drives")]

  drives = outlier.contexts[0]
  expect drives.outlier_has is :more and drives.outlier_times == 5 and drives.shared_by.is_empty()
  expect is_close(drives.contribution, outlier.others_similarity - outlier.similarity)
}

test "a context of its own comes before one that the odd one has slightly less of" {
  book = thesaurus_of(
    five_each(["the cat", "the dog", "the car drives", "all is well"]) + ["a car"],
    window: 2,
  )
  :odd(outlier) = book.odd_one_out(["cat", "dog", "car"]) else panic("expected no tie")
  expect outlier.contexts.map(cited => (cited.outlier_has, cited.context))
    == [(:more, after("drives")), (:less, before("the"))]
}

test "a rare token is reported as lacking evidence, and not as odd" {
  book = thesaurus_of(five_each(cafe) + ["anvil"], window: 2)
  expect book.odd_one_out(["tea", "coffee", "anvil"]) fails LacksEvidence { token: "anvil", .. }
}

test "the first token that lacks evidence is reported, even in a list that's too short" {
  book = thesaurus_of(five_each(cafe) + ["anvil tongs tongs"], window: 2)
  first = each("anvil", "tongs", "unseen")
  second = each("anvil", "tongs", "unseen")

  expect book.odd_one_out(["tea", first, "coffee", second]) fails LacksEvidence(lack)
    and lack.token == first
  expect book.odd_one_out([first, second]) fails LacksEvidence(lack) and lack.token == first
}

test "a list needs three different tokens" {
  book = thesaurus_of(five_each(cafe), window: 2)
  expect book.odd_one_out([]) fails TooFewTokens { count: 0 }
  expect book.odd_one_out(["tea", "floor", "tea"]) fails TooFewTokens { count: 2 }
  refusal = TooFewTokens { count: 2 }
  expect "{refusal}" == "an odd one out needs 3 different tokens, and the list has 2"
}

test "the odd one out matches the model" (sample: Sample) {
  corpus = sample.corpus()
  check_verdict(corpus, model.evidenced_tokens(corpus))
}

test "any list is refused for its first fault, or else gets a verdict" (
  sample: Sample,
  letters: List<Letter>,
) {
  corpus = sample.corpus()
  book = corpus.thesaurus()
  list = letters.map(letter => "{letter.name}")
  different = Set.of(list).keys().sorted()
  empty = different.filter(token => not model.has_association(corpus, token))
  if list.first_where(token => not model.has_evidence(corpus, token)) is some(rare) {
    expect book.odd_one_out(list) fails LacksEvidence(lack) and lack.token == rare
  } else if different.size < 3 {
    expect book.odd_one_out(list) fails TooFewTokens(few) and few.count == different.size
  } else if not empty.is_empty() {
    expect book.odd_one_out(list) fails EmptyProfiles(refusal) and refusal.tokens == empty
  } else {
    expect book.odd_one_out(list) == book.odd_one_out(different)
  }
}

test "the odd one out matches the model for a dozen tokens out of hundreds" {
  corpus = wide_corpus()
  groups = model.evidenced_tokens(corpus).chunks(27).map(group => copy group)
  offset = each(0..3)
  check_verdict(corpus, groups.map(group => group[offset]))
}

test "an odd one out with several contexts of its own matches the model" {
  lines: List<Text> = [
    "the cat waits", "the dog", "the fox", "the car drives", "the car drives", "the car waits",
    "the car honks",
  ]
  corpus = Corpus {
    sequences: split(lines),
    window: 1,
    min_occurrences: 1,
    min_times_in_context: 1,
  }

  tokens: List<Text> = ["car", "cat", "dog", "fox"]
  check_verdict(corpus, tokens)

  :odd(outlier) = corpus.thesaurus().odd_one_out(tokens) else panic("expected no tie")
  expect outlier.contexts.any(cited => cited.outlier_has is :more and cited.shared_by == ["cat"])
}

fn check_verdict(corpus: Corpus, tokens: [Text]) {
  if tokens.size < 3 {
    expect corpus.thesaurus().odd_one_out(tokens) fails TooFewTokens { .. }
    return
  }

  empty = tokens.filter(token => not model.has_association(corpus, token))
  if not empty.is_empty() {
    expect corpus.thesaurus().odd_one_out(tokens) fails EmptyProfiles(refusal)
      and refusal.tokens == empty
    check_verdict(corpus, tokens.filter(token => not empty.has(token)))
    return
  }

  means =
    tokens.map(token => (token, model.add_up(model.mean_shares(corpus, [token], tokens).values())))
  lowest = means.filter(((_, mean)) => means.all(((_, other)) => mean <= other + 1e-9))
  match corpus.thesaurus().odd_one_out(tokens, everything) {
    :tie(tied) => expect tied.size >= 2 and tied == lowest.map(((token, _)) => "{token}")
    :odd(outlier) => {
      expect lowest.size == 1 and outlier.token == lowest[0].0
      others = tokens.filter(token => token != outlier.token)
      among_others = model.mean_shares(corpus, others, others)
      expect is_close(outlier.similarity, lowest[0].1)
      expect is_close(outlier.others_similarity, model.add_up(among_others.values()))

      gaps = model.contrasts(corpus, outlier.token, others)
      expect not outlier.contexts.is_empty()
      expect outlier.contexts.size == gaps.size
      expect outlier.contexts.map(cited => -cited.contribution).is_sorted()
      for cited in outlier.contexts {
        expect is_close(cited.contribution, gaps[(cited.outlier_has, cited.context)])
        holders = others.filter(token => model.profile(corpus, token).has(cited.context))
        expect holders.size >= 2 or cited.outlier_has is :more
        expect cited.shared_by == holders.map(token => "{token}")
      }
    }
  }
}

test "a context that all the tokens have alike isn't cited, however the sums round" {
  names = List.filled_by(each(2..30), number => "pump{number}")
  var lines = List<Text>()
  for name in names { lines.append(["the {name} runs", "the z sits"]) }
  book = thesaurus_of(five_each(lines), window: 2)
  :odd(outlier) = book.odd_one_out(names + ["z"]) else panic("expected no tie")
  expect outlier.contexts.map(cited => cited.context) == [after("runs")]
}
