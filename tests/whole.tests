// Tests of all the answers together.
import random
import thesaurus { Counts, EmptyProfiles, Thesaurus }
import ./samples {
  Corpus, Sample, after, before, everything, five_each, is_close, thesaurus_of, wide_corpus,
}

test "other batches, in another order, give the same answers to the last bit" (sample: Sample) {
  check_batches(sample.corpus())
}

test "batches give the same answers among hundreds of tokens" { check_batches(wide_corpus()) }

fn check_batches(corpus: Corpus) {
  whole = corpus.thesaurus()
  batched = corpus.batched_thesaurus()

  tokens = whole.counts.tokens().filter(token => whole.has_evidence(token))
  for token in tokens {
    expect batched.associations(token) == whole.associations(token)
    expect batched.substitutes(token) == whole.substitutes(token)
    expect batched.companions(token) == whole.companions(token)
  }

  empty = tokens.filter(token => whole.associations(token).is_empty())
  if tokens.size >= 3 and not empty.is_empty() {
    expect batched.odd_one_out(tokens) fails EmptyProfiles(refusal) and refusal.tokens == empty
  }

  rest = tokens.filter(token => not empty.has(token))
  if rest.size >= 3 { expect batched.odd_one_out(rest) == whole.odd_one_out(rest) }
}

test "contexts of equal weight are in the order of their side, distance and bytes" {
  lines: List<Text> = ["x z tea t r", "w y tea s q", "x z chai t r", "w y chai s q", "ping"]
  book = thesaurus_of(five_each(lines), window: 2)
  in_order = [
    before("y"),
    before("z"),
    before("w", 2),
    before("x", 2),
    after("s"),
    after("t"),
    after("q", 2),
    after("r", 2),
  ]
  expect book.associations("tea").map(each => each.context) == in_order
  expect book.compare("tea", "chai", everything).contexts.map(cited => cited.context) == in_order
}

test "an odd one out's contexts of equal weight are in that order too, whoever shares them" {
  var lines: List<Text> = ["ping pong"], list: List<Text> = ["ping"]
  for number in 0..2 {
    lines.append([
      "a{number} w p{number}",
      "x q{number} b{number}",
      "r{number} z c{number}",
      "s{number} y d{number}",
    ])
    list.append(["a{number}", "b{number}", "c{number}", "d{number}"])
  }

  book = thesaurus_of(five_each(lines), window: 2)
  :odd(outlier) = book.odd_one_out(list) else panic("expected no tie")
  expect outlier.contexts.map(cited => cited.context)
    == [before("y"), before("z"), before("x", 2), after("w")]
}

test "rounding never takes a similarity past 1" {
  var lines: List<Text> = ["ping pong"], rare = List<Text>()
  for number in 0..each(1..8) { lines.append(["a x{number}", "b x{number}"]) }

  // These weaken all of b's contexts alike, so the two profiles stay in proportion.
  for number in 0..each(0..8) { rare.push("b once{number}") }
  book = thesaurus_of(five_each(lines) + rare, window: 2)
  :odd(outlier) = book.odd_one_out(["a", "b", "ping"]) else panic("expected no tie")
  for similarity in [book.compare("a", "b").similarity, outlier.others_similarity] {
    expect is_close(similarity, 1.0) and similarity <= 1.0
  }
}

const families = 12
const family_size = 5

// Each title has a part, its own maker, its family's material and unit, and two random words.
fn noisy_catalog() -> Thesaurus {
  var rng = random.new(7), counts = Counts(2)
  for _ in 0..6000 {
    family = rng.below(families)
    part = "{family}.{rng.below(family_size)}"
    title: List<Text> = [
      "word{rng.below(40)}",
      "maker{part}",
      "material{family}",
      "part{part}",
      "unit{family}",
      "word{rng.below(40)}",
    ]
    counts.add(title)
  }

  Thesaurus(counts)
}

test "the families that were planted in a noisy catalog are found" {
  book = noisy_catalog()
  for family in 0..families {
    parts = List.filled_by(family_size, number => "part{family}.{number}")
    expect book.substitutes(parts[0], family_size - 1).map(each => each.token).sorted()
      == parts[1..]

    companions = book.companions(parts[0], everything)
    expect companions[..3].map(each => each.token)
      == ["maker{family}.0", "material{family}", "unit{family}"]
    expect companions[3].score < companions[2].score / 20.0

    stray = "part{(family + 1) % families}.0"
    expect book.odd_one_out(parts + [stray]) is :odd(outlier) and outlier.token == stray
  }
}
