// Tokens that have evidence, but no associations.
import thesaurus { EmptyProfiles, LacksEvidence, Options, Thesaurus, TooFewTokens }
import ./samples { before, counted, five_each, hardware, split, thesaurus_of }

const with_rivet: List<Text> = ["bolt", "screw", "rivet", "banana"]
const with_both: List<Text> = ["washer", "rivet", "bolt", "rivet", "banana"]

test "a token with an empty profile isn't called odd" {
  book = thesaurus_of(hardware(), window: 1)
  expect book.odd_one_out(with_rivet) fails EmptyProfiles(empty) and empty.tokens == ["rivet"]
}

test "without that token, the real intruder is found" {
  book = thesaurus_of(hardware(), window: 1)
  :odd(outlier) = book.odd_one_out(["bolt", "screw", "banana"]) else panic("expected no tie")
  expect outlier.token == "banana" and outlier.similarity.to_fixed(4) == "0.5526"
  expect outlier.others_similarity.to_fixed(4) == "1.0000"
  expect outlier.contexts.map(cited => (cited.outlier_has, cited.context))
    == [(:less, before("steel"))]
}

test "all the empty profiles are named, once each, in the order of their bytes" {
  book = thesaurus_of(hardware(), window: 1)
  expect book.odd_one_out(with_both) fails EmptyProfiles(empty)
    and empty.tokens == ["rivet", "washer"]

  loners: List<Text> = ["é", "b", "ab", "Z", "a"]
  expect thesaurus_of(five_each(loners), window: 2).odd_one_out(loners) fails EmptyProfiles(empty)
    and empty.tokens == ["Z", "a", "ab", "b", "é"]
}

test "the refusal says that they have no associations to compare" {
  one = EmptyProfiles { tokens: ["rivet"] }
  two = EmptyProfiles { tokens: ["rivet", "washer"] }
  expect "{one}" == `"rivet" has no associations to compare`
  expect "{two}" == `"rivet", "washer" have no associations to compare`
}

test "a rare token or a short list is reported before an empty profile" {
  book = thesaurus_of(hardware(), window: 1)
  expect book.odd_one_out(["rivet", "bolt", "nail"]) fails LacksEvidence {
    token: "nail",
    occurrences: 1,
    needed: 5,
  }

  expect book.odd_one_out(["rivet", "bolt", "rivet"]) fails TooFewTokens { count: 2 }
}

test "the options decide whether a profile is empty" {
  book = thesaurus_of(hardware(), window: 1, options: Options { min_times_in_context: 1 })
  :odd(outlier) = book.odd_one_out(with_rivet) else panic("expected no tie")
  expect outlier.token == "rivet" and outlier.similarity.to_fixed(4) == "0.0143"
  expect book.odd_one_out(with_both) fails EmptyProfiles(empty) and empty.tokens == ["washer"]
}

test "a batch that gives the token an association lets its list be judged" {
  var counts = counted(split(hardware()), 1)
  counts.merge(counted(split(["steel rivet"]), 1))
  :odd(outlier) = Thesaurus(counts).odd_one_out(with_rivet) else panic("expected no tie")
  expect outlier.token == "banana" and outlier.similarity.to_fixed(4) == "0.3736"

  steel = outlier.contexts[0]
  expect steel.outlier_has is :less and steel.context == before("steel")
  expect steel.shared_by == ["bolt", "rivet", "screw"]
}

test "the other calls answer for a token with an empty profile" {
  book = thesaurus_of(hardware(), window: 1)
  token = each("rivet", "washer")
  expect book.has_evidence(token) and book.associations(token).is_empty()
  expect book.substitutes(token).is_empty() and book.companions(token).is_empty()
  expect book.compare(token, "bolt").similarity == 0.0
}
