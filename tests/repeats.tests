import thesaurus { Counts, DifferentWindows, LacksEvidence, Thesaurus }
import ./model
import ./samples {
  Letter, Sample, Sequences, SmallWindow, citations, counted, five_each, shop, spelled, split,
  thesaurus_of,
}

fn skipping(lines: [Str]) -> Counts { counted(split(lines), 1, skip_repeats: true) }

test "the choice is off by default, and can be read back" {
  expect not Counts(1).skip_repeats and Counts(1, skip_repeats: true).skip_repeats
  expect Counts(1, skip_repeats: each(true, false)).repeats_skipped == 0
}

test "copies of a title are no evidence when repeats are skipped" {
  counts = skipping(five_each(["acme widget x9"]))
  expect counts.total_occurrences() == 3 and counts.repeats_skipped == 4
  expect counts.times_followed("acme", "widget", 1) == 1
  expect Thesaurus(counts).substitutes("widget") fails LacksEvidence {
    token: "widget",
    occurrences: 1,
    needed: 5,
  }
}

test "copies of a title are evidence otherwise" {
  counts = counted(split(five_each(["acme widget x9"])), 1)
  expect counts.total_occurrences() == 15 and counts.repeats_skipped == 0
  expect Thesaurus(counts).has_evidence("widget")
}

test "a repeat needn't be the latest sequence, and comparing totals ignores the skipping" {
  counts = skipping(["a b", "c d", "a b", "e", "a b"])
  weeded = counted(split(["a b", "c d", "e"]), 1)
  expect counts.repeats_skipped == 2
  expect counts.has_same_totals(weeded) and weeded.has_same_totals(counts)
}

test "sequences differ by their order, length or letter case" {
  counts = skipping(["a b", "b a", "a b c", "A b", "a b a b"])
  expect counts.repeats_skipped == 0 and counts.total_occurrences() == 13
  expect counts.occurrences("a") == 5 and counts.occurrences("b") == 6
  expect counts.times_followed("a", "b", 1) == 4
}

test "sequences with the same tokens and neighbors can still differ" {
  expect skipping(["a b a c a"]).has_same_totals(skipping(["a c a b a"]))
  expect skipping(["a b a c a", "a c a b a"]).repeats_skipped == 0
}

test "sequences differ by where their tokens end" {
  lines = ["new york|pizza", "new|york pizza", "new|york|pizza", "ab|c", "a|bc"]
  var counts = Counts(1, skip_repeats: true)
  for line in lines { counts.add(line.split('|').list()) }
  expect counts.repeats_skipped == 0 and counts.total_occurrences() == 11
}

test "tokens that look alike differ by their bytes" {
  expect skipping(["caf\u{e9}", "cafe\u{301}"]).repeats_skipped == 0
}

test "an empty sequence can repeat, and differs from one empty token" {
  counts = counted([[], [""], []], 1, skip_repeats: true)
  expect counts.repeats_skipped == 1 and counts.total_occurrences() == 1
}

test "boilerplate only forms a group if its repeats are counted" {
  once = Thesaurus(skipping(shop()))
  expect shop().size == 40 and once.counts.repeats_skipped == 28
  groups = once.groups().groups
  expect groups.map(group => group.members) == [["bolt", "screw"]]
  expect citations(groups[0]) == ["steel (1 before): 5 5", "m8 (1 after): 5 5"]

  with_copies = thesaurus_of(shop(), window: 1).groups().groups
  expect with_copies.map(group => group.members) == [["returns", "shipping"], ["screw", "bolt"]]
  expect citations(with_copies[1]) == ["steel (1 before): 25 5", "m8 (1 after): 25 5"]
}

test "a copy of a thesaurus's counts remembers its sequences" {
  book = Thesaurus(skipping(["a b"]))
  var extended = copy book.counts
  extended.add(["a", "b"])
  expect extended.has_same_totals(book.counts)
  expect extended.repeats_skipped == 1 and book.counts.repeats_skipped == 0
}

// Generated sequences are seldom equal, so this draws from them with replacement.
fn drawn(sequences: Sequences, picks: [u8]) -> Sequences {
  if sequences.is_empty() { return [] }
  picks.map(pick => sequences[pick % sequences.size])
}

test "skipping gives the answers of weeding by hand" (sample: Sample, picks: List<u8>) {
  var corpus = sample.corpus()
  supplied = drawn(corpus.sequences, picks) + corpus.sequences
  corpus.sequences = model.without_repeats(supplied)
  weeded = corpus.thesaurus()
  book = Thesaurus(counted(supplied, corpus.window, skip_repeats: true), weeded.options)

  expect book.counts.repeats_skipped == supplied.size - corpus.sequences.size
  expect book.counts.has_same_totals(weeded.counts)
  expect book.groups() == weeded.groups()
  for token in model.evidenced_tokens(corpus) {
    expect book.associations(token) == weeded.associations(token)
    expect book.substitutes(token) == weeded.substitutes(token)
    expect book.companions(token) == weeded.companions(token)
  }
}

test "a sequence that's in two batches is counted once, and both batches are remembered" {
  var counts = skipping(["a b", "a b", "e"])

  // In the batch, "c d" has the ids that "a b" has here.
  counts.merge(skipping(["c d", "a b", "c d"]))
  expect counts.repeats_skipped == 3
  for sequence in split(["c d", "e"]) { counts.add(sequence) }
  expect counts.repeats_skipped == 5
  expect counts.has_same_totals(counted(split(["a b", "c d", "e"]), 1))
}

test "merging counts with themselves skips everything" {
  var counts = skipping(["a b", "", "a b"])
  counts.merge(counts)
  expect counts.has_same_totals(skipping(["a b"])) and counts.repeats_skipped == 4
}

test "batches skip the same repeats, however they're merged" (
  letters: List<List<Letter>>,
  picks: List<List<u8>>,
  window: SmallWindow,
) {
  batches = picks.map(batch => drawn(spelled(letters), batch))
  var in_turn = Counts(window, skip_repeats: true), nested = Counts(window, skip_repeats: true)
  for batch in batches {
    var counts = counted(batch, window, skip_repeats: true)
    in_turn.merge(counts)
    counts.merge(nested)
    nested = counts
  }

  supplied = batches.flat_map(batch => batch)
  kept = model.without_repeats(supplied)
  for merged in [in_turn, nested] {
    expect merged.has_same_totals(counted(kept, window))
    expect merged.repeats_skipped == supplied.size - kept.size
  }
}

test "a batch that made the other choice is refused, and changes nothing" {
  skip_repeats = each(true, false)
  var counts = counted(split(["a b"]), 1, skip_repeats)
  batch = counted(split(["a b", "c", "c"]), 1, not skip_repeats)
  expect counts.merge(batch) fails DifferentWindows(refusal)
    and "{refusal}" == "can't merge counts that skip repeats with counts that don't"
  expect counts.has_same_totals(counted(split(["a b"]), 1))
  expect counts.skip_repeats == skip_repeats and counts.repeats_skipped == 0
}

test "a batch that differs in both ways is refused for its window, and changes nothing" {
  var counts = counted(split(["a b", "a b"]), 2, skip_repeats: true)
  expect counts.merge(counted(split(["c"]), 3)) fails DifferentWindows(refusal)
    and "{refusal}" == "can't merge a batch whose window is 3 into counts whose window is 2"
  expect counts.total_occurrences() == 2 and counts.occurrences("c") == 0
  expect counts.repeats_skipped == 1
}
