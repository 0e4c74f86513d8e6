// Laws about several calls. This file is only here for its proofs, and users can't import it.
import ./counting { Counts, Distance, pairs_in, skipped_one, took_in, unseen }
import ./thesaurus { Options, Thesaurus }

pub type Sequence = List<Str>

// Counting two batches apart and merging them gives the totals of counting one after the other.
// Since `earlier` may be any counts, merged or not, this extends to any number of batches.
pub fn batches_give_the_same_totals(earlier: Counts, batch: [Sequence]) -> ProofOnly<Bool> {
  claim succeeds and result

  var together = copy earlier
  add_all(edit together, batch)

  var apart = Counts(earlier.window, earlier.skip_repeats), merged = copy earlier
  add_all(edit apart, batch)
  merged.merge(apart)
  proof weeding_first_changes_nothing(batch, earlier.remembered)

  proof_only(
    merged.exact_total() == together.exact_total()
      and merged.repeats_skipped == together.repeats_skipped
      and merged.remembered == together.remembered
      and (every token: Text { merged.occurrences(token) == together.occurrences(token) })
      and every first: Text, second: Text,
    distance: Distance {
      merged.times_followed(first, second, distance)
        == together.times_followed(first, second, distance)
    },
  )
}

// Two tokens that are never in the same sequence are never neighbors.
pub fn context_never_crosses(
  sequences: [Sequence],
  window: Distance,
  skip_repeats: Bool,
  first: Str,
  second: Str,
  distance: Distance,
) -> Int {
  claim if every sequence in sequences { not (sequence.has(first) and sequence.has(second)) } {
    result == 0
  }

  var counts = Counts(window, skip_repeats)
  add_all(edit counts, sequences)
  proof pairs_need_a_sequence(unseen(sequences, []), first, second, distance)
  counts.times_followed(first, second, distance)
}

// A token has evidence exactly when the sequences hold it at least as often as the options ask.
// If repeats are skipped, each different sequence counts once.
pub fn evidence_follows_the_sequences(
  sequences: [Sequence],
  window: Distance,
  skip_repeats: Bool,
  options: Options,
  token: Str,
) -> Bool {
  spec counted = if skip_repeats { unseen(sequences, []) } else { sequences }
  spec supplied = counted.sum(sequence => sequence.count(each => each == token))

  claim result == (supplied >= options.min_occurrences)

  var counts = Counts(window, skip_repeats)
  add_all(edit counts, sequences)
  Thesaurus(counts, options).has_evidence(token)
}

// A sequence is skipped exactly when that was chosen and the very same one was supplied before.
// Then nothing changes but the number skipped, and otherwise none of its tokens is lost.
pub fn only_repeats_are_skipped(
  earlier: [Sequence],
  next: Sequence,
  window: Distance,
  skip_repeats: Bool,
) -> ProofOnly<Bool> {
  claim result

  var before = Counts(window, skip_repeats)
  add_all(edit before, earlier)
  var after = copy before
  after.add(next)

  proof_only(
    if skip_repeats and earlier.has(next) {
      skipped_one(before, after)
    } else {
      after.repeats_skipped == before.repeats_skipped
        and after.exact_total() == before.exact_total() + next.size
    }
  )
}

fn add_all(edit counts: Counts, sequences: [Sequence]) {
  claim took_in(sequences, 0, old counts, counts)

  for at, sequence in sequences {
    invariant took_in(sequences[..at], 0, old counts, counts)

    counts.add(sequence)
  }
}

proof fn pairs_need_a_sequence(
  sequences: [List<Text>],
  first: Text,
  second: Text,
  distance: Distance,
) {
  claim sequences.sum(sequence => pairs_in(sequence, first, second, distance)) == 0
    or any sequence in sequences { sequence.has(first) and sequence.has(second) }
}

proof fn weeding_first_changes_nothing(batch: [Sequence], known: [List<Text>]) {
  claim unseen(unseen(batch, []), known) == unseen(batch, known)

  if batch.last() is some(last) {
    earlier = batch[..batch.size - 1]
    weeding_first_changes_nothing(earlier, known)

    // The search is slow without this step.
    weeded = unseen(earlier, [])
    prove unseen(weeded + [last], known)
      == unseen(weeded, known) + if known.has(last) or weeded.has(last) { [] } else { [last] }
  }
}
