// Laws about several calls. This file is only here for its proofs, and users can't import it.
import ./counting { Counts, Distance, pairs_in }
import ./thesaurus { Options, Thesaurus }

pub type Sequence = List<Str>

// Counting two batches apart and merging them gives the totals of counting one after the other.
// Since `earlier` may be any counts, merged or not, this extends to any number of batches.
pub fn batches_give_the_same_totals(earlier: Counts, batch: [Sequence]) -> ProofOnly<Bool> {
  claim succeeds and result

  var together = copy earlier
  add_all(edit together, batch)

  var apart = Counts(earlier.window), merged = copy earlier
  add_all(edit apart, batch)
  merged.merge(apart)

  proof_only(
    merged.exact_total() == together.exact_total()
      and (every token: Text { merged.occurrences(token) == together.occurrences(token) })
      and every first: Text, second: Text,
    distance: Distance {
      merged.times_followed(first, second, distance)
        == together.times_followed(first, second, distance)
    },
  )
}

// Two tokens that are never in the same sequence are never neighbors.
pub fn context_never_crosses(
  sequences: [Sequence],
  window: Distance,
  first: Str,
  second: Str,
  distance: Distance,
) -> Int {
  claim if every sequence in sequences { not (sequence.has(first) and sequence.has(second)) } {
    result == 0
  }

  var counts = Counts(window)
  add_all(edit counts, sequences)
  counts.times_followed(first, second, distance)
}

// A token has evidence exactly when the sequences hold it at least as often as the options ask.
pub fn evidence_follows_the_sequences(
  sequences: [Sequence],
  window: Distance,
  options: Options,
  token: Str,
) -> Bool {
  spec supplied = sequences.sum(sequence => sequence.count(each => each == token))

  claim result == (supplied >= options.min_occurrences)

  var counts = Counts(window)
  add_all(edit counts, sequences)
  Thesaurus(counts, options).has_evidence(token)
}

fn add_all(edit counts: Counts, sequences: [Sequence]) {
  claim gained(sequences, old counts, counts)

  for sequence in sequences { counts.add(sequence) }
}

spec fn gained(sequences: [Sequence], before: Counts, after: Counts) -> Bool {
  after.window == before.window
    and after.exact_total() == before.exact_total() + sequences.sum(sequence => sequence.size)
    and (every token: Text {
      after.occurrences(token)
        == before.occurrences(token)
          + sequences.sum(sequence => sequence.count(each => each == token))
    })
    and every first: Text, second: Text, distance: Distance {
      after.times_followed(first, second, distance)
        == before.times_followed(first, second, distance)
          + if distance <= before.window {
            sequences.sum(sequence => pairs_in(sequence, first, second, distance))
          } else {
            0
          }
    }
}
