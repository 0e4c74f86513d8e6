// A slow, plain version of the package. It scans the sequences for every answer, and calls none of
// the package's code.
import thesaurus { Context }
import ./samples { Corpus, Sequences, letter_contexts }

pub fn occurrences(sequences: Sequences, token: Str) -> Int {
  sequences.sum(sequence => sequence.count(each => each == token))
}

// Whatever stood at the context's side and distance, for each occurrence of the token.
fn neighbors(sequences: Sequences, token: Str, context: Context) -> List<Text> {
  offset = if context.side is :before { -context.distance } else { context.distance }
  var found = List<Text>()
  for sequence in sequences {
    for at, each in sequence {
      if each == token and sequence.get(at + offset) is some(neighbor) { found.push(neighbor) }
    }
  }

  found
}

pub fn times_in(sequences: Sequences, token: Str, context: Context) -> Int {
  neighbors(sequences, token, context).count(neighbor => neighbor == context.neighbor)
}

pub fn has_evidence(corpus: Corpus, token: Str) -> Bool {
  occurrences(corpus.sequences(), token) >= corpus.min_occurrences
}

// The strength of each context that the token has more often than chance.
pub fn profile(corpus: Corpus, token: Str) -> Map<Context, F64> {
  sequences = corpus.sequences()
  var others = sequences.flat_map(sequence => sequence)
  if others.find(token) is some(at) { _ = others.remove(at) }

  var strengths = Map<Context, F64>()
  for context in letter_contexts(corpus.window) {
    times = times_in(sequences, token, context)
    if times < corpus.min_times_in_context { continue }
    share = F64(times) / F64(neighbors(sequences, token, context).size)
    chance = F64(others.count(other => other == context.neighbor)) / F64(others.size)
    if share > chance { strengths[context] = (share / chance).log2() }
  }

  strengths
}
