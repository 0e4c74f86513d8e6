// A slow, plain version of the package. It scans the sequences for every answer, and calls none of
// the package's code.
import thesaurus { Context }
import ./samples { Sequences }

pub fn occurrences(sequences: Sequences, token: Str) -> Int {
  sequences.sum(sequence => sequence.count(each => each == token))
}

// Whatever stood at the context's side and distance, for each occurrence of the token.
fn neighbors(sequences: Sequences, token: Str, context: Context) -> List<Text> {
  offset = if context.side is :before { -context.distance } else { context.distance }
  var found = List<Text>()
  for sequence in sequences {
    for at, each in sequence {
      if each == token and sequence.get(at + offset) is some(neighbor) { found.push(neighbor) }
    }
  }

  found
}

pub fn times_in(sequences: Sequences, token: Str, context: Context) -> Int {
  neighbors(sequences, token, context).count(neighbor => neighbor == context.neighbor)
}
