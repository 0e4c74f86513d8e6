// Ways to make sequences and counts for the tests.
import thesaurus { Context, Counts, Side }

// With only five, generated sequences often share their tokens.
pub type Letter = a | b | c | d | e
pub type SmallWindow = Int where 1 <= it <= 4
pub type Sequences = List<List<Text>>

pub fn spelled(letters: [List<Letter>]) -> Sequences {
  letters.map(sequence => sequence.map(letter => "{letter.name}"))
}

pub fn split(lines: [Str]) -> Sequences { lines.map(line => line.words().map(word => "{word}")) }

pub fn counted(sequences: Sequences, window: Int) -> Counts {
  var counts = Counts(window)
  for sequence in sequences { counts.add(sequence) }
  counts
}

pub fn before(neighbor: Str, distance: Int = 1) -> Context {
  Context { side: :before, distance, neighbor }
}

pub fn after(neighbor: Str, distance: Int = 1) -> Context {
  Context { side: :after, distance, neighbor }
}

// Every context that a Letter could have within the window.
pub fn letter_contexts(window: Int) -> List<Context> {
  var contexts = List<Context>()
  for side in Side.all {
    for distance in 1..=window {
      for letter in Letter.all {
        contexts.push(Context { side, distance, neighbor: letter.name })
      }
    }
  }

  contexts
}
