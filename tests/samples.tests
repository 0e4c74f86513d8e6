// Ways to make sequences and counts for the tests.
import random
import thesaurus { Context, Counts, Group, Options, Side, Thesaurus }

// With only five, generated sequences often share their tokens.
pub type Letter = a | b | c | d | e
pub type SmallWindow = Int where 1 <= it <= 4
pub type Sequences = List<List<Text>>

pub fn spelled(letters: [List<Letter>]) -> Sequences {
  letters.map(sequence => sequence.map(letter => "{letter.name}"))
}

pub fn split(lines: [Str]) -> Sequences { lines.map(line => line.words().map(word => "{word}")) }

pub fn counted(sequences: Sequences, window: Int, skip_repeats: Bool = false) -> Counts {
  var counts = Counts(window, skip_repeats)
  for sequence in sequences { counts.add(sequence) }
  counts
}

pub fn before(neighbor: Str, distance: Int = 1) -> Context {
  Context { side: :before, distance, neighbor }
}

pub fn after(neighbor: Str, distance: Int = 1) -> Context {
  Context { side: :after, distance, neighbor }
}

// Every context that a Letter could have within the window.
pub fn letter_contexts(window: Int) -> List<Context> {
  var contexts = List<Context>()
  for side in Side.all {
    for distance in 1..=window {
      for letter in Letter.all {
        contexts.push(Context { side, distance, neighbor: letter.name })
      }
    }
  }

  contexts
}

pub type SmallThreshold = Int where 1 <= it <= 3

// All that a thesaurus is made from.
pub data Corpus {
  sequences: Sequences,
  window: Int,
  min_occurrences: Int,
  min_times_in_context: Int,
}

// A corpus in the form that tests generate.
pub data Sample {
  letters: List<List<Letter>>,
  window: SmallWindow,
  min_occurrences: SmallThreshold,
  min_times_in_context: SmallThreshold,
}

pub fn Sample.corpus(self) -> Corpus {
  Corpus {
    sequences: spelled(@letters),
    window: @window,
    min_occurrences: @min_occurrences,
    min_times_in_context: @min_times_in_context,
  }
}

fn Corpus.options(self) -> Options {
  Options { min_occurrences: @min_occurrences, min_times_in_context: @min_times_in_context }
}

pub fn Corpus.thesaurus(self) -> Thesaurus { Thesaurus(counted(@sequences, @window), @options()) }

// Counts the sequences backward, in batches of two, so that their tokens get other ids.
pub fn Corpus.batched_thesaurus(self) -> Thesaurus {
  var counts = Counts(@window)
  backward = @sequences.reversed()
  for batch in backward.chunks(2) { counts.merge(counted(copy batch, @window)) }
  Thesaurus(counts, @options())
}

// Hundreds of different tokens, from common to too rare. Over 250 of them have "the" just before
// them in their profiles.
pub fn wide_corpus() -> Corpus {
  var rng = random.new(3), sequences = List<List<Text>>()
  for _ in 0..1000 {
    var title: List<Text> = ["the", "item{rng.below(350)}"]
    for _ in 0..rng.below(4) { title.push("word{rng.below(rng.below(40) + 1)}") }
    sequences.push(title)
  }

  Corpus { sequences, window: 2, min_occurrences: 2, min_times_in_context: 1 }
}

// The model is too slow to be asked about all of the wide corpus's tokens.
pub const wide_tokens: List<Text> = ["the", "item1", "word0", "word30"]

// Each line is one sequence, and is counted once.
pub fn thesaurus_of(lines: [Str], window: Int, options: Options = Options {}) -> Thesaurus {
  Thesaurus(counted(split(lines), window), options)
}

// By default, five occurrences are just enough evidence.
pub fn five_each(lines: [Text]) -> List<Text> { lines.flat_map(line => List.filled(5, line)) }

// Each context that the group cites, with how often each member was seen in it.
pub fn citations(group: Group) -> List<Text> {
  group.contexts.map(
    cited => "{cited.context}: {cited.evidence.map(each => "{each.times}").join(" ")}"
  )
}

pub fn is_close(a: F64, b: F64) -> Bool { (a - b).abs() <= 1e-11 }

pub const everything = Int.max_value()

pub const cafe: List<Text> = [
  "sip hot tea slowly",
  "sip hot coffee slowly",
  "sip iced juice slowly",
  "brew tea daily",
  "brew coffee daily",
  "green tea",
  "sweep the floor daily",
]

// Rivet has no context twice and washer has none at all, so their profiles are empty. Nail is rare.
pub fn hardware() -> List<Text> {
  var lines: List<Text> = [
    "steel rivet", "brass rivet", "copper rivet", "zinc rivet", "iron rivet", "steel nail",
  ]
  for _ in 0..5 { lines.append(["steel bolt", "steel screw", "ripe banana"]) }
  for _ in 0..2 { lines.append(["bolt sale", "screw sale", "banana sale"]) }
  lines.grow_by(20, "washer")
  lines
}

// It has a family of fasteners and one of fruit. Washer has no context, and nail is rare.
pub fn catalog() -> List<Text> {
  five_each([
    "steel screw m8",
    "steel bolt m8",
    "steel stud m8",
    "ripe banana bunch",
    "ripe plantain bunch",
    "washer",
  ]) + ["steel screw m8", "steel nail"]
}

// Bolt and screw are each in five different titles. Shipping and returns are only in boilerplate.
pub fn shop() -> List<Text> {
  List.filled_by(5, at => "steel bolt m8 s{at + 1}")
    + List.filled_by(5, at => "steel screw m8 s{at + 1}")
    + List<Text>.filled(20, "steel screw m8 s1")
    + five_each(["free shipping today", "free returns today"])
}
