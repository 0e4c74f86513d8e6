// A slow, plain version of the package. It scans the sequences for every answer, and calls none of
// the package's code.
import thesaurus { Context }
import ./samples { Corpus, Sequences, letter_contexts }

pub fn occurrences(sequences: Sequences, token: Str) -> Int {
  sequences.sum(sequence => sequence.count(each => each == token))
}

// Whatever stood at the context's side and distance, for each occurrence of the token.
fn neighbors(sequences: Sequences, token: Str, context: Context) -> List<Text> {
  offset = if context.side is :before { -context.distance } else { context.distance }
  var found = List<Text>()
  for sequence in sequences {
    for at, each in sequence {
      if each == token and sequence.get(at + offset) is some(neighbor) { found.push(neighbor) }
    }
  }

  found
}

pub fn times_in(sequences: Sequences, token: Str, context: Context) -> Int {
  neighbors(sequences, token, context).count(neighbor => neighbor == context.neighbor)
}

pub fn has_evidence(corpus: Corpus, token: Str) -> Bool {
  occurrences(corpus.sequences(), token) >= corpus.min_occurrences
}

// The strength of each context that the token has more often than chance.
pub fn profile(corpus: Corpus, token: Str) -> Map<Context, F64> {
  sequences = corpus.sequences()
  var others = sequences.flat_map(sequence => sequence)
  if others.find(token) is some(at) { _ = others.remove(at) }

  var strengths = Map<Context, F64>()
  for context in letter_contexts(corpus.window) {
    times = times_in(sequences, token, context)
    if times < corpus.min_times_in_context { continue }
    share = F64(times) / F64(neighbors(sequences, token, context).size)
    chance = F64(others.count(other => other == context.neighbor)) / F64(others.size)
    if share > chance { strengths[context] = (share / chance).log2() }
  }

  strengths
}

// The token's profile, scaled to a length of 1.
pub fn direction(corpus: Corpus, token: Str) -> Map<Context, F64> {
  strengths = profile(corpus, token)
  length = add_up(strengths.map((_, strength) => strength * strength)).sqrt()
  Map.of_pairs(strengths.map((context, strength) => (context, strength / length)))
}

pub fn similarity(corpus: Corpus, first: Str, second: Str) -> F64 {
  other = direction(corpus, second)
  add_up(direction(corpus, first).map((context, weight) => weight * (other.get(context) else 0.0)))
}

pub fn companion_score(corpus: Corpus, token: Str, companion: Str) -> F64 {
  meetings = profile(corpus, token).filter((context, _) => context.neighbor == companion)
  add_up(meetings.map((context, strength) => {
    observed = F64(times_in(corpus.sequences(), token, context))
    expected = observed / strength.exp2()
    2.0 * (observed * (observed / expected).ln() - (observed - expected))
  }))
}

// What each context adds to the mean similarity of one of `firsts` and a different one of
// `seconds`.
pub fn mean_shares(corpus: Corpus, firsts: [Str], seconds: [Str]) -> Map<Context, F64> {
  var shares = Map.of(letter_contexts(corpus.window), context => (context, 0.0)), pairs = 0.0
  directions = Map.of(seconds, token => ("{token}", direction(corpus, token)))
  for first in firsts {
    weights = direction(corpus, first)
    for second, other in directions {
      if second == first { continue }
      pairs += 1.0
      for context, weight in weights { shares[context] += weight * (other.get(context) else 0.0) }
    }
  }

  Map.of_pairs(shares.map((context, share) => (context, share / pairs)))
}

pub fn add_up(terms: [F64]) -> F64 {
  var total = 0.0
  for term in terms { total += term }
  total
}
