// A slow, plain version of the package. It scans the sequences for every answer, and calls none of
// the package's code.
import thesaurus { Amount, Context, GroupSettings, Side }
import ./samples { Corpus, Sequences, is_close }

// What's left to count when repeats are skipped.
pub fn without_repeats(sequences: Sequences) -> Sequences {
  var kept = Sequences()
  for sequence in sequences {
    if not kept.has(sequence) { kept.push(sequence) }
  }

  kept
}

pub fn occurrences(sequences: Sequences, token: Str) -> Int {
  sequences.sum(sequence => sequence.count(each => each == token))
}

// Whatever stood at that side and distance, for each occurrence of the token.
fn neighbors(sequences: Sequences, token: Str, side: Side, distance: Int) -> List<Text> {
  offset = if side is :before { -distance } else { distance }
  var found = List<Text>()
  for sequence in sequences {
    for at, each in sequence {
      if each == token and sequence.get(at + offset) is some(neighbor) { found.push(neighbor) }
    }
  }

  found
}

pub fn times_in(sequences: Sequences, token: Str, context: Context) -> Int {
  neighbors(sequences, token, context.side, context.distance)
    .count(neighbor => neighbor == context.neighbor)
}

pub fn has_evidence(corpus: Corpus, token: Str) -> Bool {
  occurrences(corpus.sequences, token) >= corpus.min_occurrences
}

// They're in the order of their bytes.
pub fn evidenced_tokens(corpus: Corpus) -> List<Text> {
  tokens = Set.of(corpus.sequences.flat_map(sequence => sequence)).keys()
  tokens.filter(token => has_evidence(corpus, token)).sorted()
}

fn tally(tokens: [Text]) -> Map<Text, Int> {
  var totals = Map<Text, Int>()
  for token in tokens { totals.increment(token) }
  totals
}

// The strength of each context that the token has more often than chance.
pub fn profile(corpus: Corpus, token: Str) -> Map<Context, F64> {
  sequences = corpus.sequences
  var others = sequences.flat_map(sequence => sequence)
  if others.find(token) is some(at) { _ = others.remove(at) }

  totals = tally(others)
  var strengths = Map<Context, F64>()
  for side in Side.all {
    for distance in 1..=corpus.window {
      seen = neighbors(sequences, token, side, distance)
      for neighbor, times in tally(seen) {
        if times < corpus.min_times_in_context { continue }
        share = F64(times) / F64(seen.size)
        chance = F64(totals[neighbor]) / F64(others.size)
        if share > chance {
          strengths[Context { side, distance, neighbor }] = (share / chance).log2()
        }
      }
    }
  }

  strengths
}

pub fn has_association(corpus: Corpus, token: Str) -> Bool { not profile(corpus, token).is_empty() }

fn length_of(strengths: Map<Context, F64>) -> F64 {
  add_up(strengths.map((_, strength) => strength * strength)).sqrt()
}

// The token's profile, scaled to a length of 1.
pub fn direction(corpus: Corpus, token: Str) -> Map<Context, F64> {
  strengths = profile(corpus, token)
  length = length_of(strengths)
  Map.of_pairs(strengths.map((context, strength) => (context, strength / length)))
}

pub fn similarity(corpus: Corpus, first: Str, second: Str) -> F64 {
  other = direction(corpus, second)
  add_up(direction(corpus, first).map((context, weight) => weight * (other.get(context) else 0.0)))
}

// The score of each neighbor in the token's profile.
pub fn companion_scores(corpus: Corpus, token: Str) -> Map<Text, F64> {
  var scores = Map<Text, F64>()
  for context, strength in profile(corpus, token) {
    observed = F64(times_in(corpus.sequences, token, context))
    expected = observed / strength.exp2()
    scores.get_or_insert(context.neighbor, 0.0) += 2.0
      * (observed * (observed / expected).ln() - (observed - expected))
  }

  scores
}

// What each context adds to the mean similarity of one of `firsts` and a different one of
// `seconds`.
pub fn mean_shares(corpus: Corpus, firsts: [Str], seconds: [Str]) -> Map<Context, F64> {
  var shares = Map<Context, F64>(), pairs = 0.0
  directions = Map.of(seconds, token => ("{token}", direction(corpus, token)))
  for first in firsts {
    weights = direction(corpus, first)
    for second, other in directions {
      if second == first { continue }
      pairs += 1.0
      for context, weight in weights {
        shares.get_or_insert(context, 0.0) += weight * (other.get(context) else 0.0)
      }
    }
  }

  Map.of_pairs(shares.map((context, share) => (context, share / pairs)))
}

// What each difference between the odd token and the others adds to the gap between them.
pub fn contrasts(corpus: Corpus, odd: Str, others: [Str]) -> Map<(Amount, Context), F64> {
  odd_length = length_of(profile(corpus, odd))
  var dilution = 0.0, usual = Map<Context, F64>()
  for other in others {
    dilution += odd_length / length_of(profile(corpus, other)) / F64(others.size)
    for context, weight in direction(corpus, other) {
      usual.get_or_insert(context, 0.0) += weight / F64(others.size)
    }
  }

  among_others = mean_shares(corpus, others, others)
  with_odd = mean_shares(corpus, [odd], others)
  less = leads(among_others, with_odd, max(dilution, 1.0))
  var found = Map.of_pairs(less.map((context, lead) => ((Amount.less, context), lead)))

  rest = add_up(leads(among_others, with_odd, 1.0).values()) - add_up(less.values())
  if rest > add_up(less.values()) {
    weights = direction(corpus, odd)
    more = leads(weights, usual, 1.0)
    total = add_up(more.map((context, lead) => weights[context] * lead))
    for context, lead in more {
      found[(:more, context)] = rest * weights[context] * lead / total
    }
  }

  found
}

// How far each of `firsts` is above that multiple of the one in `seconds`, if it is above.
fn leads(
  firsts: Map<Context, F64>,
  seconds: Map<Context, F64>,
  multiple: F64,
) -> Map<Context, F64> {
  all = firsts.map(
    (context, first) => (context, first - multiple * (seconds.get(context) else 0.0))
  )
  Map.of_pairs(all.filter(((_, lead)) => lead > 0.0 and not is_close(lead, 0.0)))
}

pub type Profiles = Map<Text, Map<Context, F64>>

// The last bit of a similarity can decide who is grouped, so the caller supplies those that
// comparing each two tokens gives.
pub type Similarities = Map<Text, Map<Text, F64>>

// Divides up the tokens that have evidence. One that has no group is in a list by itself.
pub fn divide(
  profiles: Profiles,
  similarities: Similarities,
  settings: GroupSettings,
) -> List<List<Text>> {
  var pairs = List<(F64, Str, Str)>()
  for lesser, row in similarities {
    for greater, value in row {
      if lesser < greater { pairs.push((-value, lesser, greater)) }
    }
  }

  var parts = profiles.keys().map(token => List.filled(1, "{token}"))
  for (_, lesser, greater) in pairs.sorted_by(pair => pair) {
    joined = parts.filter(part => part.has(lesser) or part.has(greater)).flat_map(part => part)
    if is_sound(joined, profiles, similarities, settings) {
      parts.retain(part => not joined.has(part[0]))
      parts.push(joined)
    }
  }

  parts
}

fn is_sound(
  members: [Text],
  profiles: Profiles,
  similarities: Similarities,
  settings: GroupSettings,
) -> Bool {
  if common_contexts(members, profiles).size < settings.min_shared_contexts { return false }
  for first in members {
    for second in members {
      if first == second { continue }
      is_companion = profiles[first].any((context, _) => context.neighbor == second)
      if is_companion and not settings.allow_companions { return false }
      if similarities[first][second] < settings.min_similarity - 1e-9 { return false }
      if settings.keep_apart.any(list => list.has(first) and list.has(second)) { return false }
    }
  }

  true
}

// The contexts that all the members have, each with its weakest member's strength.
pub fn common_contexts(members: [Text], profiles: Profiles) -> Map<Context, F64> {
  var common = Map<Context, F64>()
  for context, _ in profiles[members[0]] {
    strengths = members.filter_map(member => profiles[member].get(context))
    if strengths.size == members.size { common[context] = strengths.sorted_by(each => each)[0] }
  }

  common
}

pub fn add_up(terms: [F64]) -> F64 {
  var total = 0.0
  for term in terms { total += term }
  total
}
