// Turns counts into sparse profiles, which keep only what occurs more often than chance.
import ./counting { Context, ContextKey, Counts, Distance, Pair, Side, TokenId, count_before }

pub type Threshold = Int where it >= 1

pub data Options {
  // A token with fewer occurrences than this lacks evidence.
  min_occurrences: Threshold = 5,
  // A context that a token had fewer times than this is taken for a coincidence.
  min_times_in_context: Threshold = 2,
}

// What ties a token to one context.
pub data Evidence {
  // How often the token was observed there.
  times: Int,
  // The base-2 logarithm of how many times more often than chance that is. It's above 0.
  strength: F64,
}

// The contexts are in the order of their side, distance and spelling. Ids depend on the order of
// counting, so a sum of floats in their order would round differently from one batching to another.
internal data Profile {
  contexts: Map<ContextKey, Evidence>,
  squared_length: F64,
  // The contexts' neighbors, in the order of their ids.
  neighbors: List<TokenId>,
}

// Where a token may have a neighbor.
data Slot { side: Side, token: TokenId, distance: Distance }

data Entry { key: ContextKey, evidence: Evidence }

// Returns each token's profile, by its id. That of a token that lacks evidence is empty.
internal fn build(counts: Counts, options: Options) -> List<Profile> {
  claim result.size == counts.vocabulary.size
  claim every id, profile in result { profile.was_observed(TokenId(id), counts, options) }
  claim every id, profile in result { profile.is_complete(TokenId(id), counts, options) }

  var built = List<Profile>()
  for at, entries in entries_above_chance(counts, options) {
    invariant built.size == at
      and every id, profile in built { profile.was_observed(TokenId(id), counts, options) }
    invariant every id, profile in built { profile.is_complete(TokenId(id), counts, options) }

    built.push(Profile(entries, counts))
  }

  built
}

fn entries_above_chance(counts: Counts, options: Options) -> List<List<Entry>> {
  claim result.size == counts.vocabulary.size and were_observed(result, counts, options)
  claim misses_none(result, counts.pairs.size, counts, options)

  slots = filled_slots(counts)
  total = counts.total_occurrences()
  var kept = List.filled(counts.vocabulary.size, List<Entry>())
  for next in 0..counts.pairs.size {
    invariant kept.size == counts.vocabulary.size and misses_none(kept, next, counts, options)

    pair = counts.pairs.key_at(next)
    times = counts.pairs.value_at(next)
    if times < options.min_times_in_context { continue }
    for at, side in Side.all {
      invariant kept.size == counts.vocabulary.size and misses_none(kept, next, counts, options)
      invariant every token: TokenId, key: ContextKey {
        if key.paired_with(token) == pair and Int(key.side) < at {
          is_kept_if_due(kept, token, key, counts, options)
        }
      }

      (token, key) = pair.facing(side)
      if counts.vocabulary.value_at(token) < options.min_occurrences { continue }

      // An occurrence can't be its own neighbor, so it's left out of what chance draws from.
      chance = Chance {
        draws: slots[Slot { side, token, distance: key.distance }],
        matching: counts.vocabulary.value_at(key.neighbor) - Int(key.neighbor == token),
        population: total - 1,
      }

      if chance.strength(times) is some(strength) {
        prove counts.times_in(counts.token(token), counts.context(key)) == times
        prove counts.beats_chance(counts.token(token), counts.context(key))
        kept[token].push(Entry { key, evidence: Evidence { times, strength } })
      }
    }
  }

  kept
}

// How often each slot held any neighbor. Near the ends of a sequence, some of them hold none.
fn filled_slots(counts: Counts) -> Map<Slot, Int> {
  claim every slot: Slot {
    slot.token >= counts.vocabulary.size
      or (result.get(slot) else 0)
        == counts.neighbors_at(counts.token(slot.token), slot.side, slot.distance)
  }

  var slots = Map<Slot, Int>()
  for next in 0..counts.pairs.size {
    invariant every slot: Slot { (slots.get(slot) else 0) == slot.filled_by(counts, next) }

    pair = counts.pairs.key_at(next)
    times = counts.pairs.value_at(next)
    slots.get_or_insert(
      Slot { side: :before, token: pair.second, distance: pair.distance },
      0,
    ) += times
    slots.get_or_insert(
      Slot { side: :after, token: pair.first, distance: pair.distance },
      0,
    ) += times
    prove every slot: Slot {
      slot.filled_by(counts, next + 1)
        == slot.filled_by(counts, next) + if slot.holds(pair) { times } else { 0 }
    } by {
      one_more_pair(slot, counts, next)
    }
  }

  prove every slot: Slot {
    if slot.token < counts.vocabulary.size {
      slot.filled_by(counts, counts.pairs.size)
        == counts.neighbors_at(counts.token(slot.token), slot.side, slot.distance)
    }
  } by {
    all_pairs(slot, counts)
  }

  slots
}

// Random draws from a population, of which draws * matching / population are expected to match.
data Chance { draws: Int, matching: Int, population: Int }

// The pointwise mutual information of seeing that many matches, if it's more than are expected.
fn Chance.strength(self, times: Int) -> F64? {
  claim (result is not none) == (times * @population > @draws * @matching)

  // Whole numbers decide, so that rounding can neither keep a tie nor give a strength of 0.
  observed = i128(times) * @population
  expected = i128(@draws) * @matching
  if observed <= expected { return none }
  (F64(observed - expected) / F64(expected)).log1p() / 2.0.ln()
}

fn Profile.new(entries: [Entry], counts: Counts) -> Profile {
  claim every key, evidence in result.contexts {
    any entry in entries { entry.key == key and entry.evidence.times == evidence.times }
  }

  claim every entry in entries { result.contexts.has(entry.key) }

  var contexts = Map<ContextKey, Evidence>(), squared_length = 0.0
  in_order = entries.sorted_by(
    entry => (Int(entry.key.side), entry.key.distance, counts.token(entry.key.neighbor))
  )
  for entry in in_order {
    contexts[entry.key] = entry.evidence
    squared_length += entry.evidence.strength * entry.evidence.strength
  }

  Profile { contexts, squared_length, neighbors: entries.map(entry => entry.key.neighbor).sorted() }
}

internal fn Profile.has_neighbor(self, token: TokenId) -> Bool {
  @neighbors.get(@neighbors.partition_point(neighbor => neighbor < token)) == token
}

// The contexts that both have, in the order that both have them. It only reads through the smaller
// profile, since a common token's may be as large as the vocabulary.
internal fn Profile.shared_keys(self, other: Profile) -> List<ContextKey> {
  claim every key in result { @contexts.has(key) and other.contexts.has(key) }
  claim result.is_empty() == not @overlaps(other)

  if @contexts.size <= other.contexts.size {
    @contexts.keys().filter(key => other.contexts.has(key))
  } else {
    other.contexts.keys().filter(key => @contexts.has(key))
  }
}

// The strength of one of its contexts, once the profile is scaled to a length of 1.
internal fn Profile.weight(self, evidence: Evidence) -> F64 {
  evidence.strength / @squared_length.sqrt()
}

// Scales a sum of products of the two profiles' strengths. The whole sum gives their cosine.
internal fn Profile.normalize(self, other: Profile, product: F64) -> F64 {
  cosine(product, @squared_length, other.squared_length)
}

internal fn cosine(product: F64, squared_length: F64, other_squared_length: F64) -> F64 {
  // Rounding could take the cosine of two proportional profiles just past 1.
  min(product / (squared_length * other_squared_length).sqrt(), 1.0)
}

// The cosine of the two profiles, or 0 if they share nothing.
internal fn Profile.similarity(self, other: Profile) -> F64 {
  claim @overlaps(other) or result == 0.0

  var product = 0.0
  for key in @shared_keys(other) {
    product += @contexts[key].strength * other.contexts[key].strength
  }

  if product == 0.0 { 0.0 } else { @normalize(other, product) }
}

// The rest of this file is only for the claims and their proofs.

// The token has enough evidence, and was counted in the context that many times, which is often
// enough to keep.
spec fn is_counted(
  token: TokenId,
  key: ContextKey,
  times: Int,
  counts: Counts,
  options: Options,
) -> Bool {
  token < counts.vocabulary.size
    and key.neighbor < counts.vocabulary.size
    and times >= options.min_times_in_context
    and counts.pairs.get(key.paired_with(token)) == times
    and counts.vocabulary.value_at(token) >= options.min_occurrences
    and counts.beats_chance(counts.vocabulary.keys()[token], Context {
      side: key.side,
      distance: key.distance,
      neighbor: counts.vocabulary.keys()[key.neighbor],
    })
}

internal spec fn Profile.was_observed(
  self,
  token: TokenId,
  counts: Counts,
  options: Options,
) -> Bool {
  every key, evidence in @contexts { is_counted(token, key, evidence.times, counts, options) }
}

// The context belongs in the token's profile.
spec fn is_due(token: TokenId, key: ContextKey, counts: Counts, options: Options) -> Bool {
  is_counted(token, key, counts.pairs.get(key.paired_with(token)) else 0, counts, options)
}

internal spec fn Profile.is_complete(
  self,
  token: TokenId,
  counts: Counts,
  options: Options,
) -> Bool {
  every key: ContextKey {
    if is_due(token, key, counts, options) { @contexts.has(key) }
  }
}

spec fn is_kept_if_due(
  kept: [List<Entry>],
  token: TokenId,
  key: ContextKey,
  counts: Counts,
  options: Options,
) -> Bool {
  not is_due(token, key, counts, options)
    or (token < kept.size and any entry in kept[token] { entry.key == key })
}

// Whatever is due from the first `end` of the counted pairs has been kept.
spec fn misses_none(kept: [List<Entry>], end: Int, counts: Counts, options: Options) -> Bool {
  every token: TokenId, key: ContextKey {
    if counts.pairs.position(key.paired_with(token)) is some(at) and at < end {
      is_kept_if_due(kept, token, key, counts, options)
    }
  }
}

internal spec fn Profile.overlaps(self, other: Profile) -> Bool {
  any key, _ in @contexts { other.contexts.has(key) }
}

internal spec fn Profile.strength_in(self, key: ContextKey) -> F64 {
  if @contexts.get(key) is some(evidence) { evidence.strength } else { 0.0 }
}

// The sum of the products of their strengths, in the first `end` of the other's contexts.
internal spec fn Profile.dot(self, other: Profile, end: Int) -> F64 {
  if not 0 < end <= other.contexts.size { return 0.0 }
  last = end - 1
  @dot(other, last)
    + @strength_in(other.contexts.key_at(last)) * other.contexts.value_at(last).strength
}

internal spec fn Profile.cosine_with(self, other: Profile) -> F64 {
  @normalize(other, @dot(other, other.contexts.size))
}

spec fn were_observed(kept: [List<Entry>], counts: Counts, options: Options) -> Bool {
  every token: TokenId {
    token >= kept.size or every entry in kept[token] {
      is_counted(token, entry.key, entry.evidence.times, counts, options)
    }
  }
}

spec fn Slot.holds(self, pair: Pair) -> Bool {
  @distance == pair.distance and @token == if @side is :before { pair.second } else { pair.first }
}

// How often the slot held this neighbor, according to the first `end` of the counted pairs.
spec fn Slot.filled_with(self, neighbor: Str, counts: Counts, end: Int) -> Int {
  id = counts.id_of(neighbor) else return 0
  key = ContextKey { side: @side, neighbor: id, distance: @distance }
  count_before(counts.pairs, key.paired_with(@token), end)
}

spec fn Slot.filled_by(self, counts: Counts, end: Int) -> Int {
  claim if end == 0 { result == 0 }

  counts.vocabulary.keys().sum(neighbor => @filled_with(neighbor, counts, end))
}

proof fn one_more_pair(slot: Slot, counts: Counts, next: Int) {
  require 0 <= next < counts.pairs.size
  claim slot.filled_by(counts, next + 1)
    == slot.filled_by(counts, next)
      + if slot.holds(counts.pairs.key_at(next)) { counts.pairs.value_at(next) } else { 0 }

  pair = counts.pairs.key_at(next)
  sum_differs_at(
    counts.vocabulary.keys(),
    if slot.side is :before { pair.first } else { pair.second },
    neighbor => slot.filled_with(neighbor, counts, next),
    neighbor => slot.filled_with(neighbor, counts, next + 1),
  )
}

proof fn all_pairs(slot: Slot, counts: Counts) {
  require slot.token < counts.vocabulary.size
  claim slot.filled_by(counts, counts.pairs.size)
    == counts.neighbors_at(counts.token(slot.token), slot.side, slot.distance)
}
