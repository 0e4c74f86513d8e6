// Counts tokens and their neighbors. Everything here is a whole number, so nothing is rounded.

// How many places apart two tokens are. Adjacent tokens are at distance 1.
pub type Distance = Int where it >= 1

// Whether a neighbor comes before the token or after it.
pub type Side = before | after

// A neighbor in a particular place. In "hot black tea", tea has "hot" before it at distance 2.
pub data Context { side: Side, distance: Distance, neighbor: Text }

pub Context is Shown {
  fn text(self) -> Text { "{@neighbor} ({@distance} {@side.name})" }
}

// A token's position in the vocabulary. Any Map's positions fit in 32 bits, and that keeps a Pair
// to the 16 bytes that hash fastest.
internal type TokenId = u32

// Two tokens in the order that they occurred. Each is a context of the other.
internal data Pair { first: TokenId, second: TokenId, distance: Distance }

// A Context whose neighbor is named by its id.
internal data ContextKey { side: Side, neighbor: TokenId, distance: Distance }

// The totals for all the sequences that have been added.
pub type Counts {
  // The greatest distance at which neighbors are counted, on each side.
  pub readonly window: Distance,
  // Whether a sequence that has already been counted is skipped when it comes again.
  pub readonly skip_repeats: Bool,
  pub readonly repeats_skipped: Int = 0,
  // How often each token occurred. None is ever removed, so ids stay valid.
  internal readonly vocabulary: Map<Text, Int>,
  internal readonly pairs: Map<Pair, Int>,
  // The sequences that have been counted, if repeats are skipped. Each is kept whole, since a hash
  // alone could take two different ones for the same.
  seen: Set<List<TokenId>> = Set(),
  // The same sequences as they were supplied, for the claims.
  pub readonly remembered: ProofOnly<List<List<Text>>> = proof_only([]),
}
  claim @skip_repeats or (@repeats_skipped == 0 and @seen.is_empty())
  claim @seen.size == @remembered.size
    and every at in 0..@seen.size { are_ids_of(@seen.keys()[at], @remembered[at], @vocabulary) }
  claim every pair, _ in @pairs {
    pair.first < @vocabulary.size and pair.second < @vocabulary.size
  }

pub fn Counts.new(window: Distance, skip_repeats: Bool = false) -> Counts {
  claim result.window == window and result.exact_total() == 0
  claim result.skip_repeats == skip_repeats and result.repeats_skipped == 0
  claim result.remembered == []
  claim every token: Text { result.occurrences(token) == 0 }
  claim every first: Text, second: Text, distance: Distance {
    result.times_followed(first, second, distance) == 0
  }

  Counts { window, skip_repeats, vocabulary: Map(), pairs: Map() }
}

// Counts one whole sequence, such as a sentence, a product's title or a session's events, unless
// it's a repeat to skip.
pub fn Counts.add(edit self, sequence: [Str]) {
  claim @window == old @window and @skip_repeats == old @skip_repeats
  claim if @skip_repeats and (old @remembered).has(sequence) {
    skipped_one(old self, self)
  } else {
    counted_once(sequence, old self, self)
  }

  if @skip_repeats and @has_seen(sequence) { @repeats_skipped += 1 } else { @count(sequence) }
}

fn Counts.has_seen(self, sequence: [Str]) -> Bool {
  claim result == @remembered.has(sequence)

  var ids = List<TokenId>()
  for token in sequence { ids.push(@id_of(token) else return false) }

  @seen.has(ids)
}

fn Counts.count(edit self, sequence: [Str]) {
  proved require not @remembered.has(sequence)
  claim @window == old @window and @skip_repeats == old @skip_repeats
  claim counted_once(sequence, old self, self)

  ids = count_tokens(edit @vocabulary, sequence)
  count_pairs(edit @pairs, ids, @window)
  prove every first: Text, second: Text, distance: Distance {
    pairs_in(sequence, first, second, distance)
      == if @id_of(first) is some(a) and @id_of(second) is some(b) {
        pairs_in(ids, a, b, distance)
      } else {
        0
      }
  } by {
    ids_pair_up_like_tokens(@vocabulary, sequence, ids, first, second, distance)
  }

  if @skip_repeats {
    @seen.add(ids)
    @remembered = proof_only(@remembered + [sequence])
  }
}

// Returns the id of each token in the sequence.
fn count_tokens(edit vocabulary: Map<Text, Int>, sequence: [Str]) -> List<TokenId> {
  claim are_ids_of(result, sequence, vocabulary) and keeps_ids(old vocabulary, vocabulary)
  claim vocabulary.values().sum() == (old vocabulary).values().sum() + sequence.size
  claim every token: Text {
    (vocabulary.get(token) else 0)
      == ((old vocabulary).get(token) else 0) + sequence.count(each => each == token)
  }

  var ids = List<TokenId>()
  for next in sequence { ids.push(count_token(edit vocabulary, next, 1)) }

  ids
}

fn count_token(edit vocabulary: Map<Text, Int>, token: Str, times: Int) -> TokenId {
  claim vocabulary.position(token) == Int(result) and keeps_ids(old vocabulary, vocabulary)
  claim vocabulary.values().sum() == (old vocabulary).values().sum() + times
  claim every each: Text {
    (vocabulary.get(each) else 0)
      == ((old vocabulary).get(each) else 0) + if each == token { times } else { 0 }
  }

  id = vocabulary.position_or_insert(token, 0)
  vocabulary.value_at(id) += times
  TokenId(id)
}

fn count_pairs(edit pairs: Map<Pair, Int>, ids: [TokenId], window: Distance) {
  claim gained_pairs_of(ids, window, old pairs, pairs)
  claim every pair, _ in pairs {
    (old pairs).has(pair) or (ids.has(pair.first) and ids.has(pair.second))
  }

  for at in 0..ids.size { count_pairs_ending_at(edit pairs, ids, at, window) }
}

fn count_pairs_ending_at(edit pairs: Map<Pair, Int>, ids: [TokenId], at: Size, window: Distance) {
  require at < ids.size
  claim every pair: Pair {
    pairs.get(pair)
      == if pair.distance <= window and pair.ends_at(ids, at) {
        some(((old pairs).get(pair) else 0) + 1)
      } else {
        (old pairs).get(pair)
      }
  }

  for distance in 1..min(window, at) + 1 {
    invariant every pair: Pair {
      pairs.get(pair)
        == if pair.distance < distance and pair.ends_at(ids, at) {
          some(((old pairs).get(pair) else 0) + 1)
        } else {
          (old pairs).get(pair)
        }
    }

    pairs.get_or_insert(Pair { first: ids[at - distance], second: ids[at], distance }, 0) += 1
  }
}

// Counts that were made with different windows can't be merged, since the narrower ones would seem
// to have had no neighbors at the greater distances. If the two windows here are equal, it was
// `skip_repeats` that differed. Callers name this type and list its fields, so a second failure or
// another field would stop their programs from compiling.
pub data DifferentWindows { window: Distance, batch_window: Distance }

pub DifferentWindows is Shown {
  fn text(self) -> Text {
    if @window == @batch_window {
      "can't merge counts that skip repeats with counts that don't"
    } else {
      "can't merge a batch whose window is {@batch_window} into counts whose window is {@window}"
    }
  }
}

// Takes in a batch that was counted separately, as if its sequences had been added here.
pub fn Counts.merge(edit self, batch: Counts) fails DifferentWindows {
  claim fails == (batch.window != old @window or batch.skip_repeats != old @skip_repeats)
  claim if fails { identical(self, old self) }
  claim @window == old @window and @skip_repeats == old @skip_repeats
  claim if succeeds and @skip_repeats {
    took_in(batch.remembered, batch.repeats_skipped, old self, self)
  }

  claim if succeeds and not @skip_repeats {
    @exact_total() == (old self).exact_total() + batch.exact_total()
  }

  claim if succeeds and not @skip_repeats {
    every token: Text {
      @occurrences(token) == (old self).occurrences(token) + batch.occurrences(token)
    }
  }

  claim if succeeds and not @skip_repeats {
    every first: Text, second: Text, distance: Distance {
      @times_followed(first, second, distance)
        == (old self).times_followed(first, second, distance)
          + batch.times_followed(first, second, distance)
    }
  }

  if batch.window != @window or batch.skip_repeats != @skip_repeats {
    fail DifferentWindows { window: @window, batch_window: batch.window }
  }

  if @skip_repeats {
    @merge_sequences(batch)
  } else {
    new_ids = merge_tokens(edit @vocabulary, batch.vocabulary)
    merge_pairs(edit @pairs, batch.pairs, new_ids)
  }
}

// Adding the totals would count a sequence twice if both sides had it.
fn Counts.merge_sequences(edit self, batch: Counts) {
  proved require @skip_repeats
  claim took_in(batch.remembered, batch.repeats_skipped, old self, self)

  for next in 0..batch.seen.size {
    invariant took_in(batch.remembered[..next], 0, old self, self)

    sequence = batch.seen.key_at(next).map(id => batch.token(id))
    prove sequence == batch.remembered[next]
    @add(sequence)
  }

  @repeats_skipped += batch.repeats_skipped
}

// Returns the id that each of the batch's tokens has in the vocabulary.
fn merge_tokens(edit vocabulary: Map<Text, Int>, batch: Map<Text, Int>) -> List<TokenId> {
  claim keeps_ids(old vocabulary, vocabulary)
  claim vocabulary.values().sum() == (old vocabulary).values().sum() + batch.values().sum()
  claim result.size == batch.size
    and every id, new_id in result { vocabulary.position(batch.key_at(id)) == Int(new_id) }
  claim every token: Text {
    (vocabulary.get(token) else 0)
      == ((old vocabulary).get(token) else 0) + (batch.get(token) else 0)
  }

  var new_ids = List<TokenId>()
  for next in 0..batch.size {
    invariant new_ids.size == next
      and every id, new_id in new_ids { vocabulary.position(batch.key_at(id)) == Int(new_id) }
    invariant every token: Text {
      (vocabulary.get(token) else 0)
        == ((old vocabulary).get(token) else 0) + count_before(batch, token, next)
    }

    new_ids.push(count_token(edit vocabulary, batch.key_at(next), batch.value_at(next)))
  }

  new_ids
}

fn merge_pairs(edit pairs: Map<Pair, Int>, batch: Map<Pair, Int>, new_ids: [TokenId]) {
  proved require every a in 0..new_ids.size, b in 0..a { new_ids[a] != new_ids[b] }
  claim gained_entries_of(batch, batch.size, new_ids, old pairs, pairs)

  for next in 0..batch.size {
    invariant gained_entries_of(batch, next, new_ids, old pairs, pairs)

    pairs.get_or_insert(batch.key_at(next).renumbered(new_ids), 0) += batch.value_at(next)
  }
}

fn Pair.renumbered(self, new_ids: [TokenId]) -> Pair {
  Pair { first: new_ids[@first], second: new_ids[@second], distance: @distance }
}

// Whether both have the same window and the same totals, in whatever order they were counted.
pub fn Counts.has_same_totals(self, other: Counts) -> Bool {
  @window == other.window
    and @vocabulary == other.vocabulary
    and @pairs.size == other.pairs.size
    and @pairs.all(
      (pair, times) => times
        == other.times_followed(@token(pair.first), @token(pair.second), pair.distance)
    )
}

// Every different token that has been counted, in the order of their bytes.
pub fn Counts.tokens(self) -> List<Text> { @vocabulary.keys().sorted() }

pub fn Counts.occurrences(self, token: Str) -> Int { @vocabulary.get(token) else 0 }

// The combined length of all the sequences.
pub fn Counts.total_occurrences(self) -> Int {
  claim result == @exact_total()

  @vocabulary.values().sum()
}

// How many times the token was observed in the context.
pub fn Counts.times_in(self, token: Str, context: Context) -> Int {
  match context.side {
    :before => @times_followed(context.neighbor, token, context.distance)
    :after => @times_followed(token, context.neighbor, context.distance)
  }
}

// How many times `second` came exactly `distance` places after `first`.
pub fn Counts.times_followed(self, first: Str, second: Str, distance: Distance) -> Int {
  first_id = @id_of(first) else return 0
  second_id = @id_of(second) else return 0
  @pairs.get(Pair { first: first_id, second: second_id, distance }) else 0
}

internal fn Counts.id_of(self, token: Str) -> TokenId? { TokenId(try @vocabulary.position(token)) }

internal fn Counts.token(self, id: TokenId) -> Str { @vocabulary.key_at(id) }

internal fn Counts.context(self, key: ContextKey) -> Context {
  Context { side: key.side, distance: key.distance, neighbor: @token(key.neighbor) }
}

// The token that has the pair's other token on the given side, and that context.
internal fn Pair.facing(self, side: Side) -> (TokenId, ContextKey) {
  match side {
    :before => (@second, ContextKey { side, neighbor: @first, distance: @distance })
    :after => (@first, ContextKey { side, neighbor: @second, distance: @distance })
  }
}

// The rest of this file is only for the claims and their proofs.

// What total_occurrences returns, in a form that can't overflow.
pub spec fn Counts.exact_total(self) -> Int { @vocabulary.values().sum() }

pub spec fn Counts.was_supplied(self, token: Str) -> Bool { @vocabulary.has(token) }

// How many times the token had any neighbor at all on that side, at that distance.
pub spec fn Counts.neighbors_at(self, token: Str, side: Side, distance: Distance) -> Int {
  @vocabulary.keys().sum(neighbor => @times_in(token, Context { side, distance, neighbor }))
}

// The neighbor has a greater share of that place beside the token than it has of all the other
// occurrences.
pub spec fn Counts.beats_chance(self, token: Str, context: Context) -> Bool {
  places = @neighbors_at(token, context.side, context.distance)
  others_like_neighbor = @occurrences(context.neighbor) - Int(context.neighbor == token)
  @times_in(token, context) * (@exact_total() - 1) > places * others_like_neighbor
}

// Only this sequence's own tokens and pairs were added, so context never crosses from another.
spec fn counted_once(sequence: [Str], before: Counts, after: Counts) -> Bool {
  after.repeats_skipped == before.repeats_skipped
    and after.remembered == before.remembered + if before.skip_repeats { [sequence] } else { [] }
    and after.exact_total() == before.exact_total() + sequence.size
    and (every token: Text {
      after.occurrences(token) == before.occurrences(token) + sequence.count(each => each == token)
    })
    and every first: Text, second: Text, distance: Distance {
      after.times_followed(first, second, distance)
        == before.times_followed(first, second, distance)
          + if distance <= before.window { pairs_in(sequence, first, second, distance) } else { 0 }
    }
}

// Nothing changed but the number skipped.
internal spec fn skipped_one(before: Counts, after: Counts) -> Bool {
  after.repeats_skipped == before.repeats_skipped + 1
    and identical(after.vocabulary, before.vocabulary)
    and identical(after.pairs, before.pairs)
    and after.remembered == before.remembered
}

// The sequences were added in turn, and `weeded` more repeats had already been left out of them.
internal spec fn took_in(
  sequences: [List<Text>],
  weeded: Int,
  before: Counts,
  after: Counts,
) -> Bool {
  counted = if before.skip_repeats { unseen(sequences, before.remembered) } else { sequences }
  gained(counted, before, after)
    and after.skip_repeats == before.skip_repeats
    and after.repeats_skipped == before.repeats_skipped + weeded + sequences.size - counted.size
    and after.remembered == before.remembered + if before.skip_repeats { counted } else { [] }
}

// The first copy of each sequence that isn't known.
internal spec fn unseen(sequences: [List<Text>], known: [List<Text>]) -> [List<Text>] {
  claim every each: List<Text> {
    result.has(each) == (sequences.has(each) and not known.has(each))
  }

  last = sequences.last() else return []
  earlier = unseen(sequences[..sequences.size - 1], known)
  if (known + earlier).has(last) { earlier } else { earlier + [last] }
}

spec fn gained(sequences: [List<Text>], before: Counts, after: Counts) -> Bool {
  after.window == before.window
    and after.exact_total() == before.exact_total() + sequences.sum(sequence => sequence.size)
    and (every token: Text {
      after.occurrences(token)
        == before.occurrences(token)
          + sequences.sum(sequence => sequence.count(each => each == token))
    })
    and every first: Text, second: Text, distance: Distance {
      after.times_followed(first, second, distance)
        == before.times_followed(first, second, distance)
          + if distance <= before.window {
            sequences.sum(sequence => pairs_in(sequence, first, second, distance))
          } else {
            0
          }
    }
}

internal spec fn ContextKey.paired_with(self, token: TokenId) -> Pair {
  match @side {
    :before => Pair { first: @neighbor, second: token, distance: @distance }
    :after => Pair { first: token, second: @neighbor, distance: @distance }
  }
}

// How many places in the sequence hold `second`, and have `first` at `distance` before them.
internal spec fn pairs_in<T: Exact + Equal>(
  sequence: [T],
  first: T,
  second: T,
  distance: Distance,
) -> Int {
  claim result == 0 or (sequence.has(first) and sequence.has(second))

  last = sequence.size - 1
  if last < distance { return 0 }
  pairs_in(sequence[..last], first, second, distance)
    + Int(sequence[last - distance] == first and sequence[last] == second)
}

spec fn Pair.ends_at(self, ids: [TokenId], at: Int) -> Bool {
  @distance <= at < ids.size and ids[at - @distance] == @first and ids[at] == @second
}

spec fn gained_pairs_of(
  ids: [TokenId],
  window: Distance,
  before: Map<Pair, Int>,
  after: Map<Pair, Int>,
) -> Bool {
  every pair: Pair {
    (after.get(pair) else 0)
      == (before.get(pair) else 0)
        + if pair.distance <= window {
          pairs_in(ids, pair.first, pair.second, pair.distance)
        } else {
          0
        }
  }
}

// The key's count, if it's among the first `end` entries.
internal spec fn count_before<K: Key>(counts: Map<K, Int>, key: read K, end: Int) -> Int {
  if counts.position(key) is some(at) and at < end { counts.value_at(at) } else { 0 }
}

// The batch's first `end` entries have been added under their new ids, and nothing else has
// changed.
spec fn gained_entries_of(
  batch: Map<Pair, Int>,
  end: Int,
  new_ids: [TokenId],
  before: Map<Pair, Int>,
  after: Map<Pair, Int>,
) -> Bool {
  (every pair: Pair {
    if pair.first < new_ids.size and pair.second < new_ids.size {
      (after.get(pair.renumbered(new_ids)) else 0)
        == (before.get(pair.renumbered(new_ids)) else 0) + count_before(batch, pair, end)
    }
  })
    and every pair: Pair {
      (new_ids.has(pair.first) and new_ids.has(pair.second)) or after.get(pair) == before.get(pair)
    }
}

spec fn are_ids_of(ids: [TokenId], tokens: [Str], vocabulary: Map<Text, Int>) -> Bool {
  ids.size == tokens.size
    and every at in 0..ids.size { vocabulary.position(tokens[at]) == Int(ids[at]) }
}

spec fn keeps_ids(before: Map<Text, Int>, after: Map<Text, Int>) -> Bool {
  before.size <= after.size and every id in 0..before.size { after.key_at(id) == before.key_at(id) }
}

proof fn ids_pair_up_like_tokens(
  vocabulary: Map<Text, Int>,
  sequence: [Str],
  ids: [TokenId],
  first: Str,
  second: Str,
  distance: Distance,
) {
  require are_ids_of(ids, sequence, vocabulary)
  claim pairs_in(sequence, first, second, distance)
    == if vocabulary.position(first) is some(a) and vocabulary.position(second) is some(b) {
      pairs_in(ids, TokenId(a), TokenId(b), distance)
    } else {
      0
    }

  last = sequence.size - 1
  if last >= 0 {
    ids_pair_up_like_tokens(vocabulary, sequence[..last], ids[..last], first, second, distance)
  }
}
