// Divides the tokens into clusters, and only joins two of them if they'd make a sound group.
import ./counting { ContextKey, TokenId }
import ./vectors { Vectors, is_blank }

// A refusal is only worth its memory if finding it again could take this many comparisons.
const costly_comparisons = 64

// A quick look for a list to keep apart that two clusters are both in tries at most this many.
const max_lists_tried = 64

// What a group is judged by.
internal data Rules {
  vectors: Vectors,
  // The positions of the lists to keep apart that each token is in, by its id.
  apart_lists: List<Set<Int>>,
  // This already allows for rounding.
  min_similarity: F64,
  min_shared_contexts: Int,
  allow_companions: Bool,
}

// A sound group, a token alone, or nothing if its members have moved to another.
internal data Cluster {
  members: List<TokenId> = [],
  // The contexts that are in every member's profile, in the order that they all have them.
  shared: Set<ContextKey> = Set(),
  // The lists to keep apart that any member is in.
  apart_lists: Set<Int> = Set(),
  // The neighbors in any member's profile.
  neighbors: Set<TokenId> = Set(),
  // That of its least similar pair.
  similarity: F64 = 1.0,
}

internal type Clusters {
  internal readonly all: List<Cluster>,
  // Where each token's cluster is in that list.
  internal readonly homes: List<TokenId>,
  // The homes of large clusters that were compared and can't be joined, with the lower first.
  refused: Set<(TokenId, TokenId)> = Set(),
  scratch: List<F64>,
}
  claim @all.size == @homes.size and is_blank(@scratch)
  claim every id: TokenId {
    if id < @homes.size { @homes[id] < @all.size and @all[@homes[id]].members.has(id) }
  }
  claim every home, cluster in @all {
    every id in cluster.members { id < @homes.size and @homes[id] == home }
  }
  claim every cluster in @all { cluster.members.all_distinct(id => id) }

// Each token starts alone.
internal fn Clusters.new(rules: Rules) -> Clusters {
  claim result.homes.size == rules.vectors.profiles.size and result.are_sound(rules)

  profiles = rules.vectors.profiles
  all = List.filled_by(profiles.size, id => Cluster {
    members: [TokenId(id)],
    shared: Set.of(profiles[id].contexts.keys()),
    apart_lists: rules.apart_lists[id],
    neighbors: Set.of(profiles[id].contexts.map((key, _) => key.neighbor)),
  })

  Clusters {
    all,
    homes: List.filled_by(profiles.size, id => TokenId(id)),
    scratch: List.filled(rules.vectors.contexts.size, 0.0),
  }
}

// Whether it's plain, without comparing their members, that the tokens' clusters can't be joined.
internal fn Clusters.rules_out(self, first: TokenId, second: TokenId, rules: Rules) -> Bool {
  a = @homes[first]
  b = @homes[second]
  @are_settled(a, b)
    or not have_in_common(@all[a].shared, @all[b].shared, rules.min_shared_contexts)
}

// They're the same cluster, or are plainly to be kept apart, or have already been refused.
internal fn Clusters.are_settled(self, a: TokenId, b: TokenId) -> Bool {
  a == b
    or plainly_overlap(@all[a].apart_lists, @all[b].apart_lists)
    or (@are_costly(a, b) and @refused.has((min(a, b), max(a, b))))
}

fn Clusters.are_kept_apart(self, a: TokenId, b: TokenId) -> Bool {
  @all[a].apart_lists.has_any(@all[b].apart_lists)
}

// It only tries the first few of the smaller set, so it can miss a list that both have.
fn plainly_overlap(a: Set<Int>, b: Set<Int>) -> Bool {
  smaller = if a.size <= b.size { a } else { b }
  larger = if a.size <= b.size { b } else { a }
  for at in 0..min(smaller.size, max_lists_tried) {
    if larger.has(smaller.key_at(at)) { return true }
  }

  false
}

fn have_in_common(a: Set<ContextKey>, b: Set<ContextKey>, needed: Int) -> Bool {
  if a.size <= b.size { has_enough_of(b, a, needed) } else { has_enough_of(a, b, needed) }
}

fn has_enough_of(larger: Set<ContextKey>, smaller: Set<ContextKey>, needed: Int) -> Bool {
  var found = 0
  for key in smaller {
    found += Int(larger.has(key))
    if found >= needed { return true }
  }

  false
}

fn Clusters.are_costly(self, a: TokenId, b: TokenId) -> Bool {
  @all[a].members.size * @all[b].members.size >= costly_comparisons
}

// Whether a member of the cluster at `home` has a companion in the one at `other`.
fn Clusters.has_companion_in(self, home: TokenId, other: TokenId) -> Bool {
  claim result == any id in @all[other].members { @all[home].neighbors.has(id) }

  neighbors = @all[home].neighbors
  members = @all[other].members
  if neighbors.size < members.size {
    neighbors.any(id => @homes[id] == other)
  } else {
    members.any(id => neighbors.has(id))
  }
}

internal fn Clusters.join_if_sound(edit self, first: TokenId, second: TokenId, rules: Rules) {
  proved require @are_sound(rules)
  claim @homes.size == old @homes.size and @are_sound(rules)

  var larger = @homes[first], smaller = @homes[second]
  if @all[larger].members.size < @all[smaller].members.size { swap(edit larger, edit smaller) }
  if @are_settled(larger, smaller) { return }

  shared = @all[larger].shared.intersection(@all[smaller].shared)
  if shared.size < rules.min_shared_contexts { return }
  if not rules.allow_companions
      and (@has_companion_in(larger, smaller) or @has_companion_in(smaller, larger)) {
    return
  }

  across = rules.vectors.least_similarity(
    @all[smaller].members,
    @all[larger].members,
    rules.min_similarity,
    edit @scratch,
  )

  // The lists come last, since clusters can be in far more of them than they have members.
  if across is some(similarity) and not @are_kept_apart(larger, smaller) {
    spec before = @all
    @join(larger, smaller, shared, similarity)
    proof union_is_sound(@all[larger], before[larger], before[smaller], rules)
  } else if @are_costly(larger, smaller) {
    @refused.add((min(larger, smaller), max(larger, smaller)))
  }
}

// `across` is the lowest similarity between a member of one and a member of the other.
fn Clusters.join(
  edit self,
  larger: TokenId,
  smaller: TokenId,
  take shared: Set<ContextKey>,
  across: F64,
) {
  proved require larger != smaller and larger < @all.size and smaller < @all.size
  claim @homes.size == old @homes.size
  claim @all[larger].is_union_of((old @all)[larger], (old @all)[smaller])
    and identical(@all[larger].shared, old shared)
  claim every home, cluster in @all {
    home == larger or cluster.members.is_empty() or identical(cluster, (old @all)[home])
  }

  moved = replace(edit @all[smaller], Cluster {})
  move_home(edit @homes, moved.members, larger)
  @all[larger].absorb(moved, shared, across)
}

fn move_home(edit homes: List<TokenId>, members: [TokenId], home: TokenId) {
  claim homes.size == old homes.size
  claim every id: TokenId {
    if id < homes.size {
      homes[id] == if members.has(id) { home } else { (old homes)[id] }
    }
  }

  for member in members { homes[member] = home }
}

fn Cluster.absorb(edit self, other: Cluster, take shared: Set<ContextKey>, across: F64) {
  claim @is_union_of(old self, other) and identical(@shared, old shared)

  @members.extend(other.members)
  @shared = shared
  @apart_lists.add_all(other.apart_lists)
  @neighbors.add_all(other.neighbors)
  @similarity = min(across, min(@similarity, other.similarity))
}

// The rest of this file is only for the claims and their proofs.

internal spec fn Clusters.are_sound(self, rules: Rules) -> Bool {
  every cluster in @all { cluster.is_sound(rules) }
}

internal spec fn Cluster.is_sound(self, rules: Rules) -> Bool {
  (every id in @members { @accounts_for(id, rules) })
    and (@members.size < 2 or @shared.size >= rules.min_shared_contexts)
    and every first in @members, second in @members {
      first == second or rules.allow(first, second)
    }
}

// The cluster's three sets take this token into account.
spec fn Cluster.accounts_for(self, id: TokenId, rules: Rules) -> Bool {
  rules.know(id)
    and (every key in @shared { rules.vectors.profiles[id].contexts.has(key) })
    and (every list in rules.apart_lists[id] { @apart_lists.has(list) })
    and every key, _ in rules.vectors.profiles[id].contexts { @neighbors.has(key.neighbor) }
}

spec fn Rules.know(self, id: TokenId) -> Bool {
  id < @vectors.profiles.size and id < @apart_lists.size
}

internal spec fn Rules.allow(self, first: TokenId, second: TokenId) -> Bool {
  @know(first)
    and @know(second)
    and (@vectors.reach(first, second, @min_similarity)
      or @vectors.reach(second, first, @min_similarity))
    and (every list in @apart_lists[first] { not @apart_lists[second].has(list) })
    and (@allow_companions
      or every key, _ in @vectors.profiles[first].contexts { key.neighbor != second })
}

spec fn Cluster.is_union_of(self, a: Cluster, b: Cluster) -> Bool {
  @members == a.members + b.members
    and (every list: Int {
      @apart_lists.has(list) == (a.apart_lists.has(list) or b.apart_lists.has(list))
    })
    and every id: TokenId {
      @neighbors.has(id) == (a.neighbors.has(id) or b.neighbors.has(id))
    }
}

proof fn union_is_sound(union: Cluster, a: Cluster, b: Cluster, rules: Rules) {
  require a.is_sound(rules), b.is_sound(rules), union.is_union_of(a, b)
  require every key in union.shared { a.shared.has(key) and b.shared.has(key) }
  require union.shared.size >= rules.min_shared_contexts
  require every first in a.members, second in b.members {
    rules.allow(first, second) and rules.allow(second, first)
  }

  claim union.is_sound(rules)
}
