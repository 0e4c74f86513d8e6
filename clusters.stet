// Divides the tokens into clusters, and only joins two of them if they'd make a sound group.
import ./counting { ContextKey, TokenId }
import ./vectors { Vectors }

// A refusal is only worth its memory if finding it again could take this many comparisons.
const costly_comparisons = 64

// What a group is judged by.
internal data Rules {
  vectors: Vectors,
  // The positions of the lists to keep apart that each token is in, by its id.
  apart_lists: List<Set<Int>>,
  // This already allows for rounding.
  min_similarity: F64,
  min_shared_contexts: Int,
  allow_companions: Bool,
}

// A sound group, a token alone, or nothing if its members have moved to another.
internal data Cluster {
  members: List<TokenId> = [],
  // The contexts that are in every member's profile, in the order that they all have them.
  shared: Set<ContextKey> = Set(),
  // The lists to keep apart that any member is in.
  apart_lists: Set<Int> = Set(),
  // The neighbors in any member's profile.
  neighbors: Set<TokenId> = Set(),
  // That of its least similar pair.
  similarity: F64 = 1.0,
}

internal type Clusters {
  internal readonly all: List<Cluster>,
  // Where each token's cluster is in that list.
  internal readonly homes: List<TokenId>,
  // The homes of large clusters that were compared and can't be joined, with the lower first.
  refused: Set<(TokenId, TokenId)> = Set(),
  scratch: List<F64>,
}
  claim @all.size == @homes.size
  claim every id: TokenId {
    if id < @homes.size { @homes[id] < @all.size and @all[@homes[id]].members.has(id) }
  }
  claim every home, cluster in @all {
    every id in cluster.members { id < @homes.size and @homes[id] == home }
  }
  claim every cluster in @all { cluster.members.all_distinct(id => id) }

// Each token starts alone.
internal fn Clusters.new(rules: Rules) -> Clusters {
  claim result.homes.size == rules.vectors.profiles.size

  profiles = rules.vectors.profiles
  all = List.filled_by(profiles.size, id => Cluster {
    members: [TokenId(id)],
    shared: Set.of(profiles[id].contexts.keys()),
    apart_lists: rules.apart_lists[id],
    neighbors: Set.of(profiles[id].neighbors),
  })

  Clusters {
    all,
    homes: List.filled_by(profiles.size, id => TokenId(id)),
    scratch: List.filled(rules.vectors.contexts.size, 0.0),
  }
}

// Whether it's plain, without comparing their members, that the tokens' clusters can't be joined.
internal fn Clusters.rules_out(self, first: TokenId, second: TokenId, rules: Rules) -> Bool {
  a = @homes[first]
  b = @homes[second]
  a == b
    or @all[a].apart_lists.has_any(@all[b].apart_lists)
    or not have_in_common(@all[a].shared, @all[b].shared, rules.min_shared_contexts)
    or (@are_costly(a, b) and @refused.has((min(a, b), max(a, b))))
}

fn have_in_common(a: Set<ContextKey>, b: Set<ContextKey>, needed: Int) -> Bool {
  if a.size <= b.size { has_enough_of(b, a, needed) } else { has_enough_of(a, b, needed) }
}

fn has_enough_of(larger: Set<ContextKey>, smaller: Set<ContextKey>, needed: Int) -> Bool {
  var found = 0
  for key in smaller {
    found += Int(larger.has(key))
    if found >= needed { return true }
  }

  false
}

fn Clusters.are_costly(self, a: TokenId, b: TokenId) -> Bool {
  @all[a].members.size * @all[b].members.size >= costly_comparisons
}

// Whether a member of the cluster at `home` has a companion in the one at `other`.
fn Clusters.has_companion_in(self, home: TokenId, other: TokenId) -> Bool {
  neighbors = @all[home].neighbors
  members = @all[other].members
  if neighbors.size < members.size {
    neighbors.any(id => @homes[id] == other)
  } else {
    members.any(id => neighbors.has(id))
  }
}

internal fn Clusters.join_if_sound(edit self, first: TokenId, second: TokenId, rules: Rules) {
  claim @homes.size == old @homes.size

  if @rules_out(first, second, rules) { return }
  var larger = @homes[first], smaller = @homes[second]
  if @all[larger].members.size < @all[smaller].members.size { swap(edit larger, edit smaller) }
  if not rules.allow_companions
      and (@has_companion_in(larger, smaller) or @has_companion_in(smaller, larger)) {
    return
  }

  across = rules.vectors.least_similarity(
    @all[smaller].members,
    @all[larger].members,
    rules.min_similarity,
    edit @scratch,
  )
  if across is some(similarity) {
    @join(larger, smaller, similarity)
  } else if @are_costly(larger, smaller) {
    @refused.add((min(larger, smaller), max(larger, smaller)))
  }
}

// `across` is the lowest similarity between a member of one and a member of the other.
fn Clusters.join(edit self, larger: TokenId, smaller: TokenId, across: F64) {
  proved require larger != smaller and larger < @all.size and smaller < @all.size
  claim @homes.size == old @homes.size

  moved = replace(edit @all[smaller], Cluster {})
  move_home(edit @homes, moved.members, larger)
  @all[larger].absorb(moved, across)
}

fn move_home(edit homes: List<TokenId>, members: [TokenId], home: TokenId) {
  claim homes.size == old homes.size
  claim every id: TokenId {
    if id < homes.size {
      homes[id] == if members.has(id) { home } else { (old homes)[id] }
    }
  }

  for member in members { homes[member] = home }
}

fn Cluster.absorb(edit self, other: Cluster, across: F64) {
  @members.extend(other.members)
  @shared = @shared.intersection(other.shared)
  @apart_lists.add_all(other.apart_lists)
  @neighbors.add_all(other.neighbors)
  @similarity = min(across, min(@similarity, other.similarity))
}
