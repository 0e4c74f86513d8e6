// Divides the tokens into clusters, and only joins two of them if they'd make a sound group.
import ./counting { ContextKey, TokenId }
import ./profiles { Profile }

// What a group is judged by. The lists are indexed by the tokens' ids.
internal data Rules {
  profiles: [Profile],
  // The positions of the lists to keep apart that each token is in.
  apart_lists: List<Set<Int>>,
  // This already allows for rounding.
  min_similarity: F64,
  min_shared_contexts: Int,
  allow_companions: Bool,
}

// A sound group, a token alone, or nothing if its members have moved to another.
internal data Cluster {
  members: List<TokenId> = [],
  // The contexts that are in every member's profile, in the order that they all have them.
  shared: Set<ContextKey> = Set(),
  // The lists to keep apart that any member is in.
  apart_lists: Set<Int> = Set(),
  // That of its least similar pair.
  similarity: F64 = 1.0,
}

internal type Clusters {
  internal readonly all: List<Cluster>,
  // Where each token's cluster is in that list.
  internal readonly homes: List<TokenId>,
}

// Each token starts alone.
internal fn Clusters.new(rules: Rules) -> Clusters {
  all = List.filled_by(rules.profiles.size, id => Cluster {
    members: [TokenId(id)],
    shared: Set.of(rules.profiles[id].contexts.keys()),
    apart_lists: rules.apart_lists[id],
  })

  Clusters { all, homes: List.filled_by(rules.profiles.size, id => TokenId(id)) }
}

internal fn Clusters.join_if_sound(edit self, first: TokenId, second: TokenId, rules: Rules) {
  var larger = @homes[first], smaller = @homes[second]
  if @all[larger].members.size < @all[smaller].members.size { swap(edit larger, edit smaller) }
  if larger == smaller or @all[larger].apart_lists.has_any(@all[smaller].apart_lists) { return }

  shared = @all[larger].shared.intersection(@all[smaller].shared)
  if shared.size < rules.min_shared_contexts { return }
  across = rules.least_similarity(@all[smaller].members, @all[larger].members) else return

  moved = replace(edit @all[smaller], Cluster {})
  for member in moved.members { @homes[member] = larger }
  edit joined = @all[larger]
  joined.members.extend(moved.members)
  joined.shared = shared
  joined.apart_lists.add_all(moved.apart_lists)
  joined.similarity = min(across, min(joined.similarity, moved.similarity))
}

// The lowest similarity between one of `firsts` and one of `seconds`. It's none if any such pair is
// too unlike, or are companions when that isn't allowed.
fn Rules.least_similarity(self, firsts: [TokenId], seconds: [TokenId]) -> F64? {
  var least = 1.0
  for first in firsts {
    for second in seconds {
      least = min(least, try @similarity_if_allowed(first, second))
    }
  }

  least
}

fn Rules.similarity_if_allowed(self, first: TokenId, second: TokenId) -> F64? {
  profile = @profiles[first]
  other = @profiles[second]
  if not @allow_companions and (profile.has_neighbor(second) or other.has_neighbor(first)) {
    return none
  }

  similarity = profile.similarity(other)
  if similarity >= @min_similarity { similarity } else { none }
}
