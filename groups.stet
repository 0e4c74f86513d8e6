// Groups divide the whole vocabulary into sets of tokens that can all stand in for each other.
part of thesaurus

// A similarity that falls short of the least by this much may do so only by rounding.
const similarity_margin = 1e-9

pub type Similarity = F64 where 0.0 <= it <= 1.0

// Which tokens may share a group.
pub data GroupSettings {
  // Every two members have to be this similar.
  min_similarity: Similarity = 0.5,
  // This many contexts have to be associations of all the members at once.
  min_shared_contexts: Threshold = 2,
  // Whether a member may be a companion of another, as pepper may be of salt.
  allow_companions: Bool = false,
  // No two members are in the same one of these lists.
  keep_apart: List<List<Text>> = [],
}

// A context that all of a group's members have more often than chance.
pub data GroupContext {
  context: Context,
  // For each member, in the group's order.
  evidence: List<Evidence>,
}

pub data Group {
  // There are two or more, with the most frequent first.
  members: List<Text>,
  // That of its least similar pair.
  similarity: F64,
  // The best of the contexts that all the members share, by their weakest member's strength.
  contexts: List<GroupContext>,
  // How many they share, including any that were cut from that list.
  shared_count: Int,
}

pub fn Group.headword(self) -> Str { @members[0] }

// Every token that was supplied is in just one place. The lists are in the order of their tokens'
// bytes, and the groups in that of their headwords'.
pub type Grouping {
  pub readonly groups: List<Group>,
  // The tokens that have evidence, but no group.
  pub readonly ungrouped: List<Text>,
  pub readonly lacking_evidence: List<Text>,
  places: Map<Text, Place>,
  min_occurrences: Threshold,
}

// A group's position, or a rare token's occurrences.
type Place = grouped(Int) | ungrouped | rare(Int)

pub Grouping is Equal

// Starts with each token alone, goes through the pairs from the most similar down, and joins the
// groups of each pair's tokens if the result is sound.
pub fn Thesaurus.groups(
  self,
  settings: GroupSettings = GroupSettings {},
  max_contexts: Limit = 5,
) -> Grouping {
  claim result.has_no_repeats()
  claim every token: Text {
    @counts.was_supplied(token)
      == (result.is_grouped(token)
        or result.ungrouped.has(token)
        or result.lacking_evidence.has(token))
  }

  claim every token in result.ungrouped { @has_evidence(token) and not result.is_grouped(token) }
  claim every token in result.lacking_evidence {
    not @has_evidence(token) and not result.is_grouped(token)
  }

  rules = Rules {
    vectors: Vectors(@profiles),
    apart_lists: @lists_by_token(settings.keep_apart),
    min_similarity: settings.min_similarity - similarity_margin,
    min_shared_contexts: settings.min_shared_contexts,
    allow_companions: settings.allow_companions,
  }

  ids = @ids_in_order()
  joined = pairs.join_in_order(ids, rules)
  groups = @groups_in(joined, max_contexts)
  alone = @left_alone(ids, joined)
  Grouping {
    places: @index_places(groups, alone),
    groups,
    ungrouped: alone.filter(token => @has_evidence(token)),
    lacking_evidence: alone.filter(token => not @has_evidence(token)),
    min_occurrences: @options.min_occurrences,
  }
}

// The token's group, or none if it has evidence but no group. The group is lent, and not copied.
pub fn Grouping.group_of(self, token: Str) -> read Group? fails LacksEvidence {
  from self

  match @places.get(token) else :rare(0) {
    :grouped(at) => @groups[at]
    :ungrouped => none
    :rare(occurrences) => fail LacksEvidence { token, occurrences, needed: @min_occurrences }
  }
}

fn Thesaurus.index_places(self, groups: [Group], alone: [Text]) -> Map<Text, Place> {
  var places = Map<Text, Place>()
  for at, group in groups {
    for member in group.members { places[member] = :grouped(at) }
  }

  for token in alone {
    places[token] = if @has_evidence(token) {
      :ungrouped
    } else {
      :rare(@counts.occurrences(token))
    }
  }

  places
}

// The positions of the lists that each token is in, by its id.
fn Thesaurus.lists_by_token(self, lists: [List<Text>]) -> List<Set<Int>> {
  var found = List.filled(@profiles.size, Set<Int>())
  for at, list in lists {
    for token in list {
      if @counts.id_of(token) is some(id) { found[id].add(at) }
    }
  }

  found
}

fn Thesaurus.ids_in_order(self) -> List<TokenId> {
  claim @are_all_ids(result)

  List.filled_by(@profiles.size, id => TokenId(id)).sorted_by(id => @counts.token(id))
}

fn Thesaurus.left_alone(self, ids: [TokenId], joined: Clusters) -> List<Text> {
  proved require @are_all_ids(ids) and joined.homes.size == @profiles.size
  claim result.all_distinct(token => token)
  claim every token: Text {
    result.has(token)
      == (@counts.id_of(token) is some(id) and joined.all[joined.homes[id]].members.size == 1)
  }

  @spellings(ids.filter(id => joined.all[joined.homes[id]].members.size == 1))
}

fn Thesaurus.groups_in(self, joined: Clusters, max_contexts: Limit) -> List<Group> {
  proved require joined.homes.size == @profiles.size
  claim are_disjoint(result) and @are_groups_before(joined.all.size, joined, result)

  var groups = List<Group>()
  for home, cluster in joined.all {
    invariant are_disjoint(groups) and @are_groups_before(home, joined, groups)

    if cluster.members.size >= 2 { groups.push(@group(cluster, max_contexts)) }
  }

  groups.sort_by(group => group.headword())
  groups
}

fn Thesaurus.group(self, cluster: Cluster, max_contexts: Limit) -> Group {
  proved require cluster.members.all_distinct(id => id)
  claim result.members.all_distinct(token => token) and result.members.size == cluster.members.size
  claim every token: Text {
    result.members.has(token) == (@counts.id_of(token) is some(id) and cluster.members.has(id))
  }

  ids = cluster.members.sorted_by(id => (-@counts.vocabulary.value_at(id), @counts.token(id)))

  // Ties stay in the order that every profile has its contexts in.
  var ranked = cluster.shared.map(key => (key, @weakest_strength(ids, key)))
  ranked.sort_by(((_, strength)) => -strength)
  Group {
    members: @spellings(ids),
    similarity: cluster.similarity,
    contexts: ranked.first_items(max_contexts).map(((key, _)) => @group_context(ids, key)),
    shared_count: cluster.shared.size,
  }
}

fn Thesaurus.weakest_strength(self, ids: [TokenId], key: ContextKey) -> F64 {
  var weakest = F64.infinity()
  for id in ids { weakest = min(weakest, @profiles[id].contexts[key].strength) }
  weakest
}

fn Thesaurus.group_context(self, ids: [TokenId], key: ContextKey) -> GroupContext {
  GroupContext {
    context: @counts.context(key),
    evidence: ids.map(id => @profiles[id].contexts[key]),
  }
}

// The rest of this file is only for the claims and their proofs.

pub spec fn Grouping.is_grouped(self, token: Str) -> Bool { is_in_any(@groups, token) }

// No token is in two groups, or twice in one group or list.
pub spec fn Grouping.has_no_repeats(self) -> Bool {
  are_disjoint(@groups)
    and @ungrouped.all_distinct(token => token)
    and @lacking_evidence.all_distinct(token => token)
}

spec fn is_in_any(groups: [Group], token: Str) -> Bool {
  any group in groups { group.members.has(token) }
}

spec fn are_disjoint(groups: [Group]) -> Bool {
  (every group in groups { group.members.all_distinct(token => token) })
    and every token: Text { groups.count(group => group.members.has(token)) <= 1 }
}

spec fn Thesaurus.are_all_ids(self, ids: [TokenId]) -> Bool {
  ids.all_distinct(id => id) and every id: TokenId { ids.has(id) == (id < @profiles.size) }
}

// The groups have exactly the tokens that aren't alone, in the first `end` of the clusters.
spec fn Thesaurus.are_groups_before(self, end: Int, joined: Clusters, groups: [Group]) -> Bool {
  joined.homes.size == @profiles.size and every token: Text {
    is_in_any(groups, token)
      == (@counts.id_of(token) is some(id)
        and joined.homes[id] < end
        and joined.all[joined.homes[id]].members.size >= 2)
  }
}
