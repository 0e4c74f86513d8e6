// Groups divide the whole vocabulary into sets of tokens that can all stand in for each other.
part of thesaurus

// A similarity that falls short of the least by this much may do so only by rounding.
const similarity_margin = 1e-9

pub type Similarity = F64 where 0.0 <= it <= 1.0

// Which tokens may share a group.
pub data GroupSettings {
  // Every two members have to be this similar.
  min_similarity: Similarity = 0.5,
  // This many contexts have to be associations of all the members at once.
  min_shared_contexts: Threshold = 2,
  // Whether a member may be a companion of another, as pepper may be of salt.
  allow_companions: Bool = false,
  // No two members are in the same one of these lists.
  keep_apart: List<List<Text>> = [],
}

// A context that all of a group's members have more often than chance.
pub data GroupContext {
  context: Context,
  // For each member, in the group's order.
  evidence: List<Evidence>,
}

pub data Group {
  // There are two or more, with the most frequent first.
  members: List<Text>,
  // That of its least similar pair.
  similarity: F64,
  // The best of the contexts that all the members share, by their weakest member's strength.
  contexts: List<GroupContext>,
  // How many they share, including any that were cut from that list.
  shared_count: Int,
}

pub fn Group.headword(self) -> Str { @members[0] }

// Every token that was supplied is in just one place. The lists are in the order of their tokens'
// bytes, and the groups in that of their headwords'.
pub type Grouping {
  pub readonly groups: List<Group>,
  // The tokens that have evidence, but no group.
  pub readonly ungrouped: List<Text>,
  pub readonly lacking_evidence: List<Text>,
  places: Map<Text, Place>,
  min_occurrences: Threshold,
}

// A group's position, or a rare token's occurrences.
type Place = grouped(Int) | ungrouped | rare(Int)

pub Grouping is Equal

// Starts with each token alone, goes through the pairs from the most similar down, and joins the
// groups of each pair's tokens if the result is sound.
pub fn Thesaurus.groups(
  self,
  settings: GroupSettings = GroupSettings {},
  max_contexts: Limit = 5,
) -> Grouping {
  claim every group in result.groups { @is_sound(group.members, settings) }
  claim every group in result.groups { @is_backed(group, settings, max_contexts) }

  // Every token that was supplied is in exactly one place.
  claim result.has_no_repeats()
  claim every token: Text {
    @counts.was_supplied(token)
      == (result.is_grouped(token)
        or result.ungrouped.has(token)
        or result.lacking_evidence.has(token))
  }

  claim every token in result.ungrouped { @has_evidence(token) and not result.is_grouped(token) }
  claim every token in result.lacking_evidence {
    not @has_evidence(token) and not result.is_grouped(token)
  }

  rules = @rules(settings)
  ids = @ids_in_order()
  joined = pairs.join_in_order(ids, rules)
  groups = @groups_in(joined, max_contexts)
  prove every group in groups {
    @is_sound(group.members, settings) and @is_backed(group, settings, max_contexts)
  } by {
    group_is_sound(self, group, joined, rules, settings, max_contexts)
  }

  alone = @left_alone(ids, joined)
  Grouping {
    places: @index_places(groups, alone),
    groups,
    ungrouped: alone.filter(token => @has_evidence(token)),
    lacking_evidence: alone.filter(token => not @has_evidence(token)),
    min_occurrences: @options.min_occurrences,
  }
}

// The token's group, or none if it has evidence but no group. The group is lent, and not copied.
pub fn Grouping.group_of(self, token: Str) -> read Group? fails LacksEvidence {
  from self

  match @places.get(token) else :rare(0) {
    :grouped(at) => @groups[at]
    :ungrouped => none
    :rare(occurrences) => fail LacksEvidence { token, occurrences, needed: @min_occurrences }
  }
}

fn Thesaurus.index_places(self, groups: [Group], alone: [Text]) -> Map<Text, Place> {
  var places = Map<Text, Place>()
  for at, group in groups {
    for member in group.members { places[member] = :grouped(at) }
  }

  for token in alone {
    places[token] = if @has_evidence(token) {
      :ungrouped
    } else {
      :rare(@counts.occurrences(token))
    }
  }

  places
}

fn Thesaurus.rules(self, settings: GroupSettings) -> Rules {
  from self
  claim @are_rules_for(result, settings)

  Rules {
    vectors: Vectors(@profiles),
    apart_lists: @lists_by_token(settings.keep_apart),
    min_similarity: settings.min_similarity - similarity_margin,
    min_shared_contexts: settings.min_shared_contexts,
    allow_companions: settings.allow_companions,
  }
}

// The positions of the lists that each token is in, by its id.
fn Thesaurus.lists_by_token(self, lists: [List<Text>]) -> List<Set<Int>> {
  claim @are_listed(lists, result)

  var found = List.filled(@profiles.size, Set<Int>())
  for at, list in lists {
    for next, token in list {
      invariant @are_listed(lists[..at], found)
      invariant every done in list[..next] {
        if @counts.id_of(done) is some(id) { found[id].has(at) }
      }

      if @counts.id_of(token) is some(id) { found[id].add(at) }
    }
  }

  found
}

fn Thesaurus.ids_in_order(self) -> List<TokenId> {
  claim @are_all_ids(result)

  List.filled_by(@profiles.size, id => TokenId(id)).sorted_by(id => @counts.token(id))
}

fn Thesaurus.left_alone(self, ids: [TokenId], joined: Clusters) -> List<Text> {
  proved require @are_all_ids(ids) and joined.homes.size == @profiles.size
  claim result.all_distinct(token => token)
  claim every token: Text {
    result.has(token)
      == (@counts.id_of(token) is some(id) and joined.all[joined.homes[id]].members.size == 1)
  }

  alone = ids.filter(id => joined.all[joined.homes[id]].members.size == 1)
  tokens = @spellings(alone)
  prove every id: TokenId {
    alone.has(id) == (id < @profiles.size and joined.all[joined.homes[id]].members.size == 1)
  }

  proof spellings_match_ids(self, alone, tokens)
  tokens
}

fn Thesaurus.groups_in(self, joined: Clusters, max_contexts: Limit) -> List<Group> {
  proved require joined.homes.size == @profiles.size
  claim are_disjoint(result) and @are_groups_before(joined.all.size, joined, result)
  claim every group in result {
    any cluster in joined.all { @describes(group, cluster, max_contexts) }
  }

  var groups = List<Group>()
  for home, cluster in joined.all {
    invariant are_disjoint(groups) and @are_groups_before(home, joined, groups)
    invariant every group in groups {
      any each in joined.all { @describes(group, each, max_contexts) }
    }

    if cluster.members.size >= 2 { groups.push(@group(cluster, max_contexts)) }
  }

  groups.sort_by(group => group.headword())
  groups
}

fn Thesaurus.group(self, cluster: Cluster, max_contexts: Limit) -> Group {
  proved require cluster.members.size >= 2 and cluster.members.all_distinct(id => id)
  claim result.members.all_distinct(token => token) and @describes(result, cluster, max_contexts)

  ids = cluster.members.sorted_by(id => (-@counts.vocabulary.value_at(id), @counts.token(id)))
  Group {
    members: @spellings(ids),
    similarity: cluster.similarity,
    contexts: @best_first(ids, cluster.shared)
      .first_items(max_contexts)
      .map(key => @group_context(ids, key)),
    shared_count: cluster.shared.size,
  }
}

// Ties stay in the order that they're given in.
fn Thesaurus.best_first(self, ids: [TokenId], shared: Set<ContextKey>) -> List<ContextKey> {
  claim result.size == shared.size and result.all_distinct(key => key)

  weakest = Map.of(shared.keys(), key => (key, @weakest_strength(ids, key)))
  shared.keys().sorted_by(key => -weakest[key])
}

fn Thesaurus.weakest_strength(self, ids: [TokenId], key: ContextKey) -> F64 {
  var weakest = F64.infinity()
  for id in ids { weakest = min(weakest, @profiles[id].contexts[key].strength) }
  weakest
}

fn Thesaurus.group_context(self, ids: [TokenId], key: ContextKey) -> GroupContext {
  claim result.context == @counts.context(key) and result.evidence.size == ids.size
  claim every at, id in ids {
    id < @profiles.size and @observed(@counts.token(id), result.context, result.evidence[at])
  }

  GroupContext {
    context: @counts.context(key),
    evidence: ids.map(id => @profiles[id].contexts[key]),
  }
}

// The rest of this file is only for the claims and their proofs.

pub spec fn Thesaurus.is_sound(self, members: [Text], settings: GroupSettings) -> Bool {
  members.size >= 2
    and (every member in members { @has_evidence(member) })
    and (any contexts: List<Context> {
      contexts.size >= settings.min_shared_contexts and @all_share(members, contexts)
    })
    and every first in members, second in members {
      first == second or @may_pair(first, second, settings)
    }
}

pub spec fn Thesaurus.all_share(self, members: [Text], contexts: [Context]) -> Bool {
  contexts.all_distinct(context => context)
    and every member in members, context in contexts { @is_associated(member, context) }
}

pub spec fn Thesaurus.may_pair(self, first: Str, second: Str, settings: GroupSettings) -> Bool {
  (@reaches(first, second, settings.min_similarity - 1e-9)
      or @reaches(second, first, settings.min_similarity - 1e-9))
    and (every list in settings.keep_apart { not (list.has(first) and list.has(second)) })
    and (settings.allow_companions or every context: Context {
      if context.neighbor == second { not @is_associated(first, context) }
    })
}

// The cosine of their profiles is at least `floor`. That it's the same either way round, and the
// same as comparing them gives, depends on rounding, and is only tested.
pub spec fn Thesaurus.reaches(self, first: Str, second: Str, floor: F64) -> Bool {
  @counts.id_of(first) is some(a)
    and @counts.id_of(second) is some(b)
    and @profiles[a].cosine_with(@profiles[b]) >= floor
}

// The group cites as many contexts as it may, and each was observed with every member.
pub spec fn Thesaurus.is_backed(
  self,
  group: Group,
  settings: GroupSettings,
  max_contexts: Limit,
) -> Bool {
  group.shared_count >= settings.min_shared_contexts and @cites_truly(group, max_contexts)
}

pub spec fn Thesaurus.cites_truly(self, group: Group, max_contexts: Limit) -> Bool {
  group.contexts.size == min(group.shared_count, max_contexts)
    and every cited in group.contexts { @all_seen_in(group.members, cited) }
}

pub spec fn Thesaurus.all_seen_in(self, members: [Text], cited: GroupContext) -> Bool {
  cited.evidence.size == members.size
    and every at, member in members { @observed(member, cited.context, cited.evidence[at]) }
}

pub spec fn Grouping.is_grouped(self, token: Str) -> Bool { is_in_any(@groups, token) }

// No token is in two groups, or twice in one group or list.
pub spec fn Grouping.has_no_repeats(self) -> Bool {
  are_disjoint(@groups)
    and @ungrouped.all_distinct(token => token)
    and @lacking_evidence.all_distinct(token => token)
}

spec fn is_in_any(groups: [Group], token: Str) -> Bool {
  any group in groups { group.members.has(token) }
}

spec fn are_disjoint(groups: [Group]) -> Bool {
  (every group in groups { group.members.all_distinct(token => token) })
    and every token: Text { groups.count(group => group.members.has(token)) <= 1 }
}

spec fn Thesaurus.are_all_ids(self, ids: [TokenId]) -> Bool {
  ids.all_distinct(id => id) and every id: TokenId { ids.has(id) == (id < @profiles.size) }
}

// The groups have exactly the tokens that aren't alone, in the first `end` of the clusters.
spec fn Thesaurus.are_groups_before(self, end: Int, joined: Clusters, groups: [Group]) -> Bool {
  joined.homes.size == @profiles.size and every token: Text {
    is_in_any(groups, token)
      == (@counts.id_of(token) is some(id)
        and joined.homes[id] < end
        and joined.all[joined.homes[id]].members.size >= 2)
  }
}

spec fn Thesaurus.are_listed(self, lists: [List<Text>], found: [Set<Int>]) -> Bool {
  found.size == @profiles.size and every at, list in lists {
    every token in list {
      if @counts.id_of(token) is some(id) { found[id].has(at) }
    }
  }
}

spec fn Thesaurus.are_rules_for(self, rules: Rules, settings: GroupSettings) -> Bool {
  identical(rules.vectors.profiles, @profiles[..])
    and @are_listed(settings.keep_apart, rules.apart_lists)
    and identical(rules.min_similarity, settings.min_similarity - 1e-9)
    and rules.min_shared_contexts == settings.min_shared_contexts
    and rules.allow_companions == settings.allow_companions
}

spec fn Thesaurus.describes(self, group: Group, cluster: Cluster, max_contexts: Limit) -> Bool {
  group.members.size == cluster.members.size
    and group.members.size >= 2
    and (every token: Text {
      group.members.has(token) == (@counts.id_of(token) is some(id) and cluster.members.has(id))
    })
    and group.shared_count == cluster.shared.size
    and @cites_truly(group, max_contexts)
}

proof fn spellings_match_ids(book: Thesaurus, ids: [TokenId], tokens: [Text]) {
  require tokens.size == ids.size, every at, id in ids { book.counts.id_of(tokens[at]) == id }
  claim every token: Text {
    tokens.has(token) == (book.counts.id_of(token) is some(id) and ids.has(id))
  }
}

proof fn group_is_sound(
  book: Thesaurus,
  group: Group,
  joined: Clusters,
  rules: Rules,
  settings: GroupSettings,
  max_contexts: Limit,
) {
  require book.are_rules_for(rules, settings), joined.are_sound(rules)
  require any cluster in joined.all { book.describes(group, cluster, max_contexts) }
  claim book.is_sound(group.members, settings) and book.is_backed(group, settings, max_contexts)

  home = joined.all.find_where(each => book.describes(group, each, max_contexts)) else return
  cluster = joined.all[home]
  prove cluster.is_sound(rules)
  keys = cluster.shared.keys()
  prove every member in group.members {
    book.counts.id_of(member) is some(id) and cluster.members.has(id)
  }

  prove every member in group.members { book.has_keys(member, keys) }
  shared_keys_are_associations(book, group.members, keys)
  prove every first in group.members, second in group.members {
    if first != second { book.may_pair(first, second, settings) }
  } by {
    allowed_tokens_may_pair(book, first, second, rules, settings)
  }
}

proof fn allowed_tokens_may_pair(
  book: Thesaurus,
  first: Str,
  second: Str,
  rules: Rules,
  settings: GroupSettings,
) {
  require book.are_rules_for(rules, settings), book.has_evidence(first)
  require book.counts.id_of(first) is some(a)
    and book.counts.id_of(second) is some(b)
    and rules.allow(a, b)
  claim book.may_pair(first, second, settings)

  id = book.counts.id_of(first) else return
  prove every context: Context {
    if book.is_associated(first, context) {
      settings.allow_companions or context.neighbor != second
    }
  } by {
    profile_has_association(book, id, context)
  }
}

spec fn Thesaurus.has_keys(self, token: Str, keys: [ContextKey]) -> Bool {
  @counts.id_of(token) is some(id) and every key in keys { @profiles[id].contexts.has(key) }
}

proof fn shared_keys_are_associations(book: Thesaurus, members: [Text], keys: [ContextKey]) {
  require members.size >= 1, keys.size >= 1, keys.all_distinct(key => key)
  require every member in members { book.has_keys(member, keys) }
  claim every member in members { book.has_evidence(member) }
  claim any contexts: List<Context> {
    contexts.size == keys.size and book.all_share(members, contexts)
  }

  prove every member in members, key in keys {
    key.neighbor < book.profiles.size
      and book.has_evidence(member)
      and book.is_associated(member, book.counts.context(key))
  }

  found = keys.map(key => book.counts.context(key))
  prove found.all_distinct(context => context)
}
