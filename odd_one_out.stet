// The odd one out in a list is the token that's least like the rest, on average.
part of thesaurus

// Of two tokens, each is just as unlike the other.
const min_list_size = 3

// Mean similarities that are this close may differ only by rounding, so they count as a tie.
const tie_margin = 1e-9

// A context isn't cited if it makes a difference of less than this share. An odd one out always has
// one that makes tie_margin's, and the room between the two is for the rounding in a long list.
const context_margin = tie_margin / 2.0

// A tie has all the tokens that are equally the least like the rest, in the order of their bytes.
pub type Verdict = odd(Outlier) | tie(List<Text>)

pub data Outlier {
  token: Text,
  // Its mean similarity to the others, and theirs to each other. A small gap is a close call.
  similarity: F64,
  others_similarity: F64,
  // The contexts that do most to open that gap, with the greatest first.
  contexts: List<Contrast>,
}

// Whether the odd one has a context less strongly than the others do, or more.
pub type Amount = less | more

// A context in which the odd one differs from the others.
pub data Contrast {
  context: Context,
  outlier_has: Amount,
  // Those of the others that have it more often than chance. If the odd one has less of it, there
  // are at least two. If it has more, there may be none.
  shared_by: List<Text>,
  // How often the odd one was observed there.
  outlier_times: Int,
  // How much it adds to the gap.
  contribution: F64,
}

// Repeats of a token count as one.
pub data TooFewTokens { count: Int }

pub TooFewTokens is Shown {
  fn text(self) -> Text {
    "an odd one out needs {min_list_size} different tokens, and the list has {@count}"
  }
}

// The list's tokens that have no associations, once each, in the order of their bytes. Such a token
// is like nothing, so it would come out odd whatever else was in the list.
pub data EmptyProfiles { tokens: List<Text> }

pub EmptyProfiles is Shown {
  fn text(self) -> Text {
    names = @tokens.map(token => "\"{token}\"").join(", ")
    verb = if @tokens.size == 1 { "has" } else { "have" }
    "{names} {verb} no associations to compare"
  }
}

// What a group of tokens has of one context, with each profile scaled to a length of 1. These sums
// give the group's mean similarities without comparing every token with every other.
data Pool { members: List<TokenId> = [], weight: F64 = 0.0, pair_products: F64 = 0.0 }

// What one context adds to an Outlier's `similarity`, and to its `others_similarity`.
data Portion { with_odd: F64, among_others: F64 }

// Neither the list's order nor its repeats affect the verdict.
pub fn Thesaurus.odd_one_out(self, tokens: [Str], max_contexts: Limit = 5) -> Verdict
    fails LacksEvidence | TooFewTokens | EmptyProfiles {
  claim (fails LacksEvidence) == any token in tokens { not @has_evidence(token) }
  claim if fails LacksEvidence(lack) { @reports_first(lack, tokens) }
  claim if every token in tokens { @has_evidence(token) } {
    (fails TooFewTokens) == not has_three_different(tokens)
  }

  claim succeeds
    == (has_three_different(tokens)
      and every token in tokens { @has_evidence(token) and @has_association(token) })

  claim if fails EmptyProfiles(empty) {
    every token: Text {
      empty.tokens.has(token) == (tokens.has(token) and not @has_association(token))
    }
  }

  claim if fails EmptyProfiles(empty) {
    empty.tokens.all_distinct(token => token) and empty.tokens.is_sorted()
  }

  claim if succeeds and result is :odd(outlier) {
    tokens.has(outlier.token) and @sets_apart(outlier.token, outlier.contexts)
  }

  claim if succeeds and result is :odd(outlier) {
    is_justified(outlier.contexts.size, max_contexts) and every cited in outlier.contexts {
      every token in cited.shared_by { tokens.has(token) }
    }
  }

  claim if succeeds and result is :tie(tied) {
    tied.size != 1
      and tied.all_distinct(token => token)
      and every token in tied { tokens.has(token) }
  }

  ids = @distinct_ids(tokens)
  if ids.size < min_list_size { fail TooFewTokens { count: ids.size } }
  prove tokens.has(@counts.token(ids[0]))
    and tokens.has(@counts.token(ids[1]))
    and tokens.has(@counts.token(ids[2]))

  unassociated = @without_associations(ids)
  if not unassociated.is_empty() { fail EmptyProfiles { tokens: unassociated } }

  least_alike = @least_alike(ids)
  [odd] = least_alike else return :tie(@spellings(least_alike))
  :odd(@outlier(odd, ids.filter(id => id != odd), max_contexts))
}

// They're in the order of their spelling, so that sums over them always round the same way.
fn Thesaurus.distinct_ids(self, tokens: [Str]) -> List<TokenId> {
  claim fails == any token in tokens { not @has_evidence(token) }
  claim if fails LacksEvidence(lack) { @reports_first(lack, tokens) }
  claim if succeeds {
    every id in result { id < @profiles.size and tokens.has(@counts.token(id)) }
  }

  claim if succeeds {
    result.all_distinct(id => id)
      and every token in tokens { @counts.id_of(token) is some(id) and result.has(id) }
  }

  claim if succeeds { @are_in_order(result) }

  var ids = Set<TokenId>()
  for at, token in tokens {
    invariant every done in 0..at { @counts.id_of(tokens[done]) is some(id) and ids.has(id) }
    invariant every id in ids { id < @profiles.size and tokens.has(@counts.token(id)) }

    ids.add(@evidenced_id(token))
  }

  ids.keys().sorted_by(id => @counts.token(id))
}

fn Thesaurus.without_associations(self, ids: [TokenId]) -> List<Text> {
  proved require every id in ids { id < @profiles.size and @has_evidence(@counts.token(id)) }
  proved require ids.all_distinct(id => id) and @are_in_order(ids)
  claim result.all_distinct(token => token) and result.is_sorted()
  claim every token: Text {
    result.has(token)
      == (@counts.id_of(token) is some(id) and ids.has(id) and not @has_association(token))
  }

  prove every id in ids {
    @profiles[id].contexts.is_empty() == not @has_association(@counts.token(id))
  } by {
    empty_profile_has_no_association(self, id)
  }

  @spellings(ids.filter(id => @profiles[id].contexts.is_empty()))
}

// The tokens with the lowest mean similarity to the rest.
fn Thesaurus.least_alike(self, ids: [TokenId]) -> List<TokenId> {
  proved require ids.all_distinct(id => id)
  claim result.all_distinct(id => id) and every id in result { ids.has(id) }

  pools = @pools(ids)
  means = Map.of(ids, id => {
    var total = 0.0
    for key, evidence in @profiles[id].contexts {
      weight = @profiles[id].weight(evidence)
      total += weight * (pools[key].weight - weight)
    }

    (id, total / F64(ids.size - 1))
  })

  lowest = means.values().min_by(mean => mean) else panic("the list has tokens")
  ids.filter(id => means[id] <= lowest + tie_margin)
}

fn Thesaurus.outlier(self, odd: TokenId, others: [TokenId], max_contexts: Limit) -> Outlier {
  proved require others.all_distinct(id => id) and not others.has(odd)
  claim result.token == @counts.token(odd) and @sets_apart(result.token, result.contexts)
  claim is_justified(result.contexts.size, max_contexts)
    and @are_shared_among(others, result.contexts)

  pools = @pools(others)
  portions = @portions(odd, others, pools)
  reasons = @reasons(odd, others, pools, portions)

  // The odd one is over tie_margin below the others, so some context has to differ by that
  // share. That's an argument about floats, which is checked here and not proved.
  if reasons.is_empty() { panic("some context sets the odd one apart") }

  Outlier {
    token: @counts.token(odd),
    similarity: portions.sum(each => each.with_odd),
    // Rounding could take the similarity of identical profiles just past 1.
    others_similarity: min(portions.sum(each => each.among_others), 1.0),
    contexts: greatest_first(reasons, max_contexts),
  }
}

// There's one for each of the others' pools, in the same order.
fn Thesaurus.portions(
  self,
  odd: TokenId,
  others: [TokenId],
  pools: Map<ContextKey, Pool>,
) -> List<Portion> {
  profile = @profiles[odd]
  pair_count = F64(others.size) * F64(others.size - 1) / 2.0
  pools.map((key, pool) => {
    weight = profile.contexts.get(key).map(evidence => profile.weight(evidence)) else 0.0
    Portion {
      with_odd: weight * pool.weight / F64(others.size),
      among_others: pool.pair_products / pair_count,
    }
  })
}

// The gap has two shares. One comes from the others' contexts that the odd one has less of. The
// other comes from those that it has more of, which dilute what it has in common with the rest.
fn Thesaurus.reasons(
  self,
  odd: TokenId,
  others: [TokenId],
  pools: Map<ContextKey, Pool>,
  portions: [Portion],
) -> List<Contrast> {
  proved require odd < @profiles.size and @are_pools_of(others, pools) and not others.has(odd)
  claim @sets_apart(@counts.token(odd), result) and @are_shared_among(others, result)

  dilution = @dilution(odd, others)
  var contexts = @lacking_contexts(odd, others, pools, portions, dilution)
  gap_from_less = contexts.sum(each => each.contribution)
  gap_from_more = portions.sum(each => each.lost_to(dilution))

  // Nearly every token has more of some contexts than the rest do, whether or not it's odd. So
  // those are only a reason if their share is the larger, as when it has all that the others have.
  if gap_from_more > gap_from_less {
    contexts.append(@excess_contexts(odd, others, pools, gap_from_more))
  }

  contexts
}

fn greatest_first(take contexts: List<Contrast>, limit: Limit) -> List<Contrast> {
  contexts.sort_by(
    each => (
      -each.contribution,
      Int(each.context.side),
      each.context.distance,
      each.context.neighbor[..],
    )
  )
  contexts.truncate(limit)
  contexts
}

// How many times less the same strength weighs in the odd one's profile than in the others', if its
// profile is the longer. A token can be odd for that alone, while it has all that they have.
fn Thesaurus.dilution(self, odd: TokenId, others: [TokenId]) -> F64 {
  ratios = others.sum(id => (@profiles[odd].squared_length / @profiles[id].squared_length).sqrt())
  max(ratios / F64(others.size), 1.0)
}

// How much of the gap in this context would close if the odd one's profile weren't diluted.
fn Portion.lost_to(self, dilution: F64) -> F64 {
  if @among_others <= @with_odd { return 0.0 }
  min(@with_odd * dilution, @among_others) - @with_odd
}

// The contexts that the others share, and in which a gap would remain even without dilution.
fn Thesaurus.lacking_contexts(
  self,
  odd: TokenId,
  others: [TokenId],
  pools: Map<ContextKey, Pool>,
  portions: [Portion],
  dilution: F64,
) -> List<Contrast> {
  proved require odd < @profiles.size and @are_pools_of(others, pools) and not others.has(odd)
  claim @sets_apart(@counts.token(odd), result) and @are_shared_among(others, result)

  var contexts = List<Contrast>()
  for at, portion in portions {
    invariant @sets_apart(@counts.token(odd), contexts) and @are_shared_among(others, contexts)

    holders = pools.value_at(at).members
    undiluted = portion.with_odd * dilution
    if holders.size >= 2 and portion.among_others > undiluted * (1.0 + context_margin) {
      gap = portion.among_others - undiluted
      contexts.push(@contrast(odd, pools.key_at(at), :less, holders, gap))
    }
  }

  contexts
}

// Divides that much of the gap among the contexts that weigh more in the odd one's profile than
// they do in the others', on average.
fn Thesaurus.excess_contexts(
  self,
  odd: TokenId,
  others: [TokenId],
  pools: Map<ContextKey, Pool>,
  gap: F64,
) -> List<Contrast> {
  proved require @are_pools_of(others, pools) and not others.has(odd)
  claim @sets_apart(@counts.token(odd), result) and @are_shared_among(others, result)

  profile = @profiles[odd]
  var contexts = List<Contrast>(), total = 0.0
  for key, evidence in profile.contexts {
    invariant @sets_apart(@counts.token(odd), contexts) and @are_shared_among(others, contexts)

    pool = pools.get(key) else Pool {}
    weight = profile.weight(evidence)
    usual = pool.weight / F64(others.size)
    if weight > usual * (1.0 + context_margin) {
      excess = weight * (weight - usual)
      total += excess
      contexts.push(@contrast(odd, key, :more, pool.members, excess))
    }
  }

  contexts.map(each => Contrast { ..each, contribution: gap * each.contribution / total })
}

fn Thesaurus.contrast(
  self,
  odd: TokenId,
  key: ContextKey,
  outlier_has: Amount,
  holders: [TokenId],
  contribution: F64,
) -> Contrast {
  context = @counts.context(key)
  outlier_times = @counts.times_in(@counts.token(odd), context)
  Contrast { context, outlier_has, shared_by: @spellings(holders), outlier_times, contribution }
}

fn Thesaurus.pools(self, ids: [TokenId]) -> Map<ContextKey, Pool> {
  proved require ids.all_distinct(id => id)
  claim @are_pools_of(ids, result)

  var pools = Map<ContextKey, Pool>()
  if ids.first() is some(first) { pools.reserve(@profiles[first].contexts.size) }
  for at, id in ids {
    invariant every _, pool in pools { pool.is_drawn_from(ids[..at]) }

    profile = @profiles[id]
    for key, evidence in profile.contexts {
      invariant every each, pool in pools {
        pool.is_drawn_from(ids[..at + 1]) and not (_rest.has(each) and pool.members.has(id))
      }

      weight = profile.weight(evidence)
      edit pool = pools.get_or_insert(key, Pool {})
      pool.members.push(id)
      pool.pair_products += weight * pool.weight
      pool.weight += weight
    }
  }

  pools
}

// The failure is about the first of the tokens that lacks evidence.
pub spec fn Thesaurus.reports_first(self, lack: LacksEvidence, tokens: [Str]) -> Bool {
  any at in 0..tokens.size {
    @reports(lack, tokens[at]) and every earlier in 0..at { @has_evidence(tokens[earlier]) }
  }
}

// Each context that's cited is shared by at least two other tokens, if the odd one has less of it,
// or else is an association of the odd one. It's associated with all that are said to share it, and
// was observed with the odd one as often as is said.
pub spec fn Thesaurus.sets_apart(self, odd: Str, contexts: [Contrast]) -> Bool {
  every cited in contexts {
    cited.outlier_times == @counts.times_in(odd, cited.context)
      and match cited.outlier_has {
        :less => cited.shared_by.size >= 2
        :more => @is_associated(odd, cited.context)
      }
      and cited.shared_by.all_distinct(token => token)
      and every token in cited.shared_by { token != odd and @is_associated(token, cited.context) }
  }
}

pub spec fn has_three_different(tokens: [Str]) -> Bool {
  any a in tokens, b in tokens, c in tokens { a != b and a != c and b != c }
}

spec fn Thesaurus.are_in_order(self, ids: [TokenId]) -> Bool {
  (every id in ids { id < @counts.vocabulary.size }) and every at in 0..ids.size, earlier in 0..at {
    @counts.token(ids[earlier]) <= @counts.token(ids[at])
  }
}

spec fn Thesaurus.are_shared_among(self, ids: [TokenId], contexts: [Contrast]) -> Bool {
  every cited in contexts {
    every token in cited.shared_by { @counts.id_of(token) is some(id) and ids.has(id) }
  }
}

spec fn Thesaurus.are_pools_of(self, ids: [TokenId], pools: Map<ContextKey, Pool>) -> Bool {
  (every key, pool in pools {
    every id in pool.members { id < @profiles.size and @profiles[id].contexts.has(key) }
  }) and every _, pool in pools { pool.is_drawn_from(ids) }
}

spec fn Pool.is_drawn_from(self, ids: [TokenId]) -> Bool {
  @members.all_distinct(id => id) and every id in @members { ids.has(id) }
}
