// Substitutes are tokens that keep the same company, whether or not they're ever seen together.
part of thesaurus

// A context that each of two tokens has more often than chance.
pub data SharedContext {
  context: Context,
  // For the token that was asked about, and for the one that it's compared with.
  first: Evidence,
  second: Evidence,
  // How much of their similarity comes from this context.
  contribution: F64,
}

// How well a token would stand in for the one that was asked about.
pub data Substitute {
  token: Text,
  // From 0, if their profiles share nothing, to 1, if they're in the same proportions.
  similarity: F64,
  // The contexts that contribute most, with the greatest first.
  contexts: List<SharedContext>,
  // How many contexts they share, including any that were cut from that list.
  shared_count: Int,
  // Whether it's among the asked token's companions too, as pepper may be for salt.
  is_also_companion: Bool,
}

data Holder { id: TokenId, strength: F64 }

// The tokens whose profiles are most like this one's, with the most similar first.
pub fn Thesaurus.substitutes(
  self,
  token: Str,
  limit: Limit = 10,
  max_contexts: Limit = 5,
) -> List<Substitute> fails LacksEvidence {
  claim fails == not @has_evidence(token)
  claim if fails LacksEvidence(lack) { @reports(lack, token) }
  claim if succeeds {
    every each in result {
      each.token != token
        and @has_evidence(each.token)
        and @both_seen_in(token, each.token, each.contexts)
    }
  }

  claim if succeeds {
    every each in result {
      each.shared_count >= 1 and is_justified(each.contexts.size, max_contexts)
    }
  }

  // Only the limit can leave a substitute out.
  claim if succeeds {
    result.size <= limit and result.all_distinct(each => each.token)
  }

  claim if succeeds and result.size < limit {
    every other: Text {
      if other != token and @has_evidence(other) and @share_a_context(token, other) {
        any each in result { each.token == other }
      }
    }
  }

  id = @evidenced_id(token)
  prove every other: Text {
    if @has_evidence(other) and @share_a_context(token, other) {
      @counts.id_of(other) is some(other_id) and @profiles[id].overlaps(@profiles[other_id])
    }
  } by {
    profiles_overlap(self, token, other)
  }

  @most_similar(id).first_items(limit).map(other => @substitute(id, other, max_contexts))
}

// Judges the second token as a substitute for the first. The similarity is the same either way.
pub fn Thesaurus.compare(self, first: Str, second: Str, max_contexts: Limit = 5) -> Substitute
    fails LacksEvidence {
  claim fails == not (@has_evidence(first) and @has_evidence(second))
  claim if fails LacksEvidence(lack) {
    @reports(lack, if @has_evidence(first) { second } else { first })
  }

  claim if succeeds {
    result.token == second and @both_seen_in(first, second, result.contexts)
  }

  // A pair that's said to be at all alike has a context to show for it.
  claim if succeeds and result.similarity != 0.0 {
    is_justified(result.contexts.size, max_contexts)
  }

  claim if succeeds {
    result.contexts.size == min(result.shared_count, max_contexts)
  }

  claim if succeeds and @share_a_context(first, second) { result.shared_count >= 1 } by {
    profiles_overlap(self, first, second)
  }

  @substitute(@evidenced_id(first), @evidenced_id(second), max_contexts)
}

// Ranks all the other tokens that share a context with this one.
fn Thesaurus.most_similar(self, id: TokenId) -> List<TokenId> {
  claim @are_candidates(id, result) and result.all_distinct(other => other)
  claim every other: TokenId {
    if other != id and other < @profiles.size and @profiles[id].overlaps(@profiles[other]) {
      result.has(other)
    }
  }

  profile = @profiles[id]
  terms = profile.contexts.keys().sum(key => @holders[key].size)
  var products = Sums(@profiles.size, terms), others = List<TokenId>()
  for key, evidence in profile.contexts {
    invariant lists_the_scored(others, products)
    invariant @are_candidates(id, others)
    invariant every done, _ in profile.contexts {
      _rest.has(done) or every other: TokenId {
        if other != id and other < @profiles.size and @profiles[other].contexts.has(done) {
          others.has(other)
        }
      }
    }

    spec earlier = others
    holders = @holders[key]
    for at, holder in holders {
      invariant lists_the_scored(others, products)
      invariant @are_candidates(id, others)
      invariant every other in earlier { others.has(other) }
      invariant every done in 0..at { holders[done].id == id or others.has(holders[done].id) }

      if holder.id == id { continue }
      prove holder.id < @profiles.size and @profiles[holder.id].contexts.has(key)
      prove @has_evidence(@counts.token(holder.id)) and profile.overlaps(@profiles[holder.id])
      is_new = products.add(holder.id, evidence.strength * holder.strength)
      if is_new { others.push(holder.id) }
    }
  }

  others.sort_by(other => {
    product = products.get(other) else panic("each candidate has a sum")
    (-profile.normalize(@profiles[other], product), @counts.token(other))
  })

  others
}

fn Thesaurus.substitute(self, id: TokenId, other_id: TokenId, max_contexts: Limit) -> Substitute {
  claim result.token == @counts.token(other_id)
    and @both_seen_in(@counts.token(id), result.token, result.contexts)
  claim result.contexts.size == min(result.shared_count, max_contexts)
  claim (result.shared_count >= 1) == @profiles[id].overlaps(@profiles[other_id])
  claim result.shared_count >= 1 or result.similarity == 0.0

  profile = @profiles[id]
  other = @profiles[other_id]
  var contexts = List<SharedContext>()
  for key in profile.shared_keys(other) {
    invariant @both_seen_in(@counts.token(id), @counts.token(other_id), contexts)

    first = profile.contexts[key]
    second = other.contexts[key]
    contribution = profile.normalize(other, first.strength * second.strength)
    contexts.push(SharedContext { context: @counts.context(key), first, second, contribution })
  }

  shared_count = contexts.size
  contexts.sort_by(each => -each.contribution)
  contexts.truncate(max_contexts)
  Substitute {
    token: @counts.token(other_id),
    similarity: profile.similarity(other),
    contexts,
    shared_count,
    is_also_companion: other_id != id and profile.has_neighbor(other_id),
  }
}

fn index_holders(all: [Profile]) -> Map<ContextKey, List<Holder>> {
  claim are_holders(result, all) and has_all_holders(result, all)

  var holders = Map<ContextKey, List<Holder>>()
  for id, profile in all {
    invariant has_all_holders(holders, all[..id])

    for key, evidence in profile.contexts {
      invariant has_all_holders(holders, all[..id])
      invariant every done, _ in profile.contexts {
        _rest.has(done) or is_holder(holders, done, id)
      }

      holders.get_or_insert(key, []).push(Holder { id: TokenId(id), strength: evidence.strength })
    }
  }

  holders
}

spec fn are_holders(holders: Map<ContextKey, List<Holder>>, all: [Profile]) -> Bool {
  every key, list in holders {
    every holder in list { holder.id < all.size and all[holder.id].contexts.has(key) }
  }
}

spec fn is_holder(holders: Map<ContextKey, List<Holder>>, key: ContextKey, id: Int) -> Bool {
  holders.get(key) is some(list) and any holder in list { holder.id == id }
}

spec fn has_all_holders(holders: Map<ContextKey, List<Holder>>, all: [Profile]) -> Bool {
  every id, profile in all {
    every key, _ in profile.contexts { is_holder(holders, key, id) }
  }
}

spec fn Thesaurus.are_candidates(self, id: TokenId, others: [TokenId]) -> Bool {
  every other in others {
    other != id
      and id < @profiles.size
      and other < @profiles.size
      and @has_evidence(@counts.token(other))
      and @profiles[id].overlaps(@profiles[other])
  }
}

spec fn lists_the_scored(ids: [TokenId], products: Sums) -> Bool {
  ids.all_distinct(id => id) and every id: TokenId { products.has(id) == ids.has(id) }
}

pub spec fn Thesaurus.share_a_context(self, first: Str, second: Str) -> Bool {
  any context: Context {
    @is_associated(first, context) and @is_associated(second, context)
  }
}

// Every context that's cited was observed with both tokens, more often than chance.
pub spec fn Thesaurus.both_seen_in(
  self,
  first: Str,
  second: Str,
  contexts: [SharedContext],
) -> Bool {
  every cited in contexts {
    @observed(first, cited.context, cited.first) and @observed(second, cited.context, cited.second)
  }
}

proof fn profiles_overlap(book: Thesaurus, first: Str, second: Str) {
  require book.has_evidence(first), book.has_evidence(second), book.share_a_context(first, second)
  claim book.counts.id_of(first) is some(a)
    and book.counts.id_of(second) is some(b)
    and book.profiles[a].overlaps(book.profiles[b])

  if book.counts.id_of(first) is some(a) and book.counts.id_of(second) is some(b) {
    prove every context: Context {
      if book.is_associated(first, context) and book.is_associated(second, context) {
        book.profiles[a].overlaps(book.profiles[b])
      }
    } by {
      profile_has_association(book, a, context)
      profile_has_association(book, b, context)
    }
  }
}
