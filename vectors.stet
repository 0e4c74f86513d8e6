// The profiles again, with a number for each context, so that comparing them needs no hashing.
import ./counting { ContextKey, TokenId }
import ./profiles { Profile }

const terms_per_cache_line = 4

internal data Term { context: Size, strength: F64 }

internal type Vectors {
  internal readonly profiles: [Profile],
  // A context's number is its position here.
  internal readonly contexts: Set<ContextKey>,
  // Each token's terms, by its id, in the order of its profile.
  internal readonly terms: List<List<Term>>,
}
  claim @terms.size == @profiles.size
  claim every id, profile in @profiles { are_terms_of(profile, @terms[id], @contexts) }

internal fn Vectors.new(all: [Profile]) -> Vectors {
  claim identical(result.profiles, all)

  var contexts = Set<ContextKey>(), terms = List<List<Term>>()
  for profile in all { terms.push(number_contexts(profile, edit contexts)) }

  Vectors { profiles: all, contexts, terms }
}

fn number_contexts(profile: Profile, edit contexts: Set<ContextKey>) -> List<Term> {
  claim are_terms_of(profile, result, contexts) and keeps_numbers(old contexts, contexts)

  var terms = List<Term>()
  for next in 0..profile.contexts.size {
    key = profile.contexts.key_at(next)
    contexts.add(key)
    context = contexts.position(key) else panic("it was just added")
    terms.push(Term { context, strength: profile.contexts.value_at(next).strength })
  }

  terms
}

// The lowest similarity between one of `firsts` and one of `seconds`, or none if that's below
// `floor`. `scratch` has a 0 for each context, and is left so.
internal fn Vectors.least_similarity(
  self,
  firsts: [TokenId],
  seconds: [TokenId],
  floor: F64,
  edit scratch: List<F64>,
) -> F64? {
  proved require is_blank(scratch)
  claim is_blank(scratch)
  claim if result is not none {
    every id in firsts { @all_reach(id, seconds, floor) }
  }

  var least = 1.0
  for id in firsts {
    @spread(id, edit scratch)
    found = @least_with_strengths(id, scratch, seconds, floor)
    @wipe(id, edit scratch)
    least = min(least, try found)
  }

  least
}

fn Vectors.spread(self, id: TokenId, edit scratch: List<F64>) {
  proved require is_blank(scratch)
  claim @is_spread(id, scratch) and is_blank_outside(@terms[id], scratch)

  terms = @terms[id]
  for term in terms { scratch[term.context] = term.strength }

  prove every number in 0..min(scratch.size, @contexts.size) {
    identical(scratch[number], @profiles[id].strength_in(@contexts.key_at(number)))
  } by {
    spread_strength(@profiles[id], terms, @contexts, scratch, number)
  }
}

fn Vectors.wipe(self, id: TokenId, edit scratch: List<F64>) {
  proved require id < @terms.size and is_blank_outside(@terms[id], scratch)
  claim is_blank(scratch)

  for term in @terms[id] { scratch[term.context] = 0.0 }
}

// `strengths` has the token's strength in every context.
fn Vectors.least_with_strengths(
  self,
  id: TokenId,
  strengths: [F64],
  others: [TokenId],
  floor: F64,
) -> F64? {
  proved require @is_spread(id, strengths)
  claim if result is not none { @all_reach(id, others, floor) }

  var least = 1.0
  for next, other in others {
    invariant @all_reach(id, others[..next], floor)

    if others.get(next + 2) is some(later) { prefetch(@terms[later]) }
    similarity = @profiles[id].normalize(@profiles[other], @product(id, strengths, other))
    if not (similarity >= floor) { return none }
    least = min(least, similarity)
  }

  least
}

// A very large group's terms don't fit in the cache, and waiting for them would take most of the
// time.
fn prefetch(terms: [Term]) {
  for at in 0..terms.size by terms_per_cache_line { terms.prefetch(at) }
}

// Adding a 0 doesn't round, so this is exactly the sum in Profile.similarity.
fn Vectors.product(self, id: TokenId, strengths: [F64], other: TokenId) -> F64 {
  proved require @is_spread(id, strengths)
  claim other < @profiles.size
    and identical(result, @profiles[id].dot(@profiles[other], @terms[other].size))

  var sum = 0.0
  for term in @terms[other] { sum += strengths[term.context] * term.strength }

  sum
}

// The rest of this file is only for the claims and their proofs.

internal spec fn Vectors.reach(self, id: TokenId, other: TokenId, floor: F64) -> Bool {
  id < @profiles.size
    and other < @profiles.size
    and @profiles[id].cosine_with(@profiles[other]) >= floor
}

internal spec fn Vectors.all_reach(self, id: TokenId, others: [TokenId], floor: F64) -> Bool {
  every other in others { @reach(id, other, floor) }
}

spec fn Term.stands_for(self, profile: Profile, at: Int, contexts: Set<ContextKey>) -> Bool {
  0 <= at < profile.contexts.size
    and @context < contexts.size
    and contexts.keys()[@context] == profile.contexts.keys()[at]
    and identical(@strength, profile.contexts.value_at(at).strength)
}

spec fn are_terms_of(profile: Profile, terms: [Term], contexts: Set<ContextKey>) -> Bool {
  terms.size == profile.contexts.size
    and every at, term in terms { term.stands_for(profile, at, contexts) }
}

spec fn keeps_numbers(before: Set<ContextKey>, after: Set<ContextKey>) -> Bool {
  before.size <= after.size and every at in 0..before.size { after.key_at(at) == before.key_at(at) }
}

internal spec fn is_blank(scratch: [F64]) -> Bool {
  every strength in scratch { identical(strength, 0.0) }
}

spec fn is_blank_outside(terms: [Term], scratch: [F64]) -> Bool {
  every number, strength in scratch {
    identical(strength, 0.0) or any term in terms { term.context == number }
  }
}

spec fn Vectors.is_spread(self, id: TokenId, strengths: [F64]) -> Bool {
  id < @profiles.size and every number in 0..min(strengths.size, @contexts.size) {
    identical(strengths[number], @profiles[id].strength_in(@contexts.key_at(number)))
  }
}

proof fn spread_strength(
  profile: Profile,
  terms: [Term],
  contexts: Set<ContextKey>,
  scratch: [F64],
  number: Int,
) {
  require 0 <= number < min(scratch.size, contexts.size)
  require are_terms_of(profile, terms, contexts), is_blank_outside(terms, scratch)
  require every term in terms {
    term.context < scratch.size and identical(scratch[term.context], term.strength)
  }

  claim identical(scratch[number], profile.strength_in(contexts.key_at(number)))
}
