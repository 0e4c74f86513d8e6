// The profiles again, with a number for each context, so that comparing them needs no hashing.
import ./counting { ContextKey, TokenId }
import ./profiles { Profile }

internal data Term { context: Size, strength: F64 }

internal type Vectors {
  internal readonly profiles: [Profile],
  // A context's number is its position here.
  internal readonly contexts: Set<ContextKey>,
  // Each token's terms, by its id, in the order of its profile.
  internal readonly terms: List<List<Term>>,
}

internal fn Vectors.new(all: [Profile]) -> Vectors {
  var contexts = Set<ContextKey>(), terms = List<List<Term>>()
  for profile in all { terms.push(number_contexts(profile, edit contexts)) }
  Vectors { profiles: all, contexts, terms }
}

fn number_contexts(profile: Profile, edit contexts: Set<ContextKey>) -> List<Term> {
  var terms = List<Term>()
  for key, evidence in profile.contexts {
    contexts.add(key)
    context = contexts.position(key) else panic("it was just added")
    terms.push(Term { context, strength: evidence.strength })
  }

  terms
}

// The lowest similarity between one of `firsts` and one of `seconds`, or none if that's below
// `floor`. `scratch` has a 0 for each context, and is left so.
internal fn Vectors.least_similarity(
  self,
  firsts: [TokenId],
  seconds: [TokenId],
  floor: F64,
  edit scratch: List<F64>,
) -> F64? {
  var least = 1.0
  for id in firsts {
    @spread(id, edit scratch)
    found = @least_with_strengths(id, scratch, seconds, floor)
    @wipe(id, edit scratch)
    least = min(least, try found)
  }

  least
}

fn Vectors.spread(self, id: TokenId, edit scratch: List<F64>) {
  for term in @terms[id] { scratch[term.context] = term.strength }
}

fn Vectors.wipe(self, id: TokenId, edit scratch: List<F64>) {
  for term in @terms[id] { scratch[term.context] = 0.0 }
}

// `strengths` has the token's strength in every context.
fn Vectors.least_with_strengths(
  self,
  id: TokenId,
  strengths: [F64],
  others: [TokenId],
  floor: F64,
) -> F64? {
  var least = 1.0
  for other in others {
    similarity = @profiles[id].normalize(@profiles[other], product(strengths, @terms[other]))
    if not (similarity >= floor) { return none }
    least = min(least, similarity)
  }

  least
}

// Adding a 0 doesn't round, so this is exactly the sum in Profile.similarity.
fn product(strengths: [F64], terms: [Term]) -> F64 {
  var sum = 0.0
  for term in terms { sum += strengths[term.context] * term.strength }
  sum
}
