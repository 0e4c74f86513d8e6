// A running sum for each of the tokens that a search comes across.
import ./counting { TokenId }

// One use of a Map costs about as much as clearing this many places in a List.
const places_per_term = 32

internal type Sums = dense(List<F64?>) | sparse(Map<TokenId, F64>)

// A List is faster, but needs a place for every token, so it's only worth it for many terms.
internal fn Sums.new(tokens: Size, terms: Int) -> Sums {
  claim every id: TokenId { not result.has(id) }

  if terms >= tokens / places_per_term { :dense(List.filled(tokens, none)) } else { :sparse(Map()) }
}

// Returns whether this was the token's first term.
internal fn Sums.add(edit self, id: TokenId, term: F64) -> Bool {
  claim result == not (old self).has(id)
  claim every each: TokenId { @has(each) == (each == id or (old self).has(each)) }

  before = @get(id)
  sum = (before else 0.0) + term
  match edit self {
    :dense(sums) => sums[id] = sum
    :sparse(sums) => sums[id] = sum
  }

  before is none
}

internal fn Sums.get(self, id: TokenId) -> F64? {
  match self {
    :dense(sums) => sums[id]
    :sparse(sums) => sums.get(id)
  }
}

internal spec fn Sums.has(self, id: TokenId) -> Bool {
  match self {
    :dense(sums) => id < sums.size and sums[id] is not none
    :sparse(sums) => sums.has(id)
  }
}
