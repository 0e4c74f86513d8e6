// Compares one token with many at once, and only visits those that share a context with it.
import ./clusters { Rules }
import ./counting { ContextKey, TokenId }
import ./profiles { cosine }

// One lookup in a Set costs about as much as going through this many items of a List.
const items_per_lookup = 16

// A token's position in the order that they were added.
internal type Place = u32

// The tokens that have a context, in the order of their places.
data Holders { places: List<Place> = [], strengths: List<F64> = [] }

// What a token has in common with the one that's being compared. The count is a float so that one
// instruction can add to both.
data Overlap { product: F64 = 0.0, contexts: F64 = 0.0 }

internal type Search {
  rules: read Rules,
  // This is by the contexts' numbers.
  holders: List<Holders>,
  // The tokens in each list to keep apart, as far as the last list that has any.
  listed: List<List<Place>> = [],
  // These three are by place.
  internal readonly ids: List<TokenId> = [],
  squared_lengths: List<F64> = [],
  overlaps: List<Overlap> = [],
  // The last token that was compared has this squared length, and shares a context with these.
  squared_length: F64 = 0.0,
  internal readonly found: List<Place> = [],
}

internal fn Search.new(rules: Rules) -> Search {
  Search { rules, holders: List.filled(rules.vectors.contexts.size, Holders {}) }
}

internal fn Search.add(edit self, id: TokenId) {
  place = Place(@ids.size)
  @ids.push(id)
  @squared_lengths.push(@rules.vectors.profiles[id].squared_length)
  @overlaps.push(Overlap {})
  for term in @rules.vectors.terms[id] {
    @holders[term.context].places.push(place)
    @holders[term.context].strengths.push(term.strength)
  }

  for list in @rules.apart_lists[id] {
    @listed.grow_to(list + 1, [])
    @listed[list].push(place)
  }
}

// Compares the token with those whose places are before `end`. `shared` has those of its contexts
// that count toward sharing enough. The sums are in the order of its profile, so they round
// exactly as they do in Profile.similarity.
internal fn Search.compare(edit self, id: TokenId, shared: Set<ContextKey>, end: Int) {
  for place in @found { @overlaps[place] = Overlap {} }
  @found.clear()
  vectors = @rules.vectors
  @squared_length = vectors.profiles[id].squared_length

  // If there's a lot to add up, it's cheaper to look through every place afterward.
  terms = vectors.terms[id]
  is_dense = terms.sum(term => @holders[term.context].places.size) >= end
  for term in terms {
    holders = @holders[term.context]
    size = holders.count_before(end)
    if not is_dense { note_new(@overlaps, holders.places[..size], edit @found) }

    counts = shared.size == terms.size or shared.has(vectors.contexts.key_at(term.context))
    add_term(edit @overlaps, holders, size, term.strength, counts)
  }

  if is_dense { note_all(@overlaps[..end], edit @found) }
  @strike_out_listed(@rules.apart_lists[id])
}

// The similarity of the token at this place to the last that was compared. It's none if they aren't
// similar enough, share too few contexts or are to be kept apart.
internal inline fn Search.similarity(self, place: Place) -> F64? {
  overlap = @overlaps[place]
  if overlap.contexts < F64(@rules.min_shared_contexts) { return none }
  similarity = cosine(overlap.product, @squared_length, @squared_lengths[place])
  if similarity < @rules.min_similarity { none } else { similarity }
}

fn Holders.count_before(self, end: Int) -> Int {
  if @places.last() is some(last) and last < end { return @places.size }
  @places.partition_point(place => place < end)
}

// Most of the time goes here.
fn add_term(edit overlaps: [Overlap], holders: Holders, size: Int, strength: F64, counts: Bool) {
  strengths = holders.strengths[..size]
  contexts = F64(Int(counts))
  for at, place in holders.places[..size] {
    sum = overlaps[place]
    overlaps[place] = Overlap {
      product: sum.product + strength * strengths[at],
      contexts: sum.contexts + contexts,
    }
  }
}

// Every strength is above 0, so a product is 0 only until something is added to it.
fn note_new(overlaps: [Overlap], places: [Place], edit found: List<Place>) {
  for place in places {
    if overlaps[place].product == 0.0 { found.push(place) }
  }
}

fn note_all(overlaps: [Overlap], edit found: List<Place>) {
  for place, overlap in overlaps {
    if overlap.product > 0.0 { found.push(Place(place)) }
  }
}

// A token that's in any of these lists counts as sharing nothing. Short lists are quicker to read
// through, and long ones to look up, so it looks up for only as long as reading would take.
fn Search.strike_out_listed(edit self, lists: Set<Int>) {
  begun = lists.keys().filter(list => list < @listed.size)
  var lookups_left = begun.sum(list => @listed[list].size) / items_per_lookup
  for place in @found {
    if lookups_left <= 0 { break }
    lookups_left -= 1
    for list in @rules.apart_lists[@ids[place]] {
      if lists.has(list) {
        @overlaps[place].contexts = 0.0
        break
      }

      lookups_left -= 1
    }
  }

  if lookups_left > 0 { return }
  for list in begun {
    for place in @listed[list] { @overlaps[place].contexts = 0.0 }
  }
}
