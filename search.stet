// Compares one token with many at once, and only visits those that share a context with it.
import ./clusters { Rules }
import ./counting { ContextKey, TokenId }
import ./profiles { cosine }

// One lookup in a Set costs about as much as going through this many items of a List.
const items_per_lookup = 16

// Clearing one overlap by its index costs about as much as clearing this many in a row.
const overlaps_per_jump = 4

// A target's position in the order that they were added.
internal type TargetIndex = u32

// The tokens that have a context, in the order of their indexes.
data Postings { indexes: List<TargetIndex> = [], strengths: List<F64> = [] }

// A token that others are compared with.
data Target {
  squared_length: F64,
  // A token that it mustn't be paired with: at first itself, and then the last compared one that's
  // in a list to keep apart with it. That stays true of the two, so it's never cleared.
  kept_from: TokenId,
}

// What a token has in common with the one that's being compared. The count is a float so that one
// instruction can add to both.
data Overlap { product: F64 = 0.0, contexts: F64 = 0.0 }

internal type Search {
  rules: read Rules,
  // This is by the contexts' numbers.
  postings: List<Postings>,
  // The tokens in each list to keep apart, as far as the last list that has any.
  listed: List<List<TargetIndex>> = [],
  // These three are by index.
  internal readonly ids: List<TokenId> = [],
  targets: List<Target> = [],
  overlaps: List<Overlap> = [],
  // The last token that was compared, its squared length and those that share a context with it.
  compared: TokenId = 0,
  squared_length: F64 = 0.0,
  internal readonly found: List<TargetIndex> = [],
}

internal fn Search.new(rules: Rules) -> Search {
  Search { rules, postings: List.filled(rules.vectors.contexts.size, Postings {}) }
}

internal fn Search.add(edit self, id: TokenId) {
  index = TargetIndex(@ids.size)
  @ids.push(id)
  @targets.push(Target {
    squared_length: @rules.vectors.profiles[id].squared_length,
    kept_from: id,
  })

  @overlaps.push(Overlap {})
  for term in @rules.vectors.terms[id] {
    @postings[term.context].indexes.push(index)
    @postings[term.context].strengths.push(term.strength)
  }

  for list in @rules.apart_lists[id] {
    @listed.grow_to(list + 1, [])
    @listed[list].push(index)
  }
}

// Compares the token with those whose indexes are before `end`. `shared` has those of its contexts
// that count toward sharing enough. The sums are in the order of its profile, so they round
// exactly as they do in Profile.similarity.
internal fn Search.compare(edit self, id: TokenId, shared: Set<ContextKey>, end: Int) {
  @forget_found()
  vectors = @rules.vectors
  @compared = id
  @squared_length = vectors.profiles[id].squared_length

  // If there's a lot to add up, it's cheaper to look through every overlap afterward.
  terms = vectors.terms[id]
  is_dense = terms.sum(term => @postings[term.context].indexes.size) >= end
  for term in terms {
    postings = @postings[term.context]
    size = postings.count_before(end)
    if not is_dense { note_new(@overlaps, postings.indexes[..size], edit @found) }

    is_shared = shared.size == terms.size or shared.has(vectors.contexts.key_at(term.context))
    add_term(edit @overlaps, postings, size, term.strength, is_shared)
  }

  if is_dense { note_all(@overlaps[..end], edit @found) }
  @mark_kept_apart()
}

// The similarity of the token at this index to the last that was compared. It's none if they aren't
// similar enough, share too few contexts or are to be kept apart.
internal inline fn Search.similarity(self, index: TargetIndex) -> F64? {
  overlap = @overlaps[index]
  if overlap.contexts < F64(@rules.min_shared_contexts) { return none }
  target = @targets[index]
  if target.kept_from == @compared { return none }
  similarity = cosine(overlap.product, @squared_length, target.squared_length)
  if similarity < @rules.min_similarity { none } else { similarity }
}

// Only the found tokens have overlaps, but if they're many, it's quicker to clear them all.
fn Search.forget_found(edit self) {
  if @found.size * overlaps_per_jump > @overlaps.size {
    @overlaps.fill(Overlap {})
  } else {
    for index in @found { @overlaps[index] = Overlap {} }
  }

  @found.clear()
}

fn Postings.count_before(self, end: Int) -> Int {
  if @indexes.last() is some(last) and last < end { return @indexes.size }
  @indexes.partition_point(index => index < end)
}

// Most of the time goes here. The context only counts toward sharing enough if `is_shared`.
fn add_term(
  edit overlaps: [Overlap],
  postings: Postings,
  size: Int,
  strength: F64,
  is_shared: Bool,
) {
  strengths = postings.strengths[..size]
  contexts = F64(Int(is_shared))
  for at, index in postings.indexes[..size] {
    sum = overlaps[index]
    overlaps[index] = Overlap {
      product: sum.product + strength * strengths[at],
      contexts: sum.contexts + contexts,
    }
  }
}

// Every strength is above 0, so a product is 0 only until something is added to it.
fn note_new(overlaps: [Overlap], indexes: [TargetIndex], edit found: List<TargetIndex>) {
  for index in indexes {
    if overlaps[index].product == 0.0 { found.push(index) }
  }
}

fn note_all(overlaps: [Overlap], edit found: List<TargetIndex>) {
  for index, overlap in overlaps {
    if overlap.product > 0.0 { found.push(TargetIndex(index)) }
  }
}

// Marks every found token that's in a list to keep apart with the compared one. Either way marks
// them all, so the choice is only for speed. Short lists are quicker to read through, and long ones
// to look up, so it tries looking up for as long as reading would take.
fn Search.mark_kept_apart(edit self) {
  lists = @rules.apart_lists[@compared].keys().filter(list => list < @listed.size)
  items = lists.sum(list => @listed[list].size)
  is_done = @mark_by_looking_up(max_lookups: items / items_per_lookup)
  if not is_done { @mark_by_reading(lists) }
}

// Looks for each found token's lists among the compared one's. Returns false if it ran out of
// lookups before it had been through all those tokens.
fn Search.mark_by_looking_up(edit self, max_lookups: Int) -> Bool {
  lists = @rules.apart_lists[@compared]
  var lookups = 0
  for index in @found {
    if lookups >= max_lookups { return false }

    // Fetching the token's lists counts as one.
    lookups += 1
    for list in @rules.apart_lists[@ids[index]] {
      if lists.has(list) {
        @targets[index].kept_from = @compared
        break
      }

      lookups += 1
    }
  }

  true
}

// Marks all the tokens in these lists, whether or not they were found.
fn Search.mark_by_reading(edit self, lists: [Int]) {
  for list in lists {
    for index in @listed[list] { @targets[index].kept_from = @compared }
  }
}
