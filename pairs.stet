// Goes through the pairs of tokens from the most similar down, without holding them all.
//
// Each token keeps a batch of its best pairs with greater tokens, and searches again when that runs
// out. A join that isn't sound never becomes so as its clusters grow. So a search only needs the
// best pair for each other cluster, and none for those that are already ruled out.
import ./clusters { Clusters, Rules }
import ./counting { TokenId }
import ./profiles { cosine }

// A token's batches grow, so that it needs few searches. To bound the memory, they stop at the most
// that's set here, or at the size of its profile if that's larger.
const first_batch_size = 16
const batch_growth = 4
const max_batch_size = 256

// A token's position in the order of their bytes.
type Rank = u32

data Link { similarity: F64, lesser: Rank, greater: Rank }

fn goes_before(a: Link, b: Link) -> Bool {
  if a.similarity != b.similarity { return a.similarity > b.similarity }
  (a.lesser, a.greater) < (b.lesser, b.greater)
}

fn goes_after(a: Link, b: Link) -> Bool { goes_before(b, a) }

// Its best link is last. If it was full, the token may have more.
data Batch { links: List<Link>, room: Int, was_full: Bool }

// `ids` has the tokens in the order of their bytes.
internal fn join_in_order(ids: [TokenId], rules: Rules) -> Clusters {
  claim result.homes.size == rules.vectors.profiles.size and result.are_sound(rules)

  var joined = Clusters(rules), search = Search(ids, rules)
  var batches = List<Batch>(), queue = Heap<Link>()
  for rank in 0..ids.size {
    batches.push(search.batch(Rank(rank), none, first_batch_size, joined))
    if batches[rank].links.pop() is some(link) { queue.push(link, goes_before) }
  }

  while queue.pop(goes_before) is some(link) {
    id = ids[link.lesser]
    joined.join_if_sound(id, ids[link.greater], rules)
    edit batch = batches[link.lesser]
    if batch.links.is_empty() and batch.was_full {
      most = max(max_batch_size, rules.vectors.terms[id].size)
      batch = search.batch(link.lesser, link, min(batch.room * batch_growth, most), joined)
    }

    // The last link is queued even if it's ruled out, since its turn is when to search again.
    while batch.links.pop() is some(next) {
      if batch.links.is_empty() or not joined.rules_out(id, ids[next.greater], rules) {
        queue.push(next, goes_before)
        break
      }
    }
  }

  joined
}

// The tokens that have a context, in the order of their ranks.
data Holders { ranks: List<Rank> = [], strengths: List<F64> = [] }

type Search {
  ids: [TokenId],
  rules: read Rules,
  // This is by the contexts' numbers.
  holders: List<Holders>,
  // The rest are by rank. For each of a token's terms, this is where the greater holders start.
  starts: List<List<Size>>,
  squared_lengths: List<F64>,
  // These are scratch space. The last is by cluster, and it and the counts are left blank.
  products: List<F64>,
  shared_counts: List<Int>,
  best_links: List<Link?>,
}

fn Search.new(ids: [TokenId], rules: Rules) -> Search {
  var holders = List.filled(rules.vectors.contexts.size, Holders {})
  var starts = List.filled(ids.size, List<Size>())
  for rank, id in ids {
    for term in rules.vectors.terms[id] {
      edit each = holders[term.context]
      each.ranks.push(Rank(rank))
      each.strengths.push(term.strength)
      starts[rank].push(each.ranks.size)
    }
  }

  Search {
    ids,
    rules,
    holders,
    starts,
    squared_lengths: ids.map(id => rules.vectors.profiles[id].squared_length),
    products: List.filled(ids.size, 0.0),
    shared_counts: List.filled(ids.size, 0),
    best_links: List.filled(ids.size, none),
  }
}

// The token's best links that come after `last`, and might still lead to a join.
fn Search.batch(edit self, lesser: Rank, last: Link?, room: Int, joined: Clusters) -> Batch {
  var kept = Heap<Link>()
  for link in @best_link_to_each_cluster(lesser, joined) {
    if last is some(tried) and not goes_after(link, tried) { continue }
    if kept.size == room and kept.peek() is some(worst) and goes_after(link, worst) { continue }
    if joined.rules_out(@ids[lesser], @ids[link.greater], @rules) { continue }
    if kept.size == room {
      kept.replace_first(link, goes_after)
    } else {
      kept.push(link, goes_after)
    }
  }

  var links = kept.into_list()
  links.sort_with(goes_after)
  Batch { was_full: links.size == room, links, room }
}

fn Search.best_link_to_each_cluster(edit self, lesser: Rank, joined: Clusters) -> List<Link> {
  candidates = @candidates(lesser, joined)
  if candidates.is_empty() { return [] }
  @add_up_products(lesser, candidates)

  var homes = List<TokenId>()
  for greater in candidates {
    similarity = cosine(@products[greater], @squared_lengths[lesser], @squared_lengths[greater])
    if similarity < @rules.min_similarity { continue }

    link = Link { similarity, lesser, greater }
    home = joined.homes[@ids[greater]]
    match @best_links[home] {
      some(best) => if goes_before(best, link) { continue }
      none => homes.push(home)
    }

    @best_links[home] = link
  }

  homes.filter_map(home => @best_links[home].take())
}

// The greater tokens outside this one's cluster that have enough of the contexts that it shares.
fn Search.candidates(edit self, lesser: Rank, joined: Clusters) -> List<Rank> {
  id = @ids[lesser]
  home = joined.homes[id]
  var found = List<Rank>()
  for at, term in @rules.vectors.terms[id] {
    if not joined.all[home].shared.has(@rules.vectors.contexts.key_at(term.context)) { continue }
    for rank in @holders[term.context].ranks[@starts[lesser][at]..] {
      if @shared_counts[rank] == 0 { found.push(rank) }
      @shared_counts[rank] += 1
    }
  }

  found.retain(rank => {
    count = replace(edit @shared_counts[rank], 0)
    count >= @rules.min_shared_contexts and joined.homes[@ids[rank]] != home
  })

  found
}

// The sums are in the order of the token's profile, so they round exactly as they do in
// Profile.similarity. Those of tokens that aren't candidates mean nothing.
fn Search.add_up_products(edit self, lesser: Rank, candidates: [Rank]) {
  for rank in candidates { @products[rank] = 0.0 }
  for at, term in @rules.vectors.terms[@ids[lesser]] {
    holders = @holders[term.context]
    for place in @starts[lesser][at]..holders.ranks.size {
      @products[holders.ranks[place]] += term.strength * holders.strengths[place]
    }
  }
}
