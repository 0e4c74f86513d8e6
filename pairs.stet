// Goes through the pairs of tokens from the most similar down, without holding them all.
//
// Each token keeps a batch of its best pairs with greater tokens, and searches again when that runs
// out. A join that isn't sound never becomes so as its clusters grow. So a search only needs the
// best pair for each other cluster, and none for those that are already ruled out.
import ./clusters { Clusters, Rules }
import ./counting { TokenId }
import ./profiles { cosine }

// A token's batches grow, so that it needs few searches. To bound the memory, they stop at the most
// that's set here, or at the size of its profile if that's larger.
const first_batch_size = 16
const batch_growth = 4
const max_batch_size = 256

// A token's position in the order of their bytes.
type Rank = u32

data Link { similarity: F64, lesser: Rank, greater: Rank }

fn goes_before(a: Link, b: Link) -> Bool {
  if a.similarity != b.similarity { return a.similarity > b.similarity }
  (a.lesser, a.greater) < (b.lesser, b.greater)
}

fn goes_after(a: Link, b: Link) -> Bool { goes_before(b, a) }

// Its best link is last. If it was full, the token may have more.
data Batch { links: List<Link>, room: Int, was_full: Bool }

// `ids` has the tokens in the order of their bytes.
internal fn join_in_order(ids: [TokenId], rules: Rules) -> Clusters {
  var joined = Clusters(rules), search = Search(ids, rules)
  var batches = List<Batch>(), queue = Heap<Link>()
  for rank in 0..ids.size {
    batches.push(search.batch(Rank(rank), none, first_batch_size, joined))
    if batches[rank].links.pop() is some(link) { queue.push(link, goes_before) }
  }

  while queue.pop(goes_before) is some(link) {
    joined.join_if_sound(ids[link.lesser], ids[link.greater], rules)
    edit batch = batches[link.lesser]
    if batch.links.is_empty() and batch.was_full {
      most = max(max_batch_size, rules.vectors.terms[ids[link.lesser]].size)
      batch = search.batch(link.lesser, link, min(batch.room * batch_growth, most), joined)
    }

    if batch.links.pop() is some(next) { queue.push(next, goes_before) }
  }

  joined
}

data Holder { rank: Rank, strength: F64 }

// What a search has found of another token.
data Overlap {
  product: F64 = 0.0,
  // How many it has of the contexts that the searching token's whole cluster shares.
  shared: u32 = 0,
  is_reached: Bool = false,
}

type Search {
  ids: [TokenId],
  rules: read Rules,
  // The tokens that have each context, by its number, in the order of their ranks.
  holders: List<List<Holder>>,
  // These are by rank. Reading them from the profiles would take a sixth of a search's time.
  squared_lengths: List<F64>,
  // These are by rank and by cluster. They're blank between searches.
  overlaps: List<Overlap>,
  best_links: List<Link?>,
}

fn Search.new(ids: [TokenId], rules: Rules) -> Search {
  var holders = List.filled(rules.vectors.contexts.size, List<Holder>())
  for rank, id in ids {
    for term in rules.vectors.terms[id] {
      holders[term.context].push(Holder { rank: Rank(rank), strength: term.strength })
    }
  }

  Search {
    ids,
    rules,
    holders,
    squared_lengths: ids.map(id => rules.vectors.profiles[id].squared_length),
    overlaps: List.filled(ids.size, Overlap {}),
    best_links: List.filled(ids.size, none),
  }
}

// The token's best links that come after `last`, and might still lead to a join.
fn Search.batch(edit self, lesser: Rank, last: Link?, room: Int, joined: Clusters) -> Batch {
  var kept = Heap<Link>()
  for link in @best_link_to_each_cluster(lesser, joined) {
    if last is some(tried) and not goes_after(link, tried) { continue }
    if kept.size == room and kept.peek() is some(worst) and goes_after(link, worst) { continue }
    if joined.rules_out(@ids[lesser], @ids[link.greater], @rules) { continue }
    if kept.size == room {
      kept.replace_first(link, goes_after)
    } else {
      kept.push(link, goes_after)
    }
  }

  var links = kept.into_list()
  links.sort_with(goes_after)
  Batch { was_full: links.size == room, links, room }
}

fn Search.best_link_to_each_cluster(edit self, lesser: Rank, joined: Clusters) -> List<Link> {
  own_home = joined.homes[@ids[lesser]]
  var homes = List<TokenId>()
  for greater in @add_up_overlaps(lesser, joined) {
    overlap = replace(edit @overlaps[greater], Overlap {})
    if overlap.shared < @rules.min_shared_contexts { continue }
    home = joined.homes[@ids[greater]]
    if home == own_home { continue }
    similarity = cosine(overlap.product, @squared_lengths[lesser], @squared_lengths[greater])
    if similarity < @rules.min_similarity { continue }

    link = Link { similarity, lesser, greater }
    match @best_links[home] {
      some(best) => if goes_before(best, link) { continue }
      none => homes.push(home)
    }

    @best_links[home] = link
  }

  homes.filter_map(home => @best_links[home].take())
}

// Returns the greater tokens that share a context with this one. Their products are added up in the
// order of its profile, so they round exactly as they do in Profile.similarity.
fn Search.add_up_overlaps(edit self, lesser: Rank, joined: Clusters) -> List<Rank> {
  id = @ids[lesser]
  shared = joined.all[joined.homes[id]].shared
  var reached = List<Rank>()
  for term in @rules.vectors.terms[id] {
    is_shared = shared.has(@rules.vectors.contexts.key_at(term.context))
    holders = @holders[term.context]
    for holder in holders[holders.partition_point(each => each.rank <= lesser)..] {
      edit overlap = @overlaps[holder.rank]
      if not overlap.is_reached {
        overlap.is_reached = true
        reached.push(holder.rank)
      }

      overlap.product += term.strength * holder.strength
      overlap.shared += u32(is_shared)
    }
  }

  reached
}
