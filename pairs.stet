// Goes through the pairs of tokens from the most similar down, without holding them all.
//
// Each token keeps a batch of its best pairs with greater tokens, and searches again when that runs
// out. A join that isn't sound never becomes so as its clusters grow. So a search only needs the
// best pair for each other cluster, and none for those that are already ruled out.
import ./clusters { Clusters, Rules }
import ./counting { TokenId }
import ./search { Search }

// A token's batches grow, so that it needs few searches. To bound the memory, they stop at the most
// that's set here, or at the size of its profile if that's larger.
const first_batch_size = 16
const batch_growth = 4
const max_batch_size = 256

// A token's position in the order of their bytes.
type Rank = u32

data Link { similarity: F64, lesser: Rank, greater: Rank }

fn goes_before(a: Link, b: Link) -> Bool {
  if a.similarity != b.similarity { return a.similarity > b.similarity }
  (a.lesser, a.greater) < (b.lesser, b.greater)
}

fn goes_after(a: Link, b: Link) -> Bool { goes_before(b, a) }

// Its best link is last. If it was full, the token may have more.
data Batch { links: List<Link>, room: Int, was_full: Bool }

// `ids` has the tokens in the order of their bytes.
internal fn join_in_order(ids: [TokenId], rules: Rules) -> Clusters {
  claim result.homes.size == rules.vectors.profiles.size and result.are_sound(rules)

  var joined = Clusters(rules), finder = Finder(ids, rules)
  var batches = List<Batch>(), queue = Heap<Link>()
  for rank in 0..ids.size {
    batches.push(finder.batch(Rank(rank), none, first_batch_size, joined))
    if batches[rank].links.pop() is some(link) { queue.push(link, goes_before) }
  }

  while queue.pop(goes_before) is some(link) {
    id = ids[link.lesser]
    joined.join_if_sound(id, ids[link.greater], rules)
    edit batch = batches[link.lesser]
    if batch.links.is_empty() and batch.was_full {
      most = max(max_batch_size, rules.vectors.terms[id].size)
      batch = finder.batch(link.lesser, link, min(batch.room * batch_growth, most), joined)
    }

    // The last link is queued even if it's ruled out, since its turn is when to search again.
    while batch.links.pop() is some(next) {
      if batch.links.is_empty() or not joined.rules_out(id, ids[next.greater], rules) {
        queue.push(next, goes_before)
        break
      }
    }
  }

  joined
}

type Finder {
  ids: [TokenId],
  rules: read Rules,
  // It has the tokens from the greatest down.
  tokens: Search,
  // This is scratch space by cluster, and is left blank.
  best_links: List<Link?>,
}

fn Finder.new(ids: [TokenId], rules: Rules) -> Finder {
  var tokens = Search(rules)
  for id in reverse ids { tokens.add(id) }
  Finder { ids, rules, tokens, best_links: List.filled(ids.size, none) }
}

// The token's best links that come after `last`, and might still lead to a join.
fn Finder.batch(edit self, lesser: Rank, last: Link?, room: Int, joined: Clusters) -> Batch {
  var kept = Heap<Link>()
  for link in @best_link_to_each_cluster(lesser, joined) {
    if last is some(tried) and not goes_after(link, tried) { continue }
    if kept.size == room and kept.peek() is some(worst) and goes_after(link, worst) { continue }
    if joined.rules_out(@ids[lesser], @ids[link.greater], @rules) { continue }
    if kept.size == room {
      kept.replace_first(link, goes_after)
    } else {
      kept.push(link, goes_after)
    }
  }

  var links = kept.into_list()
  links.sort_with(goes_after)
  Batch { was_full: links.size == room, links, room }
}

fn Finder.best_link_to_each_cluster(edit self, lesser: Rank, joined: Clusters) -> List<Link> {
  own = joined.homes[@ids[lesser]]
  @tokens.compare(@ids[lesser], joined.all[own].shared, @ids.size - 1 - lesser)

  var homes = List<TokenId>()
  for place in @tokens.found {
    similarity = @tokens.similarity(place) else continue
    link = Link { similarity, lesser, greater: Rank(@ids.size - 1 - place) }
    home = joined.homes[@tokens.ids[place]]
    if home == own { continue }
    match @best_links[home] {
      some(best) => if goes_before(best, link) { continue }
      none => homes.push(home)
    }

    @best_links[home] = link
  }

  homes.filter_map(home => @best_links[home].take())
}
