// Goes through the pairs of tokens from the most similar down, without holding them all.
//
// Each token starts with a page of its best pairs, and teams.stet finds more when that runs out.
// Most pairs are never tried. No proof covers that, so here is why none that makes a join is lost.
//
// 1. A join that isn't sound never becomes so as its clusters grow. So a pair can be dropped as
//    soon as anything rules out joining its two clusters.
// 2. Only the best pair between two clusters matters, since after its turn they're either one
//    cluster or ruled out.
// 3. Every pair between two clusters has an owner. A token owns all its pairs until it's in a team.
//    Once both tokens are in teams, the team that was formed later owns the pair.
// 4. An owner's page has the best of its pairs that 1 and 2 leave, and the next page is found
//    right after the turn of its last link. So the queue never gets ahead of a pair that matters.
import ./clusters { Clusters, Rules }
import ./counting { TokenId }
import ./links { Link, Page, Rank, Shortlist, goes_before }
import ./search { Search }
import ./teams { Teams }

const first_page_size = 16

// A link, and the token whose page it's from. A team's pages belong to its leader.
data Turn { link: Link, owner: Rank }

fn is_sooner(a: Turn, b: Turn) -> Bool { goes_before(a.link, b.link) }

// `ids` has the tokens in the order of their bytes.
internal fn join_in_order(ids: [TokenId], rules: Rules) -> Clusters {
  claim result.homes.size == rules.vectors.profiles.size and result.are_sound(rules)

  var joined = Clusters(rules), tried: Link? = none
  var schedule = Schedule(ids, rules, joined)
  while schedule.queue.pop(is_sooner) is some(turn) {
    link = turn.link

    // A link can be in the pages of both its tokens.
    if tried != link {
      joined.join_if_sound(ids[link.lesser], ids[link.greater], rules)
    }

    tried = link
    schedule.follow(turn, joined)
  }

  joined
}

type Schedule {
  ids: [TokenId],
  rules: read Rules,
  // It has the best remaining link of each page.
  queue: Heap<Turn> = Heap(),
  teams: Teams,
  // This is by their owners' ranks.
  pages: List<Page>,
}

fn Schedule.new(ids: [TokenId], rules: Rules, alone: Clusters) -> Schedule {
  from ids, rules

  var schedule = Schedule {
    ids,
    rules,
    pages: first_pages(ids, rules, alone),
    teams: Teams(ids, rules),
  }

  for rank in 0..ids.size { schedule.queue_next(Rank(rank), alone) }
  schedule
}

// Each pair is compared once, and offered to both of its tokens.
fn first_pages(ids: [TokenId], rules: Rules, alone: Clusters) -> List<Page> {
  var lessers = Search(rules), best = List.filled(ids.size, Shortlist(first_page_size))
  for greater, id in ids {
    lessers.compare(id, alone.all[id].shared, greater)
    for lesser in lessers.found {
      similarity = lessers.similarity(lesser) else continue
      link = Link { similarity, lesser, greater: Rank(greater) }
      if best[greater].wants(link) { best[greater].add(link) }
      if best[lesser].wants(link) { best[lesser].add(link) }
    }

    lessers.add(id)
  }

  var pages = List<Page>()
  for shortlist in take best { pages.push(shortlist.into_page()) }
  pages
}

// Queues the owner's next link, now that this one has been tried.
fn Schedule.follow(edit self, turn: Turn, joined: Clusters) {
  id = @ids[turn.owner]
  if @teams.is_follower(id) { return }

  edit page = @pages[turn.owner]
  if page.links.is_empty() and page.has_more {
    page = @teams.next_page(id, turn.link, page.room, joined)
  }

  @queue_next(turn.owner, joined)
}

// The last link is queued even if it's ruled out, since its turn is when to search again.
fn Schedule.queue_next(edit self, owner: Rank, joined: Clusters) {
  edit rest = @pages[owner].links
  while rest.pop() is some(link) {
    if rest.is_empty() or not joined.rules_out(@ids[link.lesser], @ids[link.greater], @rules) {
      @queue.push(Turn { link, owner }, is_sooner)
      return
    }
  }
}
