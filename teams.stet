// Finds more links for the tokens whose first pages have run out.
//
// Such a token forms a team with others of its cluster, and they search together. A large family
// therefore doesn't keep searching for its next member, and a cluster isn't offered another that
// one of its team is too unlike.
//
// A team owns the pairs between its members and every token that was already in a team when it was
// formed. Any other token owns its own pairs, or has passed them to a later team. The top of
// pairs.stet says why that loses none.
import ./clusters { Clusters, Rules }
import ./counting { TokenId }
import ./links { Link, Page, Rank, Shortlist, goes_before }
import ./prospects { Prospects }
import ./search { Search, TargetIndex }

// A team's pages grow, so that it needs few searches. To bound the memory, they stop at the most
// that's set here for each member, or at the size of its profile if that's larger.
const page_growth = 4
const max_page_size = 256

// A team only grows by up to this factor at once.
const max_team_growth = 16

// Its members are all in one cluster. It owns their pairs with the tokens whose indexes are before
// `end`.
data Team { members: List<TokenId>, end: Int }

// A member of an earlier team, and where its cluster is.
data Candidate { index: TargetIndex, home: TokenId }

internal type Teams {
  // The tokens in the order of their bytes.
  ids: [TokenId],
  rules: read Rules,
  // It has every team's members, in the order that they first joined one.
  search: Search,
  // These two are by the tokens' ids.
  ranks: List<Rank>,
  leaders: List<TokenId?>,
  // A team's leader is the token that formed it.
  by_leader: Map<TokenId, Team> = Map(),
  prospects: Prospects,
}

internal fn Teams.new(ids: [TokenId], rules: Rules) -> Teams {
  var ranks = List.filled(ids.size, Rank(0))
  for rank, id in ids { ranks[id] = Rank(rank) }

  Teams {
    ids,
    rules,
    search: Search(rules),
    ranks,
    leaders: List.filled(ids.size, none),
    prospects: Prospects(ids.size),
  }
}

// Whether another token's team has taken over this one's pairs.
internal fn Teams.is_follower(self, id: TokenId) -> Bool {
  @leaders[id] is some(leader) and leader != id
}

// The leader's page has run out at `tried`. These are its team's best links that come after that,
// and might still lead to a join.
internal fn Teams.next_page(
  edit self,
  leader: TokenId,
  tried: Link,
  last_room: Int,
  joined: Clusters,
) -> Page {
  team = @team_for(leader, joined.all[joined.homes[leader]].members)
  most = team.members.sum(id => max(max_page_size, @rules.vectors.terms[id].size))
  var best = Shortlist(min(last_room * page_growth * team.members.size, most))
  for link in @best_link_to_each_cluster(team, joined) {
    if not (goes_before(tried, link) and best.wants(link)) { continue }
    if not joined.rules_out(@ids[link.lesser], @ids[link.greater], @rules) { best.add(link) }
  }

  @by_leader[leader] = team
  best.into_page()
}

// The team that the leader's next search is for.
fn Teams.team_for(edit self, leader: TokenId, cluster: [TokenId]) -> Team {
  match @by_leader.swap_remove(leader) {
    // Its first page has run out. The cluster's other teams have their own, so needn't search yet.
    none => @form(leader, cluster.filter(id => @leaders[id] is none))

    // A search compares each of the team, so taking in a much larger cluster would cost too much.
    // The team still owns the same pairs, and the rest of the cluster's keep their owners.
    some(team) if cluster.size > team.members.size * max_team_growth => team

    // The whole cluster searches, since its newer members may rule out more of the others.
    some(_) => @form(leader, copy cluster)
  }
}

// `members` has all of an earlier team or none of it, since the new team replaces any that it has.
fn Teams.form(edit self, leader: TokenId, take members: List<TokenId>) -> Team {
  end = @search.ids.size
  for id in members {
    match replace(edit @leaders[id], leader) {
      none => @search.add(id)
      some(former) => _ = @by_leader.swap_remove(former)
    }
  }

  Team { members, end }
}

// The best link that the team owns to each cluster that it might still join.
fn Teams.best_link_to_each_cluster(edit self, team: Team, joined: Clusters) -> List<Link> {
  first = team.members[0]
  own = joined.homes[first]
  shared = joined.all[own].shared
  end = @unsettled_end(team, own, joined) else return []

  // Every two members of a group share a context. So if a cluster can be joined, any one of the
  // team finds all its tokens before `end`. A token that only a later member would find shares
  // nothing with the first, which rules out its cluster.
  @search.compare(first, shared, end)
  var candidates = @found_outside(own, joined)
  @sift(edit candidates, first)

  for id in team.members[1..] {
    if candidates.is_empty() { break }
    @search.compare(id, shared, end)
    @sift(edit candidates, id)
  }

  @prospects.take_best_links()
}

// Where the team's search can stop, or none if there's nothing to search. The tokens from there on
// are in its own cluster, as the latest teams often are, or in one that's ruled out.
fn Teams.unsettled_end(self, team: Team, own: TokenId, joined: Clusters) -> Int? {
  earlier = @search.ids[..team.end]
  last = try earlier.find_last_where(id => not joined.are_settled(own, joined.homes[id]))
  last + 1
}

fn Teams.found_outside(self, own: TokenId, joined: Clusters) -> List<Candidate> {
  var candidates = List<Candidate>()
  for index in @search.found {
    home = joined.homes[@search.ids[index]]
    if home != own { candidates.push(Candidate { index, home }) }
  }

  candidates
}

// Pairs each candidate with `id`, which was just compared, and drops those whose clusters that
// rules out.
fn Teams.sift(edit self, edit candidates: List<Candidate>, id: TokenId) {
  for candidate in candidates {
    @prospects.take_in(candidate.home, @link(id, candidate.index))
  }

  candidates.retain(candidate => not @prospects.is_refused(candidate.home))
}

// `id` is the token that was last compared.
fn Teams.link(self, id: TokenId, index: TargetIndex) -> Link? {
  similarity = try @search.similarity(index)
  a = @ranks[id]
  b = @ranks[@search.ids[index]]
  Link { similarity, lesser: min(a, b), greater: max(a, b) }
}
