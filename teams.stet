// Finds more links for the tokens whose first batches have run out.
//
// When a token's does, it forms a team with the rest of its cluster, apart from those that are in
// one already. A team takes over all the pairs between its members and those of earlier teams.
// Their pairs with any other token are still in that one's first batch, or come after it, so they
// can wait for its team. A large family therefore doesn't keep searching for its next member, and a
// cluster isn't offered another that one of its team is too unlike.
import ./clusters { Clusters, Rules }
import ./counting { TokenId }
import ./links { Batch, Link, Rank, Shortlist, goes_before }
import ./search { Place, Search }

// A team's batches grow, so that it needs few searches. To bound the memory, they stop at the most
// that's set here for each member, or at the size of its profile if that's larger.
const batch_growth = 4
const max_batch_size = 256

// When a team's batch runs out, its whole cluster forms a new team, since newer members may rule
// out more clusters. To limit what a search costs, a team only grows by up to this factor at once.
const max_team_growth = 16

// It has the pairs between its members and the tokens whose places are before `end`.
data Team { members: List<TokenId>, end: Int }

// A member of an earlier team, and where its cluster is.
data Candidate { place: Place, home: TokenId }

// What a search has learned about a cluster, with the best link to it so far.
type Prospect = unseen | linked(Link) | refused

internal type Teams {
  // The tokens in the order of their bytes.
  ids: [TokenId],
  rules: read Rules,
  // It has every team's members, in the order that they first joined one.
  members: Search,
  // These two are by the tokens' ids.
  ranks: List<Rank>,
  leaders: List<TokenId?>,
  // A team's leader is the token that formed it.
  by_leader: Map<TokenId, Team> = Map(),
  // This is scratch space by cluster, and is left unseen.
  prospects: List<Prospect>,
}

internal fn Teams.new(ids: [TokenId], rules: Rules) -> Teams {
  var ranks = List.filled(ids.size, Rank(0))
  for rank, id in ids { ranks[id] = Rank(rank) }

  Teams {
    ids,
    rules,
    members: Search(rules),
    ranks,
    leaders: List.filled(ids.size, none),
    prospects: List.filled(ids.size, :unseen),
  }
}

// Whether another token's team has taken over this one's pairs.
internal fn Teams.is_follower(self, id: TokenId) -> Bool {
  @leaders[id] is some(leader) and leader != id
}

// The leader's batch has run out at `tried`. These are its team's best links that come after that,
// and might still lead to a join.
internal fn Teams.next_batch(
  edit self,
  leader: TokenId,
  tried: Link,
  last_room: Int,
  joined: Clusters,
) -> Batch {
  team = @team_for(leader, joined.all[joined.homes[leader]].members)
  most = team.members.sum(id => max(max_batch_size, @rules.vectors.terms[id].size))
  var best = Shortlist(min(last_room * batch_growth * team.members.size, most))
  for link in @best_link_to_each_cluster(team, joined) {
    if not (goes_before(tried, link) and best.wants(link)) { continue }
    if not joined.rules_out(@ids[link.lesser], @ids[link.greater], @rules) { best.add(link) }
  }

  @by_leader[leader] = team
  best.into_batch()
}

fn Teams.team_for(edit self, leader: TokenId, cluster: [TokenId]) -> Team {
  match @by_leader.swap_remove(leader) {
    none => @form(leader, cluster.filter(id => @leaders[id] is none))
    some(team) if cluster.size > team.members.size * max_team_growth => team
    some(_) => @form(leader, copy cluster)
  }
}

fn Teams.form(edit self, leader: TokenId, take members: List<TokenId>) -> Team {
  end = @members.ids.size
  for id in members {
    match replace(edit @leaders[id], leader) {
      none => @members.add(id)
      some(former) => _ = @by_leader.swap_remove(former)
    }
  }

  Team { members, end }
}

// It leaves out a cluster if any candidate in that can't be paired with one of the team.
fn Teams.best_link_to_each_cluster(edit self, team: Team, joined: Clusters) -> List<Link> {
  own = joined.homes[team.members[0]]

  // The latest teams have often joined this cluster, and needn't be compared.
  last_open = @members.ids[..team.end].find_last_where(
    id => not joined.are_settled(own, joined.homes[id])
  ) else return []

  var candidates = List<Candidate>(), homes = List<TokenId>()
  for at, id in team.members {
    @members.compare(id, joined.all[own].shared, last_open + 1)
    if at == 0 { candidates = @found_outside(own, joined) }
    for candidate in candidates {
      if @prospects[candidate.home] is :unseen { homes.push(candidate.home) }
      @prospects[candidate.home].take_in(@link(id, candidate.place))
    }

    candidates.retain(candidate => @prospects[candidate.home] is not :refused)
    if candidates.is_empty() { break }
  }

  var found = List<Link>()
  for home in homes {
    if replace(edit @prospects[home], :unseen) is :linked(link) { found.push(link) }
  }

  found
}

fn Teams.found_outside(self, own: TokenId, joined: Clusters) -> List<Candidate> {
  var candidates = List<Candidate>()
  for place in @members.found {
    home = joined.homes[@members.ids[place]]
    if home != own { candidates.push(Candidate { place, home }) }
  }

  candidates
}

// `id` is the token that was last compared.
fn Teams.link(self, id: TokenId, place: Place) -> Link? {
  similarity = try @members.similarity(place)
  a = @ranks[id]
  b = @ranks[@members.ids[place]]
  Link { similarity, lesser: min(a, b), greater: max(a, b) }
}

// A pair with no link can't share a group, so nor can their clusters.
fn Prospect.take_in(edit self, pair: Link?) {
  if self is :refused { return }
  match pair {
    none => self = :refused
    some(link) => if not (self is :linked(best) and goes_before(best, link)) {
      self = :linked(link)
    }
  }
}
