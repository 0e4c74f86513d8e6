// Finds more links for the tokens whose first batches have run out.
//
// When a token's does, it forms a team with the rest of its cluster, apart from those that are in
// one already. A team takes over all the pairs between its members and those of earlier teams.
// Their pairs with any other token are still in that one's first batch, or come after it, so they
// can wait for its team. A large family therefore doesn't keep searching for its next member, and a
// cluster isn't offered another that one of its team is too unlike.
import ./clusters { Clusters, Rules }
import ./counting { TokenId }
import ./links { Batch, Link, Rank, Shortlist, goes_before }
import ./search { Place, Search }

// A team's batches grow, so that it needs few searches. To bound the memory, they stop at the most
// that's set here for each member, or at the size of its profile if that's larger.
const batch_growth = 4
const max_batch_size = 256

// Its members have the places from `start` up to `end`.
internal type Team { start: Int, end: Int }

// A member of an earlier team, and where its cluster is.
data Candidate { place: Place, home: TokenId }

// What a search has learned about a cluster, with the best link to it so far.
type Prospect = unseen | linked(Link) | refused

internal type Teams {
  // The tokens in the order of their bytes.
  ids: [TokenId],
  rules: read Rules,
  // It has every team's members, from the earliest team on.
  members: Search,
  // These two are by the tokens' ids.
  ranks: List<Rank>,
  internal readonly is_member: List<Bool>,
  // This is scratch space by cluster, and is left unseen.
  prospects: List<Prospect>,
}

internal fn Teams.new(ids: [TokenId], rules: Rules) -> Teams {
  var ranks = List.filled(ids.size, Rank(0))
  for rank, id in ids { ranks[id] = Rank(rank) }

  Teams {
    ids,
    rules,
    members: Search(rules),
    ranks,
    is_member: List.filled(ids.size, false),
    prospects: List.filled(ids.size, :unseen),
  }
}

internal fn Teams.form(edit self, id: TokenId, joined: Clusters) -> Team {
  require not @is_member[id]

  start = @members.ids.size
  for member in joined.all[joined.homes[id]].members {
    if @is_member[member] { continue }
    @is_member[member] = true
    @members.add(member)
  }

  Team { start, end: @members.ids.size }
}

// The team's best links that come after `tried`, and might still lead to a join.
internal fn Teams.next_batch(
  edit self,
  team: Team,
  tried: Link,
  last_room: Int,
  joined: Clusters,
) -> Batch {
  members = @members.ids[team.start..team.end]
  most = members.sum(id => max(max_batch_size, @rules.vectors.terms[id].size))
  var best = Shortlist(min(last_room * batch_growth * members.size, most))
  for link in @best_link_to_each_cluster(team, joined) {
    if not (goes_before(tried, link) and best.wants(link)) { continue }
    if not joined.rules_out(@ids[link.lesser], @ids[link.greater], @rules) { best.add(link) }
  }

  best.into_batch()
}

// It leaves out a cluster if any candidate in that can't be paired with one of the team.
fn Teams.best_link_to_each_cluster(edit self, team: Team, joined: Clusters) -> List<Link> {
  own = joined.homes[@members.ids[team.start]]
  last_outsider =
    @members.ids[..team.start].find_last_where(id => joined.homes[id] != own) else return []

  var candidates = List<Candidate>(), homes = List<TokenId>()
  for next in team.start..team.end {
    id = @members.ids[next]
    @members.compare(id, joined.all[own].shared, last_outsider + 1)
    if next == team.start { candidates = @found_outside(own, joined) }
    for candidate in candidates {
      if @prospects[candidate.home] is :unseen { homes.push(candidate.home) }
      @prospects[candidate.home].take_in(@link(id, candidate.place))
    }

    candidates.retain(candidate => @prospects[candidate.home] is not :refused)
    if candidates.is_empty() { break }
  }

  var found = List<Link>()
  for home in homes {
    if replace(edit @prospects[home], :unseen) is :linked(link) { found.push(link) }
  }

  found
}

fn Teams.found_outside(self, own: TokenId, joined: Clusters) -> List<Candidate> {
  var candidates = List<Candidate>()
  for place in @members.found {
    home = joined.homes[@members.ids[place]]
    if home != own { candidates.push(Candidate { place, home }) }
  }

  candidates
}

// `id` is the token that was last compared.
fn Teams.link(self, id: TokenId, place: Place) -> Link? {
  similarity = try @members.similarity(place)
  a = @ranks[id]
  b = @ranks[@members.ids[place]]
  Link { similarity, lesser: min(a, b), greater: max(a, b) }
}

// A pair with no link can't share a group, so nor can their clusters.
fn Prospect.take_in(edit self, pair: Link?) {
  if self is :refused { return }
  match pair {
    none => self = :refused
    some(link) => if not (self is :linked(best) and goes_before(best, link)) {
      self = :linked(link)
    }
  }
}
