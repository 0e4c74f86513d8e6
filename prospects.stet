// What a team's search has learned about each cluster that it has come across.
import ./counting { TokenId }
import ./links { Link, goes_before }

// `linked` has the best link to the cluster so far.
type Prospect = unseen | linked(Link) | refused

// One of these serves every search, so that a search only pays for the clusters that it sees.
internal type Prospects { by_home: List<Prospect>, seen: List<TokenId> = [] }

internal fn Prospects.new(clusters: Size) -> Prospects {
  Prospects { by_home: List.filled(clusters, :unseen) }
}

// Takes in a pair between the team and the cluster at `home`. A pair with no link can't share a
// group, so nor can their clusters.
internal fn Prospects.take_in(edit self, home: TokenId, pair: Link?) {
  edit prospect = @by_home[home]
  if prospect is :refused { return }
  if prospect is :unseen { @seen.push(home) }
  match pair {
    none => prospect = :refused
    some(link) => if not (prospect is :linked(best) and goes_before(best, link)) {
      prospect = :linked(link)
    }
  }
}

internal fn Prospects.is_refused(self, home: TokenId) -> Bool { @by_home[home] is :refused }

// Returns the best link to each cluster that wasn't refused, and forgets all the clusters.
internal fn Prospects.take_best_links(edit self) -> List<Link> {
  var best = List<Link>()
  for home in @seen {
    if replace(edit @by_home[home], :unseen) is :linked(link) { best.push(link) }
  }

  @seen.clear()
  best
}
