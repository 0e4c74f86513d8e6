// Pairs of tokens, and the order in which they get to join their clusters.

// A token's position in the order of their bytes.
internal type Rank = u32

internal data Link { similarity: F64, lesser: Rank, greater: Rank }

internal fn goes_before(a: Link, b: Link) -> Bool {
  if a.similarity != b.similarity { return a.similarity > b.similarity }
  (a.lesser, a.greater) < (b.lesser, b.greater)
}

// The next links of a token or a team, with the best last. If it has more, they all go after these.
internal data Page { links: List<Link>, room: Int, has_more: Bool }

// Keeps the best of the links that it's given. It holds up to twice its room between sorts, so that
// links which keep getting better cost little more than any others.
internal type Shortlist { room: Int, links: List<Link> = [], cutoff: Link? = none }

internal fn Shortlist.new(room: Int) -> Shortlist { Shortlist { room } }

internal inline fn Shortlist.wants(self, link: Link) -> Bool {
  not (@cutoff is some(cutoff) and goes_before(cutoff, link))
}

internal fn Shortlist.add(edit self, link: Link) {
  @links.push(link)
  if @links.size == 2 * @room { @trim() }
}

internal fn Shortlist.into_page(take self) -> Page {
  @trim()
  Page { links: @links.reversed(), room: @room, has_more: @cutoff is not none }
}

fn Shortlist.trim(edit self) {
  @links.sort_with(goes_before)
  if @links.size > @room {
    @links.truncate(@room)
    @cutoff = @links.last()
  }
}
