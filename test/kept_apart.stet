// Keeps two kinds of part apart, with a list for each of a million pairs. Grouping has a fixed time
// limit, so a very slow or busy machine can fail it.
import random
import thesaurus { Counts, Group, GroupSettings, Thesaurus }
import ./support/checks { insist }

const kind_size = 1000
const letters = ascii_set_where(c => c is 'a'..='z')

// The case is too large for the plain model, so its groups are recorded here.
const expected: List<Text> = [
  "p0 322 161157 0.633272054",
  "p1 82 41899 0.635650499",
  "p100 349 173231 0.632869845",
  "p1000 369 548279 0.621597817",
  "p1001 164 245510 0.639718974",
  "p1002 332 506790 0.617071689",
  "p1013 132 194256 0.656699854",
  "p106 182 93346 0.642150634",
  "p138 65 29867 0.655667425",
  "p1381 3 4665 0.808489527",
  "shelf5 25 300 0.767164691",
  "shop3 25 300 0.770796703",
]

// The group's headword, its size, the sum of its members' numbers and its similarity.
fn summary(group: Group) -> Text {
  sum = group.members.sum(member => {
    member[member.skip(0, letters)..].to_int() else panic("each token ends in a number")
  })

  "{group.headword()} {group.members.size} {sum} {group.similarity.to_fixed(9)}"
}

fn main() {
  var rng = random.new(1), counts = Counts(1)
  parts = List.filled_by(2 * kind_size, number => "p{number}")
  for part in parts {
    for _ in 0..100 {
      counts.add(["shop{rng.below(25)}", part, "shelf{rng.below(25)}"])
    }
  }

  metric = Set.of(parts[..kind_size])
  var keep_apart = List<List<Text>>()
  for first in metric {
    for second in parts[kind_size..] { keep_apart.push([first, second]) }
  }

  book = Thesaurus(counts)
  start = Clock.monotonic()
  groups = book.groups(GroupSettings { keep_apart }).groups
  took = Clock.monotonic() - start

  for group in groups {
    metric_count = group.members.count(member => metric.has(member))
    insist(metric_count == 0 or metric_count == group.members.size, "no group should mix kinds")
  }

  insist(groups.map(summary) == expected, "the groups should be the recorded ones")
  insist(took < 10s, "grouping was too slow")
}
