// Groups large vocabularies. That's timed against asking for each token's substitutes in turn, so
// a slow machine can pass. A busy one can still fail, if it slows one side more than the other.
import random
import thesaurus { Counts, GroupSettings, Thesaurus }
import ./support/catalogs { add_to_every_shop }
import ./support/checks { insist }
import ./support/timing { timed_groups }

const family_size = 2000
const classes = 200
const class_size = 500

fn part_numbers() -> List<Text> {
  List.filled_by(family_size, number => "part{number}").sorted()
}

// Five million tokens, 100,000 of them different. Each class of words tends to be followed by a few
// others, and has both common words and rare ones. A family of parts is hidden among them.
fn try_prose() {
  var rng = random.new(1), counts = Counts(2)
  for _ in 0..500_000 {
    var class = rng.below(classes), sentence = List<Text>()
    for _ in 0..10 {
      sentence.push("word{rng.below(rng.below(class_size) + 1)}.{class}")
      class = (7 * class + rng.below(5)) % classes
    }

    counts.add(sentence)
  }

  for part in part_numbers() {
    for _ in 0..5 { counts.add(["order", part, "today"]) }
  }

  tokens = counts.tokens()
  insist(tokens.size >= 100_000, "the vocabulary should be large")
  grouping = timed_groups(Thesaurus(counts), GroupSettings {}, rounds: 1)
  insist(grouping.group_of("part7")?.members == part_numbers(), "the parts should be one group")

  members = grouping.groups.flat_map(group => group.members)
  placed = members + grouping.ungrouped + grouping.lacking_evidence
  insist(placed.sorted() == tokens, "every token should be in one place")
}

// Every pair has to be compared here, so grouping takes nearly a round. The rest allows for noise.
fn try_a_family_alone() {
  var counts = Counts(1)
  for part in part_numbers() { add_to_every_shop(edit counts, part, shops: 50) }

  book = Thesaurus(counts)
  parts = part_numbers()
  whole = timed_groups(book, GroupSettings {}, rounds: 4)
  insist(whole.group_of("part7")?.members == parts, "the parts should be one group")

  half = family_size / 2
  settings = GroupSettings { keep_apart: [copy parts[..half], copy parts[half..]] }
  paired = timed_groups(book, settings, rounds: 4)
  for at in 0..half {
    insist(
      paired.group_of(parts[at])?.members == [parts[at], parts[half + at]],
      "halves that are kept apart should pair off in order",
    )
  }
}

fn main() {
  try_prose()
  try_a_family_alone()
}
