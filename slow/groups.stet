// Times the grouping of catalogs of five million tokens against asking for all their substitutes.
// It runs for minutes, and a busy machine can fail it, so run it by hand and by itself:
//
//     stet build slow/groups.stet -o tmp/slow_groups && tmp/slow_groups
import thesaurus { Counts, Group, GroupSettings, Grouping, Similarity, Thesaurus }
import ../test/support/catalogs { add_to_every_shop }
import ../test/support/checks { insist }
import ../test/support/timing { timed_groups }

const shops = 50

fn full_size_groups(take counts: Counts) -> Grouping {
  insist(
    counts.total_occurrences() == 5_000_000 and counts.tokens().size == 100_000,
    "the catalog should be of full size",
  )

  grouping = timed_groups(Thesaurus(counts), GroupSettings {}, rounds: 1)
  for kind in ["shop", "shelf"] {
    insist(
      grouping.group_of("{kind}0")?.members == List.filled_by(shops, at => "{kind}{at}").sorted(),
      "the shops should be one group, and the shelves another",
    )
  }

  grouping
}

fn has_scores(group: Group, similarity: Str, shared_count: Int) -> Bool {
  group.similarity.to_fixed(4) == similarity and group.shared_count == shared_count
}

fn try_parts_with_two_names() {
  var counts = Counts(1)
  for part in 0..8000 {
    add_to_every_shop(edit counts, "a{part}", shops)
    add_to_every_shop(edit counts, "b{part}", shops)
    for _ in 0..2 {
      counts.add(["code{part}", "a{part}"])
      counts.add(["code{part}", "b{part}", "old{part}"])
    }
  }

  for at in 0..120_000 { counts.add(["word{at % 67_900}"]) }

  grouping = full_size_groups(counts)
  insist(grouping.groups.size == 8002, "there should be a group for each part")
  for part in 0..8000 {
    group = grouping.group_of("a{part}") else panic("each part should have a group")
    insist(
      group.members == ["a{part}", "b{part}"] and has_scores(group, "0.8130", 101),
      "a part's two names should be a group",
    )
  }

  insist(
    grouping.ungrouped.is_empty() and grouping.lacking_evidence.size == 83_900,
    "only the rare tokens should be left over",
  )
}

fn try_a_very_large_family() {
  var counts = Counts(1)
  for part in 0..15_000 {
    add_to_every_shop(edit counts, "part{part}", shops)
    for _ in 0..2 + part % 20 { counts.add(["code{part}", "part{part}"]) }
  }

  for at in 0..155_000 { counts.add(["word{at % 69_900}"]) }

  grouping = full_size_groups(counts)
  family = grouping.group_of("part0") else panic("the parts should have a group")
  insist(
    grouping.groups.size == 3
      and family.members.sorted() == List.filled_by(15_000, part => "part{part}").sorted()
      and has_scores(family, "0.5229", 100),
    "the parts should be one group",
  )

  insist(
    grouping.ungrouped.size == 12_750 and grouping.lacking_evidence.size == 72_150,
    "the codes and the rare tokens should be left over",
  )
}

// Each name runs through its first pairs before it meets its other name. That costs more searches,
// so grouping takes about a round. The rest allows for noise.
fn try_names_that_are_kept_from_a_group() {
  var counts = Counts(1), keep_apart = List<List<Text>>()
  for generic in 0..20 { add_to_every_shop(edit counts, "generic{generic}", shops) }
  for part in 0..8000 {
    for name in ["a{part}", "b{part}"] {
      add_to_every_shop(edit counts, name, shops)
      keep_apart.push(["generic0", name])
    }

    for _ in 0..2 {
      counts.add(["code{part}", "a{part}"])
      counts.add(["code{part}", "b{part}", "old{part}"])
      counts.add(["b{part}", "older{part}"])
    }
  }

  book = Thesaurus(counts)
  min_similarity = Similarity(book.compare("b0", "b1").similarity + 1e-6)
  grouping = timed_groups(book, GroupSettings { min_similarity, keep_apart }, rounds: 3)
  for part in 0..8000 {
    insist(
      grouping.group_of("b{part}")?.members == ["b{part}", "a{part}"],
      "a part's two names should be a group",
    )
  }
}

fn main() {
  try_parts_with_two_names()
  try_a_very_large_family()
  try_names_that_are_kept_from_a_group()
}
