import thesaurus {
  Counts, Group, GroupSettings, Grouping, LacksEvidence, Similarity, Thesaurus, Threshold,
}
import ./samples { catalog, citations, counted, everything, five_each, split, thesaurus_of }

fn summary(grouping: Grouping) -> List<Text> {
  grouping.groups.map(group => "{group.members.join(" ")} {group.similarity.to_fixed(4)}")
}

fn apart(lists: [Str]) -> GroupSettings { GroupSettings { keep_apart: split(lists) } }

fn at_least(min_similarity: Similarity) -> GroupSettings { GroupSettings { min_similarity } }

test "a catalog is divided into groups, tokens with none and tokens that lack evidence" {
  book = thesaurus_of(catalog(), window: 1)
  grouping = book.groups()
  expect summary(grouping) == ["banana plantain 1.0000", "screw bolt stud 1.0000"]
  expect grouping.groups.map(group => group.headword()) == ["banana", "screw"]
  expect grouping.groups.map(group => group.shared_count) == [2, 2]
  expect grouping.ungrouped == ["bunch", "m8", "ripe", "steel", "washer"]
  expect grouping.lacking_evidence == ["nail"]
  expect book.groups(at_least(1.0)) == grouping
}

test "with nothing counted, all three lists are empty" {
  grouping = thesaurus_of([], window: 1).groups()
  expect grouping.groups == [] and grouping.ungrouped == [] and grouping.lacking_evidence == []
}

test "tokens are only kept apart if they're in the same list" {
  book = thesaurus_of(catalog(), window: 1)
  grouping = book.groups(apart(["bolt screw nail anvil"]))
  expect summary(grouping) == ["banana plantain 1.0000", "bolt stud 1.0000"]
  expect grouping.ungrouped == ["bunch", "m8", "ripe", "screw", "steel", "washer"]
  expect grouping.lacking_evidence == ["nail"]
  expect book.groups(apart(["bolt washer bolt", "washer screw", ""])) == book.groups()
}

test "a group needs enough shared contexts" {
  book = thesaurus_of(catalog(), window: 1)
  expect book.groups(GroupSettings { min_shared_contexts: 3 }).groups == []

  cars = thesaurus_of(five_each(["red car", "blue car"]), window: 1)
  expect cars.groups().groups == []
  expect summary(cars.groups(GroupSettings { min_shared_contexts: 1 })) == ["blue red 1.0000"]
}

test "the most similar pair goes first, and tied ones go in the order of their bytes" {
  lines =
    five_each(["cold ale please", "cold beer please", "dry beer tonight", "dry cider tonight"])
  book = thesaurus_of(each(lines, lines.reversed()), window: 1)
  expect summary(book.groups()) == ["beer ale 0.7071"]
  expect summary(book.groups(apart(["ale beer"]))) == ["beer cider 0.7071"]
  expect summary(thesaurus_of(lines + ["dry beer tonight"], window: 1).groups())
    == ["beer cider 0.7350"]
}

test "tied pairs go by their lesser token first" {
  lines = five_each([
    "l0 a r0", "l0 b r1", "l0 d r0", "l0 d r1", "l0 e r0", "l0 g r0", "l0 g r1", "l1 c r0",
    "l1 c r1", "l1 d r1", "l1 f r1", "l1 g r0",
  ])
  grouping = thesaurus_of(lines, window: 1).groups(at_least(0.0))
  expect summary(grouping) == ["c f 0.8759", "d g a e 0.6197", "l0 l1 0.2114", "r0 r1 0.3107"]
  expect grouping.ungrouped == ["b"] and grouping.lacking_evidence == []
}

test "a group's least similar pair may lie within either of the two that were joined" {
  lines = five_each([
    "l0 a r0", "l0 b r0", "l0 e r1", "l0 f r1", "l0 g r1", "l0 h r0", "l0 i r1", "l1 a r1",
    "l1 c r0", "l1 d r0", "l1 e r0", "l1 f r1", "l1 i r0", "l1 j r1",
  ])
  expect summary(thesaurus_of(lines, window: 1).groups(GroupSettings { min_shared_contexts: 1 }))
    == ["a e f i g j 0.5000", "b c d h 0.5000"]
}

test "the contexts have to be shared by all the members at once" {
  book = thesaurus_of(five_each(["a x b", "a y b", "c y d", "c z d", "e x f", "e z f"]), window: 1)
  expect summary(book.groups()) == ["x y 0.5000"]
}

// Y is as similar to x as to z, and those two are much less alike.
fn chain() -> Thesaurus {
  thesaurus_of(five_each(["a x b", "a y b", "a z b", "c x d", "e z f"]), window: 1)
}

test "every two members have to be similar enough" {
  expect chain().groups().groups == []
  expect summary(chain().groups(at_least(0.4))) == ["x y 0.4112"]
  expect summary(chain().groups(at_least(each(0.15, 0.0)))) == ["x z y 0.1691"]
}

test "falling short of the least similarity by 1e-9 counts as reaching it, and by more doesn't" {
  book = chain()
  closest = book.compare("x", "y").similarity
  expect summary(book.groups(at_least(closest + 1e-9))) == ["x y 0.4112"]
  expect summary(book.groups(at_least(closest + 1.001e-9))) == []

  furthest = book.compare("x", "z").similarity
  expect summary(book.groups(at_least(furthest + 1e-9))) == ["x z y 0.1691"]
  expect summary(book.groups(at_least(furthest + 1.001e-9))) == ["x y 0.4112"]
}

test "companions in either direction only share a group if that's allowed" {
  spice = each("pepper", "sumac")
  book = thesaurus_of(
    five_each(["add salt now", "add {spice} now", "salt"]) + ["salt {spice}", "salt {spice}"],
    window: 1,
  )
  expect book.compare("salt", spice).is_also_companion
  expect not book.compare(spice, "salt").is_also_companion
  expect book.groups().groups == []
  expect summary(book.groups(GroupSettings { allow_companions: true })) == ["salt {spice} 0.9277"]
}

test "settings out of range are refused" {
  expect Similarity.of(each(-1e-12, 1.0 + 1e-12, F64.infinity(), 0.0 / 0.0)) is none
  expect Similarity.of(each(0.0, 1.0)) is not none
  expect Threshold.of(each(0, -1)) is none
}

test "a group cites its shared contexts, with each member's evidence" {
  expect thesaurus_of(catalog(), window: 1).groups().groups.map(group => citations(group)) == [
    ["ripe (1 before): 5 5", "bunch (1 after): 5 5"],
    ["m8 (1 after): 6 5 5", "steel (1 before): 6 5 5"],
  ]
}

test "only the places that hold a neighbor count" {
  lines: List<Text> = List.filled(998, "menu logout")
    + List.filled(2, "menu logout cart")
    + List.filled(1000, "menu browse cart")
  grouping = thesaurus_of(lines, window: 1).groups()
  expect summary(grouping) == ["browse logout 1.0000"]
  expect citations(grouping.groups[0]) == ["cart (1 after): 1000 2", "menu (1 before): 1000 1000"]
}

test "a merged batch can change a group's members and their order" {
  var counts = copy thesaurus_of(catalog(), window: 1).counts
  batch = List.filled(4, "steel nail m8") + List.filled(2, "steel stud m8")
  counts.merge(counted(split(batch), 1))
  grouping = Thesaurus(counts).groups()
  expect grouping.groups[1].members == ["stud", "screw", "bolt", "nail"]
  expect citations(grouping.groups[1]).has("m8 (1 after): 7 6 5 4")
  expect grouping.lacking_evidence == []
}

test "a context is ranked by its weakest member, and not by its headword or its strongest" {
  lines: List<Text> = List.filled(9, "x uneven")
    + List.filled(2, "y uneven")
    + List.filled(6, "even")
    + five_each(["x even", "y even", "y alone"])
  grouping = thesaurus_of(lines + List.filled(100, "filler"), window: 1).groups(at_least(0.4))
  group = try grouping.groups.first_where(each => each.headword() == "x")
  expect citations(group) == ["even (1 after): 5 5", "uneven (1 after): 9 2"]
}

test "the limit is 5 by default, and only cuts the contexts, whose ties are in the usual order" {
  lines = five_each(["x z tea t r", "w y tea s q", "x z chai t r", "w y chai s q"])
  book = thesaurus_of(lines, window: 2)
  whole = book.groups(max_contexts: everything)
  expect whole.groups[0].members == ["chai", "tea"]
  expect whole.groups[0].contexts.map(cited => cited.context.neighbor).join("") == "yzwxstqr"
  expect book.groups().groups[0].contexts.size == 5

  most = each(0, 1, 7, 8, 9)
  expect book.groups(max_contexts: most).groups
    == whole.groups.map(group => Group { ..group, contexts: group.contexts.first_items(most) })
}

test "with a limit of 0, the catalog has the same groups and cites nothing" {
  book = thesaurus_of(catalog(), window: 1)
  bare = book.groups(max_contexts: 0)
  expect bare.groups == book.groups().groups.map(group => Group { ..group, contexts: [] })
  expect bare.ungrouped == book.groups().ungrouped and bare.lacking_evidence == ["nail"]
}

test "looking a token up gives its group, or none, or fails for lack of evidence" {
  grouping = thesaurus_of(catalog(), window: 1).groups()
  expect grouping.group_of("stud")?.headword() == "screw"
  expect grouping.group_of("banana") == grouping.groups[0]
  expect grouping.group_of("washer") is none
  expect grouping.group_of("nail") fails LacksEvidence { token: "nail", occurrences: 1, needed: 5 }
  expect grouping.group_of("anvil") fails LacksEvidence {
    token: "anvil",
    occurrences: 0,
    needed: 5,
  }
}

test "a token still finds its group after any number of better pairs were refused" {
  refused = each(0, 15, 16, 17, 79, 80, 81, 335, 336, 337, 700)
  rivals = List.filled_by(refused, number => "rival{number}")

  // The rivals are all more like axle than zed is, but they have axle as a companion.
  var lines = five_each(["in axle out", "in zed out"]) + ["zed rare", "zed rare"]
  for rival in rivals {
    lines.append(five_each(["in {rival} out"]) + List.filled(2, "{rival} axle"))
  }

  // These keep "in" above chance for axle, however many rivals come before it too.
  lines.grow_by(10 * refused, "in axle out")
  book = thesaurus_of(lines + List.filled(100, "filler"), window: 1)
  settings = GroupSettings { min_similarity: 0.0, keep_apart: [rivals + ["zed"]] }
  if refused > 0 {
    expect book.compare("axle", "rival0").similarity > book.compare("axle", "zed").similarity
  }

  expect book.groups(settings).group_of("axle")?.members.sorted() == ["axle", "zed"]
}

test "a token still finds its partner after any number of better ones were taken" {
  lefts = List.filled_by(160, grade => "left{grade}")
  rights = List.filled_by(lefts.size, grade => "right{grade}")

  // A higher grade makes a token less like all the others, so they all want the same partners.
  var counts = Counts(1)
  for side in [lefts, rights] {
    for grade, token in side {
      for _ in 0..5 { counts.add(["in", token, "out"]) }
      for at in 0..2 * grade { counts.add([token, "only_{token}.{at / 2}"]) }
    }
  }

  counts.add(List.filled(100_000, "filler"))
  settings = GroupSettings {
    min_similarity: 0.0,
    min_shared_contexts: 1,
    keep_apart: [lefts, rights],
  }

  grouping = Thesaurus(counts).groups(settings)
  for grade, left in lefts {
    expect grouping.group_of(left)?.members == [left, rights[grade]]
  }
}

test "one unlike pair keeps two large groups apart, but doesn't keep a third token out" {
  var lines: List<Text> = ["in stray out", "stray far"]
  for side in ["left", "right"] {
    lines.push("{side}0 only_{side}")
    for number in 0..30 {
      token = "{side}{number}"
      lines.append(["in {token} out", "{side} {token} {side}", "very_{side} {token}"])
    }
  }

  book = thesaurus_of(five_each(lines) + List.filled(1000, "filler"), window: 1)
  furthest = book.compare("left0", "right0").similarity
  expect book.groups(at_least(furthest)).group_of("stray")?.members.size == 61

  grouping = book.groups(at_least(furthest + 1e-6))
  expect grouping.group_of("left0")?.members.size == 31
  expect grouping.group_of("right0")?.members.size == 30
}
