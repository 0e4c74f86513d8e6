// Compares whole groupings with the model's.
import random
import thesaurus { Group, GroupSettings, LacksEvidence, Similarity }
import ./model { Profiles, Similarities }
import ./samples {
  Corpus, Letter, Sample, Sequences, SmallThreshold, everything, is_close, spelled,
}

type Tenths = Int where 0 <= it <= 10

data Choices { tenths: Tenths, min_shared_contexts: SmallThreshold, allow_companions: Bool }

fn Choices.settings(self, keep_apart: Sequences) -> GroupSettings {
  GroupSettings {
    min_similarity: Similarity(F64(@tenths) / 10.0),
    min_shared_contexts: @min_shared_contexts,
    allow_companions: @allow_companions,
    keep_apart,
  }
}

test "groups match the model" (sample: Sample, choices: Choices, apart: List<List<Letter>>) {
  _ = check_groups(sample.corpus(), choices.settings(spelled(apart)))
}

test "groups match the model when dozens of tokens compete for them" {
  set_time_limit(120s)
  var rng = random.new(5), sizes = List<Int>()
  for _ in 0..200 {
    choices = Choices {
      tenths: rng.below(11),
      min_shared_contexts: 1 + rng.below(3),
      allow_companions: rng.below(2) == 0,
    }

    apart =
      List.filled_by(rng.below(4), _ => List.filled_by(rng.below(70), _ => any_part(edit rng)))
    sizes.append(check_groups(crowded_corpus(edit rng), choices.settings(apart)))
  }

  expect sizes.count(size => size == 2) > 100 and sizes.count(size => size > 20) > 5
}

fn any_part(edit rng: random.Rng) -> Text { "part{rng.below(60)}" }

// The parts draw on so few contexts that many are alike, or exactly tied. Some are companions.
fn crowded_corpus(edit rng: random.Rng) -> Corpus {
  kinds = 1 + rng.below(4)
  var sequences = List<List<Text>>()
  for _ in 0..100 + rng.below(200) {
    sequences.push(["maker{rng.below(kinds)}", any_part(edit rng), "unit{rng.below(kinds)}"])
  }

  for _ in 0..rng.below(30) { sequences.push([any_part(edit rng), any_part(edit rng)]) }
  Corpus { sequences, window: 1, min_occurrences: 2, min_times_in_context: 1 + rng.below(2) }
}

test "groups match the model when most tokens have more pairs than a page holds" {
  set_time_limit(120s)
  var rng = random.new(each(0..6))
  corpus = aliased_corpus(edit rng)
  book = corpus.thesaurus()
  names = model.evidenced_tokens(corpus).filter(token => token.starts_with("name"))
  list_size = [2, 3, 60][rng.below(3)]
  settings = GroupSettings {
    min_similarity: Similarity(book.compare(names[0], names[rng.below(names.size)]).similarity),
    keep_apart: List.filled_by(
      rng.below(40_000 / list_size.pow(2)),
      _ => List.filled_by(list_size, _ => names[rng.below(names.size)]),
    ),
  }

  _ = check_groups(corpus, settings)
  _ = check_groups(corpus, GroupSettings { ..settings, keep_apart: [] })
}

// Every part keeps the same shop, and has up to three names. Some of those are more unusual.
fn aliased_corpus(edit rng: random.Rng) -> Corpus {
  var sequences = List<List<Text>>()
  for part in 0..75 {
    for alias in 0..1 + rng.below(3) {
      name = "name{alias}.{part}"
      for _ in 0..5 { sequences.push(["shop", name, "shelf"]) }
      sequences.push(["code{part}", name])
      if rng.below(3) == 0 { sequences.push([name, "old{part}"]) }
    }
  }

  Corpus { sequences, window: 1, min_occurrences: 5, min_times_in_context: 1 }
}

// Returns the groups' sizes.
fn check_groups(corpus: Corpus, settings: GroupSettings) -> List<Int> {
  book = corpus.thesaurus()
  tokens = model.evidenced_tokens(corpus)
  var profiles = Profiles(), similarities = Similarities()
  for token in tokens {
    profiles[token] = model.profile(corpus, token)
    similarities[token] =
      Map.of(tokens, other => ("{other}", book.compare(token, other).similarity))
  }

  parts = model.divide(profiles, similarities, settings)
    .map(part => part.sorted_by(token => (-model.occurrences(corpus.sequences, token), token[..])))
    .sorted()

  grouping = book.groups(settings, everything)
  expect grouping.groups.map(group => group.members) == parts.filter(part => part.size > 1)
  for group in grouping.groups {
    check_evidence(group, corpus, profiles, similarities)
    for member in group.members { expect grouping.group_of(member) == group }
  }

  expect grouping.ungrouped == parts.filter(part => part.size == 1).map(part => part[0])
  for token in grouping.ungrouped { expect grouping.group_of(token) is none }

  supplied = Set.of(corpus.sequences.flat_map(sequence => sequence)).keys().sorted()
  expect grouping.lacking_evidence == supplied.filter(token => not tokens.has(token))
  for token in grouping.lacking_evidence + ["unknown"] {
    occurrences = model.occurrences(corpus.sequences, token)
    expect grouping.group_of(token) fails LacksEvidence(lack)
      and lack == LacksEvidence { token, occurrences, needed: corpus.min_occurrences }
  }

  // Other batches, in another order, give the same answer to the last bit.
  expect corpus.batched_thesaurus().groups(settings, everything) == grouping

  grouping.groups.map(group => group.members.size)
}

fn check_evidence(group: Group, corpus: Corpus, profiles: Profiles, similarities: Similarities) {
  var least = 1.0
  for at, first in group.members {
    for second in group.members[..at] { least = min(least, similarities[first][second]) }
  }

  expect group.similarity == least

  common = model.common_contexts(group.members, profiles)
  expect group.shared_count == common.size and group.contexts.size == common.size
  expect Set.of(group.contexts.map(cited => cited.context)) == Set.of(common.keys())
  for cited in group.contexts {
    expect cited.evidence.size == group.members.size
    for at, member in group.members {
      expect cited.evidence[at].times == model.times_in(corpus.sequences, member, cited.context)
      expect is_close(cited.evidence[at].strength, profiles[member][cited.context])
    }
  }

  expect group.contexts == group.contexts.sorted_by(cited => {
    weakest = cited.evidence.sorted_by(each => each.strength)[0].strength
    (-weakest, Int(cited.context.side), cited.context.distance, cited.context.neighbor[..])
  })
}
