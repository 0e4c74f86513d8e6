import thesaurus { Counts }
import ./model
import ./samples { Letter, SmallWindow, after, before, counted, letter_contexts, spelled, split }

test "neighbors are counted by side and distance, up to the window" {
  counts = counted(split(["very hot black tea", "black tea"]), 2)
  expect counts.times_in("tea", before("black")) == 2
  expect counts.times_in("black", after("tea")) == 2
  expect counts.times_in("tea", after("black")) == 0
  expect counts.times_in("tea", before("hot", 2)) == 1
  expect counts.times_in("tea", before("hot")) == 0
  expect counts.times_in("tea", before("very", 3)) == 0
  expect counts.tokens() == ["black", "hot", "tea", "very"]
  expect counts.total_occurrences() == 6
}

test "the end of one sequence isn't next to the start of another" {
  counts = counted(split(["login logout", "", "boot halt"]), 5)
  expect counts.times_followed(each("login", "logout"), each("boot", "halt"), each(1..6)) == 0
}

test "a window may be far wider than any sequence" {
  counts = counted(split(["a b c"]), Int.max_value())
  expect counts.times_followed("a", "c", 2) == 1
  expect counts.times_followed("a", "c", Int.max_value()) == 0
}

test "any text is a token, exactly as it's given" {
  var counts = Counts(1)
  counts.add(["", "New York", "new york", "茶", ""])
  expect counts.tokens() == ["", "New York", "new york", "茶"]
  expect counts.occurrences("") == 2 and counts.times_followed("茶", "", 1) == 1
}

test "counts match a scan of the sequences" (letters: List<List<Letter>>, window: SmallWindow) {
  sequences = spelled(letters)
  counts = counted(sequences, window)
  expect counts.total_occurrences() == sequences.sum(sequence => sequence.size)
  for letter in Letter.all {
    expect counts.occurrences(letter.name) == model.occurrences(sequences, letter.name)
    for context in letter_contexts(window + 1) {
      times = model.times_in(sequences, letter.name, context)
      expect counts.times_in(letter.name, context)
        == if context.distance <= window { times } else { 0 }
    }
  }
}
