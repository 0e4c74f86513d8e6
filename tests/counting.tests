import thesaurus { Counts, DifferentWindows }
import ./model
import ./samples { Letter, SmallWindow, after, before, counted, letter_contexts, spelled, split }

test "neighbors are counted by side and distance, up to the window" {
  counts = counted(split(["very hot black tea", "black tea"]), 2)
  expect counts.times_in("tea", before("black")) == 2
  expect counts.times_in("black", after("tea")) == 2
  expect counts.times_in("tea", after("black")) == 0
  expect counts.times_in("tea", before("hot", 2)) == 1
  expect counts.times_in("tea", before("hot")) == 0
  expect counts.times_in("tea", before("very", 3)) == 0
  expect counts.tokens() == ["black", "hot", "tea", "very"]
  expect counts.total_occurrences() == 6
}

test "the end of one sequence isn't next to the start of another" {
  counts = counted(split(["login logout", "", "boot halt"]), 5)
  expect counts.times_followed(each("login", "logout"), each("boot", "halt"), each(1..6)) == 0
}

test "a window may be far wider than any sequence" {
  counts = counted(split(["a b c"]), Int.max_value())
  expect counts.times_followed("a", "c", 2) == 1
  expect counts.times_followed("a", "c", Int.max_value()) == 0
}

test "any text is a token, exactly as it's given" {
  var counts = Counts(1)
  counts.add(["", "New York", "new york", "茶", ""])
  expect counts.tokens() == ["", "New York", "new york", "茶"]
  expect counts.occurrences("") == 2 and counts.times_followed("茶", "", 1) == 1
}

test "counts match a scan of the sequences" (letters: List<List<Letter>>, window: SmallWindow) {
  sequences = spelled(letters)
  counts = counted(sequences, window)
  expect counts.total_occurrences() == sequences.sum(sequence => sequence.size)
  for letter in Letter.all {
    expect counts.occurrences(letter.name) == model.occurrences(sequences, letter.name)
    for context in letter_contexts(window + 1) {
      times = model.times_in(sequences, letter.name, context)
      expect counts.times_in(letter.name, context)
        == if context.distance <= window { times } else { 0 }
    }
  }
}

type BatchNumber = Int where 0 <= it < 3

test "batches give the same totals" (
  dealt: List<(BatchNumber, List<Letter>)>,
  window: SmallWindow,
) {
  whole = counted(spelled(dealt.map(((_, letters)) => letters)), window)
  var merged = Counts(window)
  for number in 0..3 {
    batch = dealt.filter(((each, _)) => each == number).map(((_, letters)) => letters)
    merged.merge(counted(spelled(batch), window))
  }

  expect merged.has_same_totals(whole) and whole.has_same_totals(merged)
  expect merged.tokens() == whole.tokens()
}

test "merging counts with themselves doubles them" {
  var counts = counted(split(["a b a"]), 2)
  counts.merge(counts)
  expect counts.has_same_totals(counted(split(["a b a", "a b a"]), 2))
}

test "a batch with another window is refused, and changes nothing" {
  var counts = counted(split(["a b"]), 2)
  expect counts.merge(counted(split(["b c"]), 3)) fails DifferentWindows {
    window: 2,
    batch_window: 3,
  }

  expect counts.has_same_totals(counted(split(["a b"]), 2))
  refusal = DifferentWindows { window: 2, batch_window: 3 }
  expect "{refusal}" == "can't merge a batch whose window is 3 into counts whose window is 2"
}

test "totals differ if a window, a token or a pair does" {
  counts = counted(split(["a b"]), 1)
  expect not counts.has_same_totals(counted(split(["a b"]), 2))
  other = counted(split(each("b a", "a\nb", "a b\nc", "a b\na").lines()), 1)
  expect not counts.has_same_totals(other) and not other.has_same_totals(counts)
}

test "totals differ if only the number of times for one pair does" {
  twice = counted(split(["a b", "a b"]), 1)
  once = counted(split(["a b", "a", "b"]), 1)
  expect not twice.has_same_totals(once) and not once.has_same_totals(twice)
}
