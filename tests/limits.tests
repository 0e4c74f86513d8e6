// Limits cut an answer's lists, and change nothing else.
import thesaurus { Companion, Outlier, Substitute, Thesaurus }
import ./samples { everything, five_each, thesaurus_of }

// A pump's 12 companions are the steps. Its 12 substitutes are the other pumps and the last step,
// after which the steps start again. Each of those has at least 6 contexts.
fn pumps() -> Thesaurus {
  steps = List.filled_by(12, number => " step{number}").join("").repeat(6)
  lines = List.filled_by(12, number => "pump{number}{steps}")
  thesaurus_of(five_each(lines + ["valve leaks"]), window: 72)
}

test "by default, there are 10 substitutes with 5 contexts each" {
  book = pumps()
  expect book.substitutes("pump0").map(each => each.contexts.size) == List.filled(10, 5)
  expect book.compare("pump0", "pump1").contexts.size == 5
}

test "by default, there are 10 companions with 5 contexts each" {
  expect pumps().companions("pump0").map(each => each.contexts.size) == List.filled(10, 5)
}

test "by default, the odd one out has 5 contexts" {
  expect pumps().odd_one_out(["pump0", "pump1", "valve"]) is :odd(odd) and odd.contexts.size == 5
}

test "any limits give the start of the whole answer" {
  book = pumps()
  list = ["pump0", "pump1", "valve"]
  substitutes = book.substitutes("pump0", everything, everything)
  companions = book.companions("pump0", everything, everything)
  :odd(odd) = book.odd_one_out(list, everything) else panic("expected no tie")
  expect substitutes.map(each => each.contexts.size) == List.filled(11, 72) + [60]
  expect companions.map(each => each.contexts.size) == List.filled(12, 6)
  expect odd.contexts.size == 72

  for most in [0, 1, 6, 7, 71, 72, 73] {
    cut_substitutes =
      substitutes.map(each => Substitute { ..each, contexts: each.contexts.first_items(most) })
    cut_companions =
      companions.map(each => Companion { ..each, contexts: each.contexts.first_items(most) })
    for limit in [0, 1, 11, 12, 13] {
      expect book.substitutes("pump0", limit, most) == cut_substitutes.first_items(limit)
      expect book.companions("pump0", limit, most) == cut_companions.first_items(limit)
    }

    expect book.compare("pump0", "pump1", most) == cut_substitutes[0]
    expect book.odd_one_out(list, most)
      == :odd(Outlier { ..odd, contexts: odd.contexts.first_items(most) })
  }
}
