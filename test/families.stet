// Draws catalogs in which every part keeps the same shops, so that each is a candidate for every
// other's group. Grouping any of them should take no longer than asking for the substitutes. Each
// gets several tries, but a very busy machine can still fail them all.
import random
import thesaurus { Counts, GroupSettings, Similarity, Thesaurus }
import ./support/catalogs { add_to_every_shop }
import ./support/timing { is_quick }

const names = 3000
const shops = 20

// Which pairs of different parts' names are too unlike for a group. A part's last name is its most
// unusual.
type Unlike = no_names | last_names | any_with_a_last_name

fn name(part: Int, alias: Int) -> Text { "name{alias}.{part}" }

// The parts are more or less typical, by which of the grades each draws.
fn catalog(aliases: Int, grades: Int, edit rng: random.Rng) -> Thesaurus {
  var counts = Counts(1)
  for part in 0..names / aliases {
    grade = rng.below(grades)
    for alias in 0..aliases {
      token = name(part, alias)
      add_to_every_shop(edit counts, token, shops)
      for _ in 0..2 + grade { counts.add(["code{part}", token]) }
    }

    for _ in 0..2 { counts.add([name(part, aliases - 1), "old{part}"]) }
  }

  Thesaurus(counts)
}

fn least_similarity(book: Thesaurus, aliases: Int, unlike: Unlike) -> Similarity {
  alias = match unlike {
    :no_names => return 0.0
    :last_names => aliases - 1
    :any_with_a_last_name => 0
  }

  Similarity(book.compare(name(0, alias), name(1, aliases - 1)).similarity + 1e-6)
}

// Each list has two names, and perhaps a token that isn't one.
fn short_lists(count: Size, edit rng: random.Rng) -> List<List<Text>> {
  List.filled_by(count, _ => {
    var list: List<Text> = [
      name(2 * rng.below(names / 2), 0),
      name(2 * rng.below(names / 2) + 1, 0),
    ]
    if rng.below(2) == 0 { list.push("code{rng.below(names)}") }
    list
  })
}

fn main() -> u8 {
  var rng = random.new(1), slow = List<Text>()
  for unlike in Unlike.all {
    for aliases in [2, 3 + rng.below(6), 9 + rng.below(40)] {
      book = catalog(aliases, 1, edit rng)
      settings = GroupSettings { min_similarity: least_similarity(book, aliases, unlike) }
      if not is_quick(book, settings) { slow.push("{aliases} names each, and {unlike} unlike") }
    }
  }

  for grades in [2 + rng.below(20), 20 + rng.below(200)] {
    book = catalog(1, grades, edit rng)
    for lists in [0, rng.below(10_000), rng.below(200_000)] {
      settings = GroupSettings { min_similarity: 0.0, keep_apart: short_lists(lists, edit rng) }
      if not is_quick(book, settings) { slow.push("{grades} grades and {lists} lists") }
    }
  }

  for shape in slow { Console.print("grouping was too slow with {shape}") }
  if slow.is_empty() { 0 } else { 1 }
}
