// Tokens that have evidence, but no associations.
import thesaurus { Options, Thesaurus }
import ./samples { counted, hardware, split }

fn catalog(options: Options = Options {}) -> Thesaurus {
  Thesaurus(counted(split(hardware()), 1), options)
}

test "a token with an empty profile isn't called odd" {
  expect catalog().odd_one_out(["bolt", "screw", "rivet", "banana"]) fails _
}
