// What an odd one out cites has to be a real difference between it and the others. These tests
// don't depend on how the contexts are weighed.
import thesaurus { EmptyProfiles }
import ./model
import ./samples { Corpus, Letter, Sample, everything, split }

test "the odd one differs from the others in each context that's cited" (sample: Sample) {
  corpus = sample.corpus()
  tokens = model.evidenced_tokens(corpus)
  if tokens.size >= 3 { check_reasons(corpus, tokens) }
}

test "what all the tokens have alike is never the reason" (
  shared: List<Letter>,
  extra: List<Letter>,
) {
  tokens: List<Text> = ["first", "second", "third"]
  var sequences = split(tokens)
  for letter in shared {
    for token in tokens { sequences.push([letter.name, token]) }
  }

  // One token alone has the extra contexts, or one alone lacks them.
  for token in tokens[..each(1, 2)] {
    for letter in extra { sequences.push([token, letter.name]) }
  }

  corpus = Corpus { sequences, window: 1, min_occurrences: 1, min_times_in_context: 1 }
  check_reasons(corpus, tokens)
}

fn check_reasons(corpus: Corpus, tokens: [Text]) {
  rest = tokens.filter(token => model.has_association(corpus, token))
  if rest.size < tokens.size {
    expect corpus.thesaurus().odd_one_out(tokens) fails EmptyProfiles { .. }
    if rest.size >= 3 { check_reasons(corpus, rest) }
    return
  }

  :odd(outlier) = corpus.thesaurus().odd_one_out(tokens, everything) else return
  profile = model.profile(corpus, outlier.token)
  others = tokens.filter(token => token != outlier.token).map(token => model.profile(corpus, token))
  expect not outlier.contexts.is_empty()
  for cited in outlier.contexts {
    strength = profile.get(cited.context) else 0.0
    theirs = others.map(other => other.get(cited.context) else 0.0)
    match cited.outlier_has {
      :less => expect theirs.any(other => other > strength)
      :more => expect theirs.any(other => other < strength)
    }
  }
}
