// Companions are tokens that are seen near each other, whether or not they keep the same company.
part of thesaurus

pub data Companion {
  token: Text,
  // How hard it is to put their meetings down to chance. It grows with how often they meet, and
  // with how far that is above chance. No score is a fixed cutoff, since those that luck alone
  // gives grow with the window. Random tokens reached about 30 with a window of 2.
  score: F64,
  // Where the companion stands more often than chance, with what adds most to the score first.
  contexts: List<Association>,
}

// The other tokens that are near this one more often than chance, with the highest score first.
pub fn Thesaurus.companions(
  self,
  token: Str,
  limit: Limit = 10,
  max_contexts: Limit = 5,
) -> List<Companion> fails LacksEvidence {
  claim fails == not @has_evidence(token)
  claim if fails LacksEvidence(lack) { @reports(lack, token) }
  claim if succeeds {
    every each in result {
      each.token != token
        and @has_evidence(each.token)
        and @met_in(token, each.token, each.contexts)
    }
  }

  claim if succeeds {
    every each in result { is_justified(each.contexts.size, max_contexts) }
  }

  // Only the limit can leave a companion out.
  claim if succeeds {
    result.size <= limit and result.all_distinct(each => each.token)
  }

  claim if succeeds and result.size < limit {
    every context: Context {
      if @is_associated(token, context)
          and context.neighbor != token
          and @has_evidence(context.neighbor) {
        any each in result { each.token == context.neighbor }
      }
    }
  }

  var found = List<Companion>()
  groups = @associations(token).group_by(each => each.context.neighbor)
  for neighbor, meetings in groups {
    invariant found.all_distinct(each => each.token)
      and every each in found { not _rest.has(each.token) }
    invariant every done, _ in groups {
      if not _rest.has(done) and done != token and @has_evidence(done) {
        any each in found { each.token == done }
      }
    }

    prove @met_in(token, neighbor, meetings)
    if neighbor != token and @has_evidence(neighbor) {
      found.push(companion(neighbor, meetings, max_contexts))
    }
  }

  found.sort_by(each => (-each.score, each.token[..]))
  found.truncate(limit)
  found
}

fn companion(token: Str, meetings: [Association], max_contexts: Limit) -> Companion {
  claim result.token == token and result.contexts.size == min(meetings.size, max_contexts)
  claim every cited in result.contexts {
    any each in meetings { identical(each, cited) }
  }

  var contexts = meetings.sorted_by(each => -deviance(each.evidence)), score = 0.0
  for each in contexts { score += deviance(each.evidence) }
  contexts.truncate(max_contexts)
  Companion { token, score, contexts }
}

// The Poisson deviance, 2 (O ln(O / E) - (O - E)), of observing O where chance expects E. Strength
// alone would favor two rare tokens that met twice, and times alone a token that's everywhere.
fn deviance(evidence: Evidence) -> F64 {
  log_ratio = evidence.strength * 2.0.ln()
  2.0 * F64(evidence.times) * (log_ratio + (-log_ratio).expm1())
}

// In every context that's cited, the two tokens were observed together more often than chance.
pub spec fn Thesaurus.met_in(self, token: Str, neighbor: Str, contexts: [Association]) -> Bool {
  every cited in contexts {
    cited.context.neighbor == neighbor and @observed(token, cited.context, cited.evidence)
  }
}
