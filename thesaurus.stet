// Builds a thesaurus from token sequences, by comparing the contexts in which tokens appear.
//
// Add sequences to a Counts, make a Thesaurus of it, and ask that about your tokens.

pub module

part substitutes, companions, odd_one_out, groups

import ./clusters { Cluster, Clusters, Rules }
import ./counting { ContextKey, TokenId }
import ./pairs
import ./profiles { Profile }
import ./sums { Sums }
import ./vectors { Vectors }

pub type Counts = counting.Counts
pub type Context = counting.Context
pub type Distance = counting.Distance
pub type Side = counting.Side
pub type DifferentWindows = counting.DifferentWindows
pub type Evidence = profiles.Evidence
pub type Options = profiles.Options
pub type Threshold = profiles.Threshold

// The most items that a list in an answer may have. Pass Int.max_value() to get them all.
pub type Limit = Int where it >= 0

// It never changes. To take in more sequences, add them to a copy of its counts, and make another.
pub type Thesaurus {
  pub readonly counts: Counts,
  pub readonly options: Options,
  // Each token's profile, by its id.
  profiles: List<Profile>,
  // The tokens that have each context in their profile, so that a search can pass over the rest.
  holders: Map<ContextKey, List<Holder>>,
}
  claim @profiles.size == @counts.vocabulary.size
  claim every id, profile in @profiles { profile.was_observed(TokenId(id), @counts, @options) }
  claim every id, profile in @profiles { profile.is_complete(TokenId(id), @counts, @options) }
  claim are_holders(@holders, @profiles) and has_all_holders(@holders, @profiles)

// The token was seen too rarely, or never, so nothing is said about it.
pub data LacksEvidence { token: Text, occurrences: Int, needed: Int }

pub LacksEvidence is Shown {
  fn text(self) -> Text {
    "\"{@token}\" lacks evidence: it has {@occurrences.with_noun("occurrence", "occurrences")}, and needs {@needed}"
  }
}

// A context that a token has more often than chance.
pub data Association { context: Context, evidence: Evidence }

pub fn Thesaurus.new(take counts: Counts, options: Options = Options {}) -> Thesaurus {
  claim identical(result.counts, old counts) and result.options == options

  built = profiles.build(counts, options)
  Thesaurus { counts, options, holders: index_holders(built), profiles: built }
}

// Whether the token was seen often enough to be asked about.
pub fn Thesaurus.has_evidence(self, token: Str) -> Bool {
  claim result == (@counts.occurrences(token) >= @options.min_occurrences)

  // Whatever the options, nothing is said about a token that was never supplied.
  claim if result { @counts.occurrences(token) >= 1 }

  @counts.occurrences(token) >= @options.min_occurrences
}

// The token's whole profile, with the strongest association first.
pub fn Thesaurus.associations(self, token: Str) -> List<Association> fails LacksEvidence {
  claim fails == not @has_evidence(token)
  claim if fails LacksEvidence(lack) { @reports(lack, token) }
  claim if succeeds {
    result.all_distinct(each => each.context)
      and every each in result { @observed(token, each.context, each.evidence) }
  }

  claim if succeeds {
    every context: Context {
      if @is_associated(token, context) {
        any each in result { each.context == context }
      }
    }
  }

  id = @evidenced_id(token)
  var found = @profiles[id].contexts.map((key, evidence) => Association {
    context: @counts.context(key),
    evidence,
  })

  prove every context: Context {
    if @is_associated(token, context) {
      any each in found { each.context == context }
    }
  } by {
    profile_has_association(self, id, context)
  }

  found.sort_by(each => -each.evidence.strength)
  found
}

fn Thesaurus.evidenced_id(self, token: Str) -> TokenId {
  claim fails == not @has_evidence(token)
  claim if fails LacksEvidence(lack) { @reports(lack, token) }
  claim if succeeds { @counts.id_of(token) == result }

  if @has_evidence(token) and @counts.id_of(token) is some(id) { return id }
  fail LacksEvidence {
    token,
    occurrences: @counts.occurrences(token),
    needed: @options.min_occurrences,
  }
}

fn Thesaurus.spellings(self, ids: [TokenId]) -> List<Text> { ids.map(id => @counts.token(id)) }

// The failure names this token, with its true count and the threshold that it falls short of.
pub spec fn Thesaurus.reports(self, lack: LacksEvidence, token: Str) -> Bool {
  lack.token == token
    and lack.occurrences == @counts.occurrences(token)
    and lack.needed == @options.min_occurrences
    and lack.occurrences < lack.needed
}

// The token had this context as often as the options ask, and more often than chance.
pub spec fn Thesaurus.is_associated(self, token: Str, context: Context) -> Bool {
  @counts.times_in(token, context) >= @options.min_times_in_context
    and @counts.beats_chance(token, context)
}

pub spec fn Thesaurus.has_association(self, token: Str) -> Bool {
  any context: Context { @is_associated(token, context) }
}

// The token was counted in this context exactly as often as the evidence says, and that's often
// enough for an answer to rest on.
pub spec fn Thesaurus.observed(self, token: Str, context: Context, evidence: Evidence) -> Bool {
  evidence.times >= 1
    and @counts.times_in(token, context) == evidence.times
    and @is_associated(token, context)
}

// An answer cites at least one context unless none were asked for, and never too many.
pub spec fn is_justified(cited: Int, max_contexts: Limit) -> Bool {
  min(1, max_contexts) <= cited <= max_contexts
}

proof fn profile_has_association(book: Thesaurus, id: TokenId, context: Context) {
  require id < book.profiles.size
  require book.has_evidence(book.counts.token(id)),
    book.is_associated(book.counts.token(id), context)
  claim book.counts.id_of(context.neighbor) is some(neighbor)
    and book.profiles[id].contexts.has(ContextKey {
      side: context.side,
      neighbor,
      distance: context.distance,
    })
}

proof fn empty_profile_has_no_association(book: Thesaurus, id: TokenId) {
  require id < book.profiles.size
  require book.has_evidence(book.counts.token(id))
  claim book.profiles[id].contexts.is_empty() == not book.has_association(book.counts.token(id))

  token = book.counts.token(id)
  contexts = book.profiles[id].contexts
  if not contexts.is_empty() {
    prove book.is_associated(token, book.counts.context(contexts.key_at(0)))
  }

  prove every context: Context {
    if book.is_associated(token, context) { not contexts.is_empty() }
  } by {
    profile_has_association(book, id, context)
  }
}
