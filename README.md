# thesaurus

A Stet package that builds a thesaurus from your own token sequences, such as a catalog's titles or a log's sessions. It finds likely substitutes (tokens that keep the same company), habitual companions (that company) and the odd one out in a list, each with the contexts that justify it. It can also divide the whole vocabulary into groups of substitutes, for a synonym list. It uses no ports.

## Start

Add it to your program with `stet add PATH/TO/THIS/FOLDER words/thesaurus`.

```stet
import words/thesaurus { Counts, GroupSettings, Options, Thesaurus }

const sessions = """
  login browse cart pay_card receipt
  login search cart pay_wallet receipt
  login search cart pay_card receipt
  login browse cart pay_wallet receipt
  login help refund
  """

fn main() {
  var counts = Counts(window: 1)
  for session in sessions.lines() { counts.add(session.words().list()) }

  // This log is tiny, so it needs less than the default of 5 occurrences.
  book = Thesaurus(counts, Options { min_occurrences: 2 })

  for each in book.substitutes("pay_card") {
    Console.print("substitute: {each.token}, as both have {each.contexts[0].context}")
  }

  for each in book.companions("pay_card") {
    meeting = each.contexts[0]
    Console.print("companion: {meeting.context}, seen {meeting.evidence.times} times")
  }

  match book.odd_one_out(["pay_card", "search", "pay_wallet"]) {
    :odd(odd) => {
      reason = odd.contexts[0]
      Console.print("odd: {odd.token}, as it has {reason.outlier_has} of {reason.context}")
    }
    :tie(tokens) => Console.print("equally odd: {tokens.join(", ")}")
  }

  // Browsing and searching keep the same company too, but aren't the same thing.
  grouping = book.groups(GroupSettings { keep_apart: [["browse", "search"]] })
  for group in grouping.groups {
    Console.print("group: {group.members.join(", ")}, as all have {group.contexts[0].context}")
  }

  for token in ["pay_wallet", "search"] {
    Console.print("index {token} as {grouping.group_of(token)?.headword() else token}")
  }

  _ = book.substitutes("refund") catch lack { Console.print("{lack}") }
}
```
```text
substitute: pay_wallet, as both have cart (1 before)
companion: cart (1 before), seen 2 times
companion: receipt (1 after), seen 2 times
odd: search, as it has less of cart (1 before)
group: pay_card, pay_wallet, as all have cart (1 before)
index pay_wallet as pay_card
index search as search
"refund" lacks evidence: it has 1 occurrence, and needs 2
```

To run that from this folder, use `stet run examples/events.stet`.

## The explorer

The explorer tries the package on a file that has one sequence on each line. examples/titles.txt has 15 titles, such as `steel bolt m8`, `brass screw m10` and `iron hinge left`. From this folder, run:

```sh
stet build examples/explore.stet -o tmp/explore
tmp/explore --window 1 --groups --keep-apart "m8 m10" examples/titles.txt bolt
```
```text
Substitutes for bolt
  screw                  0.98  brass (1 before), m10 (1 after), m8 (1 after)
  hinge                  0.11  steel (1 before)
Companions of bolt
  m8                     5.44  m8 (1 after)
  steel                  2.77  steel (1 before)
  m10                    2.36  m10 (1 after)
Groups
  bolt, screw            0.98  brass (1 before), m10 (1 after), m8 (1 after)
Tokens with no group: 4
Tokens that lack evidence: 5
```

It shows up to five substitutes and five companions for each token that you give, and names any tokens that lack evidence or have no associations. If three different tokens remain, it gives their odd one out, with the contexts that it has more or less of. Try `bolt screw hinge`.

- `--window` is 2 by default.
- `--groups` also prints the [groups](#groups). Their settings are `--min-similarity`, `--min-shared-contexts`, `--allow-companions` and `--keep-apart`, which takes one list each time you use it. Without `--groups`, those are checked but change nothing.
- `--skip-repeats` counts each different sequence once, however many spaces or tabs are between its tokens, and first prints `Repeats skipped: N`.

A line ends at LF, CR or CR LF, and a blank one is an empty sequence. Control characters (U+0000 to U+001F and U+007F to U+009F) are printed in hex, as in `\x1b`, but matching and order go by the real token. A file that isn't UTF-8 gives exit code 1, and a bad option gives 2, with nothing on standard output.

## Calls

| Counting | |
|-|-|
| `Counts(window, skip_repeats = false)` | Empty counts, which look 1 or more places to each side. Both choices are fields that you can read, and never change. |
| `add(sequence)` | Counts one whole sequence. A token is any text, so splitting and letter case are up to you. |
| `merge(batch)` | Adds counts that were made separately, or fails with `DifferentWindows` if their `window` or their `skip_repeats` differs. |
| `repeats_skipped` | How many sequences were skipped. It's always 0 unless you skip repeats. |
| `tokens()`, `occurrences(token)`, `total_occurrences()` | The totals for tokens. |
| `times_in(token, context)`, `times_followed(first, second, distance)` | The totals for neighbors. |
| `has_same_totals(other)` | Compares two counts, ignoring `skip_repeats` and `repeats_skipped`. |

| Asking | |
|-|-|
| `Thesaurus(counts, options)` | Makes a thesaurus, which never changes. To extend one, add to a copy of its `counts` and make another. |
| `substitutes(token, limit = 10, max_contexts = 5)` | The most similar tokens, with the contexts that both have. One that's a companion too has `is_also_companion` set. |
| `compare(first, second, max_contexts = 5)` | The same answer for a pair that you choose, which may share nothing. |
| `companions(token, limit = 10, max_contexts = 5)` | The tokens that are near it more often than chance, with where they stand. |
| `odd_one_out(tokens, max_contexts = 5)` | `:odd`, with the contexts that it has `:less` or `:more` of than the others, or `:tie` if several are equally odd. It fails with `TooFewTokens` unless three are different, and then with `EmptyProfiles` if any has no associations. That failure's `tokens` has all such tokens, so you can drop them and ask again. |
| `associations(token)` | Its whole profile. |
| `has_evidence(token)` | Whether it was seen often enough. If not, the five calls above fail with `LacksEvidence`. |
| `groups(settings, max_contexts = 5)` | All the groups of substitutes, as a `Grouping`. |

`Options` has `min_occurrences` (5 by default), below which a token lacks evidence, and `min_times_in_context` (2), below which a context is dropped. Lower them for little data, and raise them for noisy data.

## Skipping repeats

Use `Counts(window: 2, skip_repeats: true)` when a copy tells you nothing new, as when sellers paste the same title into a catalog. Otherwise five copies give all its tokens evidence, and boilerplate turns up as synonyms. Leave it off when repeats are real evidence, as the sessions in an event log are.

A repeat has exactly the same tokens, by their bytes and in the same order, as any sequence that's already been counted, even an empty one. It adds 1 to `repeats_skipped`, and nothing else. If you count in batches, make the same choice for all of them. A sequence that's in several is then counted once. To do that, a merge goes through the batch's different sequences, which takes about as long as counting them.

**It costs memory,** since every different sequence is kept for as long as the counts or their thesaurus are. That's about 4 bytes for each token and 50 to 60 for each sequence. Repeats cost nothing, and nothing is kept with the choice off. Five million tokens with hardly any repeats took another 45 MB in sequences of ten, and 160 MB in sequences of two. Counting and profiling them took 2 to 5 s.

## Groups

| `GroupSettings` | Default | |
|-|-|-|
| `min_similarity` | 0.5 | Every two members are at least this similar, from 0 to 1. Falling short by 1e-9 or less counts as reaching it. |
| `min_shared_contexts` | 2 | At least this many contexts, 1 or more, are associations of all the members at once. |
| `allow_companions` | false | Unless it's true, no member is a companion of another, in either direction. |
| `keep_apart` | no lists | No two members are in the same one of these lists. Repeated, rare and unknown tokens in them are harmless. |

The two numbers have ranged types, as in `Options`, so one that's out of range doesn't compile, or panics. To check one that comes from outside, use `Similarity.of(x)` or `Threshold.of(n)`, which give none for it.

A group is **sound** if it has two or more members, which all have evidence and meet those settings. Each token starts alone. The pairs are taken from the most similar down, with ties in byte order, and each joins its two tokens' groups if the result is sound.

| `Grouping` | |
|-|-|
| `groups` | The groups, in their headwords' byte order. |
| `ungrouped`, `lacking_evidence` | The tokens that have evidence but no group, and the supplied tokens that lack it, each in byte order. |
| `group_of(token)` | Its group, or none, by one hash lookup. A rare or unknown token fails with `LacksEvidence`. |

A `Group` has its `members`, with the most frequent first, and that one is its `headword()`. Its `similarity` is that of its least similar pair. `shared_count` says how many contexts all the members share, and `contexts` has the best of those, ranked by their weakest member's strength. Each has every member's `evidence`, in the members' order.

**Read the groups before you use them as synonyms.** A group can hold opposites, since "receipt" and "declined" keep the same company, so put such tokens in `keep_apart`. A group can also arise by chance on thin evidence, as when two rare tokens each had the same two neighbors twice. Look at the `times` that it cites, and raise `min_times_in_context` if they're low. See [Limits](#limits).

These are measurements on one machine, and not ceilings. The time grows with the number of pairs that share contexts, and with how many they share. The first three inputs have five million tokens, about 100,000 of them different.

| Input | Window | Grouping | Every token's substitutes |
|-|-|-|-|
| Random tokens, a few of them very common | 2 | 13 to 15 s, or up to 20 s with the loosest settings | About 5 minutes |
| 8,000 parts that each have two names | 1 | 19 to 25 s | 60 to 120 s |
| One family of 15,000 | 1 | 25 to 40 s | 60 to 95 s |
| A family of 2,000 in titles of three tokens | 1 | Under a second | About a second |
| The same, with a million lists of two to keep apart | 1 | About a second | About a second |
| A family of 2,000 in titles of ten tokens | 5 | 6 to 8 s, and 13 s in an earlier version | 10 to 21 s |

Grouping can be the slower of the two. When those 16,000 names were each kept apart from the group that they were most like, it took 115 s, a little more than their substitutes. It never holds all the pairs, only a batch of the best for each token.

## How it scores

- A **context** is a neighbor, a side and a distance. A token's **profile** keeps the contexts that it has more often than if its neighbors were drawn at random from all the other occurrences. Each has a **strength**, log2(observed / expected).
- **Similarity** is the cosine of two profiles, from 0 to 1.
- The **odd one out** has the lowest mean similarity to the rest. It cites the contexts that the others share and it has less strongly. If it's odd mainly for the contexts that it has more strongly, it cites those too.
- A companion's **score** is the Poisson deviance of its contexts, which grows with both frequency and strength.

Scores rank answers, and aren't tests of significance. Ten million purely random tokens gave some rare tokens a similarity above 0.5. So look at the `times` of what's cited before you trust a thin answer.

Those ten million tokens, 100,000 of them different, took 4 s and 700 MB to count and profile with a window of 2. A token's substitutes and companions then took about 6 ms. Everything is in memory, which grows with the number of different pairs in the window.

## Limits

- **Chance makes groups.** Five million random tokens gave 3,643. A `min_times_in_context` of 3 left 1,401, but a `min_shared_contexts` of 3 gave more: 5,032.
- **The default misses synonyms in prose.** There, a `min_similarity` of 0.5 misses most true synonyms, even those that are a word's best substitute.
- **Only places that hold a neighbor count.** So a token that nearly always ends its sequence can match one that never does.
- **Many sequences of one token, such as heartbeats, make the other tokens look alike.** Leave them out.
- **The companion scores that luck gives grow with the window.** Random tokens scored up to 30 with a window of 2, and far more with wide ones, so 30 is no cutoff.
- **Rounding can order similarities that ought to tie.**
- **The explorer doesn't split at commas, or at no-break and other non-ASCII spaces,** in a line or in a list to keep apart. A list with fewer than two known tokens, such as `bolt,screw`, keeps nothing apart.

## What's proved

These hold for every call that returns. They don't say that any score is right, or that an answer is the best one. That's [only tested](#whats-only-tested).
- **Counting.** Adding a sequence that isn't skipped adds exactly its own tokens, its length, and its own pairs within the window. Two tokens that never share a sequence are never neighbors, whether or not you skip repeats.
- **Repeats.** A sequence is skipped exactly when you chose to skip repeats and supplied the very same one before, so two that differ are never confused. Skipping adds 1 to `repeats_skipped`, and changes no total. With the choice off, no sequence is skipped, or kept in memory.
- **Batches.** Merging adds up the totals for every token and pair, and the grand total. If you skip repeats, it adds those of just the sequences that are new. Either way, counting in batches gives the same totals and the same number skipped (proved.stet). A merge is refused exactly when the windows or the choices to skip differ, and then changes nothing.
- **Rare tokens.** A token has evidence exactly when your sequences hold it at least `min_occurrences` times. If you skip repeats, each different sequence counts once. Asking a `Thesaurus` about tokens fails with `LacksEvidence` exactly when one of them lacks it, and reports the first, with its true count. No such token is offered as a substitute or a companion, and nor is the token that you asked about.
- **Chance.** `associations` lists, once each, exactly the contexts that the token had more often than chance, and at least `min_times_in_context` times. Chance is worked out from the counts, with no rounding.
- **What's cited.** Every context cited for a substitute or a comparison is such an association of both tokens. Every one cited for a companion is an association of your token, with the companion as its neighbor. Each was seen exactly as often as is cited.
- **Something is cited.** Unless `max_contexts` is 0, every substitute and companion cites a context, and so does every comparison whose similarity isn't 0. No answer cites more than `max_contexts`.
- **Only the limit leaves a token out.** A list of substitutes or companions has no repeats, and is never longer than `limit`. If it's shorter, it has every other token with evidence that qualifies: for substitutes, by sharing an association with yours, and for companions, by being the neighbor in one.
- **Which lists get a verdict.** A list gets one exactly when three of its tokens are different, and every token has evidence and at least one association. If they all have evidence, it fails with `TooFewTokens` exactly when fewer than three are different. `EmptyProfiles` names exactly the list's tokens that have no associations, once each, in the order of their bytes.
- **What a verdict names.** The odd or tied tokens are from the list. A tie has no repeats, and is never of just one token. A context that the odd one is said to have less of is an association of at least two of the others, and one that it's said to have more of is an association of its own.
- **Every group is sound.** It has two or more members, all with evidence, and at least `min_shared_contexts` contexts are associations of them all. No two are in the same list to keep apart, or are companions unless you allow it. The similarity that's worked out for every two members reaches `min_similarity`, to within 1e-9. That it's worked out correctly, and is what `compare` gives, is only tested.
- **Every token has one place.** Each token that you supplied is in just one group or one of the two lists, and just once. It's in `lacking_evidence` exactly when it lacks evidence.
- **What a group cites.** Every context that it cites is an association of each member, and was seen with that member exactly as often as is cited. It cites `shared_count` of them, or `max_contexts` if that's fewer.
- **What the explorer prints.** No line of its answers holds a control character. That each one is spelled as its escape, and that other characters are left alone, is only tested. Its messages about a bad option or file come from Stet's libraries, and aren't covered.

## What's checked on every call

- That an odd one out has a context to cite. This depends on sums of floats, so the call would panic sooner than return one that has none. Rounding grows with the list, but searches for the closest call in lists of up to two million tokens didn't cause that.
- Indexes and sums, so a total past the largest Int would panic.

## What's only tested

The proofs stop at floats. So these are compared with a slow, plain model (tests/model.tests), on generated sequences of five tokens and on a catalog of several hundred:
- All strengths, similarities, scores and contributions, and so that only associations go into them.
- All rankings, and so which answers and contexts a limit keeps.
- Which token is the odd one out, when there's a tie, and that the odd one does have less or more of each context that it cites.

Those tests also cover `shared_count`, `is_also_companion`, that `shared_by` leaves nobody out, that a tie isn't empty, and that an answer with no limit cites each of its contexts once.

Groupings are compared with the model on those generated sequences, on 200 catalogs in which dozens of tokens compete, and on a few larger ones whose parts have several names. So it's only tested that the groups are the ones that the order of pairs defines, and so that any are found at all. The same goes for a group's `similarity` and `shared_count`, that it cites no context twice, every order in a grouping, and `group_of`.

For batches and repeats, the totals are proved, and it's only tested that the same totals give the same answers. In those tests, batches change no answer, even in its last bit, and skipping repeats gives the same associations, substitutes, companions and groups as weeding them out by hand. A script times skipping on five million tokens. Its memory was only measured by hand.

Other tests cover the defaults, the failures' messages, the explorer's line endings, verdicts, groups and number skipped, which side is called `before`, `tokens`, `has_same_totals`, the order of ties, and odd ones out that are just inside or outside a tie. They also find families that were planted in a noisy catalog, and run a million tokens. Scripts search for close calls in long lists, and check that a query doesn't take quadratic time on a very common token or a large vocabulary. Others time grouping against asking for substitutes, on five million tokens, on a family of 2,000 and on drawn catalogs of many shapes, and time a million lists to keep apart. slow/groups.stet, which is run by hand, times the parts with two names and the family of 15,000. Grouping's memory was only measured by hand.
