# thesaurus

This Stet package builds a thesaurus for a vocabulary that no published one covers. You give it sequences of tokens, such as a catalog's titles or a log's sessions. It finds likely **substitutes** (tokens that keep the same company), habitual **companions** (that company) and the **odd one out** in a list. It can also divide the whole vocabulary into **groups** of substitutes, for a synonym list. Each answer cites the contexts that justify it. The package uses no ports.

## Start

Add it to your program with `stet add PATH/TO/THIS/FOLDER words/thesaurus`. Then count your sequences, make a `Thesaurus` of the counts, and ask it about your tokens.

```stet
import words/thesaurus { Counts, GroupSettings, Options, Thesaurus }

const sessions = """
  login browse cart pay_card receipt
  login search cart pay_wallet receipt
  login search cart pay_card receipt
  login browse cart pay_wallet receipt
  login help refund
  """

fn main() {
  var counts = Counts(window: 1)
  for session in sessions.lines() { counts.add(session.words().list()) }

  // This log is tiny, so it needs less than the default of 5 occurrences.
  book = Thesaurus(counts, Options { min_occurrences: 2 })

  for each in book.substitutes("pay_card") {
    Console.print("substitute: {each.token}, as both have {each.contexts[0].context}")
  }

  for each in book.companions("pay_card") {
    meeting = each.contexts[0]
    Console.print("companion: {meeting.context}, seen {meeting.evidence.times} times")
  }

  match book.odd_one_out(["pay_card", "search", "pay_wallet"]) {
    :odd(odd) => {
      reason = odd.contexts[0]
      Console.print("odd: {odd.token}, as it has {reason.outlier_has} of {reason.context}")
    }
    :tie(tokens) => Console.print("equally odd: {tokens.join(", ")}")
  }

  // Browsing and searching keep the same company too, but aren't the same thing.
  grouping = book.groups(GroupSettings { keep_apart: [["browse", "search"]] })
  for group in grouping.groups {
    Console.print("group: {group.members.join(", ")}, as all have {group.contexts[0].context}")
  }

  for token in ["pay_wallet", "search"] {
    Console.print("index {token} as {grouping.group_of(token)?.headword() else token}")
  }

  _ = book.substitutes("refund") catch lack { Console.print("{lack}") }
}
```
```text
substitute: pay_wallet, as both have cart (1 before)
companion: cart (1 before), seen 2 times
companion: receipt (1 after), seen 2 times
odd: search, as it has less of cart (1 before)
group: pay_card, pay_wallet, as all have cart (1 before)
index pay_wallet as pay_card
index search as search
"refund" lacks evidence: it has 1 occurrence, and needs 2
```

To run that from this folder, use `stet run examples/events.stet`.

## The explorer

The explorer tries the package on a file that has one sequence on each line. examples/titles.txt has 15 titles, such as `steel bolt m8`, `brass screw m10` and `iron hinge left`. From this folder, run:

```sh
stet build examples/explore.stet -o tmp/explore
tmp/explore --window 1 --groups --keep-apart "m8 m10" examples/titles.txt bolt
```
```text
Substitutes for bolt
  screw                  0.98  brass (1 before), m10 (1 after), m8 (1 after)
  hinge                  0.11  steel (1 before)
Companions of bolt
  m8                     5.44  m8 (1 after)
  steel                  2.77  steel (1 before)
  m10                    2.36  m10 (1 after)
Groups
  bolt, screw            0.98  brass (1 before), m10 (1 after), m8 (1 after)
Tokens with no group: 4
Tokens that lack evidence: 5
```

It shows up to five substitutes and five companions for each token that you give, and names any tokens that lack evidence or have no associations. If three different tokens remain, it gives their odd one out, with the contexts that it has more or less of. Try `bolt screw hinge`.

- `--window` is 2 by default.
- `--groups` also prints the [groups](#groups). Their settings are `--min-similarity`, `--min-shared-contexts`, `--allow-companions` and `--keep-apart`, which takes one list each time you use it. Without `--groups`, those are checked but change nothing.
- `--skip-repeats` counts each different sequence once, however many spaces or tabs are between its tokens, and first prints `Repeats skipped: N`.

A line ends at LF, CR or CR LF, and a blank one is an empty sequence. Control characters (U+0000 to U+001F and U+007F to U+009F) are printed in hex, as in `\x1b`, but matching and order go by the real token. A file that isn't UTF-8 gives exit code 1, and a bad option gives 2, with nothing on standard output.

## Counting

- `Counts(window, skip_repeats = false)` makes empty counts, which look 1 or more places to each side. Neither choice can change later.
- `add(sequence)` counts one sequence. A token is any text, so splitting and letter case are up to you.
- `merge(batch)` adds counts that were made separately. It fails with `DifferentWindows` if their `window` or `skip_repeats` differs.

**Skip repeats** when a copy tells you nothing new, as when sellers paste the same title. Otherwise boilerplate turns up as synonyms. Leave it off when repeats are real evidence, as they are in an event log. A repeat has exactly the same tokens, in the same order, as any earlier sequence, even an empty one. It only adds 1 to `repeats_skipped`.

## Asking

`Thesaurus(counts, options)` makes a thesaurus, which never changes. To extend one, add to a copy of its `counts` and make another. A token **lacks evidence** if it occurs fewer than `min_occurrences` times (5 by default), and a context is dropped if it occurs fewer than `min_times_in_context` times (2). Lower those `Options` for little data, and raise them for noisy data.

- `substitutes(token, limit = 10)` gives the most similar tokens, and marks any that are companions too.
- `compare(first, second)` gives the same answer for a pair that you choose.
- `companions(token, limit = 10)` gives the tokens that are near it more often than chance.
- `odd_one_out(tokens)` gives `:odd`, or `:tie` if several are equally odd. It fails with `TooFewTokens` unless three are different, and then with `EmptyProfiles` if any has no associations, so that you can drop those and ask again.
- `associations(token)` gives its whole profile.

These fail with `LacksEvidence` unless `has_evidence(token)` is true. Answers and groups cite up to `max_contexts` contexts, which is 5 by default. `stet doc thesaurus.stet -v` lists every call and type.

## Groups

`groups(settings)` starts with each token alone, and takes the pairs from the most similar down. Each pair joins its tokens' groups if the result is **sound**, which means that its members all have evidence and meet these `GroupSettings`:

| Setting | Default | Rule |
|-|-|-|
| `min_similarity` | 0.5 | Every two members are at least this similar, to within 1e-9. It's from 0 to 1. |
| `min_shared_contexts` | 2 | At least this many contexts, 1 or more, are associations of all the members. |
| `allow_companions` | false | Unless it's true, no member is a companion of another. |
| `keep_apart` | no lists | No two members are in the same list. |

The result has the `groups`, the `ungrouped` tokens and those `lacking_evidence`, and `group_of(token)` looks a token up. A group's most frequent member is its `headword()`, and its `similarity` is that of its least similar pair.

**Read the groups before you use them as synonyms.** Opposites such as "receipt" and "declined" keep the same company, so put them in `keep_apart`.

## How it scores

- A **context** is a neighbor, a side and a distance. It's an **association** of a token that has it more often than if its neighbors were drawn at random from all the other occurrences. Its **strength** is log2(observed / expected).
- A token's **profile** is all its associations, and **similarity** is the cosine of two profiles, from 0 to 1.
- The odd one out has the lowest mean similarity to the rest. It cites the contexts that the others share and it has `:less` of. If it's odd mainly for those that it has `:more` of, it cites them too.
- A companion's **score** is the Poisson deviance of its contexts, which grows with both frequency and strength.

Scores rank answers, and aren't tests of significance. Ten million random tokens gave some rare ones a similarity above 0.5. So look at the `times` that an answer cites, and raise `min_times_in_context` if they're low.

## Limits

- **Chance makes groups.** Five million random tokens gave 3,643. A `min_times_in_context` of 3 left 1,401, but a `min_shared_contexts` of 3 gave more: 5,032.
- **The default misses synonyms in prose.** There, a `min_similarity` of 0.5 misses most true synonyms, even those that are a word's best substitute.
- **Only places that hold a neighbor count.** So a token that nearly always ends its sequence can match one that never does.
- **Many sequences of one token, such as heartbeats, make the other tokens look alike.** Leave them out.
- **The companion scores that luck gives grow with the window.** Random tokens scored up to 30 with a window of 2, and far more with wide ones, so 30 is no cutoff.
- **Rounding can order similarities that ought to tie.**
- **The explorer doesn't split at commas, or at no-break and other non-ASCII spaces,** in a line or in a list to keep apart. A list with fewer than two known tokens, such as `bolt,screw`, keeps nothing apart.

## Time and memory

These are measurements on one machine, and not ceilings. Everything is in memory, which grows with the number of different pairs in the window.

Ten million tokens, 100,000 of them different, took 4 s and 700 MB to count and profile with a window of 2. A token's substitutes and companions then took about 6 ms.

Skipping repeats keeps every different sequence, at about 4 bytes for each token and 50 to 60 for each sequence. Five million tokens took 2 to 5 s, and another 45 MB in sequences of ten, or 160 MB in sequences of two.

Grouping's time grows with the number of pairs that share contexts, and with how many they share. It never holds all the pairs at once. The first three inputs here have five million tokens, about 100,000 of them different. The substitutes' times were scaled up from every eleventh token.

| Input | Window | Grouping | Every token's substitutes |
|-|-|-|-|
| Random tokens, a few of them very common | 2 | 13 to 15 s, or up to 20 s with the loosest settings | About 5 minutes |
| 8,000 parts that each have two names | 1 | 19 to 25 s | 60 to 120 s |
| One family of 15,000 | 1 | 25 to 40 s | 60 to 95 s |
| A family of 2,000 in titles of three tokens | 1 | Under a second | About a second |
| The same, with a million lists of two to keep apart | 1 | About a second | About a second |
| A family of 2,000 in titles of ten tokens | 5 | 6 to 8 s | 10 to 21 s |

Grouping can be the slower of the two. When those 16,000 names were each kept apart from the group that they were most like, it took 115 s, a little more than their substitutes.

## What's proved

`stet prove` shows that these hold for every call that returns.
- **Counting is exact.** A sequence that's counted adds just its own tokens, and its own pairs within the window. Two tokens that never share a sequence are never neighbors.
- **Only repeats are skipped.** A sequence is skipped exactly when you chose that and supplied the very same one before. It then changes no total.
- **Batches give the same totals,** and the same number skipped. A merge is refused exactly when the windows or the choices to skip differ, and then changes nothing.
- **Rare tokens are reported.** Asking a `Thesaurus` about tokens fails with `LacksEvidence` exactly when one lacks it, and reports the first, with its true count. Neither a rare token nor the one that you asked about is offered as a substitute or a companion.
- **Associations beat chance.** They're exactly the contexts that a token had more often than chance, and at least `min_times_in_context` times.
- **What's cited was observed,** exactly as often as is said. A context cited for a substitute, a comparison or a group is an association of each of its tokens. One cited for a companion is an association of your token, with the companion as its neighbor.
- **Something is cited.** Unless `max_contexts` is 0, every substitute, companion and group cites a context, as does every comparison whose similarity isn't 0. None cites more than `max_contexts`.
- **Only the limit leaves a token out.** A list of substitutes or companions has no repeats, and keeps to `limit`. If it's shorter, it has every other token with evidence that shares an association with yours (for substitutes), or is the neighbor in one (for companions).
- **A list gets a verdict** exactly when three of its tokens are different, and all have evidence and an association. `EmptyProfiles` names exactly those that have no association.
- **A verdict names tokens from your list.** A `:less` context is an association of at least two of the others, and a `:more` context is one of the odd token's own.
- **Every group is sound,** and has two or more members. That goes by the similarities that grouping works out, whose values are only tested.
- **Every token has one place,** in a group or in one of the two lists. It's in `lacking_evidence` exactly when it lacks evidence.
- **No line of the explorer's answers holds a control character.** That doesn't cover its messages about a bad option or file, which come from Stet's libraries.

That an odd one out has a context to cite is checked on every call, and so are indexes and sums. A call would panic sooner than break those.

## What's only tested

The proofs don't say that any score is right, or that an answer is the best one. These promises rest on tests alone, many of which compare the package with a slow, plain model. `stet test --scripts` runs them.
- Strengths, similarities, scores and contributions are as described above, and rest only on associations.
- Answers and their contexts are in the right order, so a limit keeps the best, and no context is cited twice.
- The right token is the odd one out, or the right ones tie, and it does have less or more of each context that it cites.
- The groups are those that taking every pair in order gives. The proofs alone would allow finding none.
- Batches, and skipping repeats in place of removing them by hand, change no answer. Only their totals are proved.
- An answer's other details are right, such as `shared_count`, `is_also_companion` and that `shared_by` leaves nobody out. So are `group_of`, `tokens`, `has_same_totals`, the defaults and the failures' messages.
- The explorer does the rest of what's described above.
- Large inputs take a reasonable time. Memory was only measured by hand.
