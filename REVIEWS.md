# Reviews

The bugs in the two reviews below have been fixed, and the owner has settled their questions. README.md has the limits that remain.

## 2027-01-08, at 20cb4c0

I found no wrong answer, lost data or panic. Both bugs are in how long `groups` takes, and need large input.

### What I tried
- About 6,900 random corpora against a model of my own, with many ties, up to 500 competing tokens, nested batches, repeats skipped or not, and varied options and settings. Totals, substitutes, companions, odd ones out and groups all agreed.
- README.md's example in a new program, and one caller against the package from before and after `skip_repeats`.
- Skipping repeats among five million tokens, in sequences of 1 to five million. Counting took under 2 s, and about the memory that README.md gives.
- The explorer on the ticket's shop, an empty file, a pipe, a byte order mark, CR LF, tabs, bad UTF-8, tokens with commas or dashes, and settings at and past their limits.
- Timing groups on families of 2 to 20,000, and with several kinds of list to keep apart.

### Bugs
**1. Keeping two kinds of part apart takes minutes.** Say that metric parts may be grouped with each other, and so may imperial ones, but never one of each. The only way to ask for that is a list for each such pair.

```stet
var rng = random.new(1), counts = Counts(1), keep_apart = List<List<Text>>()
for n in 0..size {
  for _ in 0..100 { counts.add(["shop{rng.below(25)}", "p{n}", "shelf{rng.below(25)}"]) }
}
for a in 0..size / 2 {
  for b in size / 2..size { keep_apart.push(["p{a}", "p{b}"]) }
}
grouping = Thesaurus(counts).groups(GroupSettings { keep_apart })
```

It should take seconds. The ticket for groups (TICKET.md at 2269eed) allows any number of lists, and says that a family of 2,000 should take seconds. README.md gives up to 3 s. A million such lists took only 0.6 s when each part was just five of "order PART today". Here `groups` took:

| `size` | Lists | Without them | With them |
|-|-|-|-|
| 1,000 | 250,000 | 0.07 s | 4 s |
| 2,000 | 1,000,000 | 0.3 s | 71 s |
| 3,000 | 2,250,000 | 0.6 s | 310 s |

**2. With one very large family, grouping takes nearly twice as long as asking for every token's substitutes.** This Python prints five million tokens, 100,000 of them different. Count its lines with a window of 1, and use the defaults for the rest.

```python
for i in range(15000):
    for s in range(100): print(f"shop{s//2} part{i} shelf{s//2}")
    for _ in range(2 + i % 20): print(f"code{i} part{i}")
for i in range(155000): print(f"word{i % 69900}")
```

The same ticket says that at this size grouping should take no longer than that, and README.md says that at their closest the two take about the same time. In two runs, `groups` took 93 and 102 s, and the substitutes of every token with evidence took 54 and 49 s.

### For the owner to decide
- **Should the defaults let chance make so many groups?** README.md warns that one can arise by chance, but not how often. I drew five million tokens at random from 100,000, the nth with a weight of 1/n, in sequences of ten. With a window of 2 there were 3,643 groups, holding 31,460 tokens, and the largest had 667. Raising `min_times_in_context` to 3, as README.md suggests, left 1,401. Raising `min_shared_contexts` to 3 instead, which it also suggests, gave more: 5,032.
- **Should it count that a token nearly always ends its sequence?** With a window of 1, take 998 of "menu logout", 2 of "menu logout cart" and 1,000 of "menu browse cart". Browse and logout are a group at 1.00, though cart follows one every time and the other once in 500. Only the places that hold a neighbor go into a strength.
- **Is it enough to warn of opposites?** Five each of "pay receipt done" and "pay declined done" give a group at 1.00, so receipt's headword is declined. README.md says to keep such tokens apart.
- **Should the explorer split at no-break spaces?** Titles pasted from web pages may have them. "a b" with a no-break or an ideographic space is one token, so `--skip-repeats` doesn't take it for a repeat of plain "a b". README.md says "whatever its spacing".
- **Should the explorer warn of a list that keeps nothing apart?** `--keep-apart bolt,screw` is one unknown token, and `--keep-apart bolt --keep-apart screw` is two lists of one. Both leave bolt and screw in one group, and say nothing.

I also tried the open question in NOTES.md. Merging a batch that skips repeats into counts that don't fails with `DifferentWindows`, whose windows are both 1. Its message is right, so only a caller who words their own from those fields is misled.

## 2027-01-08, at 3ae70b6

I looked where the review above didn't, and found no wrong answer, lost data or panic. There's one more kind of input on which `groups` is slow.

### What I tried
- The reasons given for an odd one out, in 60,000 lists of three to six words from 64,000 tokens of real prose. Each context that it was said to have less or more of was weaker or stronger for it than for some other token in the list.
- Planting a known synonym in that prose, reversing all its sequences, and giving it twice with `--skip-repeats`.
- With repeats skipped or not: counting and asking from several tasks, a million batches of one sequence, merging counts into themselves, and adding to a copy of a thesaurus's counts.
- Five million calls of `group_of`, limits of 0, and the largest limits, options and window.
- Scores on random data, with wide windows and with sequences of one token.
- The explorer on lone CRs, escape codes, a link, a folder and a missing file.
- Timing groups on parts with two names, baskets, parts that are each other's companions, and wide windows.

### Bugs
**1. Grouping a catalog in which each part has two names takes seven minutes.** This Python prints five million tokens, 100,000 of them different. Count its lines with a window of 1, and use the defaults for the rest.

```python
for i in range(8000):
    for _ in range(2):
        for s in range(50): print(f"shop{s} a{i} shelf{s}\nshop{s} b{i} shelf{s}")
        print(f"code{i} a{i}\ncode{i} b{i} old{i}")
for i in range(120000): print(f"word{i % 67900}")
```

The ticket for groups (TICKET.md at 2269eed) says that at this size grouping should take no longer than asking for every token's substitutes. README.md says that at their closest the two take about the same time. In two runs, `groups` took 402 and 421 s, and the substitutes took 57 and 101 s. With 2,000 parts and no last line, they took 35 s and 6 s.

The answer is right: 8,000 pairs, the 50 shops and the 50 shelves. So unlike the two bugs above, this needs no lists to keep apart and no large group. The explorer took 387 s to print it, but printed the very same in 17 s with `--min-similarity 0.6`.

### For the owner to decide
- **Should the default of 0.5 miss most true synonyms in prose?** For each of the 101 words that occur 100 times or more in that prose (Python's help topics), I respelled a random half of its occurrences. With a window of 2, the word was the new spelling's best substitute in 98 cases, but the two shared a group in only 4. Just 7 reached 0.5. README.md warns of false groups, but not of missed ones.
- **Should sequences of one token make all the others look alike?** With a window of 1, take 100,000 sessions of five events, drawn at random from ten. Their median similarity is 0.27, and no companion scores over 6. Add 100,000 sessions of just "ping". Now every two of the ten have a similarity above 0.98, and are companions with a score above 170. That follows from the agreed meaning of chance, but a log with heartbeats would get no warning.
- **Should README.md say that luck's score grows with the window?** It says that random tokens scored up to 30, which a user may take for a cutoff. On 1,000 random sequences of 200 events, drawn from 50, the median companion scored 1 with a window of 2, 46 with one of 50, and 182 with the whole sequence.
- **Should rounding decide which substitutes a limit keeps?** With a window of 1, take five each of "steel p0 m8" to "steel p9 m8", and put each pN in N more sequences, between two tokens that occur nowhere else. All ten profiles are in the same proportions, so they should tie, in byte order. But p1's substitutes have p4 and p6 last, at 0.9999999999999999, and the explorer lists p0, p2, p3, p5 and p7.
- **Should the explorer end a line at a lone CR?** It reads a file with those endings as one sequence, and says nothing. On five each of "a b" and "c d" in turn, c is a companion of b.
- **Should the explorer escape what it prints?** A token that holds the code to clear the screen is sent to the terminal as it is, and sellers write the titles.
- **Is 3 s meant as the most that a family of 2,000 takes?** README.md reads that way. With each part twice in each of 125 titles of ten tokens, and a window of 5, it took 8 to 12 s. That's within the ticket's "seconds", and less than the substitutes took.
