# Notes

## Rules that must always hold
1. My tokens are only neighbors if they were in the same sequence, or on the same line in the explorer, and within my window. Each is counted on its own side at its own distance.
2. However I split my sequences into batches, I get exactly the same totals, the same number of repeats skipped and the same answers.
3. A merge in which only one side skips repeats is refused, and changes nothing. It fails with `DifferentWindows`, even if the windows are equal, and then the message gives the real reason.
4. When I skip repeats, adding a sequence again changes no total and no answer, except how many were skipped. Two sequences that differ in any way are never taken for the same one.
5. A token that I've supplied too rarely is reported as lacking evidence, and is never offered as an answer.
6. No answer rests on an association that occurs only as often as chance, or less.
7. Every context cited for a pair or a group was observed with each of its tokens, as often as the citation says.
8. Every substitute, companion and odd one out comes with a context that justifies it, unless I ask for none. An odd one out is never put down to a context that the whole list has alike.
9. I get a verdict exactly when my list has three or more different tokens, and every token in it has evidence and at least one association. A refusal for empty profiles names exactly those of my list that have no associations.
10. Every group is sound. It has two or more members, which all have evidence and share enough associations at once. Every two of them reach my least similarity, to within 1e-9, aren't in the same list to keep apart, and aren't companions in either direction unless I allow that.
11. My groups are exactly those that going through every pair in order would give, whatever is done for speed.
12. Every token that I supplied is in exactly one place: one group, the list of those with no group, or the list of those that lack evidence.
13. The explorer's answers are the same whether my lines end in LF, CR or CR LF.
14. No token makes the explorer print a control character.

## Other rules
- Batches are merged within one run. Counts can't be saved.
- If a batch differs both in its window and in skipping repeats, the refusal's message is about the windows.
- Tokens are compared by their bytes. `has_same_totals` ignores `skip_repeats` and `repeats_skipped`.
- Unless I skip repeats, no sequence is kept in memory.
- Companions needn't share a neighbor. For rule 7, a companion cites the sides and distances at which the two tokens were seen together.
- Answers with equal scores are in the order of their tokens' bytes.
- Contexts of equal weight are in the order of their side (before, then after), their distance and their neighbor's bytes.
- A token that lacks evidence can still be the neighbor in another token's context.
- A token that repeats has itself in its profile.
- A token that lacks evidence is reported even if its list is also too short for an odd one out.
- A list's order and repeats don't affect its odd one out. Mean similarities within 1e-9 of the lowest are a tie.
- A token with enough occurrences and an empty profile has no substitutes or companions. Its similarity to anything is 0, even to itself.
- For grouping, two pairs are tied only if their similarities are exactly equal, with no margin. Tied pairs go by their lesser token's bytes, and then by their greater token's.
- Groups are in their headwords' byte order, and the other two lists are in byte order. A group's members go from the most frequent down.
- A group's contexts are ranked by their weakest member's strength. Each has every member's evidence, in the members' order.
- `group_of` is one hash lookup. It gives none for a token with no group, and fails with `LacksEvidence` for a rare or unknown one.
- Repeated, rare and unknown tokens in a list to keep apart are harmless.
- An option or a setting that's out of range doesn't compile, or panics. `Similarity.of(x)` and `Threshold.of(n)` give none for it, so they can check one that comes from outside.
