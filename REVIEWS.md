# Reviews

## 2027-01-06, at 2a0c3cf
I found one bug of speed in the package, and a small one in a demo. With one scanner whose equal states scan alike, I found no wrong token, lost text or panic.

### Bugs
**1. With a large state shared as a `Frozen`, one edit takes up to minutes, where a full scan takes 0.2 s.**

The input: the text is test/large.stet's, `let total = price * 12 + shipping(weight)\n` 240,000 times (10 MB). The scanner is like that file's `scan`, but also looks each word up in a set of 10,000 names, `name0` to `name9999`. Its state is `data State { names: Frozen<Set<Text>>, is_in_comment: Bool }`, with the fields in that order, and it passes the same `Frozen` on from token to token.

In row c the text declares the names, as C does with typedefs. It has one more line at the top, `@ name0 name1 … name9999`, which is one token and makes the set. There the state is just the `Frozen<Set<Text>>`, and there are no comments.

| | Call | It took | `Document.new` took |
|-|-|-|-|
| a | `replace(0, 0, "/*", scan)` | 29 to 33 s | 0.2 s |
| b | `replace_many`, turning `total` into `sum` on every other line, 100,000 times | 11.5 s | 0.2 s |
| c | `replace`, typing `x` after `name9999` | 522 s (60 s in 1 MB) | 0.2 s (0.02 s) |

The right answer: each should take about one full scan, or a few for b. README.md says of states "Share a large one as a `Frozen`", and that an edit costs the rescanning plus the distance from the last edit. None of these rescans more than the whole text. The ticket for `replace_many` asked for 100,000 edits in 10 MB in "a few full scans at most", and b takes 55.

The times are from `stet build`, and those of a and c grow with the number of names times the size of the text. With the state's two fields swapped, a takes 0.25 s. The tokens matched a full scan after b followed by a. A stack shows it too: with `type Stack = empty | on(Char, Frozen<Stack>)`, pushed at `(` and popped at `)`, typing `(` before 30,000 nested pairs (60 KB) took 15 s.

**2. demo/screenplay.stet reports false problems for some text that isn't ASCII.** The package isn't affected.
- In `INT. KITCHEN\n\nADA\n\nЧайник кипит.\n\n水开了。\n\nThe kettle boils.\n\nCUT TO:\n`, the Russian and Chinese sentences should be action, as the English one is, since they aren't in capitals. Each is reported as a speech in which "nothing is said".
- With a byte order mark (U+FEFF) before the demo's own text, `INT. KITCHEN` should still be a scene heading. It's taken as a speech, and every passage "comes before any scene heading".

### For the owner to decide
README.md or NOTES.md names each of these gaps.
- **Another scanner is accepted without warning.** I scanned `ab cd` by words, and made (0, 1, `x`) with a scanner that takes one character at a time. The tokens were then `x`, `b`, a space and `cd`, which neither scanner would give.
- **A state that depends on a Set's order leaves a stale token without warning.** If `.` is labelled with the last letter added, editing `AB.` to `BA.` leaves it B, where a full scan gives A. NOTES.md already makes that the user's job.
- **One token that looked far ahead makes every keystroke in its view slower than a full scan.** With an unclosed `[` at the top of 10 MB, whose scanner looked for the `]`, each keystroke at the end took 0.5 s, against 0.23 s for a full scan. That's the rescan that SPEC.md asks for.

### What I tried that was right
- README.md's two examples, from a separate project after `stet add`, and test/large.stet.
- 400,000 random calls of `replace` and `replace_many` against a fresh scan, with each history then undone to the empty text. The scanner had fences, headings, a stack of brackets, lookahead past a mark, far peeks and stalls. The text had CR LF, lone CRs, NUL, byte order marks, U+2028, combining marks and emoji. I compared the text, tokens, final state, applied changes and stalls, and checked that `replace_many` reports every token that holds new text.
- Every pair of nine positions, from the least Int to the greatest, in `replace`, `replace_many` and `spans_in`, and each in `get`, `index_at` and `is_boundary`.
- In 10 MB: a million insertions at one place, a million touching deletions in reverse order, and 100,000 edits that are inside one token, are all in one token's view, or add 50 MB. Each took under 1.3 s with its undo. A list of 100,000 whose last edit stalls changed nothing.
