# Reviews

## 2027-01-06, at 2a0c3cf
I found one bug of speed in the package, and a small one in a demo. With one scanner whose equal states scan alike, I found no wrong token, lost text or panic.

### Bugs
**1. With a large state shared as a `Frozen`, one edit takes up to minutes, where a full scan takes 0.2 s.**

The input: the text is test/large.stet's, `let total = price * 12 + shipping(weight)\n` 240,000 times (10 MB). The scanner is like that file's `scan`, but also looks each word up in a set of 10,000 names, `name0` to `name9999`. Its state is `data State { names: Frozen<Set<Text>>, is_in_comment: Bool }`, with the fields in that order, and it passes the same `Frozen` on from token to token.

In row c the text declares the names, as C does with typedefs. It has one more line at the top, `@ name0 name1 … name9999`, which is one token and makes the set. There the state is just the `Frozen<Set<Text>>`, and there are no comments.

| | Call | It took | `Document.new` took |
|-|-|-|-|
| a | `replace(0, 0, "/*", scan)` | 29 to 33 s | 0.2 s |
| b | `replace_many`, turning `total` into `sum` on every other line, 100,000 times | 11.5 s | 0.2 s |
| c | `replace`, typing `x` after `name9999` | 522 s (60 s in 1 MB) | 0.2 s (0.02 s) |

The right answer: each should take about one full scan, or a few for b. README.md says of states "Share a large one as a `Frozen`", and that an edit costs the rescanning plus the distance from the last edit. None of these rescans more than the whole text. The ticket for `replace_many` asked for 100,000 edits in 10 MB in "a few full scans at most", and b takes 55.

The times are from `stet build`, and those of a and c grow with the number of names times the size of the text. With the state's two fields swapped, a takes 0.25 s. The tokens matched a full scan after b followed by a. A stack shows it too: with `type Stack = empty | on(Char, Frozen<Stack>)`, pushed at `(` and popped at `)`, typing `(` before 30,000 nested pairs (60 KB) took 15 s.

**2. demo/screenplay.stet reports false problems for some text that isn't ASCII.** The package isn't affected.
- In `INT. KITCHEN\n\nADA\n\nЧайник кипит.\n\n水开了。\n\nThe kettle boils.\n\nCUT TO:\n`, the Russian and Chinese sentences should be action, as the English one is, since they aren't in capitals. Each is reported as a speech in which "nothing is said".
- With a byte order mark (U+FEFF) before the demo's own text, `INT. KITCHEN` should still be a scene heading. It's taken as a speech, and every passage "comes before any scene heading".

### For the owner to decide
README.md or NOTES.md names each of these gaps.
- **Another scanner is accepted without warning.** I scanned `ab cd` by words, and made (0, 1, `x`) with a scanner that takes one character at a time. The tokens were then `x`, `b`, a space and `cd`, which neither scanner would give.
- **A state that depends on a Set's order leaves a stale token without warning.** If `.` is labelled with the last letter added, editing `AB.` to `BA.` leaves it B, where a full scan gives A. NOTES.md already makes that the user's job.
- **One token that looked far ahead makes every keystroke in its view slower than a full scan.** With an unclosed `[` at the top of 10 MB, whose scanner looked for the `]`, each keystroke at the end took 0.5 s, against 0.23 s for a full scan. That's the rescan that SPEC.md asks for.

### What I tried that was right
- README.md's two examples, from a separate project after `stet add`, and test/large.stet.
- 400,000 random calls of `replace` and `replace_many` against a fresh scan, with each history then undone to the empty text. The scanner had fences, headings, a stack of brackets, lookahead past a mark, far peeks and stalls. The text had CR LF, lone CRs, NUL, byte order marks, U+2028, combining marks and emoji. I compared the text, tokens, final state, applied changes and stalls, and checked that `replace_many` reports every token that holds new text.
- Every pair of nine positions, from the least Int to the greatest, in `replace`, `replace_many` and `spans_in`, and each in `get`, `index_at` and `is_boundary`.
- In 10 MB: a million insertions at one place, a million touching deletions in reverse order, and 100,000 edits that are inside one token, are all in one token's view, or add 50 MB. Each took under 1.3 s with its undo. A list of 100,000 whose last edit stalls changed nothing.

## 2027-01-06, at 9422828
The code is the same as in the review above, so its bugs are still open. I looked where it didn't, mostly at other build targets, and found one more bug of speed. I found no lost text, and no wrong token in a document.

### Bugs
**1. Built as JavaScript, every edit costs as much as the text is long, so `replace_many` takes minutes.** That's the build that a web page gets by default, as for an editor in a browser.

The input: a package that adds relex, keeps a `Document<Kind, Bool>` in a handle, and exports calls of `new`, `replace` and `replace_many`. It has test/large.stet's `scan`, and the text is that file's line, 24,000 or 240,000 times. I built it with `stet release FILE --lib js -o DIR`, and again with `--lib wasm`, and ran both in node 22. Each `replace_many` is one call, whose edits are made in Stet and turn `total` into `sum` on evenly spaced lines. The keystrokes are ten in a row, in the middle of the text, after a first edit there.

| Text | Call | As JavaScript | As Wasm |
|-|-|-|-|
| 1 MB | `Document.new`, to compare with | 0.16 s | 0.01 s |
| 1 MB | `replace_many`, 1,000 edits | 2.8 s | 0.02 s |
| 1 MB | `replace_many`, 24,000 edits | **65 s** | 0.04 s |
| 1 MB | `replace`, each keystroke | 8 ms | 0.04 ms |
| 10 MB | `Document.new`, to compare with | 1.7 s | 0.09 s |
| 10 MB | `replace_many`, 1,000 edits | 30 s | 0.16 s |
| 10 MB | `replace_many`, 10,000 edits | **297 s** | 0.17 s |
| 10 MB | `replace`, each keystroke | 55 ms | 0.04 ms |

The right answer: each `replace_many` should take a few of that build's full scans at most, as its ticket asks even of 100,000 edits in 10 MB. The two in bold take about 400 and 175. Rule 9 in NOTES.md says that a call's cost "never multiplies the number of edits by the size of the text", and here it's about 3 ms for each edit and megabyte. A keystroke shouldn't grow with the text either, since README.md says that it "costs the rescanning, plus the distance from the last edit". Neither file limits that to some builds. The tokens matched a full scan after each `replace_many`.

To see it from this repository, run `stet build test/large.stet --js DIR`, and then `node DIR/large.js`. It hadn't finished when I stopped it after 5 minutes.

### For the owner to decide
README.md names the first two gaps. The others are in states that the package accepts.
- **Your own list can keep a stale token that's `==` to the new one, without warning.** My tokens were floats, and a `-` negated the next digit. After typing `-` before `0` and applying the change, my list had 0 where the document had -0.
- **Peeking far ahead after each character is slow.** In one token of 1 MB, `peek(1000)` after each `next` took 2.1 s, against 6 ms for `peek(1)`. README.md says to use `mark_end`.
- **A NaN that's passed on in the state makes every edit rescan to the end,** since it isn't equal to itself. Each keystroke at the top of 10 MB took 0.3 s, against 1 µs with 0 as the state. That follows SPEC.md, but README.md's advice on states doesn't mention it.
- **As JavaScript, a very deep state makes `replace` panic.** With the `Frozen` stack from the review above, `new` accepts an `a` inside 100,000 nested pairs of brackets, but changing it to `b` ends in "Aborted: stopped: Depth at the boundary". With the case's two values swapped, that also happened once at 10,000. Native and Wasm builds handle a million. I don't count it as a bug, since real text is unlikely to nest so deep.

### What I tried that was right
- `stet release` of the package, and `stet release` and `stet prove deps` in a user's project with README.md's first example.
- All 86 tests as JavaScript and as Wasm.
- 20,000 random calls of the JavaScript release, 7,577 of them valid, against a plain list of bytes and a fresh scan in Wasm. The scanner was demo/highlight.stet's, and the text had byte order marks, NUL, emoji, U+FFFD and U+10FFFF.
- As JavaScript, in 1 MB of ASCII or mixed text, `consumed` in every word or after every character, and `spans_in` with `slice` for a screen. None got slower for each call as the text grew.
- A scanner that panics in the middle of `replace`, as JavaScript and as Wasm. The handle is closed, so the half-edited document can't be read.
- Edits at both ends of 2.2 GB, whose positions pass 2^31.
- Memory. A native document of 10 MB and 4.8 million tokens peaks at 280 MB when it's new, at 510 MB after either 1 or 30 jumps from end to end, and at 830 MB if the whole text is replaced.
