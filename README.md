# relex
Keeps a text's tokens current through edits. You write an ordinary scanner, and relex reruns it only where an edit could matter, and tells you which tokens changed.

Add it with `stet add PATH/TO/relex local/relex`.

```stet
import local/relex { Cursor, Document }

type Token = word | quote | quoted | other

// The state says whether a quotation is open.
fn scan(is_quoting: Bool, edit cursor: Cursor) -> (Token, Bool) {
  if cursor.eat("'") { return (:quote, not is_quoting) }
  if is_quoting {
    cursor.eat_while(char => char != '\'')
    return (:quoted, true)
  }

  if cursor.eat_while(char => char is 'a'..='z') { return (:word, false) }
  cursor.next()
  (:other, false)
}

fn main() {
  var document = Document<Token, Bool>.new("say 'hi' twice", false, scan)
  change = document.replace(5, 7, "hello", scan)
  for span in change.inserted {
    Console.print("{span.token}: {document.slice(span.start, span.end)}")  // quoted: hello
  }
}
```

demo/highlight.stet is an editor's highlighter, and demo/screenplay.stet rechecks only the passages that changed. Apart from scene headings, it takes a passage for a speech exactly when its first line has a capital letter and no small one, in any alphabet. So names without capitals, as in Chinese or Arabic, aren't recognised. It ignores a byte order mark at the start, whose three bytes belong to the first passage.

## Documents
Positions count UTF-8 bytes, and a range doesn't include its end. A `Span` is a `token` with its `start` and `end`.

| Call | What it does |
|-|-|
| `Document.new(text, state, scanner)` | Scans a whole text. |
| `replace(start, end, text, scanner)` | Inserts, deletes or replaces text, and returns a `Change`. |
| `replace_many(edits, scanner)` | Makes several edits at once, and returns a `Revision`. |
| `get(index)`, `token_count()`, `spans()` | Return a token, their number, or all of them. |
| `index_at(position)`, `spans_in(start, end)` | Find the token at a position, or those in a range, such as the screen. |
| `text()`, `slice(start, end)`, `text_size()`, `is_boundary(position)` | Read the text. `slice` panics unless its ends are boundaries, in order. |
| `final_state()` | Returns the state after the last token. |

A `Change` says that from index `first`, `removed` old tokens gave way to the spans in `inserted`, and that all later ones moved by `shift` bytes. If you keep your own list of spans, `change.apply(edit spans)` updates it. A change includes every token whose text was edited, even if its value is the same. It leaves out the tokens at either end that were rescanned and came out the same.

`replace` fails with `InvalidEdit` if the range is reversed, is outside the text or splits a character. Both it and `new` fail with `Stalled` if the scanner returns a token of no size. A failure changes nothing.

## Several edits at once
For several carets, a rename or a formatter, import `Edit` too, and pass a list. Either all the edits are made, or none is.

```stet
var document = Document<Token, Bool>.new("say 'hi' twice", false, scan)
var spans = document.spans()

edits = [Edit { start: 9, end: 14, text: "no" }, Edit { start: 0, end: 3, text: "shout" }]
revision = document.replace_many(edits, scan)  // shout 'hi' no
revision.apply(edit spans)                     // This updates your own list in one pass.
for step in revision.undo { Console.print("caret at {step.end}") }  // 5, then 13

document.replace_many(revision.undo, scan).apply(edit spans)  // say 'hi' twice
```

Every range is in the text from before the call. The list may be in any order, and edits may touch. New texts land in *text order*, which is by start, then end, then place in the list.

- **`revision.changes`** has a `Change` for each rescan, in order, even if it's empty. A rescan that reaches the following edit's start takes that edit in too, so there may be fewer changes than edits. Each counts those before it as applied, so its `first` and `inserted` are those of the finished document. Its `shift` is that of its own edits.
- **`revision.apply(edit spans)`** does the same as applying each change in order, without a pass over your list for each.
- **`revision.undo`** has an edit for each of yours, in text order: the range where its new text now lies, and the text that it replaced.

The call fails with the first of these that applies:

| Failure | When |
|-|-|
| `InvalidEditAt { index, reason }` | An edit is invalid. It names the first in the list, and `reason` is an `InvalidEdit`. |
| `Overlap { earlier, later }` | An edit ends after the next in text order starts. It names the first such pair, by their indexes in the list. |
| `Stalled { position }` | A full scan of the finished text would stall there. The scanner never sees a partly edited text. |

## Scanners
A scanner takes a state and a cursor, consumes at least one character, and returns a token and the next state. It's never called at the end of the text. Whitespace needs a token too, and so does text that's in error.

| Cursor call | What it does |
|-|-|
| `peek()`, `peek(ahead)`, `is_at(text)`, `is_at_end()` | Look without consuming. |
| `next()`, `eat(text)`, `eat_while(test)` | Consume a character, a given text, or a run of characters. |
| `is_at_line_start()` | Returns whether the cursor is at the start of the whole text, or right after a line feed. That goes by all that was consumed, even past a marked end. |
| `consumed()` | Returns what this call has consumed, as for finding a keyword. |
| `mark_end()` | Ends the token here, so that what's consumed afterwards is only lookahead. |

- **Pass the same scanner to every call on a document.** relex can't tell if you don't. To change languages or settings, make a new document.
- **Equal states have to scan alike,** or old tokens are kept where a full scan would give others. `==` ignores the order of a Map or a Set, the sign of a float's zero, and whatever your own `==` leaves out. So if the order matters, keep it in a List, or for open tags in a stack like the one below. Likewise, a token that's `==` to the old one may be left out of a change.
- **Keep states small,** or else write them as the next section shows. Leave out line numbers and other counts, or an edit will change every later state, and be rescanned to the end.
- **A state has to be equal to itself,** or every edit is rescanned to the end. One that holds a NaN isn't, so use an optional for a missing number.

## When a scanner has a lot to remember
Each token stores a state, and an edit compares two states with `==` at every old boundary that it reaches beyond its end. So **a state costs one copy for each token scanned, and up to one comparison for each token rescanned.** A `Frozen` only makes the copy cheap. `==` still reads all that's inside, even if both sides share it, and with 10,000 names there an edit can take minutes. Tokens are compared too, so keep large values out of them.

`==` also recurses once for each level of a nested state. Built as JavaScript, that ends the program with "stopped: Depth", somewhere between 7,000 and 10,000 levels in node 22, and a browser may allow far fewer.

Written in the three ways below, a scanner's edits take a few full scans at most, in every build, and its comparisons never recurse.

**A fixed table** doesn't belong in the state. Pass it to the scanner from a closure, and use the same table in every call. demo/fixed_names.stet has such a scanner.

```stet
document.replace(0, 0, "/*", (state, edit cursor) => scan(names, state, edit cursor))
```

**A stack** needs its own `==`, which compares only a digest. Use `Frozen<Stack>` as the state, start with `empty()`, and pop by returning the stack below. demo/brackets.stet has the whole scanner.

```stet
import sha256 { sha256 }

// The top is the bracket that's expected next, and the stack below it. The digest stands for the
// whole stack.
type Stack { top: (Char, Frozen<Stack>)? = none, digest: [u8; 32] = [0; 32] }

Stack is Equal {
  fn equals(self, other: Self) -> Bool { @digest == other.digest }
}

fn empty() -> Frozen<Stack> { Frozen.of(Stack {}) }

fn push(below: Frozen<Stack>, closer: Char) -> Frozen<Stack> {
  Frozen.of(Stack { top: (closer, below), digest: sha256(concat([below.digest, "{closer}"])) })
}
```

The digest has to cover all that the scanner can read from the state. Keep it as strong as SHA-256, since two states with the same digest are taken to scan alike. The depth alone, or a short hash, would leave stale tokens.

**Names that the text declares** are compared in the same way. Use `Frozen<Names>` as the state, start with `no_names()`, and call `declare` at each declaration. An edit that changes a declaration is rescanned to the end. demo/declared_names.stet has the whole scanner.

```stet
// Each set is over twice as large as the next, so there are few of them. The digest stands for all
// the declarations so far.
type Names { sets: List<Frozen<Set<Text>>> = [], digest: [u8; 32] = [0; 32] }

Names is Equal {
  fn equals(self, other: Self) -> Bool { @digest == other.digest }
}

fn no_names() -> Frozen<Names> { Frozen.of(Names {}) }

fn Names.has(self, word: Str) -> Bool { @sets.any(set => set.has(word)) }

// It shares the larger sets, since copying every name for each declaration would take minutes.
fn declare(names: Names, line: Str) -> Frozen<Names> {
  var sets = copy names.sets, added = Set<Text>()
  for name in line.words() { added.add(name) }
  while sets.last() is some(last) and last.size <= 2 * added.size {
    added.add_all(last)
    sets.pop()
  }

  sets.push(Frozen.of(added))
  Frozen.of(Names { sets, digest: sha256(concat([names.digest, line])) })
}
```

If there's more to remember, such as whether a comment is open, put it beside the `Frozen` in a small `data` record.

| Scanner | Edit | In a native build | A full scan |
|-|-|-|-|
| 10,000 fixed names | Opening a comment at the top of 10 MB | 130 ms | 130 ms |
| 10,000 fixed names | 100,000 renames in 10 MB | 170 ms | 130 ms |
| 10,000 declared names | Changing one at the top of 10 MB | 420 ms | 190 ms |
| 10,000 declared names | 100,000 renames in 10 MB | 190 ms | 190 ms |
| A stack | Typing `(` before 30,000 nested pairs | 7 ms | 5 ms |

## Speed
An edit costs the rescanning, with its copies and comparisons of states, plus the distance from the last edit, since the text and the tokens are kept in gap buffers. Built as JavaScript, it has one more cost, which is given below. Opening a comment may rescan to the end. A token that looked far ahead, such as an unclosed quote, makes each edit in its view rescan from that token. The token at an edit's end is also rescanned if it asked `is_at_line_start` before consuming anything, and the edit changed the answer.

`replace_many` also costs a sort of its edits, and the distance from the first to the last. Applying a `Change` or a whole `Revision` costs one pass over your list, from the first changed token on.

A cursor call doesn't get slower as a token or a line gets longer. `peek(ahead)` has to step over the characters between, but peeks from one position share that work. It starts again once you consume, so to look far ahead as you go, use `mark_end`.

test/large.stet uses 10 MB of text with 4.6 million tokens. A full scan takes about 200 ms, a keystroke under 1 µs, and an edit at a random place about 7 ms. The first jump across half of the text takes about 85 ms. Making 100,000 shuffled edits in one call, and updating a list of spans, takes two or three times as long as a full scan. A keystroke at three nearby carets takes a few µs.

### In a browser
**Build an editor as Wasm.** Built as JavaScript (`--js` or `--lib js`), which a web page gets by default, each call of `replace` or `replace_many` also copies the whole text a few times. That's because a scanner is lent the text as one string, and JavaScript can't change a string in place. These times are from release builds, in node 22:

| Text | A keystroke, as JavaScript | A keystroke, as Wasm | A full scan, as JavaScript | A full scan, as Wasm |
|-|-|-|-|-|
| 100 KB | 0.2 ms | under 0.01 ms | 45 ms | 7 ms |
| 1 MB | 4.5 ms | under 0.01 ms | 210 ms | 40 ms |
| 10 MB | 42 ms | under 0.01 ms | 1.7 s | 280 ms |

That cost is for each call, and not for each edit. So pass many edits to one `replace_many`, which takes a few full scans at most in every build. As JavaScript, renaming a word on each of the 24,000 lines of 1 MB takes about 0.4 s.

## What's proved
The proofs use Int for your tokens and states. So they don't cover values that are `==` and yet differ, as can happen with a Map, a Set, a float or an `==` of your own. They assume that you pass the same scanner to every call. They say nothing about speed, and except for the cursor's calls, they don't rule out a panic. Nor do they rule out a scanner that loops forever.

**For any scanner:**
- Applying the change from `replace` to the old tokens gives the new ones, and no token that an edit reached into is left out of it. The change is as small as that allows: it never begins or ends by replacing a token that's clear of the edit with an equal one of the same size.
- An edit is refused as invalid exactly when its range is. Any refusal leaves the text and the tokens as they were.
- `new` fails exactly when a full scan stalls, and says where.
- An accepted edit replaces just its range. No token is empty, and they cover the text with no gap or overlap. `get`, `spans`, `spans_in` and `index_at` agree with one another.

**For any scanner that makes no documents of its own:**
- `replace` starts scanning at the earliest token that looked at the edit, and goes on token by token.
- It stops at the first old boundary that it reaches in an equal state, at or beyond the edit's end. It may go past one only if the old token there asked whether it started a line, and the answer has changed.
- `new` and `replace` tell each cursor that its token starts a line exactly when it's at the start of the text or right after a line feed.

**For `replace_many`, with any scanner:**
- It's refused as invalid or overlapping exactly when the table above says, and names those edits and that reason. Any refusal leaves the text and the tokens as they were.
- If it's accepted, the text is what the edits make in text order, and the undo list has where each new text lies and what it replaced.
- Applying its changes to the old tokens, one by one or all at once, gives the new ones. That they include every edited token and are kept small is only tested, as is where its rescans start and stop.

**For the cursor,** provided that the test you give `eat_while` depends only on its character:
- Each call returns and consumes what it should, records exactly how far it looked, and never panics.
- `is_at_line_start` consumes nothing and looks at nothing ahead. Before anything is consumed, it says whether the token starts a line, and records that answer. After that, it says whether the last character consumed is a line feed.

**For any scanner that does nothing but make the cursor's calls:**
- A token and the next state are what the scanner returned. The token ends between characters, at the last mark or else after what was consumed, and keeps just the lookahead and the line-start answer that the cursor recorded.
- The scanner's answer depends only on its state and on the text and the line-start answer that the cursor recorded.
- After any calls of `replace` and `replace_many`, the tokens, their positions and the final state match a full scan, in which `is_at_line_start` says yes exactly at the start of the text and right after a line feed.
- A valid edit, or a list of them with no overlap, is refused exactly when a full scan of the finished text would stall, and with the same position.
- Passing an undo list straight back is never refused, and restores the text, the tokens and the final state.

In those five proofs, a scanner is a script: any series of cursor calls in which each answer chooses what comes next (scripted.stet). The last three are also proved of any other scanner, provided that its answer depends only on its state and on what was recorded. That your scanner can do no more than a script isn't proved. It rests on the compiler, which refuses one that copies the cursor, reads its fields, changes a variable outside itself or uses a port.

## What's only tested
- test/misuse.sh checks that the compiler refuses those scanners, and that the cursor has no public field, and no call that the proof leaves out.
- tests/model.tests makes up edits and scanners, which use every cursor call, and compares each result with a plain full scan. Beyond what's proved, it checks that no call on a document panics, and which reason `replace` gives for an invalid edit. For `replace_many`, it checks where each rescan starts and stops, and that each gives one change, which has every edited token and is trimmed as `replace` would trim it. That the scanner only ever sees the finished text, and its line starts, is tested by its tokens and stalls. Its tokens have their own `==`, and one of its `eat_while` tests keeps a count.
- tests/line_starts.tests has examples of `is_at_line_start`, and of edits that change its answer.
- tests/own_types.tests has tokens and states that hold a Text, a float, a List and a Set, and a scanner that makes documents of its own. It also checks that a NaN in the state has an edit rescanned to the end.
- tests/long_tokens.tests checks that no cursor call slows down in a token of 1 MB, and that peeks share their work.
- test/large.stet checks that typing in a large text is far cheaper than scanning it, at one caret or three, or with a scanner that asks about line starts at every token, even in one line of 10 MB. It also checks that 100,000 edits in one call take under 20 full scans, which leaves room for a busy machine.
- test/many_edits.stet checks the same limit for drawn lists of edits of many shapes, and for undoing them and having them refused.
- test/large_states.sh times the three scanners that have a lot to remember, and compares their tokens with a full scan. Its edits are those in the table, drawn ones, and ones inside 40,000 brackets or among 40,000 declarations. The proofs don't cover the two that have their own `==`. Tests in demo/ compare the stack and the declared names with scanners that keep a plain List.
- Those three scripts also run as Wasm, and the last two as JavaScript.
- Other tests cover the failures' messages and the demos.

## What's checked at run time
Positions are checked for overflow and for being between characters, and the arguments of `slice`, `Change.apply` and `Revision.apply` for being in range. Each of those panics if it fails.
