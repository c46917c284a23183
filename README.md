# relex
relex is a Stet package that keeps a text's tokens current while the text is edited. You write an ordinary scanner, which reads one token at a time. After each edit, relex reruns it only where the edit could matter, and tells you which tokens changed. A code editor can use that to repaint its highlighting, and a checker to recheck only what changed.

Its main promise is that after any edits, the tokens are those that scanning the whole text again would give. That's proved, on the conditions in [How sure each promise is](#how-sure-each-promise-is).

## A first program
In an empty folder, create a program and add this package to it. Put the path of this folder in place of `PATH/TO/relex`.

```sh
stet new . tool empty
stet add PATH/TO/relex local/relex
```

Replace src/main.stet with this:

```stet
import local/relex { Cursor, Document }

type Token = word | quote | quoted | other

// The state says whether a quotation is open.
fn scan(is_quoting: Bool, edit cursor: Cursor) -> (Token, Bool) {
  if cursor.eat("'") { return (:quote, not is_quoting) }
  if is_quoting {
    cursor.eat_while(char => char != '\'')
    return (:quoted, true)
  }

  if cursor.eat_while(char => char is 'a'..='z') { return (:word, false) }
  cursor.next()
  (:other, false)
}

fn main() {
  var document = Document<Token, Bool>.new("say 'hi' twice", false, scan)
  change = document.replace(5, 7, "hello", scan)
  Console.print(document.text())
  for span in change.inserted {
    Console.print("{span.token}: {document.slice(span.start, span.end)}")
  }
}
```

Then run `stet run`, which prints:

```text
say 'hello' twice
quoted: hello
```

`scan` is the scanner. It reads one token through the cursor, and returns that token with the state that the next one starts in. `Document.new` runs it over the whole text, starting in the state `false`. `replace` then puts `hello` in place of the bytes from 5 up to 7, and returns a change that has just the one new token.

## Documents
A `Document` holds a text and its tokens. Positions count UTF-8 bytes, and a range doesn't include its end. A `Span` is a `token` with its `start` and `end`.

| Call | What it does |
|-|-|
| `Document.new(text, state, scanner)` | Scans a whole text, starting in the given state. |
| `replace(start, end, text, scanner)` | Inserts, deletes or replaces text, and returns a `Change`. |
| `replace_many(edits, scanner)` | Makes several edits at once, and returns a `Revision`. |
| `get(index)`, `token_count()`, `spans()` | Return a token, their number, or all of them. |
| `index_at(position)`, `spans_in(start, end)` | Find the token at a position, or those in a range, such as the screen. |
| `text()`, `slice(start, end)`, `text_size()`, `is_boundary(position)` | Read the text. `slice` panics unless its ends are boundaries, in order. |
| `final_state()` | Returns the state after the last token. |

A `Change` says that from index `first`, `removed` old tokens gave way to the spans in `inserted`, and that all later ones moved by `shift` bytes. If you keep your own list of spans, `change.apply(edit spans)` updates it. A change includes every token whose text was edited, even if its value is the same. It leaves out the tokens at either end that were rescanned and came out the same.

`replace` fails with `InvalidEdit` if the range is reversed, is outside the text or splits a character. Both it and `new` fail with `Stalled` if the scanner returns a token of no size. A failure changes nothing.

## Several edits at once
For several carets, a rename or a formatter, import `Edit` too, and pass a list. Either all the edits are made, or none is.

```stet
var document = Document<Token, Bool>.new("say 'hi' twice", false, scan)
var spans = document.spans()

edits = [Edit { start: 9, end: 14, text: "no" }, Edit { start: 0, end: 3, text: "shout" }]
revision = document.replace_many(edits, scan)  // shout 'hi' no
revision.apply(edit spans)                     // This updates your own list in one pass.
for step in revision.undo { Console.print("caret at {step.end}") }  // 5, then 13

document.replace_many(revision.undo, scan).apply(edit spans)  // say 'hi' twice
```

Every range is in the text from before the call. The list may be in any order, and edits may touch. New texts land in *text order*, which is by start, then end, then place in the list.

- **`revision.changes`** has a `Change` for each rescan, in order, even if it's empty. A rescan that reaches the following edit's start takes that edit in too, so there may be fewer changes than edits. Each counts those before it as applied, so its `first` and `inserted` are those of the finished document. Its `shift` is that of its own edits.
- **`revision.apply(edit spans)`** does the same as applying each change in order, without a pass over your list for each.
- **`revision.undo`** has an edit for each of yours, in text order: the range where its new text now lies, and the text that it replaced.

The call fails with the first of these that applies:

| Failure | When |
|-|-|
| `InvalidEditAt { index, reason }` | An edit is invalid. It names the first in the list, and `reason` is an `InvalidEdit`. |
| `Overlap { earlier, later }` | An edit ends after the next in text order starts. It names the first such pair, by their indexes in the list. |
| `Stalled { position }` | A full scan of the finished text would stall there. The scanner never sees a partly edited text. |

## Scanners
A scanner takes a state and a cursor, consumes at least one character, and returns a token and the next state. It's never called at the end of the text. Whitespace needs a token too, and so does text that's in error.

| Cursor call | What it does |
|-|-|
| `peek()`, `peek(ahead)`, `is_at(text)`, `is_at_end()` | Look without consuming. |
| `next()`, `eat(text)`, `eat_while(test)` | Consume a character, a given text, or a run of characters. |
| `is_at_line_start()` | Returns whether the cursor is at the start of the whole text, or right after a line feed. That goes by all that was consumed, even past a marked end. |
| `consumed()` | Returns what this call has consumed, as for finding a keyword. |
| `mark_end()` | Ends the token here, so that what's consumed afterwards is only lookahead. |

- **Pass the same scanner to every call on a document.** relex can't tell if you don't. To change languages or settings, make a new document.
- **Equal states have to scan alike,** or old tokens are kept where a full scan would give others. `==` ignores the order of a Map or a Set, the sign of a float's zero, and whatever your own `==` leaves out. So if the order matters, keep it in a List, or for open tags in a stack like the one below. Likewise, a token that's `==` to the old one may be left out of a change.
- **Keep states small,** or else write them as the next section shows. Leave out line numbers and other counts, or an edit will change every later state, and be rescanned to the end.
- **A state has to be equal to itself,** or every edit is rescanned to the end. One that holds a NaN isn't, so use an optional for a missing number.

## When a scanner has a lot to remember
Each token stores a state, and an edit compares two states with `==` at every old boundary that it reaches beyond its end. So **a state costs one copy for each token scanned, and up to one comparison for each token rescanned.** A `Frozen` only makes the copy cheap. `==` still reads all that's inside, even if both sides share it, and with 10,000 names there an edit can take minutes. Tokens are compared too, so keep large values out of them.

`==` also recurses once for each level of a nested state. Built as JavaScript, that ends the program with "stopped: Depth", somewhere between 7,000 and 10,000 levels in node 22, and a browser may allow far fewer.

Written in the three ways below, a scanner's edits take a few full scans at most, in every build, and its comparisons never recurse.

**A fixed table** doesn't belong in the state. Pass it to the scanner from a closure, and use the same table in every call. demo/fixed_names.stet has such a scanner.

```stet
document.replace(0, 0, "/*", (state, edit cursor) => scan(names, state, edit cursor))
```

**A stack** needs its own `==`, which compares only a digest. Use `Frozen<Stack>` as the state, start with `empty()`, and pop by returning the stack below. demo/brackets.stet has the whole scanner.

```stet
import sha256 { sha256 }

// The top is the bracket that's expected next, and the stack below it. The digest stands for the
// whole stack.
type Stack { top: (Char, Frozen<Stack>)? = none, digest: [u8; 32] = [0; 32] }

Stack is Equal {
  fn equals(self, other: Self) -> Bool { @digest == other.digest }
}

fn empty() -> Frozen<Stack> { Frozen.of(Stack {}) }

fn push(below: Frozen<Stack>, closer: Char) -> Frozen<Stack> {
  Frozen.of(Stack { top: (closer, below), digest: sha256(concat([below.digest, "{closer}"])) })
}
```

The digest has to cover all that the scanner can read from the state. Keep it as strong as SHA-256, since two states with the same digest are taken to scan alike. The depth alone, or a short hash, would leave stale tokens.

**Names that the text declares** are compared in the same way. Use `Frozen<Names>` as the state, start with `no_names()`, and call `declare` at each declaration. An edit that changes a declaration is rescanned to the end. demo/declared_names.stet has the whole scanner.

```stet
// Each set is over twice as large as the next, so there are few of them. The digest stands for all
// the declarations so far.
type Names { sets: List<Frozen<Set<Text>>> = [], digest: [u8; 32] = [0; 32] }

Names is Equal {
  fn equals(self, other: Self) -> Bool { @digest == other.digest }
}

fn no_names() -> Frozen<Names> { Frozen.of(Names {}) }

fn Names.has(self, word: Str) -> Bool { @sets.any(set => set.has(word)) }

// It shares the larger sets, since copying every name for each declaration would take minutes.
fn declare(names: Names, line: Str) -> Frozen<Names> {
  var sets = copy names.sets, added = Set<Text>()
  for name in line.words() { added.add(name) }
  while sets.last() is some(last) and last.size <= 2 * added.size {
    added.add_all(last)
    sets.pop()
  }

  sets.push(Frozen.of(added))
  Frozen.of(Names { sets, digest: sha256(concat([names.digest, line])) })
}
```

If there's more to remember, such as whether a comment is open, put it beside the `Frozen` in a small `data` record.

## Speed
An edit costs the rescanning, with its copies and comparisons of states, plus the distance from the last edit, since the text and the tokens are kept in gap buffers. Opening a comment may rescan to the end. A token that looked far ahead, such as an unclosed quote, makes each edit in its view rescan from that token. The token at an edit's end is also rescanned if it asked `is_at_line_start` before consuming anything, and the edit changed the answer.

`replace_many` also costs a sort of its edits, and the distance from the first to the last. Applying a `Change` or a whole `Revision` costs one pass over your list, from the first changed token on.

A cursor call doesn't get slower as a token or a line gets longer. `peek(ahead)` has to step over the characters between, but peeks from one position share that work. It starts again once you consume, so to look far ahead as you go, use `mark_end`.

**For a browser, build an editor as Wasm.** Built as JavaScript (`--js` or `--lib js`), which a web page gets by default, each call of `replace` or `replace_many` also copies the whole text a few times. That's because a scanner is lent the text as one string, and JavaScript can't change a string in place. That cost is for each call, and not for each edit. So pass many edits to one `replace_many`, which takes a few full scans at most in every build.

### Timings
These times are from native builds. The plain scanner has a Bool for its state, and finds 4.6 million tokens in 10 MB.

| Scanner | Job | It takes | A full scan takes |
|-|-|-|-|
| Plain | A keystroke in 10 MB | under 1 µs | 200 ms |
| Plain | A keystroke at three nearby carets | a few µs | 200 ms |
| Plain | An edit at a random place | 7 ms | 200 ms |
| Plain | The first jump across half of the text | 85 ms | 200 ms |
| Plain | 100,000 shuffled edits in one call, and updating a list of spans | two or three full scans | 200 ms |
| 10,000 fixed names | Opening a comment at the top of 10 MB | 130 ms | 130 ms |
| 10,000 fixed names | 100,000 renames in 10 MB | 170 ms | 130 ms |
| 10,000 declared names | Changing one at the top of 10 MB | 420 ms | 190 ms |
| 10,000 declared names | 100,000 renames in 10 MB | 190 ms | 190 ms |
| A stack | Typing `(` before 30,000 nested pairs | 7 ms | 5 ms |

These are from release builds as JavaScript and as Wasm, in node 22.

| Text | A keystroke, as JavaScript | A keystroke, as Wasm | A full scan, as JavaScript | A full scan, as Wasm |
|-|-|-|-|-|
| 100 KB | 0.2 ms | under 0.01 ms | 45 ms | 7 ms |
| 1 MB | 4.5 ms | under 0.01 ms | 210 ms | 40 ms |
| 10 MB | 42 ms | under 0.01 ms | 1.7 s | 280 ms |

As JavaScript, renaming a word on each of the 24,000 lines of 1 MB in one call takes about 0.4 s.

## How sure each promise is
The tables below mark each promise in one of these ways.

| Mark | What it means |
|-|-|
| Proved | It's proved for any scanner. |
| Proved without inner documents | It's proved for any scanner that makes no documents of its own. |
| Proved for scripts | It's proved for any scanner that does nothing but make the cursor's calls. The proof takes such a scanner as a *script*, which is any series of those calls in which each answer chooses what comes next (scripted.stet). |
| Proved for scripts and the like | It's proved for scripts, and for any other scanner whose answer depends only on its state and on what the cursor recorded. |
| Checked on every call | The package tests it as it runs, and panics if it's false. |
| Only tested | The named tests check it, and no proof does. |

Every proof has these limits:
- It uses Int for your tokens and states. So it doesn't cover values that are `==` and yet differ, as can happen with a Map, a Set, a float or an `==` of your own.
- It assumes that you pass the same scanner to every call.
- It says nothing about speed, and doesn't rule out a scanner that loops forever. Except for the cursor's calls, it doesn't rule out a panic.

### The text and its tokens
| Promise | How sure |
|-|-|
| After any calls of `replace` and `replace_many`, the tokens, their positions and the final state match a full scan. In that scan, `is_at_line_start` says yes exactly at the start of the text and right after a line feed. | Proved for scripts and the like |
| The same holds for tokens and states that hold a Text, a float, a List or a Set, for tokens with their own `==`, and for a scanner that makes documents of its own. | Only tested, in tests/own_types.tests and tests/model.tests |
| The same holds for the stack and the declared names above, which have their own `==`. | Only tested, in test/large_states.sh, and in demo/ against scanners that keep a plain List |
| An accepted `replace` changes just its range. After an accepted `replace_many`, the text is what the edits make in text order. | Proved |
| No token is empty, and they cover the text with no gap or overlap. | Proved |
| `get`, `spans`, `spans_in` and `index_at` agree with one another. | Proved |

### Changes and undoing
| Promise | How sure |
|-|-|
| Applying the change from `replace` to the old tokens gives the new ones. So does applying those from `replace_many`, one by one or all at once. | Proved |
| The change from `replace` has every token that the edit reached into, and is as small as that allows. It never begins or ends by replacing a token that's clear of the edit with an equal one of the same size. | Proved |
| `replace_many` gives one change for each rescan, which has every edited token and is trimmed as `replace` would trim it. | Only tested, in tests/model.tests |
| The undo list has where each new text lies, and what it replaced. | Proved |
| Passing an undo list straight back is never refused, and restores the text, the tokens and the final state. | Proved for scripts and the like |

### Refusals and panics
| Promise | How sure |
|-|-|
| Any refusal leaves the text and the tokens as they were. | Proved |
| `new` fails exactly when a full scan stalls, and says where. | Proved |
| `replace` refuses an edit as invalid exactly when its range is. | Proved |
| `replace` gives the right reason for an invalid edit. | Only tested, in tests/model.tests |
| `replace_many` refuses edits as invalid or overlapping exactly when its table of failures says, and names those edits and that reason. | Proved |
| A valid edit, or a list of them with no overlap, is refused exactly when a full scan of the finished text would stall, and with the same position. | Proved for scripts and the like |
| The failures' messages say what was wrong. | Only tested, in relex.tests, tests/editing.tests and tests/reading.tests |
| Positions don't overflow, and are between characters. The arguments of `slice`, `Change.apply` and `Revision.apply` are in range. | Checked on every call |
| Given such arguments, no call on a document panics. | Only tested, in tests/model.tests |

### Where your scanner is run
| Promise | How sure |
|-|-|
| `replace` starts scanning at the earliest token that looked at the edit, and goes on token by token. | Proved without inner documents |
| `replace` stops at the first old boundary that it reaches in an equal state, at or beyond the edit's end. It may go past one only if the old token there asked whether it started a line, and the answer has changed. | Proved without inner documents |
| `new` and `replace` tell each cursor that its token starts a line exactly when it's at the start of the text or right after a line feed. | Proved without inner documents |
| Each rescan of `replace_many` starts and stops where it should. | Only tested, in tests/model.tests |
| In `replace_many`, the scanner only ever sees the finished text, and its line starts. | Only tested, by its tokens and stalls in tests/model.tests |
| A NaN in the state has an edit rescanned to the end. | Only tested, in tests/own_types.tests |

### The cursor
| Promise | How sure |
|-|-|
| Each call returns and consumes what it should, records exactly how far it looked, and never panics. | Proved, if the test that you give `eat_while` depends only on its character |
| `eat_while` also works with a test that keeps a count. | Only tested, in tests/model.tests |
| `is_at_line_start` consumes nothing and looks at nothing ahead. Before anything is consumed, it says whether the token starts a line, and records that answer. After that, it says whether the last character consumed is a line feed. | Proved |
| A token and the next state are what the scanner returned. The token ends between characters, at the last mark or else after what was consumed, and keeps just the lookahead and the line-start answer that the cursor recorded. | Proved for scripts |
| The scanner's answer depends only on its state, and on the text and the line-start answer that the cursor recorded. | Proved for scripts |
| Your scanner can do no more than a script. That rests on the compiler, which refuses one that copies the cursor, reads its fields, changes a variable outside itself or uses a port. The cursor has no public field, and no call that the proof leaves out. | Only tested, in test/misuse.sh |

### Promises of speed
The limits in these tests leave room for a busy machine.

| Promise | How sure |
|-|-|
| No cursor call slows down in a token of 1 MB, and peeks share their work. | Only tested, in tests/long_tokens.tests |
| Typing in 10 MB is far cheaper than scanning it, at one caret or three. So it is with a scanner that asks about line starts at every token, even if the text is one line. | Only tested, natively and as Wasm, in test/large.stet |
| 100,000 shuffled edits in one call take under 20 full scans, and so does undoing them. | Only tested, natively and as Wasm, in test/many_edits.stet |
| Renames, and drawn lists of edits of many shapes, take under 20 full scans to make or undo. So does having a drawn list refused. | Only tested, in every build, in test/many_edits.stet |
| With a fixed table, a stack or declared names, an edit takes under 20 full scans, or else under a second. That goes for the edits in the timings, for drawn ones, and for ones inside 40,000 brackets or among 40,000 declarations. | Only tested, in every build, in test/large_states.sh |

tests/model.tests makes up edits and scanners, which use every cursor call, and compares each result with a plain full scan. To run all the proofs and tests, run `stet prove` and `stet test --scripts` in this folder. proofs/README.md explains how the proofs fit together.

## Demos
You can run either demo from this folder, as in `stet run demo/highlight.stet`. They're only tested.

demo/highlight.stet is an editor's highlighter, which shows what each edit would repaint.

demo/screenplay.stet checks a screenplay, and rechecks only the passages that changed. Apart from scene headings, it takes a passage for a speech exactly when its first line has a capital letter and no small one, in any alphabet. So names without capitals, as in Chinese or Arabic, aren't recognised. It ignores a byte order mark at the start, whose three bytes belong to the first passage.
