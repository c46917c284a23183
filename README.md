# relex
Keeps a text's tokens current through edits. You write an ordinary scanner, and relex reruns it only where an edit could matter, and tells you which tokens changed.

Add it with `stet add PATH/TO/relex local/relex`.

```stet
import local/relex { Cursor, Document }

type Token = word | quote | quoted | other

// The state says whether a quotation is open.
fn scan(is_quoting: Bool, edit cursor: Cursor) -> (Token, Bool) {
  if cursor.eat("'") { return (:quote, not is_quoting) }
  if is_quoting {
    cursor.eat_while(char => char != '\'')
    return (:quoted, true)
  }

  if cursor.eat_while(char => char is 'a'..='z') { return (:word, false) }
  cursor.next()
  (:other, false)
}

fn main() {
  var document = Document<Token, Bool>.new("say 'hi' twice", false, scan)
  change = document.replace(5, 7, "hello", scan)
  for span in change.inserted {
    Console.print("{span.token}: {document.slice(span.start, span.end)}")  // quoted: hello
  }
}
```

demo/highlight.stet is an editor's highlighter, and demo/screenplay.stet rechecks only the passages that changed.

## Documents
Positions count UTF-8 bytes, and a range doesn't include its end. A `Span` is a `token` with its `start` and `end`.

| Call | What it does |
|-|-|
| `Document.new(text, state, scanner)` | Scans a whole text. |
| `replace(start, end, text, scanner)` | Inserts, deletes or replaces text, and returns a `Change`. |
| `get(index)`, `token_count()`, `spans()` | Return a token, their number, or all of them. |
| `index_at(position)`, `spans_in(start, end)` | Find the token at a position, or those in a range, such as the screen. |
| `text()`, `slice(start, end)`, `text_size()`, `is_boundary(position)` | Read the text. `slice` panics unless its ends are boundaries, in order. |
| `final_state()` | Returns the state after the last token. |

A `Change` says that from index `first`, `removed` old tokens gave way to the spans in `inserted`, and that all later ones moved by `shift` bytes. If you keep your own list of spans, `change.apply(edit spans)` updates it. A change includes every token whose text was edited, even if its value is the same. It leaves out the tokens at either end that were rescanned and came out the same.

`replace` fails with `InvalidEdit` if the range is reversed, is outside the text or splits a character. Both it and `new` fail with `Stalled` if the scanner returns a token of no size. A failure changes nothing.

## Scanners
A scanner takes a state and a cursor, consumes at least one character, and returns a token and the next state. It's never called at the end of the text. Whitespace needs a token too, and so does text that's in error.

| Cursor call | What it does |
|-|-|
| `peek()`, `peek(ahead)`, `is_at(text)`, `is_at_end()` | Look without consuming. |
| `next()`, `eat(text)`, `eat_while(test)` | Consume a character, a given text, or a run of characters. |
| `consumed()` | Returns what this call has consumed, as for finding a keyword. |
| `mark_end()` | Ends the token here, so that what's consumed afterwards is only lookahead. |

- **Pass the same scanner to every call on a document.** relex can't tell if you don't. To change languages or settings, make a new document.
- **Equal states have to scan alike,** which only needs thought if you define your own `==`.
- **Keep states small,** since each token stores one. Share a large one as a `Frozen`. Leave out line numbers and other counts, or an edit will change every later state, and be rescanned to the end.

## Speed
An edit costs the rescanning, plus the distance from the last edit, since the text and the tokens are kept in gap buffers. Opening a comment may rescan to the end. A token that looked far ahead, such as an unclosed quote, makes each edit in its view rescan from that token.

test/large.stet uses 10 MB of text with 4.6 million tokens. A full scan takes about 200 ms, a keystroke under 1 µs, and an edit at a random place about 7 ms. The first jump across half of the text takes about 85 ms.

## What's proved
These are proved for any scanner, with Int standing for your tokens and states, and for calls that don't panic.
- After any edits, the tokens and positions match a full scan, provided that the scanner's answer depends only on its state and on the text that the cursor recorded. That the cursor records every read is only tested.
- Applying a change to the old tokens gives the new ones, and no token that an edit reached into is left out of it.
- An edit is refused as invalid exactly when its range is. Any refusal leaves the text and the tokens as they were.
- An accepted edit replaces just its range. No token is empty, and they cover the text with no gap or overlap. `get`, `spans` and `index_at` agree with one another.
- The search for where to restart finds the earliest token that looked at the edit, and the rescan stops at the first old boundary at or beyond the edit's end that it reaches in an equal state.

## What's only tested
tests/model.tests makes up scanners and edits, and compares each result with a plain full scan. Beyond the above, it checks that `replace` as a whole rescans exactly the tokens that it has to, that a change is as small as it can be, and that `Stalled` comes exactly when and where a full scan would stall. Other tests cover the cursor's calls, `spans_in` and the demos. That the text stays valid UTF-8 is checked as it's read.
