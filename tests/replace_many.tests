import relex { Change, Cursor, Edit, InvalidEditAt, Overlap, Stalled }
import ./helpers { Token, Watched, at, span }
import ./quotes { Kind, scan }

// It stalls at a "!" outside a quotation.
fn scan_or_stall(is_quoting: Bool, edit cursor: Cursor) -> (Kind, Bool) {
  if not is_quoting and cursor.is_at("!") { return (:other, false) }
  scan(is_quoting, edit cursor)
}

fn open(text: Str) -> Watched<Kind, Bool> { Watched.new(text, false, scan_or_stall) }

fn change(
  first: Size,
  removed: Size,
  spans: [(Kind, Size, Size)],
  shift: Int,
) -> Change<Token<Kind>> {
  inserted = spans.map(((kind, start, end)) => span(kind, start, end))
  Change { first, removed, inserted, shift }
}

type Outcome {
  text: Text,
  changes: List<Change<Token<Kind>>>,
  undo: List<Edit>,
  scanned: List<Text>,
}

// Makes the edits, and checks the tokens, the changes and the undo list against full scans.
fn edited(text: Str, edits: [Edit]) -> Outcome {
  var document = open(text), spans = document.spans()
  revision = document.replace_many(edits)
  finished = document.text()
  for step in revision.changes { step.apply(edit spans) }
  expect spans == document.spans() and spans == open(finished).spans()

  var at_once = open(text).spans()
  revision.apply(edit at_once)
  expect at_once == spans

  scanned = document.rescanned().map(found => copy finished[found.start..found.end])
  document.replace_many(revision.undo)
  expect document.text() == text and document.spans() == open(text).spans()
  Outcome { text: finished, changes: revision.changes, undo: revision.undo, scanned }
}

fn is_as_opened(document: Watched<Kind, Bool>, text: Str) -> Bool {
  document.text() == text
    and document.spans() == open(text).spans()
    and document.rescanned().is_empty()
}

test "edits that are apart get a change each" {
  outcome = edited("say 'hi' twice", [at(9, 14, "no"), at(0, 3, "shout")])
  expect outcome.text == "shout 'hi' no"
  expect outcome.changes == [change(0, 1, [(:word, 0, 5)], 2), change(6, 1, [(:word, 11, 13)], -3)]
  expect outcome.scanned == ["shout", "no"]
  expect outcome.undo == [at(0, 5, "say"), at(11, 13, "twice")]
}

test "a pair of quotes is rescanned only as far as the second" {
  outcome = edited("aa bb cc dd ee", [at(3, 3, "'"), at(8, 8, "'")])
  expect outcome.text == "aa 'bb cc' dd ee"
  expect outcome.changes == [change(2, 3, [(:quote, 3, 4), (:quoted, 4, 9), (:quote, 9, 10)], 2)]
  expect outcome.scanned == ["'", "bb cc", "'"]
}

test "edits that touch land in text order" {
  outcome = edited("abcd", [at(3, 3, "z"), at(1, 3, "m"), at(1, 1, "x"), at(1, 1, "y")])
  expect outcome.text == "axymzd"
  expect outcome.changes == [change(0, 1, [(:word, 0, 6)], 2)]
  expect outcome.undo == [at(1, 2), at(2, 3), at(3, 4, "bc"), at(4, 5)]
}

test "the first invalid edit is refused, though earlier ones overlap" {
  var document = open("é abc")
  edits = [at(3, 5), at(4, 6), at(1, 2), at(5, 4)]
  expect document.replace_many(edits) fails InvalidEditAt { index: 2, reason: :splits_character }
  expect is_as_opened(document, "é abc")
}

test "edits that overlap are named in text order" {
  var document = open("é abc")
  edits = [at(4, 4, "x"), at(0, 2), at(3, 6)]
  expect document.replace_many(edits) fails Overlap { earlier: 2, later: 0 }
  expect is_as_opened(document, "é abc")
}

test "edits that would each stall are accepted together" {
  expect edited("a 'b!' c", [at(2, 3)]) fails Stalled { position: 3 }
  expect edited("a 'b!' c", [at(4, 4, "'")]) fails Stalled { position: 5 }
  outcome = edited("a 'b!' c", [at(2, 3), at(4, 4, "'")])
  expect outcome.text == "a b'!' c"
  expect outcome.changes == [change(2, 2, [(:word, 2, 3), (:quote, 3, 4), (:quoted, 4, 5)], 0)]
}

test "a stall in a later rescan leaves the earlier tokens as they were" {
  var document = open("a 'b!' c")
  edits = [at(0, 1, "xyz"), at(8, 8, "!")]
  expect document.replace_many(edits) fails Stalled { position: 10 }
  expect is_as_opened(document, "a 'b!' c")
}

test "an empty list does nothing" {
  expect edited("say 'hi' twice", [])
    == Outcome { text: "say 'hi' twice", changes: [], undo: [], scanned: [] }
}

test "a list of one edit gives the change that replace gives" {
  var document = open("say 'hi' twice")
  expected = change(3, 1, [(:quoted, 5, 10)], 3)
  expect edited(document.text(), [at(5, 7, "hello")]).changes == [expected]
  expect document.replace(5, 7, "hello") == expected
}

test "a change is kept even if it's empty" {
  expect edited("a b c", [at(1, 1), at(4, 4)]).changes == [change(1, 0, [], 0), change(4, 0, [], 0)]
}

test "a rescan that ends exactly at the next edit takes it in" {
  expect edited("++++", [at(0, 1), at(1, 2)]).changes == [change(0, 2, [], -2)]
  expect edited("++++", [at(0, 1), at(2, 3)]).changes
    == [change(0, 1, [], -1), change(1, 1, [], -1)]
}

test "several edits can fill an empty text, or empty a full one" {
  expect edited("", [at(0, 0, "a"), at(0, 0, "b")]).changes == [change(0, 0, [(:word, 0, 2)], 2)]
  expect edited("a b", [at(1, 3), at(0, 1)]).undo == [at(0, 0, "a"), at(0, 0, " b")]
}
