// Worked examples of the whole interface, in the language of README.md's first example.
import relex { Change, Document, Revision, Span }
import sim
import tasks
import ./helpers { at }
import ./quotes { Kind, scan }

fn open(text: Str) -> Document<Kind, Bool> { Document.new(text, false, scan) }

fn span(token: Kind, start: Size, end: Size) -> Span<Kind> { Span { token, start, end } }

test "an edit that leaves the text as it was reports any token that it reaches into" {
  var document = open("say 'hi' twice")
  reported = Change { first: 3, removed: 1, inserted: [span(:quoted, 5, 7)], shift: 0 }
  expect document.replace(5, 7, "hi", scan) == reported
  expect document.replace(6, 6, "", scan) == reported
  expect document.replace(4, 4, "", scan) == Change { first: 2, removed: 0, inserted: [], shift: 0 }
  expect document.text() == "say 'hi' twice"
}

test "a range is refused as reversed first, and then as outside the text" {
  var document = open("aé")
  expect document.replace(9, 2, "x", scan) fails :reversed
  expect document.replace(2, 9, "x", scan) fails :outside_text
  expect document.replace(2, 2, "x", scan) fails :splits_character
}

test "edits may split a grapheme and a CR LF" {
  var document = open("e\u{301}\r\n")
  expect document.replace_many([at(4, 4, "y"), at(1, 1, "x")], scan).changes == [
    Change { first: 0, removed: 1, inserted: [span(:word, 0, 2)], shift: 1 },
    Change { first: 3, removed: 0, inserted: [span(:word, 5, 6)], shift: 1 },
  ]
  expect document.spans() == [
    span(:word, 0, 2),
    span(:other, 2, 4),
    span(:other, 4, 5),
    span(:word, 5, 6),
    span(:other, 6, 7),
  ]
}

test "undoing an undo makes the edits again" {
  var document = open("say 'hi' twice")
  made = document.replace_many([at(9, 14, "no"), at(0, 3, "shout")], scan)
  redo = document.replace_many(made.undo, scan).undo
  expect redo == [at(0, 3, "shout"), at(9, 14, "no")]
  expect document.replace_many(redo, scan) == made
  expect document.text() == "shout 'hi' no"
}

test "an edit leaves a copy of the document as it was" {
  var document = open("say 'hi' twice")
  before = copy document
  expect document.replace(7, 8, "", scan)
    == Change { first: 3, removed: 4, inserted: [span(:quoted, 5, 13)], shift: -1 }
  expect document.token_count() == 4 and document.final_state()
  expect document.index_at(12) == 3 and document.index_at(13) is none
  expect document.spans_in(4, 6) == [span(:quote, 4, 5), span(:quoted, 5, 13)]
  expect before.text() == "say 'hi' twice" and before.token_count() == 7
  expect not before.final_state()
}

test "a slice that splits a character panics" {
  sim.allow_panics(1)
  document = open("aé")
  expect tasks.isolated(() => document.slice(0, 2)) fails tasks.StopReport { reason: :panic, .. }
}

test "applying a change to a list that's too short panics" {
  sim.allow_panics(1)
  var document = open("say 'hi' twice")
  too_few = copy document.spans()[..3]
  change = document.replace(9, 14, "no", scan)
  revision = Revision { changes: [change], undo: [] }
  is_whole_revision = each(false, true)
  expect tasks.isolated(() => {
    var spans = copy too_few
    if is_whole_revision { revision.apply(edit spans) } else { change.apply(edit spans) }
    spans
  }) fails tasks.StopReport { reason: :panic, .. }
}
