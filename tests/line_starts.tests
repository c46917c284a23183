import relex { Change, Cursor, Document, Stalled }
import ./helpers { Watched, at, span }

type Kind = heading | word | other | yes | no

type Language = headings | stalls_at_heading | asks_afterwards

fn Language.scan_kind(self, edit cursor: Cursor) -> Kind {
  if self is :asks_afterwards {
    cursor.next()
    return if cursor.is_at_line_start() { :yes } else { :no }
  }

  if cursor.is_at_line_start() and cursor.is_at("#") {
    if self is :headings { cursor.eat_while(char => char != '\n') }
    return :heading
  }

  if cursor.eat_while(char => char is 'a'..='z') { return :word }
  cursor.next()
  :other
}

fn Language.scan(self, state: Int, edit cursor: Cursor) -> (Kind, Int) {
  (@scan_kind(edit cursor), state)
}

fn open(text: Str, language: Language = :headings) -> Watched<Kind, Int> {
  Watched.new(text, 0, Language.scan(language, _, _))
}

test "a line starts at the start of the text, and after a line feed" {
  expect open("#a\nb#c\n#d").spans() == [
    span(:heading, 0, 2),
    span(:other, 2, 3),
    span(:word, 3, 4),
    span(:other, 4, 5),
    span(:word, 5, 6),
    span(:other, 6, 7),
    span(:heading, 7, 9),
  ]
}

test "no line starts after a space or a lone carriage return" {
  spans = open("a\r\n#b\n #c\r#d").spans()
  expect spans.size == 11
  expect spans.filter(found => found.token.kind is :heading) == [span(:heading, 3, 5)]
}

// Takes a text as one token, asking before each character and once more at the end.
fn answers_in(text: Str) -> List<Bool> {
  document = Document<List<Bool>, Int>.new(text, 0, (state, edit cursor) => {
    var answers: List<Bool> = [cursor.is_at_line_start()]
    while cursor.next() is not none { answers.push(cursor.is_at_line_start()) }
    (answers, state)
  })

  document.spans()[0].token
}

test "a scanner can ask anywhere in a token, and at the end of the text" {
  expect answers_in("é\n\nb\n") == [true, false, true, true, false, true]
  expect answers_in("\r\na") == [true, false, true, false]
}

test "the answer follows what was consumed, and not a mark or a peek" {
  document = Document<List<Bool>, Int>.new("a\nb", 0, (state, edit cursor) => {
    cursor.next()
    cursor.mark_end()
    _ = cursor.peek(1)
    var answers: List<Bool> = [cursor.is_at_line_start()]
    cursor.next()
    answers.push(cursor.is_at_line_start())
    (answers, state)
  })

  first = document.spans()[0]
  expect first.token == [false, true] and (first.start, first.end) == (0, 1)
}

test "the token at an edit's end isn't scanned if its answer stands" {
  var document = open("ab\n#cd\nef")
  expect document.replace(5, 6, "xyz")
    == Change { first: 2, removed: 1, inserted: [span(:heading, 3, 8)], shift: 2 }
  expect document.rescanned() == [span(:heading, 3, 8)]
}

test "each of several edits gets the answer for its own place" {
  var document = open("ab cd\nef gh")
  revision = document.replace_many([at(6, 6, "#"), at(3, 3, "#")])
  expect document.text() == "ab #cd\n#ef gh"
  expect revision.changes == [
    Change { first: 2, removed: 0, inserted: [span(:other, 3, 4)], shift: 1 },
    Change { first: 5, removed: 3, inserted: [span(:heading, 7, 13)], shift: 1 },
  ]
}

test "asking looks at nothing ahead" {
  var document = open("a\nb", :asks_afterwards)
  expect document.spans() == [span(:no, 0, 1), span(:yes, 1, 2), span(:no, 2, 3)]
  document.replace(2, 3, "c")
  expect document.rescanned() == [span(:no, 2, 3)]
}

test "a token that only asks after consuming doesn't depend on what's before it" {
  var document = open("a\nb", :asks_afterwards)
  document.replace(1, 2, "c")
  expect document.rescanned() == [span(:no, 1, 2)]
}

test "the token at an edit's end is scanned if it comes to start a line" {
  var document = open(" #a\nb")
  expect document.replace(0, 1, "\n") == Change {
    first: 0,
    removed: 3,
    inserted: [span(:other, 0, 1), span(:heading, 1, 3)],
    shift: 0,
  }

  expect document.rescanned() == [span(:other, 0, 1), span(:heading, 1, 3)]
}

test "the token at an edit's end is scanned if it comes to start the text" {
  var document = open(" #a\nb")
  document.replace(0, 1, "")
  expect document.rescanned() == [span(:heading, 0, 2)]
}

test "the token at an edit's end is scanned if it no longer starts a line" {
  var document = open(" \n#a\nb")
  document.replace(1, 2, "")
  expect document.rescanned() == [span(:other, 1, 2), span(:word, 2, 3)]
}

test "a token that gets another answer and comes out the same is left out of the change" {
  var document = open(" \nab")
  expect document.replace(1, 2, "") == Change { first: 1, removed: 1, inserted: [], shift: -1 }
  expect document.rescanned() == [span(:word, 1, 3)]
}

test "a rescan that goes on for another answer takes in the edit that it then reaches" {
  var document = open(" \n..")
  revision = document.replace_many([at(1, 2), at(3, 4, "a")])
  expect revision.changes == [
    Change { first: 1, removed: 3, inserted: [span(:other, 1, 2), span(:word, 2, 3)], shift: -1 },
  ]
}

test "an edit is refused if the scanner stalls on its new answer" {
  var document = open("a #b", :stalls_at_heading)
  expect document.replace(1, 2, "\n") fails Stalled { position: 2 }
  expect document.replace_many([at(0, 1), at(1, 2)]) fails Stalled { position: 0 }
  expect document.text() == "a #b" and document.spans() == open("a #b").spans()
}
