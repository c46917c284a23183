// The proofs use Int for tokens and states. These use types that own memory, or have a looser ==.
import relex { Cursor, Document, Edit }

type Tag = letter(Text) | innermost(Char?) | is_open(Bool) | number(F64) | words(Size)

// A capital opens a tag. The order matters to ".", so it's kept in a List, while "?" only asks
// what's in the Set.
data Open { in_order: List<Char> = [], names: Set<Char> = Set() }

fn scan(open: Open, edit cursor: Cursor) -> (Tag, Open) {
  char = cursor.next() else panic("a scanner isn't called at the end")
  var next = copy open
  if char is 'A'..='Z' and next.names.add(char) { next.in_order.push(char) }
  tag: Tag = match char {
    '.' => :innermost(open.in_order.last())
    '?' => :is_open(open.names.has('A'))
    '0' => :number(0.0 / 0.0)
    '(' => :words(count_inside(edit cursor))
    else => :letter(cursor.consumed())
  }

  (tag, next)
}

// A scanner may make documents of its own, as for a language inside a language.
fn count_inside(edit cursor: Cursor) -> Size {
  cursor.eat_while(char => char != ')')
  inner = Document<Bool, Int>.new(cursor.consumed(), 0, scan_word) catch e { panic("{e}") }
  inner.spans().count(span => span.token)
}

fn scan_word(state: Int, edit cursor: Cursor) -> (Bool, Int) {
  is_word = cursor.eat_while(char => char is 'A'..='Z')
  if not is_word { cursor.next() }
  (is_word, state)
}

type Pick = Size where it < 8

test "a user's own types match a full scan" (edits: [(u8, Pick, Pick)]) {
  var document = Document<Tag, Open>.new("AB.?", Open {}, scan), spans = document.spans()
  for (place, removed, pick) in edits {
    start = Int(place) % (document.text_size() + 1)
    end = min(start + removed % 3, document.text_size())
    inserted = ["", "A", "BA", "AB", ".?", "0", "(", ")"][pick]
    document.replace(start, end, inserted, scan).apply(edit spans)

    // They're compared as text, since a NaN isn't equal to itself.
    fresh = Document<Tag, Open>.new(document.text(), Open {}, scan)
    expect "{document.spans()}" == "{fresh.spans()}" and "{spans}" == "{fresh.spans()}"
    expect document.final_state() == fresh.final_state()
  }
}

test "a user's own types match a full scan after several edits at once" (picks: [(Pick, Pick)]) {
  text = "a.?(B)0.".repeat(picks.size)
  var edits = List<Edit>()
  for index, (offset, pick) in picks {
    start = index * 8 + offset
    inserted = ["", "A", "BA", "AB", ".?", "0", "(", ")"][pick]
    edits.push(Edit { start, end: start + 1, text: inserted })
  }

  var document = Document<Tag, Open>.new(text, Open {}, scan), spans = document.spans()
  revision = document.replace_many(edits, scan)
  revision.apply(edit spans)
  fresh = Document<Tag, Open>.new(document.text(), Open {}, scan)
  expect "{document.spans()}" == "{fresh.spans()}" and "{spans}" == "{fresh.spans()}"

  document.replace_many(revision.undo, scan).apply(edit spans)
  original = Document<Tag, Open>.new(text, Open {}, scan)
  expect document.text() == text and "{spans}" == "{original.spans()}"
}

test "a state that keeps its order in a List sees two tags swapped" {
  var document = Document<Tag, Open>.new("AB.", Open {}, scan)
  document.replace(0, 2, "BA", scan)
  expect document.get(2)?.token == Tag.innermost('A')
}

test "a state that isn't equal to itself is rescanned to the end" {
  (initial_state, rescanned) = each((0.0, 1), (0.0 / 0.0, 4))
  var document = Document<Bool, F64>.new("abcd", initial_state, (state, edit cursor) => {
    cursor.next()
    (false, state)
  })

  // These tokens differ from the old ones, so the change has all that were scanned.
  change = document.replace(0, 1, "x", (state, edit cursor) => {
    cursor.next()
    (true, state)
  })

  expect change.inserted.size == rescanned
}
