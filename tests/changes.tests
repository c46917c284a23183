import relex { Change, Span }
import ./language { Kind, open, scan_or_stall }

// Makes one edit, and checks that its change turns the old tokens into the new ones.
fn change_for(text: Str, start: Int, end: Int, inserted: Str) -> Change<Kind> {
  var document = open(text), spans = document.spans()
  change = document.replace(start, end, inserted, scan_or_stall)
  change.apply(edit spans)
  expect spans == document.spans()
  change
}

fn span(token: Kind, start: Size, end: Size) -> Span<Kind> { Span { token, start, end } }

test "typing in a word reports that word, and shifts the rest" {
  expect change_for("a bc d", 3, 3, "é")
    == Change { first: 2, removed: 1, inserted: [span(:word, 2, 6)], shift: 2 }
}

test "a token whose text changed is reported, though its value and place are the same" {
  expect change_for("a bc d", 2, 3, "x")
    == Change { first: 2, removed: 1, inserted: [span(:word, 2, 4)], shift: 0 }
}

test "tokens that only looked at the edit aren't reported" {
  expect change_for("'a b 1", 5, 6, "22")
    == Change { first: 5, removed: 1, inserted: [span(:number, 5, 7)], shift: 1 }
}

test "tokens that only changed state aren't reported" {
  expect change_for("a b c", 1, 1, "(")
    == Change { first: 1, removed: 0, inserted: [span(:symbol, 1, 2)], shift: 1 }
}

test "a token beside the edit is reported if its value changed" {
  expect change_for("$ ", 1, 2, "")
    == Change { first: 0, removed: 2, inserted: [span(:last_symbol, 0, 1)], shift: -1 }
}

test "deleting a whole token inserts none" {
  expect change_for("a+ b", 1, 2, "") == Change { first: 1, removed: 1, inserted: [], shift: -1 }
}

test "among equal tokens, the one at the edit is reported" {
  expect change_for("++++", 2, 2, "+")
    == Change { first: 2, removed: 0, inserted: [span(:symbol, 2, 3)], shift: 1 }
}
