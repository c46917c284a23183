import relex { InvalidEdit, Stalled }
import ./language { Nesting, open, scan_or_stall, shown }

// Shows the tokens after one edit.
fn edited(text: Str, start: Int, end: Int, inserted: Str) -> Text {
  var document = open(text)
  document.replace(start, end, inserted, scan_or_stall)
  shown(document)
}

test "an edit can join and split tokens" {
  expect edited("a b", 1, 2, "") == "word[ab]"
  expect edited("ab", 1, 1, " ") == "word[a] space[ ] word[b]"
}

test "an edit reaches back to a token that looked ahead" {
  expect edited("1.a", 2, 3, "5") == "number[1.5]"
  expect edited("'a b c", 6, 6, "'") == "quoted['a b c']"
}

test "appending rescans a token that checked for the end" {
  expect edited("$", 1, 1, " ") == "symbol[$] space[ ]"
  expect edited("$ ", 1, 2, "") == "last_symbol[$]"
}

test "appending carries on from the final state" {
  expect edited("/*", 2, 2, "a") == "open[/*] comment[a]"
}

test "opening a comment changes all that follows" {
  expect edited("a b", 0, 0, "/*") == "open[/*] comment[a] comment[ b]"
}

test "a document can be emptied and filled again" {
  var document = open("/* a")
  document.replace(0, 4, "", scan_or_stall)
  expect document.token_count() == 0 and document.final_state() == Nesting {}
  document.replace(0, 0, "b", scan_or_stall)
  expect shown(document) == "word[b]"
}

test "an invalid edit is refused" {
  expect edited("aé", 1, 0, "") fails :reversed
  expect edited("aé", Int.max_value(), Int.min_value(), "") fails :reversed
  expect edited("aé", each(Int.min_value(), -1), 1, "") fails :outside_text
  expect edited("aé", 0, each(4, Int.max_value()), "") fails :outside_text
  expect edited("aé", 2, 3, "") fails :splits_character
  expect edited("aé", 1, 2, "") fails :splits_character
}

test "an invalid edit says what was wrong" {
  expect "{InvalidEdit.reversed}" == "the edit ends before it starts"
  expect "{InvalidEdit.outside_text}" == "the edit reaches outside the text"
  expect "{InvalidEdit.splits_character}" == "the edit starts or ends inside a character"
}

test "a stall far beyond the edit leaves the document as it was" {
  var document = open("a /* b ?! */ c")
  before = shown(document)
  expect document.replace(2, 4, "é1 ", scan_or_stall) fails Stalled { position: 9 }
  expect shown(document) == before and document.text() == "a /* b ?! */ c"
  document.replace(14, 14, "d", scan_or_stall)
  expect shown(document) == shown(open("a /* b ?! */ cd"))
}
