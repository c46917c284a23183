import ./tests/helpers { at }

// Each character is a token, so a rescan can stop anywhere.
fn scan_char(state: Int, edit cursor: Cursor) -> (Int, Int) {
  cursor.next()
  (0, state)
}

// Rescans "abcd" from its start, after edits to its first character and to one other.
fn rescan_with_second_edit_at(start: Size) -> Rescan<Int, Int> {
  var document = Document<Int, Int>.new("abcd", 0, scan_char)
  document.tokens.seek_first_affected(0)
  splices = [
    Splice { start: 0, end: 1, new_start: 0, new_end: 1 },
    Splice { start, end: start + 1, new_start: start, new_end: start + 1 },
  ]
  rescan(document.tokens, 0, splices, 0, document.content, scan_char)
}

test "a rescan stops short of an edit that it doesn't reach" {
  expect rescan_with_second_edit_at(2) is Rescan { kept_from: 1, next_edit: 1, .. }
}

test "a rescan takes in an edit whose start it reaches exactly" {
  expect rescan_with_second_edit_at(1) is Rescan { kept_from: 2, next_edit: 2, .. }
}

test "text order is by start, then end, then place in the list" {
  expect text_order([at(3, 3), at(1, 3), at(1, 1, "y"), at(1, 1, "x")]) == [2, 3, 1, 0]
}

test "edits may touch, but not overlap" {
  content = GapText.new("abcd")
  expect checked_in_order(content, [at(2, 4), at(2, 2), at(0, 2)]) == [at(0, 2), at(2, 2), at(2, 4)]
  expect checked_in_order(content, [at(1, 2), at(1, 2)]) fails Overlap { earlier: 0, later: 1 }
  expect checked_in_order(content, [at(3, 4), at(1, 2), at(0, 4)]) fails Overlap {
    earlier: 2,
    later: 1,
  }
}

test "the first invalid edit in the list is refused before any overlap" {
  edits = [at(0, 2), at(1, 3), at(0, Int.max_value()), at(0, Int.min_value())]
  expect checked_in_order(GapText.new("abcd"), edits) fails InvalidEditAt {
    index: 2,
    reason: :outside_text,
  }
}

test "a refusal says which edits were wrong" {
  invalid = InvalidEditAt { index: 2, reason: :reversed }
  overlap = Overlap { earlier: 2, later: 0 }
  expect "{invalid}" == "edit 2 is invalid: the edit ends before it starts"
  expect "{overlap}" == "edits 2 and 0 overlap"
}

test "making edits returns the ones that undo them" {
  var content = GapText.new("abcd")
  edits = [at(0, 1, "éé"), at(1, 2), at(4, 4, "z")]
  undo = make_edits(edit content, edits)
  expect content.slice(0, content.size()) == "éécdz"
  expect undo == [at(0, 4, "a"), at(4, 4, "b"), at(6, 7)]
  expect make_edits(edit content, undo) == edits
  expect content.slice(0, content.size()) == "abcd"
}
