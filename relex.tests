// Each character is a token, so a rescan can stop anywhere.
fn scan_char(state: Int, edit cursor: Cursor) -> (Int, Int) {
  cursor.next()
  (0, state)
}

// Rescans "abcd" from its start, after edits to its first character and to one other.
fn rescan_with_second_edit_at(start: Size) -> Rescan<Int, Int> {
  document = Document<Int, Int>.new("abcd", 0, scan_char)
  splices = [
    Splice { start: 0, end: 1, new_start: 0, new_end: 1 },
    Splice { start, end: start + 1, new_start: start, new_end: start + 1 },
  ]
  rescan(document.tokens, 0, splices, 0, "abcd", 0, scan_char)
}

test "a rescan stops short of an edit that it doesn't reach" {
  expect rescan_with_second_edit_at(2) is Rescan { kept_from: 1, next_edit: 1, .. }
}

test "a rescan takes in an edit whose start it reaches exactly" {
  expect rescan_with_second_edit_at(1) is Rescan { kept_from: 2, next_edit: 2, .. }
}
