// Checks that one call of many edits takes only a few full scans. other_builds.sh runs it too.
import relex { Edit }
import ./workload { line, open, replace_many, timed, within_limit }

// Renames `total` to `sum` on evenly spaced lines, in one call, and undoes that.
fn check_renames(line_count: Size, spacing: Size, max_scans: Int) {
  text = line.repeat(line_count)
  var document = open("")
  full_scan = timed("a full scan of {text.size} bytes", 1, _ => document = open(text))
  limit = full_scan * max_scans
  original = document.spans()
  edits = List.filled_by(line_count / spacing, index => {
    start = index * spacing * line.size + "let ".size
    Edit { start, end: start + "total".size, text: "sum" }
  })

  revision =
    within_limit("{edits.size} renames", limit, () => { replace_many(edit document, edits) })

  is_right = revision.changes.size == edits.size
    and revision.changes.all(one => one.removed == 1 and one.inserted.size == 1 and one.shift == -2)
    and document.text_size() == text.size - 2 * edits.size
    and document.token_count() == 19 * line_count
    and document.spans() == open(document.text()).spans()
  if not is_right { panic("the renames gave the wrong changes or tokens") }

  _ = within_limit("undoing that", limit, () => replace_many(edit document, revision.undo))
  if document.text() != text or document.spans() != original { panic("the undo was wrong") }
}

fn main() {
  // The limits leave room for a busy machine.
  check_renames(24_000, 1, 20)
  check_renames(240_000, 240, 6)
}
