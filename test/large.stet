// Edits a text of 10 MB, checks the tokens against a full scan, and prints how long each job took.
import random
import relex { Cursor, Document, Edit }
import ./workload { Code, Kind, insert, line, open, replace_many, scan, timed }

const line_count = 240_000

// Makes 100,000 shuffled edits from one end of the text to the other, and undoes them. Returns
// whether that was right, and fast enough.
fn check_many_edits(job: Str, text: Str, inserted: Str, full_scan: Duration) -> Bool {
  var document = open(text), spans = document.spans(), undo = List<Edit>(), rng = random.new(1)
  var edits = List.filled_by(100_000, index => {
    start = index * line_count / 100_000 * line.size + "let ".size
    Edit { start, end: start + "total".size, text: inserted }
  })

  rng.shuffle(edit edits)

  making = timed(job, 1, _ => {
    revision = replace_many(edit document, edits)
    revision.apply(edit spans)
    undo = revision.undo
  })

  is_right = spans == document.spans() and spans == open(document.text()).spans()
  undoing = timed("undoing that", 1, _ => replace_many(edit document, undo).apply(edit spans))
  if not is_right or document.text() != text or spans != open(text).spans() {
    Log.line("{job}: the text is wrong, or the tokens differ from a full scan's")
    return false
  }

  // A pass over the text for each edit would take thousands of full scans.
  if max(making, undoing) > full_scan * 20 {
    Log.line("{job}: it took longer than 20 full scans")
    return false
  }

  true
}

// Returns whether typing on three neighbouring lines is far cheaper than a scan.
fn check_carets(text: Str, full_scan: Duration) -> Bool {
  var document = open(text), carets = List.filled_by(3, row => (line_count / 2 + row) * line.size)
  insert(edit document, carets[0], "")
  typing = timed("100 keystrokes at 3 carets", 10, round => {
    for key in round * 100..(round + 1) * 100 {
      typed = line[key % line.size..][..1]
      edits = carets.map(caret => Edit { start: caret, end: caret, text: typed })
      carets = replace_many(edit document, edits).undo.map(step => step.end)
    }
  })

  if typing > full_scan {
    Log.line("100 keystrokes at 3 carets took longer than one full scan")
  }

  typing <= full_scan
}

// Asks at every token. A # that starts a line makes the line a comment.
fn scan_by_line(is_in_comment: Bool, edit cursor: Cursor) -> (Kind, Bool) {
  if cursor.is_at_line_start() and cursor.eat("#") {
    cursor.eat_while(char => char != '\n')
    return (:comment, is_in_comment)
  }

  scan(is_in_comment, edit cursor)
}

fn open_by_line(text: Str) -> Code {
  Document.new(text, false, scan_by_line) catch e { panic("{e}") }
}

// Returns whether typing is right, and far cheaper than a scan, for a scanner that asks. `ending`
// stands in for each line feed.
fn check_line_starts(job: Str, ending: Str) -> Bool {
  row = line.replace("\n", ending)
  text = row.repeat(line_count)
  var document = open_by_line("")
  full_scan = timed("{job}, a full scan", 1, _ => document = open_by_line(text))
  middle = line_count / 2 * line.size
  document.replace(middle, middle, "", scan_by_line) catch e { panic("{e}") }
  typed = "# note{ending}{row}"
  typing = timed("{job}, 1,000 keystrokes", 100, round => {
    for key in round * 1000..(round + 1) * 1000 {
      (caret, char) = (middle + key, typed[key % typed.size..][..1])
      document.replace(caret, caret, char, scan_by_line) catch e { panic("{e}") }
    }
  })

  if document.spans() != open_by_line(document.text()).spans() {
    Log.line("{job}: the tokens differ from a full scan's")
    return false
  }

  if typing > full_scan {
    Log.line("{job}: 1,000 keystrokes took longer than one full scan")
  }

  typing <= full_scan
}

fn main() -> u8 {
  text = line.repeat(line_count)
  var document = open("")
  full_scan = timed("a full scan", 1, _ => document = open(text))
  Console.print("{document.text_size()} bytes, {document.token_count()} tokens")

  middle = line_count / 2 * line.size
  _ = timed("a first edit in the middle", 1, _ => insert(edit document, middle, " "))
  typing = timed("1,000 keystrokes", 100, round => {
    for key in round * 1000..(round + 1) * 1000 {
      insert(edit document, middle + key, line[key % line.size..][..1])
    }
  })

  _ = timed("opening a comment", 1, _ => insert(edit document, middle, "/*"))
  _ = timed("closing it", 1, _ => insert(edit document, middle + 2, "*/"))
  _ = timed("indenting 100,000 lines", 1, _ => {
    for row in 0..100_000 { insert(edit document, row * (line.size + 2), "  ") }
  })

  var rng = random.new(1)
  _ = timed("an edit at a random place", 20, _ => {
    insert(edit document, rng.below(document.text_size()), "7")
  })

  if document.spans() != open(document.text()).spans() {
    Log.line("the tokens differ from a full scan's")
    return 1
  }

  // Typing is over a thousand times faster than this needs, so a busy machine still passes.
  if typing > full_scan {
    Log.line("1,000 keystrokes took longer than one full scan")
    return 1
  }

  if not check_many_edits("renaming 100,000 places", text, "grand_total", full_scan) { return 1 }
  if not check_many_edits("opening 100,000 comments", text, "/* total", full_scan) { return 1 }
  if not check_carets(text, full_scan) { return 1 }
  if not check_line_starts("asking in short lines", "\n") { return 1 }
  if not check_line_starts("asking in one long line", " ") { return 1 }
  0
}
