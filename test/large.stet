// Checks that typing in a text of 10 MB is far cheaper than scanning it, and times other single
// edits there.
import random
import relex { Cursor, Edit, Scanner }
import ./timing { Job, open_timed }
import ./workload { Code, Kind, line, scan }

const line_count = 240_000
const middle = line_count / 2 * line.size

// Times a first edit in the middle, and then types a text there over and over. Typing is over a
// thousand times faster than its limit, so a busy machine still passes.
fn type_in_middle(
  job: Job,
  edit document: Code,
  first: Str,
  typed: Str,
  scanner: Scanner<Kind, Bool>,
) {
  Job { name: "a first edit in the middle" }.time(
    1,
    _ => document.replace(middle, middle, first, scanner),
  )
  job.time(100, round => {
    for key in round * 1000..(round + 1) * 1000 {
      document.replace(middle + key, middle + key, typed[key % typed.size..][..1], scanner)
    }
  })
}

fn insert(edit document: Code, position: Int, text: Str) {
  document.replace(position, position, text, scan)
}

fn check_single_edits() {
  var (document, full_scan) = open_timed(line.repeat(line_count), false, scan)
  Console.print("{document.token_count()} tokens")
  typing = Job { name: "1,000 keystrokes", limit: full_scan }
  type_in_middle(typing, edit document, " ", line, scan)

  Job { name: "opening a comment" }.time(1, _ => insert(edit document, middle, "/*"))
  Job { name: "closing it" }.time(1, _ => insert(edit document, middle + 2, "*/"))
  Job { name: "indenting 100,000 lines" }.time(1, _ => {
    for row in 0..100_000 { insert(edit document, row * (line.size + 2), "  ") }
  })

  var rng = random.new(1)
  Job { name: "an edit at a random place" }.time(20, _ => {
    insert(edit document, rng.below(document.text_size()), "7")
  })

  Job { name: "all the single edits" }.compare_with_full_scan(document, false, scan)
}

// Types on three neighbouring lines at once.
fn check_carets() {
  var (document, full_scan) = open_timed(line.repeat(line_count), false, scan)
  var carets = List.filled_by(3, row => middle + row * line.size)
  insert(edit document, middle, "")
  job = Job { name: "100 keystrokes at 3 carets", limit: full_scan }
  job.time(10, round => {
    for key in round * 100..(round + 1) * 100 {
      typed = line[key % line.size..][..1]
      edits = carets.map(caret => Edit { start: caret, end: caret, text: typed })
      carets = document.replace_many(edits, scan).undo.map(step => step.end)
    }
  })
}

// Asks at every token. A # that starts a line makes the line a comment.
fn scan_by_line(is_in_comment: Bool, edit cursor: Cursor) -> (Kind, Bool) {
  if cursor.is_at_line_start() and cursor.eat("#") {
    cursor.eat_while(char => char != '\n')
    return (:comment, is_in_comment)
  }

  scan(is_in_comment, edit cursor)
}

// Types with a scanner that asks about line starts. `ending` stands in for each line feed.
fn check_line_starts(place: Str, ending: Str) {
  row = line.replace("\n", ending)
  var (document, full_scan) = open_timed(row.repeat(line_count), false, scan_by_line)
  job = Job { name: "1,000 keystrokes, asking {place}", limit: full_scan }
  type_in_middle(job, edit document, "", "# note{ending}{row}", scan_by_line)
  job.compare_with_full_scan(document, false, scan_by_line)
}

fn main() {
  check_single_edits()
  check_carets()
  check_line_starts("in short lines", "\n")
  check_line_starts("in one long line", " ")
}
