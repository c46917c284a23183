// Checks that scanners with much to remember are fast, when they're written as README.md advises.
// other_builds.sh runs it too.
import relex { Change, Document, Edit, Scanner, Span }
import ../demo/brackets
import ../demo/declared_names
import ../demo/fixed_names
import ./workload { line, timed, within_limit }

const line_count = 240_000

// Makes edits in one call, and returns their changes. It panics if they take more than a few full
// scans, or give other tokens than one. The limit leaves room for a busy machine.
fn check<Token: Owned + Copy + Equal, State: Owned + Copy + Equal>(
  job: Str,
  text: Str,
  edits: [Edit],
  state: State,
  scanner: Scanner<Token, State>,
) -> List<Change<Token>> {
  var document = open("", state, scanner)
  full_scan = timed("a full scan", 1, _ => document = open(text, state, scanner))
  revision = within_limit("  {job}", full_scan * 20, () => {
    document.replace_many(edits, scanner) catch e { panic("{e}") }
  })

  expect_that(document.spans() == open(document.text(), state, scanner).spans())
  revision.changes
}

fn open<Token: Owned + Copy + Equal, State: Owned + Copy + Equal>(
  text: Str,
  state: State,
  scanner: Scanner<Token, State>,
) -> Document<Token, State> {
  Document.new(text, state, scanner) catch e { panic("{e}") }
}

fn expect_that(is_right: Bool) {
  if not is_right { panic("the last job gave the wrong tokens or changes") }
}

fn typing(position: Int, text: Str) -> List<Edit> {
  [Edit { start: position, end: position, text }]
}

// Renames `total` on 100,000 of the lines that start at a position.
fn renames(from: Int) -> List<Edit> {
  List.filled_by(100_000, index => {
    start = from + index * line_count / 100_000 * line.size + "let ".size
    Edit { start, end: start + "total".size, text: "name{index}" }
  })
}

fn check_fixed_names() {
  text = line.repeat(line_count)
  state = fixed_names.start()
  opened = check("opening a comment", text, typing(0, "/*"), state, fixed_names.scan)[0].inserted
  expect_that(opened.size == line_count and opened.all(span => span.token == :comment))

  renamed = check("100,000 renames", text, renames(0), state, fixed_names.scan)
  expect_that(renamed.count(change => change.inserted[0].token == :known) == 10_000)
}

fn check_declared_names() {
  heading = "@ " + List.filled_by(10_000, index => "name{index}").join(" ")
  text = heading + "\n" + line.repeat(line_count)
  state = declared_names.no_names()
  changes = check("changing a name", text, typing(heading.size, "x"), state, declared_names.scan)
  span = Span { token: declared_names.Kind.declaration, start: 0, end: heading.size + 1 }
  expect_that(changes == [Change { first: 0, removed: 1, inserted: [span], shift: 1 }])
}

fn nested(depth: Size, inside: Str) -> Text { "(".repeat(depth) + inside + ")".repeat(depth) }

fn check_brackets() {
  var document = open(nested(30_000, ""), brackets.empty(), brackets.scan)
  _ = within_limit("opening a bracket before 30,000", 1s, () => {
    document.replace(0, 0, "(", brackets.scan) catch e { panic("{e}") }
  })

  expect_that(document.token_count() == 60_001)
}

fn check_deep_edit() {
  var document = open(nested(10_000, "a"), brackets.empty(), brackets.scan)
  change = document.replace(10_000, 10_001, "b", brackets.scan) catch e { panic("{e}") }
  span = Span { token: brackets.Kind.other, start: 10_000, end: 10_001 }
  expect_that(change == Change { first: 10_000, removed: 1, inserted: [span], shift: 0 })
}

fn main() {
  check_deep_edit()
  check_fixed_names()
  check_declared_names()
  check_brackets()
}
