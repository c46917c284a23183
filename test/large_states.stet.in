// Checks that scanners with much to remember are fast, when they're written as README.md advises.
// large_states.sh runs it.
import random
import relex { Change, Document, Edit, Scanner, Span }
import /demo/brackets
import /demo/declared_names
import /demo/fixed_names
import /test/workload { line, timed, within_limit }

const line_count = 240_000

// This leaves room for a busy machine, even where a full scan is over in a moment.
fn limit_for(full_scan: Duration) -> Duration { max(full_scan * 20, 1s) }

// Makes edits in one call, and returns their changes. It panics if they take more than a few full
// scans, or give other tokens than one.
fn check<Token: Owned + Copy + Equal, State: Owned + Copy + Equal>(
  job: Str,
  text: Str,
  edits: [Edit],
  state: State,
  scanner: Scanner<Token, State>,
) -> List<Change<Token>> {
  var document = open("", state, scanner)
  full_scan = timed("a full scan", 1, _ => document = open(text, state, scanner))
  revision = within_limit("  {job}", limit_for(full_scan), () => {
    document.replace_many(edits, scanner) catch e { panic("{e}") }
  })

  expect_that(document.spans() == open(document.text(), state, scanner).spans())
  revision.changes
}

fn open<Token: Owned + Copy + Equal, State: Owned + Copy + Equal>(
  text: Str,
  state: State,
  scanner: Scanner<Token, State>,
) -> Document<Token, State> {
  Document.new(text, state, scanner) catch e { panic("{e}") }
}

fn expect_that(is_right: Bool) {
  if not is_right { panic("the last job gave the wrong tokens or changes") }
}

fn typing(position: Int, text: Str) -> List<Edit> {
  [Edit { start: position, end: position, text }]
}

// Renames `total` on 100,000 of the lines that start at a position.
fn renames(from: Int) -> List<Edit> {
  List.filled_by(100_000, index => {
    start = from + index * line_count / 100_000 * line.size + "let ".size
    Edit { start, end: start + "total".size, text: "name{index}" }
  })
}

fn check_fixed_names(scanner: Scanner<fixed_names.Kind, Bool>) {
  text = line.repeat(line_count)
  opened = check("opening a comment", text, typing(0, "/*"), false, scanner)[0].inserted
  expect_that(opened.size == line_count and opened.all(span => span.token == :comment))

  renamed = check("100,000 renames", text, renames(0), false, scanner)
  expect_that(renamed.count(change => change.inserted[0].token == :known) == 10_000)
}

fn check_declared_names() {
  heading = "@ " + List.filled_by(10_000, index => "name{index}").join(" ")
  text = heading + "\n" + line.repeat(line_count)
  state = declared_names.no_names()
  changes = check("changing a name", text, typing(heading.size, "x"), state, declared_names.scan)
  span = Span { token: declared_names.Kind.declaration, start: 0, end: heading.size + 1 }
  expect_that(changes == [Change { first: 0, removed: 1, inserted: [span], shift: 1 }])

  renamed = check("100,000 renames", text, renames(heading.size + 1), state, declared_names.scan)
  expect_that(renamed.count(change => change.inserted[0].token == :declared) == 10_000)
}

fn nested(depth: Size, inside: Str) -> Text { "(".repeat(depth) + inside + ")".repeat(depth) }

fn check_brackets() {
  var document = open("", brackets.empty(), brackets.scan)
  full_scan = timed("a full scan", 1, _ => {
    document = open(nested(30_000, ""), brackets.empty(), brackets.scan)
  })

  _ = within_limit("  opening a bracket before 30,000", limit_for(full_scan), () => {
    document.replace(0, 0, "(", brackets.scan) catch e { panic("{e}") }
  })

  expect_that(document.token_count() == 60_001)
}

fn check_deep_edit() {
  var document = open(nested(10_000, "a"), brackets.empty(), brackets.scan)
  change = document.replace(10_000, 10_001, "b", brackets.scan) catch e { panic("{e}") }
  span = Span { token: brackets.Kind.other, start: 10_000, end: 10_001 }
  expect_that(change == Change { first: 10_000, removed: 1, inserted: [span], shift: 0 })
}

// Edits one byte at each of `count` drawn places, to one of the given texts.
fn draw_edits(edit rng: random.Rng, text: Str, count: Size, texts: [Str]) -> List<Edit> {
  List.filled_by(count, index => {
    start = index * text.size / count + rng.below(text.size / count)
    Edit { start, end: start + 1, text: texts[rng.below(texts.size)] }
  })
}

// A state costs an edit in three ways: when it's made, when it's compared with an equal one, and
// when it's compared with one that differs only in its oldest part. This tries each, on a state
// that grows with each row of the text. `others` are the texts that drawn edits choose from.
fn check_growing_state<Token: Owned + Copy + Equal, State: Owned + Copy + Equal>(
  row: fn(Int) -> Text,
  first_row: Str,
  others: [Str],
  state: State,
  scanner: Scanner<Token, State>,
) {
  var rng = random.new(1)
  rows = List.filled_by(40_000, index => "      " + row(index))
  text = rows.join("")

  // A full scan is the measure of the rest, so it mustn't grow faster than the text.
  small = rows[..rows.size / 100].join("")
  scans = timed("100 scans of a hundredth", 1, _ => {
    for _ in 0..100 { _ = open(small, state, scanner) }
  })

  _ = within_limit("  a full scan", limit_for(scans), () => open(text, state, scanner))

  var spaces = List<Edit>(), start = 0
  for one in rows {
    spaces.push(Edit { start: start + 2, end: start + 3, text: "a" })
    start += one.size
  }

  expect_that(check("an edit in every row", text, spaces, state, scanner).size == rows.size)
  first = Edit { start: 0, end: rows[0].size, text: first_row }
  _ = check("changing the first row", text, [first], state, scanner)
  for count in [1, 100, 10_000] {
    _ = check(
      "{count} drawn edits",
      text,
      draw_edits(edit rng, text, count, others),
      state,
      scanner,
    )
  }
}

fn main() {
  check_deep_edit()
  names = Set.of(List.filled_by(10_000, index => "name{index}"))
  check_fixed_names((state, edit cursor) => fixed_names.scan(names, state, edit cursor))
  check_declared_names()
  check_brackets()
  check_growing_state(_ => "(", "[", ["", "(", "[", ")", "]"], brackets.empty(), brackets.scan)
  check_growing_state(
    index => "name{index / 2} @name{index}\n",
    "@other\n",
    ["", "@", "\n", " ", "1"],
    declared_names.no_names(),
    declared_names.scan,
  )
}
