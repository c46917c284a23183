// Checks that scanners with much to remember are fast, when they're written as README.md advises.
// large_states.sh runs it.
import random
import relex { Change, Edit, Scanner, Span }
import /demo/brackets
import /demo/declared_names
import /demo/fixed_names
import /test/timing { Job, open, open_timed }
import /test/workload { line, renames }

const line_count = 240_000

// This leaves room for a busy machine, even where a full scan is over in a moment.
fn limit_for(full_scan: Duration) -> Duration { max(full_scan * 20, 1s) }

// Opens a text and makes edits in one call, which may take a few full scans. Their changes have to
// pass `are_right`.
fn check_edits<Token: Owned + Copy + Equal, State: Owned + Copy + Equal>(
  name: Str,
  text: Str,
  edits: [Edit],
  state: State,
  scanner: Scanner<Token, State>,
  are_right: fn([Change<Token>]) -> Bool,
) {
  var (document, full_scan) = open_timed(text, state, scanner)
  job = Job { name, limit: limit_for(full_scan) }
  revision = job.replace_many(edit document, edits, state, scanner)
  job.check(are_right(revision.changes), "the changes are wrong")
}

fn typing(position: Int, text: Str) -> List<Edit> {
  [Edit { start: position, end: position, text }]
}

fn check_fixed_names(scanner: Scanner<fixed_names.Kind, Bool>) {
  text = line.repeat(line_count)
  check_edits("opening a comment", text, typing(0, "/*"), false, scanner, changes => {
    opened = changes[0].inserted
    opened.size == line_count and opened.all(span => span.token == :comment)
  })

  edits = renames(0, line_count, 100_000, index => "name{index}")
  check_edits("100,000 renames with fixed names", text, edits, false, scanner, changes => {
    changes.count(change => change.inserted[0].token == :known) == 10_000
  })
}

fn check_declared_names() {
  heading = "@ " + List.filled_by(10_000, index => "name{index}").join(" ")
  text = heading + "\n" + line.repeat(line_count)
  state = declared_names.no_names()
  typed = typing(heading.size, "x")
  check_edits("changing a declared name", text, typed, state, declared_names.scan, changes => {
    span = Span { token: declared_names.Kind.declaration, start: 0, end: heading.size + 1 }
    changes == [Change { first: 0, removed: 1, inserted: [span], shift: 1 }]
  })

  edits = renames(heading.size + 1, line_count, 100_000, index => "name{index}")
  check_edits(
    "100,000 renames with declared names",
    text,
    edits,
    state,
    declared_names.scan,
    changes => {
      changes.count(change => change.inserted[0].token == :declared) == 10_000
    },
  )
}

fn nested(depth: Size, inside: Str) -> Text { "(".repeat(depth) + inside + ")".repeat(depth) }

fn check_brackets() {
  var (document, full_scan) = open_timed(nested(30_000, ""), brackets.empty(), brackets.scan)
  job = Job { name: "opening a bracket before 30,000", limit: limit_for(full_scan) }
  job.time(1, _ => document.replace(0, 0, "(", brackets.scan))
  job.check(document.token_count() == 60_001, "the tokens are wrong")
}

fn check_deep_edit() {
  var document = open(nested(10_000, "a"), brackets.empty(), brackets.scan)
  job = Job { name: "an edit inside 10,000 brackets" }
  job.time(1, _ => {
    change = document.replace(10_000, 10_001, "b", brackets.scan)
    span = Span { token: brackets.Kind.other, start: 10_000, end: 10_001 }
    job.check(
      change == Change { first: 10_000, removed: 1, inserted: [span], shift: 0 },
      "the change is wrong",
    )
  })
}

// Edits one byte at each of `count` drawn places, to one of the given texts.
fn draw_edits(edit rng: random.Rng, text: Str, count: Size, texts: [Str]) -> List<Edit> {
  List.filled_by(count, index => {
    start = index * text.size / count + rng.below(text.size / count)
    Edit { start, end: start + 1, text: texts[rng.below(texts.size)] }
  })
}

// A state costs an edit in three ways: when it's made, when it's compared with an equal one, and
// when it's compared with one that differs only in its oldest part. This tries each, on a state
// that grows with each row of the text. `others` are the texts that drawn edits choose from.
fn check_growing_state<Token: Owned + Copy + Equal, State: Owned + Copy + Equal>(
  row: fn(Int) -> Text,
  first_row: Str,
  others: [Str],
  state: State,
  scanner: Scanner<Token, State>,
) {
  var rng = random.new(1)
  rows = List.filled_by(40_000, index => "      " + row(index))
  text = rows.join("")

  // A full scan is the measure of the rest, so it mustn't grow faster than the text.
  small = rows[..rows.size / 100].join("")
  scans = Job { name: "100 scans of a hundredth" }.time(1, _ => {
    for _ in 0..100 { _ = open(small, state, scanner) }
  })

  whole = Job { name: "one scan of the whole", limit: limit_for(scans) }
  whole.time(1, _ => _ = open(text, state, scanner))

  var spaces = List<Edit>(), start = 0
  for one in rows {
    spaces.push(Edit { start: start + 2, end: start + 3, text: "a" })
    start += one.size
  }

  check_edits(
    "an edit in every row",
    text,
    spaces,
    state,
    scanner,
    changes => changes.size == rows.size,
  )

  // The rest are only compared with a full scan.
  first = Edit { start: 0, end: rows[0].size, text: first_row }
  check_edits("changing the first row", text, [first], state, scanner, _ => true)
  for count in [1, 100, 10_000] {
    edits = draw_edits(edit rng, text, count, others)
    check_edits("{count} drawn edits", text, edits, state, scanner, _ => true)
  }
}

fn main() {
  check_deep_edit()
  names = Set.of(List.filled_by(10_000, index => "name{index}"))
  check_fixed_names((state, edit cursor) => fixed_names.scan(names, state, edit cursor))
  check_declared_names()
  check_brackets()
  check_growing_state(_ => "(", "[", ["", "(", "[", ")", "]"], brackets.empty(), brackets.scan)
  check_growing_state(
    index => "name{index / 2} @name{index}\n",
    "@other\n",
    ["", "@", "\n", " ", "1"],
    declared_names.no_names(),
    declared_names.scan,
  )
}
