// Checks that one call of many edits takes only a few full scans. With --short, it leaves out the
// two longest jobs.
import random
import relex { Cursor, Edit }
import ./timing { Job, open, open_timed }
import ./workload { Code, Kind, line, renames, scan }

// Passes an undo list back, within its job's limit. That has to restore the text.
fn check_undo(job: Job, edit document: Code, undo: [Edit], text: Str) {
  undoing = Job { ..job, name: "{job.name}, undone" }
  undoing.replace_many(edit document, undo, false, scan)
  undoing.check(document.text() == text, "the text wasn't put back")
}

// Renames `total` to `sum` on evenly spaced lines, which gives a small change for each.
fn check_renames(line_count: Size, count: Size, max_scans: Int) {
  text = line.repeat(line_count)
  var (document, full_scan) = open_timed(text, false, scan)
  job = Job { name: "{count} renames", limit: full_scan * max_scans }
  revision = job.replace_many(edit document, renames(0, line_count, count, _ => "sum"), false, scan)
  is_right = revision.changes.size == count
    and revision.changes.all(one => one.removed == 1 and one.inserted.size == 1 and one.shift == -2)
    and document.text_size() == text.size - 2 * count
    and document.token_count() == 19 * line_count
  job.check(is_right, "the changes or the tokens are wrong")
  check_undo(job, edit document, revision.undo, text)
}

// Makes 100,000 shuffled edits from one end of 10 MB to the other. A pass over the text for each
// would take thousands of full scans.
fn check_shuffled_renames(new_name: Str) {
  line_count = 240_000
  text = line.repeat(line_count)
  var (document, full_scan) = open_timed(text, false, scan)
  var edits = renames(0, line_count, 100_000, _ => new_name), rng = random.new(1)
  rng.shuffle(edit edits)
  job = Job { name: "{edits.size} shuffled renames to {new_name}", limit: full_scan * 20 }
  revision = job.replace_many(edit document, edits, false, scan)
  check_undo(job, edit document, revision.undo, text)
}

// Where a list's edits lie. Each kind asks something different of the text's storage.
type Placing = everywhere | at_one_place | at_both_ends | inside_one_token

// The new texts that a list's edits choose from, and the most characters that each replaces.
table Effect | texts: List<Text>                      | max_removed: Size {
  growing    | ["x", "é 7", "longer_than_the_rest\n"] | 0
  shrinking  | [""]                                   | 3
  mixed      | ["", "a", "🙂(", "/* */"]              | 3
}

fn draw_edits(edit rng: random.Rng, text: Str, placing: Placing, effect: Effect) -> List<Edit> {
  count = 10_000
  var edits = List<Edit>(), end = if placing == :at_one_place { text.size / 2 } else { 0 }
  for index in 0..count {
    earliest = match placing {
      :everywhere | :inside_one_token => index * text.size / count
      :at_one_place => end
      :at_both_ends => if index < count / 2 { end } else { text.size * 9 / 10 }
    }

    start = text.first_bytes(max(earliest, end)).size
    end = start + text[start..].first_chars(rng.below(effect.max_removed + 1)).size
    edits.push(Edit { start, end, text: effect.texts[rng.below(effect.texts.size)] })
  }

  rng.shuffle(edit edits)
  edits
}

fn scan_or_stall(is_in_comment: Bool, edit cursor: Cursor) -> (Kind, Bool) {
  if cursor.is_at("?") { return (:symbol, is_in_comment) }
  scan(is_in_comment, edit cursor)
}

// Makes a drawn list, undoes it, and has it refused by a stall at its very end. None of those may
// cost a pass over the text for each edit, and nor may applying the changes.
fn check_drawn_edits(edit rng: random.Rng, placing: Placing, effect: Effect, limit: Duration) {
  row = if placing == :inside_one_token { "pricetotalweight" } else { "цена = 12 * total(x)\n" }
  text = row.repeat(1_000_000 / row.size) + "\n*/"
  var document = open(text, false, scan)
  edits = draw_edits(edit rng, text, placing, effect)
  job = Job { name: "{effect} edits {placing}", limit }
  revision = job.replace_many(edit document, edits, false, scan)
  check_undo(job, edit document, revision.undo, text)

  stalling = edits + [Edit { start: text.size, end: text.size, text: "?" }]
  refusing = Job { ..job, name: "{job.name}, refused" }
  var is_refused = false
  refusing.time(1, _ => {
    _ = document.replace_many(stalling, scan_or_stall) catch _ { is_refused = true }
  })

  refusing.check(is_refused and document.text() == text, "the text wasn't left as it was")
  refusing.compare_with_full_scan(document, false, scan)
}

fn main() {
  // The limits leave room for a busy machine.
  check_renames(24_000, 24_000, 20)
  check_renames(240_000, 1000, 6)
  if not Env.args().any(arg => arg == "--short") {
    check_shuffled_renames("grand_total")
    check_shuffled_renames("/* total")
  }

  var rng = random.new(1)
  scanning = Job { name: "a full scan of 1 MB" }
  full_scan = scanning.time(3, _ => _ = open(line.repeat(24_000), false, scan))
  for placing in Placing.all {
    for effect in Effect.all { check_drawn_edits(edit rng, placing, effect, full_scan * 20) }
  }
}
