// Checks that one call of many edits takes only a few full scans.
import random
import relex { Cursor, Edit }
import ./workload { Kind, line, open, replace_many, scan, timed, within_limit }

// Renames `total` to `sum` on evenly spaced lines, in one call, and undoes that.
fn check_renames(line_count: Size, spacing: Size, max_scans: Int) {
  text = line.repeat(line_count)
  var document = open("")
  full_scan = timed("a full scan of {text.size} bytes", 1, _ => document = open(text))
  limit = full_scan * max_scans
  original = document.spans()
  edits = List.filled_by(line_count / spacing, index => {
    start = index * spacing * line.size + "let ".size
    Edit { start, end: start + "total".size, text: "sum" }
  })

  revision =
    within_limit("{edits.size} renames", limit, () => { replace_many(edit document, edits) })

  is_right = revision.changes.size == edits.size
    and revision.changes.all(one => one.removed == 1 and one.inserted.size == 1 and one.shift == -2)
    and document.text_size() == text.size - 2 * edits.size
    and document.token_count() == 19 * line_count
    and document.spans() == open(document.text()).spans()
  if not is_right { panic("the renames gave the wrong changes or tokens") }

  _ = within_limit("undoing that", limit, () => replace_many(edit document, revision.undo))
  if document.text() != text or document.spans() != original { panic("the undo was wrong") }
}

// Where a list's edits lie. Each kind asks something different of the text's storage.
type Placing = everywhere | at_one_place | at_both_ends | inside_one_token

// The new texts that a list's edits choose from, and the most characters that each replaces.
table Effect | texts: List<Text>                      | max_removed: Size {
  growing    | ["x", "é 7", "longer_than_the_rest\n"] | 0
  shrinking  | [""]                                   | 3
  mixed      | ["", "a", "🙂(", "/* */"]              | 3
}

fn draw_edits(edit rng: random.Rng, text: Str, placing: Placing, effect: Effect) -> List<Edit> {
  count = 10_000
  var edits = List<Edit>(), end = if placing == :at_one_place { text.size / 2 } else { 0 }
  for index in 0..count {
    earliest = match placing {
      :everywhere | :inside_one_token => index * text.size / count
      :at_one_place => end
      :at_both_ends => if index < count / 2 { end } else { text.size * 9 / 10 }
    }

    start = text.first_bytes(max(earliest, end)).size
    end = start + text[start..].first_chars(rng.below(effect.max_removed + 1)).size
    edits.push(Edit { start, end, text: effect.texts[rng.below(effect.texts.size)] })
  }

  rng.shuffle(edit edits)
  edits
}

fn scan_or_stall(is_in_comment: Bool, edit cursor: Cursor) -> (Kind, Bool) {
  if cursor.is_at("?") { return (:symbol, is_in_comment) }
  scan(is_in_comment, edit cursor)
}

// Makes a drawn list, undoes it, and has it refused by a stall at its very end. None of those may
// cost a pass over the text for each edit, and nor may applying the changes.
fn check_drawn_edits(edit rng: random.Rng, placing: Placing, effect: Effect, limit: Duration) {
  row = if placing == :inside_one_token { "pricetotalweight" } else { "цена = 12 * total(x)\n" }
  text = row.repeat(1_000_000 / row.size) + "\n*/"
  var document = open(text), spans = document.spans()
  original = document.spans()
  edits = draw_edits(edit rng, text, placing, effect)
  undo = within_limit("{effect} edits {placing}", limit, () => {
    revision = replace_many(edit document, edits)
    revision.apply(edit spans)
    revision.undo
  })

  if spans != open(document.text()).spans() { panic("the tokens differ from a full scan's") }
  _ = within_limit("  undone", limit, () => replace_many(edit document, undo))

  stalling = edits + [Edit { start: text.size, end: text.size, text: "?" }]
  is_refused = within_limit("  refused", limit, () => {
    _ = document.replace_many(stalling, scan_or_stall) catch _ { return true }
    false
  })

  if not is_refused or document.text() != text or document.spans() != original {
    panic("the text and the tokens weren't put back")
  }
}

fn main() {
  // The limits leave room for a busy machine.
  check_renames(24_000, 1, 20)
  check_renames(240_000, 240, 6)

  var rng = random.new(1)
  full_scan = timed("a full scan of 1 MB", 3, _ => _ = open(line.repeat(24_000)))
  for placing in Placing.all {
    for effect in Effect.all { check_drawn_edits(edit rng, placing, effect, full_scan * 20) }
  }
}
