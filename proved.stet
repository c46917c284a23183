// Laws about several calls. This file is only here for its proofs, and users can't import it.
//
// Nothing may call a pub law that takes a scanner. The prover would then cover only the scanners
// that its callers pass.
import ./cursor { depends_only_on_what_it_saw }
import ./relex {
  Document, Edit, InvalidEdit, Scanner, Stalled, after_changes, agrees_with_full_scan, placed,
  placed_alike, plain_scan_finishes, plain_scan_reaches_restart, rescan_is_up_to_date,
}
import ./scripted { Script, scans_alike }

// Applying the reported change to the old tokens gives the new ones.
pub fn change_gives_new_tokens(
  edit document: Document<Int, Int>,
  start: Int,
  end: Int,
  inserted: Str,
  scanner: Scanner<Int, Int>,
) -> Bool {
  claim if succeeds { result }

  var spans = document.spans()
  change = document.replace(start, end, inserted, scanner)
  change.apply(edit spans)
  spans == document.spans()
}

// Applying a call's changes to the old tokens, one by one in order or all at once, gives the new
// ones.
pub fn changes_give_new_tokens(
  edit document: Document<Int, Int>,
  edits: [Edit],
  scanner: Scanner<Int, Int>,
) -> Bool {
  claim if succeeds { result }

  var at_once = document.spans(), one_by_one = document.spans()
  revision = document.replace_many(edits, scanner)
  for done, change in revision.changes {
    invariant after_changes(placed(at_once), revision.changes[..done]) == placed(one_by_one)

    change.apply(edit one_by_one)
  }

  revision.apply(edit at_once)
  spans = document.spans()
  proof placed_alike(one_by_one, spans)
  proof placed_alike(at_once, spans)
  one_by_one == spans and at_once == spans
}

// Both ways of finding the token at a position give the same one.
pub fn lookups_agree(document: Document<Int, Int>, position: Size) -> Bool {
  claim result

  found = document.spans_in(position, position + 1)
  index = document.index_at(position) else return found.is_empty()
  found.size == 1 and document.get(index) == found[0]
}

// After any edits, the tokens and their positions match a full scan. An edit along the way is only
// refused if its range is invalid, or if a full scan of the edited text would stall.
pub fn edits_match_full_scan(
  text: Str,
  initial_state: Int,
  edits: [Edit],
  scanner: Scanner<Int, Int>,
) -> Bool {
  claim if succeeds and depends_only_on_what_it_saw(scanner) { result }

  compare_with_full_scan(text, initial_state, edits, scanner)
}

// The same with no condition, for any scanner that does nothing but make the cursor's calls.
pub fn scripted_edits_match_full_scan(
  text: Str,
  initial_state: Int,
  edits: [Edit],
  script: Script,
) -> Bool {
  claim if succeeds { result }

  proof scans_alike(script)
  compare_with_full_scan(text, initial_state, edits, (state, edit cursor) => {
    script.scan(state, edit cursor)
  })
}

fn compare_with_full_scan(
  text: Str,
  initial_state: Int,
  edits: [Edit],
  scanner: Scanner<Int, Int>,
) -> Bool {
  claim if succeeds and depends_only_on_what_it_saw(scanner) { result }

  var document = Document<Int, Int>.new(text, initial_state, scanner)
  for step in edits {
    invariant if depends_only_on_what_it_saw(scanner) { document.is_up_to_date(scanner) }

    if not is_refused_like_full_scan(edit document, initial_state, step, scanner) { return false }
  }

  fresh = Document<Int, Int>.new(document.text(), initial_state, scanner)
  proof agrees_with_full_scan(document, fresh, scanner)
  document.spans() == fresh.spans() and document.final_state() == fresh.final_state()
}

// Tries an edit, and returns whether it was refused just when it had to be: as invalid if the text
// can't be cut there, and as stalled if a full scan of the edited text stalls, at the same place.
fn is_refused_like_full_scan(
  edit document: Document<Int, Int>,
  initial_state: Int,
  step: Edit,
  scanner: Scanner<Int, Int>,
) -> Bool {
  spec was = old document

  proved require document.initial_state() == initial_state
  claim document.initial_state() == initial_state
  claim if depends_only_on_what_it_saw(scanner) and was.is_up_to_date(scanner) {
    result and document.is_up_to_date(scanner)
  }

  text = document.text()
  var expected: Refusal? = :invalid
  if step.start <= step.end and text.is_boundary(step.start) and text.is_boundary(step.end) {
    edited = text[..step.start] + step.text + text[step.end..]
    proof plain_scan_reaches_restart(was, step.start, edited.bytes, scanner)
    expected = none
    _ = Document<Int, Int>.new(edited, initial_state, scanner) catch stall {
      expected = :stalled(stall.position)
    }
  }

  _ = document.replace(step.start, step.end, step.text, scanner) catch e {
    return expected == match e {
      InvalidEdit(_) => Refusal.invalid
      Stalled(stall) => :stalled(stall.position)
    }
  }

  proof rescan_is_up_to_date(document, was, scanner)
  proof plain_scan_finishes(document, scanner)
  expected is none
}

type Refusal = invalid | stalled(Size)
