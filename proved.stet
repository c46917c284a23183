// Laws about several calls, which are the last step of the argument in proofs/README.md. This file
// is only here for its proofs, and users can't import it.
//
// Nothing may call a pub law that takes a scanner. The prover would then cover only the scanners
// that its callers pass.
import ./cursor { depends_only_on_what_it_saw }
import ./relex {
  Document, Edit, InvalidEdit, InvalidEditAt, Overlap, Scanner, Stalled, after_changes,
  agrees_with_full_scan, are_apart, are_valid, arranged, edited_text, edited_up_to, end_of_edits,
  full_scan_is_up_to_date, placed, placed_alike, plain_scan_finishes, plain_scan_reaches_restart,
  stays_up_to_date, text_order, undo_is_acceptable,
}
import ./scripted { Script, scans_alike }

// Applying the reported change to the old tokens gives the new ones.
pub fn change_gives_new_tokens(
  edit document: Document<Int, Int>,
  start: Int,
  end: Int,
  inserted: Str,
  scanner: Scanner<Int, Int>,
) -> Bool {
  claim if succeeds { result }

  var spans = document.spans()
  change = document.replace(start, end, inserted, scanner)
  change.apply(edit spans)
  spans == document.spans()
}

// Applying a call's changes to the old tokens, one by one in order or all at once, gives the new
// ones.
pub fn changes_give_new_tokens(
  edit document: Document<Int, Int>,
  edits: [Edit],
  scanner: Scanner<Int, Int>,
) -> Bool {
  claim if succeeds { result }

  var at_once = document.spans(), one_by_one = document.spans()
  revision = document.replace_many(edits, scanner)
  for done, change in revision.changes {
    invariant after_changes(placed(at_once), revision.changes[..done]) == placed(one_by_one)

    change.apply(edit one_by_one)
  }

  revision.apply(edit at_once)
  spans = document.spans()
  proof placed_alike(one_by_one, spans)
  one_by_one == spans and at_once == spans
}

// Both ways of finding the token at a position give the same one.
pub fn lookups_agree(document: Document<Int, Int>, position: Size) -> Bool {
  claim result

  found = document.spans_in(position, position + 1)
  index = document.index_at(position) else return found.is_empty()
  found.size == 1 and document.get(index) == found[0]
}

pub type Call = replace(Edit) | replace_many(List<Edit>)

// After any edits, the tokens and their positions match a full scan. A call along the way is
// refused exactly when a range is invalid, two overlap, or a full scan of the finished text would
// stall.
pub fn edits_match_full_scan(
  text: Str,
  initial_state: Int,
  calls: [Call],
  scanner: Scanner<Int, Int>,
) -> Bool {
  claim if succeeds and depends_only_on_what_it_saw(scanner) { result }

  compare_with_full_scan(text, initial_state, calls, scanner)
}

// The same with no condition, for any scanner that does nothing but make the cursor's calls.
pub fn scripted_edits_match_full_scan(
  text: Str,
  initial_state: Int,
  calls: [Call],
  script: Script,
) -> Bool {
  claim if succeeds { result }

  proof scans_alike(script)
  compare_with_full_scan(text, initial_state, calls, (state, edit cursor) => {
    script.scan(state, edit cursor)
  })
}

// After any calls, passing an undo list straight back is never refused, and restores the text and
// the tokens.
pub fn undo_restores(
  text: Str,
  initial_state: Int,
  calls: [Call],
  edits: [Edit],
  scanner: Scanner<Int, Int>,
) -> Bool {
  claim if succeeds and depends_only_on_what_it_saw(scanner) { result }

  edit_and_undo(text, initial_state, calls, edits, scanner)
}

// The same with no condition, for any scanner that does nothing but make the cursor's calls.
pub fn scripted_undo_restores(
  text: Str,
  initial_state: Int,
  calls: [Call],
  edits: [Edit],
  script: Script,
) -> Bool {
  claim if succeeds { result }

  proof scans_alike(script)
  edit_and_undo(text, initial_state, calls, edits, (state, edit cursor) => {
    script.scan(state, edit cursor)
  })
}

// It only fails if the first text stalls, or `edits` is refused.
fn edit_and_undo(
  text: Str,
  initial_state: Int,
  calls: [Call],
  edits: [Edit],
  scanner: Scanner<Int, Int>,
) -> Bool {
  claim if succeeds and depends_only_on_what_it_saw(scanner) { result }

  var document = Document<Int, Int>.new(text, initial_state, scanner)
  proof full_scan_is_up_to_date(document, scanner)
  if not make_calls(edit document, initial_state, calls, scanner) { return false }

  // The tokens before and after are the same because both are those of this scan.
  proof plain_scan_finishes(document, scanner)
  fresh = Document<Int, Int>.new(document.text(), initial_state, scanner) catch _ { return false }
  before = copy document
  undo = document.replace_many(edits, scanner).undo
  spec ordered = arranged(edits, text_order(edits))
  proof undo_is_acceptable(undo, text_order(undo), document.bytes(), ordered, before.bytes())
  _ = document.replace_many(undo, scanner) catch _ { return false }
  proof agrees_with_full_scan(before, fresh, scanner)
  proof agrees_with_full_scan(document, fresh, scanner)
  document.text() == before.text()
    and document.spans() == before.spans()
    and document.final_state() == before.final_state()
}

fn compare_with_full_scan(
  text: Str,
  initial_state: Int,
  calls: [Call],
  scanner: Scanner<Int, Int>,
) -> Bool {
  claim if succeeds and depends_only_on_what_it_saw(scanner) { result }

  var document = Document<Int, Int>.new(text, initial_state, scanner)
  proof full_scan_is_up_to_date(document, scanner)
  if not make_calls(edit document, initial_state, calls, scanner) { return false }
  fresh = Document<Int, Int>.new(document.text(), initial_state, scanner)
  proof agrees_with_full_scan(document, fresh, scanner)
  document.spans() == fresh.spans() and document.final_state() == fresh.final_state()
}

// Tries each call, and returns whether each was refused just when it had to be.
fn make_calls(
  edit document: Document<Int, Int>,
  initial_state: Int,
  calls: [Call],
  scanner: Scanner<Int, Int>,
) -> Bool {
  spec is_covered = depends_only_on_what_it_saw(scanner) and (old document).is_up_to_date(scanner)

  proved require document.initial_state() == initial_state
  claim document.initial_state() == initial_state
  claim if is_covered { result and document.is_up_to_date(scanner) }

  for call in calls {
    invariant if is_covered { document.is_up_to_date(scanner) }

    is_right = match call {
      :replace(step) => is_refused_like_full_scan(edit document, initial_state, step, scanner)
      :replace_many(edits) =>
        are_refused_like_full_scan(edit document, initial_state, edits, scanner)
    }

    if not is_right { return false }
  }

  true
}

// Tries an edit, and returns whether it was refused just when it had to be: as invalid if the text
// can't be cut there, and as stalled if a full scan of the edited text stalls, at the same place.
fn is_refused_like_full_scan(
  edit document: Document<Int, Int>,
  initial_state: Int,
  step: Edit,
  scanner: Scanner<Int, Int>,
) -> Bool {
  spec was = old document

  proved require document.initial_state() == initial_state
  claim document.initial_state() == initial_state
  claim if depends_only_on_what_it_saw(scanner) and was.is_up_to_date(scanner) {
    result and document.is_up_to_date(scanner)
  }

  text = document.text()
  var expected: Refusal? = :invalid
  if step.start <= step.end and text.is_boundary(step.start) and text.is_boundary(step.end) {
    edited = text[..step.start] + step.text + text[step.end..]
    proof plain_scan_reaches_restart(was, step.start, edited.bytes, scanner)
    expected = none
    _ = Document<Int, Int>.new(edited, initial_state, scanner) catch stall {
      expected = :stalled(stall.position)
    }
  }

  _ = document.replace(step.start, step.end, step.text, scanner) catch e {
    return expected == match e {
      InvalidEdit(_) => Refusal.invalid
      Stalled(stall) => :stalled(stall.position)
    }
  }

  proof stays_up_to_date(document, was, scanner)
  proof plain_scan_finishes(document, scanner)
  expected is none
}

// The same for a list of edits, which is also invalid if two overlap.
fn are_refused_like_full_scan(
  edit document: Document<Int, Int>,
  initial_state: Int,
  edits: [Edit],
  scanner: Scanner<Int, Int>,
) -> Bool {
  spec was = old document

  proved require document.initial_state() == initial_state
  claim document.initial_state() == initial_state
  claim if depends_only_on_what_it_saw(scanner) and was.is_up_to_date(scanner) {
    result and document.is_up_to_date(scanner)
  }

  var expected: Refusal? = :invalid
  if finished_text(document.text(), edits) is some(edited) {
    expected = none
    _ = Document<Int, Int>.new(edited, initial_state, scanner) catch stall {
      expected = :stalled(stall.position)
    }
  }

  _ = document.replace_many(edits, scanner) catch e {
    return expected == match e {
      InvalidEditAt(_) | Overlap(_) => Refusal.invalid
      Stalled(stall) => :stalled(stall.position)
    }
  }

  proof plain_scan_finishes(document, scanner)
  expected is none
}

// Makes the edits in a plain text. It's none if one is invalid, or two overlap.
fn finished_text(text: Str, edits: [Edit]) -> Text? {
  claim (result is not none)
    == (are_valid(text, edits, edits.size) and are_apart(edits, text_order(edits), edits.size))
  claim if result is some(edited) {
    edited.bytes == edited_text(text, arranged(edits, text_order(edits)))
  }

  for step in edits {
    if step.start > step.end or not text.is_boundary(step.start) or not text.is_boundary(step.end) {
      return none
    }
  }

  order = text_order(edits)
  var edited = "", edited_to = 0
  for done, index in order {
    invariant are_apart(edits, order, done)
      and edited_to == end_of_edits(arranged(edits, order), done)
    invariant edited.bytes == edited_up_to(text, arranged(edits, order), done)

    step = edits[index]
    if edited_to > step.start { return none }
    edited.add(text[edited_to..step.start] + step.text)
    edited_to = step.end
  }

  edited + text[edited_to..]
}

type Refusal = invalid | stalled(Size)
