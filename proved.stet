// Laws about several calls. This file is only here for its proofs, and users can't import it.
import ./cursor { depends_only_on_what_it_saw }
import ./relex { Document, Scanner, agrees_with_full_scan, rescan_is_up_to_date }
import ./scripted { Script, scans_alike }

// Applying the reported change to the old tokens gives the new ones.
pub fn change_gives_new_tokens(
  edit document: Document<Int, Int>,
  start: Int,
  end: Int,
  inserted: Str,
  scanner: Scanner<Int, Int>,
) -> Bool {
  claim if succeeds { result }

  var spans = document.spans()
  change = document.replace(start, end, inserted, scanner)
  change.apply(edit spans)
  spans == document.spans()
}

pub data Edit { start: Int, end: Int, inserted: Text }

// After any edits, accepted or refused, the tokens and their positions match a full scan.
//
// Nothing may call this. The prover would then cover only the scanners that its callers pass.
pub fn edits_match_full_scan(
  text: Str,
  initial_state: Int,
  edits: [Edit],
  scanner: Scanner<Int, Int>,
) -> Bool {
  claim if succeeds and depends_only_on_what_it_saw(scanner) { result }

  compare_with_full_scan(text, initial_state, edits, scanner)
}

// The same with no condition, for any scanner that does nothing but make the cursor's calls.
pub fn scripted_edits_match_full_scan(
  text: Str,
  initial_state: Int,
  edits: [Edit],
  script: Script,
) -> Bool {
  claim if succeeds { result }

  proof scans_alike(script)
  compare_with_full_scan(text, initial_state, edits, (state, edit cursor) => {
    script.scan(state, edit cursor)
  })
}

fn compare_with_full_scan(
  text: Str,
  initial_state: Int,
  edits: [Edit],
  scanner: Scanner<Int, Int>,
) -> Bool {
  claim if succeeds and depends_only_on_what_it_saw(scanner) { result }

  var document = Document<Int, Int>.new(text, initial_state, scanner)
  for step in edits {
    invariant if depends_only_on_what_it_saw(scanner) { document.is_up_to_date(scanner) }

    spec was = document
    _ = document.replace(step.start, step.end, step.inserted, scanner) catch _ { continue }
    proof rescan_is_up_to_date(document, was, scanner)
  }

  fresh = Document<Int, Int>.new(document.text(), initial_state, scanner)
  proof agrees_with_full_scan(document, fresh, scanner)
  document.spans() == fresh.spans() and document.final_state() == fresh.final_state()
}
