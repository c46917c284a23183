// Laws about several calls. This file is only here for its proofs, and users can't import it.
import ./relex { Document, Scanner }

// Applying the reported change to the old tokens gives the new ones.
pub fn change_gives_new_tokens(
  edit document: Document<Int, Int>,
  start: Int,
  end: Int,
  inserted: Str,
  scanner: Scanner<Int, Int>,
) -> Bool {
  claim if succeeds { result }

  var spans = document.spans()
  change = document.replace(start, end, inserted, scanner)
  change.apply(edit spans)
  spans == document.spans()
}
