// A scanner that looks each word up in a large table that never changes.
import relex { Cursor }

pub type Kind = known | word | comment | other

// The table stays out of the state, so an edit never compares it.
pub fn scan(names: Set<Text>, is_in_comment: Bool, edit cursor: Cursor) -> (Kind, Bool) {
  if is_in_comment or cursor.eat("/*") { return (:comment, scan_comment(edit cursor)) }
  if cursor.eat_while(char => char is 'a'..='z' | '0'..='9') {
    return (if names.has(cursor.consumed()) { :known } else { :word }, false)
  }

  cursor.next()
  (:other, false)
}

// Consumes one line of a comment, and returns whether the comment goes on.
fn scan_comment(edit cursor: Cursor) -> Bool {
  while not cursor.eat("*/") {
    if cursor.next() is none | some('\n') { return true }
  }

  false
}
