// The language of README.md's first example.
import relex { Cursor }

pub type Kind = word | quote | quoted | other

// The state says whether a quotation is open.
pub fn scan(is_quoting: Bool, edit cursor: Cursor) -> (Kind, Bool) {
  if cursor.eat("'") { return (:quote, not is_quoting) }
  if is_quoting {
    cursor.eat_while(char => char != '\'')
    return (:quoted, true)
  }

  if cursor.eat_while(char => char is 'a'..='z') { return (:word, false) }
  cursor.next()
  (:other, false)
}
