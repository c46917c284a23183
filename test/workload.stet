// The text, the scanner and the edits that the scripts time.
import relex { Cursor, Document, Edit }

pub type Kind = word | number | comment | symbol
pub type Code = Document<Kind, Bool>

pub const line = "let total = price * 12 + shipping(weight)\n"

pub fn scan(is_in_comment: Bool, edit cursor: Cursor) -> (Kind, Bool) {
  if is_in_comment or cursor.eat("/*") {
    while not cursor.eat("*/") {
      if cursor.next() is none | some('\n') { return (:comment, true) }
    }

    return (:comment, false)
  }

  if cursor.eat_while(char => char is 'a'..='z') { return (:word, false) }
  if cursor.eat_while(char => char.is_digit()) { return (:number, false) }
  cursor.next()
  (:symbol, false)
}

// Renames `total` on `count` evenly spaced lines, among `line_count` that start at a position.
pub fn renames(from: Int, line_count: Size, count: Size, new_name: fn(Int) -> Text) -> List<Edit> {
  List.filled_by(count, index => {
    start = from + index * line_count / count * line.size + "let ".size
    Edit { start, end: start + "total".size, text: new_name(index) }
  })
}
