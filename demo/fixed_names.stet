// A scanner that looks each word up in a large table that never changes.
import relex { Cursor }

pub type Kind = known | word | comment | other
pub data State { names: Frozen<Set<Text>>, is_in_comment: Bool }

pub fn start() -> State {
  names = Set.of(List.filled_by(10_000, index => "name{index}"))
  State { names: Frozen.of(names), is_in_comment: false }
}

pub fn scan(state: State, edit cursor: Cursor) -> (Kind, State) {
  if state.is_in_comment or cursor.eat("/*") {
    return (:comment, State { ..state, is_in_comment: scan_comment(edit cursor) })
  }

  if cursor.eat_while(char => char is 'a'..='z' | '0'..='9') {
    return (if state.names.has(cursor.consumed()) { :known } else { :word }, state)
  }

  cursor.next()
  (:other, state)
}

// Consumes one line of a comment, and returns whether the comment goes on.
fn scan_comment(edit cursor: Cursor) -> Bool {
  while not cursor.eat("*/") {
    if cursor.next() is none | some('\n') { return true }
  }

  false
}
