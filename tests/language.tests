// A small language for the tests. Each of its tokens depends on the text in a different way.
import relex { Cursor, Document }

pub type Kind = word | number | space | quoted | open | close | comment | symbol | last_symbol

// The state counts the comments that are open, and the parentheses, which change no token.
pub data Nesting { comments: Int = 0, parentheses: Int = 0 }

pub fn scan(state: Nesting, edit cursor: Cursor) -> (Kind, Nesting) {
  if cursor.eat("/*") {
    return (:open, Nesting { ..state, comments: state.comments + 1 })
  }

  if state.comments > 0 { return scan_comment(state, edit cursor) }
  if cursor.eat_while(char => char is 'a'..='z' | 'é') { return (:word, state) }
  if cursor.eat_while(char => char.is_digit()) {
    // This looks two characters past the token, so an edit can reach back over a whole token.
    if cursor.peek() == '.' and cursor.peek(1) is some('0'..='9') {
      cursor.next()
      cursor.eat_while(char => char.is_digit())
    }

    return (:number, state)
  }

  match cursor.next() {
    some(' ') => (:space, state)
    some('(') => (:symbol, Nesting { ..state, parentheses: state.parentheses + 1 })
    some(')') => (:symbol, Nesting { ..state, parentheses: state.parentheses - 1 })
    some('\'') => (scan_quoted(edit cursor), state)
    some('$') => (if cursor.is_at_end() { :last_symbol } else { :symbol }, state)
    else => (:symbol, state)
  }
}

fn scan_comment(state: Nesting, edit cursor: Cursor) -> (Kind, Nesting) {
  if cursor.eat("*/") {
    return (:close, Nesting { ..state, comments: state.comments - 1 })
  }

  cursor.next()
  cursor.eat_while(char => char is not '*' | '/' | ' ')
  (:comment, state)
}

// A quote that's never closed is a symbol, which has looked at all the rest of the text.
fn scan_quoted(edit cursor: Cursor) -> Kind {
  cursor.mark_end()
  cursor.eat_while(char => char != '\'')
  if not cursor.eat("'") { return :symbol }
  cursor.mark_end()
  :quoted
}

// The same, except that it stalls at "?!" outside a comment.
pub fn scan_or_stall(state: Nesting, edit cursor: Cursor) -> (Kind, Nesting) {
  if state.comments == 0 and cursor.is_at("?!") { return (:symbol, state) }
  scan(state, edit cursor)
}

pub fn open(text: Str) -> Document<Kind, Nesting> { Document.new(text, Nesting {}, scan_or_stall) }

// Shows each token as its kind and its text.
pub fn shown(document: Document<Kind, Nesting>) -> Text {
  document.spans().map(span => "{span.token}[{document.slice(span.start, span.end)}]").join(" ")
}
