// A scanner that keeps a stack of open brackets, to tell whether each closing one matches.
import relex { Cursor }

pub type Kind = opening | closing | unmatched | other

// The top of a stack is the bracket that's expected next, and the stack below it.
pub data Stack { top: (Char, Frozen<Stack>)? }

pub fn empty() -> Frozen<Stack> { Frozen.of(Stack { top: none }) }

fn push(below: Frozen<Stack>, closer: Char) -> Frozen<Stack> {
  Frozen.of(Stack { top: (closer, below) })
}

pub fn scan(stack: Frozen<Stack>, edit cursor: Cursor) -> (Kind, Frozen<Stack>) {
  char = cursor.next() else panic("a scanner isn't called at the end")
  if stack.top is some((closer, below)) and char == closer { return (:closing, below) }
  match char {
    '(' => (:opening, push(stack, ')'))
    '[' => (:opening, push(stack, ']'))
    ')' | ']' => (:unmatched, stack)
    else => (:other, stack)
  }
}
