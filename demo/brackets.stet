// A scanner that keeps a stack of open brackets, to tell whether each closing one matches.
import relex { Cursor }
import sha256 { sha256 }

pub type Kind = opening | closing | unmatched | other

// The top is the bracket that's expected next, and the stack below it. The digest stands for the
// whole stack.
pub type Stack { top: (Char, Frozen<Stack>)? = none, digest: [u8; 32] = [0; 32] }

Stack is Equal {
  fn equals(self, other: Self) -> Bool { @digest == other.digest }
}

pub fn empty() -> Frozen<Stack> { Frozen.of(Stack {}) }

fn push(below: Frozen<Stack>, closer: Char) -> Frozen<Stack> {
  Frozen.of(Stack { top: (closer, below), digest: sha256(concat([below.digest, "{closer}"])) })
}

pub fn scan(stack: Frozen<Stack>, edit cursor: Cursor) -> (Kind, Frozen<Stack>) {
  char = cursor.next() else panic("a scanner isn't called at the end")
  if stack.top is some((closer, below)) and char == closer { return (:closing, below) }
  match char {
    '(' => (:opening, push(stack, ')'))
    '[' => (:opening, push(stack, ']'))
    ')' | ']' => (:unmatched, stack)
    else => (:other, stack)
  }
}
