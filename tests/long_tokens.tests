// A scanner may make a call at each character of a long token. If such a call took longer the
// further it was into the token, these would run past a test's limit.
import relex { Cursor, Document }
import ./calls { make_call, sample_calls }

const line_count = 100_000

fn long_text() -> Text { "déjà vu\n".repeat(line_count) + "END\n" }

// Scans the long text twice over, and returns where its tokens end.
fn ends_of(scan: pure fn(edit Cursor) uses nothing) -> List<Int> {
  document = Document<Int, Int>.new(long_text().repeat(2), 0, (state, edit cursor) => {
    scan(edit cursor)
    (0, state)
  })

  document.spans().map(span => span.end)
}

test "a scanner can look at what it has consumed after every character" {
  ends = ends_of((edit cursor) => {
    while not cursor.consumed().ends_with("\nEND\n") { cursor.next() }
  })

  expect ends == [long_text().size, 2 * long_text().size]
}

test "a scanner can make any call at every character" {
  call = each(sample_calls)
  ends = ends_of((edit cursor) => {
    while cursor.next() is not none {
      // make_call would copy what was consumed, which is slow in itself.
      if call is :consumed { _ = cursor.consumed() } else { _ = make_call(edit cursor, call) }
    }
  })

  expect ends == [2 * long_text().size]
}

test "a scanner can peek at every character of a token before it consumes any" {
  ends = ends_of((edit cursor) => {
    var ahead = 0
    while cursor.peek(ahead) != 'D' { ahead += 1 }
    for _ in 0..ahead + 2 { cursor.next() }
  })

  expect ends == [long_text().size, 2 * long_text().size]
}

// Where a scanner peeks at each step of its way through a token.
type Order = forwards | backwards | three_at_a_time | beside_the_start | scattered

fn Order.aheads(self, step: Int, count: Int) -> List<Size> {
  match self {
    :forwards => [step]
    :backwards => [count - step]
    :three_at_a_time => [step, step + 1, step + 2]
    :beside_the_start => [step, 0, 1]
    :scattered => [step * 61_803 % count]
  }
}

test "a scanner can peek through a long token in any order, and past the end" {
  order = each(Order.all)
  chars = long_text().char_list()
  document = Document<Bool, Int>.new(long_text(), 0, (state, edit cursor) => {
    var is_right = true
    for step in 0..chars.size {
      for ahead in order.aheads(step, chars.size) {
        if cursor.peek(ahead) != chars.get(ahead) { is_right = false }
      }
    }

    cursor.eat_while(_ => true)
    (is_right, state)
  })

  expect document.spans().map(span => span.token) == [true]
}
