import relex { Span, Stalled }
import ./language { Kind, Nesting, open, shown }

test "a new document has the tokens of its whole text" {
  document = open("é 1.5/*a*/'b c'$")
  expect shown(document)
    == "word[é] space[ ] number[1.5] open[/*] comment[a] close[*/] quoted['b c'] last_symbol[$]"
  expect document.text() == "é 1.5/*a*/'b c'$"
  expect document.text_size() == 17 and document.token_count() == 8
}

test "an empty text has no tokens, and ends in the initial state" {
  document = open("")
  expect document.spans().is_empty() and document.spans_in(0, 1).is_empty()
  expect document.get(0) is none and document.index_at(0) is none
  expect document.final_state() == Nesting {}
}

test "the final state shows what was left open" {
  expect open("(/*/*a*/").final_state() == Nesting { comments: 1, parentheses: 1 }
}

test "a scanner that doesn't advance is refused" {
  expect open("ab ?!") fails Stalled { position: 3 }
  expect "{Stalled { position: 3 }}" == "the scanner didn't advance at byte 3"
}

test "a token is found by its index or by a position" {
  document = open("ab é")
  expect document.get(2) == Span<Kind> { token: :word, start: 3, end: 5 }
  expect document.get(each(Int.min_value(), -1, 3, Int.max_value())) is none
  expect [0, 1, 2, 3, 4].map(position => document.index_at(position)) == [0, 0, 1, 2, 2]
  expect document.index_at(each(Int.min_value(), -1, 5, Int.max_value())) is none
}

test "a range has the tokens that hold any of its bytes" {
  document = open("ab é 12")
  for start in -2..10 {
    for end in -2..10 {
      expected = document.spans().filter(span => max(span.start, start) < min(span.end, end))
      expect document.spans_in(start, end) == expected
    }
  }

  expect document.spans_in(Int.min_value(), Int.max_value()) == document.spans()
}

test "a boundary is between characters" {
  document = open("aé")
  expect [-1, 0, 1, 2, 3, 4].filter(position => document.is_boundary(position)) == [0, 1, 3]
}
