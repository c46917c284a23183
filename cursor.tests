import random
import ./tests/calls { Call, make_call, sample_calls }

// Scans one token by making the given calls. The token is all that the scanner learned from them.
fn scan_with(text: Str, calls: [Call]) -> Scan<Text, Int> {
  scan_one(text, true, 0, (state, edit cursor) => {
    var answers = List<Text>()
    for call in calls {
      answer = make_call(edit cursor, call)
      if call is not :mark_end { answers.push(answer) }
    }

    ("{answers.join(",")}|{cursor.consumed()}", state)
  })
}

// Returns the answers and the text consumed, the token's size, and how far it looked.
fn outcome(text: Str, calls: [Call]) -> (Text, Size, Size) {
  scan = scan_with(text, calls)
  (scan.token, scan.size, scan.looked)
}

test "consuming a character doesn't look past it" {
  expect outcome("ab", [:next]) == ("a|a", 1, 1)
  expect outcome("é🙂a", [:next, :next]) == ("é,🙂|é🙂", 6, 6)
  expect outcome("ab", [:eat("ab")]) == ("true|ab", 2, 2)
}

test "peeking counts characters, and consumes nothing" {
  expect outcome("é🙂ab", [:peek(2), :peek(0)]) == ("a,é|", 0, 7)
  expect outcome("abc", [:is_at("ab")]) == ("true|", 0, 2)
}

test "far peeks are right as the cursor moves, and record just what they passed" (peeks: [u8]) {
  text = "aé🙂b".repeat(40)
  chars = text.char_list()
  scan = scan_one(text, true, 0, (_, edit cursor) => {
    var answers = List<Char?>()
    for index, ahead in peeks {
      answers.push(cursor.peek(ahead))
      if index % 3 == 2 { cursor.next() }
    }

    (answers, 0)
  })

  targets = List.filled_by(peeks.size, index => index / 3 + peeks[index])
  expect scan.token == targets.map(target => chars.get(target))
  seen = (text + "$").first_chars((targets.max() else -1) + 1).size
  expect scan.looked == seen
}

test "finding the end of the text counts as looking one byte past it" {
  call = each(Call.peek(0), :peek(3), :next, :is_at_end, :is_at("ab"), :eat("ab"), :eat_until(' '))
  scan = scan_with("a", [:next, call])
  expect scan.size == 1 and scan.looked == 2
}

test "finding that the text goes on counts as looking at the next byte" {
  expect outcome("ab", [:next, :is_at_end]) == ("a,false|a", 1, 2)
}

test "a run looks at the character that ends it" {
  expect outcome("aé🙂b", [:eat_until('🙂')]) == ("true|aé", 3, 7)
  expect outcome(" a", [:eat_until(' ')]) == ("false|", 0, 1)
}

test "a failed match looks only as far as the first difference" {
  expect outcome("xbc", [:eat("ab")]) == ("false|", 0, 1)
  expect outcome("è", [:eat("é")]) == ("false|", 0, 2)
}

test "the last mark ends the token, and what follows is lookahead" {
  expect outcome("a bc", [:next, :mark_end, :next, :next]) == ("a, ,b|a b", 1, 3)
  expect outcome("a bc", [:mark_end, :next, :next, :mark_end, :next]) == ("a, ,b|a b", 2, 3)
}

table Piece | text: Str {
  letter    | "a"
  word      | "ab"
  space     | " "
  line_feed | "\n"
  acute     | "é"
  grave     | "è"
  emoji     | "🙂"
  nothing   | ""
}

// The sample calls, and more that look for the pieces.
fn calls_for_pieces() -> List<Call> {
  var calls = sample_calls + [:peek(2), :eat_until(' '), :eat_until('è')]
  for piece in Piece.all { calls.extend([:is_at(piece.text), :eat(piece.text)]) }
  calls
}

test "text that a scan didn't look at makes no difference" (pieces: [Piece], seed: u64, count: u8) {
  var rng = random.new(seed)
  choices = calls_for_pieces()
  calls = List.filled_by(count, _ => choices[rng.below(choices.size)])
  text = pieces.map(piece => piece.text).join("")
  scan = scan_with(text, calls)
  expect scan.size <= scan.looked <= text.size + 1
  for end in scan.looked..=text.size {
    seen = text.slice(0, end) else continue
    for piece in Piece.all { expect scan_with(seen + piece.text, calls) == scan }
  }
}
