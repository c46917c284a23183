type Read = is_at_end | peek(Ahead) | next | is_at(Piece) | eat(Piece) | eat_letters | mark_end
type Ahead = Size where it <= 3

table Piece | text: Str {
  letter    | "a"
  word      | "ab"
  space     | " "
  acute     | "é"
  grave     | "è"
  emoji     | "🙂"
  nothing   | ""
}

// A scanner that makes the given reads. Its token is all that it learned from them.
fn make_reads(reads: [Read], edit cursor: Cursor) -> (Text, Int) {
  var answers = List<Text>()
  for read in reads {
    match read {
      :is_at_end => answers.push("{cursor.is_at_end()}")
      :peek(ahead) => answers.push("{cursor.peek(ahead) else '$'}")
      :next => answers.push("{cursor.next() else '$'}")
      :is_at(piece) => answers.push("{cursor.is_at(piece.text)}")
      :eat(piece) => answers.push("{cursor.eat(piece.text)}")
      :eat_letters => answers.push("{cursor.eat_while(char => char is 'a'..='z' | 'é')}")
      :mark_end => cursor.mark_end()
    }
  }

  ("{answers.join(",")}|{cursor.consumed()}", 0)
}

fn scan_with(text: Str, reads: [Read]) -> Scan<Text, Int> {
  scan_one(text, true, 0, (_, edit cursor) => make_reads(reads, edit cursor))
}

// Returns the answers and the text consumed, the token's size, and how far it looked.
fn outcome(text: Str, reads: [Read]) -> (Text, Size, Size) {
  scan = scan_with(text, reads)
  (scan.token, scan.size, scan.looked)
}

test "consuming a character doesn't look past it" {
  expect outcome("ab", [:next]) == ("a|a", 1, 1)
  expect outcome("é🙂a", [:next, :next]) == ("é,🙂|é🙂", 6, 6)
  expect outcome("ab", [:eat(:word)]) == ("true|ab", 2, 2)
}

test "peeking counts characters, and consumes nothing" {
  expect outcome("é🙂ab", [:peek(2), :peek(0)]) == ("a,é|", 0, 7)
  expect outcome("abc", [:is_at(:word)]) == ("true|", 0, 2)
}

test "far peeks are right as the cursor moves, and record just what they passed" (peeks: [u8]) {
  text = "aé🙂b".repeat(40)
  chars = text.char_list()
  scan = scan_one(text, true, 0, (_, edit cursor) => {
    var answers = List<Char?>()
    for index, ahead in peeks {
      answers.push(cursor.peek(ahead))
      if index % 3 == 2 { cursor.next() }
    }

    (answers, 0)
  })

  targets = List.filled_by(peeks.size, index => index / 3 + peeks[index])
  expect scan.token == targets.map(target => chars.get(target))
  seen = (text + "$").first_chars((targets.max() else -1) + 1).size
  expect scan.looked == seen
}

test "finding the end of the text counts as looking one byte past it" {
  read = each(Read.peek(0), :peek(3), :next, :is_at_end, :is_at(:word), :eat(:word), :eat_letters)
  scan = scan_with("a", [:next, read])
  expect scan.size == 1 and scan.looked == 2
}

test "finding that the text goes on counts as looking at the next byte" {
  expect outcome("ab", [:next, :is_at_end]) == ("a,false|a", 1, 2)
}

test "a run looks at the character that ends it" {
  expect outcome("aé🙂b", [:eat_letters]) == ("true|aé", 3, 7)
  expect outcome(" a", [:eat_letters]) == ("false|", 0, 1)
}

test "a failed match looks only as far as the first difference" {
  expect outcome("xbc", [:eat(:word)]) == ("false|", 0, 1)
  expect outcome("è", [:eat(:acute)]) == ("false|", 0, 2)
}

test "the last mark ends the token, and what follows is lookahead" {
  expect outcome("a bc", [:next, :mark_end, :next, :next]) == ("a, ,b|a b", 1, 3)
  expect outcome("a bc", [:mark_end, :next, :next, :mark_end, :next]) == ("a, ,b|a b", 2, 3)
}

fn joined(pieces: [Piece]) -> Text { pieces.map(piece => piece.text).join("") }

test "text that a scan didn't look at makes no difference" (pieces: [Piece], reads: [Read]) {
  text = joined(pieces)
  scan = scan_with(text, reads)
  expect scan.size <= scan.looked <= text.size + 1
  for end in scan.looked..=text.size {
    seen = text.slice(0, end) else continue
    for piece in Piece.all { expect scan_with(seen + piece.text, reads) == scan }
  }
}
