import relex { Document, Edit }

// The same language, with a plain List for its stack.
fn plain_scan(stack: List<Char>, edit cursor: Cursor) -> (Kind, List<Char>) {
  char = cursor.next() else panic("a scanner isn't called at the end")
  if char is '(' | '[' { return (:opening, stack + [char]) }
  if char is not ')' | ']' { return (:other, stack) }
  opener = if char == ')' { '(' } else { '[' }
  if stack.last() == opener { (:closing, stack[..stack.size - 1]) } else { (:unmatched, stack) }
}

type Pick = Size where it < 9

const pieces: List<Text> = ["", "a", "(", "[", ")", "]", "()", "([", "])"]

test "edits give the same changes and tokens as a plain stack" (rounds: [[(Pick, Pick)]]) {
  text = "([a](([]))a)[(]"
  var document = Document<Kind, Frozen<Stack>>.new(text, empty(), scan)
  var plain = Document<Kind, List<Char>>.new(text, [], plain_scan)
  for round in rounds {
    var edits = List<Edit>(), end = 0
    for (skipped, pick) in round {
      start = min(end + skipped, plain.text_size())
      end = min(start + skipped % 2, plain.text_size())
      edits.push(Edit { start, end, text: pieces[pick] })
    }

    expect document.replace_many(edits, scan) == plain.replace_many(edits, plain_scan)
    expect document.spans()
      == Document<Kind, List<Char>>.new(document.text(), [], plain_scan).spans()
  }
}

test "stacks of one depth differ by their bottom bracket" {
  var document = Document<Kind, Frozen<Stack>>.new("((()))", empty(), scan)
  document.replace(0, 1, "[", scan)
  expect document.get(5)?.token == Kind.unmatched
}
