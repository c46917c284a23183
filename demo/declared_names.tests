import relex { Document }

// The same language, with a plain List of the names.
fn plain_scan(names: List<Text>, edit cursor: Cursor) -> (Kind, List<Text>) {
  if cursor.eat("@") {
    cursor.eat_while(char => char != '\n')
    return (:declaration, names + cursor.consumed()[1..].words().map(name => copy name))
  }

  if cursor.eat_while(char => char is 'a'..='z' | '0'..='9') {
    return (if names.any(name => name == cursor.consumed()) { :declared } else { :word }, names)
  }

  cursor.next()
  (:other, names)
}

type Pick = Size where it < 8

test "edits give the tokens of a full scan with a plain list" (edits: [(u8, Pick, Pick)]) {
  text = "a b\n@ a\na ab\n@b ab\n@\n@ba\nb ab ba a"
  var document = Document<Kind, Frozen<Names>>.new(text, no_names(), scan)
  for (place, removed, pick) in edits {
    start = Int(place) % (document.text_size() + 1)
    end = min(start + removed % 3, document.text_size())
    document.replace(start, end, ["", "a", "b", " ", "@", "\n", "\n@a\n", " ab "][pick], scan)
    expect document.spans()
      == Document<Kind, List<Text>>.new(document.text(), [], plain_scan).spans()
  }
}

test "every name is known from its declaration on, however many there are" {
  count = each(1, 2, 3, 100)
  uses_of_all = List.filled_by(count, index => "n{index} ").join("")
  text = List.filled_by(count, index => "@n{index}\n" + uses_of_all).join("")
  spans = Document<Kind, Frozen<Names>>.new(text, no_names(), scan).spans()
  expect spans == Document<Kind, List<Text>>.new(text, [], plain_scan).spans()
  expect spans.count(span => span.token == :declared) == count * (count + 1) / 2
}
