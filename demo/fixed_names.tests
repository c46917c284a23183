import relex { Document }

test "words are looked up in the table, except in a comment" {
  names = Set<Text>.of(["a1"])
  document = Document<Kind, Bool>.new("a1 a/*\na1*/a1", false, (state, edit cursor) => {
    scan(names, state, edit cursor)
  })

  expect document.spans().map(span => span.token)
    == [:known, :other, :word, :comment, :comment, :known]
}
