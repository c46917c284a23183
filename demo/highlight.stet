// An editor's highlighter. It types into a short program, and shows what each edit would repaint.
import relex { Cursor, Document }

type Style = keyword | name | number | comment | plain
type Mode = code | in_comment

fn scan(mode: Mode, edit cursor: Cursor) -> (Style, Mode) {
  if mode == :in_comment or cursor.eat("/*") { return (:comment, scan_comment(edit cursor)) }
  if cursor.eat_while(char => char.is_digit()) { return (:number, :code) }
  if cursor.eat_while(char => char is 'a'..='z') {
    return (if cursor.consumed() is "let" | "if" { :keyword } else { :name }, :code)
  }

  cursor.next()
  (:plain, :code)
}

// Each line of a comment is a token, so that typing in a long one only rescans that line.
fn scan_comment(edit cursor: Cursor) -> Mode {
  while not cursor.eat("*/") {
    if cursor.next() is none | some('\n') { return :in_comment }
  }

  :code
}

fn type_text(edit document: Document<Style, Mode>, start: Int, end: Int, inserted: Str) {
  change = document.replace(start, end, inserted, scan) catch e {
    Console.print("refused: {e}")
    return
  }

  repainted = change.inserted.map(span => {
    "{span.token}[{document.slice(span.start, span.end).replace("\n", "⏎")}]"
  })

  Console.print("{change.removed} of the tokens from {change.first} became {repainted.join(" ")}")
}

fn main() {
  var document = Document<Style, Mode>.new("let x = 1\nle y = 2\n", :code, scan)
  type_text(edit document, 12, 12, "t")
  type_text(edit document, 8, 8, "/*")
  type_text(edit document, 11, 11, "*/")
  type_text(edit document, 99, 99, "z")
}
