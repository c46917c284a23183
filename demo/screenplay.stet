// A screenplay checker. Each token is a passage, and only those that change are checked again.
import relex { Cursor, Document, Span }
import unicode

type Passage = scene_heading | action | speech

// The state says whether a scene has begun, and each token keeps that for the checker.
data Token { passage: Passage, is_in_scene: Bool }

fn scan(was_in_scene: Bool, edit cursor: Cursor) -> (Token, Bool) {
  cursor.eat_while(char => char.is_space())  // The script may begin with blank lines.
  cursor.eat_while(char => char != '\n')
  first_line = cursor.consumed().trim()
  passage: Passage = if first_line.starts_with("INT.") or first_line.starts_with("EXT.") {
    :scene_heading
  } else if is_in_capitals(first_line) {
    :speech
  } else {
    :action
  }

  finish_passage(edit cursor)
  is_in_scene = was_in_scene or passage == :scene_heading
  (Token { passage, is_in_scene }, is_in_scene)
}

fn is_in_capitals(line: Str) -> Bool {
  categories = line.char_list().map(unicode.category)
  categories.has(:uppercase_letter) and not categories.has(:lowercase_letter)
}

// From the end of a line, consumes the rest of its passage, and all the blank lines after that.
fn finish_passage(edit cursor: Cursor) {
  while cursor.eat("\n") {
    cursor.eat_while(char => char is ' ' | '\t' | '\r')
    if cursor.is_at("\n") { break }
    cursor.eat_while(char => char != '\n')
  }

  cursor.eat_while(char => char.is_space())
}

fn problem(token: Token, text: Str) -> Str? {
  from constants

  if not token.is_in_scene { return "it comes before any scene heading" }
  if token.passage == :speech and not text.trim().contains("\n") { return "nothing is said" }
  none
}

fn check_passages(document: Document<Token, Bool>, spans: [Span<Token>]) {
  for span in spans {
    text = document.slice(span.start, span.end)
    Console.print("  {span.token.passage} at {span.start}: {problem(span.token, text) else "fine"}")
  }
}

fn main() {
  text = "INT. KITCHEN\n\nADA\n\nThe kettle boils.\n"
  var document = Document<Token, Bool>.new(text, false, scan)
  Console.print("The whole script:")
  check_passages(document, document.spans())

  Console.print("After giving Ada a line:")
  change = document.replace(17, 17, "\nTea?", scan)
  check_passages(document, change.inserted)
}
