// A screenplay checker. Each token is a passage, and only those that change are checked again.
import relex { Cursor, Document, Span }
import unicode

type Passage = scene_heading | action | speech

// The state says how far the script has got. Each token keeps whether a scene has begun, for the
// checker.
type Place = at_start | before_scenes | in_scene
data Token { passage: Passage, is_in_scene: Bool }

const byte_order_mark = "\u{feff}"

fn scan(place: Place, edit cursor: Cursor) -> (Token, Place) {
  if place == :at_start { cursor.eat(byte_order_mark) }
  mark_size = cursor.consumed().size
  cursor.eat_while(char => char.is_space())  // The script may begin with blank lines.
  cursor.eat_while(char => char != '\n')
  first_line = cursor.consumed()[mark_size..].trim()
  passage: Passage = if first_line.starts_with("INT.") or first_line.starts_with("EXT.") {
    :scene_heading
  } else if is_in_capitals(first_line) {
    :speech
  } else {
    :action
  }

  finish_passage(edit cursor)
  is_in_scene = place == :in_scene or passage == :scene_heading
  (Token { passage, is_in_scene }, if is_in_scene { :in_scene } else { :before_scenes })
}

fn is_in_capitals(line: Str) -> Bool {
  categories = line.char_list().map(unicode.category)
  categories.has(:uppercase_letter) and not categories.has(:lowercase_letter)
}

// From the end of a line, consumes the rest of its passage, and all the blank lines after that.
fn finish_passage(edit cursor: Cursor) {
  while cursor.eat("\n") {
    cursor.eat_while(char => char is ' ' | '\t' | '\r')
    if cursor.is_at("\n") { break }
    cursor.eat_while(char => char != '\n')
  }

  cursor.eat_while(char => char.is_space())
}

fn problem(token: Token, text: Str) -> Str? {
  from constants

  if text == byte_order_mark { return none }  // The script is empty.
  if not token.is_in_scene { return "it comes before any scene heading" }
  if token.passage == :speech and not text.trim().contains("\n") { return "nothing is said" }
  none
}

fn check_passages(document: Document<Token, Place>, spans: [Span<Token>]) {
  for span in spans {
    text = document.slice(span.start, span.end)
    Console.print("  {span.token.passage} at {span.start}: {problem(span.token, text) else "fine"}")
  }
}

fn main() {
  text = "INT. KITCHEN\n\nADA\n\nThe kettle boils.\n"
  var document = Document<Token, Place>.new(text, :at_start, scan)
  Console.print("The whole script:")
  check_passages(document, document.spans())

  Console.print("After giving Ada a line:")
  change = document.replace(17, 17, "\nTea?", scan)
  check_passages(document, change.inserted)
}
