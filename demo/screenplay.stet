// A screenplay checker. Each token is a passage, and only those that change are checked again.
import relex { Cursor, Document, Span }
import unicode

type Passage = scene_heading | action | speech

// Each token keeps whether a scene has begun, for the checker.
data Token { passage: Passage, is_in_scene: Bool }

// Reads one passage. The state says whether a scene has begun.
fn scan_passage(was_in_scene: Bool, edit cursor: Cursor) -> (Token, Bool) {
  passage = begin_passage(edit cursor)
  finish_passage(edit cursor)
  is_in_scene = was_in_scene or passage == :scene_heading
  (Token { passage, is_in_scene }, is_in_scene)
}

// Consumes a passage's first line, and returns the kind of passage that it begins.
fn begin_passage(edit cursor: Cursor) -> Passage {
  start = cursor.consumed().size
  cursor.eat_while(char => char.is_space())  // The script may begin with blank lines.
  cursor.eat_while(char => char != '\n')
  classify(cursor.consumed()[start..].trim())
}

fn classify(first_line: Str) -> Passage {
  if first_line.starts_with("INT.") or first_line.starts_with("EXT.") { return :scene_heading }
  if is_in_capitals(first_line) { :speech } else { :action }
}

fn is_in_capitals(line: Str) -> Bool {
  categories = line.char_list().map(unicode.category)
  categories.has(:uppercase_letter) and not categories.has(:lowercase_letter)
}

// From the end of a line, consumes the rest of its passage, and all the blank lines after that.
fn finish_passage(edit cursor: Cursor) {
  while cursor.eat("\n") {
    cursor.eat_while(char => char is ' ' | '\t' | '\r')
    if cursor.is_at("\n") { break }
    cursor.eat_while(char => char != '\n')
  }

  cursor.eat_while(char => char.is_space())
}

fn problem(token: Token, text: Str) -> Str? {
  from constants

  if not token.is_in_scene and not text.is_empty() { return "it comes before any scene heading" }
  if token.passage == :speech and not text.trim().contains("\n") { return "nothing is said" }
  none
}

fn check_passages(document: Document<Token, FileState>, spans: [Span<Token>]) {
  for span in spans {
    text = document.slice(span.start, span.end)
    verdict = problem(span.token, without_mark(text)) else "fine"
    Console.print("  {span.token.passage} at {span.start}: {verdict}")
  }
}

fn main() {
  text = "INT. KITCHEN\n\nADA\n\nThe kettle boils.\n"
  var document = Document<Token, FileState>.new(text, FileState {}, scan_file)
  Console.print("The whole script:")
  check_passages(document, document.spans())

  Console.print("After giving Ada a line:")
  change = document.replace(17, 17, "\nTea?", scan_file)
  check_passages(document, change.inserted)
}

// A file may start with a byte order mark, which isn't part of the script. The rest of this demo
// hides it from the scanner and the checker above.
const byte_order_mark = "\u{feff}"

// A cursor doesn't tell its position, so the state has to say when it's at the start of the file.
data FileState { is_at_start: Bool = true, is_in_scene: Bool = false }

// Every byte has to be in a token, so the mark goes in the first passage.
fn scan_file(state: FileState, edit cursor: Cursor) -> (Token, FileState) {
  if state.is_at_start { cursor.eat(byte_order_mark) }
  (token, is_in_scene) = scan_passage(state.is_in_scene, edit cursor)
  (token, FileState { is_at_start: false, is_in_scene })
}

fn without_mark(text: Str) -> Str { text.trim_prefix(byte_order_mark) }
