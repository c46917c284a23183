// Keeps a text's tokens current through edits, by rerunning a scanner only where it's needed.
//
// Positions count UTF-8 bytes from the start of the text, and a range doesn't include its end.

pub module

import ./cursor { Scan, scan_one }
import ./gap_text { GapText }
import ./token_list { TokenList }

pub type Cursor = cursor.Cursor

// Reads one token, and returns it with the state that the next token starts in. It has to consume
// at least one character, and is never called at the end of the text.
pub type Scanner<Token, State> = cursor.Scanner<Token, State>

// A token, and the part of the text that it covers.
pub data Span<Token: Owned> { token: Token, start: Size, end: Size }

// The scanner returned a token of no size, at this position in the text that it was scanning.
pub data Stalled { position: Size }

Stalled is Shown {
  fn text(self) -> Text { "the scanner didn't advance at byte {@position}" }
}

// A text and its tokens.
pub type Document<Token: Owned + Copy + Equal, State: Owned + Copy + Equal> {
  content: GapText,
  tokens: TokenList<Token, State>,
}

// Scans a whole text.
pub fn Document.new(
  text: Str,
  take initial_state: State,
  scanner: Scanner<Token, State>,
) -> Document<Token, State> fails Stalled {
  var tokens = TokenList<Token, State>.new(initial_state), position = 0
  while position < text.size {
    scan = scan_one(text.bytes[position..], tokens.state(tokens.count()), scanner)
    if scan.size == 0 { fail Stalled { position } }
    position += scan.size
    tokens.push(scan)
  }

  Document { content: GapText.new(text), tokens }
}

// Returns the size of the text in bytes.
pub fn Document.text_size(self) -> Size { @content.size() }

// Returns a copy of the text.
pub fn Document.text(self) -> Text { @slice(0, @text_size()) }

// Returns a copy of part of the text. Both ends have to be between characters, as a Span's are.
pub fn Document.slice(self, start: Size, end: Size) -> Text {
  require start <= end, @content.is_boundary(start), @content.is_boundary(end)

  @content.slice(start, end).into_text() else panic("a document's text is UTF-8")
}

pub fn Document.token_count(self) -> Size { @tokens.count() }

// Returns the token with this index, if there is one.
pub fn Document.get(self, index: Int) -> Span<Token>? {
  if 0 <= index < @token_count() { @span(index) } else { none }
}

// Returns the index of the token that holds the byte at a position, or none outside the text.
pub fn Document.index_at(self, position: Int) -> Size? {
  if 0 <= position < @text_size() { @tokens.index_at(position) } else { none }
}

// Returns all the tokens, in order.
pub fn Document.spans(self) -> List<Span<Token>> {
  List.filled_by(@token_count(), index => @span(index))
}

// Returns the tokens that hold any byte from `start` up to `end`, such as those on the screen. The
// range may reach outside the text.
pub fn Document.spans_in(self, start: Int, end: Int) -> List<Span<Token>> {
  low = max(start, 0)
  high = min(end, @text_size())
  if low >= high { return [] }
  first = @tokens.index_at(low)
  List.filled_by(@tokens.index_at(high - 1) + 1 - first, offset => @span(first + offset))
}

// Returns the state after the last token, which may show that a comment was never closed.
pub fn Document.final_state(self) -> read State { @tokens.state(@token_count()) }

fn Document.span(self, index: Size) -> Span<Token> {
  scan = @tokens.scan(index)
  start = @tokens.start(index)
  Span { token: scan.token, start, end: start + scan.size }
}
