// The cursor that a scanner reads through, and one call of a scanner.

// In characters. Most scanners never peek this far, and so allocate nothing.
const milestone_spacing = 16

// A scanner's view of the text, from the start of the token that it's reading. Every read is
// recorded, so that the token is scanned again if an edit touches anything that it depended on.
//
// It's unique because a scanner could otherwise read ahead through a copy, unrecorded. It doesn't
// tell its place in the document or how much text is left, since distant edits change those.
pub unique type Cursor {
  text: Str,          // This runs from the token's start to the document's end.
  starts_line: Bool,  // Whether a line starts where the token does.
  position: Size = 0,
  marked_end: Size? = none,
  looked: Size = 0,             // The end of the text counts as one more byte.
  line_answer: Bool? = none,    // This is `starts_line`, once the scanner has been told it.
  milestones: List<Size> = [],  // The offsets of evenly spaced characters that peeks have passed.
  milestones_from: Size = 0,    // The position that those are counted from.
}
  claim (@marked_end else 0) <= @position <= @text.size
  claim @position <= @looked <= @text.size + 1
  claim @text.is_boundary(@position) and @text.is_boundary(@marked_end else 0)
  claim (@line_answer else @starts_line) == @starts_line
  claim every index, offset in @milestones {
    @text.is_boundary(offset)
      and offset == skip_chars(@text, @milestones_from, (index + 1) * milestone_spacing)
  }

  // No call takes back what was recorded, or goes backwards.
  claim every method {
    @text == old @text and @looked >= old @looked and @position >= old @position
  }

  claim every method { @starts_line == old @starts_line }
  claim every method except [next, eat, eat_while] { @position == old @position }
  claim every method except [mark_end] { @marked_end == old @marked_end }
  claim every method except [is_at_line_start] { @line_answer == old @line_answer }

// Returns whether the text has ended. A scanner is never called at the end, so this starts false.
pub fn Cursor.is_at_end(edit self) -> Bool {
  claim result == (@position == @text.size)
  claim @looked == max(old @looked, @position + 1)

  @byte_at(@position) is none
}

// Returns whether the cursor is at the start of the whole text, or right after a line feed. That
// goes by all that has been consumed, even past a marked end.
pub fn Cursor.is_at_line_start(edit self) -> Bool {
  claim result == is_line_start_in(@text, @position, @starts_line)
  claim @looked == old @looked
  claim @line_answer == if @position == 0 { some(result) } else { old @line_answer }

  // A byte that was consumed is recorded already.
  if @position > 0 { return @text[@position - 1] == '\n' }
  @line_answer = @starts_line
  @starts_line
}

// Returns the next character without consuming it, or none at the end of the text. `peek(1)` is the
// one after that, and so on. It has to step over those between, but peeks from one position share
// that work.
pub fn Cursor.peek(edit self, ahead: Size = 0) -> Char? {
  spec target = skip_chars(old @text, old @position, ahead)

  claim result == char_in(@text, target) and (result is none) == (target == @text.size)
  claim @looked == max(old @looked, char_end(@text, target))

  if @milestones_from != @position {
    @milestones.clear()
    @milestones_from = @position
  }

  passed = min(ahead / milestone_spacing, @milestones.size)
  var offset = if passed == 0 { @position } else { @milestones[passed - 1] }
  proof skips_add_up(
    @text,
    @position,
    passed * milestone_spacing,
    ahead - passed * milestone_spacing,
  )
  for done in passed * milestone_spacing..ahead {
    invariant @text.is_boundary(offset) and skip_chars(@text, offset, ahead - done) == target
    invariant offset == skip_chars(@text, @position, done)
    invariant old @looked <= @looked <= max(old @looked, offset)

    proof skips_add_up(@text, @position, done, 1)
    offset += (try @char_at(offset)).1
    if done + 1 == (@milestones.size + 1) * milestone_spacing { @milestones.push(offset) }
  }

  (try @char_at(offset)).0
}

// Consumes and returns the next character, or returns none at the end of the text.
pub fn Cursor.next(edit self) -> ignorable Char? {
  spec start = old @position

  claim result == char_in(@text, start) and (result is none) == (start == @text.size)
  claim @position == skip_chars(@text, start, 1)
  claim @looked == max(old @looked, char_end(@text, start))

  (char, size) = try @char_at(@position)
  @position += size
  char
}

// Returns whether `expected` comes next. It looks no further than the first difference.
pub fn Cursor.is_at(edit self, expected: Str) -> Bool {
  claim result == expected.bytes.is_prefix_of(@text.bytes[@position..])
  claim @position == old @position and if result { @looked >= @position + expected.size }
  claim @looked == max(old @looked, compared_to(@text, @position, expected.bytes))

  for index, byte in expected.bytes {
    if @byte_at(@position + index) != byte { return false }
  }

  true
}

// Consumes `expected` if it comes next, and returns whether it did.
pub fn Cursor.eat(edit self, expected: Str) -> ignorable Bool {
  spec start = old @position

  claim result == expected.bytes.is_prefix_of(@text.bytes[start..])
  claim @position == if result { start + expected.size } else { start }
  claim @looked == max(old @looked, compared_to(@text, start, expected.bytes))

  if not @is_at(expected) { return false }
  @position += expected.size
  true
}

// Consumes characters for as long as they pass a test, and returns whether there were any.
pub fn Cursor.eat_while(edit self, accepts: fn(Char) -> Bool) -> ignorable Bool {
  claim result == (@position > old @position)
  claim @looked == max(old @looked, char_end(@text, @position))

  // It stops at the first character that fails the test, or else at the end of the text.
  claim every offset in old @position..@position {
    if char_in(@text, offset) is some(char) { accepts(char) }
  }

  claim @position == @text.size or (char_in(@text, @position) is some(char) and not accepts(char))

  start = @position
  while @char_at(@position) is some((char, size)) and accepts(char) { @position += size }

  @position > start
}

// Returns all that this call of the scanner has consumed so far.
pub fn Cursor.consumed(self) -> Str {
  claim result.bytes == @text.bytes[..@position]

  @text[..@position]
}

// Ends the token here, unless it's marked again later. What's consumed after the last mark is only
// lookahead, and is left for the next token. With no mark, the token is all that was consumed.
pub fn Cursor.mark_end(edit self) {
  claim @marked_end == @position and @looked == old @looked

  @marked_end = @position
}

fn Cursor.byte_at(edit self, offset: Size) -> u8? {
  proved require offset <= @text.size

  @looked = max(@looked, offset + 1)
  @text.get(offset)
}

// Returns a character, and its size in bytes.
inline fn Cursor.char_at(edit self, offset: Size) -> (Char, Size)? {
  proved require @text.is_boundary(offset)
  claim if result is some((_, size)) { @text.is_boundary(offset + size) }
  claim (result is none) == (offset == @text.size)
  claim if result is some((char, size)) {
    char_in(@text, offset) == char and offset + size == char_end(@text, offset) <= @text.size
  }

  claim @looked == max(old @looked, char_end(@text, offset))

  proof char_is_whole(@text, offset)
  first = try @byte_at(offset)
  if first < 0x80 { return (Char(first), 1) }
  (char, size) = @text.bytes.decode_char(offset) else panic("a character starts here")
  @looked = max(@looked, offset + size)
  (char, size)
}

// What a cursor holds, for the claims of other modules.
internal spec data Progress { position: Int, marked_end: Int?, looked: Int, line_answer: Bool? }

internal spec fn Cursor.bytes(self) -> [u8] { @text }

internal spec fn Cursor.token_starts_line(self) -> Bool { @starts_line }

internal spec fn Cursor.progress(self) -> Progress {
  Progress {
    position: @position,
    marked_end: @marked_end,
    looked: @looked,
    line_answer: @line_answer,
  }
}

// Whether a position is the start of a whole text, or right after a line feed.
internal spec fn is_line_start(text: [u8], position: Int) -> Bool {
  position == 0 or (0 < position <= text.size and text[position - 1] == '\n')
}

// The same in the rest of a text, given whether that starts a line.
internal spec fn is_line_start_in(rest: [u8], offset: Int, starts_line: Bool) -> Bool {
  if offset == 0 { starts_line } else { is_line_start(rest, offset) }
}

// The character that starts at an offset. It's none inside a character, or outside the text.
internal spec fn char_in(text: [u8], offset: Int) -> Char? {
  if 0 <= offset < text.size and utf8_whole(text, offset) {
    Char.of(u32(utf8_point(text, offset)))
  } else {
    none
  }
}

// Where the character at an offset ends. The end of the text counts as a character of one byte.
internal spec fn char_end(text: [u8], offset: Int) -> Int {
  offset + if 0 <= offset < text.size { utf8_width(text[offset]) } else { 1 }
}

// The offset that's `count` characters further on, or the end of the text if that comes first.
internal spec fn skip_chars(text: [u8], offset: Int, count: Int) -> Int {
  decreases count

  if count <= 0 or offset >= text.size { return offset }
  skip_chars(text, char_end(text, offset), count - 1)
}

proof fn char_is_whole(text: Str, offset: Int) {
  require text.is_boundary(offset)
  claim if offset < text.size {
    utf8_whole(text, offset) and text.is_boundary(char_end(text, offset))
  }

  if offset < text.size {
    utf8_chars_cut(text, offset)
    utf8_rest(text.bytes[offset..])
  }
}

proof fn skips_add_up(text: [u8], offset: Int, first: Int, second: Int) {
  require first >= 0, second >= 0
  decreases first
  claim skip_chars(text, skip_chars(text, offset, first), second)
    == skip_chars(text, offset, first + second)

  if first > 0 and offset < text.size {
    skips_add_up(text, char_end(text, offset), first - 1, second)
  }
}

// How far a comparison has to look: to the first difference, or else to the end of `expected`.
internal spec fn compared_to(text: [u8], offset: Int, expected: [u8]) -> Int {
  for index, byte in expected {
    if text.get(offset + index) != byte { return offset + index + 1 }
  }

  offset + expected.size
}

// Reads one token, and returns it with the state that the next token starts in.
pub type Scanner<Token, State> = pure fn(State, edit Cursor) -> (Token, State) uses nothing

// What one call of a scanner did. Its sizes count bytes from the token's start, so they stay right
// when the token moves.
internal data Scan<Token: Owned, State: Owned> {
  token: Token,
  next_state: State,
  size: Size,
  looked: Size,
  line_answer: Bool?,  // Whether the token starts a line, if it asked before it consumed anything.
}

// Whether a scan was told nothing different about the start of a line.
internal spec fn Scan.agrees_with(self, starts_line: Bool) -> Bool {
  @line_answer is none or @line_answer == starts_line
}

// Scans the token that `text` starts with. The size is 0 if the scanner didn't advance.
internal fn scan_one<Token: Owned, State: Owned>(
  text: Str,
  starts_line: Bool,
  state: State,
  scanner: Scanner<Token, State>,
) -> Scan<Token, State> {
  // A token lies within the text, and has looked at all of itself.
  claim result.size <= text.size and result.size <= result.looked <= text.size + 1

  var cursor = Cursor { text, starts_line }
  (token, next_state) = scanner(state, edit cursor)
  if cursor.text.size != text.size { panic("a scanner has no way to get another cursor") }
  size = cursor.marked_end else cursor.position
  Scan { token, next_state, size, looked: cursor.looked, line_answer: cursor.line_answer }
}

// Whether the scanner, started on this text in this state, does just what `scan` records.
internal spec fn scans_as<Token: Owned, State: Owned>(
  text: [u8],
  starts_line: Bool,
  state: State,
  scanner: Scanner<Token, State>,
  scan: Scan<Token, State>,
) -> Bool {
  is_utf8(text)
    and scan_one(text, starts_line, state, scanner) returns _
    and identical(scan_one(text, starts_line, state, scanner), scan)
}

// Whether two texts agree as far as a scan looked. If it looked past the end of one, they're equal.
internal spec fn look_the_same(a: [u8], b: [u8], looked: Size) -> Bool {
  a[..min(looked, a.size)] == b[..min(looked, b.size)]
}

// Whether the scanner can give no answer but `scan`, on any text that agrees with this one as far
// as that scan looked, and in what it was told about the start of a line.
internal spec fn is_only_answer<Token: Owned, State: Owned>(
  text: [u8],
  starts_line: Bool,
  state: State,
  scanner: Scanner<Token, State>,
  scan: Scan<Token, State>,
) -> Bool {
  scan.agrees_with(starts_line) and every other: Text {
    every other_starts_line: Bool {
      if look_the_same(other, text, scan.looked)
          and scan.agrees_with(other_starts_line)
          and scan_one(other, other_starts_line, state, scanner) returns again {
        identical(again, scan)
      }
    }
  }
}

// The cursor is there to make this true of every scanner. It's proved in scripted.stet and
// proved.stet, of any scanner that does nothing but make the cursor's calls.
internal spec fn depends_only_on_what_it_saw<Token: Owned, State: Owned>(
  scanner: Scanner<Token, State>,
) -> Bool {
  every state: State {
    every scan: Scan<Token, State> {
      every text: List<u8> {
        every starts_line: Bool {
          if scans_as(text, starts_line, state, scanner, scan) {
            is_only_answer(text, starts_line, state, scanner, scan)
          }
        }
      }
    }
  }
}
