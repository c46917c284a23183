// A text in a gap buffer, so that an edit only moves the bytes between it and the last one.

import ./cursor { is_line_start }

// The text is the bytes before the gap, followed by those after it. The buffer is a Text, so that
// any part of it can be read as a Str without being checked. That's why the gap is kept blank,
// since a leftover character could be cut in two.
internal type GapText { buffer: Text, gap_start: Size, gap_end: Size }
  where gap_start <= gap_end <= buffer.size
  claim is_blank_between(@buffer, @gap_start, @gap_end)

spec fn is_blank_between(buffer: Str, start: Int, end: Int) -> Bool {
  opaque

  buffer.is_boundary(start)
    and buffer.is_boundary(end)
    and every offset in start..end { buffer[offset] == ' ' }
}

internal spec fn GapText.bytes(self) -> [u8] {
  @buffer.bytes[..@gap_start] + @buffer.bytes[@gap_end..]
}

internal spec fn GapText.gap(self) -> Int { @gap_start }

internal fn GapText.new(text: Str) -> GapText {
  claim result.bytes() == text.bytes

  GapText { buffer: text, gap_start: 0, gap_end: 0 }
}

internal fn GapText.size(self) -> Size {
  claim result == @bytes().size

  @buffer.size - (@gap_end - @gap_start)
}

// Returns whether a character starts at this position, or the text ends there.
internal fn GapText.is_boundary(self, position: Int) -> Bool {
  claim never panics
  claim result == is_between_characters(@bytes(), position)

  if position < @gap_start { return @buffer.is_boundary(position) }
  @after_gap().is_boundary(position - @gap_start)
}

// In UTF-8, each byte of a character after its first is 10xxxxxx.
internal spec fn is_between_characters(text: [u8], position: Int) -> Bool {
  position == text.size or (0 <= position < text.size and text[position] / 64 != 0b10)
}

// Returns whether this position is the start of the text, or right after a line feed.
internal inline fn GapText.starts_line(self, position: Size) -> Bool {
  require position <= @size()
  claim result == is_line_start(@bytes(), position)

  if position > @gap_start {
    return @buffer[position - 1 + (@gap_end - @gap_start)] == '\n'
  }

  position == 0 or @buffer[position - 1] == '\n'
}

// Returns a copy of the text from `start` up to `end`.
internal fn GapText.slice(self, start: Size, end: Size) -> Text {
  require start <= end, @is_boundary(start), @is_boundary(end)
  claim never panics
  claim result.bytes == @bytes()[start..end]

  before = @buffer[min(start, @gap_start)..min(end, @gap_start)]
  before + @after_gap()[max(start - @gap_start, 0)..max(end - @gap_start, 0)]
}

// Returns the text after the gap. To read from any position in one piece, move the gap there.
internal fn GapText.after_gap(self) -> Str { @buffer[@gap_end..] }

// Returns the text from a position that's at or after the gap.
internal inline fn GapText.rest(self, position: Size) -> Str {
  proved require @gap() <= position
  claim position <= @bytes().size and result.bytes == @bytes()[position..]

  @buffer[position + (@gap_end - @gap_start)..]
}

internal fn GapText.move_gap(edit self, position: Size) {
  require @is_boundary(position)
  claim never panics
  claim @bytes() == (old self).bytes()
  claim @gap_start == position and @after_gap().bytes == @bytes()[position..]

  new_end = position + (@gap_end - @gap_start)
  if position < @gap_start {
    move_text(edit @buffer, position, new_end, @gap_start - position)
  } else if position > @gap_start {
    move_text(edit @buffer, @gap_end, @gap_start, position - @gap_start)
  }

  @gap_start = position
  @gap_end = new_end
}

// Replaces the text from `start` up to `end`. The new text goes after the gap, since a rescan is
// about to read it there.
internal fn GapText.replace(edit self, start: Size, end: Size, inserted: Str) {
  require start <= end, @is_boundary(start), @is_boundary(end)
  claim never panics
  claim @bytes() == (old self).bytes()[..start] + inserted.bytes + (old self).bytes()[end..]

  @move_gap(@gap_start.clamp(start, end))
  @absorb(start, end)
  if @gap_end - @gap_start < inserted.size { @widen_gap(inserted.size) }
  overwrite(edit @buffer, @gap_end - inserted.size, inserted)
  @gap_end -= inserted.size
}

// Deletes the text from `start` up to `end`, on both sides of the gap.
fn GapText.absorb(edit self, start: Size, end: Size) {
  require start <= @gap_start <= end, @is_boundary(start), @is_boundary(end)
  claim @gap_start == start
  claim @bytes() == (old self).bytes()[..start] + (old self).bytes()[end..]

  blank_out(edit @buffer, start, @gap_start - start)
  blank_out(edit @buffer, @gap_end, end - @gap_start)
  @gap_end += end - @gap_start
  @gap_start = start
}

// The spare room grows with the buffer, so that a run of insertions seldom has to move the text.
fn GapText.widen_gap(edit self, needed: Size) {
  require @gap_end - @gap_start < needed
  claim @gap_start == old @gap_start and @gap_end - @gap_start >= needed
  claim @bytes() == (old self).bytes()

  extra = needed - (@gap_end - @gap_start) + @buffer.size / 4
  @buffer.insert(@gap_end, " ".repeat(extra))
  @gap_end += extra
}

// Moves `size` bytes, and leaves blanks where they were.
fn move_text(edit buffer: Text, from: Size, to: Size, size: Size) {
  moved: Text = buffer[from..from + size]
  blank_out(edit buffer, from, size)
  overwrite(edit buffer, to, moved)
}

fn blank_out(edit buffer: Text, start: Size, size: Size) {
  overwrite(edit buffer, start, " ".repeat(size))
}

// The buffer keeps its size, so nothing after this text has to move. But in JavaScript, where a
// string can't be changed, any write copies the whole buffer.
fn overwrite(edit buffer: Text, start: Size, text: Str) {
  if not text.is_empty() { buffer.replace_range(start, start + text.size, text) }
}
