// A text in a gap buffer, so that an edit only moves the bytes between it and the last one.

// The text is the bytes before the gap, followed by those after it.
internal type GapText { buffer: List<u8>, gap_start: Size, gap_end: Size }
  where gap_start <= gap_end <= buffer.size

internal spec fn GapText.bytes(self) -> [u8] { @buffer[..@gap_start] + @buffer[@gap_end..] }

internal fn GapText.new(text: Str) -> GapText {
  claim result.bytes() == text.bytes

  GapText { buffer: copy text.bytes, gap_start: 0, gap_end: 0 }
}

internal fn GapText.size(self) -> Size {
  claim result == @bytes().size

  @buffer.size - (@gap_end - @gap_start)
}

// Returns whether a character starts at this position, or the text ends there.
internal fn GapText.is_boundary(self, position: Int) -> Bool {
  claim result == is_between_characters(@bytes(), position)

  if not (0 <= position < @size()) { return position == @size() }
  byte = @buffer[if position < @gap_start { position } else { position + (@gap_end - @gap_start) }]
  byte is not 0x80..=0xbf
}

// In UTF-8, each byte of a character after its first is 10xxxxxx.
internal spec fn is_between_characters(text: [u8], position: Int) -> Bool {
  position == text.size or (0 <= position < text.size and text[position] / 64 != 0b10)
}

// Returns a copy of the bytes from `start` up to `end`.
internal fn GapText.slice(self, start: Size, end: Size) -> List<u8> {
  require start <= end <= @size()
  claim result == @bytes()[start..end]

  split = @gap_start.clamp(start, end)
  gap_size = @gap_end - @gap_start
  @buffer[start..split] + @buffer[split + gap_size..end + gap_size]
}

// Returns the text after the gap. To read from any position in one piece, move the gap there.
internal fn GapText.after_gap(self) -> [u8] { @buffer[@gap_end..] }

internal fn GapText.move_gap(edit self, position: Size) {
  require position <= @size()
  claim @bytes() == (old self).bytes()
  claim @gap_start == position and @after_gap() == @bytes()[position..]

  new_end = position + (@gap_end - @gap_start)
  if position < @gap_start {
    @buffer.copy_items(position, new_end, @gap_start - position)
  } else {
    @buffer.copy_items(@gap_end, @gap_start, position - @gap_start)
  }

  @gap_start = position
  @gap_end = new_end
}

// Replaces the bytes from `start` up to `end`.
internal fn GapText.replace(edit self, start: Size, end: Size, inserted: [u8]) {
  require start <= end <= @size()
  claim @bytes() == (old self).bytes()[..start] + inserted + (old self).bytes()[end..]

  @move_gap(end)
  @gap_start = start
  if @gap_end - @gap_start < inserted.size { @widen_gap(inserted.size) }
  @buffer[start..start + inserted.size].copy_from(inserted)
  @gap_start += inserted.size
}

// The spare room grows with the buffer, so that a run of insertions seldom has to move the text.
fn GapText.widen_gap(edit self, needed: Size) {
  claim @gap_start == old @gap_start and @gap_end - @gap_start >= needed
  claim @buffer[..@gap_start] == (old @buffer)[..@gap_start]
  claim @after_gap() == (old self).after_gap()

  extra = needed + @buffer.size / 4
  after_size = @buffer.size - @gap_end
  @buffer.grow_by(extra, 0)
  @buffer.copy_items(@gap_end, @gap_end + extra, after_size)
  @gap_end += extra
}
