// Step 4: where the edits lie in the old text and the finished one, and that the text between them
// has only moved.

part of relex

// How far the first `count` edits move the text that follows them.
spec fn shift_of(splices: [Splice], count: Int) -> Int {
  require 0 <= count <= splices.size

  if count == 0 { 0 } else { splices[count - 1].new_end - splices[count - 1].end }
}

// Whether these are edits in text order that take a text from one size to the other.
spec fn are_in_order(splices: [Splice], old_size: Int, new_size: Int) -> Bool {
  opaque

  new_size == old_size + shift_of(splices, splices.size) and every index, splice in splices {
    splice.start <= splice.end <= old_size
      and splice.new_start <= splice.new_end <= new_size
      and splice.new_start == splice.start + shift_of(splices, index)
      and every earlier in 0..index {
        splices[earlier].end <= splice.start and splices[earlier].new_end <= splice.new_start
      }
  }
}

// Whether each splice has the range of an edit, and that of the edit that undoes it.
spec fn are_splices_of(splices: [Splice], edits: [Edit], undo: [Edit]) -> Bool {
  opaque

  splices.size == edits.size == undo.size and every index, splice in splices {
    splice.start == edits[index].start
      and splice.end == edits[index].end
      and splice.new_start == undo[index].start
      and splice.new_end == undo[index].end
  }
}

proof fn splices_are_in_order(
  splices: [Splice],
  undo: [Edit],
  now: [u8],
  edits: [Edit],
  was: [u8],
) {
  require are_splices_of(splices, edits, undo), can_make(was, edits), undoes(undo, now, edits, was)
  claim are_in_order(splices, was.size, now.size)
  claim now.size == was.size + shift_of(splices, splices.size)
}

// What `are_in_order` says of one edit and its neighbours.
proof fn splice_is_in_order(splices: [Splice], old_size: Int, new_size: Int, index: Int) {
  spec splice = splices[index]

  require are_in_order(splices, old_size, new_size), 0 <= index < splices.size

  claim new_size == old_size + shift_of(splices, splices.size)
  claim splices[splices.size - 1].end <= old_size
  claim splice.start <= splice.end <= old_size and splice.new_start <= splice.new_end <= new_size
  claim splice.new_start == splice.start + shift_of(splices, index)
  claim every earlier in 0..index {
    splices[earlier].start <= splices[earlier].end <= splice.start
  }

  claim if index + 1 < splices.size {
    next = splices[index + 1]
    splice.end <= next.start and next.new_start == next.start + shift_of(splices, index + 1)
  }
}

// What's in view from `start` is the same after the edits, if it lies between two of them.
proof fn sees_no_edit(
  splices: [Splice],
  undo: [Edit],
  now: [u8],
  edits: [Edit],
  was: [u8],
  next_edit: Int,
  start: Int,
  looked: Size,
) {
  spec new_start = start + shift_of(splices, next_edit)

  require are_splices_of(splices, edits, undo), undoes(undo, now, edits, was)
  require 0 <= next_edit <= splices.size, 0 <= start <= was.size
  require next_edit == 0 or splices[next_edit - 1].end <= start
  require next_edit == splices.size or start + looked <= splices[next_edit].start

  claim 0 <= new_start <= now.size and look_the_same(now[new_start..], was[start..], looked)
  claim if next_edit == 0 or splices[next_edit - 1].end < start {
    is_line_start(now, new_start) == is_line_start(was, start)
  }
}
