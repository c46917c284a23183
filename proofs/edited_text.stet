// Step 3: which edits are accepted, the text that they make, and the list that undoes them.

part of relex

spec fn is_valid_range(text: [u8], start: Int, end: Int) -> Bool {
  start <= end and is_between_characters(text, start) and is_between_characters(text, end)
}

spec fn why_invalid(text: [u8], start: Int, end: Int) -> InvalidEdit {
  if end < start { return :reversed }
  if start < 0 or end > text.size { :outside_text } else { :splits_character }
}

// Whether the first `count` edits have valid ranges.
internal spec fn are_valid(text: [u8], edits: [Edit], count: Int) -> Bool {
  require count <= edits.size

  every index in 0..count { is_valid_range(text, edits[index].start, edits[index].end) }
}

// Whether a refusal names the first invalid edit in the list, and the right reason.
spec fn is_first_invalid(found: InvalidEditAt, text: [u8], edits: [Edit]) -> Bool {
  edits.get(found.index) is some(step)
    and are_valid(text, edits, found.index)
    and not is_valid_range(text, step.start, step.end)
    and found.reason == why_invalid(text, step.start, step.end)
}

// Whether `order` has each edit's index, by start, then end, then place in the list.
spec fn is_text_order(order: [Size], edits: [Edit]) -> Bool {
  are_indexes(order, edits) and every place in 0..order.size {
    every earlier in 0..place { comes_before(edits, order[earlier], order[place]) }
  }
}

spec fn are_indexes(order: [Size], edits: [Edit]) -> Bool {
  order.size == edits.size and every index in order { index < edits.size }
}

spec fn comes_before(edits: [Edit], first: Size, second: Size) -> Bool {
  require first < edits.size, second < edits.size

  (a, b) = (edits[first], edits[second])
  if a.start != b.start { return a.start < b.start }
  if a.end != b.end { a.end < b.end } else { first < second }
}

internal spec fn arranged(edits: [Edit], order: [Size]) -> [Edit] {
  require are_indexes(order, edits)

  order.map(index => edits[index])
}

// Whether no neighbours overlap among the first `count` edits in this order.
internal spec fn are_apart(edits: [Edit], order: [Size], count: Int) -> Bool {
  require are_indexes(order, edits), count <= order.size

  every place in 1..count { edits[order[place - 1]].end <= edits[order[place]].start }
}

// Whether a refusal names the first neighbours in this order that overlap.
spec fn is_first_overlap(found: Overlap, edits: [Edit], order: [Size]) -> Bool {
  require are_indexes(order, edits)

  any place in 1..order.size {
    found.earlier == order[place - 1]
      and found.later == order[place]
      and edits[found.earlier].end > edits[found.later].start
      and are_apart(edits, order, place)
  }
}

// Whether the edits are valid, and each ends by the time that any later one starts.
spec fn can_make(text: [u8], edits: [Edit]) -> Bool {
  opaque

  are_valid(text, edits, edits.size) and every index, step in edits {
    every earlier in 0..index { edits[earlier].end <= step.start }
  }
}

// Where the first `count` edits end.
internal spec fn end_of_edits(edits: [Edit], count: Int) -> Int {
  require 0 <= count <= edits.size

  if count == 0 { 0 } else { edits[count - 1].end }
}

// The text that edits in text order make: each one's new text, between the parts that they keep.
internal spec fn edited_text(text: [u8], edits: [Edit]) -> [u8] {
  edited_up_to(text, edits, edits.size) + part_of(text, end_of_edits(edits, edits.size), text.size)
}

internal spec fn edited_up_to(text: [u8], edits: [Edit], count: Int) -> [u8] {
  require 0 <= count <= edits.size
  decreases count

  if count == 0 { return [] }
  step = edits[count - 1]
  kept = part_of(text, end_of_edits(edits, count - 1), step.start)
  edited_up_to(text, edits, count - 1) + kept + step.text.bytes
}

// A range of a text, or nothing if the range isn't within it.
spec fn part_of(text: [u8], start: Int, end: Int) -> [u8] {
  if 0 <= start <= end <= text.size { text[start..end] } else { [] }
}

// Whether `now` is `was` after as many of the edits as `undo` has, and each of `undo` has the range
// where its edit's text now lies, and the text that it replaced.
spec fn undoes(undo: [Edit], now: [u8], edits: [Edit], was: [u8]) -> Bool {
  opaque

  if undo.size > edits.size { return false }
  (end, new_end) = (end_of_edits(edits, undo.size), end_of_edits(undo, undo.size))
  can_make(now, undo)
    and (every index in 0..undo.size { undoes_edit(undo, now, edits, was, index) })
    and 0 <= end <= was.size
    and 0 <= new_end <= now.size
    and now[new_end..] == was[end..]
}

// The same for one edit, and the text that's kept just before it.
spec fn undoes_edit(undo: [Edit], now: [u8], edits: [Edit], was: [u8], index: Int) -> Bool {
  opaque

  require 0 <= index < min(undo.size, edits.size)

  (step, back) = (edits[index], undo[index])
  (kept_start, new_kept_start) = (end_of_edits(edits, index), end_of_edits(undo, index))
  0 <= kept_start <= step.start <= step.end <= was.size
    and 0 <= new_kept_start <= back.start <= back.end <= now.size
    and now[new_kept_start..back.start] == was[kept_start..step.start]
    and now[back.start..back.end] == step.text.bytes
    and was[step.start..step.end] == back.text.bytes
}

// Making the next edit adds one to the undo list.
proof fn undoes_one_more(
  undo: [Edit],
  now: [u8],
  back: Edit,
  next: [u8],
  edits: [Edit],
  was: [u8],
) {
  spec done = undo.size
  spec step = edits[done]
  spec shift = end_of_edits(undo, done) - end_of_edits(edits, done)

  require done < edits.size, can_make(was, edits), undoes(undo, now, edits, was)
  require back.start == step.start + shift, back.end == back.start + step.text.size
  require 0 <= back.start <= step.end + shift <= now.size
  require back.text.bytes == now[back.start..step.end + shift]
  require next == now[..back.start] + step.text.bytes + now[step.end + shift..]

  claim undoes(undo + [back], next, edits, was)
}

// Each text is what the other's edits make of it.
proof fn undo_goes_both_ways(undo: [Edit], now: [u8], edits: [Edit], was: [u8]) {
  require undo.size == edits.size, undoes(undo, now, edits, was)
  claim now == edited_text(was, edits) and was == edited_text(now, undo)
  claim can_make(now, undo)

  prefixes_go_both_ways(undo, now, edits, was, edits.size)
}

proof fn prefixes_go_both_ways(undo: [Edit], now: [u8], edits: [Edit], was: [u8], count: Int) {
  require 0 <= count <= undo.size, undo.size == edits.size, undoes(undo, now, edits, was)
  decreases count
  claim edited_up_to(was, edits, count) == part_of(now, 0, end_of_edits(undo, count))
  claim edited_up_to(now, undo, count) == part_of(was, 0, end_of_edits(edits, count))

  if count > 0 { prefixes_go_both_ways(undo, now, edits, was, count - 1) }
}

// An undo list is valid and already in text order, and makes the old text.
internal proof fn undo_is_acceptable(
  undo: [Edit],
  order: [Size],
  now: [u8],
  edits: [Edit],
  was: [u8],
) {
  require undo.size == edits.size, undoes(undo, now, edits, was), is_text_order(order, undo)
  claim are_valid(now, undo, undo.size) and are_apart(undo, order, undo.size)
  claim edited_text(now, arranged(undo, order)) == was

  undo_goes_both_ways(undo, now, edits, was)
  rising_indexes_are_in_place(order)
}

proof fn rising_indexes_are_in_place(order: [Size]) {
  require every place in 1..order.size { order[place - 1] < order[place] }
  require every index in order { index < order.size }
  decreases order.size
  claim every place, index in order { index == place }

  if order.size > 0 { rising_indexes_are_in_place(order[..order.size - 1]) }
}
