// Checking a list of edits, and making them in the text.

part of relex

// An edit once it's made: its range in the old text, and the range of its new text in the finished
// one. Rescans and changes take every edit in this shape.
type Splice { start: Size, end: Size, new_start: Size, new_end: Size }

// Returns how many bytes this edit adds to the text, which is negative if it shortens it.
inline fn Splice.growth(self) -> Int { (@new_end - @new_start) - (@end - @start) }

// Returns how far the edits before this one have moved its start.
inline fn Splice.earlier_shift(self) -> Int { @new_start - @start }

// Joins the edits from this one to `last` into one, in a text where those before them are made.
inline fn Splice.joined_with(self, last: Splice) -> Splice {
  end = last.end + @earlier_shift()
  Splice { start: @new_start, end, new_start: @new_start, new_end: last.new_end }
}

// Returns the edits in text order, or refuses them.
fn checked_in_order(content: GapText, edits: [Edit]) -> List<Edit> fails InvalidEditAt | Overlap {
  spec text = content.bytes()

  claim (fails InvalidEditAt) == not are_valid(text, edits, edits.size)
  claim if fails InvalidEditAt(found) { is_first_invalid(found, text, edits) }
  claim if fails Overlap(found) { is_first_overlap(found, edits, text_order(edits)) }
  claim if succeeds { are_apart(edits, text_order(edits), edits.size) }
  claim if succeeds {
    result == arranged(edits, text_order(edits)) and can_make(text, result)
  }

  for index, step in edits {
    check_range(content, step.start, step.end) catch reason { fail InvalidEditAt { index, reason } }
  }

  order = text_order(edits)
  for place in 1..order.size {
    (earlier, later) = (order[place - 1], order[place])
    if edits[earlier].end > edits[later].start { fail Overlap { earlier, later } }
  }

  order.map(index => edits[index])
}

// Returns the edits' indexes by start, then end, then place in the list.
internal fn text_order(edits: [Edit]) -> List<Size> {
  claim is_text_order(result, edits)

  var order = List<Size>.filled_by(edits.size, index => index)
  order.sort_by(index => (edits[index].start, edits[index].end, index))
  order
}

// Makes edits that are valid and in text order, and returns the edits that undo them. They're made
// as one replacement, since in JavaScript each write to `content` copies all of it.
fn make_edits(edit content: GapText, edits: [Edit]) -> List<Edit> {
  spec was = (old content).bytes()

  proved require can_make(content.bytes(), edits)
  claim result.size == edits.size and undoes(result, content.bytes(), edits, was)
  claim content.bytes() == edited_text(was, edits)

  if edits.is_empty() { return [] }

  base = edits[0].start
  content.move_gap(base)
  rest = content.after_gap()
  var undo = List<Edit>(), edited = "", edited_to = base
  for done, step in edits {
    // `edited_to` is where the last edit so far ends in the old text.
    invariant edited_to == if done == 0 { base } else { end_of_edits(edits, done) }

    // `edited` is what the edits so far make of the old text from `base` up to `edited_to`.
    invariant undoes(undo, was[..base] + edited.bytes + was[edited_to..], edits, was)

    spec undo_before = undo
    spec text_before = was[..base] + edited.bytes + was[edited_to..]
    edited.add(rest[edited_to - base..step.start - base])
    start = base + edited.size
    edited.add(step.text)
    replaced = rest[step.start - base..step.end - base]
    undo.push(Edit { start, end: base + edited.size, text: replaced })
    edited_to = step.end
    spec text_after = was[..base] + edited.bytes + was[edited_to..]
    proof undoes_one_more(undo_before, text_before, undo[done], text_after, edits, was)
  }

  content.replace(base, edited_to, edited)
  proof undo_goes_both_ways(undo, content.bytes(), edits, was)
  undo
}

// Pairs each edit's range with that of the edit that undoes it.
fn splices_of(edits: [Edit], undo: [Edit]) -> List<Splice> {
  require edits.size == undo.size
  claim are_splices_of(result, edits, undo)

  List.filled_by(edits.size, index => {
    Edit { start, end, .. } = edits[index]
    Splice { start, end, new_start: undo[index].start, new_end: undo[index].end }
  })
}
