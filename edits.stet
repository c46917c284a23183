// Checking a list of edits, and making them in the text.

part of relex

// Returns the edits in text order, or refuses them.
fn checked_in_order(content: GapText, edits: [Edit]) -> List<Edit> fails InvalidEditAt | Overlap {
  spec text = content.bytes()

  claim (fails InvalidEditAt) == not are_valid(text, edits, edits.size)
  claim if fails InvalidEditAt(found) { is_first_invalid(found, text, edits) }
  claim if fails Overlap(found) { is_first_overlap(found, edits, text_order(edits)) }
  claim if succeeds { are_apart(edits, text_order(edits), edits.size) }
  claim if succeeds {
    result == arranged(edits, text_order(edits)) and can_make(text, result)
  }

  for index, step in edits {
    check_range(content, step.start, step.end) catch reason { fail InvalidEditAt { index, reason } }
  }

  order = text_order(edits)
  for place in 1..order.size {
    (earlier, later) = (order[place - 1], order[place])
    if edits[earlier].end > edits[later].start { fail Overlap { earlier, later } }
  }

  order.map(index => edits[index])
}

// Returns the edits' indexes by start, then end, then place in the list.
internal fn text_order(edits: [Edit]) -> List<Size> {
  claim is_text_order(result, edits)

  var order = List<Size>.filled_by(edits.size, index => index)
  order.sort_by(index => (edits[index].start, edits[index].end, index))
  order
}

// Makes edits that are valid and in text order, and returns the edits that undo them. The gap only
// moves forwards after the first, so it crosses the text once.
fn make_edits(edit content: GapText, edits: [Edit]) -> List<Edit> {
  spec was = (old content).bytes()

  proved require can_make(content.bytes(), edits)
  claim result.size == edits.size and undoes(result, content.bytes(), edits, was)
  claim content.bytes() == edited_text(was, edits)

  var undo = List<Edit>(), shift = 0
  for done, step in edits {
    // The text is the old one after the edits so far, which have moved the rest by `shift`.
    invariant undo.size == done and undoes(undo, content.bytes(), edits, was)
    invariant shift == end_of_edits(undo, done) - end_of_edits(edits, done)

    spec undo_before = undo
    spec text_before = content.bytes()
    (start, end) = (step.start + shift, step.end + shift)
    undo.push(Edit { start, end: start + step.text.size, text: content.slice(start, end) })
    content.replace(start, end, step.text)
    shift += step.text.size - (end - start)
    proof undoes_one_more(undo_before, text_before, undo[done], content.bytes(), edits, was)
  }

  proof undo_goes_both_ways(undo, content.bytes(), edits, was)
  undo
}

// Pairs each edit's range with that of the edit that undoes it.
fn splices_of(edits: [Edit], undo: [Edit]) -> List<Splice> {
  require edits.size == undo.size
  claim are_splices_of(result, edits, undo)

  List.filled_by(edits.size, index => {
    Edit { start, end, .. } = edits[index]
    Splice { start, end, new_start: undo[index].start, new_end: undo[index].end }
  })
}
