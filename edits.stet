// Checking a list of edits, and making them in the text.

part of relex

// Returns the edits in text order, or refuses them.
fn checked_in_order(content: GapText, edits: [Edit]) -> List<Edit> fails InvalidEditAt | Overlap {
  spec text = content.bytes()

  claim (fails InvalidEditAt) == not are_valid(text, edits, edits.size)
  claim if fails InvalidEditAt(found) { is_first_invalid(found, text, edits) }
  claim if fails Overlap(found) { is_first_overlap(found, edits, text_order(edits)) }
  claim if succeeds { are_apart(edits, text_order(edits), edits.size) }
  claim if succeeds {
    result == arranged(edits, text_order(edits)) and can_make(text, result)
  }

  for index, step in edits {
    check_range(content, step.start, step.end) catch reason { fail InvalidEditAt { index, reason } }
  }

  order = text_order(edits)
  for place in 1..order.size {
    (earlier, later) = (order[place - 1], order[place])
    if edits[earlier].end > edits[later].start { fail Overlap { earlier, later } }
  }

  order.map(index => edits[index])
}

// Returns the edits' indexes by start, then end, then place in the list.
internal fn text_order(edits: [Edit]) -> List<Size> {
  claim is_text_order(result, edits)

  var order = List<Size>.filled_by(edits.size, index => index)
  order.sort_by(index => (edits[index].start, edits[index].end, index))
  order
}

// Makes edits that are valid and in text order, and returns the edits that undo them. They're made
// as one replacement, since in JavaScript each write to `content` copies all of it.
fn make_edits(edit content: GapText, edits: [Edit]) -> List<Edit> {
  spec was = (old content).bytes()

  proved require can_make(content.bytes(), edits)
  claim result.size == edits.size and undoes(result, content.bytes(), edits, was)
  claim content.bytes() == edited_text(was, edits)

  if edits.is_empty() { return [] }

  first = edits[0].start
  content.move_gap(first)
  rest = content.after_gap()
  var undo = List<Edit>(), edited = "", kept_from = first
  for done, step in edits {
    invariant kept_from == if done == 0 { first } else { end_of_edits(edits, done) }
    invariant undo.size == done and 0 <= first <= kept_from <= was.size

    // `edited` is what the edits so far make of the old text from `first` up to `kept_from`.
    invariant undoes(undo, was[..first] + edited.bytes + was[kept_from..], edits, was)

    spec undo_before = undo
    spec text_before = was[..first] + edited.bytes + was[kept_from..]
    edited.add(rest[kept_from - first..step.start - first])
    start = first + edited.size
    edited.add(step.text)
    replaced = rest[step.start - first..step.end - first]
    undo.push(Edit { start, end: first + edited.size, text: replaced })
    kept_from = step.end
    spec text_after = was[..first] + edited.bytes + was[kept_from..]
    proof undoes_one_more(undo_before, text_before, undo[done], text_after, edits, was)
  }

  content.replace(first, kept_from, edited)
  proof undo_goes_both_ways(undo, content.bytes(), edits, was)
  undo
}

// Pairs each edit's range with that of the edit that undoes it.
fn splices_of(edits: [Edit], undo: [Edit]) -> List<Splice> {
  require edits.size == undo.size
  claim are_splices_of(result, edits, undo)

  List.filled_by(edits.size, index => {
    Edit { start, end, .. } = edits[index]
    Splice { start, end, new_start: undo[index].start, new_end: undo[index].end }
  })
}
