// The terms for claims about all of a call's rescans, and the lemmas that show that its tokens
// match a full scan. Each new token is an old one that saw no edit, or comes from a rescan.

part of relex

// The old token that the first `count` rescans stop at.
spec fn kept_after<Token: Owned, State: Owned>(rescans: [Rescan<Token, State>], count: Int) -> Int {
  require 0 <= count <= rescans.size

  if count == 0 { 0 } else { rescans[count - 1].kept_from }
}

// The number of edits that the first `count` rescans take in.
spec fn edits_after<Token: Owned, State: Owned>(
  rescans: [Rescan<Token, State>],
  count: Int,
) -> Int {
  require 0 <= count <= rescans.size

  if count == 0 { 0 } else { rescans[count - 1].next_edit }
}

spec fn none_looked_at<Token: Owned, State: Owned>(
  tokens: TokenList<Token, State>,
  from: Int,
  to: Int,
  position: Int,
) -> Bool {
  0 <= from <= to <= tokens.count()
    and every index in from..to { tokens.looked_to(index) <= position }
}

// Whether an old boundary is beyond the edits before `next_edit`, and not beyond that one's start.
spec fn is_stop<Token: Owned, State: Owned>(
  tokens: TokenList<Token, State>,
  splices: [Splice],
  index: Int,
  next_edit: Int,
) -> Bool {
  0 <= index <= tokens.count()
    and 0 <= next_edit <= splices.size
    and (next_edit == 0 or splices[next_edit - 1].end <= tokens.start_at(index))
    and (next_edit == splices.size or tokens.start_at(index) <= splices[next_edit].start)
}

// Whether an old token saw only the text between `next_edit` and the edit before it.
spec fn is_kept<Token: Owned, State: Owned>(
  tokens: TokenList<Token, State>,
  splices: [Splice],
  index: Int,
  next_edit: Int,
) -> Bool {
  opaque

  is_stop(tokens, splices, index, next_edit)
    and index < tokens.count()
    and (next_edit == splices.size or tokens.looked_to(index) <= splices[next_edit].start)
}

// Whether a rescan is the one to follow a stop at the old token `kept`.
spec fn Rescan.follows<Token: Owned, State: Owned + Equal>(
  self,
  tokens: TokenList<Token, State>,
  splices: [Splice],
  kept: Int,
  next_edit: Int,
) -> Bool {
  opaque

  @fits(tokens, splices)
    and @first_edit == next_edit
    and tokens.gap() <= @first
    and is_stop(tokens, splices, kept, next_edit)
    and none_looked_at(tokens, kept, @first, splices[next_edit].start)
    and ((@kept_from == tokens.count() and @next_edit == splices.size)
      or tokens.state_at(@kept_from) == state_after(@scans, @scans.size, tokens.state_at(@first)))
}

spec fn follow_on<Token: Owned, State: Owned + Equal>(
  rescans: [Rescan<Token, State>],
  tokens: TokenList<Token, State>,
  splices: [Splice],
) -> Bool {
  opaque

  every index, found in rescans {
    found.follows(tokens, splices, kept_after(rescans, index), edits_after(rescans, index))
  }
}

// Whether a rescan's scans are those of a plain scan of the finished text, from its first token on,
// and the old token that it stops at still has the right answer.
spec fn Rescan.matches_text(
  self,
  tokens: TokenList<Token, State>,
  splices: [Splice],
  now: [u8],
  scanner: Scanner<Token, State>,
) -> Bool {
  opaque

  if @first > tokens.count() or @first_edit > splices.size { return false }
  if not answer_stands(tokens, splices, @kept_from, @next_edit, now) { return false }
  restart = tokens.start_at(@first) + shift_of(splices, @first_edit)
  is_fresh_run(@scans, restart, tokens.state_at(@first), now, scanner)
}

// Whether an old token starts at the end of the edit before `next_edit`. Only there can edits that
// a token didn't look at change whether it starts a line.
spec fn is_at_edit_end<Token: Owned, State: Owned>(
  tokens: TokenList<Token, State>,
  splices: [Splice],
  index: Int,
  next_edit: Int,
) -> Bool {
  0 <= index < tokens.count()
    and 0 < next_edit <= splices.size
    and tokens.start_at(index) == splices[next_edit - 1].end
}

// Whether a token that's there was told nothing about the start of a line that's now untrue.
spec fn answer_stands<Token: Owned, State: Owned>(
  tokens: TokenList<Token, State>,
  splices: [Splice],
  index: Int,
  next_edit: Int,
  now: [u8],
) -> Bool {
  not is_at_edit_end(tokens, splices, index, next_edit)
    or tokens.scan_at(index).agrees_with(is_line_start(now, splices[next_edit - 1].new_end))
}

// An old token, moved by the edits before `next_edit`.
spec fn moved_entry<Token: Owned, State: Owned>(
  tokens: TokenList<Token, State>,
  splices: [Splice],
  index: Int,
  next_edit: Int,
) -> Entry<Token, State> {
  require 0 <= index < tokens.count(), 0 <= next_edit <= splices.size

  Entry { ..entry_at(tokens, index), start: tokens.start_at(index) + shift_of(splices, next_edit) }
}

// Whether each kept token whose answer stands is carried over into the finished text.
spec fn are_kept_carried_over<Token: Owned + Copy + Equal, State: Owned + Copy + Equal>(
  tokens: TokenList<Token, State>,
  splices: [Splice],
  now: [u8],
  was: Document<Token, State>,
) -> Bool {
  opaque

  every next_edit in 0..=splices.size {
    every index in 0..tokens.count() {
      if is_kept(tokens, splices, index, next_edit)
          and answer_stands(tokens, splices, index, next_edit, now) {
        moved_entry(tokens, splices, index, next_edit).is_carried_over(now, was, index)
      }
    }
  }
}

// How a plain scan of the finished text ends, from an old boundary that has moved by `shift`.
spec fn ending_from_old_token<Token: Owned, State: Owned>(
  tokens: TokenList<Token, State>,
  index: Int,
  shift: Int,
  now: [u8],
  scanner: Scanner<Token, State>,
) -> Ending {
  require 0 <= index <= tokens.count()

  ending(now, tokens.start_at(index) + shift, tokens.state_at(index), scanner)
}

// Whether `now` ends with the tokens of `was` from index `kept` on, moved by `shift`.
spec fn has_tail<Token: Owned, State: Owned>(
  now: TokenList<Token, State>,
  was: TokenList<Token, State>,
  kept: Int,
  shift: Int,
) -> Bool {
  added = now.count() - was.count()
  0 <= kept <= was.count()
    and 0 <= kept + added
    and now.text_size() == was.text_size() + shift
    and (every index in kept + added..now.count() {
      identical(now.scan_at(index), was.scan_at(index - added))
    })
    and every index in kept + added..=now.count() {
      now.start_at(index) == was.start_at(index - added) + shift
    }
}

// Whether `now` is `was` with `scans` in place of the tokens from `first` up to `kept`.
spec fn is_replaced<Token: Owned, State: Owned>(
  now: TokenList<Token, State>,
  was: TokenList<Token, State>,
  first: Int,
  kept: Int,
  scans: [Scan<Token, State>],
  shift: Int,
) -> Bool {
  opaque

  0 <= first <= kept
    and has_tail(now, was, kept, shift)
    and now.gap() == first + scans.size == kept + now.count() - was.count()
    and identical(now.state_at(0), was.state_at(0))
    and (every index in 0..first {
      identical(now.scan_at(index), was.scan_at(index))
        and now.start_at(index) == was.start_at(index)
    })
    and (every index in first..now.gap() { identical(now.scan_at(index), scans[index - first]) })
    and every index in first..=now.gap() {
      now.start_at(index) == was.start_at(first) + total_size(scans, index - first)
    }
}

// Whether `tokens` is `was` after the first `done` rescans have been put in place.
spec fn is_committed<Token: Owned, State: Owned + Equal>(
  tokens: TokenList<Token, State>,
  was: TokenList<Token, State>,
  splices: [Splice],
  rescans: [Rescan<Token, State>],
  done: Int,
) -> Bool {
  opaque

  require 0 <= done <= rescans.size

  (kept, next_edit) = (kept_after(rescans, done), edits_after(rescans, done))
  stop = kept + tokens.count() - was.count()
  is_stop(was, splices, kept, next_edit)
    and has_tail(tokens, was, kept, shift_of(splices, next_edit))
    and (if done == 0 { stop == 0 and tokens.gap() == was.gap() } else { tokens.gap() == stop })
    and identical(tokens.state_at(0), was.state_at(0))
    and ((kept == was.count() and next_edit == splices.size)
      or tokens.state_at(stop) == was.state_at(kept))
}

// What `are_in_order` says of one edit and its neighbours.
proof fn splice_is_in_order(splices: [Splice], old_size: Int, new_size: Int, index: Int) {
  spec splice = splices[index]

  require are_in_order(splices, old_size, new_size), 0 <= index < splices.size

  claim new_size == old_size + shift_of(splices, splices.size)
  claim splices[splices.size - 1].end <= old_size
  claim splice.start <= splice.end <= old_size and splice.new_start <= splice.new_end <= new_size
  claim splice.new_start == splice.start + shift_of(splices, index)
  claim every earlier in 0..index {
    splices[earlier].start <= splices[earlier].end <= splice.start
  }

  claim if index + 1 < splices.size {
    next = splices[index + 1]
    splice.end <= next.start and next.new_start == next.start + shift_of(splices, index + 1)
  }
}

// A rescan only has to try the last edit that it reached, and the first old boundary that it hasn't
// passed.
proof fn cannot_rejoin<Token: Owned, State: Owned + Equal>(
  frontier: Frontier,
  tokens: TokenList<Token, State>,
  splices: [Splice],
  first_edit: Size,
  now: [u8],
  position: Int,
  state: State,
) {
  spec starts_line = is_line_start(now, position)
  spec old_position = position - shift_of(splices, frontier.next_edit)
  spec is_beyond = position >= splices[frontier.next_edit - 1].new_end

  require are_in_order(splices, tokens.text_size(), now.size)
  require frontier.has_only_reached(splices, first_edit, position)
  require frontier.is_not_past(tokens, splices, position),
    frontier.is_not_behind(tokens, splices, position)
  require if is_beyond and tokens.start_at(frontier.kept_from) == old_position {
    not starts_alike(tokens, frontier.kept_from, starts_line, state)
  }

  claim not could_rejoin(tokens, splices, first_edit, position, starts_line, state)

  prove every index in 0..=tokens.count() {
    if is_beyond and tokens.start_at(index) == old_position {
      not starts_alike(tokens, index, starts_line, state)
    }
  }
}

proof fn kept_see_no_edit<Token: Owned + Copy + Equal, State: Owned + Copy + Equal>(
  tokens: TokenList<Token, State>,
  was: Document<Token, State>,
  splices: [Splice],
  undo: [Edit],
  now: [u8],
  edits: [Edit],
) {
  require tokens.is_same_as(was.tokens)
  require are_splices_of(splices, edits, undo), undoes(undo, now, edits, was.bytes())
  claim are_kept_carried_over(tokens, splices, now, was)

  prove every next_edit in 0..=splices.size {
    every index in 0..tokens.count() {
      if is_kept(tokens, splices, index, next_edit)
          and answer_stands(tokens, splices, index, next_edit, now) {
        moved_entry(tokens, splices, index, next_edit).is_carried_over(now, was, index)
      }
    }
  } by {
    (start, looked) = (tokens.start_at(index), tokens.scan_at(index).looked)
    sees_no_edit(splices, undo, now, edits, was.bytes(), next_edit, start, looked)
  }
}

// What's in view from `start` is the same after the edits, if it lies between two of them.
proof fn sees_no_edit(
  splices: [Splice],
  undo: [Edit],
  now: [u8],
  edits: [Edit],
  was: [u8],
  next_edit: Int,
  start: Int,
  looked: Size,
) {
  spec new_start = start + shift_of(splices, next_edit)

  require are_splices_of(splices, edits, undo), undoes(undo, now, edits, was)
  require 0 <= next_edit <= splices.size, 0 <= start <= was.size
  require next_edit == 0 or splices[next_edit - 1].end <= start
  require next_edit == splices.size or start + looked <= splices[next_edit].start

  claim 0 <= new_start <= now.size and look_the_same(now[new_start..], was[start..], looked)
  claim if next_edit == 0 or splices[next_edit - 1].end < start {
    is_line_start(now, new_start) == is_line_start(was, start)
  }
}

proof fn skipped_are_kept<Token: Owned, State: Owned>(
  tokens: TokenList<Token, State>,
  splices: [Splice],
  kept: Int,
  first: Int,
  next_edit: Int,
) {
  require is_stop(tokens, splices, kept, next_edit), kept <= first <= tokens.count()
  require next_edit == splices.size or none_looked_at(tokens, kept, first, splices[next_edit].start)
  claim every index in kept..first { is_kept(tokens, splices, index, next_edit) }
  claim every index in kept + 1..first { not is_at_edit_end(tokens, splices, index, next_edit) }
  claim is_stop(tokens, splices, first, next_edit)
}

proof fn plain_scan_passes_kept<Token: Owned + Copy + Equal, State: Owned + Copy + Equal>(
  tokens: TokenList<Token, State>,
  splices: [Splice],
  kept: Int,
  first: Int,
  next_edit: Int,
  now: [u8],
  was: Document<Token, State>,
  scanner: Scanner<Token, State>,
) {
  spec shift = shift_of(splices, next_edit)
  spec whole = ending_from_old_token(tokens, kept, shift, now, scanner)

  require 0 <= kept <= first <= tokens.count(), 0 <= next_edit <= splices.size
  require are_kept_carried_over(tokens, splices, now, was)
  require every index in kept..first { is_kept(tokens, splices, index, next_edit) }
  require every index in kept..first { answer_stands(tokens, splices, index, next_edit, now) }
  decreases first

  claim if was.is_up_to_date(scanner) and whole is not :never_returns {
    whole == ending_from_old_token(tokens, first, shift, now, scanner)
  }

  if kept < first and was.is_up_to_date(scanner) {
    plain_scan_passes_kept(tokens, splices, kept, first - 1, next_edit, now, was, scanner)
    entry = moved_entry(tokens, splices, first - 1, next_edit)
    carried_over_is_current(entry, now, was, first - 1, scanner)
  }
}

proof fn plain_scan_passes_rescan<Token: Owned, State: Owned + Equal>(
  found: Rescan<Token, State>,
  tokens: TokenList<Token, State>,
  splices: [Splice],
  kept: Int,
  now: [u8],
  scanner: Scanner<Token, State>,
) {
  require found.fits(tokens, splices), found.follows(tokens, splices, kept, found.first_edit)
  require found.matches_text(tokens, splices, now, scanner)
  claim if found.next_edit < splices.size {
    ending_from_old_token(tokens, found.first, shift_of(splices, found.first_edit), now, scanner)
      == ending_from_old_token(
        tokens,
        found.kept_from,
        shift_of(splices, found.next_edit),
        now,
        scanner,
      )
  }

  restart = tokens.start_at(found.first) + shift_of(splices, found.first_edit)
  state = tokens.state_at(found.first)
  plain_scan_passes_scans(found.scans, found.scans.size, restart, state, now, scanner)
}

proof fn plain_scan_passes_scans<Token: Owned, State: Owned>(
  scans: [Scan<Token, State>],
  count: Int,
  restart: Int,
  state: State,
  text: [u8],
  scanner: Scanner<Token, State>,
) {
  require 0 <= count <= scans.size, is_fresh_run(scans, restart, state, text, scanner)
  require every scan in scans { scan.size > 0 }
  decreases count
  claim ending(text, restart, state, scanner)
    == ending(text, restart + total_size(scans, count), state_after(scans, count, state), scanner)

  if count > 0 {
    plain_scan_passes_scans(scans, count - 1, restart, state, text, scanner)
  }
}

proof fn one_more_follows<Token: Owned, State: Owned + Equal>(
  rescans: [Rescan<Token, State>],
  found: Rescan<Token, State>,
  tokens: TokenList<Token, State>,
  splices: [Splice],
) {
  spec done = rescans.size

  require follow_on(rescans, tokens, splices)
  require found.follows(tokens, splices, kept_after(rescans, done), edits_after(rescans, done))

  claim follow_on(rescans + [found], tokens, splices)
}

// Where the next rescan lies, once those before it are in place.
proof fn next_commit_fits<Token: Owned, State: Owned + Equal>(
  tokens: TokenList<Token, State>,
  was: TokenList<Token, State>,
  splices: [Splice],
  rescans: [Rescan<Token, State>],
  done: Int,
) {
  spec found = rescans[done]
  spec added = tokens.count() - was.count()
  spec new_size = was.text_size() + shift_of(splices, splices.size)

  require 0 <= done < rescans.size, is_committed(tokens, was, splices, rescans, done)
  require follow_on(rescans, was, splices), are_in_order(splices, was.text_size(), new_size)

  claim found.fits(was, splices) and tokens.gap() <= found.first + added
  claim {
    shift = shift_of(splices, found.first_edit)
    tokens.text_size() == was.text_size() + shift
      and tokens.start_at(found.first + added) == was.start_at(found.first) + shift
      and tokens.start_at(found.kept_from + added) == was.start_at(found.kept_from) + shift
      and splices[found.first_edit].new_start == splices[found.first_edit].start + shift
  }
}

proof fn one_more_is_committed<Token: Owned, State: Owned + Equal>(
  now: TokenList<Token, State>,
  before: TokenList<Token, State>,
  was: TokenList<Token, State>,
  splices: [Splice],
  rescans: [Rescan<Token, State>],
  done: Int,
) {
  spec found = rescans[done]
  spec added = before.count() - was.count()
  spec first = found.first + added
  spec shift = shift_of(splices, found.next_edit) - shift_of(splices, found.first_edit)

  require 0 <= done < rescans.size, is_committed(before, was, splices, rescans, done)
  require follow_on(rescans, was, splices), found.fits(was, splices)
  require is_replaced(now, before, first, found.kept_from + added, found.scans, shift)

  claim is_committed(now, was, splices, rescans, done + 1)

  (kept, next_edit) = (kept_after(rescans, done), edits_after(rescans, done))
  prove found.follows(was, splices, kept, next_edit)
}

// The old tokens that a rescan skipped are carried over, and its own are fresh.
proof fn one_more_is_accounted_for<Token: Owned + Copy + Equal, State: Owned + Copy + Equal>(
  tokens: TokenList<Token, State>,
  before: TokenList<Token, State>,
  old_tokens: TokenList<Token, State>,
  splices: [Splice],
  rescans: [Rescan<Token, State>],
  done: Int,
  now: [u8],
  was: Document<Token, State>,
  scanner: Scanner<Token, State>,
) {
  spec found = rescans[done]
  spec added = before.count() - old_tokens.count()
  spec first = found.first + added
  spec kept = kept_after(rescans, done)
  spec shift = shift_of(splices, found.next_edit) - shift_of(splices, found.first_edit)

  require 0 <= done < rescans.size, is_committed(before, old_tokens, splices, rescans, done)
  require follow_on(rescans, old_tokens, splices), found.fits(old_tokens, splices)
  require is_replaced(tokens, before, first, found.kept_from + added, found.scans, shift)
  require every one in rescans { one.matches_text(old_tokens, splices, now, scanner) }
  require are_kept_carried_over(old_tokens, splices, now, was)
  require are_accounted_for(before, kept + added, now, was, scanner)

  claim are_accounted_for(tokens, first + found.scans.size, now, was, scanner)

  prove found.follows(old_tokens, splices, kept, edits_after(rescans, done))
  skipped_are_accounted_for(
    before, old_tokens, splices, rescans, done, found.first, now, was, scanner,
  )
  prove every index in 0..=first { identical(tokens.state_at(index), before.state_at(index)) }
  prove every index in 0..first { entry_at(tokens, index).is_accounted_for(now, was, scanner) } by {
    prove identical(entry_at(tokens, index), entry_at(before, index))
  }

  prove every index in first..tokens.gap() { entry_at(tokens, index).is_fresh(now, scanner) } by {
    prove found.matches_text(old_tokens, splices, now, scanner)
    prove tokens.state_at(index)
      == state_after(found.scans, index - first, old_tokens.state_at(found.first))
  }
}

// The old tokens from the last rescan's stop up to `first` are carried over, if none of them looked
// at the next edit.
proof fn skipped_are_accounted_for<Token: Owned + Copy + Equal, State: Owned + Copy + Equal>(
  tokens: TokenList<Token, State>,
  old_tokens: TokenList<Token, State>,
  splices: [Splice],
  rescans: [Rescan<Token, State>],
  done: Int,
  first: Int,
  now: [u8],
  was: Document<Token, State>,
  scanner: Scanner<Token, State>,
) {
  spec added = tokens.count() - old_tokens.count()
  spec kept = kept_after(rescans, done)
  spec next_edit = edits_after(rescans, done)

  require 0 <= done <= rescans.size, is_committed(tokens, old_tokens, splices, rescans, done)
  require kept <= first <= old_tokens.count()
  require next_edit == splices.size
    or none_looked_at(old_tokens, kept, first, splices[next_edit].start)
  require every one in rescans { one.matches_text(old_tokens, splices, now, scanner) }
  require are_kept_carried_over(old_tokens, splices, now, was)
  require are_accounted_for(tokens, kept + added, now, was, scanner)

  claim are_accounted_for(tokens, first + added, now, was, scanner)

  skipped_are_kept(old_tokens, splices, kept, first, next_edit)

  // A kept token at an edit's end is one that a rescan stopped at, and so checked.
  prove answer_stands(old_tokens, splices, kept, next_edit, now)
  prove every index in kept + added..first + added {
    entry_at(tokens, index).is_accounted_for(now, was, scanner)
  } by {
    prove moved_entry(old_tokens, splices, index - added, next_edit)
      .is_carried_over(now, was, index - added)
    prove entry_at(tokens, index).is_carried_over(now, was, index - added)
  }
}
