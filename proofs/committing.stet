// Step 7: once the rescans are put in place of the old tokens, every token is accounted for.

part of relex

// Whether `now` ends with the tokens of `was` from index `kept` on, moved by `shift`.
spec fn has_tail<Token: Owned, State: Owned>(
  now: TokenList<Token, State>,
  was: TokenList<Token, State>,
  kept: Int,
  shift: Int,
) -> Bool {
  added = now.count() - was.count()
  0 <= kept <= was.count()
    and 0 <= kept + added
    and now.text_size() == was.text_size() + shift
    and (every index in kept + added..now.count() {
      identical(now.scan_at(index), was.scan_at(index - added))
    })
    and every index in kept + added..=now.count() {
      now.start_at(index) == was.start_at(index - added) + shift
    }
}

// The old tokens from a boundary that starts alike are carried over, if their text is the same.
proof fn rejoined_are_carried_over<Token: Owned + Copy + Equal, State: Owned + Copy + Equal>(
  now: Document<Token, State>,
  was: Document<Token, State>,
  kept: Int,
  shift: Int,
) {
  spec stop = kept + now.token_count() - was.token_count()
  spec old_start = was.tokens.start_at(kept)
  spec start = old_start + shift

  require has_tail(now.tokens, was.tokens, kept, shift)
  require 0 <= old_start <= was.bytes().size, 0 <= start <= now.bytes().size
  require now.bytes()[start..] == was.bytes()[old_start..]
  require if kept < was.token_count() {
    starts_alike(was.tokens, kept, is_line_start(now.bytes(), start), now.tokens.state_at(stop))
  }

  claim every index in stop..now.token_count() {
    entry_at(now.tokens, index).is_carried_over(now.bytes(), was, index - stop + kept)
  }

  starts_rise(was.tokens)
}

// Whether `now` is `was` with `scans` in place of the tokens from `first` up to `kept`.
spec fn is_replaced<Token: Owned, State: Owned>(
  now: TokenList<Token, State>,
  was: TokenList<Token, State>,
  first: Int,
  kept: Int,
  scans: [Scan<Token, State>],
  shift: Int,
) -> Bool {
  opaque

  0 <= first <= kept
    and has_tail(now, was, kept, shift)
    and now.gap() == first + scans.size == kept + now.count() - was.count()
    and identical(now.state_at(0), was.state_at(0))
    and (every index in 0..first {
      identical(now.scan_at(index), was.scan_at(index))
        and now.start_at(index) == was.start_at(index)
    })
    and (every index in first..now.gap() { identical(now.scan_at(index), scans[index - first]) })
    and every index in first..=now.gap() {
      now.start_at(index) == was.start_at(first) + total_size(scans, index - first)
    }
}

// Whether `tokens` is `was` after the first `done` rescans have been put in place.
spec fn is_committed<Token: Owned, State: Owned + Equal>(
  tokens: TokenList<Token, State>,
  was: TokenList<Token, State>,
  splices: [Splice],
  rescans: [Rescan<Token, State>],
  done: Int,
) -> Bool {
  opaque

  require 0 <= done <= rescans.size

  (kept, next_edit) = (kept_after(rescans, done), edits_after(rescans, done))
  stop = kept + tokens.count() - was.count()
  is_stop(was, splices, kept, next_edit)
    and has_tail(tokens, was, kept, shift_of(splices, next_edit))
    and (if done == 0 { stop == 0 and tokens.gap() == was.gap() } else { tokens.gap() == stop })
    and identical(tokens.state_at(0), was.state_at(0))
    and ((kept == was.count() and next_edit == splices.size)
      or tokens.state_at(stop) == was.state_at(kept))
}

// Where the next rescan lies, once those before it are in place.
proof fn next_commit_fits<Token: Owned, State: Owned + Equal>(
  tokens: TokenList<Token, State>,
  was: TokenList<Token, State>,
  splices: [Splice],
  rescans: [Rescan<Token, State>],
  done: Int,
) {
  spec found = rescans[done]
  spec added = tokens.count() - was.count()
  spec new_size = was.text_size() + shift_of(splices, splices.size)

  require 0 <= done < rescans.size, is_committed(tokens, was, splices, rescans, done)
  require follow_on(rescans, was, splices), are_in_order(splices, was.text_size(), new_size)

  claim found.fits(was, splices) and tokens.gap() <= found.first + added
  claim {
    shift = shift_of(splices, found.first_edit)
    tokens.text_size() == was.text_size() + shift
      and tokens.start_at(found.first + added) == was.start_at(found.first) + shift
      and tokens.start_at(found.kept_from + added) == was.start_at(found.kept_from) + shift
      and splices[found.first_edit].new_start == splices[found.first_edit].start + shift
  }
}

// Putting the next rescan in place leaves the old tokens after it as they were, only moved.
proof fn one_more_is_committed<Token: Owned, State: Owned + Equal>(
  now: TokenList<Token, State>,
  before: TokenList<Token, State>,
  was: TokenList<Token, State>,
  splices: [Splice],
  rescans: [Rescan<Token, State>],
  done: Int,
) {
  spec found = rescans[done]
  spec added = before.count() - was.count()
  spec first = found.first + added
  spec shift = shift_of(splices, found.next_edit) - shift_of(splices, found.first_edit)

  require 0 <= done < rescans.size, is_committed(before, was, splices, rescans, done)
  require follow_on(rescans, was, splices), found.fits(was, splices)
  require is_replaced(now, before, first, found.kept_from + added, found.scans, shift)

  claim is_committed(now, was, splices, rescans, done + 1)
}

// The old tokens that a rescan skipped are carried over, and its own are fresh.
proof fn one_more_is_accounted_for<Token: Owned + Copy + Equal, State: Owned + Copy + Equal>(
  tokens: TokenList<Token, State>,
  before: TokenList<Token, State>,
  old_tokens: TokenList<Token, State>,
  splices: [Splice],
  rescans: [Rescan<Token, State>],
  done: Int,
  now: [u8],
  was: Document<Token, State>,
  scanner: Scanner<Token, State>,
) {
  spec found = rescans[done]
  spec added = before.count() - old_tokens.count()
  spec first = found.first + added
  spec kept = kept_after(rescans, done)
  spec shift = shift_of(splices, found.next_edit) - shift_of(splices, found.first_edit)

  require 0 <= done < rescans.size, is_committed(before, old_tokens, splices, rescans, done)
  require follow_on(rescans, old_tokens, splices), found.fits(old_tokens, splices)
  require is_replaced(tokens, before, first, found.kept_from + added, found.scans, shift)
  require every one in rescans { one.matches_text(old_tokens, splices, now, scanner) }
  require are_kept_carried_over(old_tokens, splices, now, was)
  require are_accounted_for(before, kept + added, now, was, scanner)

  claim are_accounted_for(tokens, first + found.scans.size, now, was, scanner)

  prove found.follows(old_tokens, splices, kept, edits_after(rescans, done))
  skipped_are_accounted_for(
    before, old_tokens, splices, rescans, done, found.first, now, was, scanner,
  )

  prove every index in first..tokens.gap() { entry_at(tokens, index).is_fresh(now, scanner) } by {
    prove tokens.state_at(index)
      == state_after(found.scans, index - first, old_tokens.state_at(found.first))
  }
}

// The old tokens from the last rescan's stop up to `first` are carried over, if none of them looked
// at the next edit.
proof fn skipped_are_accounted_for<Token: Owned + Copy + Equal, State: Owned + Copy + Equal>(
  tokens: TokenList<Token, State>,
  old_tokens: TokenList<Token, State>,
  splices: [Splice],
  rescans: [Rescan<Token, State>],
  done: Int,
  first: Int,
  now: [u8],
  was: Document<Token, State>,
  scanner: Scanner<Token, State>,
) {
  spec added = tokens.count() - old_tokens.count()
  spec kept = kept_after(rescans, done)
  spec next_edit = edits_after(rescans, done)

  require 0 <= done <= rescans.size, is_committed(tokens, old_tokens, splices, rescans, done)
  require kept <= first <= old_tokens.count()
  require next_edit == splices.size
    or none_looked_at(old_tokens, kept, first, splices[next_edit].start)
  require every one in rescans { one.matches_text(old_tokens, splices, now, scanner) }
  require are_kept_carried_over(old_tokens, splices, now, was)
  require are_accounted_for(tokens, kept + added, now, was, scanner)

  claim are_accounted_for(tokens, first + added, now, was, scanner)

  // They saw no edit, so they're among the kept tokens of step 6.
  skipped_are_kept(old_tokens, splices, kept, first, next_edit)

  // A kept token at an edit's end is one that a rescan stopped at, and so checked.
  prove answer_stands(old_tokens, splices, kept, next_edit, now)
  prove every index in kept + added..first + added {
    entry_at(tokens, index).is_accounted_for(now, was, scanner)
  } by {
    prove moved_entry(old_tokens, splices, index - added, next_edit)
      .is_carried_over(now, was, index - added)
  }
}
