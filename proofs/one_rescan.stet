// Step 5: a rescan's tokens are fresh, and it stops at the first place where it can.

part of relex

// The state after the first `count` new scans.
spec fn state_after<Token: Owned, State: Owned>(
  scans: [Scan<Token, State>],
  count: Int,
  first_state: State,
) -> State {
  require 0 <= count <= scans.size

  if count == 0 { first_state } else { scans[count - 1].next_state }
}

// Whether scans that are laid end to end from `restart` are all fresh.
spec fn is_fresh_run<Token: Owned, State: Owned>(
  scans: [Scan<Token, State>],
  restart: Int,
  first_state: State,
  text: [u8],
  scanner: Scanner<Token, State>,
) -> Bool {
  every index, scan in scans {
    start = restart + total_size(scans, index)
    Entry { scan, start, state: state_after(scans, index, first_state) }.is_fresh(text, scanner)
  }
}

// Whether a call of the scanner goes on from the last one, or else is at the given restart.
spec fn is_next_scan<Token: Owned + Copy, State: Owned + Copy>(
  text: [u8],
  state: State,
  restart_text: [u8],
  restart_state: State,
) -> Bool {
  (scan_one<Token, State> never called and text == restart_text and identical(state, restart_state))
    or (last scan_one<Token, State>(previous) returned scan
      and 0 < scan.size < previous.size
      and text == previous[scan.size..]
      and identical(state, scan.next_state))
}

// Whether a rescan starts before its edits and ends beyond them, short of the next, and its scans
// just fill the room between the old tokens that are kept.
spec fn Rescan.fits(self, tokens: TokenList<Token, State>, splices: [Splice]) -> Bool {
  @first <= @kept_from <= tokens.count()
    and @first_edit < @next_edit <= splices.size
    and tokens.start_at(@first) <= splices[@first_edit].start
    and tokens.start_at(@kept_from) >= splices[@next_edit - 1].end
    and (@next_edit == splices.size or tokens.start_at(@kept_from) < splices[@next_edit].start)
    and tokens.start_at(@first) + shift_of(splices, @first_edit) + total_size(@scans, @scans.size)
      == tokens.start_at(@kept_from) + shift_of(splices, @next_edit)
    and every scan in @scans { 0 < scan.size <= scan.looked }
}

// Whether an old boundary has an equal state, and any token there was told nothing different about
// the start of a line.
spec fn starts_alike<Token: Owned, State: Owned + Equal>(
  tokens: TokenList<Token, State>,
  index: Int,
  starts_line: Bool,
  state: State,
) -> Bool {
  require 0 <= index <= tokens.count()

  tokens.state_at(index) == state
    and (index == tokens.count() or tokens.scan_at(index).agrees_with(starts_line))
}

// Whether a rescan reached the end of the text, or else stopped at a boundary that starts alike.
spec fn Rescan.stops_alike<Token: Owned, State: Owned + Equal>(
  self,
  tokens: TokenList<Token, State>,
  splices: [Splice],
  now: [u8],
) -> Bool {
  require @first <= @kept_from <= tokens.count(), @first_edit <= splices.size

  stop = tokens.start_at(@first) + shift_of(splices, @first_edit) + total_size(@scans, @scans.size)
  state = state_after(@scans, @scans.size, tokens.state_at(@first))
  @kept_from == tokens.count() or starts_alike(tokens, @kept_from, is_line_start(now, stop), state)
}

// Whether a position in the finished text is beyond an edit, and short of the next.
spec fn is_just_beyond(splices: [Splice], index: Int, position: Int) -> Bool {
  require 0 <= index < splices.size

  position >= splices[index].new_end
    and (index + 1 == splices.size or position < splices[index + 1].new_start)
}

// Whether a position in the finished text is an old boundary that starts alike, just beyond one of
// the edits from `first_edit` on.
spec fn could_rejoin<Token: Owned, State: Owned + Equal>(
  tokens: TokenList<Token, State>,
  splices: [Splice],
  first_edit: Size,
  position: Int,
  starts_line: Bool,
  state: State,
) -> Bool {
  opaque

  any reached in first_edit..splices.size {
    is_just_beyond(splices, reached, position) and any index in 0..=tokens.count() {
      tokens.start_at(index) + shift_of(splices, reached + 1) == position
        and starts_alike(tokens, index, starts_line, state)
    }
  }
}

// Whether none of a rescan's scans starts at a place where it could have stopped.
spec fn passes_no_stop<Token: Owned, State: Owned + Equal>(
  scans: [Scan<Token, State>],
  tokens: TokenList<Token, State>,
  first: Size,
  splices: [Splice],
  first_edit: Size,
  now: [u8],
) -> Bool {
  require first <= tokens.count(), first_edit <= splices.size

  every done in 0..scans.size {
    position = tokens.start_at(first) + shift_of(splices, first_edit) + total_size(scans, done)
    state = state_after(scans, done, tokens.state_at(first))
    not could_rejoin(tokens, splices, first_edit, position, is_line_start(now, position), state)
  }
}

// Whether a frontier has passed only old boundaries that the rescan can no longer stop at.
spec fn Frontier.is_not_past<Token: Owned, State: Owned>(
  self,
  tokens: TokenList<Token, State>,
  splices: [Splice],
  position: Int,
) -> Bool {
  0 < @next_edit <= splices.size
    and @kept_from <= tokens.count()
    and @boundary == tokens.start_at(@kept_from)
    and if @kept_from > 0 {
      passed = tokens.start_at(@kept_from - 1)
      passed < max(splices[@next_edit - 1].end, position - shift_of(splices, @next_edit))
        and (@next_edit == splices.size or passed < splices[@next_edit].start)
    }
}

// Whether it has taken in every edit that the rescan reached, and passed every old boundary that's
// behind it.
spec fn Frontier.is_not_behind<Token: Owned, State: Owned>(
  self,
  tokens: TokenList<Token, State>,
  splices: [Splice],
  position: Int,
) -> Bool {
  require 0 < @next_edit <= splices.size, @kept_from <= tokens.count()

  (@next_edit == splices.size or splices[@next_edit].new_start > position)
    and if position >= splices[@next_edit - 1].new_end {
      tokens.start_at(@kept_from) + shift_of(splices, @next_edit) >= position
    }
}

// Whether it has taken in `first_edit`, and only the later edits that the rescan reached.
spec fn Frontier.has_only_reached(self, splices: [Splice], first_edit: Int, position: Int) -> Bool {
  0 <= first_edit < @next_edit <= splices.size
    and (@next_edit == first_edit + 1 or splices[@next_edit - 1].new_start <= position)
}

// A rescan only has to try the last edit that it reached, and the first old boundary that it hasn't
// passed.
proof fn cannot_rejoin<Token: Owned, State: Owned + Equal>(
  frontier: Frontier,
  tokens: TokenList<Token, State>,
  splices: [Splice],
  first_edit: Size,
  now: [u8],
  position: Int,
  state: State,
) {
  spec starts_line = is_line_start(now, position)
  spec old_position = position - shift_of(splices, frontier.next_edit)
  spec is_beyond = position >= splices[frontier.next_edit - 1].new_end

  require are_in_order(splices, tokens.text_size(), now.size)
  require frontier.has_only_reached(splices, first_edit, position)
  require frontier.is_not_past(tokens, splices, position),
    frontier.is_not_behind(tokens, splices, position)
  require if is_beyond and tokens.start_at(frontier.kept_from) == old_position {
    not starts_alike(tokens, frontier.kept_from, starts_line, state)
  }

  claim not could_rejoin(tokens, splices, first_edit, position, starts_line, state)

  prove every index in 0..=tokens.count() {
    if is_beyond and tokens.start_at(index) == old_position {
      not starts_alike(tokens, index, starts_line, state)
    }
  }
}
