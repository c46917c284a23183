// Scanning an edited text until it rejoins the old tokens.

part of relex

// The scans that replace the old tokens from index `first` up to `kept_from`. They take in the
// edits from index `first_edit` up to `next_edit`.
type Rescan<Token: Owned, State: Owned> {
  first: Size,
  kept_from: Size,
  first_edit: Size,
  next_edit: Size,
  scans: List<Scan<Token, State>>,
}

// Makes every rescan that the edits call for. `content` is the finished text, with its gap at the
// tokens' gap. It leaves the tokens alone, so that a stall in a later rescan has none to put back.
fn rescan_all<Token: Owned + Copy + Equal, State: Owned + Copy + Equal>(
  tokens: TokenList<Token, State>,
  splices: [Splice],
  content: GapText,
  scanner: Scanner<Token, State>,
  was: ProofOnly<Document<Token, State>>,
) -> List<Rescan<Token, State>> fails Stalled {
  spec now = content.bytes()
  spec whole = ending(now, 0, tokens.state_at(0), scanner)
  spec is_comparable = was.is_up_to_date(scanner) and whole is not :never_returns

  proved require splices.size > 0 and are_in_order(splices, tokens.text_size(), now.size)
  proved require none_looked_at(tokens, 0, tokens.gap(), splices[0].start)
  proved require are_kept_carried_over(tokens, splices, now, was)
  proved require content.gap() == tokens.start_at(tokens.gap())
  claim if succeeds {
    follow_on(result, tokens, splices) and edits_after(result, result.size) == splices.size
  }

  claim if succeeds {
    every found in result { found.matches_text(tokens, splices, now, scanner) }
  }

  claim if fails Stalled(stall) and is_comparable { whole == :stalls(stall.position) }

  var rescans = List<Rescan<Token, State>>(), kept_from = tokens.gap(), next_edit = 0
  while next_edit < splices.size {
    invariant follow_on(rescans, tokens, splices)
    invariant every found in rescans { found.matches_text(tokens, splices, now, scanner) }
    invariant next_edit == edits_after(rescans, rescans.size) <= splices.size
    invariant kept_from
      == if rescans.is_empty() { tokens.gap() } else { kept_after(rescans, rescans.size) }
    invariant tokens.gap() <= kept_from
    invariant is_stop(tokens, splices, kept_after(rescans, rescans.size), next_edit)
    invariant answer_stands(tokens, splices, kept_after(rescans, rescans.size), next_edit, now)

    // A plain scan of the whole text passes the place where the last rescan stopped.
    invariant if is_comparable and next_edit < splices.size {
      kept = kept_after(rescans, rescans.size)
      whole == ending_from_old_token(tokens, kept, shift_of(splices, next_edit), now, scanner)
    }

    spec kept = kept_after(rescans, rescans.size)
    first = tokens.next_affected(kept_from, splices[next_edit].start)
    proof splice_is_in_order(splices, tokens.text_size(), now.size, next_edit)
    proof skipped_are_kept(tokens, splices, kept, first, next_edit)
    proof plain_scan_passes_kept(tokens, splices, kept, first, next_edit, now, was, scanner)
    found = rescan(tokens, first, splices, next_edit, content, scanner)
    prove found.matches_text(tokens, splices, now, scanner)
    prove found.follows(tokens, splices, kept, next_edit)
    proof one_more_follows(rescans, found, tokens, splices)
    proof plain_scan_passes_rescan(found, tokens, splices, kept, now, scanner)
    (kept_from, next_edit) = (found.kept_from, found.next_edit)
    rescans.push(found)
  }

  rescans
}

// Scans the finished text from the old token `first` on, until it rejoins the old tokens beyond
// `first_edit`, and beyond any later edit that it reaches.
fn rescan<Token: Owned + Copy, State: Owned + Copy + Equal>(
  tokens: TokenList<Token, State>,
  first: Size,
  splices: [Splice],
  first_edit: Size,
  content: GapText,
  scanner: Scanner<Token, State>,
) -> Rescan<Token, State> fails Stalled {
  spec now = content.bytes()
  spec first_state = tokens.state_at(first)
  spec restart = tokens.start_at(first) + shift_of(splices, first_edit)

  require tokens.gap() <= first <= tokens.count(), first_edit < splices.size
  proved require are_in_order(splices, tokens.text_size(), now.size)
  proved require tokens.start_at(first) <= splices[first_edit].start and content.gap() <= restart
  claim if succeeds {
    result.first == first and result.first_edit == first_edit and result.fits(tokens, splices)
  }

  claim if succeeds {
    is_fresh_run(result.scans, restart, first_state, now, scanner)
  }

  claim if succeeds { result.stops_alike(tokens, splices, now) }
  claim if fails Stalled(stall) {
    ending(now, restart, first_state, scanner) == :stalls(stall.position)
  }

  claim before scan_one<Token, State>(rest, _, state, _) {
    is_next_scan<Token, State>(rest, state, now[restart..], first_state)
  }

  claim before scan_one<Token, State>(rest, starts_line, _, _) {
    starts_line == is_line_start(now, now.size - rest.size)
  }

  // It makes no scan from a place where it could have stopped.
  claim before scan_one<Token, State>(rest, starts_line, state, _) {
    not could_rejoin(tokens, splices, first_edit, now.size - rest.size, starts_line, state)
  }

  claim if succeeds {
    passes_no_stop(result.scans, tokens, first, splices, first_edit, now)
  }

  proof splice_is_in_order(splices, tokens.text_size(), now.size, first_edit)
  var scans = List<Scan<Token, State>>()
  boundary = tokens.start(first)
  var frontier = Frontier { kept_from: first, boundary, next_edit: first_edit + 1 }
  var position = boundary + splices[first_edit].earlier_shift()
  size = content.size()
  restart_state = tokens.state(first)
  while position < size {
    invariant position == restart + total_size(scans, scans.size)
      and restart <= position <= now.size
    invariant first <= frontier.kept_from and frontier.is_not_past(tokens, splices, position)
    invariant frontier.has_only_reached(splices, first_edit, position)
    invariant passes_no_stop(scans, tokens, first, splices, first_edit, now)

    // The scans so far are the start of a plain scan from the restart.
    invariant is_fresh_run(scans, restart, first_state, now, scanner)
    invariant ending(now, restart, first_state, scanner)
      == ending(now, position, state_after(scans, scans.size, first_state), scanner)
    invariant if position < now.size {
      state = state_after(scans, scans.size, first_state)
      is_next_scan<Token, State>(now[position..], state, now[restart..], first_state)
    }

    starts_line = content.starts_line(position)
    state: read State = if scans.last() is some(last) { last.next_state } else { restart_state }
    if frontier.reaches_boundary(tokens, splices, position)
        and can_keep(tokens, frontier.kept_from, starts_line, state) {
      Frontier { kept_from, next_edit, .. } = frontier
      return Rescan { first, kept_from, first_edit, next_edit, scans }
    }

    proof cannot_rejoin(frontier, tokens, splices, first_edit, now, position, state)
    scan = scan_one(content.rest(position), starts_line, state, scanner)
    if scan.size == 0 { fail Stalled { position } }
    position += scan.size
    scans.push(scan)
  }

  Rescan { first, kept_from: tokens.count(), first_edit, next_edit: splices.size, scans }
}

// How far a rescan has got: the first old boundary that it hasn't passed, as an index and as a
// position in the old text, and the first edit that it hasn't reached.
type Frontier { kept_from: Size, boundary: Size, next_edit: Size }

// Moves up to a position in the finished text, and returns whether that's an old boundary beyond
// every edit that starts at or before it.
inline fn Frontier.reaches_boundary<Token: Owned, State: Owned>(
  edit self,
  tokens: TokenList<Token, State>,
  splices: [Splice],
  position: Size,
) -> Bool {
  spec new_size = tokens.text_size() + shift_of(splices, splices.size)

  proved require are_in_order(splices, tokens.text_size(), new_size)
  proved require @is_not_past(tokens, splices, position)
  claim @is_not_past(tokens, splices, position) and @is_not_behind(tokens, splices, position)
  claim @kept_from >= old @kept_from and @next_edit >= old @next_edit
  claim @next_edit == old @next_edit or splices[@next_edit - 1].new_start <= position
  claim result
    == (position >= splices[@next_edit - 1].new_end
      and @boundary + shift_of(splices, @next_edit) == position)

  while @next_edit < splices.size and splices[@next_edit].new_start <= position { @next_edit += 1 }

  proof splice_is_in_order(splices, tokens.text_size(), new_size, @next_edit - 1)
  reached = splices[@next_edit - 1]
  if position < reached.new_end { return false }
  old_position = reached.end + (position - reached.new_end)
  while @boundary < old_position {
    @boundary += tokens.size_after_gap(@kept_from)
    @kept_from += 1
  }

  @boundary == old_position
}

// Returns whether the old tokens from this index on can be kept, at a boundary beyond an edit. The
// state has to be equal. And if the token there asked whether it started a line, the answer has to
// be the same, since an edit just before it can change that.
inline fn can_keep<Token: Owned, State: Owned + Equal>(
  tokens: TokenList<Token, State>,
  index: Size,
  starts_line: Bool,
  state: State,
) -> Bool {
  claim result == starts_alike(tokens, index, starts_line, state)

  tokens.state(index) == state and (tokens.scan(index).line_answer else starts_line) == starts_line
}

// Whether a frontier has passed only old boundaries that the rescan can no longer stop at.
spec fn Frontier.is_not_past<Token: Owned, State: Owned>(
  self,
  tokens: TokenList<Token, State>,
  splices: [Splice],
  position: Int,
) -> Bool {
  0 < @next_edit <= splices.size
    and @kept_from <= tokens.count()
    and @boundary == tokens.start_at(@kept_from)
    and if @kept_from > 0 {
      passed = tokens.start_at(@kept_from - 1)
      passed < max(splices[@next_edit - 1].end, position - shift_of(splices, @next_edit))
        and (@next_edit == splices.size or passed < splices[@next_edit].start)
    }
}

// Whether it has taken in every edit that the rescan reached, and passed every old boundary that's
// behind it.
spec fn Frontier.is_not_behind<Token: Owned, State: Owned>(
  self,
  tokens: TokenList<Token, State>,
  splices: [Splice],
  position: Int,
) -> Bool {
  require 0 < @next_edit <= splices.size, @kept_from <= tokens.count()

  (@next_edit == splices.size or splices[@next_edit].new_start > position)
    and if position >= splices[@next_edit - 1].new_end {
      tokens.start_at(@kept_from) + shift_of(splices, @next_edit) >= position
    }
}

// Whether it has taken in `first_edit`, and only the later edits that the rescan reached.
spec fn Frontier.has_only_reached(self, splices: [Splice], first_edit: Int, position: Int) -> Bool {
  0 <= first_edit < @next_edit <= splices.size
    and (@next_edit == first_edit + 1 or splices[@next_edit - 1].new_start <= position)
}

// Whether a rescan reached the end of the text, or else stopped at a boundary that starts alike.
spec fn Rescan.stops_alike<Token: Owned, State: Owned + Equal>(
  self,
  tokens: TokenList<Token, State>,
  splices: [Splice],
  now: [u8],
) -> Bool {
  require @first <= @kept_from <= tokens.count(), @first_edit <= splices.size

  stop = tokens.start_at(@first) + shift_of(splices, @first_edit) + total_size(@scans, @scans.size)
  state = state_after(@scans, @scans.size, tokens.state_at(@first))
  @kept_from == tokens.count() or starts_alike(tokens, @kept_from, is_line_start(now, stop), state)
}

// Whether none of a rescan's scans starts at a place where it could have stopped.
spec fn passes_no_stop<Token: Owned, State: Owned + Equal>(
  scans: [Scan<Token, State>],
  tokens: TokenList<Token, State>,
  first: Size,
  splices: [Splice],
  first_edit: Size,
  now: [u8],
) -> Bool {
  require first <= tokens.count(), first_edit <= splices.size

  every done in 0..scans.size {
    position = tokens.start_at(first) + shift_of(splices, first_edit) + total_size(scans, done)
    state = state_after(scans, done, tokens.state_at(first))
    not could_rejoin(tokens, splices, first_edit, position, is_line_start(now, position), state)
  }
}

// The state after the first `count` new scans.
spec fn state_after<Token: Owned, State: Owned>(
  scans: [Scan<Token, State>],
  count: Int,
  first_state: State,
) -> State {
  require 0 <= count <= scans.size

  if count == 0 { first_state } else { scans[count - 1].next_state }
}

// Whether scans that are laid end to end from `restart` are all fresh.
spec fn is_fresh_run<Token: Owned, State: Owned>(
  scans: [Scan<Token, State>],
  restart: Int,
  first_state: State,
  text: [u8],
  scanner: Scanner<Token, State>,
) -> Bool {
  every index, scan in scans {
    start = restart + total_size(scans, index)
    Entry { scan, start, state: state_after(scans, index, first_state) }.is_fresh(text, scanner)
  }
}

// How far the first `count` edits move the text that follows them.
spec fn shift_of(splices: [Splice], count: Int) -> Int {
  require 0 <= count <= splices.size

  if count == 0 { 0 } else { splices[count - 1].new_end - splices[count - 1].end }
}

// Whether these are edits in text order that take a text from one size to the other.
spec fn are_in_order(splices: [Splice], old_size: Int, new_size: Int) -> Bool {
  opaque

  new_size == old_size + shift_of(splices, splices.size) and every index, splice in splices {
    splice.start <= splice.end <= old_size
      and splice.new_start <= splice.new_end <= new_size
      and splice.new_start == splice.start + shift_of(splices, index)
      and every earlier in 0..index {
        splices[earlier].end <= splice.start and splices[earlier].new_end <= splice.new_start
      }
  }
}

// Whether a position in the finished text is beyond an edit, and short of the next.
spec fn is_just_beyond(splices: [Splice], index: Int, position: Int) -> Bool {
  require 0 <= index < splices.size

  position >= splices[index].new_end
    and (index + 1 == splices.size or position < splices[index + 1].new_start)
}

// Whether an old boundary has an equal state, and any token there was told nothing different about
// the start of a line.
spec fn starts_alike<Token: Owned, State: Owned + Equal>(
  tokens: TokenList<Token, State>,
  index: Int,
  starts_line: Bool,
  state: State,
) -> Bool {
  require 0 <= index <= tokens.count()

  tokens.state_at(index) == state
    and (index == tokens.count() or tokens.scan_at(index).agrees_with(starts_line))
}

// Whether a position in the finished text is an old boundary that starts alike, just beyond one of
// the edits from `first_edit` on.
spec fn could_rejoin<Token: Owned, State: Owned + Equal>(
  tokens: TokenList<Token, State>,
  splices: [Splice],
  first_edit: Size,
  position: Int,
  starts_line: Bool,
  state: State,
) -> Bool {
  opaque

  any reached in first_edit..splices.size {
    is_just_beyond(splices, reached, position) and any index in 0..=tokens.count() {
      tokens.start_at(index) + shift_of(splices, reached + 1) == position
        and starts_alike(tokens, index, starts_line, state)
    }
  }
}

// Whether a rescan starts before its edits and ends beyond them, short of the next, and its scans
// just fill the room between the old tokens that are kept.
spec fn Rescan.fits(self, tokens: TokenList<Token, State>, splices: [Splice]) -> Bool {
  @first <= @kept_from <= tokens.count()
    and @first_edit < @next_edit <= splices.size
    and tokens.start_at(@first) <= splices[@first_edit].start
    and tokens.start_at(@kept_from) >= splices[@next_edit - 1].end
    and (@next_edit == splices.size or tokens.start_at(@kept_from) < splices[@next_edit].start)
    and tokens.start_at(@first) + shift_of(splices, @first_edit) + total_size(@scans, @scans.size)
      == tokens.start_at(@kept_from) + shift_of(splices, @next_edit)
    and every scan in @scans { 0 < scan.size <= scan.looked }
}
