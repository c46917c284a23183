// Scanning an edited text until it rejoins the old tokens.

part of relex

// The scans that replace the old tokens from index `first` up to `kept_from`. They take in the
// edits from index `first_edit` up to `next_edit`.
type Rescan<Token: Owned, State: Owned> {
  first: Size,
  kept_from: Size,
  first_edit: Size,
  next_edit: Size,
  scans: List<Scan<Token, State>>,
}

// Makes every rescan that the edits call for. `content` is the finished text, with its gap at the
// tokens' gap. It leaves the tokens alone, so that a stall in a later rescan has none to put back.
fn rescan_all<Token: Owned + Copy, State: Owned + Copy + Equal>(
  tokens: TokenList<Token, State>,
  splices: [Splice],
  content: GapText,
  scanner: Scanner<Token, State>,
) -> List<Rescan<Token, State>> fails Stalled {
  spec now = content.bytes()
  spec whole = ending(now, true, tokens.state_at(0), scanner)
  spec is_comparable = stay_current(tokens, splices, now, scanner) and whole is not :never_returns

  proved require splices.size > 0 and are_in_order(splices, tokens.text_size(), now.size)
  proved require none_looked_at(tokens, 0, tokens.gap(), splices[0].start)
  proved require tokens.start_at(tokens.gap()) <= now.size
  proved require content.after_gap().bytes == now[tokens.start_at(tokens.gap())..]
  claim if succeeds {
    follow_on(result, tokens, splices) and edits_after(result, result.size) == splices.size
  }

  claim if succeeds {
    every found in result { found.is_scan_of(tokens, splices, now, scanner) }
  }

  claim if fails Stalled(stall) and is_comparable { whole == :stalls(now.size - stall.position) }

  base = tokens.start(tokens.gap())
  var rescans = List<Rescan<Token, State>>(), kept_from = tokens.gap(), next_edit = 0
  while next_edit < splices.size {
    invariant follow_on(rescans, tokens, splices)
    invariant every found in rescans { found.is_scan_of(tokens, splices, now, scanner) }
    invariant next_edit == edits_after(rescans, rescans.size) <= splices.size
    invariant kept_from
      == if rescans.is_empty() { tokens.gap() } else { kept_after(rescans, rescans.size) }
    invariant tokens.gap() <= kept_from
    invariant is_stop(tokens, splices, kept_after(rescans, rescans.size), next_edit)
    invariant answer_stands(tokens, splices, kept_after(rescans, rescans.size), next_edit, now)

    // A plain scan of the whole text passes the place where the last rescan stopped.
    invariant if is_comparable and next_edit < splices.size {
      kept = kept_after(rescans, rescans.size)
      whole == ending_from(tokens, kept, shift_of(splices, next_edit), now, scanner)
    }

    spec kept = kept_after(rescans, rescans.size)
    next = splices[next_edit]
    first = tokens.next_affected(kept_from, next.start)
    proof splice_is_in_order(splices, tokens.text_size(), now.size, next_edit)
    proof skipped_are_kept(tokens, splices, kept, first, next_edit)
    proof plain_scan_passes_kept(tokens, splices, kept, first, next_edit, now, scanner)
    restart = tokens.start(first) + (next.new_start - next.start)
    text = content.after_gap()[restart - base..]
    prove text.bytes == now[restart..]
    starts_line = content.starts_line(restart)
    found = rescan(tokens, first, splices, next_edit, text, starts_line, restart, scanner)
    prove found.is_scan_of(tokens, splices, now, scanner)
    prove found.follows(tokens, splices, kept, next_edit)
    proof one_more_follows(rescans, found, tokens, splices)
    proof plain_scan_passes_rescan(found, tokens, splices, kept, now, scanner)
    (kept_from, next_edit) = (found.kept_from, found.next_edit)
    rescans.push(found)
  }

  rescans
}

// Scans `text`, which is the finished text from the old token `first` on, until it rejoins the old
// tokens beyond `first_edit`, and beyond any later edit that it reaches. `restart` is where `text`
// starts in the finished text, and `starts_line` is whether a line starts there.
fn rescan<Token: Owned + Copy, State: Owned + Copy + Equal>(
  tokens: TokenList<Token, State>,
  first: Size,
  splices: [Splice],
  first_edit: Size,
  text: Str,
  starts_line: Bool,
  restart: Size,
  scanner: Scanner<Token, State>,
) -> Rescan<Token, State> fails Stalled {
  spec first_state = tokens.state_at(first)
  spec new_size = restart + text.size

  require tokens.gap() <= first <= tokens.count(), first_edit < splices.size
  proved require are_in_order(splices, tokens.text_size(), new_size)
  proved require tokens.start_at(first) <= splices[first_edit].start
  proved require restart == tokens.start_at(first) + shift_of(splices, first_edit)
  claim if succeeds {
    result.first == first and result.first_edit == first_edit and result.fits(tokens, splices)
  }

  claim if succeeds {
    are_scanned(result.scans, first_state, text, starts_line, scanner)
  }

  claim if succeeds and result.kept_from < tokens.count() {
    count = result.scans.size
    ends_line = is_line_start_in(text, total_size(result.scans, count), starts_line)
    starts_alike(tokens, result.kept_from, ends_line, state_after(result.scans, count, first_state))
  }

  claim if fails Stalled(stall) {
    ending(text, starts_line, first_state, scanner) == :stalls(new_size - stall.position)
  }

  claim before scan_one<Token, State>(rest, _, state, _) {
    is_next_scan<Token, State>(rest, state, text, first_state)
  }

  claim before scan_one<Token, State>(rest, told, _, _) {
    told == is_line_start_in(text, text.size - rest.size, starts_line)
  }

  // It makes no scan from a place where it could have stopped.
  claim before scan_one<Token, State>(rest, told, state, _) {
    not could_rejoin(tokens, splices, first_edit, new_size - rest.size, told, state)
  }

  claim if succeeds {
    every done in 0..result.scans.size {
      size = total_size(result.scans, done)
      told = is_line_start_in(text, size, starts_line)
      state = state_after(result.scans, done, first_state)
      not could_rejoin(tokens, splices, first_edit, restart + size, told, state)
    }
  }

  proof splice_is_in_order(splices, tokens.text_size(), new_size, first_edit)
  old_size = tokens.start(tokens.count())
  var scans = List<Scan<Token, State>>(), offset = 0
  var kept_from = first, next_edit = first_edit + 1
  while offset < text.size {
    invariant offset == total_size(scans, scans.size) <= text.size

    // The scans so far are the start of a plain scan from the restart.
    invariant are_scanned(scans, first_state, text, starts_line, scanner)
    invariant ending(text, starts_line, first_state, scanner) == ending(
      text.bytes[offset..],
      is_line_start_in(text, offset, starts_line),
      state_after(scans, scans.size, first_state),
      scanner,
    )
    invariant if offset < text.size {
      is_next_scan<Token, State>(
        text.bytes[offset..],
        state_after(scans, scans.size, first_state),
        text,
        first_state,
      )
    }

    // It has taken in only the edits that it reached, and passed only the old boundaries behind it.
    invariant first_edit < next_edit <= splices.size and first <= kept_from <= tokens.count()
    invariant next_edit == first_edit + 1 or splices[next_edit - 1].new_start <= restart + offset
    invariant if kept_from > 0 {
      passed = tokens.start_at(kept_from - 1)
      passed < max(splices[next_edit - 1].end, restart + offset - shift_of(splices, next_edit))
        and (next_edit == splices.size or passed < splices[next_edit].start)
    }

    invariant every done in 0..scans.size {
      size = total_size(scans, done)
      told = is_line_start_in(text, size, starts_line)
      state = state_after(scans, done, first_state)
      not could_rejoin(tokens, splices, first_edit, restart + size, told, state)
    }

    state: read State = if scans.last() is some(last) {
      last.next_state
    } else {
      tokens.state(first)
    }

    position = restart + offset
    is_at_line_start = if offset == 0 { starts_line } else { text[offset - 1] == '\n' }
    next_edit = count_reached(splices, next_edit, position)
    proof splice_is_in_order(splices, tokens.text_size(), new_size, next_edit - 1)
    reached = splices[next_edit - 1]
    if position >= reached.new_end {
      remaining = old_size - reached.end - (position - reached.new_end)
      while tokens.remaining(kept_from) > remaining { kept_from += 1 }

      // The token at an edit's end may have been told something that the edit made untrue.
      if tokens.remaining(kept_from) == remaining
          and tokens.state(kept_from) == state
          and tokens.scan(kept_from).line_answer != some(not is_at_line_start) {
        return Rescan { first, kept_from, first_edit, next_edit, scans }
      }
    }

    proof cannot_rejoin(
      tokens, splices, new_size, first_edit, next_edit, kept_from, position, is_at_line_start,
      state,
    )
    scan = scan_one(text[offset..], is_at_line_start, state, scanner)
    if scan.size == 0 { fail Stalled { position } }
    offset += scan.size
    scans.push(scan)
  }

  Rescan { first, kept_from: tokens.count(), first_edit, next_edit: splices.size, scans }
}

// Returns how many edits start at or before a position in the finished text, or `known` if that's
// more.
fn count_reached(splices: [Splice], known: Size, position: Size) -> Size {
  require known <= splices.size
  claim known <= result <= splices.size
  claim result == known or splices[result - 1].new_start <= position
  claim result == splices.size or splices[result].new_start > position

  var count = known
  while count < splices.size and splices[count].new_start <= position { count += 1 }

  count
}

// The state after the first `count` new scans.
spec fn state_after<Token: Owned, State: Owned>(
  scans: [Scan<Token, State>],
  count: Int,
  first_state: State,
) -> State {
  require 0 <= count <= scans.size

  if count == 0 { first_state } else { scans[count - 1].next_state }
}

spec fn are_scanned<Token: Owned, State: Owned>(
  scans: [Scan<Token, State>],
  first_state: State,
  text: [u8],
  starts_line: Bool,
  scanner: Scanner<Token, State>,
) -> Bool {
  every index, scan in scans {
    0 <= total_size(scans, index) <= text.size
      and scans_as(
        text[total_size(scans, index)..],
        is_line_start_in(text, total_size(scans, index), starts_line),
        state_after(scans, index, first_state),
        scanner,
        scan,
      )
  }
}

// How far the first `count` edits move the text that follows them.
spec fn shift_of(splices: [Splice], count: Int) -> Int {
  require 0 <= count <= splices.size

  if count == 0 { 0 } else { splices[count - 1].new_end - splices[count - 1].end }
}

// Whether these are edits in text order that take a text from one size to the other.
spec fn are_in_order(splices: [Splice], old_size: Int, new_size: Int) -> Bool {
  opaque

  new_size == old_size + shift_of(splices, splices.size) and every index, splice in splices {
    splice.start <= splice.end <= old_size
      and splice.new_start <= splice.new_end <= new_size
      and splice.new_start == splice.start + shift_of(splices, index)
      and every earlier in 0..index {
        splices[earlier].end <= splice.start and splices[earlier].new_end <= splice.new_start
      }
  }
}

// Whether a position in the finished text is beyond an edit, and short of the next.
spec fn is_just_beyond(splices: [Splice], index: Int, position: Int) -> Bool {
  require 0 <= index < splices.size

  position >= splices[index].new_end
    and (index + 1 == splices.size or position < splices[index + 1].new_start)
}

// Whether an old boundary has an equal state, and any token there was told nothing different about
// the start of a line.
spec fn starts_alike<Token: Owned, State: Owned + Equal>(
  tokens: TokenList<Token, State>,
  index: Int,
  starts_line: Bool,
  state: State,
) -> Bool {
  require 0 <= index <= tokens.count()

  tokens.state_at(index) == state
    and (index == tokens.count() or tokens.scan_at(index).agrees_with(starts_line))
}

// Whether a position in the finished text is an old boundary that starts alike, just beyond one of
// the edits from `first_edit` on.
spec fn could_rejoin<Token: Owned, State: Owned + Equal>(
  tokens: TokenList<Token, State>,
  splices: [Splice],
  first_edit: Size,
  position: Int,
  starts_line: Bool,
  state: State,
) -> Bool {
  opaque

  any reached in first_edit..splices.size {
    is_just_beyond(splices, reached, position) and any index in 0..=tokens.count() {
      tokens.start_at(index) + shift_of(splices, reached + 1) == position
        and starts_alike(tokens, index, starts_line, state)
    }
  }
}

// Whether a rescan starts before its edits and ends beyond them, short of the next, and its scans
// just fill the room between the old tokens that are kept.
spec fn Rescan.fits(self, tokens: TokenList<Token, State>, splices: [Splice]) -> Bool {
  @first <= @kept_from <= tokens.count()
    and @first_edit < @next_edit <= splices.size
    and tokens.start_at(@first) <= splices[@first_edit].start
    and tokens.start_at(@kept_from) >= splices[@next_edit - 1].end
    and (@next_edit == splices.size or tokens.start_at(@kept_from) < splices[@next_edit].start)
    and tokens.start_at(@first) + shift_of(splices, @first_edit) + total_size(@scans, @scans.size)
      == tokens.start_at(@kept_from) + shift_of(splices, @next_edit)
    and every scan in @scans { 0 < scan.size <= scan.looked }
}
