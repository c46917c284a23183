// Scanning an edited text until it rejoins the old tokens.

part of relex

// The scans that replace the old tokens from index `first` up to `kept_from`. They take in the
// edits from index `first_edit` up to `next_edit`.
type Rescan<Token: Owned, State: Owned> {
  first: Size,
  kept_from: Size,
  first_edit: Size,
  next_edit: Size,
  scans: List<Scan<Token, State>>,
}

// Makes every rescan that the edits call for. `content` is the finished text, with its gap at the
// tokens' gap. It leaves the tokens alone, so that a stall in a later rescan has none to put back.
fn rescan_all<Token: Owned + Copy + Equal, State: Owned + Copy + Equal>(
  tokens: TokenList<Token, State>,
  splices: [Splice],
  content: GapText,
  scanner: Scanner<Token, State>,
  was: ProofOnly<Document<Token, State>>,
) -> List<Rescan<Token, State>> fails Stalled {
  spec now = content.bytes()
  spec whole = ending(now, 0, tokens.state_at(0), scanner)
  spec is_comparable = was.is_up_to_date(scanner) and whole is not :never_returns

  proved require splices.size > 0 and are_in_order(splices, tokens.text_size(), now.size)
  proved require none_looked_at(tokens, 0, tokens.gap(), splices[0].start)
  proved require are_kept_carried_over(tokens, splices, now, was)
  proved require content.gap() == tokens.start_at(tokens.gap())
  claim if succeeds {
    follow_on(result, tokens, splices) and edits_after(result, result.size) == splices.size
  }

  claim if succeeds {
    every found in result { found.matches_text(tokens, splices, now, scanner) }
  }

  claim if fails Stalled(stall) and is_comparable { whole == :stalls(stall.position) }

  var rescans = List<Rescan<Token, State>>(), kept_from = tokens.gap(), next_edit = 0
  while next_edit < splices.size {
    invariant follow_on(rescans, tokens, splices)
    invariant every found in rescans { found.matches_text(tokens, splices, now, scanner) }
    invariant next_edit == edits_after(rescans, rescans.size) <= splices.size
    invariant kept_from
      == if rescans.is_empty() { tokens.gap() } else { kept_after(rescans, rescans.size) }
    invariant tokens.gap() <= kept_from
    invariant is_stop(tokens, splices, kept_after(rescans, rescans.size), next_edit)
    invariant answer_stands(tokens, splices, kept_after(rescans, rescans.size), next_edit, now)

    // A plain scan of the whole text passes the place where the last rescan stopped.
    invariant if is_comparable and next_edit < splices.size {
      kept = kept_after(rescans, rescans.size)
      whole == ending_from_old_token(tokens, kept, shift_of(splices, next_edit), now, scanner)
    }

    spec kept = kept_after(rescans, rescans.size)
    first = tokens.next_affected(kept_from, splices[next_edit].start)
    proof splice_is_in_order(splices, tokens.text_size(), now.size, next_edit)
    proof skipped_are_kept(tokens, splices, kept, first, next_edit)
    proof plain_scan_passes_kept(tokens, splices, kept, first, next_edit, now, was, scanner)
    found = rescan(tokens, first, splices, next_edit, content, scanner)
    prove found.matches_text(tokens, splices, now, scanner)
    prove found.follows(tokens, splices, kept, next_edit)
    proof one_more_follows(rescans, found, tokens, splices)
    proof plain_scan_passes_rescan(found, tokens, splices, kept, now, scanner)
    (kept_from, next_edit) = (found.kept_from, found.next_edit)
    rescans.push(found)
  }

  rescans
}

// Scans the finished text from the old token `first` on, until it rejoins the old tokens beyond
// `first_edit`, and beyond any later edit that it reaches.
fn rescan<Token: Owned + Copy, State: Owned + Copy + Equal>(
  tokens: TokenList<Token, State>,
  first: Size,
  splices: [Splice],
  first_edit: Size,
  content: GapText,
  scanner: Scanner<Token, State>,
) -> Rescan<Token, State> fails Stalled {
  spec now = content.bytes()
  spec first_state = tokens.state_at(first)
  spec restart = tokens.start_at(first) + shift_of(splices, first_edit)

  require tokens.gap() <= first <= tokens.count(), first_edit < splices.size
  proved require are_in_order(splices, tokens.text_size(), now.size)
  proved require tokens.start_at(first) <= splices[first_edit].start and content.gap() <= restart
  claim if succeeds {
    result.first == first and result.first_edit == first_edit and result.fits(tokens, splices)
  }

  claim if succeeds {
    is_fresh_run(result.scans, restart, first_state, now, scanner)
  }

  claim if succeeds { result.stops_alike(tokens, splices, now) }
  claim if fails Stalled(stall) {
    ending(now, restart, first_state, scanner) == :stalls(stall.position)
  }

  claim before scan_one<Token, State>(rest, _, state, _) {
    is_next_scan<Token, State>(rest, state, now[restart..], first_state)
  }

  claim before scan_one<Token, State>(rest, starts_line, _, _) {
    starts_line == is_line_start(now, now.size - rest.size)
  }

  // It makes no scan from a place where it could have stopped.
  claim before scan_one<Token, State>(rest, starts_line, state, _) {
    not could_rejoin(tokens, splices, first_edit, now.size - rest.size, starts_line, state)
  }

  claim if succeeds {
    passes_no_stop(result.scans, tokens, first, splices, first_edit, now)
  }

  proof splice_is_in_order(splices, tokens.text_size(), now.size, first_edit)
  var scans = List<Scan<Token, State>>()
  boundary = tokens.start(first)
  var frontier = Frontier { kept_from: first, boundary, next_edit: first_edit + 1 }
  var position = boundary + splices[first_edit].earlier_shift()
  size = content.size()
  restart_state = tokens.state(first)
  while position < size {
    invariant position == restart + total_size(scans, scans.size)
      and restart <= position <= now.size
    invariant first <= frontier.kept_from and frontier.is_not_past(tokens, splices, position)
    invariant frontier.has_only_reached(splices, first_edit, position)
    invariant passes_no_stop(scans, tokens, first, splices, first_edit, now)

    // The scans so far are the start of a plain scan from the restart.
    invariant is_fresh_run(scans, restart, first_state, now, scanner)
    invariant ending(now, restart, first_state, scanner)
      == ending(now, position, state_after(scans, scans.size, first_state), scanner)
    invariant if position < now.size {
      state = state_after(scans, scans.size, first_state)
      is_next_scan<Token, State>(now[position..], state, now[restart..], first_state)
    }

    starts_line = content.starts_line(position)
    state: read State = if scans.last() is some(last) { last.next_state } else { restart_state }
    if frontier.reaches_boundary(tokens, splices, position)
        and can_keep(tokens, frontier.kept_from, starts_line, state) {
      Frontier { kept_from, next_edit, .. } = frontier
      return Rescan { first, kept_from, first_edit, next_edit, scans }
    }

    proof cannot_rejoin(frontier, tokens, splices, first_edit, now, position, state)
    scan = scan_one(content.rest(position), starts_line, state, scanner)
    if scan.size == 0 { fail Stalled { position } }
    position += scan.size
    scans.push(scan)
  }

  Rescan { first, kept_from: tokens.count(), first_edit, next_edit: splices.size, scans }
}

// How far a rescan has got: the first old boundary that it hasn't passed, as an index and as a
// position in the old text, and the first edit that it hasn't reached.
type Frontier { kept_from: Size, boundary: Size, next_edit: Size }

// Moves up to a position in the finished text, and returns whether that's an old boundary beyond
// every edit that starts at or before it.
inline fn Frontier.reaches_boundary<Token: Owned, State: Owned>(
  edit self,
  tokens: TokenList<Token, State>,
  splices: [Splice],
  position: Size,
) -> Bool {
  spec new_size = tokens.text_size() + shift_of(splices, splices.size)

  proved require are_in_order(splices, tokens.text_size(), new_size)
  proved require @is_not_past(tokens, splices, position)
  claim @is_not_past(tokens, splices, position) and @is_not_behind(tokens, splices, position)
  claim @kept_from >= old @kept_from and @next_edit >= old @next_edit
  claim @next_edit == old @next_edit or splices[@next_edit - 1].new_start <= position
  claim result
    == (position >= splices[@next_edit - 1].new_end
      and @boundary + shift_of(splices, @next_edit) == position)

  while @next_edit < splices.size and splices[@next_edit].new_start <= position { @next_edit += 1 }

  reached = splices[@next_edit - 1]
  if position < reached.new_end { return false }
  old_position = reached.end + (position - reached.new_end)
  while @boundary < old_position {
    @boundary += tokens.size_after_gap(@kept_from)
    @kept_from += 1
  }

  @boundary == old_position
}

// Returns whether the old tokens from this index on can be kept, at a boundary beyond an edit. The
// state has to be equal. And if the token there asked whether it started a line, the answer has to
// be the same, since an edit just before it can change that.
inline fn can_keep<Token: Owned, State: Owned + Equal>(
  tokens: TokenList<Token, State>,
  index: Size,
  starts_line: Bool,
  state: State,
) -> Bool {
  claim result == starts_alike(tokens, index, starts_line, state)

  tokens.state(index) == state and (tokens.scan(index).line_answer else starts_line) == starts_line
}
