// Scanning an edited text until it rejoins the old tokens.

part of relex

// The scans that replace the old tokens from the gap up to index `kept_from`.
type Rescan<Token: Owned, State: Owned> { scans: List<Scan<Token, State>>, kept_from: Size }

// Scans `text`, which is the edited text from the tokens' gap on, until it rejoins the old tokens.
// Its last `untouched` bytes come after the edit. An old boundary among those is as far from the
// end as it was before, so that's how the two are lined up.
fn rescan<Token: Owned + Copy, State: Owned + Copy + Equal>(
  tokens: TokenList<Token, State>,
  text: Str,
  untouched: Size,
  scanner: Scanner<Token, State>,
) -> Rescan<Token, State> fails Stalled {
  claim if succeeds {
    tokens.gap() <= result.kept_from <= tokens.count()
      and tokens.remaining_at(result.kept_from) <= untouched
      and total_size(result.scans, result.scans.size) + tokens.remaining_at(result.kept_from)
        == text.size
      and every scan in result.scans { 0 < scan.size <= scan.looked }
  }

  claim if succeeds { are_scanned(result.scans, tokens, text, scanner) }
  claim if succeeds and result.kept_from < tokens.count() {
    tokens.state_at(result.kept_from) == state_after(result.scans, result.scans.size, tokens)
  }

  claim if fails Stalled(stall) {
    ending(text, tokens.state_at(tokens.gap()), scanner)
      == :stalls(tokens.start_at(tokens.gap()) + text.size - stall.position)
  }

  // It makes no scan from a place where it could have stopped.
  claim if succeeds {
    every done in 0..result.scans.size {
      not could_rejoin(result.scans, done, tokens, text.size, untouched)
    }
  }

  claim before scan_one<Token, State>(rest, state, _) {
    is_next_scan<Token, State>(rest, state, text, tokens.state_at(tokens.gap()))
  }

  claim before scan_one<Token, State>(rest, state, _) {
    rest.size > untouched or every index in tokens.gap()..=tokens.count() {
      if tokens.remaining_at(index) == rest.size { tokens.state_at(index) != state }
    }
  }

  proof starts_rise(tokens)
  var scans = List<Scan<Token, State>>(), remaining = text.size, kept_from = tokens.gap()
  while remaining > 0 {
    invariant remaining >= 0 and total_size(scans, scans.size) + remaining == text.size

    // The scans so far are the start of a plain scan from the gap.
    invariant are_scanned(scans, tokens, text, scanner)
    invariant ending(text, tokens.state_at(tokens.gap()), scanner) == ending(
      text.bytes[text.size - remaining..],
      state_after(scans, scans.size, tokens),
      scanner,
    )
    invariant if remaining > 0 {
      is_next_scan<Token, State>(
        text.bytes[text.size - remaining..],
        state_after(scans, scans.size, tokens),
        text,
        tokens.state_at(tokens.gap()),
      )
    }

    state: read State = if scans.last() is some(last) {
      last.next_state
    } else {
      tokens.state(tokens.gap())
    }

    if remaining <= untouched {
      while tokens.remaining(kept_from) > remaining {
        invariant every index in tokens.gap()..kept_from { tokens.remaining_at(index) > remaining }

        kept_from += 1
      }

      if tokens.remaining(kept_from) == remaining and tokens.state(kept_from) == state {
        return Rescan { scans, kept_from }
      }
    }

    offset = text.size - remaining
    scan = scan_one(text[offset..], state, scanner)
    if scan.size == 0 {
      fail Stalled { position: tokens.start(tokens.gap()) + offset }
    }

    remaining -= scan.size
    scans.push(scan)
  }

  Rescan { scans, kept_from: tokens.count() }
}

// The state after the first `count` new scans.
spec fn state_after<Token: Owned, State: Owned>(
  scans: [Scan<Token, State>],
  count: Int,
  tokens: TokenList<Token, State>,
) -> State {
  require 0 <= count <= scans.size

  if count == 0 { tokens.state_at(tokens.gap()) } else { scans[count - 1].next_state }
}

spec fn are_scanned<Token: Owned, State: Owned>(
  scans: [Scan<Token, State>],
  tokens: TokenList<Token, State>,
  text: [u8],
  scanner: Scanner<Token, State>,
) -> Bool {
  every index, scan in scans {
    0 <= total_size(scans, index) <= text.size
      and scans_as(
        text[total_size(scans, index)..],
        state_after(scans, index, tokens),
        scanner,
        scan,
      )
  }
}

// Whether the first `count` new scans end at an old boundary beyond the edit, in an equal state.
spec fn could_rejoin<Token: Owned, State: Owned + Equal>(
  scans: [Scan<Token, State>],
  count: Int,
  tokens: TokenList<Token, State>,
  text_size: Int,
  untouched: Int,
) -> Bool {
  require 0 <= count <= scans.size

  remaining = text_size - total_size(scans, count)
  remaining <= untouched and any index in tokens.gap()..=tokens.count() {
    tokens.remaining_at(index) == remaining
      and tokens.state_at(index) == state_after(scans, count, tokens)
  }
}
