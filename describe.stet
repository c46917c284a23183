// Putting rescanned tokens in place, and working out which of them to report.

part of relex

// Puts each rescan's tokens in place of the old ones, and returns a change for each. Only its
// claims use the last three parameters.
fn commit_all<Token: Owned + Copy + Equal, State: Owned + Copy + Equal>(
  edit tokens: TokenList<Token, State>,
  take rescans: List<Rescan<Token, State>>,
  splices: [Splice],
  content: GapText,
  scanner: Scanner<Token, State>,
  was: ProofOnly<Document<Token, State>>,
) -> List<Change<Token>> {
  spec old_tokens = old tokens
  spec all = old rescans
  spec now = content.bytes()
  spec all_match = every found in all { found.matches_text(old_tokens, splices, now, scanner) }

  proved require are_in_order(splices, tokens.text_size(), now.size)
  proved require follow_on(rescans, tokens, splices)
  proved require edits_after(rescans, rescans.size) == splices.size
  proved require are_kept_carried_over(tokens, splices, now, was)
  claim tokens.text_size() == now.size and identical(tokens.state_at(0), old_tokens.state_at(0))
  claim if all_match { are_accounted_for(tokens, tokens.count(), now, was, scanner) }
  claim after_changes(placed_tokens(old_tokens), result) == placed_tokens(tokens)

  old_count = tokens.count()
  var changes = List<Change<Token>>()
  for done, found in take rescans {
    invariant is_committed(tokens, old_tokens, splices, all, done)
    invariant if all_match {
      stop = kept_after(all, done) + tokens.count() - old_count
      are_accounted_for(tokens, stop, now, was, scanner)
    }

    invariant changes.size == done
    invariant after_changes(placed_tokens(old_tokens), changes) == placed_tokens(tokens)

    spec before = tokens
    proof next_commit_fits(tokens, old_tokens, splices, all, done)
    Rescan { first, kept_from, first_edit, next_edit, scans } = take found
    added = tokens.count() - old_count
    tokens.advance_gap(first + added)

    // A rescan's edits are described as one.
    splice = splices[first_edit].joined_with(splices[next_edit - 1])
    changes.push(describe_change(tokens, scans, kept_from + added, splice))
    tokens.replace(kept_from + added, scans)
    proof change_leads_to(changes[done], before, tokens)
    spec shift = splice.growth()
    prove is_replaced(tokens, before, first + added, kept_from + added, all[done].scans, shift)
    proof one_more_is_committed(tokens, before, old_tokens, splices, all, done)
    prove if all_match { are_accounted_for(tokens, tokens.gap(), now, was, scanner) } by {
      one_more_is_accounted_for(tokens, before, old_tokens, splices, all, done, now, was, scanner)
    }
  }

  prove if all_match { are_accounted_for(tokens, tokens.count(), now, was, scanner) } by {
    skipped_are_accounted_for(
      tokens, old_tokens, splices, all, all.size, old_count, now, was, scanner,
    )
  }

  changes
}

// Describes replacing the tokens from the gap up to `kept_from` by `scans`. It leaves out those at
// either end that came out the same, unless the edit reached into their text.
fn describe_change<Token: Owned + Copy + Equal, State: Owned>(
  tokens: TokenList<Token, State>,
  scans: [Scan<Token, State>],
  kept_from: Size,
  splice: Splice,
) -> Change<Token> {
  spec gap_index = tokens.gap()
  spec base = tokens.start_at(gap_index)

  require tokens.gap() <= kept_from <= tokens.count()
  proved require base <= splice.start and tokens.start_at(kept_from) >= splice.end
  claim result.shift == splice.growth()
    and gap_index <= result.first
    and result.first + result.removed <= kept_from
  claim scans.size - result.inserted.size == kept_from - gap_index - result.removed
  claim tokens.start_at(result.first) <= splice.start
  claim tokens.start_at(result.first + result.removed) >= splice.end
  claim is_smallest(result, tokens, splice.start, splice.end)
  claim every index in gap_index..result.first {
    tokens.scan_at(index).token == scans[index - gap_index].token
  }

  claim every index in gap_index..=result.first {
    tokens.start_at(index) == base + total_size(scans, index - gap_index)
  }

  claim every index, span in result.inserted {
    is_laid_out(span, scans, result.first - gap_index + index, base)
  }

  claim every index in result.first + result.removed..kept_from {
    tokens.scan_at(index).token == scans[index - kept_from + scans.size].token
  }

  claim every index in result.first + result.removed..=kept_from {
    tokens.start_at(kept_from) - tokens.start_at(index)
      == total_size(scans, scans.size) - total_size(scans, index - kept_from + scans.size)
  }

  gap = tokens.gap()
  pairs = min(scans.size, kept_from - gap)

  var leading = 0
  while leading < pairs
      and tokens.start(gap + leading + 1) <= splice.start
      and is_same_token(tokens.scan(gap + leading), scans[leading]) {
    leading += 1
  }

  var trailing = 0
  while leading + trailing < pairs
      and tokens.start(kept_from - 1 - trailing) >= splice.end
      and is_same_token(tokens.scan(kept_from - 1 - trailing), scans[scans.size - 1 - trailing]) {
    trailing += 1
  }

  first = gap + leading
  inserted = lay_out(scans[leading..scans.size - trailing], tokens.start(first))
  Change { first, removed: kept_from - trailing - first, inserted, shift: splice.growth() }
}

fn is_same_token<Token: Owned + Equal, State: Owned>(
  a: Scan<Token, State>,
  b: Scan<Token, State>,
) -> Bool {
  a.size == b.size and a.token == b.token
}

// Places tokens end to end.
fn lay_out<Token: Owned + Copy, State: Owned>(
  scans: [Scan<Token, State>],
  start: Size,
) -> List<Span<Token>> {
  claim result.size == scans.size
  claim every index, span in result { is_laid_out(span, scans, index, start) }

  var spans = List<Span<Token>>(), position = start
  for scan in scans {
    spans.push(Span { token: scan.token, start: position, end: position + scan.size })
    position += scan.size
  }

  spans
}

spec fn is_laid_out<Token: Owned, State: Owned>(
  span: Span<Token>,
  scans: [Scan<Token, State>],
  index: Int,
  start: Int,
) -> Bool {
  0 <= index < scans.size
    and identical(span.token, scans[index].token)
    and span.start == start + total_size(scans, index)
    and span.end == start + total_size(scans, index + 1)
}
