// Step 8: a call stalls exactly where a plain scan of the finished text does, since that scan
// passes through each place where a rescan starts.

part of relex

// How a scan ends. A stall holds its position.
internal spec type Ending = finishes | stalls(Int) | never_returns

// How a plain scan of a text ends, from a position and a state.
internal spec fn ending<Token: Owned, State: Owned>(
  text: [u8],
  position: Int,
  state: State,
  scanner: Scanner<Token, State>,
) -> Ending {
  decreases text.size - position

  if not (0 <= position < text.size) { return :finishes }
  rest = text[position..]
  if is_utf8(rest) and scan_one(rest, is_line_start(text, position), state, scanner) returns scan {
    if scan.size == 0 { return :stalls(position) }
    return ending(text, position + scan.size, scan.next_state, scanner)
  }

  :never_returns
}

// How a plain scan of the finished text ends, from an old boundary that has moved by `shift`.
spec fn ending_from_old_token<Token: Owned, State: Owned>(
  tokens: TokenList<Token, State>,
  index: Int,
  shift: Int,
  now: [u8],
  scanner: Scanner<Token, State>,
) -> Ending {
  require 0 <= index <= tokens.count()

  ending(now, tokens.start_at(index) + shift, tokens.state_at(index), scanner)
}

// A plain scan passes the end of the first `count` tokens, if they're current.
proof fn plain_scan_reaches<Token: Owned, State: Owned>(
  tokens: TokenList<Token, State>,
  count: Int,
  text: [u8],
  scanner: Scanner<Token, State>,
) {
  spec whole = ending(text, 0, tokens.state_at(0), scanner)

  require 0 <= count <= tokens.count(), 0 <= tokens.start_at(count) <= text.size
  require every index in 0..count { entry_at(tokens, index).is_current(text, scanner) }
  decreases count

  claim if whole is not :never_returns {
    whole == ending(text, tokens.start_at(count), tokens.state_at(count), scanner)
  }

  if count > 0 { plain_scan_reaches(tokens, count - 1, text, scanner) }
}

// A plain scan finishes on the text of a document that's up to date.
internal proof fn plain_scan_finishes<Token: Owned + Copy + Equal, State: Owned + Copy + Equal>(
  document: Document<Token, State>,
  scanner: Scanner<Token, State>,
) {
  claim if document.is_up_to_date(scanner) {
    ending(document.bytes(), 0, document.initial_state(), scanner) is :finishes | :never_returns
  }

  if document.is_up_to_date(scanner) {
    plain_scan_reaches(document.tokens, document.token_count(), document.bytes(), scanner)
  }
}

// A plain scan of an edited text ends as it would from the first token that the edit affects.
internal proof fn plain_scan_reaches_restart<Token: Owned + Copy + Equal, State: Owned + Copy + Equal>(
  was: Document<Token, State>,
  start: Int,
  edited: [u8],
  scanner: Scanner<Token, State>,
) {
  spec first = was.tokens.first_affected(start)
  spec whole = ending(edited, 0, was.initial_state(), scanner)

  require 0 <= start <= min(was.bytes().size, edited.size), edited[..start] == was.bytes()[..start]

  claim was.tokens.start_at(first) <= start
  claim if was.is_up_to_date(scanner) and whole is not :never_returns {
    whole == ending(edited, was.tokens.start_at(first), was.tokens.state_at(first), scanner)
  }

  if was.is_up_to_date(scanner) { plain_scan_reaches(was.tokens, first, edited, scanner) }
}

// A plain scan goes from one rescan's stop to the next one's start, through the kept tokens.
proof fn plain_scan_passes_kept<Token: Owned + Copy + Equal, State: Owned + Copy + Equal>(
  tokens: TokenList<Token, State>,
  splices: [Splice],
  kept: Int,
  first: Int,
  next_edit: Int,
  now: [u8],
  was: Document<Token, State>,
  scanner: Scanner<Token, State>,
) {
  spec shift = shift_of(splices, next_edit)
  spec whole = ending_from_old_token(tokens, kept, shift, now, scanner)

  require 0 <= kept <= first <= tokens.count(), 0 <= next_edit <= splices.size
  require are_kept_carried_over(tokens, splices, now, was)
  require every index in kept..first { is_kept(tokens, splices, index, next_edit) }
  require every index in kept..first { answer_stands(tokens, splices, index, next_edit, now) }
  decreases first

  claim if was.is_up_to_date(scanner) and whole is not :never_returns {
    whole == ending_from_old_token(tokens, first, shift, now, scanner)
  }

  if kept < first and was.is_up_to_date(scanner) {
    plain_scan_passes_kept(tokens, splices, kept, first - 1, next_edit, now, was, scanner)
    entry = moved_entry(tokens, splices, first - 1, next_edit)
    carried_over_is_current(entry, now, was, first - 1, scanner)
  }
}

// A plain scan goes through a run of fresh tokens.
proof fn plain_scan_passes_scans<Token: Owned, State: Owned>(
  scans: [Scan<Token, State>],
  count: Int,
  restart: Int,
  state: State,
  text: [u8],
  scanner: Scanner<Token, State>,
) {
  require 0 <= count <= scans.size, is_fresh_run(scans, restart, state, text, scanner)
  require every scan in scans { scan.size > 0 }
  decreases count
  claim ending(text, restart, state, scanner)
    == ending(text, restart + total_size(scans, count), state_after(scans, count, state), scanner)

  if count > 0 {
    plain_scan_passes_scans(scans, count - 1, restart, state, text, scanner)
  }
}

// So it goes from a rescan's start to its stop.
proof fn plain_scan_passes_rescan<Token: Owned, State: Owned + Equal>(
  found: Rescan<Token, State>,
  tokens: TokenList<Token, State>,
  splices: [Splice],
  kept: Int,
  now: [u8],
  scanner: Scanner<Token, State>,
) {
  require found.fits(tokens, splices), found.follows(tokens, splices, kept, found.first_edit)
  require found.matches_text(tokens, splices, now, scanner)
  claim if found.next_edit < splices.size {
    ending_from_old_token(tokens, found.first, shift_of(splices, found.first_edit), now, scanner)
      == ending_from_old_token(
        tokens,
        found.kept_from,
        shift_of(splices, found.next_edit),
        now,
        scanner,
      )
  }

  restart = tokens.start_at(found.first) + shift_of(splices, found.first_edit)
  state = tokens.state_at(found.first)
  plain_scan_passes_scans(found.scans, found.scans.size, restart, state, now, scanner)
}
