// The terms that Document's claims are written in, and the lemmas about them.

part of relex

internal spec fn Document.bytes(self) -> [u8] { @content.bytes() }

internal spec fn Document.initial_state(self) -> State { @tokens.state_at(0) }

spec fn is_valid_range(text: [u8], start: Int, end: Int) -> Bool {
  start <= end and is_between_characters(text, start) and is_between_characters(text, end)
}

spec fn why_invalid(text: [u8], start: Int, end: Int) -> InvalidEdit {
  if end < start { return :reversed }
  if start < 0 or end > text.size { :outside_text } else { :splits_character }
}

spec fn is_span_of<Token: Owned, State: Owned>(
  span: Span<Token>,
  tokens: TokenList<Token, State>,
  index: Int,
) -> Bool {
  0 <= index < tokens.count()
    and identical(span.token, tokens.scan_at(index).token)
    and span.start == tokens.start_at(index)
    and span.end == tokens.start_at(index + 1)
}

spec fn is_shifted<Token: Owned>(was: Span<Token>, now: Span<Token>, shift: Int) -> Bool {
  identical(now.token, was.token) and now.start == was.start + shift and now.end == was.end + shift
}

spec fn is_change_between<Token: Owned + Equal, State: Owned>(
  change: Change<Token>,
  was: TokenList<Token, State>,
  now: TokenList<Token, State>,
) -> Bool {
  added = change.inserted.size - change.removed
  later = change.first + change.inserted.size
  change.first + change.removed <= was.count()
    and now.count() == was.count() + added
    and (every index in 0..change.first { now.scan_at(index).token == was.scan_at(index).token })
    and (every index in 0..=change.first { now.start_at(index) == was.start_at(index) })
    and (every index in change.first..later {
      is_span_of(change.inserted[index - change.first], now, index)
    })
    and (every index in later..now.count() {
      now.scan_at(index).token == was.scan_at(index - added).token
    })
    and every index in later..=now.count() {
      now.start_at(index) == was.start_at(index - added) + change.shift
    }
}

// Whether a change can't be made smaller. It could if it began or ended by replacing a token with
// the same one, in text that the edit from `start` up to `end` left alone.
spec fn is_smallest<Token: Owned + Equal, State: Owned>(
  change: Change<Token>,
  was: TokenList<Token, State>,
  start: Int,
  end: Int,
) -> Bool {
  require change.first + change.removed <= was.count()

  if change.removed == 0 or change.inserted.is_empty() { return true }
  last = change.first + change.removed - 1
  not (was.start_at(change.first + 1) <= start and is_like(change.inserted[0], was, change.first))
    and not (was.start_at(last) >= end
      and is_like(change.inserted[change.inserted.size - 1], was, last))
}

// Whether a span has the same value and size as a token.
spec fn is_like<Token: Owned + Equal, State: Owned>(
  span: Span<Token>,
  tokens: TokenList<Token, State>,
  index: Int,
) -> Bool {
  require 0 <= index < tokens.count()

  span.token == tokens.scan_at(index).token
    and span.end - span.start == tokens.start_at(index + 1) - tokens.start_at(index)
}

// A token's scan, with the position and the state that it starts in.
spec data Entry<Token: Owned, State: Owned> { scan: Scan<Token, State>, start: Int, state: State }

spec fn entry_at<Token: Owned, State: Owned>(
  tokens: TokenList<Token, State>,
  index: Int,
) -> Entry<Token, State> {
  require 0 <= index < tokens.count()

  Entry {
    scan: tokens.scan_at(index),
    start: tokens.start_at(index),
    state: tokens.state_at(index),
  }
}

// Whether a token is what the scanner returns there.
spec fn Entry.is_fresh(self, text: [u8], scanner: Scanner<Token, State>) -> Bool {
  0 <= @start <= text.size
    and scans_as(text[@start..], is_line_start(text, @start), @state, scanner, @scan)
}

// Whether a token is the only one that the scanner could return there. Unlike `is_fresh`, it
// doesn't say that the scanner would return at all, so keeping an old token needs no proof of that.
spec fn Entry.is_current(self, text: [u8], scanner: Scanner<Token, State>) -> Bool {
  0 <= @start <= text.size
    and is_only_answer(text[@start..], is_line_start(text, @start), @state, scanner, @scan)
}

// Whether a token is the old one at `old_index`, in an equal state and with the same text in view.
// What it was told about the start of a line is as true as it was.
spec fn Entry.is_carried_over<Token: Owned + Copy + Equal, State: Owned + Copy + Equal>(
  self,
  text: [u8],
  was: Document<Token, State>,
  old_index: Int,
) -> Bool {
  if not (0 <= old_index < was.token_count()) { return false }
  old_start = was.tokens.start_at(old_index)
  identical(@scan, was.tokens.scan_at(old_index))
    and @state == was.tokens.state_at(old_index)
    and 0 <= @start <= text.size
    and 0 <= old_start <= was.bytes().size
    and look_the_same(text[@start..], was.bytes()[old_start..], @scan.looked)
    and if @scan.agrees_with(is_line_start(was.bytes(), old_start)) {
      @scan.agrees_with(is_line_start(text, @start))
    }
}

// Whether a token is fresh, or else is carried over from any old one.
spec fn Entry.is_accounted_for<Token: Owned + Copy + Equal, State: Owned + Copy + Equal>(
  self,
  text: [u8],
  was: Document<Token, State>,
  scanner: Scanner<Token, State>,
) -> Bool {
  opaque

  @is_fresh(text, scanner)
    or any old_index in 0..was.token_count() { @is_carried_over(text, was, old_index) }
}

// The same for each of the first `count` tokens.
spec fn are_accounted_for<Token: Owned + Copy + Equal, State: Owned + Copy + Equal>(
  tokens: TokenList<Token, State>,
  count: Int,
  text: [u8],
  was: Document<Token, State>,
  scanner: Scanner<Token, State>,
) -> Bool {
  0 <= count <= tokens.count()
    and every index in 0..count { entry_at(tokens, index).is_accounted_for(text, was, scanner) }
}

// Whether every token is fresh.
internal spec fn Document.is_full_scan(self, scanner: Scanner<Token, State>) -> Bool {
  every index in 0..@token_count() { entry_at(@tokens, index).is_fresh(@bytes(), scanner) }
}

// Whether every token is current.
internal spec fn Document.is_up_to_date(self, scanner: Scanner<Token, State>) -> Bool {
  every index in 0..@token_count() { entry_at(@tokens, index).is_current(@bytes(), scanner) }
}

// How a scan ends. A stall holds its position.
internal spec type Ending = finishes | stalls(Int) | never_returns

// How a plain scan of a text ends, from a position and a state.
internal spec fn ending<Token: Owned, State: Owned>(
  text: [u8],
  position: Int,
  state: State,
  scanner: Scanner<Token, State>,
) -> Ending {
  decreases text.size - position

  if not (0 <= position < text.size) { return :finishes }
  rest = text[position..]
  if is_utf8(rest) and scan_one(rest, is_line_start(text, position), state, scanner) returns scan {
    if scan.size == 0 { return :stalls(position) }
    return ending(text, position + scan.size, scan.next_state, scanner)
  }

  :never_returns
}

// Whether a call of the scanner goes on from the last one, or else is at the given restart.
spec fn is_next_scan<Token: Owned + Copy, State: Owned + Copy>(
  text: [u8],
  state: State,
  restart_text: [u8],
  restart_state: State,
) -> Bool {
  (scan_one<Token, State> never called and text == restart_text and identical(state, restart_state))
    or (last scan_one<Token, State>(previous) returned scan
      and 0 < scan.size < previous.size
      and text == previous[scan.size..]
      and identical(state, scan.next_state))
}

// The old tokens from a boundary that starts alike are carried over, if their text is the same.
proof fn rejoined_are_carried_over<Token: Owned + Copy + Equal, State: Owned + Copy + Equal>(
  now: Document<Token, State>,
  was: Document<Token, State>,
  kept: Int,
  shift: Int,
) {
  spec stop = kept + now.token_count() - was.token_count()
  spec old_start = was.tokens.start_at(kept)
  spec start = old_start + shift

  require has_tail(now.tokens, was.tokens, kept, shift)
  require 0 <= old_start <= was.bytes().size, 0 <= start <= now.bytes().size
  require now.bytes()[start..] == was.bytes()[old_start..]
  require if kept < was.token_count() {
    starts_alike(was.tokens, kept, is_line_start(now.bytes(), start), now.tokens.state_at(stop))
  }

  claim every index in stop..now.token_count() {
    entry_at(now.tokens, index).is_carried_over(now.bytes(), was, index - stop + kept)
  }

  starts_rise(was.tokens)
}

// A token that's carried over from a current one is current.
proof fn carried_over_is_current<Token: Owned + Copy + Equal, State: Owned + Copy + Equal>(
  entry: Entry<Token, State>,
  text: [u8],
  was: Document<Token, State>,
  old_index: Int,
  scanner: Scanner<Token, State>,
) {
  require entry.is_carried_over(text, was, old_index), was.is_up_to_date(scanner)
  claim entry.is_current(text, scanner)
}

// So a document stays up to date through any call that accounts for all of its tokens.
internal proof fn stays_up_to_date<Token: Owned + Copy + Equal, State: Owned + Copy + Equal>(
  now: Document<Token, State>,
  was: Document<Token, State>,
  scanner: Scanner<Token, State>,
) {
  require are_accounted_for(now.tokens, now.token_count(), now.bytes(), was, scanner)
  claim if depends_only_on_what_it_saw(scanner) and was.is_up_to_date(scanner) {
    now.is_up_to_date(scanner)
  }

  if depends_only_on_what_it_saw(scanner) and was.is_up_to_date(scanner) {
    prove every index in 0..now.token_count() {
      entry_at(now.tokens, index).is_current(now.bytes(), scanner)
    } by {
      entry = entry_at(now.tokens, index)
      prove every old_index in 0..was.token_count() {
        if entry.is_carried_over(now.bytes(), was, old_index) {
          entry.is_current(now.bytes(), scanner)
        }
      } by {
        carried_over_is_current(entry, now.bytes(), was, old_index, scanner)
      }
    }
  }
}

internal proof fn full_scan_is_up_to_date<Token: Owned + Copy + Equal, State: Owned + Copy + Equal>(
  document: Document<Token, State>,
  scanner: Scanner<Token, State>,
) {
  require document.is_full_scan(scanner)
  claim if depends_only_on_what_it_saw(scanner) { document.is_up_to_date(scanner) }
}

internal proof fn agrees_with_full_scan<Token: Owned + Copy + Equal, State: Owned + Copy + Equal>(
  a: Document<Token, State>,
  b: Document<Token, State>,
  scanner: Scanner<Token, State>,
) {
  require a.bytes() == b.bytes() and identical(a.initial_state(), b.initial_state())
  claim if a.is_up_to_date(scanner) and b.is_full_scan(scanner) { a.tokens.is_same_as(b.tokens) }

  if a.is_up_to_date(scanner) and b.is_full_scan(scanner) {
    first_tokens_agree(a, b, scanner, min(a.token_count(), b.token_count()))
    starts_rise(a.tokens)
    starts_rise(b.tokens)
    prove a.token_count() == b.token_count()
  }
}

proof fn first_tokens_agree<Token: Owned + Copy + Equal, State: Owned + Copy + Equal>(
  a: Document<Token, State>,
  b: Document<Token, State>,
  scanner: Scanner<Token, State>,
  count: Int,
) {
  require a.bytes() == b.bytes() and identical(a.initial_state(), b.initial_state())
  require a.is_up_to_date(scanner) and b.is_full_scan(scanner)
  require 0 <= count <= min(a.token_count(), b.token_count())
  decreases count
  claim every index in 0..count { identical(a.tokens.scan_at(index), b.tokens.scan_at(index)) }
  claim every index in 0..=count { a.tokens.start_at(index) == b.tokens.start_at(index) }

  if count > 0 { first_tokens_agree(a, b, scanner, count - 1) }
}

// A plain scan finishes on the text of a document that's up to date.
internal proof fn plain_scan_finishes<Token: Owned + Copy + Equal, State: Owned + Copy + Equal>(
  document: Document<Token, State>,
  scanner: Scanner<Token, State>,
) {
  claim if document.is_up_to_date(scanner) {
    ending(document.bytes(), 0, document.initial_state(), scanner) is :finishes | :never_returns
  }

  if document.is_up_to_date(scanner) {
    plain_scan_reaches(document.tokens, document.token_count(), document.bytes(), scanner)
  }
}

// A plain scan of an edited text ends as it would from the first token that the edit affects.
internal proof fn plain_scan_reaches_restart<Token: Owned + Copy + Equal, State: Owned + Copy + Equal>(
  was: Document<Token, State>,
  start: Int,
  edited: [u8],
  scanner: Scanner<Token, State>,
) {
  spec first = was.tokens.first_affected(start)
  spec whole = ending(edited, 0, was.initial_state(), scanner)

  require 0 <= start <= min(was.bytes().size, edited.size), edited[..start] == was.bytes()[..start]

  claim was.tokens.start_at(first) <= start
  claim if was.is_up_to_date(scanner) and whole is not :never_returns {
    whole == ending(edited, was.tokens.start_at(first), was.tokens.state_at(first), scanner)
  }

  if was.is_up_to_date(scanner) { plain_scan_reaches(was.tokens, first, edited, scanner) }
}

proof fn plain_scan_reaches<Token: Owned, State: Owned>(
  tokens: TokenList<Token, State>,
  count: Int,
  text: [u8],
  scanner: Scanner<Token, State>,
) {
  spec whole = ending(text, 0, tokens.state_at(0), scanner)

  require 0 <= count <= tokens.count(), 0 <= tokens.start_at(count) <= text.size
  require every index in 0..count { entry_at(tokens, index).is_current(text, scanner) }
  decreases count

  claim if whole is not :never_returns {
    whole == ending(text, tokens.start_at(count), tokens.state_at(count), scanner)
  }

  if count > 0 { plain_scan_reaches(tokens, count - 1, text, scanner) }
}
