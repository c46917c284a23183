// Keeps a text's tokens current through edits, by rerunning a scanner only where it's needed.
//
// Positions count UTF-8 bytes from the start of the text, and a range doesn't include its end.

pub module

part edits, rescan, describe
part proofs/full_scan, proofs/edited_text, proofs/splices, proofs/one_rescan, proofs/all_rescans
part proofs/committing, proofs/stalls, proofs/changes

import ./cursor {
  Scan, depends_only_on_what_it_saw, is_line_start, is_only_answer, look_the_same, scan_one,
  scans_as,
}
import ./gap_text { GapText, is_between_characters }
import ./token_list { TokenList, starts_rise, total_size }

pub type Cursor = cursor.Cursor

// Reads one token, and returns it with the state that the next token starts in. It has to consume
// at least one character, and is never called at the end of the text.
pub type Scanner<Token, State> = cursor.Scanner<Token, State>

// A token, and the part of the text that it covers.
pub data Span<Token: Owned> { token: Token, start: Size, end: Size }

// How an edit changed the tokens: from index `first`, `removed` old ones gave way to `inserted`,
// and all the later ones moved by `shift` bytes. The tokens outside it have the same values and
// cover the same text as before, even if they had to be scanned again.
pub data Change<Token: Owned> {
  first: Size,
  removed: Size,
  inserted: List<Span<Token>>,
  shift: Int,
}

// Turns the list of tokens from before the edit into the list after it.
pub fn Change.apply<Token: Owned + Copy>(self, edit spans: List<Span<Token>>) {
  spec was = old spans

  require @first + @removed <= spans.size
  claim spans.size == was.size - @removed + @inserted.size
  claim every index in 0..@first { identical(spans[index], was[index]) }
  claim every index in @first..@first + @inserted.size {
    identical(spans[index], @inserted[index - @first])
  }

  claim every index in @first + @inserted.size..spans.size {
    is_shifted(was[index - @inserted.size + @removed], spans[index], @shift)
  }

  claim identical(after_change(placed(was), self), some(placed(spans)))

  shift_all(edit spans[@first + @removed..], @shift)
  spans.replace_range(@first, @first + @removed, @inserted)
}

fn shift_all<Token: Owned>(edit spans: [Span<Token>], shift: Int) {
  claim every index, span in spans { is_shifted((old spans)[index], span, shift) }

  for edit span in spans {
    span.start += shift
    span.end += shift
  }
}

// The scanner returned a token of no size, at this position in the text that it was scanning.
pub data Stalled { position: Size }

Stalled is Shown {
  fn text(self) -> Text { "the scanner didn't advance at byte {@position}" }
}

// Why a range can't be replaced.
pub type InvalidEdit = reversed | outside_text | splits_character

InvalidEdit is Shown {
  fn text(self) -> Text {
    match self {
      :reversed => "the edit ends before it starts"
      :outside_text => "the edit reaches outside the text"
      :splits_character => "the edit starts or ends inside a character"
    }
  }
}

// One of several edits: the text from `start` up to `end` gives way to `text`.
pub data Edit { start: Int, end: Int, text: Text }

// What several edits did. There's a change for each rescan, in order, and each counts those before
// it as applied. `undo` has an edit for each that was made, in text order: the range where its new
// text now lies, and the text that it replaced.
pub data Revision<Token: Owned> { changes: List<Change<Token>>, undo: List<Edit> }

// Turns the list of tokens from before the edits into the list after them, as applying each change
// in order would, but in one pass.
pub fn Revision.apply<Token: Owned + Copy>(self, edit spans: List<Span<Token>>) {
  claim identical(after_changes(placed(old spans), @changes), some(placed(spans)))

  if @changes.is_empty() { return }

  // Only the part from the first change to the last is rebuilt.
  first = @changes[0].first
  var rebuilt = List<Span<Token>>(), kept_from = first, shift = 0
  for done, change in @changes {
    invariant first <= kept_from
    invariant if kept_from <= spans.size {
      so_far = partly_rebuilt(spans, first, rebuilt, kept_from, shift)
      identical(after_changes(placed(spans), @changes[..done]), some(so_far))
    }

    kept_to = kept_from + change.first - (first + rebuilt.size)
    spec before = rebuilt
    for offset, span in spans[kept_from..kept_to] {
      invariant is_extended(rebuilt, before, spans[kept_from..kept_from + offset], shift)

      rebuilt.push(Span { token: span.token, start: span.start + shift, end: span.end + shift })
    }

    proof rebuilds_one_more(spans, first, before, rebuilt, kept_from, shift, change)
    rebuilt.extend(change.inserted)
    kept_from = kept_to + change.removed
    shift += change.shift
  }

  shift_all(edit spans[kept_from..], shift)
  spans.replace_range(first, kept_from, rebuilt)
}

// The edit with this index in the list has a range that can't be replaced.
pub data InvalidEditAt { index: Size, reason: InvalidEdit }

InvalidEditAt is Shown {
  fn text(self) -> Text { "edit {@index} is invalid: {@reason}" }
}

// The edits with these indexes in the list overlap. `earlier` is the one that's first in text
// order.
pub data Overlap { earlier: Size, later: Size }

Overlap is Shown {
  fn text(self) -> Text { "edits {@earlier} and {@later} overlap" }
}

// A text and its tokens. Pass the same scanner to every call on one document. States that are `==`
// have to scan alike, so a scanner mustn't depend on the order of a Map or a Set in its state.
pub type Document<Token: Owned + Copy + Equal, State: Owned + Copy + Equal> {
  content: GapText,
  tokens: TokenList<Token, State>,
}
  // The tokens lie end to end from position 0, so every byte is in exactly one.
  claim @tokens.text_size() == @bytes().size

// Scans a whole text.
pub fn Document.new(
  text: Str,
  take initial_state: State,
  scanner: Scanner<Token, State>,
) -> Document<Token, State> fails Stalled {
  claim if succeeds {
    result.bytes() == text.bytes and result.is_full_scan(scanner)
  }

  claim if succeeds { identical(result.initial_state(), old initial_state) }

  // It fails exactly when a plain scan stalls, and says where.
  claim if succeeds { ending(text.bytes, 0, initial_state, scanner) is :finishes }

  claim if fails Stalled(stall) {
    ending(text.bytes, 0, initial_state, scanner) == :stalls(stall.position)
  }

  // Each cursor is rightly told whether its token starts a line.
  claim before scan_one<Token, State>(rest, starts_line, _, _) {
    starts_line == is_line_start(text, text.size - rest.size)
  }

  content = GapText.new(text)
  var tokens = TokenList<Token, State>.new(initial_state), position = 0
  while position < text.size {
    invariant tokens.gap() == tokens.count() and position == tokens.text_size() <= text.size

    // The tokens so far are the start of a full scan.
    invariant every index in 0..tokens.count() {
      entry_at(tokens, index).is_fresh(text.bytes, scanner)
    }

    invariant ending(text.bytes, 0, old initial_state, scanner)
      == ending(text.bytes, position, tokens.state_at(tokens.count()), scanner)

    state = tokens.state(tokens.count())
    scan = scan_one(text[position..], content.starts_line(position), state, scanner)
    if scan.size == 0 { fail Stalled { position } }
    position += scan.size
    tokens.push(scan)
  }

  Document { content, tokens }
}

// Replaces the text from `start` up to `end`, brings the tokens up to date, and returns how they
// changed. If it fails, the text and the tokens are as they were.
pub fn Document.replace(
  edit self,
  start: Int,
  end: Int,
  inserted: Str,
  scanner: Scanner<Token, State>,
) -> ignorable Change<Token> fails InvalidEdit | Stalled {
  spec was = old self
  spec edited = was.bytes()[..start] + inserted.bytes + was.bytes()[end..]
  spec first = was.tokens.first_affected(start)
  spec restart = was.tokens.start_at(first)

  claim identical(@initial_state(), was.initial_state())
  claim (fails InvalidEdit) == not is_valid_range(was.bytes(), start, end)
  claim if fails { @bytes() == was.bytes() and @tokens.is_same_as(was.tokens) }
  claim if succeeds { @bytes() == edited }

  // A valid edit is only refused if a plain scan from the first affected token stalls at that
  // place.
  claim if fails Stalled(stall) {
    ending(edited, restart, was.tokens.state_at(first), scanner) == :stalls(stall.position)
  }

  // Each token is fresh, or is the old one that's as far from the list's start or from its end.
  claim if succeeds {
    every index in 0..@token_count() {
      entry = entry_at(@tokens, index)
      entry.is_carried_over(@bytes(), was, index)
        or entry.is_carried_over(@bytes(), was, index - @token_count() + was.token_count())
        or entry.is_fresh(@bytes(), scanner)
    }
  }

  claim if succeeds { is_change_between(result, was.tokens, @tokens) }

  // No token is left out of the change if the edit reached into its text.
  claim if succeeds {
    was.tokens.start_at(result.first) <= start
      and was.tokens.start_at(result.first + result.removed) >= end
  }

  // And it holds no more tokens than it has to.
  claim if succeeds { is_smallest(result, was.tokens, start, end) }

  // The scanner is first run at the earliest token that looked at the edit, and after that only
  // where its last token ended.
  claim before scan_one<Token, State>(text, _, state, _) {
    is_next_scan<Token, State>(text, state, edited[restart..], was.tokens.state_at(first))
  }

  // Each cursor is rightly told whether its token starts a line.
  claim before scan_one<Token, State>(text, starts_line, _, _) {
    starts_line == is_line_start(edited, edited.size - text.size)
  }

  // The scanner is never run at an old boundary beyond the edit, in an equal state, unless the
  // token there was told otherwise about the start of a line. So it stops at the first.
  claim before scan_one<Token, State>(text, starts_line, state, _) {
    every index in 0..=was.token_count() {
      if was.tokens.start_at(index) >= end and was.tokens.remaining_at(index) == text.size {
        not starts_alike(was.tokens, index, starts_line, state)
      }
    }
  }

  check_range(@content, start, end)
  splice = Splice { start, end, new_start: start, new_end: start + inserted.size }
  deleted = @content.slice(start, end)

  @tokens.seek_first_affected(start)
  @content.replace(start, end, inserted)
  @content.move_gap(@tokens.start(@tokens.gap()))
  found = rescan(@tokens, @tokens.gap(), [splice], 0, @content, scanner) catch e {
    @content.replace(splice.new_start, splice.new_end, deleted)
    fail e
  }

  Rescan { scans, kept_from, .. } = take found
  change = describe_change(@tokens, scans, kept_from, splice)
  @tokens.replace(kept_from, scans)

  // The tokens are the old ones before the restart,
  prove every index in 0..first {
    entry_at(@tokens, index).is_carried_over(@bytes(), was, index)
  }

  // then the new scans,
  prove every index in first..@tokens.gap() { entry_at(@tokens, index).is_fresh(@bytes(), scanner) }

  // and then the old ones that were rejoined.
  proof rejoined_are_carried_over(self, was, kept_from, splice.growth())

  change
}

// Makes several edits at once, and brings the tokens up to date. Every range is in the text from
// before the call. They may be in any order, and may touch. New texts land in text order, which is
// by start, then end, then place in the list. If it fails, the text and the tokens are as they
// were.
pub fn Document.replace_many(
  edit self,
  edits: [Edit],
  scanner: Scanner<Token, State>,
) -> ignorable Revision<Token> fails InvalidEditAt | Overlap | Stalled {
  spec was = old self
  spec order = text_order(edits)
  spec edited = edited_text(was.bytes(), arranged(edits, order))
  spec whole = ending(edited, 0, was.initial_state(), scanner)

  claim identical(@initial_state(), was.initial_state())
  claim (fails InvalidEditAt) == not are_valid(was.bytes(), edits, edits.size)
  claim if fails InvalidEditAt(found) { is_first_invalid(found, was.bytes(), edits) }
  claim (fails Overlap)
    == (are_valid(was.bytes(), edits, edits.size) and not are_apart(edits, order, edits.size))
  claim if fails Overlap(found) { is_first_overlap(found, edits, order) }
  claim if fails { @bytes() == was.bytes() and @tokens.is_same_as(was.tokens) }
  claim if succeeds { @bytes() == edited }

  // It only stalls where a plain scan of the finished text does.
  claim if fails Stalled(stall) and was.is_up_to_date(scanner) and whole is not :never_returns {
    whole == :stalls(stall.position)
  }

  claim if succeeds {
    are_accounted_for(@tokens, @token_count(), @bytes(), was, scanner)
  }

  claim if succeeds and depends_only_on_what_it_saw(scanner) and was.is_up_to_date(scanner) {
    @is_up_to_date(scanner)
  }

  claim if succeeds {
    after_changes(placed_tokens(was.tokens), result.changes) == placed_tokens(@tokens)
  }

  // The undo list says where each new text lies, and what it replaced.
  claim if succeeds {
    result.undo.size == edits.size
      and undoes(result.undo, @bytes(), arranged(edits, order), was.bytes())
  }

  ordered = checked_in_order(@content, edits)
  if ordered.is_empty() {
    prove every index in 0..@token_count() {
      entry_at(@tokens, index).is_carried_over(@bytes(), was, index)
    }

    return Revision { changes: [], undo: [] }
  }

  @tokens.seek_first_affected(ordered[0].start)
  undo = make_edits(edit @content, ordered)
  splices = splices_of(ordered, undo)
  @content.move_gap(@tokens.start(@tokens.gap()))
  spec old_tokens = @tokens
  spec now = @content.bytes()
  proof undo_goes_both_ways(undo, now, ordered, was.bytes())
  proof splices_are_in_order(splices, undo, now, ordered, was.bytes())
  proof kept_see_no_edit(old_tokens, was, splices, undo, now, ordered)
  rescans = rescan_all(@tokens, splices, @content, scanner, proof_only(was)) catch e {
    _ = make_edits(edit @content, undo)
    fail e
  }

  prove identical(placed_tokens(old_tokens), placed_tokens(was.tokens))
  changes = commit_all(edit @tokens, rescans, splices, @content, scanner, proof_only(was))
  proof stays_up_to_date(self, was, scanner)
  Revision { changes, undo }
}

fn check_range(content: GapText, start: Int, end: Int) fails InvalidEdit {
  claim succeeds == is_valid_range(content.bytes(), start, end)
  claim if fails InvalidEdit(reason) { reason == why_invalid(content.bytes(), start, end) }

  if end < start { fail :reversed }
  if start < 0 or end > content.size() { fail :outside_text }
  if not content.is_boundary(start) or not content.is_boundary(end) { fail :splits_character }
}

// Returns the size of the text in bytes.
pub fn Document.text_size(self) -> Size {
  claim result == @bytes().size

  @content.size()
}

// Returns whether a character starts at this position, or the text ends there.
pub fn Document.is_boundary(self, position: Int) -> Bool {
  claim result == is_between_characters(@bytes(), position)

  @content.is_boundary(position)
}

// Returns a copy of the text.
pub fn Document.text(self) -> Text {
  claim result.bytes == @bytes()

  @slice(0, @text_size())
}

// Returns a copy of part of the text. Both ends have to be between characters, as a Span's are.
pub fn Document.slice(self, start: Size, end: Size) -> Text {
  require start <= end, @is_boundary(start), @is_boundary(end)
  claim result.bytes == @bytes()[start..end]

  @content.slice(start, end)
}

pub fn Document.token_count(self) -> Size { @tokens.count() }

// Returns the token with this index, if there is one.
pub fn Document.get(self, index: Int) -> Span<Token>? {
  claim (result is not none) == (0 <= index < @token_count())
  claim if result is some(span) { is_span_of(span, @tokens, index) }

  if 0 <= index < @token_count() { @span(index) } else { none }
}

// Returns the index of the token that holds the byte at a position, or none outside the text.
pub fn Document.index_at(self, position: Int) -> Size? {
  claim (result is not none) == (0 <= position < @bytes().size)
  claim if result is some(index) {
    @get(index) is some(span) and span.start <= position < span.end
  }

  if 0 <= position < @text_size() { @tokens.index_at(position) } else { none }
}

// Returns all the tokens, in order.
pub fn Document.spans(self) -> List<Span<Token>> {
  claim result.size == @token_count()
  claim every index, span in result { is_span_of(span, @tokens, index) }
  claim identical(placed(result), placed_tokens(@tokens))

  // No token is empty, and together they cover the text with no gap or overlap.
  claim every index, span in result {
    span.start < span.end and span.start == if index == 0 { 0 } else { result[index - 1].end }
  }

  claim (result.last()?.end else 0) == @bytes().size

  List.filled_by(@token_count(), index => @span(index))
}

// Returns the tokens that hold any byte from `start` up to `end`, such as those on the screen. The
// range may reach outside the text.
pub fn Document.spans_in(self, start: Int, end: Int) -> List<Span<Token>> {
  spec first_index =
    range_list(0, @token_count()).find_where(index => @tokens.start_at(index + 1) > start) else 0

  claim every offset, span in result { is_span_of(span, @tokens, first_index + offset) }
  claim every index in 0..@token_count() {
    (first_index <= index < first_index + result.size)
      == (max(@tokens.start_at(index), start) < min(@tokens.start_at(index + 1), end))
  }

  proof starts_rise(@tokens)
  low = max(start, 0)
  high = min(end, @text_size())
  if low >= high { return [] }
  first = @tokens.index_at(low)
  List.filled_by(@tokens.index_at(high - 1) + 1 - first, offset => @span(first + offset))
}

// Returns the state after the last token, which may show that a comment was never closed.
pub fn Document.final_state(self) -> read State {
  claim identical(result, @tokens.state_at(@token_count()))

  @tokens.state(@token_count())
}

fn Document.span(self, index: Size) -> Span<Token> {
  require index < @token_count()
  claim is_span_of(result, @tokens, index)

  scan = @tokens.scan(index)
  start = @tokens.start(index)
  Span { token: scan.token, start, end: start + scan.size }
}

// The claims above are written in these terms, and those in proofs/.

internal spec fn Document.bytes(self) -> [u8] { @content.bytes() }

internal spec fn Document.initial_state(self) -> State { @tokens.state_at(0) }

spec fn is_span_of<Token: Owned, State: Owned>(
  span: Span<Token>,
  tokens: TokenList<Token, State>,
  index: Int,
) -> Bool {
  0 <= index < tokens.count()
    and identical(span.token, tokens.scan_at(index).token)
    and span.start == tokens.start_at(index)
    and span.end == tokens.start_at(index + 1)
}
