// Step 6: a call's rescans follow one another, and the old tokens between them are carried over.

part of relex

// The old token that the first `count` rescans stop at.
spec fn kept_after<Token: Owned, State: Owned>(rescans: [Rescan<Token, State>], count: Int) -> Int {
  require 0 <= count <= rescans.size

  if count == 0 { 0 } else { rescans[count - 1].kept_from }
}

// The number of edits that the first `count` rescans take in.
spec fn edits_after<Token: Owned, State: Owned>(
  rescans: [Rescan<Token, State>],
  count: Int,
) -> Int {
  require 0 <= count <= rescans.size

  if count == 0 { 0 } else { rescans[count - 1].next_edit }
}

// Whether no token from index `from` up to `to` looked at this position or beyond it.
spec fn none_looked_at<Token: Owned, State: Owned>(
  tokens: TokenList<Token, State>,
  from: Int,
  to: Int,
  position: Int,
) -> Bool {
  0 <= from <= to <= tokens.count()
    and every index in from..to { tokens.looked_to(index) <= position }
}

// Whether an old boundary is beyond the edits before `next_edit`, and not beyond that one's start.
spec fn is_stop<Token: Owned, State: Owned>(
  tokens: TokenList<Token, State>,
  splices: [Splice],
  index: Int,
  next_edit: Int,
) -> Bool {
  0 <= index <= tokens.count()
    and 0 <= next_edit <= splices.size
    and (next_edit == 0 or splices[next_edit - 1].end <= tokens.start_at(index))
    and (next_edit == splices.size or tokens.start_at(index) <= splices[next_edit].start)
}

// Whether an old token saw only the text between `next_edit` and the edit before it.
spec fn is_kept<Token: Owned, State: Owned>(
  tokens: TokenList<Token, State>,
  splices: [Splice],
  index: Int,
  next_edit: Int,
) -> Bool {
  opaque

  is_stop(tokens, splices, index, next_edit)
    and index < tokens.count()
    and (next_edit == splices.size or tokens.looked_to(index) <= splices[next_edit].start)
}

// Whether an old token starts at the end of the edit before `next_edit`. Only there can edits that
// a token didn't look at change whether it starts a line.
spec fn is_at_edit_end<Token: Owned, State: Owned>(
  tokens: TokenList<Token, State>,
  splices: [Splice],
  index: Int,
  next_edit: Int,
) -> Bool {
  0 <= index < tokens.count()
    and 0 < next_edit <= splices.size
    and tokens.start_at(index) == splices[next_edit - 1].end
}

// Whether a token that's there was told nothing about the start of a line that's now untrue.
spec fn answer_stands<Token: Owned, State: Owned>(
  tokens: TokenList<Token, State>,
  splices: [Splice],
  index: Int,
  next_edit: Int,
  now: [u8],
) -> Bool {
  not is_at_edit_end(tokens, splices, index, next_edit)
    or tokens.scan_at(index).agrees_with(is_line_start(now, splices[next_edit - 1].new_end))
}

// Whether a rescan is the one to follow a stop at the old token `kept`.
spec fn Rescan.follows<Token: Owned, State: Owned + Equal>(
  self,
  tokens: TokenList<Token, State>,
  splices: [Splice],
  kept: Int,
  next_edit: Int,
) -> Bool {
  opaque

  @fits(tokens, splices)
    and @first_edit == next_edit
    and tokens.gap() <= @first
    and is_stop(tokens, splices, kept, next_edit)
    and none_looked_at(tokens, kept, @first, splices[next_edit].start)
    and ((@kept_from == tokens.count() and @next_edit == splices.size)
      or tokens.state_at(@kept_from) == state_after(@scans, @scans.size, tokens.state_at(@first)))
}

// Whether each rescan follows the one before it.
spec fn follow_on<Token: Owned, State: Owned + Equal>(
  rescans: [Rescan<Token, State>],
  tokens: TokenList<Token, State>,
  splices: [Splice],
) -> Bool {
  opaque

  every index, found in rescans {
    found.follows(tokens, splices, kept_after(rescans, index), edits_after(rescans, index))
  }
}

// Whether a rescan's scans are those of a plain scan of the finished text, from its first token on,
// and the old token that it stops at still has the right answer.
spec fn Rescan.matches_text(
  self,
  tokens: TokenList<Token, State>,
  splices: [Splice],
  now: [u8],
  scanner: Scanner<Token, State>,
) -> Bool {
  opaque

  if @first > tokens.count() or @first_edit > splices.size { return false }
  if not answer_stands(tokens, splices, @kept_from, @next_edit, now) { return false }
  restart = tokens.start_at(@first) + shift_of(splices, @first_edit)
  is_fresh_run(@scans, restart, tokens.state_at(@first), now, scanner)
}

// An old token, moved by the edits before `next_edit`.
spec fn moved_entry<Token: Owned, State: Owned>(
  tokens: TokenList<Token, State>,
  splices: [Splice],
  index: Int,
  next_edit: Int,
) -> Entry<Token, State> {
  require 0 <= index < tokens.count(), 0 <= next_edit <= splices.size

  Entry { ..entry_at(tokens, index), start: tokens.start_at(index) + shift_of(splices, next_edit) }
}

// Whether each kept token whose answer stands is carried over into the finished text.
spec fn are_kept_carried_over<Token: Owned + Copy + Equal, State: Owned + Copy + Equal>(
  tokens: TokenList<Token, State>,
  splices: [Splice],
  now: [u8],
  was: Document<Token, State>,
) -> Bool {
  opaque

  every next_edit in 0..=splices.size {
    every index in 0..tokens.count() {
      if is_kept(tokens, splices, index, next_edit)
          and answer_stands(tokens, splices, index, next_edit, now) {
        moved_entry(tokens, splices, index, next_edit).is_carried_over(now, was, index)
      }
    }
  }
}

// Kept tokens are carried over, since all that they looked at lies between two edits.
proof fn kept_see_no_edit<Token: Owned + Copy + Equal, State: Owned + Copy + Equal>(
  tokens: TokenList<Token, State>,
  was: Document<Token, State>,
  splices: [Splice],
  undo: [Edit],
  now: [u8],
  edits: [Edit],
) {
  require tokens.is_same_as(was.tokens)
  require are_splices_of(splices, edits, undo), undoes(undo, now, edits, was.bytes())
  claim are_kept_carried_over(tokens, splices, now, was)

  prove every next_edit in 0..=splices.size {
    every index in 0..tokens.count() {
      if is_kept(tokens, splices, index, next_edit)
          and answer_stands(tokens, splices, index, next_edit, now) {
        moved_entry(tokens, splices, index, next_edit).is_carried_over(now, was, index)
      }
    }
  } by {
    (start, looked) = (tokens.start_at(index), tokens.scan_at(index).looked)
    sees_no_edit(splices, undo, now, edits, was.bytes(), next_edit, start, looked)
  }
}

// The old tokens from one rescan's stop up to the next one's start are kept.
proof fn skipped_are_kept<Token: Owned, State: Owned>(
  tokens: TokenList<Token, State>,
  splices: [Splice],
  kept: Int,
  first: Int,
  next_edit: Int,
) {
  require is_stop(tokens, splices, kept, next_edit), kept <= first <= tokens.count()
  require next_edit == splices.size or none_looked_at(tokens, kept, first, splices[next_edit].start)
  claim every index in kept..first { is_kept(tokens, splices, index, next_edit) }
  claim every index in kept + 1..first { not is_at_edit_end(tokens, splices, index, next_edit) }
  claim is_stop(tokens, splices, first, next_edit)
}

proof fn one_more_follows<Token: Owned, State: Owned + Equal>(
  rescans: [Rescan<Token, State>],
  found: Rescan<Token, State>,
  tokens: TokenList<Token, State>,
  splices: [Splice],
) {
  spec done = rescans.size

  require follow_on(rescans, tokens, splices)
  require found.follows(tokens, splices, kept_after(rescans, done), edits_after(rescans, done))

  claim follow_on(rescans + [found], tokens, splices)
}
