// Step 9: the reported changes lead from the old tokens to the new ones.

part of relex

spec fn is_shifted<Token: Owned>(was: Span<Token>, now: Span<Token>, shift: Int) -> Bool {
  identical(now.token, was.token) and now.start == was.start + shift and now.end == was.end + shift
}

// Whether a change has the new tokens that it covers, and those outside it only moved by its shift.
spec fn is_change_between<Token: Owned + Equal, State: Owned>(
  change: Change<Token>,
  was: TokenList<Token, State>,
  now: TokenList<Token, State>,
) -> Bool {
  added = change.inserted.size - change.removed
  later = change.first + change.inserted.size
  change.first + change.removed <= was.count()
    and now.count() == was.count() + added
    and (every index in 0..change.first { now.scan_at(index).token == was.scan_at(index).token })
    and (every index in 0..=change.first { now.start_at(index) == was.start_at(index) })
    and (every index in change.first..later {
      is_span_of(change.inserted[index - change.first], now, index)
    })
    and (every index in later..now.count() {
      now.scan_at(index).token == was.scan_at(index - added).token
    })
    and every index in later..=now.count() {
      now.start_at(index) == was.start_at(index - added) + change.shift
    }
}

// Whether a change can't be made smaller. It could if it began or ended by replacing a token with
// the same one, in text that the edit from `start` up to `end` left alone.
spec fn is_smallest<Token: Owned + Equal, State: Owned>(
  change: Change<Token>,
  was: TokenList<Token, State>,
  start: Int,
  end: Int,
) -> Bool {
  require change.first + change.removed <= was.count()

  if change.removed == 0 or change.inserted.is_empty() { return true }
  last = change.first + change.removed - 1
  not (was.start_at(change.first + 1) <= start and is_like(change.inserted[0], was, change.first))
    and not (was.start_at(last) >= end
      and is_like(change.inserted[change.inserted.size - 1], was, last))
}

// Whether a span has the same value and size as a token.
spec fn is_like<Token: Owned + Equal, State: Owned>(
  span: Span<Token>,
  tokens: TokenList<Token, State>,
  index: Int,
) -> Bool {
  require 0 <= index < tokens.count()

  span.token == tokens.scan_at(index).token
    and span.end - span.start == tokens.start_at(index + 1) - tokens.start_at(index)
}

// A Span whose positions have no limit.
internal spec data Placed<Token: Owned> { token: Token, start: Int, end: Int }

internal spec fn placed<Token: Owned>(spans: [Span<Token>]) -> [Placed<Token>] {
  spans.map(span => Placed { token: span.token, start: span.start, end: span.end })
}

spec fn placed_tokens<Token: Owned, State: Owned>(
  tokens: TokenList<Token, State>,
) -> [Placed<Token>] {
  range_list(0, tokens.count()).map(index => {
    token = tokens.scan_at(index).token
    Placed { token, start: tokens.start_at(index), end: tokens.start_at(index + 1) }
  })
}

spec fn shifted<Token: Owned>(spans: [Placed<Token>], shift: Int) -> [Placed<Token>] {
  spans.map(span => Placed { token: span.token, start: span.start + shift, end: span.end + shift })
}

// The tokens after one change. It's none if the change reaches past their end.
internal spec fn after_change<Token: Owned>(
  spans: [Placed<Token>],
  change: Change<Token>,
) -> [Placed<Token>]? {
  opaque

  kept_from = change.first + change.removed
  if kept_from > spans.size { return none }
  spans[..change.first] + placed(change.inserted) + shifted(spans[kept_from..], change.shift)
}

// The tokens after each of the changes in turn.
internal spec fn after_changes<Token: Owned>(
  spans: [Placed<Token>],
  changes: [Change<Token>],
) -> [Placed<Token>]? {
  last = changes.last() else return spans
  after_change(try after_changes(spans, changes[..changes.size - 1]), last)
}

// Applying such a change to the old tokens gives the new ones.
proof fn change_leads_to<Token: Owned + Equal, State: Owned>(
  change: Change<Token>,
  was: TokenList<Token, State>,
  now: TokenList<Token, State>,
) {
  require is_change_between(change, was, now)
  claim after_change(placed_tokens(was), change) == placed_tokens(now)
}

// The tokens that `Revision.apply` has part of the way through.
spec fn partly_rebuilt<Token: Owned>(
  spans: [Span<Token>],
  first: Int,
  rebuilt: [Span<Token>],
  kept_from: Int,
  shift: Int,
) -> [Placed<Token>] {
  opaque

  require 0 <= first <= kept_from <= spans.size

  placed(spans[..first]) + placed(rebuilt) + shifted(placed(spans[kept_from..]), shift)
}

// Whether `now` is `before`, followed by `kept` moved by `shift`.
spec fn is_extended<Token: Owned>(
  now: [Span<Token>],
  before: [Span<Token>],
  kept: [Span<Token>],
  shift: Int,
) -> Bool {
  now.size == before.size + kept.size
    and identical(now[..before.size], before)
    and every index in before.size..now.size {
      is_shifted(kept[index - before.size], now[index], shift)
    }
}

// Each turn of the loop in `Revision.apply` does what applying that change would.
proof fn rebuilds_one_more<Token: Owned>(
  spans: [Span<Token>],
  first: Int,
  before: [Span<Token>],
  rebuilt: [Span<Token>],
  kept_from: Int,
  shift: Int,
  change: Change<Token>,
) {
  spec kept_to = kept_from + change.first - (first + before.size)
  spec next_kept = kept_to + change.removed

  require 0 <= first <= kept_from <= kept_to <= spans.size
  require is_extended(rebuilt, before, spans[kept_from..kept_to], shift)

  claim if next_kept <= spans.size {
    so_far = partly_rebuilt(spans, first, before, kept_from, shift)
    next = partly_rebuilt(spans, first, rebuilt + change.inserted, next_kept, shift + change.shift)
    identical(after_change(so_far, change), some(next))
  }
}

internal proof fn placed_alike<Token: Owned>(a: [Span<Token>], b: [Span<Token>]) {
  require identical(placed(a), placed(b))
  claim identical(a, b)
}
