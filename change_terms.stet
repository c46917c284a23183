// The terms for claims about applying a list of changes, and the lemmas about them.

part of relex

// A Span whose positions have no limit.
internal spec data Placed<Token: Owned> { token: Token, start: Int, end: Int }

internal spec fn placed<Token: Owned>(spans: [Span<Token>]) -> [Placed<Token>] {
  spans.map(span => Placed { token: span.token, start: span.start, end: span.end })
}

spec fn placed_tokens<Token: Owned, State: Owned>(
  tokens: TokenList<Token, State>,
) -> [Placed<Token>] {
  range_list(0, tokens.count()).map(index => {
    token = tokens.scan_at(index).token
    Placed { token, start: tokens.start_at(index), end: tokens.start_at(index + 1) }
  })
}

spec fn shifted<Token: Owned>(spans: [Placed<Token>], shift: Int) -> [Placed<Token>] {
  spans.map(span => Placed { token: span.token, start: span.start + shift, end: span.end + shift })
}

// The tokens after one change. It's none if the change reaches past their end.
internal spec fn after_change<Token: Owned>(
  spans: [Placed<Token>],
  change: Change<Token>,
) -> [Placed<Token>]? {
  opaque

  kept_from = change.first + change.removed
  if kept_from > spans.size { return none }
  spans[..change.first] + placed(change.inserted) + shifted(spans[kept_from..], change.shift)
}

// The tokens after each of the changes in turn.
internal spec fn after_changes<Token: Owned>(
  spans: [Placed<Token>],
  changes: [Change<Token>],
) -> [Placed<Token>]? {
  last = changes.last() else return spans
  after_change(try after_changes(spans, changes[..changes.size - 1]), last)
}

// The tokens that `Revision.apply` has part of the way through.
spec fn partly_rebuilt<Token: Owned>(
  spans: [Span<Token>],
  first: Int,
  rebuilt: [Span<Token>],
  kept_from: Int,
  shift: Int,
) -> [Placed<Token>] {
  opaque

  require 0 <= first <= kept_from <= spans.size

  placed(spans[..first]) + placed(rebuilt) + shifted(placed(spans[kept_from..]), shift)
}

// Whether `now` is `before`, followed by `kept` moved by `shift`.
spec fn is_extended<Token: Owned>(
  now: [Span<Token>],
  before: [Span<Token>],
  kept: [Span<Token>],
  shift: Int,
) -> Bool {
  now.size == before.size + kept.size
    and identical(now[..before.size], before)
    and every index in before.size..now.size {
      is_shifted(kept[index - before.size], now[index], shift)
    }
}

proof fn rebuilds_one_more<Token: Owned>(
  spans: [Span<Token>],
  first: Int,
  before: [Span<Token>],
  rebuilt: [Span<Token>],
  kept_from: Int,
  shift: Int,
  change: Change<Token>,
) {
  spec kept_to = kept_from + change.first - (first + before.size)
  spec next_kept = kept_to + change.removed

  require 0 <= first <= kept_from <= kept_to <= spans.size
  require is_extended(rebuilt, before, spans[kept_from..kept_to], shift)

  claim if next_kept <= spans.size {
    so_far = partly_rebuilt(spans, first, before, kept_from, shift)
    next = partly_rebuilt(spans, first, rebuilt + change.inserted, next_kept, shift + change.shift)
    identical(after_change(so_far, change), some(next))
  }
}

proof fn change_leads_to<Token: Owned + Equal, State: Owned>(
  change: Change<Token>,
  was: TokenList<Token, State>,
  now: TokenList<Token, State>,
) {
  require is_change_between(change, was, now)
  claim after_change(placed_tokens(was), change) == placed_tokens(now)
}

internal proof fn placed_alike<Token: Owned>(a: [Span<Token>], b: [Span<Token>]) {
  require identical(placed(a), placed(b))
  claim identical(a, b)
}
