// Working out which of the rescanned tokens to report.

part of relex

// Describes replacing the tokens from the gap up to `kept_from` by `scans`. It leaves out those at
// either end that came out the same, unless the edit reached into their text.
fn describe_change<Token: Owned + Copy + Equal, State: Owned>(
  tokens: TokenList<Token, State>,
  scans: [Scan<Token, State>],
  kept_from: Size,
  edit_start: Size,
  untouched: Size,
  shift: Int,
) -> Change<Token> {
  gap = tokens.gap()
  pairs = min(scans.size, kept_from - gap)

  var leading = 0
  while leading < pairs
      and tokens.start(gap + leading + 1) <= edit_start
      and is_same_token(tokens.scan(gap + leading), scans[leading]) {
    leading += 1
  }

  var trailing = 0
  while leading + trailing < pairs
      and tokens.remaining(kept_from - 1 - trailing) <= untouched
      and is_same_token(tokens.scan(kept_from - 1 - trailing), scans[scans.size - 1 - trailing]) {
    trailing += 1
  }

  first = gap + leading
  inserted = lay_out(scans[leading..scans.size - trailing], tokens.start(first))
  Change { first, removed: kept_from - trailing - first, inserted, shift }
}

fn is_same_token<Token: Owned + Equal, State: Owned>(
  a: Scan<Token, State>,
  b: Scan<Token, State>,
) -> Bool {
  a.size == b.size and a.token == b.token
}

// Places tokens end to end.
fn lay_out<Token: Owned + Copy, State: Owned>(
  scans: [Scan<Token, State>],
  start: Size,
) -> List<Span<Token>> {
  var spans = List<Span<Token>>(), position = start
  for scan in scans {
    spans.push(Span { token: scan.token, start: position, end: position + scan.size })
    position += scan.size
  }

  spans
}
