// A text's tokens in order, each with the scan that produced it.
//
// They're kept in two stacks, on either side of a gap that follows the edits. Those after the gap
// are placed from the end of the text, so an edit at the gap shifts them all without visiting any.

import ./cursor { Scan }

// `reach` is the furthest position that this token or any earlier one looked to. A token can look
// past any number of later ones, so its own lookahead wouldn't say where a search can stop.
type Before<Token: Owned, State: Owned> { scan: Scan<Token, State>, start: Size, reach: Size }

// `remaining` is the number of bytes from the token's start to the end of the text.
type After<Token: Owned, State: Owned> { scan: Scan<Token, State>, remaining: Size }

internal type TokenList<Token: Owned, State: Owned> {
  initial_state: State,
  before: List<Before<Token, State>> = [],
  after: List<After<Token, State>> = [],  // The text's last token comes first.
}

internal fn TokenList.new(take initial_state: State) -> TokenList<Token, State> {
  TokenList { initial_state }
}

internal fn TokenList.count(self) -> Size { @before.size + @after.size }

// Returns the index of the first token after the gap.
internal fn TokenList.gap(self) -> Size { @before.size }

internal fn TokenList.scan(self, index: Size) -> read Scan<Token, State> {
  require index < @count()

  if index < @gap() { @before[index].scan } else { @after[@count() - 1 - index].scan }
}

// Returns where a token starts. For the index after the last token, that's the end of the text.
internal fn TokenList.start(self, index: Size) -> Size {
  require index <= @count()

  if index < @gap() { return @before[index].start }
  @gap_position() + @remaining(@gap()) - @remaining(index)
}

// Returns the number of bytes from the start of a token after the gap to the end of the text.
internal fn TokenList.remaining(self, index: Size) -> Size {
  require @gap() <= index <= @count()

  if index == @count() { 0 } else { @after[@count() - 1 - index].remaining }
}

// Returns the state that a token was scanned in. It takes the same indexes as `start`.
internal fn TokenList.state(self, index: Size) -> read State {
  require index <= @count()

  if index == 0 { @initial_state } else { @scan(index - 1).next_state }
}

// Returns the index of the token that holds the byte at a position.
internal fn TokenList.index_at(self, position: Size) -> Size {
  require position < @start(@count())

  var low = 0, high = @count()
  while high - low > 1 {
    middle = low + (high - low) / 2
    if @start(middle) <= position { low = middle } else { high = middle }
  }

  low
}

// Moves the gap to just before the earliest token that looked at this position or beyond it. If no
// token did, it goes after the last one.
internal fn TokenList.seek_first_affected(edit self, position: Size) {
  while @reach() > position { @move_gap_back() }
  while @after.last() is some(next) and @gap_position() + next.scan.looked <= position {
    @move_gap_forward()
  }
}

// Adds a token just before the gap.
internal fn TokenList.push(edit self, take scan: Scan<Token, State>) {
  start = @gap_position()
  reach = max(@reach(), start + scan.looked)
  @before.push(Before { scan, start, reach })
}

// Replaces the tokens from the gap up to index `end`.
internal fn TokenList.replace(edit self, end: Size, take scans: List<Scan<Token, State>>) {
  require @gap() <= end <= @count()

  @after.truncate(@count() - end)
  for scan in take scans { @push(scan) }
}

fn TokenList.move_gap_back(edit self) {
  remaining = @remaining(@gap())
  Before { scan, .. } = @before.pop() else panic("there's a token before the gap")
  @after.push(After { remaining: remaining + scan.size, scan })
}

fn TokenList.move_gap_forward(edit self) {
  After { scan, .. } = @after.pop() else panic("there's a token after the gap")
  @push(scan)
}

fn TokenList.gap_position(self) -> Size {
  last = @before.last() else return 0
  last.start + last.scan.size
}

// Returns the furthest position that any token before the gap looked to.
fn TokenList.reach(self) -> Size { @before.last()?.reach else 0 }
