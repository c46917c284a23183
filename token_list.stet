// A text's tokens in order, each with the scan that produced it.

import ./cursor { Scan }

type Placed<Token: Owned, State: Owned> { scan: Scan<Token, State>, start: Size }

internal type TokenList<Token: Owned, State: Owned> {
  initial_state: State,
  before: List<Placed<Token, State>> = [],
}

internal fn TokenList.new(take initial_state: State) -> TokenList<Token, State> {
  TokenList { initial_state }
}

internal fn TokenList.count(self) -> Size { @before.size }

internal fn TokenList.scan(self, index: Size) -> read Scan<Token, State> {
  require index < @count()

  @before[index].scan
}

// Returns where a token starts. For the index after the last token, that's the end of the text.
internal fn TokenList.start(self, index: Size) -> Size {
  require index <= @count()

  if index < @before.size { return @before[index].start }
  last = @before.last() else return 0
  last.start + last.scan.size
}

// Returns the state that a token was scanned in. It takes the same indexes as `start`.
internal fn TokenList.state(self, index: Size) -> read State {
  require index <= @count()

  if index == 0 { @initial_state } else { @scan(index - 1).next_state }
}

// Returns the index of the token that holds the byte at a position.
internal fn TokenList.index_at(self, position: Size) -> Size {
  require position < @start(@count())

  var low = 0, high = @count()
  while high - low > 1 {
    middle = low + (high - low) / 2
    if @start(middle) <= position { low = middle } else { high = middle }
  }

  low
}

internal fn TokenList.push(edit self, take scan: Scan<Token, State>) {
  start = @start(@before.size)
  @before.push(Placed { scan, start })
}
