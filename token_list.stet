// A text's tokens in order, each with the scan that produced it.
//
// They're kept in two stacks, on either side of a gap that follows the edits. Those after the gap
// are placed from the end of the text, so an edit at the gap shifts them all without visiting any.

import ./cursor { Scan }

// `reach` is the furthest position that this token or any earlier one looked to. A token can look
// past any number of later ones, so its own lookahead wouldn't say where a search can stop.
type Before<Token: Owned, State: Owned> { scan: Scan<Token, State>, start: Size, reach: Size }

// `remaining` is the number of bytes from the token's start to the end of the text.
type After<Token: Owned, State: Owned> { scan: Scan<Token, State>, remaining: Size }

internal type TokenList<Token: Owned, State: Owned> {
  initial_state: State,
  before: List<Before<Token, State>> = [],
  after: List<After<Token, State>> = [],  // The text's last token comes first.
}
  claim every token in @before { 0 < token.scan.size <= token.scan.looked }
  claim every token in @after { 0 < token.scan.size <= token.scan.looked }
  claim every index, token in @before { token.start == end_of(@before, index) }
  claim every index, token in @after {
    token.remaining == token.scan.size + size_of_last(@after, index)
  }

  claim every index, token in @before {
    every earlier in 0..=index {
      @before[earlier].start + @before[earlier].scan.looked <= token.reach
    }
  }

internal fn TokenList.new(take initial_state: State) -> TokenList<Token, State> {
  claim result.count() == 0 and identical(result.state_at(0), old initial_state)

  TokenList { initial_state }
}

internal fn TokenList.count(self) -> Size { @before.size + @after.size }

// Returns the index of the first token after the gap.
internal fn TokenList.gap(self) -> Size { @before.size }

internal fn TokenList.scan(self, index: Size) -> read Scan<Token, State> {
  require index < @count()
  claim identical(result, @scan_at(index))

  if index < @gap() { @before[index].scan } else { @after[@count() - 1 - index].scan }
}

// Returns where a token starts. For the index after the last token, that's the end of the text.
internal fn TokenList.start(self, index: Size) -> Size {
  require index <= @count()
  claim result == @start_at(index)

  if index < @gap() { return @before[index].start }
  @gap_position() + @remaining(@gap()) - @remaining(index)
}

// Returns the number of bytes from the start of a token after the gap to the end of the text. Only
// this module calls it, but with it private, a keystroke took 8% longer as Wasm.
internal fn TokenList.remaining(self, index: Size) -> Size {
  require @gap() <= index <= @count()
  claim result == @remaining_at(index)

  if index == @count() { 0 } else { @after[@count() - 1 - index].remaining }
}

// Returns the size of a token that's after the gap.
internal fn TokenList.size_after_gap(self, index: Size) -> Size {
  claim @gap() <= index < @count() and result == @scan_at(index).size

  @after[@count() - 1 - index].scan.size
}

// Returns the state that a token was scanned in. It takes the same indexes as `start`.
internal fn TokenList.state(self, index: Size) -> read State {
  require index <= @count()
  claim identical(result, @state_at(index))

  if index == 0 { @initial_state } else { @scan(index - 1).next_state }
}

// Returns the index of the token that holds the byte at a position.
internal fn TokenList.index_at(self, position: Size) -> Size {
  require position < @start(@count())
  claim result < @count() and @start_at(result) <= position < @start_at(result + 1)

  var low = 0, high = @count()
  while high - low > 1 {
    middle = low + (high - low) / 2
    if @start(middle) <= position { low = middle } else { high = middle }
  }

  low
}

// Moves the gap to just before the earliest token that looked at this position or beyond it. If no
// token did, it goes after the last one.
internal fn TokenList.seek_first_affected(edit self, position: Size) {
  claim @is_same_as(old self)
  claim every index in 0..@gap() { @looked_to(index) <= position }
  claim @gap() == @count() or @looked_to(@gap()) > position
  claim @gap() == (old self).first_affected(position)

  while @reach() > position { @move_gap_back() }

  while @after.last() is some(next) and @gap_position() + next.scan.looked <= position {
    @move_gap_forward()
  }
}

// Returns the earliest token from index `from` on that looked at this position or beyond it, or
// else the count.
internal fn TokenList.next_affected(self, from: Size, position: Size) -> Size {
  require from <= @count()
  claim from <= result <= @count()
  claim every index in from..result { @looked_to(index) <= position }
  claim result == @count() or @looked_to(result) > position

  var start = @start(from)
  for index in from..@count() {
    invariant start == @start_at(index)

    scan = @scan(index)
    if start + scan.looked > position { return index }
    start += scan.size
  }

  @count()
}

// Moves the gap forwards, to just before the token with this index.
internal fn TokenList.advance_gap(edit self, index: Size) {
  require @gap() <= index <= @count()
  claim @is_same_as(old self) and @gap() == index

  while @gap() < index { @move_gap_forward() }
}

// Adds a token just before the gap.
internal fn TokenList.push(edit self, take scan: Scan<Token, State>) {
  proved require 0 < scan.size <= scan.looked

  start = @gap_position()
  reach = max(@reach(), start + scan.looked)
  @before.push(Before { scan, start, reach })
}

// Replaces the tokens from the gap up to index `end`.
internal fn TokenList.replace(edit self, end: Size, take scans: List<Scan<Token, State>>) {
  spec was = old self
  spec fresh = old scans
  spec gap = was.gap()

  require @gap() <= end <= @count()
  proved require every scan in scans { 0 < scan.size <= scan.looked }
  claim @gap() == gap + fresh.size and @count() - @gap() == was.count() - end
  claim identical(@state_at(0), was.state_at(0))
  claim every index in 0..gap {
    identical(@scan_at(index), was.scan_at(index)) and @start_at(index) == was.start_at(index)
  }

  claim every index in gap..@gap() { identical(@scan_at(index), fresh[index - gap]) }
  claim every index in gap..=@gap() {
    @start_at(index) == was.start_at(gap) + total_size(fresh, index - gap)
  }

  claim every index in @gap()..@count() {
    identical(@scan_at(index), was.scan_at(index - @gap() + end))
  }

  claim every index in @gap()..=@count() {
    @remaining_at(index) == was.remaining_at(index - @gap() + end)
  }

  @after.truncate(@count() - end)
  for done, scan in take scans {
    invariant @before.size == gap + done and identical(@before[..gap], was.before)

    @push(scan)
  }
}

fn TokenList.move_gap_back(edit self) {
  claim @is_same_as(old self) and @gap() == (old self).gap() - 1

  remaining = @remaining(@gap())
  Before { scan, .. } = @before.pop() else panic("there's a token before the gap")
  @after.push(After { remaining: remaining + scan.size, scan })
}

fn TokenList.move_gap_forward(edit self) {
  claim @is_same_as(old self) and @gap() == (old self).gap() + 1

  After { scan, .. } = @after.pop() else panic("there's a token after the gap")
  @push(scan)
}

fn TokenList.gap_position(self) -> Size {
  last = @before.last() else return 0
  last.start + last.scan.size
}

// Returns the furthest position that any token before the gap looked to.
fn TokenList.reach(self) -> Size { @before.last()?.reach else 0 }

// The claims here and on Document are written in these terms, which don't depend on the gap.

internal spec fn TokenList.scan_at(self, index: Int) -> Scan<Token, State> {
  require 0 <= index < @count()

  if index < @gap() { @before[index].scan } else { @after[@count() - 1 - index].scan }
}

internal spec fn TokenList.start_at(self, index: Int) -> Int {
  require 0 <= index <= @count()

  if index <= @gap() {
    end_of(@before, index)
  } else {
    @text_size() - size_of_last(@after, @count() - index)
  }
}

internal spec fn TokenList.state_at(self, index: Int) -> State {
  require 0 <= index <= @count()

  if index == 0 { @initial_state } else { @scan_at(index - 1).next_state }
}

internal spec fn TokenList.text_size(self) -> Int {
  end_of(@before, @before.size) + size_of_last(@after, @after.size)
}

internal spec fn TokenList.remaining_at(self, index: Int) -> Int {
  require 0 <= index <= @count()

  @text_size() - @start_at(index)
}

internal spec fn TokenList.looked_to(self, index: Int) -> Int {
  require 0 <= index < @count()

  @start_at(index) + @scan_at(index).looked
}

// The index of the earliest token that looked at this position or beyond it, or else the count.
internal spec fn TokenList.first_affected(self, position: Int) -> Int {
  claim 0 <= result <= @count()
  claim every index in 0..result { @looked_to(index) <= position }
  claim result == @count() or @looked_to(result) > position

  for index in 0..@count() {
    if @looked_to(index) > position { return index }
  }

  @count()
}

internal spec fn TokenList.is_same_as(self, other: TokenList<Token, State>) -> Bool {
  @count() == other.count()
    and @text_size() == other.text_size()
    and identical(@initial_state, other.initial_state)
    and (every index in 0..@count() { identical(@scan_at(index), other.scan_at(index)) })
    and every index in 0..=@count() { @start_at(index) == other.start_at(index) }
}

// The number of bytes in the first `count` scans.
internal spec fn total_size<Token: Owned, State: Owned>(
  scans: [Scan<Token, State>],
  count: Int,
) -> Int {
  require 0 <= count <= scans.size

  scans[..count].sum(scan => scan.size)
}

// Where the first `count` tokens end.
spec fn end_of<Token: Owned, State: Owned>(before: [Before<Token, State>], count: Int) -> Int {
  require 0 <= count <= before.size

  if count == 0 { 0 } else { before[count - 1].start + before[count - 1].scan.size }
}

// The number of bytes in the text's last `count` tokens.
spec fn size_of_last<Token: Owned, State: Owned>(after: [After<Token, State>], count: Int) -> Int {
  require 0 <= count <= after.size

  if count == 0 { 0 } else { after[count - 1].remaining }
}

// Tokens' starts only rise, so each lies within the text.
internal proof fn starts_rise<Token: Owned, State: Owned>(tokens: TokenList<Token, State>) {
  claim every index in 0..=tokens.count() {
    every earlier in 0..index { tokens.start_at(earlier) < tokens.start_at(index) }
  }
}
