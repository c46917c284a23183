// Compares a Document with a model that scans a plain text from the start after every edit.
// The scanner is made up from a seed, so that no test depends on one language's habits.
import random
import relex { Change, Cursor, Document, Edit, InvalidEdit, InvalidEditAt, Overlap, Span, Stalled }
import splitmix
import ./calls { Call, PlainCursor, make_call, sample_calls, starts_line_after }

// `edit_number` says when a token was scanned. `==` ignores it, so the package can't see it.
type Token { kind: Int, edit_number: Int }

Token is Equal {
  fn equals(self, other: Self) -> Bool { @kind == other.kind }
}

// A token is up to `size` characters, and is decided by reading up to `window` of them.
type Rule { size: Int, window: Int }

// A scanner either peeks at a window of characters, or makes any of the cursor's calls. The last
// style does too, but in state 0 it begins by asking whether it's at the start of a line.
type Style = window | any_calls | asks_first

// Few kinds and states make it likely that old and new tokens agree by chance.
type Language { seed: u64, style: Style, state_count: Int, can_stall: Bool }

fn Language.choose(self, choices: Int, facts: Str) -> Int {
  var hash = @seed
  for byte in facts.bytes { hash = splitmix.mix(hash +% u64(byte)) }
  Int(hash % u64(choices))
}

fn Language.rule(self, state: Int, first: Char) -> Rule {
  size = 1 + @choose(3, "size {state} {first}")
  lookahead = [0, 0, 0, 0, 1, 1, 2, 9][@choose(8, "lookahead {state} {first}")]
  Rule { size, window: size + lookahead }
}

// Returns a token's kind and the next state, or none to stall. `seen` has a $ for the text's end.
fn Language.decide(self, state: Int, seen: Str) -> (Int, Int)? {
  if @can_stall and @choose(40, "stall {state} {seen}") == 0 { return none }
  (@choose(2, "kind {seen}"), @choose(@state_count, "next {state} {seen}"))
}

// Makes a few calls, each chosen by the answers so far, and returns a kind and the next state.
fn Language.make_calls(self, state: Int, ask: fn(Call) -> Text) -> (Int, Int) {
  var heard = "", marked: Text? = none
  if @style is :asks_first and state == 0 { heard.add(ask(:is_at_line_start)) }
  for _ in 0..1 + @choose(5, "calls {state}") {
    call = sample_calls[@choose(sample_calls.size, "call {state} {heard}")]
    heard.add("{ask(call)},")
    if call is :mark_end { marked = ask(:consumed) }
  }

  // A token that would be empty is given a character, unless the scanner means to stall.
  is_empty = (marked else ask(:consumed)).is_empty()
  if is_empty and not (@can_stall and @choose(20, "stall {state} {heard}") == 0) {
    heard.add(ask(:next))
    _ = ask(:mark_end)
  }

  (@choose(2, "kind {heard}"), @choose(@state_count, "next {state} {heard}"))
}

fn Language.scan(self, edit_number: Int, state: Int, edit cursor: Cursor) -> (Token, Int) {
  if @style is not :window {
    (kind, next_state) = @make_calls(state, call => make_call(edit cursor, call))
    return (Token { kind, edit_number }, next_state)
  }

  rule = @rule(state, cursor.peek() else panic("a scanner isn't called at the end"))
  var seen = ""
  for ahead in 0..rule.window {
    char = cursor.peek(ahead) else '$'
    seen.push_char(char)
    if char == '$' { break }
  }

  (kind, next_state) = @decide(state, seen) else return (Token { kind: 0, edit_number }, state)
  for _ in 0..rule.size { cursor.next() }
  (Token { kind, edit_number }, next_state)
}

type ModelToken { span: Span<Token>, state: Int, looked_to: Int, has_looked_back: Bool }
type Model { text: Text, tokens: List<ModelToken>, final_state: Int }

type ModelScan { kind: Int, next_state: Int, size: Int, looked: Int, has_looked_back: Bool = false }

// Works out the token that `text` starts with, without a real cursor. It's none for a stall.
fn Language.model_scan(self, state: Int, before: Str, text: Str) -> ModelScan? {
  if @style is not :window {
    var cursor = PlainCursor.new(before, text)
    (kind, next_state) = @make_calls(state, call => cursor.make_call(call))
    if cursor.token_size() == 0 { return none }
    return ModelScan {
      kind,
      next_state,
      size: cursor.token_size(),
      looked: cursor.looked,
      has_looked_back: cursor.has_looked_back,
    }
  }

  rule = @rule(state, text.first_chars(1).char_list()[0])
  with_end = text + "$"
  seen = with_end.first_chars(rule.window)
  (kind, next_state) = try @decide(state, seen)
  ModelScan { kind, next_state, size: text.first_chars(rule.size).size, looked: seen.size }
}

fn full_scan(language: Language, text: Str) -> Model {
  var tokens = List<ModelToken>(), state = 0, start = 0
  while start < text.size {
    scan = language.model_scan(state, text[..start], text[start..])
      else fail Stalled { position: start }
    span = Span { token: Token { kind: scan.kind, edit_number: 0 }, start, end: start + scan.size }
    looked_to = start + scan.looked
    tokens.push(ModelToken { span, state, looked_to, has_looked_back: scan.has_looked_back })
    (state, start) = (scan.next_state, span.end)
  }

  Model { text, tokens, final_state: state }
}

fn Model.spans(self) -> List<Span<Token>> { @tokens.map(token => token.span) }

// Whether an old token asked about its own start, and would get another answer at its new one.
fn Model.has_stale_answer(self, token: ModelToken, after: Model, new_start: Int) -> Bool {
  token.has_looked_back
    and starts_line_after(@text[..token.span.start]) != starts_line_after(after.text[..new_start])
}

fn shift_of(step: Edit) -> Int { step.text.size - (step.end - step.start) }

fn problem_with(step: Edit, text: Str) -> InvalidEdit? {
  if step.end < step.start { return :reversed }
  if step.start < 0 or step.end > text.size { return :outside_text }
  if text.slice(step.start, step.end) is none { :splits_character } else { none }
}

// The smallest change that includes every token that the edit reached into.
fn smallest_change(
  old_spans: [Span<Token>],
  new_spans: [Span<Token>],
  step: Edit,
) -> Change<Token> {
  shift = shift_of(step)
  first = old_spans.filter(span => span.end <= step.start).common_prefix(new_spans).size
  moved = old_spans
    .filter(span => span.start >= step.end)
    .map(span => Span { ..span, start: span.start + shift, end: span.end + shift })
  kept = moved.common_suffix(new_spans).size
  inserted = copy new_spans[first..new_spans.size - kept]
  Change { first, removed: old_spans.size - first - kept, inserted, shift }
}

// The indexes of the new tokens that have to come from the scanner.
fn must_scan(before: Model, after: Model, step: Edit) -> List<Int> {
  first = before.tokens.find_where(token => token.looked_to > step.start) else before.tokens.size
  rejoined = after.tokens.find_where(
    token => before.tokens.any(
      was => was.span.start >= step.end
        and was.span.start + shift_of(step) == token.span.start
        and was.state == token.state
        and not before.has_stale_answer(was, after, token.span.start)
    )
  )
  List.filled_by((rejoined else after.tokens.size) - first, offset => first + offset)
}

fn check_edit(
  language: Language,
  edit document: Document<Token, Int>,
  edit model: Model,
  step: Edit,
  edit_number: Int,
) {
  scanner = Language.scan(language, edit_number, _, _)
  if problem_with(step, model.text) is some(problem) {
    expect document.replace(step.start, step.end, step.text, scanner) fails InvalidEdit(found)
      and found == problem
    return
  }

  text = model.text[..step.start] + step.text + model.text[step.end..]
  next = full_scan(language, text) catch stall {
    expect document.replace(step.start, step.end, step.text, scanner) fails Stalled(found)
      and found == stall
    return
  }

  change = document.replace(step.start, step.end, step.text, scanner)
  expect change == smallest_change(model.spans(), next.spans(), step)

  var mirror = model.spans()
  change.apply(edit mirror)
  expect mirror == next.spans()

  expect scanned_by(document, edit_number) == must_scan(model, next, step)
  model = next
}

// The indexes of the tokens that came from the scanner during one call.
fn scanned_by(document: Document<Token, Int>, edit_number: Int) -> List<Int> {
  var scanned = List<Int>()
  for index, span in document.spans() {
    if span.token.edit_number == edit_number { scanned.push(index) }
  }

  scanned
}

fn open(language: Language, text: Str) -> Document<Token, Int> {
  Document.new(text, 0, (state, edit cursor) => language.scan(0, state, edit cursor))
}

fn check_contents(document: Document<Token, Int>, model: Model) {
  expect document.text() == model.text and document.spans() == model.spans()
  expect document.final_state() == model.final_state
  for index, span in model.spans() {
    expect document.index_at(span.start) == index and document.index_at(span.end - 1) == index
  }
}

fn random_text(edit rng: random.Rng, max_chars: Int) -> Text {
  var text = ""
  for _ in 0..rng.below(max_chars + 1) {
    text.add(["a", "a", "b", "b", "é", "è", "🙂", "\n", "\n", "\r"][rng.below(10)])
  }

  text
}

test "any edits with any scanner agree with a full scan" (seed: u64, can_stall: Bool) {
  var rng = random.new(seed)
  language = Language { seed, style: each(Style.all), state_count: 1 + rng.below(3), can_stall }
  var document = open(language, ""), model = full_scan(language, "")
  for edit_number in 1..=60 {
    // A few of these are reversed or outside the text, and many split a character.
    start = rng.below(model.text.size + 3) - 1
    end = start + [-1, 0, 0, 0, 1, 1, 2, 4, 9][rng.below(9)]
    text = random_text(edit rng, if rng.below(8) == 0 { 16 } else { 2 })
    check_edit(language, edit document, edit model, Edit { start, end, text }, edit_number)
    check_contents(document, model)
  }
}

test "every small edit of a new document agrees with a full scan" (seed: u64) {
  var rng = random.new(seed)
  language = Language { seed, style: each(Style.all), state_count: 2, can_stall: false }
  original = full_scan(language, random_text(edit rng, 7))
  opened = open(language, original.text)
  check_contents(opened, original)
  for start in 0..=original.text.size {
    for end in start..=original.text.size {
      for text in ["", "a", "bé"] {
        var document = copy opened, model = copy original
        check_edit(language, edit document, edit model, Edit { start, end, text }, 1)
        check_contents(document, model)
      }
    }
  }
}

// The rest is the model of several edits in one call.

// The edits' indexes, sorted by inserting each after all those that don't come later.
fn in_text_order(edits: [Edit]) -> List<Size> {
  var order = List<Size>()
  for index, step in edits {
    place = order.count(other => (edits[other].start, edits[other].end) <= (step.start, step.end))
    order.insert(place, index)
  }

  order
}

// Where an old position lies, once the edits before it are made.
fn moved(position: Int, earlier: [Edit]) -> Int { position + earlier.sum(shift_of) }

fn Model.boundary(self, index: Int) -> Int { @tokens.get(index)?.span.start else @text.size }

fn Model.state(self, index: Int) -> Int { @tokens.get(index)?.state else @final_state }

fn Model.index_of(self, boundary: Int) -> Int? {
  if boundary == @text.size { return @tokens.size }
  @tokens.find_where(token => token.span.start == boundary)
}

// Where a rescan stops among the old tokens and the new, and how many edits are then behind it.
type Stop { old_index: Int = 0, new_index: Int = 0, edit_count: Int = 0 }

fn find_stop(before: Model, after: Model, edits: [Edit], from: Int, first_edit: Int) -> Stop {
  for new_index in from..after.tokens.size {
    position = after.boundary(new_index)
    var edit_count = first_edit + 1
    for index in edit_count..edits.size {
      if moved(edits[index].start, edits[..index]) <= position { edit_count = index + 1 }
    }

    old_position = position - moved(0, edits[..edit_count])
    if old_position >= edits[edit_count - 1].end
        and before.index_of(old_position) is some(old_index)
        and before.state(old_index) == after.state(new_index)
        and not before.has_stale_answer(before.tokens[old_index], after, position) {
      return Stop { old_index, new_index, edit_count }
    }
  }

  Stop { old_index: before.tokens.size, new_index: after.tokens.size, edit_count: edits.size }
}

// The changes, and the indexes of the new tokens that have to come from the scanner.
fn rescans(before: Model, after: Model, edits: [Edit]) -> (List<Change<Token>>, List<Int>) {
  var changes = List<Change<Token>>(), scanned = List<Int>(), last = Stop {}
  while edits.get(last.edit_count) is some(next) {
    rest = before.tokens[last.old_index..]
    skipped = rest.find_where(token => token.looked_to > next.start) else rest.size
    from = last.new_index + skipped
    stop = find_stop(before, after, edits, from, last.edit_count)
    for index in from..stop.new_index { scanned.push(index) }

    // Its edits count as one, in a text where the earlier ones have been made.
    shift = moved(0, edits[..last.edit_count])
    end = edits[stop.edit_count - 1].end
    text = after.text[next.start + shift..moved(end, edits[..stop.edit_count])]
    as_one = Edit { start: next.start + shift, end: end + shift, text }
    replaced = before.spans()[last.old_index + skipped..stop.old_index]
      .map(span => Span { ..span, start: span.start + shift, end: span.end + shift })
    change = smallest_change(replaced, after.spans()[from..stop.new_index], as_one)
    changes.push(Change { ..change, first: from + change.first })
    last = stop
  }

  (changes, scanned)
}

// Returns the undo list, or none if the edits were rightly refused.
fn check_edits(
  language: Language,
  edit document: Document<Token, Int>,
  edit model: Model,
  edits: [Edit],
  edit_number: Int,
) -> List<Edit>? {
  scanner = Language.scan(language, edit_number, _, _)
  for index, step in edits {
    reason = problem_with(step, model.text) else continue
    expect document.replace_many(edits, scanner) fails InvalidEditAt(found)
      and found == InvalidEditAt { index, reason }
    return none
  }

  order = in_text_order(edits)
  var text = "", copied_to = 0, undo = List<Edit>()
  for place, index in order {
    step = edits[index]
    if copied_to > step.start {
      expect document.replace_many(edits, scanner) fails Overlap(found)
        and found == Overlap { earlier: order[place - 1], later: index }
      return none
    }

    text.add(model.text[copied_to..step.start])
    replaced = model.text[step.start..step.end]
    undo.push(Edit { start: text.size, end: text.size + step.text.size, text: replaced })
    text.add(step.text)
    copied_to = step.end
  }

  text.add(model.text[copied_to..])
  next = full_scan(language, text) catch stall {
    expect document.replace_many(edits, scanner) fails Stalled(found) and found == stall
    return none
  }

  revision = document.replace_many(edits, scanner)
  (changes, scanned) = rescans(model, next, order.map(index => edits[index]))
  expect revision.changes == changes and revision.undo == undo
  expect scanned_by(document, edit_number) == scanned
  if edits is [only] {
    expect changes == [smallest_change(model.spans(), next.spans(), only)]
  }

  var one_by_one = model.spans(), at_once = model.spans()
  for change in revision.changes { change.apply(edit one_by_one) }
  revision.apply(edit at_once)
  expect one_by_one == next.spans() and at_once == next.spans()
  model = next
  undo
}

// Most lists are valid, and many of their edits touch. A few have a stray edit, which may be
// invalid or overlap others.
fn random_edits(edit rng: random.Rng, text: Str) -> List<Edit> {
  var edits = List<Edit>(), end = 0
  for _ in 0..rng.below(7) {
    start = end + text[end..].first_chars([0, 0, 1, 2, 5, 12][rng.below(6)]).size
    end = start + text[start..].first_chars([0, 0, 1, 1, 2, 6][rng.below(6)]).size
    max_chars = if rng.below(8) == 0 { 16 } else { 2 }
    edits.push(Edit { start, end, text: random_text(edit rng, max_chars) })
  }

  while rng.below(5) == 0 {
    start = rng.below(text.size + 3) - 1
    edits.push(Edit { start, end: start + [-1, 0, 0, 1, 9][rng.below(5)], text: "a" })
  }

  rng.shuffle(edit edits)
  edits
}

test "any lists of edits, and their undo lists, agree with the model" (seed: u64, can_stall: Bool) {
  var rng = random.new(seed)
  language = Language { seed, style: each(Style.all), state_count: 1 + rng.below(3), can_stall }
  var document = open(language, ""), model = full_scan(language, "")
  for round in 1..=25 {
    edits = random_edits(edit rng, model.text)
    before = copy model
    accepted = check_edits(language, edit document, edit model, edits, round)
    check_contents(document, model)
    undo = accepted else {
      expect scanned_by(document, round).is_empty()
      continue
    }

    if rng.below(3) == 0 {
      expect check_edits(language, edit document, edit model, undo, -round) is not none
      check_contents(document, before)
    }
  }
}
