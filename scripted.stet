// The proof that a scanner depends only on what its cursor recorded. Users can't import this file.
//
// A claim can't look inside a scanner that hasn't been written yet, so here a scanner is data: a
// script of cursor calls, in which each answer chooses what comes next. Those calls are all that a
// real scanner can do (test/misuse.sh), so whatever it does on some texts, a script can do too.
import ./cursor {
  Cursor, Progress, Scan, char_end, char_in, compared_to, is_line_start_in, look_the_same, scan_one,
  skip_chars,
}

// The index of a later step, or else a key of the script's `outcomes`.
internal type Label = Int

// A call of the cursor, and where each of its answers leads.
internal type Step =
  | is_at_end(Map<Bool, Label>)
  | is_at_line_start(Map<Bool, Label>)
  | peek(Size, Map<Char?, Label>)
  | next(Map<Char?, Label>)
  | is_at(Text, Map<Bool, Label>)
  | eat(Text, Map<Bool, Label>)
  | eat_while(Set<Char>, Map<Bool, Label>)
  | consumed(Map<List<u8>, Label>)
  | mark_end(Label)

// `starts` says where each state begins. An outcome is a token and the next state.
internal data Script {
  starts: Map<Int, Label>,
  steps: List<Step>,
  outcomes: Map<Label, (Int, Int)>,
}

internal fn Script.scan(self, state: Int, edit cursor: Cursor) -> (Int, Int) {
  spec text = (old cursor).bytes()
  spec starts_line = (old cursor).token_starts_line()
  spec from = (old cursor).progress()
  spec end = run(self, state, text, starts_line, from, @steps.size)

  claim cursor.bytes() == text and cursor.progress() == end.progress
  claim cursor.token_starts_line() == starts_line
  claim result == @outcome(end.label)

  var label = @starts.get(state)
  for index, step in @steps {
    invariant run(self, state, text, starts_line, from, index)
      == Run { label, progress: cursor.progress() }

    if label == index { label = take_step(step, edit cursor) }
  }

  @outcome(label)
}

// A token and the next state are what the scanner returned. The token ends at the last mark, or
// else after all that was consumed. It keeps just the lookahead that its cursor recorded, since any
// more would have it rescanned for nothing.
pub fn token_is_as_recorded(
  script: Script,
  state: Int,
  text: Str,
  starts_line: Bool,
) -> Scan<Int, Int> {
  spec end = run(script, state, text.bytes, starts_line, no_progress(), script.steps.size)

  claim (result.token, result.next_state) == script.outcome(end.label)
  claim result.size == (end.progress.marked_end else end.progress.position)
  claim result.looked == end.progress.looked
  claim result.line_answer == end.progress.line_answer
  claim text.is_boundary(result.size)

  scan_one(text, starts_line, state, (from, edit cursor) => script.scan(from, edit cursor))
}

fn Script.outcome(self, label: Label?) -> (Int, Int) {
  key = label else return (0, 0)
  @outcomes.get(key) else (0, 0)
}

fn take_step(step: Step, edit cursor: Cursor) -> Label? {
  spec starts_line = (old cursor).token_starts_line()
  spec expected = after_step(step, (old cursor).bytes(), starts_line, (old cursor).progress())

  claim cursor.bytes() == (old cursor).bytes() and cursor.token_starts_line() == starts_line
  claim result == expected.label and cursor.progress() == expected.progress

  // No call of the cursor panics, whatever came before it.
  claim never panics

  match step {
    :is_at_end(labels) => labels.get(cursor.is_at_end())
    :is_at_line_start(labels) => labels.get(cursor.is_at_line_start())
    :peek(ahead, labels) => labels.get(cursor.peek(ahead))
    :next(labels) => labels.get(cursor.next())
    :is_at(text, labels) => labels.get(cursor.is_at(text))
    :eat(text, labels) => labels.get(cursor.eat(text))
    :eat_while(accepted, labels) => labels.get(cursor.eat_while(char => accepted.has(char)))
    :consumed(labels) => labels.get(cursor.consumed().bytes)
    :mark_end(label) => {
      cursor.mark_end()
      label
    }
  }
}

// How far a script has got. It has no label once it meets an answer that leads nowhere.
spec data Run { label: Int?, progress: Progress }

spec fn no_progress() -> Progress {
  Progress { position: 0, marked_end: none, looked: 0, line_answer: none }
}

// What the cursor's claims say of one step.
spec fn after_step(step: Step, text: [u8], starts_line: Bool, from: Progress) -> Run {
  at = from.position
  match step {
    :is_at_end(labels) => moved(from, labels.get(at == text.size), at, at + 1)
    :is_at_line_start(labels) => {
      answer = is_line_start_in(text, at, starts_line)
      line_answer = if at == 0 { some(answer) } else { from.line_answer }
      moved(Progress { ..from, line_answer }, labels.get(answer), at, at)
    }
    :peek(ahead, labels) => {
      target = skip_chars(text, at, ahead)
      moved(from, labels.get(char_in(text, target)), at, char_end(text, target))
    }
    :next(labels) => {
      moved(from, labels.get(char_in(text, at)), skip_chars(text, at, 1), char_end(text, at))
    }
    :is_at(expected, labels) => {
      is_there = appears_at(text, expected.bytes, at)
      moved(from, labels.get(is_there), at, compared_to(text, at, expected.bytes))
    }
    :eat(expected, labels) => {
      is_there = appears_at(text, expected.bytes, at)
      end = if is_there { at + expected.size } else { at }
      moved(from, labels.get(is_there), end, compared_to(text, at, expected.bytes))
    }
    :eat_while(accepted, labels) => {
      end = run_end(text, at, accepted)
      moved(from, labels.get(end > at), end, char_end(text, end))
    }
    :consumed(labels) => {
      moved(from, if 0 <= at <= text.size { labels.get(text[..at]) } else { none }, at, at)
    }
    :mark_end(label) => Run { label, progress: Progress { ..from, marked_end: at } }
  }
}

spec fn moved(from: Progress, label: Int?, position: Int, looked: Int) -> Run {
  Run { label, progress: Progress { ..from, position, looked: max(from.looked, looked) } }
}

// Where the first character that isn't accepted starts, or else the end of the text.
spec fn run_end(text: [u8], offset: Int, accepted: Set<Char>) -> Int {
  decreases text.size - offset
  claim result >= offset and if offset <= text.size { result <= text.size }
  claim every passed in offset..result { not is_rejected(text, passed, accepted) }
  claim result >= text.size or is_rejected(text, result, accepted)

  if offset >= text.size or is_rejected(text, offset, accepted) { return offset }
  run_end(text, offset + 1, accepted)
}

spec fn is_rejected(text: [u8], offset: Int, accepted: Set<Char>) -> Bool {
  char_in(text, offset) is some(char) and not accepted.has(char)
}

// Where a script is after its first `count` steps.
spec fn run(
  script: Script,
  state: Int,
  text: [u8],
  starts_line: Bool,
  from: Progress,
  count: Int,
) -> Run {
  require 0 <= count <= script.steps.size
  decreases count

  if count == 0 {
    return Run { label: script.starts.get(state), progress: from }
  }

  before = run(script, state, text, starts_line, from, count - 1)
  if before.label != count - 1 { return before }
  after_step(script.steps[count - 1], text, starts_line, before.progress)
}

proof fn skips_alike(text: [u8], other: [u8], offset: Int, count: Int, looked: Size) {
  require look_the_same(other, text, looked), offset >= 0
  decreases count
  claim skip_chars(text, offset, count) >= offset
  claim if skip_chars(text, offset, count) < looked {
    skip_chars(other, offset, count) == skip_chars(text, offset, count)
  }

  if count > 0 and offset < text.size {
    skips_alike(text, other, char_end(text, offset), count - 1, looked)
  }
}

// Whether a cursor has looked no further than `looked`, and has only told whether its token starts
// a line if it may.
spec fn saw_only(progress: Progress, looked: Size, may_tell: Bool) -> Bool {
  progress.looked <= looked and (may_tell or progress.line_answer is none)
}

// A call does the same on any text that agrees with this one as far as the cursor has then looked.
// Whether a line starts there only matters once the cursor has recorded that too.
proof fn steps_alike(
  step: Step,
  text: [u8],
  other: [u8],
  starts_line: Bool,
  other_starts_line: Bool,
  from: Progress,
  looked: Size,
) {
  spec end = after_step(step, text, starts_line, from)

  require look_the_same(other, text, looked), from.position >= 0

  claim end.progress.position >= 0 and end.progress.looked >= from.looked
  claim if end.progress.line_answer is none { from.line_answer is none }
  claim if saw_only(end.progress, looked, starts_line == other_starts_line) {
    after_step(step, other, other_starts_line, from) == end
  }

  if step is :peek(ahead, _) { skips_alike(text, other, from.position, ahead, looked) }
}

proof fn runs_alike(
  script: Script,
  state: Int,
  text: [u8],
  other: [u8],
  starts_line: Bool,
  other_starts_line: Bool,
  from: Progress,
  count: Int,
  looked: Size,
) {
  spec end = run(script, state, text, starts_line, from, count)

  require look_the_same(other, text, looked), from.position >= 0, 0 <= count <= script.steps.size
  decreases count

  claim end.progress.position >= 0
  claim if saw_only(end.progress, looked, starts_line == other_starts_line) {
    run(script, state, other, other_starts_line, from, count) == end
  }

  if count > 0 {
    runs_alike(script, state, text, other, starts_line, other_starts_line, from, count - 1, looked)
    steps_alike(
      script.steps[count - 1],
      text,
      other,
      starts_line,
      other_starts_line,
      run(script, state, text, starts_line, from, count - 1).progress,
      looked,
    )
  }
}

// On any text that agrees with another in all that a script saw there, the script ends up alike.
internal proof fn scans_alike(script: Script) {
  spec count = script.steps.size
  spec from = no_progress()

  claim every state: Int {
    every text: List<u8> {
      every other: List<u8> {
        every looked: Size {
          every starts_line: Bool {
            every other_starts_line: Bool {
              end = run(script, state, text, starts_line, from, count)
              if look_the_same(other, text, looked)
                  and saw_only(end.progress, looked, starts_line == other_starts_line) {
                run(script, state, other, other_starts_line, from, count) == end
              }
            }
          }
        }
      }
    }
  } by {
    runs_alike(script, state, text, other, starts_line, other_starts_line, from, count, looked)
  }
}
