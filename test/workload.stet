// The text and the scanner that the scripts time.
import relex { Cursor, Document, Edit, Revision }

pub type Kind = word | number | comment | symbol
pub type Code = Document<Kind, Bool>

pub const line = "let total = price * 12 + shipping(weight)\n"

pub fn scan(is_in_comment: Bool, edit cursor: Cursor) -> (Kind, Bool) {
  if is_in_comment or cursor.eat("/*") {
    while not cursor.eat("*/") {
      if cursor.next() is none | some('\n') { return (:comment, true) }
    }

    return (:comment, false)
  }

  if cursor.eat_while(char => char is 'a'..='z') { return (:word, false) }
  if cursor.eat_while(char => char.is_digit()) { return (:number, false) }
  cursor.next()
  (:symbol, false)
}

// Runs a job, and returns the time that it took on average.
pub fn timed(job: Str, repeats: Int, run: fn(Int)) -> Duration {
  start = Clock.monotonic()
  for round in 0..repeats { run(round) }
  average = (Clock.monotonic() - start) / repeats
  Console.print("{job}: {average}")
  average
}

pub fn open(text: Str) -> Code {
  Document.new(text, false, scan) catch e { panic("{e}") }
}

pub fn insert(edit document: Code, position: Int, text: Str) {
  document.replace(position, position, text, scan) catch e { panic("{e}") }
}

pub fn replace_many(edit document: Code, edits: [Edit]) -> Revision<Kind> {
  document.replace_many(edits, scan) catch e { panic("{e}") }
}

// Runs a job once, and panics if it takes longer than the limit.
pub fn within_limit<T: Owned>(job: Str, limit: Duration, run: fn() -> T) -> T {
  start = Clock.monotonic()
  result = run()
  taken = Clock.monotonic() - start
  Console.print("{job}: {taken}")
  if taken > limit { panic("{job} took {taken}, and the limit is {limit}") }
  result
}
