// How every script here opens a document, limits a job, compares it with a full scan and fails.
import relex { Document, Edit, Revision, Scanner }

// Something to time and check. Whatever goes wrong ends the script, with a panic that names it.
pub data Job { name: Text, limit: Duration? = none }

pub fn Job.check(self, is_right: Bool, problem: Str) {
  if not is_right { panic("{@name}: {problem}") }
}

// Does the work `rounds` times, and returns the average time, which has to be within the limit.
pub fn Job.time<E: Shown>(self, rounds: Int, work: fn(Int) fails E) -> ignorable Duration {
  start = Clock.monotonic()
  for round in 0..rounds {
    work(round) catch e { panic("{@name}: {e}") }
  }

  average = (Clock.monotonic() - start) / rounds
  Console.print("{@name}: {average}")
  if @limit is some(limit) {
    @check(average <= limit, "it took {average}, and the limit is {limit}")
  }

  average
}

pub fn open<Token: Owned + Copy + Equal, State: Owned + Copy + Equal>(
  text: Str,
  state: State,
  scanner: Scanner<Token, State>,
) -> Document<Token, State> {
  Document.new(text, state, scanner) catch e { panic("a full scan: {e}") }
}

// Also returns how long the full scan took, which is what the limits are measured in.
pub fn open_timed<Token: Owned + Copy + Equal, State: Owned + Copy + Equal>(
  text: Str,
  state: State,
  scanner: Scanner<Token, State>,
) -> (Document<Token, State>, Duration) {
  var document = open("", state, scanner)
  job = Job { name: "a full scan of {text.size} bytes" }
  full_scan = job.time(1, _ => document = open(text, state, scanner))
  (document, full_scan)
}

// `state` is the one that the document was opened in.
pub fn Job.compare_with_full_scan<Token: Owned + Copy + Equal, State: Owned + Copy + Equal>(
  self,
  document: Document<Token, State>,
  state: State,
  scanner: Scanner<Token, State>,
) {
  fresh = open(document.text(), state, scanner)
  @check(document.spans() == fresh.spans(), "the tokens differ from a full scan's")
}

// Times making edits in one call and applying their changes, and checks the tokens that both give.
pub fn Job.replace_many<Token: Owned + Copy + Equal, State: Owned + Copy + Equal>(
  self,
  edit document: Document<Token, State>,
  edits: [Edit],
  state: State,
  scanner: Scanner<Token, State>,
) -> ignorable Revision<Token> {
  var spans = document.spans(), revision = Revision<Token> { changes: [], undo: [] }
  @time(1, _ => {
    revision = document.replace_many(edits, scanner)
    revision.apply(edit spans)
  })

  @check(spans == document.spans(), "the changes didn't give the new tokens")
  @compare_with_full_scan(document, state, scanner)
  revision
}
