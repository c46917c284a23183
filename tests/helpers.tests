// Short ways to write edits and spans, and a document that shows which tokens were rescanned.
import relex { Change, Cursor, Document, Edit, Revision, Span }

pub fn at(start: Int, end: Int, text: Str = "") -> Edit { Edit { start, end, text } }

// `==` ignores `is_rescanned`, so the package can't see it.
pub type Token<Kind: Owned + Copy + Equal> { pub readonly kind: Kind, is_rescanned: Bool = false }

pub Token<Kind: Owned + Copy + Equal> is Equal {
  fn equals(self, other: Self) -> Bool { @kind == other.kind }
}

pub fn span<Kind: Owned + Copy + Equal>(kind: Kind, start: Size, end: Size) -> Span<Token<Kind>> {
  Span { token: Token { kind }, start, end }
}

// A document and its scanner. Each token that's scanned after `new` is marked as rescanned.
pub type Watched<Kind: Owned + Copy + Equal, State: Owned + Copy + Equal> {
  pub readonly document: Document<Token<Kind>, State>,
  scanner: fn(State, edit Cursor) -> (Kind, State),
}

pub fn Watched.new(
  text: Str,
  state: State,
  take scanner: fn(State, edit Cursor) -> (Kind, State),
) -> Watched<Kind, State> {
  document = Document<Token<Kind>, State>.new(text, state, (from, edit cursor) => {
    marked(scanner(from, edit cursor), false)
  })

  Watched { document, scanner }
}

pub fn Watched.replace(
  edit self,
  start: Int,
  end: Int,
  text: Str,
) -> ignorable Change<Token<Kind>> {
  @document.replace(
    start,
    end,
    text,
    (state, edit cursor) => marked(@scanner(state, edit cursor), true),
  )
}

pub fn Watched.replace_many(edit self, edits: [Edit]) -> ignorable Revision<Token<Kind>> {
  @document.replace_many(edits, (state, edit cursor) => marked(@scanner(state, edit cursor), true))
}

pub fn Watched.text(self) -> Text { @document.text() }

pub fn Watched.spans(self) -> List<Span<Token<Kind>>> { @document.spans() }

pub fn Watched.rescanned(self) -> List<Span<Token<Kind>>> {
  @spans().filter(found => found.token.is_rescanned)
}

fn marked<Kind: Owned + Copy + Equal, State: Owned + Copy>(
  answer: (Kind, State),
  is_rescanned: Bool,
) -> (Token<Kind>, State) {
  (Token { kind: answer.0, is_rescanned }, answer.1)
}
