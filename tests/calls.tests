// The cursor's calls as data, and a plain model of what each one answers and looks at.
import relex { Cursor }

pub type Call =
  | is_at_end
  | is_at_line_start
  | peek(Size)
  | next
  | is_at(Text)
  | eat(Text)
  | eat_until(Char)
  | eat_up_to(Size)
  | consumed
  | mark_end

// é and è differ only in their second byte, so a failed match can stop looking inside a character.
pub const sample_calls: List<Call> = [
  :is_at_end,
  :is_at_end,
  :is_at_line_start,
  :is_at_line_start,
  :peek(0),
  :peek(1),
  :peek(3),
  :next,
  :next,
  :next,
  :is_at(""),
  :is_at("a"),
  :is_at("ab"),
  :is_at("è"),
  :is_at("b🙂a"),
  :eat(""),
  :eat("a"),
  :eat("b"),
  :eat("ba"),
  :eat("é"),
  :eat("aè"),
  :eat_until('a'),
  :eat_until('b'),
  :eat_until('🙂'),
  :eat_up_to(0),
  :eat_up_to(2),
  :consumed,
  :mark_end,
  :mark_end,
]

// Makes a call on a real cursor, and returns its answer as text. A $ stands for none.
pub fn make_call(edit cursor: Cursor, call: Call) -> Text {
  match call {
    :is_at_end => "{cursor.is_at_end()}"
    :is_at_line_start => "{cursor.is_at_line_start()}"
    :peek(ahead) => "{cursor.peek(ahead) else '$'}"
    :next => "{cursor.next() else '$'}"
    :is_at(expected) => "{cursor.is_at(expected)}"
    :eat(expected) => "{cursor.eat(expected)}"
    :eat_until(stop) => "{cursor.eat_while(char => char != stop)}"

    // The proofs only cover a test that looks at nothing but its character. This one counts.
    :eat_up_to(limit) => {
      var offered = 0
      ate = cursor.eat_while(_ => {
        offered += 1
        offered <= limit
      })

      "{ate} {offered}"
    }
    :consumed => cursor.consumed()
    :mark_end => {
      cursor.mark_end()
      ""
    }
  }
}

// `unread` ends with a $, which stands for the end of the text. It's seen, and never consumed.
pub type PlainCursor {
  before: Text,
  unread: Text,
  consumed: Text = "",
  marked: Size? = none,
  pub readonly looked: Size = 0,
  pub readonly has_looked_back: Bool = false,
}

pub fn PlainCursor.new(before: Str, text: Str) -> PlainCursor {
  PlainCursor { before, unread: text + "$" }
}

pub fn starts_line_after(text: Str) -> Bool { text.is_empty() or text.ends_with("\n") }

pub fn PlainCursor.token_size(self) -> Size { @marked else @consumed.size }

pub fn PlainCursor.make_call(edit self, call: Call) -> Text {
  match call {
    :is_at_end => {
      @look(1)
      "{@unread == "$"}"
    }
    :is_at_line_start => {
      if @consumed.is_empty() { @has_looked_back = true }
      "{starts_line_after(@before + @consumed)}"
    }
    :peek(ahead) => "{@peek(ahead)}"
    :next => {
      char = @peek(0)
      if char != '$' { @consume("{char}") }
      "{char}"
    }
    :is_at(expected) => "{@is_at(expected)}"
    :eat(expected) => {
      is_there = @is_at(expected)
      if is_there { @consume(expected) }
      "{is_there}"
    }
    :eat_until(stop) => {
      size = @consumed.size
      while @peek(0) != stop and @peek(0) != '$' { @consume("{@peek(0)}") }
      "{@consumed.size > size}"
    }
    :eat_up_to(limit) => {
      text = @unread.trim_suffix("$")
      eaten: Text = text.first_chars(limit)
      offered = min(limit + 1, text.char_count())
      @consume(eaten)
      _ = @peek(0)
      "{not eaten.is_empty()} {offered}"
    }
    :consumed => @consumed
    :mark_end => {
      @marked = @consumed.size
      ""
    }
  }
}

fn PlainCursor.peek(edit self, ahead: Size) -> Char {
  chars = @unread.first_chars(ahead + 1).char_list()
  @look(chars.sum(char => char.utf8_size()))
  chars[chars.size - 1]
}

fn PlainCursor.is_at(edit self, expected: Str) -> Bool {
  agreeing = @unread.bytes.common_prefix(expected.bytes).size
  @look(min(agreeing + 1, expected.size))
  agreeing == expected.size
}

fn PlainCursor.look(edit self, size: Size) { @looked = max(@looked, @consumed.size + size) }

fn PlainCursor.consume(edit self, text: Str) {
  @consumed.add(text)
  @unread = @unread.trim_prefix(text)
}
