// A scanner for a text that declares its own names. An @ declares those on the rest of its line.
import relex { Cursor }
import sha256 { sha256 }

pub type Kind = declaration | declared | word | other

// Each set is over twice as large as the next, so there are few of them. The digest stands for all
// the declarations so far.
pub type Names { sets: List<Frozen<Set<Text>>> = [], digest: [u8; 32] = [0; 32] }

Names is Equal {
  fn equals(self, other: Self) -> Bool { @digest == other.digest }
}

pub fn no_names() -> Frozen<Names> { Frozen.of(Names {}) }

fn Names.has(self, word: Str) -> Bool { @sets.any(set => set.has(word)) }

// It shares the larger sets, since copying every name for each declaration would take minutes.
fn declare(names: Names, line: Str) -> Frozen<Names> {
  var sets = copy names.sets, added = Set<Text>()
  for name in line.words() { added.add(name) }
  while sets.last() is some(last) and last.size <= 2 * added.size {
    added.add_all(last)
    sets.pop()
  }

  sets.push(Frozen.of(added))
  Frozen.of(Names { sets, digest: sha256(concat([names.digest, line])) })
}

pub fn scan(names: Frozen<Names>, edit cursor: Cursor) -> (Kind, Frozen<Names>) {
  if cursor.eat("@") {
    cursor.eat_while(char => char != '\n')
    return (:declaration, declare(names, cursor.consumed()[1..]))
  }

  if cursor.eat_while(char => char is 'a'..='z' | '0'..='9') {
    return (if names.has(cursor.consumed()) { :declared } else { :word }, names)
  }

  cursor.next()
  (:other, names)
}
