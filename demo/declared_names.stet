// A scanner for a text that declares its own names. An @ declares those on the rest of its line.
import relex { Cursor }

pub type Kind = declaration | declared | word | other
pub type Names = Set<Text>

pub fn no_names() -> Frozen<Names> { Frozen.of(Set()) }

fn declare(names: Names, line: Str) -> Frozen<Names> {
  var all = copy names
  for name in line.words() { all.add(name) }
  Frozen.of(all)
}

pub fn scan(names: Frozen<Names>, edit cursor: Cursor) -> (Kind, Frozen<Names>) {
  if cursor.eat("@") {
    cursor.eat_while(char => char != '\n')
    return (:declaration, declare(names, cursor.consumed()[1..]))
  }

  if cursor.eat_while(char => char is 'a'..='z' | '0'..='9') {
    return (if names.has(cursor.consumed()) { :declared } else { :word }, names)
  }

  cursor.next()
  (:other, names)
}
