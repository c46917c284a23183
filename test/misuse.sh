#!/bin/sh
# A scanner can't learn anything unrecorded (rule 5) only because the compiler refuses each way
# around the cursor. That rests on a few words in cursor.stet, which no test or proof would miss.
# So this writes scanners as a user would, and expects each to be refused for the right reason.
set -eu

folder=tmp/misuse
mkdir -p "$folder"
trap 'rm -rf "$folder"' EXIT
status=0

# Checks a program that passes a scanner with this line in it to `new`, or to `replace`.
check() {
  case $1 in
    new) call='_ = Document<Int, Int>.new("ab", 0,' ;;
    replace) call='document.replace(0, 0, "ab",' ;;
  esac

  cat > "$folder/main.stet" <<END
import relex { Cursor, Document }

port Oracle {
  ask() pure -> Int
}

type FixedOracle { answer: Int }

FixedOracle is Oracle {
  fn ask(self) -> Int { @answer }
}

fn plain(state: Int, edit cursor: Cursor) -> (Int, Int) {
  cursor.next()
  (0, state)
}

fn main() {
  var calls = 0, document = Document<Int, Int>.new("", 0, plain)
  with Oracle = FixedOracle { answer: 1 } {
    $call (state, edit cursor) => {
      $2
      plain(state, edit cursor)
    })
  }

  calls += 1
  document.replace(0, 0, "{calls}", plain)
}
END
  stet check "$folder/main.stet" > "$folder/report" 2>&1
}

complain() {
  echo "$1" >&2
  cat "$folder/report" >&2
  status=1
}

# Takes what the scanner tries, the line that tries it, and the compiler's code for the error.
refused() {
  for entry in new replace; do
    if check "$entry" "$2" || ! grep -q ": error: $3:" "$folder/report"; then
      complain "$entry should refuse a scanner that $1, with $3:"
    fi
  done
}

# Without this, a mistake in the program above could pass for a refusal.
for entry in new replace; do
  check "$entry" '_ = cursor.peek(calls)' || complain "$entry should accept an honest scanner:"
done

refused "reads ahead through a copy" 'var other = copy cursor; _ = other.peek(1)' unmet-trait
refused "swaps in a cursor of its own" 'cursor = Cursor { text: "a".bytes }' private-field
refused "prints the cursor" '_ = "{cursor}"' not-printable
refused "compares cursors" '_ = cursor == cursor' not-comparable
for field in text starts_line position marked_end looked line_answer milestones milestones_from; do
  refused "reads the cursor's $field" "_ = cursor.$field" private-field
done

refused "remembers its earlier calls" 'calls += 1' capture-edited
refused "prints" 'Console.print("a")' effect-not-allowed
refused "reads the clock" '_ = Clock.now()' effect-not-allowed
refused "asks a pure port" '_ = Oracle.ask()' effect-not-allowed

# A new call could give the text away too, as `bytes_left` would, and break nothing that's above.
# So these have to be the only calls, since they're the ones that scripted.stet proves harmless.
expected='consumed eat eat_while is_at is_at_end is_at_line_start mark_end next peek'
stet doc cursor.stet --quiet > "$folder/report"
found=$(sed -En '/^pub .*fn /{/Cursor/s/^[^(<]*[. ]([a-z_0-9]+)[(<].*/\1/p}' "$folder/report" \
  | LC_ALL=C sort | paste -sd ' ' -)
if [ "$found" != "$expected" ]; then
  complain "The cursor's calls are now: $found. Give each a Step in scripted.stet, and list it:"
fi

# So could a new field, which the list above wouldn't have.
stet doc relex.stet > "$folder/report"
if ! grep -qx 'pub unique type Cursor { … }' "$folder/report"; then
  complain "The cursor should have no public field:"
fi

exit $status
