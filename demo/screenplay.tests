import relex { Change }
import system { FakeStdout }

test "only the edited speech is checked again" {
  var stdout = FakeStdout.new()
  code = with Console = edit stdout { main() }
  expect code == 0
  expect stdout.out.utf8_lossy().lines() == [
    "The whole script:",
    "  scene_heading at 0: fine",
    "  speech at 14: nothing is said",
    "  action at 19: fine",
    "After giving Ada a line:",
    "  speech at 14: fine",
  ]
}

fn open(text: Str) -> Document<Token, FileState> { Document.new(text, FileState {}, scan_file) }

fn passages(text: Str) -> List<Passage> { open(text).spans().map(span => span.token.passage) }

test "a scene heading is found after two blank lines" {
  expect passages("The kettle boils.\n\n\nEXT. YARD\n") == [:action, :scene_heading]
}

test "the passages are the same however the blank lines are written" {
  newline = each("\n", "\r\n")
  blank_line = each("", " \t") + newline
  gap = newline + blank_line.repeat(each(1..=4))
  body = ["INT. KITCHEN", "ADA{newline}Tea?", "It boils.{newline}ADA waits.", "  BOB"].join(gap)
  text = blank_line.repeat(each(0..=2)) + body + gap.repeat(each(0, 1))
  expect passages(text) == [:scene_heading, :speech, :action, :speech]
}

// Returns what the checker prints for a whole script.
fn report(text: Str) -> List<Text> {
  document = open(text)
  var stdout = FakeStdout.new()
  with Console = edit stdout { check_passages(document, document.spans()) }
  stdout.out.utf8_lossy().lines().map(line => copy line.trim())
}

test "sentences that aren't in capitals are action, in any alphabet" {
  expect report("INT. KITCHEN\n\nADA\n\nЧайник кипит.\n\n水开了。\n\nThe kettle boils.\n") == [
    "scene_heading at 0: fine",
    "speech at 14: nothing is said",
    "action at 19: fine",
    "action at 45: fine",
    "action at 59: fine",
  ]
}

test "a name in capitals starts a speech in any alphabet, and a number doesn't" {
  expect report("INT. KITCHEN\n\nАДА\nЧай?\n\nJOSÉ\n\n1984.\n") == [
    "scene_heading at 0: fine",
    "speech at 14: fine",
    "speech at 30: nothing is said",
    "action at 37: fine",
  ]
}

type Letter = capital | small | neither

// Each line of samples is of one kind, from several alphabets. ª and Ⅷ have a case in some of
// Unicode's tables, but aren't capital or small letters.
table samples(letter: Letter) -> Str {
  :capital => "AZÉẞЖΩԱ𐐀"
  :small   => "azéßжωա𐐨"
  :neither => "7 .(水あשع\u{301}🙂ªⅧ"
}

test "a speech's first line has a capital letter and no small one" (picks: [(Letter, u8)]) {
  var first_line = "-"
  for (letter, pick) in picks {
    chars = samples(letter).char_list()
    first_line.push_char(chars[Int(pick) % chars.size])
  }

  letters = picks.map(((letter, _)) => letter)
  is_speech = letters.has(:capital) and not letters.has(:small)
  second_line = each("", "\nTea?", "\nTEA?")
  expect passages(first_line + second_line) == [if is_speech { :speech } else { :action }]
}

test "the first scene heading is found after a byte order mark" {
  expect report("\u{feff}INT. KITCHEN\n\nADA\n\nThe kettle boils.\n")
    == ["scene_heading at 0: fine", "speech at 17: nothing is said", "action at 22: fine"]
}

type Piece = Size where it < 8

const pieces: List<Text> = ["INT. A", "EXT. B", "ADA", "Tea?", "\n", "\n\n", "\r\n", " "]

test "typing a byte order mark at the start only lengthens the first passage" (picks: [Piece]) {
  text = picks.map(pick => pieces[pick]).join("") + "."
  var document = open(text)
  expected = document.spans().map(span => (span.token, Int(span.end)))
  document.replace(0, 0, "\u{feff}", scan_file)
  expect document.spans().map(span => (span.token, span.end - 3)) == expected
}

test "U+FEFF is only a byte order mark at the very start" {
  before = each("\u{feff}", " ", "A title\n\n", "EXT. YARD\n\n")
  expect passages(before + "\u{feff}INT. KITCHEN\n").last() == Passage.speech
}

test "a file that has only a byte order mark has no problem" {
  expect report("\u{feff}") == ["action at 0: fine"]
}

fn span(passage: Passage, is_in_scene: Bool, start: Size, end: Size) -> Span<Token> {
  Span { token: Token { passage, is_in_scene }, start, end }
}

test "deleting the only scene heading has the passages after it checked again" {
  var document = open("INT. A\n\nADA\nTea?\n\nIt boils.\n")
  inserted = [span(:speech, false, 0, 10), span(:action, false, 10, 20)]
  expect document.replace(0, 8, "", scan_file)
    == Change { first: 0, removed: 3, inserted, shift: -8 }
  expect report(document.text()) == [
    "speech at 0: it comes before any scene heading",
    "action at 10: it comes before any scene heading",
  ]
}

test "deleting a byte order mark only changes the first passage" {
  var document = open("\u{feff}\n\nINT. A\n\nADA\nTea?\n")
  expect document.spans() == [span(:scene_heading, true, 0, 13), span(:speech, true, 13, 22)]
  expect document.replace(0, 3, "", scan_file)
    == Change { first: 0, removed: 1, inserted: [span(:scene_heading, true, 0, 10)], shift: -3 }
}
