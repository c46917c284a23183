import system { FakeStdout }

test "only the edited speech is checked again" {
  var stdout = FakeStdout.new()
  code = with Console = edit stdout { main() }
  expect code == 0
  expect stdout.out.utf8_lossy().lines() == [
    "The whole script:",
    "  scene_heading at 0: fine",
    "  speech at 14: nothing is said",
    "  action at 19: fine",
    "After giving Ada a line:",
    "  speech at 14: fine",
  ]
}

fn passages(text: Str) -> List<Passage> {
  Document<Token, Bool>.new(text, false, scan).spans().map(span => span.token.passage)
}

test "a scene heading is found after two blank lines" {
  expect passages("The kettle boils.\n\n\nEXT. YARD\n") == [:action, :scene_heading]
}

test "the passages are the same however the blank lines are written" {
  newline = each("\n", "\r\n")
  blank_line = each("", " \t") + newline
  gap = newline + blank_line.repeat(each(1..=4))
  body = ["INT. KITCHEN", "ADA{newline}Tea?", "It boils.{newline}ADA waits.", "  BOB"].join(gap)
  text = blank_line.repeat(each(0..=2)) + body + gap.repeat(each(0, 1))
  expect passages(text) == [:scene_heading, :speech, :action, :speech]
}
