import system { FakeStdout }

test "each edit repaints only the tokens that changed" {
  var stdout = FakeStdout.new()
  code = with Console = edit stdout { main() }
  expect code == 0
  expect stdout.out.utf8_lossy().lines() == [
    "1 of the tokens from 8 became keyword[let]",
    "10 of the tokens from 6 became comment[/*1⏎] comment[let y = 2⏎]",
    "2 of the tokens from 6 became comment[/*1*/] plain[⏎] keyword[let] plain[ ] name[y] plain[ ] "
      + "plain[=] plain[ ] number[2] plain[⏎]",
    "refused: the edit reaches outside the text",
  ]
}
