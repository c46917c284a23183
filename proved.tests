// The laws say nothing of a call that fails or panics, so these show that theirs can succeed.
import ./scripted { Step }

const keyword = 100
const word = 101
const last = 102
const other = 103

fn branches(if_true: Int, if_false: Int) -> Map<Bool, Int> {
  Map.of_pairs([(true, if_true), (false, if_false)])
}

// It makes every kind of call, and stalls at "?".
fn sample_script() -> Script {
  steps: List<Step> = [
    :is_at("?", branches(other, 1)),
    :eat_while(Set.of(['a', 'b', 'é']), branches(2, 3)),
    :consumed(Map.of_pairs([(copy "ab".bytes, keyword)])),
    :eat("$", branches(4, 5)),
    :is_at_end(branches(last, other)),
    :next(Map.of_pairs([('.', 6)])),
    :mark_end(7),
    :peek(1, Map.of_pairs([('b', 8)])),
    :is_at_line_start(branches(other, word)),
  ]
  Script {
    starts: Map.of_pairs([(0, 0)]),
    steps,
    outcomes: Map.of([keyword, word, last, other], label => (label, (label, 0))),
  }
}

test "a script is a working scanner" {
  script = sample_script()
  document = Document<Int, Int>.new("ab$.ab$", 0, (state, edit cursor) => {
    script.scan(state, edit cursor)
  })

  expect document.spans().map(span => (span.token, span.end))
    == [(keyword, 2), (other, 3), (word, 4), (keyword, 6), (last, 7)]
}

test "a script's tokens match a full scan after accepted and refused edits" {
  edits = [
    Edit { start: 7, end: 7, text: "é" },
    Edit { start: 8, end: 8, text: "a" },
    Edit { start: 1, end: 1, text: "?" },
    Edit { start: 5, end: 6, text: "" },
  ]
  one_by_one = edits.map(step => Call.replace(step))
  expect scripted_edits_match_full_scan("ab$.ab$", 0, one_by_one, sample_script())

  // These are invalid, overlapping, stalled and accepted.
  pairs = [(0, 1), (3, 3), (2, 3), (0, 3)].map(((a, b)) => Call.replace_many([edits[a], edits[b]]))
  expect scripted_edits_match_full_scan("ab$.ab$", 0, pairs + one_by_one, sample_script())
}

test "a script's edits can be undone" {
  edits = [Edit { start: 7, end: 7, text: "é" }, Edit { start: 0, end: 1, text: "" }]
  expect scripted_undo_restores("ab$.ab$", 0, [], edits, sample_script())
}
