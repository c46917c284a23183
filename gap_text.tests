type Step = replace(u8, u8, Text) | move_gap(u8)

// Picks a position between characters, from `low` on.
fn boundary(text: Str, low: Size, pick: u8) -> Size {
  text.first_bytes(low + Int(pick) % (text.size - low + 1)).size
}

test "a GapText agrees with a plain Text" (initial: Text, steps: [Step], pick: u8) {
  var text = GapText.new(initial), model = copy initial
  for step in steps {
    match step {
      :replace(start_pick, size_pick, inserted) => {
        start = boundary(model, 0, start_pick)
        end = boundary(model, start, size_pick)
        expect text.slice(start, end) == model[start..end]
        text.replace(start, end, inserted)
        model = model[..start] + inserted + model[end..]
      }
      :move_gap(position_pick) => {
        position = boundary(model, 0, position_pick)
        text.move_gap(position)
        expect text.after_gap() == model[position..]
        later = boundary(model, position, pick)
        expect text.rest(later) == model[later..]
      }
    }

    expect text.size() == model.size
    split = boundary(model, 0, pick)
    expect text.slice(0, split) + text.slice(split, model.size) == model
  }
}

test "boundaries are the same wherever the gap is" {
  plain = "aé🙂b"
  var text = GapText.new("ab")
  text.replace(1, 1, "xxxxé🙂")
  text.replace(1, 5, "")
  text.move_gap(each(0, 1, 3, 7, 8))
  for position in -1..plain.size + 2 {
    expect text.is_boundary(position) == plain.is_boundary(position)
  }
}

test "line starts are the same wherever the gap is" {
  var text = GapText.new("a\n")
  text.replace(1, 1, "\n\né\r")
  text.move_gap(each(0, 1, 2, 3, 5, 6, 7))
  for position in 0..=text.size() {
    expect text.starts_line(position) == (position is 0 | 2 | 3 | 7)
  }
}

test "typing and deleting reuses the gap" {
  var text = GapText.new("abcd")
  for _ in 0..1000 {
    text.replace(2, 2, "x")
    text.replace(2, 3, "")
  }

  expect text.buffer.size == 6
}
