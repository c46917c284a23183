type Step = replace(u8, u8, Text) | move_gap(u8)

test "a GapText agrees with a plain list of bytes" (initial: Text, steps: [Step], pick: u8) {
  var text = GapText.new(initial), model = copy initial.bytes
  for step in steps {
    match step {
      :replace(start_pick, size_pick, inserted) => {
        start = Int(start_pick) % (model.size + 1)
        end = start + Int(size_pick) % (model.size - start + 1)
        expect text.slice(start, end) == model[start..end]
        text.replace(start, end, inserted)
        model.replace_range(start, end, copy inserted.bytes)
      }
      :move_gap(position_pick) => {
        position = Int(position_pick) % (model.size + 1)
        text.move_gap(position)
        expect text.after_gap() == model[position..]
      }
    }

    expect text.size() == model.size
    split = Int(pick) % (model.size + 1)
    expect text.slice(0, split) + text.slice(split, model.size) == model
  }
}

test "boundaries are the same wherever the gap is" {
  plain = "aé🙂b"
  var text = GapText.new("ab")
  text.replace(1, 1, "xxxxé🙂")
  text.replace(1, 5, "")
  text.move_gap(each(0..=plain.size))
  for position in -1..plain.size + 2 {
    expect text.is_boundary(position) == plain.is_boundary(position)
  }
}

test "typing and deleting reuses the gap" {
  var text = GapText.new("abcd")
  for _ in 0..1000 {
    text.replace(2, 2, "x")
    text.replace(2, 3, "")
  }

  expect text.buffer.size == 6
}
