type Step = open | set(u8?) | commit | apply(u8) | cancel

fn Layers.is_set_by(self, depth: Size) -> Bool { @layers.any(layer => layer.depth == depth) }

test "each level sees what it would in a copy of its own" (steps: List<Step>) {
  var layers = Layers<u8>.new(), copies: List<u8?> = [none]
  for step in steps {
    depth = copies.size - 1
    match step {
      :open => copies.push(copies[depth])
      :set(value) => {
        _ = layers.set(depth, value)
        copies[depth] = value
      }
      :commit => if depth > 0 {
        if layers.is_set_by(depth) { _ = layers.hand_up(depth) }
        copies.remove(depth - 1)
      }
      :apply(pick) => if depth > 0 {
        applied = 1 + Int(pick) % depth
        if layers.is_set_by(applied) { _ = layers.hand_up(applied) }
        copies[applied - 1] = copies[applied]
      }
      :cancel => if depth > 0 {
        _ = layers.discard(depth)
        copies.pop()
      }
    }

    for level, value in copies { expect layers.get(level) == value }
    expect layers.is_empty() == copies.all(value => value is none)
  }
}

test "a removal that's handed up leaves no layer, even if a deeper level repeated it" {
  var layers = Layers<u8>.new()
  for depth, value in [some(u8(7)), none, none] { _ = layers.set(depth, value) }
  expect layers.hand_up(1) == (0, 7) and layers.is_empty()
}
