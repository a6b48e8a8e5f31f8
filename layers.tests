type Step = open | set(u8?) | commit | cancel

test "each level sees what it would in a copy of its own" (steps: List<Step>) {
  var layers = Layers<u8>.new(), copies: List<u8?> = [none]
  for step in steps {
    depth = copies.size - 1
    match step {
      :open => copies.push(copies[depth])
      :set(value) => {
        _ = layers.set(depth, value)
        copies[depth] = value
      }
      :commit => if depth > 0 {
        if layers.is_changed_at(depth) { _ = layers.fold(depth) }
        copies.remove(depth - 1)
      }
      :cancel => if depth > 0 {
        _ = layers.discard(depth)
        copies.pop()
      }
    }

    for level, value in copies { expect layers.get(level) == value }
    expect layers.is_empty() == copies.all(value => value is none)
  }
}
