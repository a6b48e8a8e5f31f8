// One value, as each level of a chain of nested drafts sees it. The saved document is at depth 0,
// and a draft is one deeper than its parent. Only the levels that changed the value have a layer.

// The value is none if the level removed it.
type Layer<T: Owned> { depth: Size, value: T? }

pub type Layers<T: Owned> { layers: List<Layer<T>> }
  // The deepest is last.
  claim every j in 0..@layers.size {
    every i in 0..j { @layers[i].depth < @layers[j].depth }
  }

  // A removal only has a layer if a level above it has the value.
  claim @layers.is_empty() or @layers[0].value is not none

pub fn Layers.new() -> Layers<T> { Layers { layers: [] } }

pub fn Layers.is_empty(self) -> Bool { @layers.is_empty() }

pub fn Layers.count(self) -> Size { @layers.size }

// Positions count from the outermost layer.
pub fn Layers.depth_at(self, position: Size) -> Size { @layers[position].depth }

// Counts the layers of the level at this depth and of those above it.
pub fn Layers.count_through(self, depth: Size) -> Size {
  // Most calls are for the deepest level, which needs no search.
  if @ends_by(depth) { return @layers.size }
  @layers.partition_point(layer => layer.depth <= depth)
}

// Returns what the level at this depth sees.
pub fn Layers.get(self, depth: Size) -> read T? {
  count = @count_through(depth)
  if count == 0 { none } else { try @layers[count - 1].value }
}

// Whether no level below this depth has a change.
fn Layers.ends_by(self, depth: Int) -> Bool {
  @layers.is_empty() or @layers[@layers.size - 1].depth <= depth
}

// Whether the deepest change is at this depth.
fn Layers.is_changed_at(self, depth: Size) -> Bool { @layers.last()?.depth == depth }

// Returns the value to change in place, if the deepest change is at this depth.
pub fn Layers.changed_at(self, depth: Size) -> edit T? {
  if @is_changed_at(depth) { try @layers[@layers.size - 1].value } else { none }
}

// Changes what a level sees, and returns the value that it had set before, if there was one. A
// value that's both made and removed at one level leaves no layer behind.
pub fn Layers.set(edit self, depth: Size, take value: T?) -> T? {
  require @ends_by(depth)
  claim @ends_by(depth)
  claim every level: Size {
    identical(@get(level), if level < depth { (old self).get(level) } else { old value })
  }

  claim every level: Size {
    level == depth or @has_layer(level) == (old self).has_layer(level)
  }

  previous = @discard(depth)
  if value is not none or not @layers.is_empty() { @layers.push(Layer { depth, value }) }
  previous
}

// Undoes a level's change, if it made one, and returns the value that it had set.
pub fn Layers.discard(edit self, depth: Size) -> T? {
  require @ends_by(depth)
  claim @ends_by(depth - 1)
  claim every level: Size {
    if depth > 0 {
      identical(@get(level), (old self).get(min(level, depth - 1)))
    }
  }

  claim every level: Size {
    @has_layer(level) == (level != depth and (old self).has_layer(level))
  }

  if @is_changed_at(depth) { @layers.remove(@layers.size - 1).value } else { none }
}

// Makes a level's change its parent's. If that overwrites a value that the parent had set, it
// returns the position of that layer, and the value. Deeper levels keep any changes that they have.
pub fn Layers.hand_up(edit self, depth: Size) -> (Size, T)? {
  require depth > 0
  claim every level: Size {
    identical(@get(level), (old self).get(if level == depth - 1 { depth } else { level }))
  }

  claim every level: Size {
    level >= depth - 1 or @has_layer(level) == (old self).has_layer(level)
  }

  claim every level: Size {
    if level >= depth and @has_layer(level) { level > depth and (old self).has_layer(level) }
  }

  position = @count_through(depth) - 1
  if @layers[position].depth != depth { panic("only a level that made a change hands it up") }
  overwrites = position > 0 and @layers[position - 1].depth == depth - 1
  @layers[position].depth = depth - 1
  previous = if overwrites { @layers.remove(position - 1).value } else { none }
  @layers.remove_range(0, @layers.find_where(layer => layer.value is not none) else @layers.size)
  value = try take previous
  (position - 1, value)
}

pub spec fn Layers.has_layer(self, depth: Int) -> Bool {
  any layer in @layers { layer.depth == depth }
}
