// With sectors of 32 bytes, a tree gains a level past 32, 256 and 2,048 bytes.
type Offset = Int where 0 <= it <= 2500
type Length = Int where 0 <= it <= 300
type Edit = write(Offset, Length) | resize(Offset)

fn contents(blocks: Blocks, tree: Tree) -> List<u8> {
  var out = List.filled(tree.size, u8(0xff))
  blocks.read(tree, 0, edit out)
  out
}

// Makes the same edits to a tree and to a plain list.
fn apply(edit blocks: Blocks, draft: Owner, edit tree: Tree, edit model: List<u8>, edits: [Edit]) {
  for number, change in edits {
    match change {
      :write(at, length) => {
        data = List.filled_by(length, i => u8(1 + (number * 31 + i) % 255))
        tree = blocks.write(draft, tree, at, data)
        if length > 0 { model.grow_to(at + length, 0) }
        for i, byte in data { model[at + i] = byte }
      }
      :resize(size) => {
        tree = blocks.resize(draft, tree, size)
        model.truncate(size)
        model.grow_to(size, 0)
      }
    }

    expect contents(blocks, tree) == model
  }
}

test "a draft's edits match a list's, and leave its parent's alone" (
  first: List<Edit>,
  second: List<Edit>,
  commits: Bool,
) {
  var blocks = Blocks.new(32), tree = Tree {}, model = List<u8>()
  outer = blocks.add_owner()
  inner = blocks.add_owner()
  apply(edit blocks, outer, edit tree, edit model, first)

  var inner_tree = tree, inner_model = copy model
  apply(edit blocks, inner, edit inner_tree, edit inner_model, second)
  expect contents(blocks, tree) == model
  expect blocks.are_equal(tree, inner_tree) == (model == inner_model)
  if commits {
    blocks.hand_up(inner, outer)
    (tree, model) = (inner_tree, inner_model)
  } else {
    blocks.cancel(inner)
  }

  expect contents(blocks, tree) == model
  _ = blocks.resize(outer, tree, 0)
  expect blocks.ledger.count_owned(outer) == 0 and blocks.ledger.count_owned(inner) == 0
}

test "a revert frees a stream's sectors and keeps the original's, whatever the draft did" (
  first: List<Edit>,
  second: List<Edit>,
  others: List<Edit>,
) {
  var blocks = Blocks.new(32), original = Tree {}, model = List<u8>()
  var other = Tree {}, other_model = List<u8>()
  outer = blocks.add_owner()
  inner = blocks.add_owner()
  apply(edit blocks, outer, edit original, edit model, first)
  apply(edit blocks, outer, edit other, edit other_model, first)
  apply(edit blocks, inner, edit other, edit other_model, others)
  before = (blocks.ledger.count_owned(inner), copy blocks.replaced[inner])

  var tree = copy original, edited = copy model
  apply(edit blocks, inner, edit tree, edit edited, second)
  blocks.revert(inner, tree, original)
  expect (blocks.ledger.count_owned(inner), copy blocks.replaced[inner]) == before
  expect contents(blocks, original) == model and contents(blocks, other) == other_model
}

test "a restore leaves nothing of its streams for hand_up to free, whatever the draft did" (
  first: List<Edit>,
  second: List<Edit>,
) {
  var blocks = Blocks.new(32), originals = List<Tree>(), model = List<u8>()
  outer = blocks.add_owner()
  inner = blocks.add_owner()
  for _ in 0..3 {
    var tree = Tree {}
    model.clear()
    apply(edit blocks, outer, edit tree, edit model, first)
    originals.push(tree)
  }

  sectors_each = blocks.ledger.count_owned(outer) / 3
  for original in originals {
    var tree = copy original, edited = copy model
    apply(edit blocks, inner, edit tree, edit edited, second)
    _ = blocks.resize(inner, tree, 0)
  }

  blocks.restore(inner, originals[1..])
  blocks.hand_up(inner, outer)
  expect blocks.ledger.count_owned(outer) == 2 * sectors_each
  for original in originals[1..] {
    expect contents(blocks, original) == model
    _ = blocks.resize(outer, original, 0)
  }

  expect blocks.ledger.count_owned(outer) == 0
}

test "a cut on or beside any boundary leaves zeros behind it" {
  size = each(32, 64, 256, 512, 2048) + each(-1, 0, 1)
  var blocks = Blocks.new(32), tree = Tree {}, model = List<u8>()
  draft = blocks.add_owner()
  fill = List.filled_by(8, i => Edit.write(i * 300, 300))
  apply(edit blocks, draft, edit tree, edit model, fill + [:resize(size), :resize(2500)])
}

test "streams are equal unless a byte differs, whether their zeros are written or are gaps" {
  var blocks = Blocks.new(32)
  draft = blocks.add_owner()
  size = each(1, 32, 33, 256, 300, 2049)
  gap = blocks.resize(draft, Tree {}, size)
  var written = blocks.write(draft, Tree {}, 0, List.filled(size, u8(0)))
  expect blocks.are_equal(gap, written) and blocks.are_equal(written, gap)
  expect not blocks.are_equal(gap, blocks.resize(draft, Tree {}, size + 1))
  for at in 0..size {
    written = blocks.write(draft, written, at, [1])
    expect not blocks.are_equal(gap, written) and not blocks.are_equal(written, gap)
    for byte in [u8(1), 2] {
      sparse = blocks.write(draft, gap, at, [byte])
      expect blocks.are_equal(sparse, written) == (byte == 1)
    }

    written = blocks.write(draft, written, at, [0])
  }
}

test "changing a byte copies one sector for each level of the tree" {
  var blocks = Blocks.new(32)
  draft = blocks.add_owner()
  tree = blocks.write(draft, Tree {}, 0, List.filled(2048, u8(7)))
  blocks.hand_up(draft, saved)
  expect blocks.ledger.count_owned(saved) == 1 + 64 + 8 + 1
  _ = blocks.write(draft, blocks.write(draft, tree, 1000, "a"), 1001, "b")
  expect blocks.ledger.count_owned(draft) == 3
}

test "the largest stream works with every sector size" {
  var blocks = Blocks.new(1 << each(5..=16)), last = [u8(9); 2]
  draft = blocks.add_owner()
  var tree = blocks.write(draft, Tree {}, 0, "a")
  tree = blocks.write(draft, tree, (1 << 56) - 1, "z")
  blocks.read(tree, (1 << 56) - 2, edit last)
  expect last == [0, 'z']
  tree = blocks.resize(draft, blocks.resize(draft, tree, (1 << 56) - 1), 2)
  expect contents(blocks, tree) == ['a', 0] and blocks.ledger.count_owned(draft) == 1
}
