// Closes up the saved sectors for export, in a copy. They keep their order, but not their numbers.
part of blocks

// Saved sectors that have been copied end to end. Each tree in them has to be relinked, just once.
pub type Packer {
  pub readonly blocks: Blocks,  // Its ledger is empty, as nothing is ever allocated here.
  numbers: List<Sector>,        // The number that each sector had.
}

pub fn Packer.new(source: Blocks) -> Packer {
  claim holds_the_saved(result, source)

  numbers = source.ledger.sorted_sectors(saved)
  var bytes = List<u8>()
  bytes.reserve_exact(numbers.size * source.sector_size)
  for sector in numbers { bytes.extend(source.sector(sector)) }

  blocks = Blocks { sector_size: source.sector_size, ledger: Ledger.new(), bytes, replaced: [] }
  Packer { blocks, numbers }
}

// Changes a tree's links to its sectors' new numbers, and returns the tree with its new root.
pub fn Packer.relink(edit self, tree: Tree) -> Tree {
  claim @size() == (old self).size()

  Tree { ..tree, root: @relink_under(tree.root, @blocks.height(tree.size)) }
}

// allow(deep-input): each round goes down a level, and the tallest tree has 18.
fn Packer.relink_under(edit self, sector: Sector, height: Size) -> Sector {
  decreases height
  claim @size() == (old self).size()

  if sector == hole { return hole }

  // A sector moves down by at most as many places as the last one does.
  lowest = max(sector - (@numbers[@numbers.size - 1] - (@numbers.size - 1)), 0)
  candidates = @numbers[lowest..].first_items(sector - lowest)
  moved = u32(lowest + candidates.partition_point(number => number < sector))
  if @numbers.get(moved) != sector { panic("a saved tree has only saved sectors") }
  if height == 0 { return moved }
  for slot in 0..@blocks.sector_size / link_size {
    child = @relink_under(@blocks.link(moved, slot), height - 1)
    @blocks.set_link(moved, slot, child)
  }

  moved
}

// Replaces all the bytes of a relinked stream that has no gaps.
pub fn Packer.overwrite(edit self, tree: Tree, data: [u8]) {
  require data.size == tree.size
  claim @size() == (old self).size()

  for at in 0..data.size by @blocks.sector_size {
    var part = Part { slot: 0, at, size: data.size - at }, sector = tree.root
    for height in reverse 1..@blocks.height(tree.size) + 1 {
      part = @blocks.part(height, part.at, part.size)
      sector = @blocks.link(sector, part.slot)
    }

    @blocks.overwrite(sector, 0, data[at..at + part.size])
  }
}

pub fn Packer.finish(take self, header: [u8]) -> List<u8> {
  claim result.size == @size()

  Packer { blocks: packed, .. } = take self
  var blocks = packed
  blocks.write_header(header)
  take blocks.bytes
}
