// Closes up the saved sectors for export, in a copy. They keep their order, but not their numbers.
part of blocks

// Saved sectors that have been copied end to end. Each tree in them has to be relinked, just once.
pub type Packer {
  pub readonly sector_size: SectorSize,
  bytes: List<u8>,
  numbers: List<Sector>,  // The number that each sector had.
}

pub fn Packer.new(source: Blocks) -> Packer {
  claim holds_the_saved(result, source)

  numbers = source.ledger.sorted_sectors(saved)
  var bytes = List<u8>()
  bytes.reserve_exact(numbers.size * source.sector_size)
  for sector in numbers { bytes.extend(source.sector(sector)) }
  Packer { sector_size: source.sector_size, bytes, numbers }
}

pub fn Packer.header(self) -> [u8] { @sector(header_sector) }

// Changes a tree's links to its sectors' new numbers, and returns the tree with its new root.
pub fn Packer.relink(edit self, tree: Tree) -> Tree {
  claim @size() == (old self).size()

  Tree { ..tree, root: @relink_under(tree.root, tree_height(@sector_size, tree.size)) }
}

// allow(deep-input): each round goes down a level, and the tallest tree has 18.
fn Packer.relink_under(edit self, sector: Sector, height: Size) -> Sector {
  decreases height
  claim @size() == (old self).size()

  if sector == hole { return hole }
  moved = @new_number(sector)
  if height == 0 { return moved }
  for slot in 0..@sector_size / link_size {
    at = @start(moved) + slot * link_size
    child = @relink_under(@bytes.load_le32(at), height - 1)
    @bytes.store_le32(at, child)
  }

  moved
}

fn Packer.new_number(self, sector: Sector) -> Sector {
  // A sector moves down by at most as many places as the last one does.
  lowest = max(sector - (@numbers[@numbers.size - 1] - (@numbers.size - 1)), 0)
  candidates = @numbers[lowest..].first_items(sector - lowest)
  moved = u32(lowest + candidates.partition_point(number => number < sector))
  if @numbers.get(moved) != sector { panic("a saved tree has only saved sectors") }
  moved
}

// Returns the bytes of a relinked stream that has no gaps.
pub fn Packer.read_all(self, tree: Tree) -> List<u8> {
  var data = List<u8>()
  data.reserve_exact(tree.size)
  for leaf in @leaves(tree) {
    data.extend(@sector(leaf).first_items(tree.size - data.size))
  }

  data
}

// Replaces all the bytes of such a stream.
pub fn Packer.overwrite(edit self, tree: Tree, data: [u8]) {
  require data.size == tree.size
  claim @size() == (old self).size()

  for position, leaf in @leaves(tree) {
    piece = data[position * @sector_size..].first_items(@sector_size)
    @bytes[@start(leaf)..@start(leaf) + piece.size].copy_from(piece)
  }
}

// Returns the sectors that hold such a stream's bytes, in order.
fn Packer.leaves(self, tree: Tree) -> List<Sector> {
  if tree.root == hole { return [] }
  var row: List<Sector> = [tree.root]
  for _ in 0..tree_height(@sector_size, tree.size) {
    for sector in row.take() {
      for slot in 0..@sector_size / link_size {
        child = @bytes.load_le32(@start(sector) + slot * link_size)
        if child == hole { break }
        row.push(child)
      }
    }
  }

  row
}

pub fn Packer.finish(take self, header: [u8]) -> List<u8> {
  claim result.size == @size()

  Packer { bytes: packed, .. } = take self
  var bytes = packed
  bytes[..header.size].copy_from(header)
  bytes
}

fn Packer.sector(self, sector: Sector) -> [u8] {
  @bytes[@start(sector)..@start(sector) + @sector_size]
}

fn Packer.start(self, sector: Sector) -> Int { Int(sector) * @sector_size }
