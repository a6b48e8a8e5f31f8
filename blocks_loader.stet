// Checks the trees in sectors that came from outside, so that the rest of the code can trust them.
part of blocks

pub data Damaged { reason: Text }

Damaged is Shown {
  fn text(self) -> Text { "can't load the document: {@reason}" }
}

// Saved sectors that are being loaded. Each tree in them has to be adopted before it's used.
pub type Loader { pub readonly blocks: Blocks, adopted: BitSet }
  claim @blocks.is_all_saved() and @adopted.has(header_sector)

pub fn Loader.new(sector_size: SectorSize, image: [u8]) -> Loader fails Damaged {
  require not image.is_empty()

  if image.size % sector_size != 0 { fail Damaged { reason: "it ends partway through a sector" } }
  var blocks = Blocks {
    sector_size,
    ledger: Ledger.new(),
    bytes: copy image,
    replaced: [SectorSet.new()],
  }

  for count in 0..image.size / sector_size {
    invariant blocks.ledger.sector_count() == count

    _ = blocks.allocate(saved)
  }

  Loader { blocks, adopted: BitSet.of([header_sector]) }
}

// Checks that a tree is well formed, and shares no sector with another. Returns its leaves' count.
pub fn Loader.adopt(edit self, tree: Tree) -> Size fails Damaged {
  if tree.size == 0 and tree.root != hole {
    fail Damaged { reason: "an empty stream has a sector" }
  }

  @adopt_under(tree.root, @blocks.height(tree.size), tree.size)
}

// The same, for a stream that's about to be read into memory. With holes, it could be of any size.
pub fn Loader.adopt_and_read(edit self, tree: Tree) -> List<u8> fails Damaged {
  if @adopt(tree) * @blocks.sector_size < tree.size {
    fail Damaged { reason: "the directory has a gap" }
  }

  @blocks.read_all(tree)
}

// `size` is how many of the bytes under the sector belong to the stream.
fn Loader.adopt_under(edit self, sector: Sector, height: Size, size: Int) -> Size fails Damaged {
  decreases height

  if sector == hole { return 0 }
  if sector >= @blocks.ledger.sector_count() {
    fail Damaged { reason: "sector {sector} is missing" }
  }

  if not @adopted.add(sector) { fail Damaged { reason: "sector {sector} is used twice" } }
  var leaves = 1, bytes_used = size
  if height > 0 {
    (leaves, bytes_used) = (0, 0)
    var done = 0
    while done < size {
      part = @blocks.part(height, done, size - done)
      leaves += @adopt_under(@blocks.link(sector, part.slot), height - 1, part.size)
      bytes_used += link_size
      done += part.size
    }
  }

  // These bytes would become part of the stream if it grew.
  if @blocks.sector(sector)[bytes_used..].any(byte => byte != 0) {
    fail Damaged { reason: "sector {sector} has bytes past the end of its stream" }
  }

  leaves
}

// Frees every sector that wasn't adopted.
pub fn Loader.finish(take self) -> Blocks {
  claim result.is_all_saved()

  Loader { blocks: loaded, adopted } = take self
  var blocks = loaded
  for sector in 0..blocks.ledger.sector_count() {
    if not adopted.has(sector) { blocks.ledger.release(u32(sector)) }
  }

  blocks
}
