// The simulated blocks, and the streams of bytes that are kept in them.
//
// A stream is a tree. Its leaves are sectors of data, and each sector above them is an array of
// its children's numbers. The tree is just tall enough for the stream's size, and everything in it
// past that size is zero.
//
// A draft only writes to sectors that it owns. To change another, it makes its own copy, and so of
// each sector on the way down to it. Whoever has the old root still reads the old contents.
import bitset { BitSet }
import ./ledger { Ledger, Owner, Sector, saved }
import ./sector_set { SectorSet }

part blocks_loader, blocks_packer, blocks_terms, proofs/offsets, proofs/packing, proofs/trees

pub type SectorSize = Int where 32 <= it <= 65_536 and it.is_power_of_two()

pub const header_sector: Sector = 0

// In a tree, this stands for a part that's all zeros. No tree links to the header, so its number is
// free for that.
const hole: Sector = header_sector

pub const max_size = 1 << 56  // This is the largest Size.
const link_size = 4

// Where a stream's bytes are.
pub data Tree { size: Size = 0, root: Sector = hole }

pub type Blocks {
  pub readonly sector_size: SectorSize,
  pub readonly ledger: Ledger,
  bytes: List<u8>,

  // For each draft, the sectors that it has stopped using, but which a level above it still owns.
  replaced: List<SectorSet>,
}
  claim every sectors in @replaced { not sectors.has(header_sector) }

pub fn Blocks.new(sector_size: SectorSize) -> Blocks {
  var blocks = Blocks { sector_size, ledger: Ledger.new(), bytes: [], replaced: [SectorSet.new()] }
  _ = blocks.allocate(saved)  // This is the header's sector.
  blocks
}

pub fn Blocks.add_owner(edit self) -> Owner {
  @replaced.push(SectorSet.new())
  @ledger.add_owner()
}

pub fn Blocks.sector(self, sector: Sector) -> [u8] {
  @bytes[@start(sector)..@start(sector) + @sector_size]
}

pub fn Blocks.write_header(edit self, header: [u8]) {
  require header.size <= @sector_size
  claim changes_only(old self, self, header_sector)

  @bytes[..header.size].copy_from(header)
}

// Gives a draft's sectors to its parent, for a commit or an apply, and frees those of the parent's
// that they replace.
pub fn Blocks.hand_up(edit self, draft: Owner, parent: Owner) {
  require draft != parent
  claim @image() == (old self).image()

  // The only sectors that are freed are the parent's that the draft replaced, and all of those are.
  claim every sector: Sector {
    before = (old @ledger).owner(sector)
    @ledger.owner(sector)
      == if before == draft {
        some(parent)
      } else if is_freed_by_hand_up(old self, sector, draft, parent) {
        none
      } else {
        before
      }
  }

  // The rest of those that it replaced are left for the parent to hand up in turn.
  claim every sector: Sector {
    is_left = (old self).has_replaced(draft, sector)
      and not is_freed_by_hand_up(old self, sector, draft, parent)
    not @has_replaced(draft, sector)
      and @has_replaced(parent, sector) == ((old self).has_replaced(parent, sector) or is_left)
  }

  var replaced = replace(edit @replaced[draft], SectorSet.new())
  while replaced.pop() is some(sector) {
    invariant every each: Sector {
      not replaced.has(each) or (old self).has_replaced(draft, each)
    }

    invariant every each: Sector {
      is_done = (old self).has_replaced(draft, each) and not replaced.has(each)
      is_freed = is_done and (old @ledger).owner(each) == parent
      @ledger.owner(each) == (if is_freed { none } else { (old @ledger).owner(each) })
        and not @has_replaced(draft, each)
        and @has_replaced(parent, each)
          == ((old self).has_replaced(parent, each) or (is_done and not is_freed))
    }

    @drop_sector(parent, sector)
  }

  @ledger.transfer_all(draft, parent)
}

// Frees a draft's sectors, and forgets what they replaced.
pub fn Blocks.cancel(edit self, draft: Owner) {
  claim @image() == (old self).image() and spares_others(old self, self, draft)
  claim every sector: Sector {
    @ledger.owner(sector) != draft and not @has_replaced(draft, sector)
  }

  @replaced[draft] = SectorSet.new()
  @ledger.release_all(draft)
}

// Fills `out` from a stream, starting at the offset `at`.
pub fn Blocks.read(self, tree: Tree, at: Size, edit out: [u8]) {
  require at + out.size <= tree.size
  claim every i, byte in out { byte == @image().byte_at(tree, at + i) }

  if not out.is_empty() { @read_under(tree.root, @height(tree.size), at, edit out) }
}

pub fn Blocks.read_all(self, tree: Tree) -> List<u8> {
  claim result.size == tree.size and every at, byte in result { byte == @image().byte_at(tree, at) }

  var bytes = List.filled(tree.size, u8(0))
  @read(tree, 0, edit bytes)
  bytes
}

fn Blocks.read_under(self, sector: Sector, height: Size, at: Int, edit out: [u8]) {
  decreases height
  proved require 0 <= at and at + out.size <= min(span(@sector_size, height), max_size)
  claim every i, byte in out { byte == @image().byte_under(sector, height, at + i) }

  if sector == hole { return out.fill(0) }
  if height == 0 {
    from = @start(sector) + at
    return out.copy_from(@bytes[from..from + out.size])
  }

  var done = 0
  while done < out.size {
    part = @part(height, at + done, out.size - done)
    child = @link(sector, part.slot)
    @read_under(child, height - 1, part.at, edit out[done..done + part.size])
    done += part.size
  }
}

// Whether two streams hold the same bytes. It skips the sectors and the gaps that they share.
pub fn Blocks.are_equal(self, first: Tree, second: Tree) -> Bool {
  claim result == (@image().bytes_of(first) == @image().bytes_of(second))

  first.size == second.size
    and @are_equal_under(first.root, second.root, @height(first.size), first.size)
}

// Compares the first `size` bytes under two sectors.
fn Blocks.are_equal_under(self, first: Sector, second: Sector, height: Size, size: Int) -> Bool {
  decreases height
  proved require 0 <= size <= min(span(@sector_size, height), max_size)
  claim result == every at in 0..size {
    @image().byte_under(first, height, at) == @image().byte_under(second, height, at)
  }

  if first == second { return true }
  if height == 0 {
    if first == hole { return @sector(second)[..size].all(byte => byte == 0) }
    if second == hole { return @sector(first)[..size].all(byte => byte == 0) }
    return @sector(first)[..size] == @sector(second)[..size]
  }

  var done = 0
  while done < size {
    invariant done == size or offset_in_child(@sector_size, height, done) == 0
    invariant every at in 0..done {
      @image().byte_under(first, height, at) == @image().byte_under(second, height, at)
    }

    part = @part(height, done, size - done)
    (left, right) = (@child(first, part.slot), @child(second, part.slot))
    proof a_child_has_a_run(@image(), first, left, height, part.slot, done)
    proof a_child_has_a_run(@image(), second, right, height, part.slot, done)

    if not @are_equal_under(left, right, height - 1, part.size) { return false }
    done += part.size
  }

  true
}

// Returns the stream with `data` written at the offset `at`. It grows if it has to.
pub fn Blocks.write(edit self, draft: Owner, tree: Tree, at: Size, data: [u8]) -> Tree {
  require at + data.size <= max_size
  claim spares_others(old self, self, draft)
  claim result.size == if data.is_empty() { tree.size } else { max(tree.size, at + data.size) }
  claim if (old self).is_sound(tree) {
    replaces(old self, self, draft, tree, result) and every offset: Size {
      @image().byte_at(result, offset)
        == if at <= offset < at + data.size {
          data[offset - at]
        } else {
          (old self).image().byte_at(tree, offset)
        }
    }
  }

  if data.is_empty() { return tree }
  grown = @grow(draft, tree, max(tree.size, at + data.size))
  Tree { ..grown, root: @write_under(draft, grown.root, @height(grown.size), at, data) }
}

fn Blocks.write_under(
  edit self,
  draft: Owner,
  sector: Sector,
  height: Size,
  at: Int,
  data: [u8],
) -> Sector {
  spec is_sound = (old self).holds_tree(sector, height)

  proved require 0 <= at and at + data.size <= min(span(@sector_size, height), max_size)
  decreases height
  claim spares_others(old self, self, draft)
  claim if is_sound {
    writes(old self, self, draft, sector, result, height, at, data)
  }

  if height == 0 {
    own = if data.size == @sector_size { @own_unfilled(draft, sector) } else { @own(draft, sector) }
    @overwrite(own, at, data)
    return own
  }

  own = @own(draft, sector)
  proof a_copy_is_the_same_tree(old self, self, draft, sector, own, height)
  var done = 0
  while done < data.size {
    invariant if is_sound { @ledger.owner(own) == draft }
    invariant if is_sound {
      own != hole and writes(old self, self, draft, sector, own, height, at, data[..done])
    }

    spec before = self
    part = @part(height, at + done, data.size - done)
    child = @link(own, part.slot)
    written = @write_under(draft, child, height - 1, part.at, data[done..done + part.size])
    spec below = self
    @set_link(own, part.slot, written)
    proof if is_sound {
      replace_child(before, below, self, draft, own, height, part.slot, written)
    }

    done += part.size
  }

  own
}

// Returns the stream cut short, or padded with zeros. A size of 0 gives up all of its sectors.
pub fn Blocks.resize(edit self, draft: Owner, tree: Tree, size: Size) -> Tree {
  spec is_sound = (old self).is_sound(tree)

  claim spares_others(old self, self, draft) and result.size == size
  claim if is_sound {
    replaces(old self, self, draft, tree, result) and every at: Size {
      @image().byte_at(result, at)
        == if at < size { (old self).image().byte_at(tree, at) } else { 0 }
    }
  }

  if size >= tree.size { return @grow(draft, tree, size) }
  if size == 0 {
    @drop_under(draft, tree.root, @height(tree.size))
    return Tree {}
  }

  // Each level that's no longer needed has all that's kept under its first child.
  var root = tree.root
  for height in reverse @height(size) + 1..@height(tree.size) + 1 {
    invariant if is_sound {
      reworks(
        old self,
        self,
        draft,
        tree.root,
        height_for(@sector_size, tree.size),
        root,
        height - 1,
      )
        and every at in 0..size {
          @image().byte_under(root, height - 1, at) == @image().byte_at(tree, at)
        }
    }

    if root == hole { break }
    spec before = self
    first = @link(root, 0)
    @drop_children(draft, root, height, 1)
    @drop_sector(draft, root)
    proof span_grows(@sector_size, height_for(@sector_size, size), height - 1)
    prove if is_sound {
      reworks(before, self, draft, root, height, first, height - 1)
    }

    root = first
  }

  Tree { size, root: @cut_under(draft, root, @height(size), size) }
}

// Undoes all that a draft has done to a stream, so that it can go back to its parent's `original`.
pub fn Blocks.revert(edit self, draft: Owner, tree: Tree, original: Tree) {
  claim @image() == (old self).image() and spares_others(old self, self, draft)

  // Only this stream's sectors are freed, and only the original's stop being marked as replaced.
  claim every sector: Sector {
    frees_at_most(old self, self, draft, sector, (old self).uses(tree, sector))
      and (@has_replaced(draft, sector) == (old self).has_replaced(draft, sector)
        or (not @has_replaced(draft, sector) and @uses(original, sector)))
  }

  @revert_under(draft, @top(tree), @top(original))
}

// Lets a draft use its parent's streams again, once it has given up all of their sectors.
pub fn Blocks.restore(edit self, draft: Owner, originals: [Tree]) {
  claim @image() == (old self).image() and identical(@ledger, old @ledger)

  // A later `hand_up` will free none of their sectors, and all the others that it would have.
  claim every sector: Sector {
    is_restored = any tree in originals { @uses(tree, sector) }
    unmarks(old self, self, draft, sector, is_restored)
  }

  for tree in originals { @restore_under(draft, tree.root, @height(tree.size)) }
}

// If these stayed marked as replaced, `hand_up` would free them while they're in use.
// allow(deep-input): each round goes down a level, and the tallest tree has 18.
fn Blocks.restore_under(edit self, draft: Owner, sector: Sector, height: Size) {
  decreases height
  claim @image() == (old self).image() and identical(@ledger, old @ledger)
  claim every each: Sector {
    unmarks(old self, self, draft, each, @image().reaches(sector, height, each))
  }

  if sector == hole { return }
  @replaced[draft].remove(sector)
  if height == 0 { return }
  for slot in 0..@sector_size / link_size {
    invariant every each: Sector {
      is_below = any earlier in 0..slot {
        @image().reaches(@image().link(sector, earlier), height - 1, each)
      }

      unmarks(old self, self, draft, each, each == sector or is_below)
    }

    @restore_under(draft, @link(sector, slot), height - 1)
  }
}

// Goes down two trees together, as far as they differ. There, the sectors under `now` are the
// draft's and are freed, and those under `was` are no longer replaced.
// allow(deep-input): each round goes down a level, and the tallest tree has 18.
fn Blocks.revert_under(edit self, draft: Owner, now: Node, was: Node) {
  decreases max(now.height, was.height)
  claim @image() == (old self).image()
  claim every each: Sector {
    frees_at_most(old self, self, draft, each, @image().reaches(now.sector, now.height, each))
      and (@has_replaced(draft, each) == (old self).has_replaced(draft, each)
        or (not @has_replaced(draft, each) and @image().reaches(was.sector, was.height, each)))
  }

  if now.sector == was.sector { return }
  height = max(now.height, was.height)
  if was.height == height { @replaced[draft].remove(was.sector) }
  if now.height == height and now.sector != hole {
    if @ledger.owner(now.sector) != draft {
      panic("a draft owns each sector that its parent lacks")
    }

    @ledger.release(now.sector)
  }

  if height == 0 { return }
  for slot in 0..@sector_size / link_size {
    (now_below, was_below) = (@below(now, height, slot), @below(was, height, slot))
    if now_below.sector != was_below.sector { @revert_under(draft, now_below, was_below) }
  }
}

// A sector of a tree, or a hole.
data Node { sector: Sector, height: Size }

fn Blocks.top(self, tree: Tree) -> Node { Node { sector: tree.root, height: @height(tree.size) } }

// Steps down from a height to one child. A tree that isn't that tall lies all under the first.
fn Blocks.below(self, node: Node, height: Size, slot: Int) -> Node {
  proved require height > 0

  if node.height < height {
    return if slot == 0 { node } else { Node { sector: hole, height: 0 } }
  }

  Node { sector: @child(node.sector, slot), height: height - 1 }
}

fn Blocks.grow(edit self, draft: Owner, tree: Tree, size: Size) -> Tree {
  spec is_sound = (old self).is_sound(tree)

  proved require size >= tree.size
  claim spares_others(old self, self, draft) and result.size == size
  claim if is_sound {
    replaces(old self, self, draft, tree, result) and every at: Size {
      @image().byte_at(result, at) == (old self).image().byte_at(tree, at)
    }
  }

  if tree.root == hole or size == tree.size { return Tree { ..tree, size } }
  var root = tree.root
  for height in @height(tree.size)..@height(size) {
    invariant spares_others(old self, self, draft)
    invariant if is_sound {
      reworks(old self, self, draft, tree.root, height_for(@sector_size, tree.size), root, height)
        and every at: Size {
          @image().byte_under(root, height, at) == (old self).image().byte_at(tree, at)
        }
    }

    spec before = self
    above = @own(draft, hole)
    spec added = self
    @set_link(above, 0, root)
    proof if is_sound { raise(before, added, self, draft, root, height, above) }
    root = above
  }

  Tree { size, root }
}

// Zeroes all but the first `keep` bytes under a sector.
fn Blocks.cut_under(edit self, draft: Owner, sector: Sector, height: Size, keep: Int) -> Sector {
  spec is_sound = (old self).holds_tree(sector, height)

  proved require 0 < keep <= max_size
  decreases height
  claim spares_others(old self, self, draft)
  claim if is_sound {
    reworks(old self, self, draft, sector, height, result, height) and every at: Size {
      @image().byte_under(result, height, at)
        == if at < keep { (old self).image().byte_under(sector, height, at) } else { 0 }
    }
  }

  if sector == hole or u64(keep).bit_width() > @span_bits(height) { return sector }
  own = @own(draft, sector)
  proof a_copy_is_the_same_tree(old self, self, draft, sector, own, height)
  if height == 0 {
    @clear_from(own, keep)
    return own
  }

  last = @part(height, keep - 1, 1)
  spec whole = self
  @drop_children(draft, own, height, last.slot + 1)
  spec dropped = self
  @clear_from(own, (last.slot + 1) * link_size)
  proof if is_sound {
    prune(whole, dropped, self, draft, own, height, last.slot + 1)
  }

  spec pruned = self
  prove if is_sound { @holds_tree(@image().link(own, last.slot), height - 1) }
  cut = @cut_under(draft, @link(own, last.slot), height - 1, last.at + 1)
  spec below = self
  @set_link(own, last.slot, cut)
  proof if is_sound {
    replace_child(pruned, below, self, draft, own, height, last.slot, cut)
  }

  own
}

// allow(deep-input): each round goes down a level, and the tallest tree has 18.
fn Blocks.drop_under(edit self, draft: Owner, sector: Sector, height: Size) {
  claim terminates
  claim spares_others(old self, self, draft) and @image() == (old self).image()
  claim if @image().is_tree(sector, height) {
    every each: Sector {
      drops(old self, self, draft, each, @image().reaches(sector, height, each))
    }
  }

  if sector == hole { return }
  if height > 0 { @drop_children(draft, sector, height, 0) }
  @drop_sector(draft, sector)
}

// allow(deep-input): each round goes down a level, and the tallest tree has 18.
fn Blocks.drop_children(edit self, draft: Owner, sector: Sector, height: Size, first_slot: Int) {
  proved require height > 0 and 0 <= first_slot <= fanout(@sector_size)
  claim spares_others(old self, self, draft) and @image() == (old self).image()
  claim if sector != hole and @image().is_tree(sector, height) {
    drops_children(old self, self, draft, sector, height, first_slot, fanout(@sector_size))
  }

  for slot in first_slot..@sector_size / link_size {
    // The children share no sectors, so none is dropped twice.
    invariant if sector != hole and @image().is_tree(sector, height) {
      drops_children(old self, self, draft, sector, height, first_slot, slot)
    }

    @drop_under(draft, @link(sector, slot), height - 1)
  }
}

// A level has stopped using a sector. If a level above owns it, it has to outlive a cancel.
fn Blocks.drop_sector(edit self, level: Owner, sector: Sector) {
  proved require sector != hole

  if @ledger.owner(sector) == level {
    @ledger.release(sector)
  } else {
    @replaced[level].add(sector)
  }
}

// Returns a sector that the draft may write to, with the same contents as the one that's given.
fn Blocks.own(edit self, draft: Owner, sector: Sector) -> Sector {
  claim spares_others(old self, self, draft)
  claim @ledger.owner(result) == draft
  claim takes_over(old self, self, draft, sector, result)
    and is_a_copy((old self).image(), sector, @image(), result)

  own = @own_unfilled(draft, sector)
  if sector == hole { @clear_from(own, 0) } else if own != sector { @copy_sector(sector, own) }

  own
}

// The same, for a caller that will overwrite all of it.
fn Blocks.own_unfilled(edit self, draft: Owner, sector: Sector) -> Sector {
  claim spares_others(old self, self, draft)
  claim @ledger.owner(result) == draft
  claim takes_over(old self, self, draft, sector, result)
  claim every each: Sector { same_bytes((old self).image(), @image(), each) }

  if sector != hole {
    if @ledger.owner(sector) == draft { return sector }
    @replaced[draft].add(sector)
  }

  @allocate(draft)
}

fn Blocks.allocate(edit self, owner: Owner) -> Sector {
  claim spares_others(old self, self, owner)
  claim (old @ledger).owner(result) is none and @ledger.owner(result) == owner
  claim every each: Sector {
    same_bytes((old self).image(), @image(), each)
      and (each == result or @ledger.owner(each) == (old @ledger).owner(each))
  }

  claim @ledger.sector_count() == max((old @ledger).sector_count(), result + 1)
    and result <= (old @ledger).sector_count()

  sector = @ledger.allocate(owner)
  @bytes.grow_to(@start(sector) + @sector_size, 0)
  sector
}

// The piece of a range of bytes that lies under one child. `at` is its offset within that child.
data Part { slot: Int, at: Int, size: Int }

// Returns the first piece of a range under a sector at this height.
fn Blocks.part(self, height: Size, at: Int, size: Int) -> Part {
  claim if at >= 0 and height > 0 { is_first_part(@sector_size, height, at, size, result) }

  bits = @span_bits(height - 1)
  proof if at >= 0 { offsets_in_one_child(@sector_size, height, at) }
  within_child = at & ((1 << bits) - 1)
  Part { slot: at >> bits, at: within_child, size: min(size, (1 << bits) - within_child) }
}

// A sector at this height has 2 to the power of this many bytes under it. A leaf's height is 0.
fn Blocks.span_bits(self, height: Size) -> Int {
  claim result >= 5 and 1 << result == span(@sector_size, height) by {
    span_is_a_shift(@sector_size, sector_bits(@sector_size), height)
  }

  sector_bits(@sector_size) + height * (sector_bits(@sector_size) - 2)
}

fn Blocks.height(self, size: Size) -> Size { tree_height(@sector_size, size) }

fn tree_height(sector_size: SectorSize, size: Size) -> Size {
  claim result == height_for(sector_size, size) by {
    height_from_bits(sector_size, sector_bits(sector_size), size, result)
  }

  if size <= sector_size { return 0 }
  bits = sector_bits(sector_size)
  (Int(u64(size - 1).bit_width()) - bits).ceil_div(bits - 2)
}

fn sector_bits(sector_size: SectorSize) -> Int {
  claim 5 <= result <= 16 and 1 << result == sector_size

  u64(sector_size).trailing_zeros()
}

fn Blocks.start(self, sector: Sector) -> Int { Int(sector) * @sector_size }

fn Blocks.link(self, sector: Sector, slot: Int) -> Sector {
  claim if 0 <= slot < fanout(@sector_size) { result == @image().link(sector, slot) }

  @bytes.load_le32(@start(sector) + slot * link_size)
}

// The same, for a sector that may be a hole.
fn Blocks.child(self, sector: Sector, slot: Int) -> Sector {
  if sector == hole { hole } else { @link(sector, slot) }
}

fn Blocks.set_link(edit self, sector: Sector, slot: Int, child: Sector) {
  claim sets_link(old self, self, sector, slot, child)

  @overwrite(sector, slot * link_size, child.le_bytes())
}

fn Blocks.overwrite(edit self, sector: Sector, at: Int, data: [u8]) {
  require 0 <= at, at + data.size <= @sector_size
  claim changes_only(old self, self, sector)
  claim every i in 0..@sector_size {
    @image().byte(sector, i)
      == if at <= i < at + data.size { data[i - at] } else { (old self).image().byte(sector, i) }
  }

  to = @start(sector) + at
  @bytes[to..to + data.size].copy_from(data)
}

fn Blocks.copy_sector(edit self, from: Sector, to: Sector) {
  claim changes_only(old self, self, to)
  claim every at in 0..@sector_size { @image().byte(to, at) == (old self).image().byte(from, at) }

  @bytes.copy_items(@start(from), @start(to), @sector_size)
}

fn Blocks.clear_from(edit self, sector: Sector, at: Int) {
  require 0 <= at
  claim clears_from(old self, self, sector, at)

  @bytes[@start(sector) + at..@start(sector) + @sector_size].fill(0)
}
