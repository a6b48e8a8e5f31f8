// A lemma about packing the saved sectors.
part of blocks

// What's packed depends only on the saved sectors.
pub proof fn packers_agree(before: Blocks, after: Blocks, first: Packer, second: Packer) {
  require keeps_holdings(before, after, saved)
  require holds_the_saved(first, before), holds_the_saved(second, after)
  claim identical(first, second)

  same_members_sorted(first.numbers, second.numbers, (low, high) => low < high)
}
