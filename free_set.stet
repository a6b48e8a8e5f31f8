// A set of free sectors that hands out its lowest first. That keeps a document's contents near its
// start, and the same calls always get the same sectors.
import bitset { BitSet }

pub type FreeSet {
  words: List<u64> = [],                 // There's one bit for each sector.
  nonzero_words: BitSet = BitSet.new(),  // This lets a search pass 4,096 sectors at a step.
  first_word: Size = 0,                  // All the words before this one are zero.
}

pub fn FreeSet.new() -> FreeSet { FreeSet {} }

pub fn FreeSet.add(edit self, sector: u32) {
  word = Int(sector) / 64
  @words.grow_to(word + 1, 0)
  if @words[word] == 0 { @nonzero_words.add(word) }
  @words[word] |= u64(1) << (sector % 64)
  @first_word = min(@first_word, word)
}

pub fn FreeSet.take_lowest(edit self) -> u32? {
  if @first_word >= @words.size { return none }
  if @words[@first_word] == 0 {
    @first_word = @nonzero_words.first_from(@first_word) else @words.size
    if @first_word == @words.size { return none }
  }

  edit bits = @words[@first_word]
  sector = u32(@first_word * 64 + Int(bits.trailing_zeros()))
  bits &= bits - 1
  if bits == 0 { @nonzero_words.remove(@first_word) }
  sector
}
