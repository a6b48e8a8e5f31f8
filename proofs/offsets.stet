// Lemmas that tie the code's shifts to plain products and quotients.
part of blocks

proof fn span_is_a_shift(sector_size: SectorSize, bits: Int, height: Int) {
  require 5 <= bits <= 16, 1 << bits == sector_size, height >= 0
  decreases height
  claim 1 << (bits + height * (bits - 2)) == span(sector_size, height)

  if height > 0 {
    span_is_a_shift(sector_size, bits, height - 1)
    shift_of_sum(bits + (height - 1) * (bits - 2), bits - 2)
  }
}

proof fn span_grows(sector_size: SectorSize, low: Int, high: Int) {
  require 0 <= low <= high
  decreases high
  claim span(sector_size, low) <= span(sector_size, high)

  if low < high { span_grows(sector_size, low, high - 1) }
}

proof fn height_from_bits(sector_size: SectorSize, bits: Int, size: Size, height: Size) {
  require 5 <= bits <= 16, 1 << bits == sector_size
  require height
    == if size <= sector_size {
      0
    } else {
      (Int(u64(size - 1).bit_width()) - bits).ceil_div(bits - 2)
    }

  claim height == height_for(sector_size, size)

  if size > sector_size {
    span_is_a_shift(sector_size, bits, height)
    span_is_a_shift(sector_size, bits, height - 1)
    if height_for(sector_size, size) < height {
      span_grows(sector_size, height_for(sector_size, size), height - 1)
    }
  }
}

proof fn offsets_in_one_child(sector_size: SectorSize, height: Int, at: Int) {
  require at >= 0
  claim child_starts_at(
    sector_size,
    height,
    slot_at(sector_size, height, at),
    at - offset_in_child(sector_size, height, at),
  )
}

// The bytes under a child are those under its parent, from where the child starts.
proof fn a_child_has_a_run(
  image: Image,
  sector: Sector,
  child: Sector,
  height: Size,
  slot: Int,
  start: Size,
) {
  require height > 0, child_starts_at(image.sector_size, height, slot, start)
  require child == if sector == hole { hole } else { image.link(sector, slot) }
  claim every at in 0..min(span(image.sector_size, height - 1), max_size - start) {
    image.byte_under(child, height - 1, at) == image.byte_under(sector, height, start + at)
  }
}
