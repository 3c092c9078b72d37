// What follows from the records being in order.

part of entries

pub proof fn each_is_readable(packed: Font, count: Int, index: Int) {
  require are_in_order(packed, count), 0 <= index < count
  claim entry(packed, index).is_readable

  if index < count - 1 { each_is_readable(packed, count - 1, index) }
}

pub proof fn codes_rise(packed: Font, count: Int, earlier: Int, later: Int) {
  require are_in_order(packed, count), 0 <= earlier < later < count
  claim entry(packed, earlier).code < start_of(packed, later).code
  claim start_of(packed, later).code <= entry(packed, later).code

  if later < count - 1 {
    codes_rise(packed, count - 1, earlier, later)
  } else if earlier < later - 1 {
    codes_rise(packed, count - 1, earlier, later - 1)
  }
}

// A block's first code lies between the characters before it and the rest.
pub proof fn block_divides(packed: Font, block: Int) {
  require is_indexed(packed), 0 <= block * block_size < packed.character_count

  spec first = block * block_size
  spec count = packed.character_count
  claim every i in 0..first { entry(packed, i).code < block_start(packed, block).code } by {
    codes_rise(packed, count, i, first)
  }

  claim every i in first..count { entry(packed, i).code >= block_start(packed, block).code } by {
    if i > first { codes_rise(packed, count, first, i) }
  }
}

pub proof fn only_one_has(packed: Font, index: Int) {
  require is_indexed(packed), 0 <= index < packed.character_count
  claim index_of(packed, entry(packed, index).code, packed.character_count) == index

  if index_of(packed, entry(packed, index).code, packed.character_count) is some(other)
      and other != index {
    codes_rise(packed, packed.character_count, min(index, other), max(index, other))
  }
}
