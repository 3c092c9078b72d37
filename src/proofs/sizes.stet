// Facts about the sizes of numbers.

part of sizes

pub proof fn lengths_rise(smaller: Int, larger: Int) {
  require smaller <= larger
  claim bit_length(smaller) <= bit_length(larger)
}

// A length takes at most 2 more bits for every 2^order.
pub proof fn length_field_is_short(length: Int) {
  require length >= 0

  spec extra = number_size(length, layout.length_order) - number_size(0, layout.length_order)
  claim 0 <= extra <= 2 * (length / 64)
}
