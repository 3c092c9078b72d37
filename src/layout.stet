// The layout of a packed font, which writer.stet writes and font.stet reads.
//
// The file begins with "CHP1" and the CRC-32 of the rest, in little-endian order. The rest is a
// stream of fields, lowest bit first, which is padded with zeros to a whole byte:
//
//   header       width - 1, height - 1, depth limit - 1, the order of part numbers, the width of an
//                offset, the count of parts and the count of characters
//   part table   for each part, the offset at which it ends. No part is empty
//   block table  for each block of 32 characters, its first code and the offset at which it starts
//   width table  only in a font with widths: for each character, its width - 1, in as many bits as
//                a mark's x takes
//   parts        the marks of each part. Offsets count bits from here
//   characters   for each, how many codes were skipped since the last one in its block (a number of
//                order 0), the length of its marks in bits (a number of order 6), and those marks
//
// A font has widths if any character is narrower than the cell. It then begins with "CHP2", and its
// checksum is of those four bytes and the rest, so that damage can't turn one kind into the other.
//
// A mark has x and y, in as many bits as the cell needs, and then one of:
//
//   0    a placement, with its part's number
//   1 0  a corrected pixel
//   1 1  a patch of pixels, with its width - 1 and height - 1, and then either:
//          0  each row's pixels
//          1  how each row differs from the one above: 0 if it doesn't, or else 1 and then, for
//             each group of four pixels, 0 if it's the same, or 1 and a bit for each pixel
//
// A number n of order k is in Exp-Golomb code. If n + 2^k has w + 1 bits, that's w - k zeros, a
// one, and the low w bits of n + 2^k.

import crc
import ./bitmap { Side }

pub const magic = "CHP1"
pub const magic_with_widths = "CHP2"
pub const checksum_at = 4
pub const stream_at = 8

pub const side_bits = 6
pub const depth_bits = 4
pub const order_bits = 4
pub const offset_width_bits = 6
pub const part_count_bits = 32
pub const code_bits = 21  // The count of characters has this width too.

pub const header_bits =
  2 * side_bits + depth_bits + order_bits + offset_width_bits + part_count_bits + code_bits

// Over a million characters of 64x64 noise need only 33.
pub const max_offset_bits = 40

pub const block_size = 32
pub const gap_order = 0
pub const length_order = 6
pub const group_size = 4

pub fn checksum(stream: [u8], has_widths: Bool) -> u32 {
  crc.crc32(if has_widths { crc.crc32(0, magic_with_widths) } else { 0 }, stream)
}

// Returns how many bits a position along this side takes.
pub fn coordinate_bits(side: Side) -> Int { u64(side - 1).bit_width() }
