// Helpers for tests that need bitmaps.

// Reads a picture such as "#.# .#.", which has a word for each row.
pub fn picture(text: Str) -> List<u64> {
  text.words().map(word => {
    var row = u64(0)
    for x, pixel in word.bytes {
      if pixel == '#' { row |= u64(1) << x }
    }

    row
  })
}
