import ./designs { plain_draw, random_design }
import ./writer

test "a design reads back as it was written, and draws as the plain version does" (seed: u32) {
  written = random_design(seed)
  file = writer.write(written)
  expect to_design(font.open(file)) == written
  expect to_sheet(font.open(file)).characters.map(character => character.rows)
    == plain_draw(written)
}
