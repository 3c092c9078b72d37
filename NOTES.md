# Notes

## Open questions
- **How large can a character be?** The spec doesn't say. A row is packed into one 64-bit word, so a
  cell is at most 64 by 64 pixels. All characters of a font share one cell, and a pixel is on or off.
- **What is the depth limit?** The spec gives no number. It's 4, unless `--depth` sets another from 1
  to 16. A part that contains no parts has depth 1.
- **What does a part "save" against?** We compare with the same font in which each placement of that
  part is replaced by the part's own contents. The other parts keep their order, and their numbers
  keep their code. We don't compare with the best font that a fresh search might find.
- **May drawing keep tables?** The spec only says that a character draws without unpacking the others.
  A painter keeps every part's pixels and where each character starts, and leaves the characters
  packed. `Font.draw` keeps nothing, and is about ten times slower.
- **Is a font damaged if the damage is in marks that a command doesn't need?** Every command refuses a
  wrong checksum or part table. Behind a right checksum, each refuses only the damage that it meets.
  So `unpack` passes over a bad part that no character places, and `info` and `parts` don't notice a
  character that has too many marks, or places a part across the cell's edge. `draw` reads little of
  the index, so if that's out of order, it may show the wrong character or miss one. Opening a font
  could check every character, but then drawing one would mean reading them all.
- **Should `pack` refuse an empty input?** It takes it for a sheet with no characters. So if the
  command before it in a pipe fails, it exits with 0 and replaces the old font with an empty one. It
  could ask for a size line instead. A sheet that's cut short between two lines can't be noticed.
- **Must a font be no larger than its plain bitmaps?** The spec only asks that each part pays. Pieces
  that recur are always placed one by one, even where a single patch would be shorter, so a font of
  specks can grow (README.md has figures). `pack` could try both ways, at some cost in time.

## Rules that must always hold
1. Every character is drawn pixel for pixel as it was given, and no other character is drawn.
2. A part stays in the library only if it saves more bits than it occupies.
3. No part contains itself, and parts never nest beyond the depth limit.
4. Any one character draws in microseconds, without unpacking the others.
5. A damaged font is refused. It never crashes or hangs the code that draws it, or any command, and
   the memory that it takes is in proportion to its size.

## Other rules
- A sheet may have blank lines, `#` comments, either case of hex, and its codes in any order. `unpack`
  writes the size line and then the characters by rising code, in upper case, with no comments.
- A sheet is refused if it repeats a code, has one above 10FFFF, or has ink in a row's padding.
- A sheet's lines end in LF or CR LF. A comment that runs on past a lone CR is refused, since it may
  hide characters.
- A sheet may have no characters, and a character may have no ink.
- Every mark flips pixels, so two parts that overlap cancel there, and need a correction.
- A font is refused as damaged if one character expands to more than 2 × pixels × (depth limit + 1)
  marks. The packer never needs that many.
- A font is refused as soon as it's opened if a part is empty, overlaps another or runs past the end.
- `pack` and `unpack` refuse to write over their input. They replace any other file.
- `unpack` writes nothing of a font that has a damaged character, even to a pipe.
- `time` measures a painter's draws, and leaves out the time that it takes to make the painter.
- `invent` makes square cells of 16 to 64 pixels. Its codes run from U+F0000, so it makes at most
  131,072 characters. They're all different, and the same options always give the same sheet.
