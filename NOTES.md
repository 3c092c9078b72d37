# Notes

## Rules that must always hold
1. A font that `pack` or `subset` writes has every character of its sheet or text, at least one, and no
   other. Each comes back with the width and pixels that it was given. So `text` gives the same answer
   for a text with its subset as with the whole font, at any `--width`.
2. A part stays in a font's library only if it saves more bits than it occupies. `subset` only drops a
   part that doesn't pay, unless the font can't be handled quickly otherwise. README.md says when that is.
3. No part contains itself, and parts never nest beyond the depth limit. A subset has the depth limit
   and the cell of its whole font.
4. Any one character draws in microseconds, without unpacking the others. A painter may keep tables, so
   long as there's also a way to draw that needs no memory but the font's bytes.
5. Every command refuses a font with a wrong checksum or part table. Behind a right checksum, each
   refuses the damage that it meets, and needn't look for more. A damaged font never crashes or hangs
   the code that draws it, or any command, and the memory that it takes is in proportion to its size.
6. When `pack` or `subset` refuses, the old output is untouched.
7. No command writes its answer into a file that it was given to read, by any name. It refuses before
   it reads that file, and an `-o` replaces any other file. Standard output only counts as an input if
   it's an ordinary file. That refusal comes before any other fault in the inputs, but after a wrong
   command line or `--help`.
8. A byte order mark at the start of a sheet never changes the answer: the font is the same to the
   byte, or the refusal is, with the same line number.
9. `text` shows every character once, whole, in order and pixel for pixel, except for the spaces that
   `--width` drops, and no strip is wider than that. If the text has a fault, it prints nothing.
10. Removing a few characters from a sheet or a text never turns a moment's work into a long wait. The
    one exception is a sheet that's crafted to make its commonest parts trade places in every round of
    pruning, since `pack` never gives up a part to save time. README.md gives that limit.

## Other rules
- `info` counts the table of widths with the header and indexes.
- A part that contains no parts has depth 1.
- A part's saving is measured against the same font with the part's contents in place of each
  placement. The other parts keep their order, and their numbers keep their code.
- A sheet may have blank lines, `#` comments, either case of hex, and its codes in any order. `unpack`
  writes the size line and then the characters by rising code, in upper case, with no comments.
- A sheet is refused if it repeats a code, has one above 10FFFF, or has ink in a row's padding.
- A width is decimal digits alone, and may have leading zeros. `unpack` writes one only where the line
  would be misread or refused without it.
- Unifont's 8-wide lines are read whether the cell is 16x16 by a size line or by default. One that
  ends the sheet with no LF is refused for its number of digits, even if it ends in a CR or a space.
- A sheet's lines end in LF or CR LF. A comment that runs on past a lone CR is refused, since it may
  hide characters.
- Just one byte order mark is skipped, and only if it's the sheet's first three bytes. Any other is
  refused, unless it's inside a comment. `unpack` never writes one.
- A character with no ink counts as a character. A sheet with a malformed line is refused for that
  line, even if it has no characters.
- A font with no characters still opens, and `invent --count 0` writes just a size line, though `pack`
  refuses that sheet.
- Every mark flips pixels, so two parts that overlap cancel there, and need a correction.
- A font is refused as damaged if one character expands to more than 2 × pixels × (depth limit + 1)
  marks. The packer never needs that many.
- A character is damaged if it's wider than the cell, or has ink beyond its width. Its marks may reach
  beyond its width if they cancel there. `explain` lists those too, but maps only its own columns.
- A font is refused as soon as it's opened if a part is empty, overlaps another or runs past the end.
- Behind a right checksum, `unpack` passes over a bad part that no character places, and `info` and
  `parts` don't notice a character that has too many marks, has ink beyond its width, or places a part
  across the cell's edge. `text` and `subset` refuse a damaged index, and pass over the characters and
  parts that they don't need.
- `unpack` writes nothing of a font that has a damaged character, even to a pipe.
- In a text, a CR that no LF follows is a character, and so is a byte order mark after the first three
  bytes. A text that's only a byte order mark is empty.
- The earliest fault in a text is the first by position, whatever its kind. A damaged character counts
  as one, and is reported as `draw` reports it.
- `subset` refuses the faults that `text` does without `--width`, in the same words. A font that can't
  be opened is refused before the text is looked at.
- A subset's bytes depend only on the font and on which characters the text has.
- `time` measures a painter's draws, and leaves out the time that it takes to make the painter.
- `invent` makes square cells of 16 to 64 pixels. Its codes run from U+F0000, so it makes at most
  131,072 characters. They're all different, and the same options always give the same sheet.
