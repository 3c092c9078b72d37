# Reviews

## 2027-01-09, at 740b2b2 (after `subset`)
**No bug found.**

### For the owner to decide
These are gaps that README.md or NOTES.md admits, or that follow from their rules. Each was tried.

1. **A sheet that's cut short between two lines replaces a good font, with no warning.** Pack 1,000
   characters as f, and then pack `head -n 11` of the same sheet as f. It exits with 0, and f has 10
   characters. A sheet has no count or end mark that would show the loss.
2. **A wide character that's cut in half is packed as a wrong, 8-wide one, if something adds an LF.**
   `4E00:0000000000000000000000000000FFFE` with no LF is refused. Through
   `sort half.hex | charparts pack /dev/stdin -o f`, it's accepted as 8 wide. The cut has to fall
   after exactly 32 digits, in a 16x16 sheet.
3. **`draw` can show the wrong character from a font whose index is out of order.** In a font of
   U+0040 to U+009F, change the second block's first code to U+0041 and mend the checksum.
   `draw FONT 41` shows U+0060's pixels and exits with 0, while `text`, `subset` and `unpack` refuse
   the font. It takes a crafted file or a faulty writer, but `draw` runs the code that a phone would.
4. **Small sheets of specks take a lot of memory.** 30,000 random characters of 32x32 (an 8 MB sheet)
   took 8 s and 976 MB to pack. README.md gives 7 GB for 64x64, which a small build machine lacks.

### What was tried
- About 4,900 random fonts, against a separate reader, writer and typesetter made from the documents.
  Half were packed from sheets, and half were valid fonts that `pack` would never write. Cells ran
  from 1x1 to 64x64, with mixed widths and depth limits from 1 to 16. `unpack`, `subset`, a subset of
  a subset, and `text` with and without `--width` all agreed. No part nested too deep, and taking out
  a sampled part always made a packed font or a subset longer.
- The same fonts with flipped bits and a right checksum. Nothing crashed, `subset` refused just what
  `text` did, in the same words, and the subsets that it wrote were sound.
- DejaVu Sans at 16, 32 and 64 pixels: plain, inverted, dithered, striped and on patterned grounds.
  Also 88,449 characters of the whole family, duplicated noise, and all 1,114,112 codes as 8x8 noise
  (42 s, the slowest). All came back exactly, and no painter's draw took over 10 µs. Subsets of the
  DejaVu fonts, from one character to all but one, were exact and smaller, in 0.31 s at most.
- OUT as an input by a link, `..`, or a redirected standard stream; a folder, a dangling link and a
  full disk; `subset` piped into itself; fonts cut short or doubled; a sheet doubled, or replaced
  while it was being packed; and two packs to one file at once.
- Texts with lone CRs, two byte order marks, surrogates, overlong or cut UTF-8, and two faults; a line
  of 27 MB; the edges of `--width`; and `invent` 1,500 times, at every size and with extreme seeds.
