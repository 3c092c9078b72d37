# Reviews

## 2027-01-09, at 740b2b2 (after `subset`)
**No bug found.**

### For the owner to decide
These are gaps that README.md or NOTES.md admits, or that follow from their rules. Each was tried.

1. **A sheet that's cut short between two lines replaces a good font, with no warning.** Pack 1,000
   characters as f, and then pack `head -n 11` of the same sheet as f. It exits with 0, and f has 10
   characters. A sheet has no count or end mark that would show the loss.
2. **A wide character that's cut in half is packed as a wrong, 8-wide one, if something adds an LF.**
   `4E00:0000000000000000000000000000FFFE` with no LF is refused. Through
   `sort half.hex | charparts pack /dev/stdin -o f`, it's accepted as 8 wide. The cut has to fall
   after exactly 32 digits, in a 16x16 sheet.
3. **`draw` can show the wrong character from a font whose index is out of order.** In a font of
   U+0040 to U+009F, change the second block's first code to U+0041 and mend the checksum.
   `draw FONT 41` shows U+0060's pixels and exits with 0, while `text`, `subset` and `unpack` refuse
   the font. It takes a crafted file or a faulty writer, but `draw` runs the code that a phone would.
4. **Small sheets of specks take a lot of memory.** 30,000 random characters of 32x32 (an 8 MB sheet)
   took 8 s and 976 MB to pack. README.md gives 7 GB for 64x64, which a small build machine lacks.

### What was tried
- About 4,900 random fonts, against a separate reader, writer and typesetter made from the documents.
  Half were packed from sheets, and half were valid fonts that `pack` would never write. Cells ran
  from 1x1 to 64x64, with mixed widths and depth limits from 1 to 16. `unpack`, `subset`, a subset of
  a subset, and `text` with and without `--width` all agreed. No part nested too deep, and taking out
  a sampled part always made a packed font or a subset longer.
- The same fonts with flipped bits and a right checksum. Nothing crashed, `subset` refused just what
  `text` did, in the same words, and the subsets that it wrote were sound.
- DejaVu Sans at 16, 32 and 64 pixels: plain, inverted, dithered, striped and on patterned grounds.
  Also 88,449 characters of the whole family, duplicated noise, and all 1,114,112 codes as 8x8 noise
  (42 s, the slowest). All came back exactly, and no painter's draw took over 10 µs. Subsets of the
  DejaVu fonts, from one character to all but one, were exact and smaller, in 0.31 s at most.
- OUT as an input by a link, `..`, or a redirected standard stream; a folder, a dangling link and a
  full disk; `subset` piped into itself; fonts cut short or doubled; a sheet doubled, or replaced
  while it was being packed; and two packs to one file at once.
- Texts with lone CRs, two byte order marks, surrogates, overlong or cut UTF-8, and two faults; a line
  of 27 MB; the edges of `--width`; and `invent` 1,500 times, at every size and with extreme seeds.

## 2027-01-09, at 1b513a1 (a second look)
**One small bug found.** No pixel was lost or wrong in anything that was tried.

### Bug: `subset` can leave out parts that still pay
This makes a sheet of 60,000 characters of five random dots each, and a text of the first 6,300:

    import random
    r = random.Random(1)
    with open("dots.hex", "w") as sheet:
        print("size 32x32", file=sheet)
        for code in range(0xF0000, 0xF0000 + 60000):
            rows = [0] * 32
            for _ in range(5): rows[r.randrange(32)] |= 1 << r.randrange(32)
            print("%X:" % code + "".join("%08X" % row for row in rows), file=sheet)
    with open("dots.txt", "wb") as text:
        text.write("".join(map(chr, range(0xF0000, 0xF0000 + 6300))).encode())

Run `pack dots.hex -o dots.font`, `subset dots.font dots.txt -o small.font` and `info small.font`.

- **Right answer:** 96 parts, in 50,022 bytes. README.md says that `subset` "keeps those of FONT's
  parts that still save more bits than they occupy", and neither it nor NOTES.md makes an exception.
  A scratch build with no limit on its rounds of pruning wrote that font. It has the same 76 parts as
  below and 20 more of FONT's, and `parts` shows each saving at least 32 bits more than it occupies.
- **What it did:** 76 parts, in 50,738 bytes, which is 1.4% larger. The pixels are right.
- **How often:** in 4 of 360 subsets of three such fonts, which `pack` wrote and which weren't crafted.
  None of 1,650 subsets of invented scripts came near that limit.

### For the owner to decide
The four above still stand.

5. **A crafted sheet keeps `pack` busy for over a minute.** In a 16x16 sheet, put 16,383 shapes three
   times each, and then 30,000 more twice each. Each is a character by itself: connected noise that
   fills 6x10, and that's no shorter when written as changes between rows. Those 7.7 MB took 67 s, and
   came back exactly. With 16,384 shapes in the first group, they took 0.5 s. README.md only warns of
   specks, and `subset` is guarded against the like. It isn't counted as a bug, since the counts have to
   be just so, and no ordinary sheet came near it. It matters if `pack` is given strangers' sheets.
6. **`unpack f >> f` ruins the font, and exits with 0.** NOTES.md says that `unpack` refuses to write
   over an input by any name, but that only holds for `-o`. The sheet is added to the font's end,
   which breaks its checksum. With `1<> f`, it overwrites the font.

### What was tried
- `info`, `parts`, `explain` and `draw` on 1,046 packed fonts, against a separate decoder. All agreed.
- 1,750 sheets of up to about 1 MB, against a separate reader, each as a file and through a pipe. They
  had line ends, cuts, repeated codes and stray bytes where a long file is split, and very long
  comments. The characters, or the line that was refused, were the same every time.
- About 400 large sheets, for time and for rounds of pruning: repeated characters, scattered dots,
  bar codes, tiles, every mix of a few components, and characters that each differ from the last by a
  dot or a row. The slowest took 20 s, for 16,000 characters of specks at 64x64.
- The same bytes are packed on one core, and under valgrind, which has no AVX-512. On 40 sheets with no
  widths, a build of afc00c9 packed the same bytes and gave the same answers (rule 9).
- `pack` killed 200 times as it saved, which always left the old font or the new one. A sheet cut or
  rewritten in place 200 times as it was read, which was either refused or packed as the new sheet.
- Pipes and named pipes that stall for over two minutes, closed standard streams, a limit on file size,
  odd file names, hard links, `-o` as a descriptor, and odd ways to write a code.
