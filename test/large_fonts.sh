#!/bin/sh
# Runs the built program, $PROGRAM, on fonts of the size that the spec speaks of, and on the largest
# that it can invent.
set -eu

# Takes a name, a count of characters, their size, a depth limit, the most bytes that the font may
# take, and the checksum of the font that the plain version packs. Makes NAME.hex and NAME.font.
check_font() {
  echo "checking $*"
  name=$1 count=$2 size=$3 depth=$4 most_bytes=$5 checksum=$6
  "$PROGRAM" invent --count "$count" --size "$size" -o "$name.hex"
  "$PROGRAM" pack "$name.hex" --depth "$depth" -o "$name.font"
  "$PROGRAM" unpack "$name.font" -o unpacked.hex
  cmp "$name.hex" unpacked.hex
  test "$(wc -c < "$name.font")" -le "$most_bytes"
  test "$(cksum < "$name.font" | cut -d " " -f 1)" = "$checksum"

  # Every part pays and is within the limit, and some parts nest if the limit lets them.
  "$PROGRAM" parts "$name.font" > parts.txt
  awk -v limit="$depth" '
    NR > 1 && ($2 > limit || $4 <= $5) { print "bad part: " $0; bad = 1 }
    NR > 1 && $2 > 1 { nested = 1 }
    END { exit bad || nested != (limit > 1) }
  ' parts.txt

  # This leaves room for a slow machine. Unpacking the whole font would take over 100 times as long.
  "$PROGRAM" time "$name.font" > time.txt
  cat time.txt
  test "$(awk '$1 == "slowest" { print $2 }' time.txt)" -le 100
}

# Prints the characters on a sheet's lines, as UTF-8. All of their codes are above FFFF.
characters_of() {
  LC_ALL=C awk 'NR > 1 {
    code = 0
    for (i = 1; substr($0, i, 1) ~ /[0-9A-F]/; i++) {
      code = 16 * code + index("123456789ABCDEF", substr($0, i, 1))
    }
    printf "%c%c%c%c\n", 240 + int(code / 262144), 128 + int(code / 4096) % 64, \
      128 + int(code / 64) % 64, 128 + code % 64
  }' "$1"
}

check_font usual 30000 32 4 320000 3816460424
check_font flat 30000 16 1 280000 2829572236
check_font shallow 30000 24 2 305000 1457156209
check_font largest 131072 64 16 1700000 911865913

echo "checking a byte order mark on the largest sheet, in a file and in a pipe"
printf '\357\273\277' | cat - largest.hex > marked.hex
"$PROGRAM" pack marked.hex --depth 16 -o marked.font
cmp largest.font marked.font
cat marked.hex | "$PROGRAM" pack /dev/stdin --depth 16 -o piped.font
cmp largest.font piped.font

echo "checking that a subset of all the largest font's characters is that font"
characters_of largest.hex > all.txt
"$PROGRAM" subset largest.font all.txt -o all.font
cmp largest.font all.font

echo "checking widths, in the largest font"
# Each character keeps from 1 to 8 bytes of two of its rows, and is blank below those.
awk -F : '
  NR == 1 { print; zeros = sprintf("%01024d", 0); next }
  {
    n = 1 + NR % 8
    print $1 (n < 8 ? "/" 8 * n : "") ":" substr($2, 129, 2 * n) substr($2, 513, 2 * n) \
      substr(zeros, 1, 124 * n)
  }
' largest.hex > widths.hex
"$PROGRAM" pack widths.hex -o widths.font
"$PROGRAM" unpack widths.font | cmp - widths.hex

echo "checking a subset of the font with widths, from a pipe"
awk 'NR == 1 || NR % 331 == 0' widths.hex > picked.hex
characters_of picked.hex > picked.txt
sort -r picked.txt picked.txt | "$PROGRAM" subset widths.font /dev/stdin -o picked.font
"$PROGRAM" unpack picked.font | cmp - picked.hex
"$PROGRAM" text widths.font picked.txt --width 100 > strips.txt
"$PROGRAM" text picked.font picked.txt --width 100 | cmp - strips.txt
