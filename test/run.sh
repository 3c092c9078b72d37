#!/bin/sh
# Runs the built program, $PROGRAM, on fonts of the size that the spec speaks of, and on the largest
# that it can invent.
set -eu

# Takes a count of characters, their size, a depth limit, the most bytes that the font may take,
# and the checksum of the font that the plain version packs.
check_font() {
  echo "checking $*"
  "$PROGRAM" invent --count "$1" --size "$2" -o sheet.hex
  "$PROGRAM" pack sheet.hex --depth "$3" -o packed.font
  "$PROGRAM" unpack packed.font -o unpacked.hex
  cmp sheet.hex unpacked.hex
  test "$(wc -c < packed.font)" -le "$4"
  test "$(cksum < packed.font | cut -d " " -f 1)" = "$5"

  # Every part pays and is within the limit, and some parts nest if the limit lets them.
  "$PROGRAM" parts packed.font > parts.txt
  awk -v limit="$3" '
    NR > 1 && ($2 > limit || $4 <= $5) { print "bad part: " $0; bad = 1 }
    NR > 1 && $2 > 1 { nested = 1 }
    END { exit bad || nested != (limit > 1) }
  ' parts.txt

  # This leaves room for a slow machine. Unpacking the whole font would take over 100 times as long.
  "$PROGRAM" time packed.font > time.txt
  cat time.txt
  test "$(awk '$1 == "slowest" { print $2 }' time.txt)" -le 100
}

check_font 30000 32 4 320000 3816460424
check_font 30000 16 1 280000 2829572236
check_font 30000 24 2 305000 1457156209
check_font 131072 64 16 1700000 911865913

echo "checking a byte order mark, in a file and in a pipe"
printf '\357\273\277' | cat - sheet.hex > marked.hex
"$PROGRAM" pack marked.hex --depth 16 -o marked.font
cmp packed.font marked.font
cat marked.hex | "$PROGRAM" pack /dev/stdin --depth 16 -o piped.font
cmp packed.font piped.font

# Takes a sheet that has no characters, and checks that it's refused and the old font is kept.
check_no_characters() {
  echo "checking that $1 has no characters"
  cp packed.font kept.font
  status=0
  "$PROGRAM" pack "$1" -o kept.font 2> error.txt || status=$?
  test "$status" = 1
  test "$(cat error.txt)" = "charparts: the sheet has no characters"
  cmp packed.font kept.font
}

sed '2,$s/^/#/' sheet.hex > comments.hex
check_no_characters comments.hex
cat comments.hex | check_no_characters /dev/stdin
true | check_no_characters /dev/stdin

echo "checking widths, in the largest font"
# Each character keeps from 1 to 8 bytes of two of its rows, and is blank below those.
awk -F : '
  NR == 1 { print; zeros = sprintf("%01024d", 0); next }
  {
    n = 1 + NR % 8
    print $1 (n < 8 ? "/" 8 * n : "") ":" substr($2, 129, 2 * n) substr($2, 513, 2 * n) \
      substr(zeros, 1, 124 * n)
  }
' sheet.hex > widths.hex
"$PROGRAM" pack widths.hex -o widths.font
"$PROGRAM" unpack widths.font | cmp - widths.hex

# Prints the characters on a sheet's lines, as UTF-8. All of their codes are above FFFF.
characters_of() {
  LC_ALL=C awk 'NR > 1 {
    code = 0
    for (i = 1; substr($0, i, 1) ~ /[0-9A-F]/; i++) {
      code = 16 * code + index("123456789ABCDEF", substr($0, i, 1))
    }
    printf "%c%c%c%c\n", 240 + int(code / 262144), 128 + int(code / 4096) % 64, \
      128 + int(code / 64) % 64, 128 + code % 64
  }' "$1"
}

echo "checking a subset of the largest font, from a pipe"
awk 'NR == 1 || NR % 331 == 0' widths.hex > picked.hex
characters_of picked.hex > picked.txt
sort -r picked.txt picked.txt | "$PROGRAM" subset widths.font /dev/stdin -o picked.font
"$PROGRAM" unpack picked.font | cmp - picked.hex
"$PROGRAM" text widths.font picked.txt --width 100 > strips.txt
"$PROGRAM" text picked.font picked.txt --width 100 | cmp - strips.txt

echo "checking that a subset of all its characters is the font itself"
characters_of sheet.hex > all.txt
"$PROGRAM" subset packed.font all.txt -o all.font
cmp packed.font all.font

echo "checking that subset doesn't write over an input by another name"
ln -s packed.font symbolic.font
ln all.txt hard.txt
for out in symbolic.font hard.txt; do
  status=0
  "$PROGRAM" subset packed.font all.txt -o "$out" 2> error.txt || status=$?
  test "$status" = 1
  test "$(cat error.txt)" = "charparts: the output would overwrite the input"
done

echo "checking a line of a million characters, from a pipe"
printf 'size 2x2\n20/1:0000\n61:8040\n' > tiny.hex
"$PROGRAM" pack tiny.hex -o tiny.font
yes a | head -n 500000 | tr '\n' ' ' > line.txt
cat line.txt | "$PROGRAM" text tiny.font /dev/stdin > strips.txt
yes '▀▄' | head -n 500000 | paste -s -d ' ' | cmp - strips.txt
cat line.txt | "$PROGRAM" text tiny.font /dev/stdin --width 7 > strips.txt
yes '▀▄ ▀▄' | head -n 250000 | cmp - strips.txt
tr -d ' ' < line.txt | "$PROGRAM" text tiny.font /dev/stdin --width 5 > strips.txt
yes '▀▄▀▄' | head -n 250000 | cmp - strips.txt

# Output that can't be written is reported like any other file that can't be used.
"$PROGRAM" invent --count 100 -o sheet.hex
"$PROGRAM" pack sheet.hex -o packed.font
for command in "invent --count 1" "unpack packed.font" "draw packed.font F0000" \
  "explain packed.font F0000" "info packed.font" "parts packed.font" "time packed.font" \
  "text tiny.font line.txt"; do
  echo "checking $command, on a full disk"
  status=0
  "$PROGRAM" $command > /dev/full 2> error.txt || status=$?
  echo "exit $status: $(cat error.txt)"
  test "$status" = 1
  test "$(cat error.txt)" = 'charparts: "standard output": the disk is full'
done
