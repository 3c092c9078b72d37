#!/bin/sh
# Runs the built program, $PROGRAM, on sheets that have no characters, in a file and in a pipe.
set -eu
. "$(dirname "$0")/refusal.sh"

"$PROGRAM" invent --count 100 | "$PROGRAM" pack /dev/stdin -o good.font

# Takes a sheet, and checks that it's refused and the old font is kept.
check_no_characters() {
  echo "checking that $1 has no characters"
  cp good.font kept.font
  expect_refusal "the sheet has no characters" "$PROGRAM" pack "$1" -o kept.font
  cmp good.font kept.font
}

# This is the largest sheet that can be invented, with each character made into a comment.
"$PROGRAM" invent --count 131072 --size 64 -o largest.hex
sed '2,$s/^/#/' largest.hex > comments.hex

check_no_characters comments.hex
cat comments.hex | check_no_characters /dev/stdin
true | check_no_characters /dev/stdin
