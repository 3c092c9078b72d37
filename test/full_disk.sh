#!/bin/sh
# Runs the built program, $PROGRAM, with its standard output on a full disk. That's reported like
# any other file that can't be used.
set -eu
. "$(dirname "$0")/refusal.sh"

"$PROGRAM" invent --count 100 -o script.hex
"$PROGRAM" pack script.hex -o script.font
printf 'size 2x2\n20/1:0000\n61:8040\n' > tiny.hex
"$PROGRAM" pack tiny.hex -o tiny.font
yes a | head -n 500000 | tr '\n' ' ' > line.txt

for command in "invent --count 1" "unpack script.font" "draw script.font F0000" \
  "explain script.font F0000" "info script.font" "parts script.font" "time script.font" \
  "text tiny.font line.txt"; do
  echo "checking $command"
  expect_refusal '"standard output": the disk is full' "$PROGRAM" $command > /dev/full
done
