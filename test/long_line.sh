#!/bin/sh
# Runs the built program, $PROGRAM, on a text that's one line of a million characters, from a pipe.
set -eu

printf 'size 2x2\n20/1:0000\n61:8040\n' > tiny.hex
"$PROGRAM" pack tiny.hex -o tiny.font
yes a | head -n 500000 | tr '\n' ' ' > line.txt

echo "checking it as one strip"
cat line.txt | "$PROGRAM" text tiny.font /dev/stdin > strips.txt
yes '▀▄' | head -n 500000 | paste -s -d ' ' | cmp - strips.txt

echo "checking it wrapped at its spaces"
cat line.txt | "$PROGRAM" text tiny.font /dev/stdin --width 7 > strips.txt
yes '▀▄ ▀▄' | head -n 250000 | cmp - strips.txt

echo "checking it wrapped with no spaces"
tr -d ' ' < line.txt | "$PROGRAM" text tiny.font /dev/stdin --width 5 > strips.txt
yes '▀▄▀▄' | head -n 250000 | cmp - strips.txt
