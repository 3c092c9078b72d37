#!/bin/sh
# Runs the built program, $PROGRAM, with its standard output sent to one of its own inputs.
set -eu

printf 'size 2x2\n61:8040\n' > sheet.hex
"$PROGRAM" pack sheet.hex -o good.font

cp good.font f
status=0
"$PROGRAM" unpack f >> f 2> error.txt || status=$?
cmp good.font f
test "$status" = 1
test "$(cat error.txt)" = "charparts: the output would overwrite the input"
