#!/bin/sh
# Runs the built program, $PROGRAM, on a font of the size that the spec speaks of.
set -e

"$PROGRAM" invent --count 30000 -o sheet.hex
test "$(wc -l < sheet.hex)" -eq 30001
