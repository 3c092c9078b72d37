#!/bin/sh
# Times a phone's font family: five sheets of 60,000 characters are each packed and unpacked, and a
# million characters are drawn from each font. Run it from the project's top. It needs GNU time.
set -eu

work=tmp/load
mkdir -p "$work"
stet build src/main.stet --quiet -o "$work/charparts"
stet build slow/draw.stet --quiet -o "$work/draw"
cd "$work"

# Takes a label and a command, and prints the best time of five runs, and the peak memory.
measure() {
  label=$1
  shift
  best=
  for _ in 1 2 3 4 5; do
    start=$(date +%s%N)
    env time -f %M -o peak.txt "$@" > printed.txt
    micros=$((($(date +%s%N) - start) / 1000))
    if [ -z "$best" ] || [ "$micros" -lt "$best" ]; then best=$micros; fi
  done
  echo "$label $best $(cat peak.txt) $(cat printed.txt)"
}

for size in 16 24 32 48 64; do
  test -f "$size.hex" || ./charparts invent --count 60000 --size "$size" -o "$size.hex"
  measure "pack $size" ./charparts pack "$size.hex" -o "$size.font"
  measure "unpack $size" ./charparts unpack "$size.font" -o unpacked.hex
  cmp "$size.hex" unpacked.hex
  measure "draw $size" ./draw "$size.font"
done > results.txt

sort -s -k1,1 results.txt | awk '
  { printf "%-7s %2s %8.1f ms %6.1f MB  %s\n", $1, $2, $3 / 1000, $4 / 1024, $5; total[$1] += $3 }
  END { for (job in total) printf "%-7s all %7.1f ms\n", job, total[job] / 1000 }
'
