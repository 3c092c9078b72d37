#!/bin/sh
# Runs the built program, $PROGRAM, with its output sent to one of its own inputs, by a link or by
# standard output. The simulated machine in src/main.tests can't redirect that.
set -eu
. "$(dirname "$0")/refusal.sh"

printf 'size 2x2\n61:8040\n' > good.hex
printf 'a\n' > good.txt
"$PROGRAM" pack good.hex -o good.font
touch f m
ln f hard.f
ln m hard.m
ln -s f symbolic.f
ln -s m symbolic.m
ln -s loop loop

# The font is f, and the text is m. They're written in place, so that they keep their other names.
restore() {
  cat good.font > f
  cat good.txt > m
}

# Takes a command with its redirections.
check_refused() {
  echo "checking that $1 is refused"
  restore
  expect_refusal "the output would overwrite the input" eval "\"\$PROGRAM\" $1"
}

check_unharmed() {
  check_refused "$1"
  cmp good.font f
  cmp good.txt m
}

# Takes a command and one of its inputs.
check_input() {
  for name in "$2" "./$2" "hard.$2" "symbolic.$2"; do
    check_unharmed "$1 >> $name"
    check_unharmed "$1 1<> $name"
    check_refused "$1 > $name"
    test ! -s "$2"
  done
}

# A command that's added later fails here until it's given its operands.
commands=$("$PROGRAM" --help | awk '/^  [a-z]/ { print $1 }')
test -n "$commands"
for command in $commands; do
  case $command in
    invent | pack | subset) continue ;;
    unpack | info | parts | time) operands=f ;;
    draw | explain) operands="f 61" ;;
    text) operands="f m" ;;
    *) echo "$command isn't checked"; exit 1 ;;
  esac

  check_input "$command $operands" f
  check_unharmed "$command /dev/stdin ${operands#f} < f >> f"

  echo "checking that $command still prints to another file, a pipe and a device"
  restore
  cp f other
  "$PROGRAM" $command $operands >> other
  test "$(wc -c < other)" -gt "$(wc -c < f)"
  test -n "$("$PROGRAM" $command $operands)"
  "$PROGRAM" $command $operands > /dev/null
done

check_input "text f m" m
check_unharmed "text f /dev/stdin < m >> m"
check_unharmed "text f /dev/stdout >> m"
check_unharmed "unpack f -o /dev/stdout >> f"
check_unharmed "pack m -o /dev/stdout >> m"
check_unharmed "subset f m -o /dev/stdout >> m"

for out in symbolic.f hard.f symbolic.m hard.m; do
  check_unharmed "subset f m -o $out"
done

# This comes before any other fault, in either input.
for bad in missing loop . good.hex f/below; do
  check_unharmed "text $bad m >> m"
  check_unharmed "text f $bad >> f"
done
check_unharmed "draw f 62 >> f"
check_unharmed "info m >> m"

echo "checking that standard output doesn't matter to a command that saves"
restore
cp good.hex s
"$PROGRAM" pack s -o packed.font >> s
"$PROGRAM" unpack f -o unpacked.hex >> f
"$PROGRAM" subset f m -o first.font >> f
"$PROGRAM" subset f m -o second.font 1<> m
cmp good.hex s
cmp good.font f
cmp good.txt m

# A device stands in for the terminal at which a text is both typed and shown.
echo "checking that an input which isn't an ordinary file may be the output too"
"$PROGRAM" text f /dev/stdin < /dev/null > /dev/null
