#!/bin/sh
# Each program in bench/ prints what it did with an earlier release, and takes at most 2% more
# instructions. They're built one by one, since what's inlined depends on the rest of a program.
. test/helpers.sh

command -v valgrind > /dev/null || skip "it needs valgrind"
get_earlier_release

# Runs the program $1 with the package in the folder $2, and sets `printed` and `instructions`.
measure() {
  sed 's,^import reorder,import local/reorder,' "$1" > "$work/program.stet"
  enter_new_project "$2" < "$work/program.stet" > /dev/null 2>&1
  stet build --quiet
  printed=$(valgrind --quiet --tool=callgrind --callgrind-out-file=counts tmp/main)
  instructions=$(sed -n 's/^summary: //p' counts)
}

slower=
for program in "$package"/bench/*.stet; do
  name=$(basename "$program")
  measure "$program" "$work/earlier"
  printed_before=$printed
  instructions_before=$instructions
  measure "$program" "$package"
  echo "$name took $instructions_before instructions, and takes $instructions"
  [ "$printed" = "$printed_before" ] || fail "$name printed $printed, and not $printed_before"
  [ $((instructions * 100)) -le $((instructions_before * 102)) ] || slower="$slower $name"
done

[ -z "$slower" ] || fail "over 2% more instructions:$slower"
