#!/bin/sh
set -eu
# Each option has five seconds for a mesh of 1,000 sirens, with a dozen neighbors each and a limit of 3.

# Prints a ring in which each siren is linked to those that are the given steps away, on either side.
# The source is linked to the given number of sirens, which are spread around it.
ring() {
  awk -v steps="$1" -v direct="$2" 'BEGIN {
    print "tolerate 3"
    count = split(steps, step)
    for (id = 0; id < 1000; id++) print "area ridge s" id
    for (id = 0; id < 1000; id++)
      for (at = 1; at <= count; at++) print "link s" id, "s" (id + step[at]) % 1000
    for (id = 0; id < direct; id++) print "link source s" id * 80
  }'
}

# The first steps make long routes, and the second short ones.
for steps in '1 2 3 4 5 6' '1 7 31 97 211 401'; do
  ring "$steps" 12 > strong
  timeout 5 "$PROGRAM" --survey strong > out
  test "$(grep -c 'covered$' out)" = 988

  ring "$steps" 6 > weak
  timeout 5 "$PROGRAM" --survey weak > out
  test "$(grep -c '6 of 7 routes, cut off by any 3 of s0 s80 s160 s240 s320 s400$' out)" = 994

  timeout 5 "$PROGRAM" --links-for s700 weak > out
  grep -qx '  one of: source' out
  test "$(awk '/to one of:/ { print NF - 3 }' out)" = 994
done
