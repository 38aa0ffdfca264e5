#!/bin/sh
set -eu
# A dense mesh of 24 sirens has ten seconds to give its report, with any limit from 1 to 11.

# Each even siren is linked to each odd one. As many odd ones garble as the limit allows, and just
# enough even ones are linked to the source.
mesh() {
  awk -v limit="$1" 'BEGIN {
    print "tolerate", limit
    for (id = 0; id < 24; id++) print "area ridge s" id
    for (id = 0; id <= 2 * limit; id += 2) print "link source s" id
    for (id = 0; id < 24; id++)
      for (step = 1; step < 12; step += 2) print "link s" id, "s" (id + step) % 24
    for (id = 1; id < 2 * limit; id += 2) print "faulty s" id, "garbles text Stay"
    print "at 0s warning ridge 1 Leave"
  }'
}

# Takes a limit and the checksum of its report, so that a faster search can't change a time or a route.
check() {
  echo "limit $1"
  mesh "$1" | timeout 10 "$PROGRAM" > out
  test "$(cksum < out)" = "$2"
}

check 1 '1847618624 5011'
check 2 '4255143655 7042'
check 3 '3413536526 8675'
check 4 '2474934877 10144'
check 5 '541764400 11104'
check 6 '1476628547 11653'
check 7 '3487961654 11345'
check 8 '330372108 11110'
check 9 '3938734960 11044'
check 10 '3156747397 10929'
check 11 '2532177909 10690'
