#!/bin/sh
set -eu
# Runs the built program on networks near the largest that it handles in a second or so.

# Prints a scenario with rows of sirens, each linked to all of the row before. Just under half of the
# first row tell the same lie, which leaves exactly enough healthy routes.
layers() {
  awk -v limit="$1" -v rows="$2" 'BEGIN {
    width = 2 * limit + 1
    print "tolerate", limit
    for (id = 0; id < width * rows; id++) {
      print "area ridge s" id
      row_start = id - id % width
      if (row_start == 0) print "link source s" id
      else for (other = row_start - width; other < row_start; other++) print "link s" id, "s" other
    }
    for (id = 0; id < limit; id++) print "faulty s" id, "garbles kind cancellation"
    print "at 0s warning ridge 1 Leave"
  }'
}

# Every healthy siren has to sound, which it wouldn't if it believed the false cancellation.
check() {
  layers "$1" "$2" | "$PROGRAM" > out
  test "$(grep -c SOUNDING out)" = $(((2 * $1 + 1) * $2 - $1))
}

check 3 5     # 35 sirens, with thousands of routes to each of the farthest
check 6 3     # 39 sirens, which need seven routes each
check 0 1000  # one long chain

# A mesh of 30 in which the source has ten links, one too few for any distant siren. Seeing that
# mustn't take a try of every combination of routes.
awk 'BEGIN {
  print "tolerate 10"
  for (id = 0; id < 30; id++) print "area ridge s" id
  for (id = 0; id < 30; id++)
    for (step = 1; step < 10; step += 2) print "link s" id, "s" (id + step) % 30
  for (id = 0; id < 20; id += 2) print "link source s" id
  print "at 0s warning ridge 1 Leave"
}' > mesh
timeout 30 "$PROGRAM" mesh > out
test "$(grep -c SOUNDING out)" = 10
test "$(grep -c 'only 10 of 11 routes' out)" = 20
