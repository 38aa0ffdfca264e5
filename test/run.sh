#!/bin/sh
set -eu
# Tests the output and exit codes of the built program, $PROGRAM. It runs in an empty folder.

cat > scenario <<'END'
tolerate 1
area ridge ash birch dam farm
link source ash birch
link dam ash birch farm
at 0s warning ridge 1 "Leave now"
END
"$PROGRAM" scenario > out
grep -q '^  dam .*SOUNDING' out
grep -q '^  farm .*quiet .*lacked routes for warning 1' out
"$PROGRAM" < scenario | diff out -

code=0
"$PROGRAM" missing 2> err || code=$?
test "$code" = 2
grep -q 'no such file or folder' err

# A report that can't be written isn't taken for a success.
if [ -c /dev/full ]; then
  code=0
  "$PROGRAM" scenario > /dev/full 2> err || code=$?
  test "$code" = 3
  grep -q 'the report is incomplete' err
fi
