#!/bin/sh
# A race whose values pass 1 GiB is refused in words. This takes over a minute and 7 GB of memory.
# Run it in an empty folder, with $PROGRAM set to the built program.
set -eu

mkdir a b
line='12345,chip read at the finish line,09:30:12.123,antenna four,signal good,nothing else to say'
yes "$line" | head -c 1100000000 > a/log.csv
echo none > b/log.csv

code=0
"$PROGRAM" distill a b -o starter 2> err || code=$?
test $code = 1
grep -q "a's values are too large" err
test ! -e starter
