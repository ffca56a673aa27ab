#!/bin/sh
# Fills a starter with what a simulated disk can't show: real links, modes and pipes.
set -eu
umask 022

mkdir -p s/tree/private
echo 'echo {{town}}' > s/tree/start.sh
echo 'secret' > s/tree/private/pay.txt
chmod 755 s/tree/start.sh
chmod 700 s/tree/private
chmod 600 s/tree/private/pay.txt
ln -s '{{target}}' s/tree/latest
mkfifo s/tree/pipe

for target in start.sh ./start.sh private/ private//pay.txt private/./pay.txt .; do
  echo "{\"town\": \"York\", \"target\": \"$target\"}" > york.json
  rm -rf york
  "$PROGRAM" fill s york.json -o york 2> err
  test "$(readlink york/latest)" = "$target"
done
grep -q 'skipped pipe' err
test "$(york/start.sh)" = York
test "$(stat -c %a york york/start.sh york/private york/private/pay.txt | xargs)" = '755 755 700 600'

# A value can't make a link that leads out.
for target in ../york /etc/passwd private/../..; do
  echo "{\"town\": \"York\", \"target\": \"$target\"}" > out.json
  if "$PROGRAM" fill s out.json -o out 2> err; then exit 1; fi
  test ! -e out
done
