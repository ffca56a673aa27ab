#!/bin/bash
# Distills races with what real folders have in them: odd names, links, pipes and private files.
set -eu
umask 022

long=$(printf 'x%.0s' $(seq 246))
for race in 2021 2022; do
  mkdir -p $race/deep/er $race/empty
  (
    cd $race
    echo "year $race" > "$long$race.txt"
    echo "year $race" > $'odd\xff\n name'
    printf 'year %s\r\nno line end' $race > dos.txt
    printf '#!/bin/sh\necho %s\n' $race > start.sh
    echo "Pay: $race pounds" > pay.txt
    head -c 3000000 /dev/zero > film.mov
    echo $race >> film.mov
    head -c 3000000 /dev/zero > anthem.wav
    chmod 755 start.sh
    ln -s "results-$race" latest
    ln -s /etc/passwd outside
    mkfifo pipe
  )
done
chmod 600 2021/pay.txt
chmod 640 2022/anthem.wav 2022/film.mov
chmod 750 2021/deep
ln -s ../../a/dos.txt 2021/deep/er/up
ln -s .././../dos.txt 2022/deep/er/up
ln -s ./../dos.txt 2021/deep/er/over
ln -s ../../dos.txt 2022/deep/er/over

snapshot() { find 2021 2022 -printf '%p %y %m %s %T@ %C@ %l\n' | LC_ALL=C sort; }
snapshot > before
"$PROGRAM" distill 2021 2022 -o starter > out

for race in 2021 2022; do
  "$PROGRAM" fill starter starter/past/$race.json --from $race -o again-$race
  diff -r --no-dereference --exclude pipe --exclude outside $race again-$race
  test ! -e again-$race/pipe
  test ! -L again-$race/outside
  test "$(again-$race/start.sh)" = $race
done
snapshot | cmp - before

cmp starter/tree/anthem.wav 2021/anthem.wav
test ! -s starter/tree/film.mov
grep -q 'pipe  *a pipe, socket or device' starter/report.txt
grep -q 'outside  *a link that may lead out' starter/report.txt

# What was private in any race stays so, and so does what quotes from it.
for file in tree/pay.txt past/2021.json report.txt; do test "$(stat -c %a starter/$file)" = 600; done
test "$(stat -c %a starter/tree/dos.txt)" = 644

# What only a group could read is closed to the copy's group.
test "$(stat -c %a starter/tree/{anthem.wav,deep} again-2022/{film.mov,deep} | xargs)" = '600 700 600 700'

# A link to a race is that race, and doesn't count again.
ln -s 2021 alias
if "$PROGRAM" distill 2021 alias -o twice 2> err; then exit 1; fi
grep -q 'same folder' err

# A signal during the save leaves nothing behind.
mkdir -p huge/tree saves
truncate -s 20G huge/tree/film.mov
echo '{}' > none.json
"$PROGRAM" fill huge none.json -o saves/new &
for _ in $(seq 200); do
  if [ -n "$(ls -A saves)" ]; then break; fi
  sleep 0.05
done
kill -TERM $!
code=0
wait $! || code=$?
test $code = 143
test -z "$(ls -A saves)"
