#!/bin/sh
# Distills the races in examples/, and has diff compare each with what its values give back.
set -eu
examples=$(dirname "$0")/../examples

"$PROGRAM" distill "$examples"/*/ -o starter > out
for race in bath-2024 st-albans-2025 york-2026; do
  "$PROGRAM" fill starter "starter/past/$race.json" --from "$examples/$race" -o "$race"
  diff -r --exclude flood-plan.txt "$examples/$race" "$race"
done
test ! -e york-2026/flood-plan.txt

(cd starter/tree && find . -type f | LC_ALL=C sort) > found
diff - found <<'END'
./README.md
./art/logo.png
./art/{{town|slug}}-map.png
./checklist.txt
./permits/road-closure-{{year}}.txt
./results-{{year}}.csv
./sponsors/{{sponsor.name|slug}}.txt
./stations/{{station.number}}-{{station.location|slug}}/sign.txt
./stations/{{station.number}}-{{station.location|slug}}/supplies.txt
END

# The first race's own year and town stay as they are where every race has them.
grep -qxF 'The series was first run in 2024, in Bath.' starter/tree/README.md

"$PROGRAM" fill starter "$examples/ely-2027.json" -o ely-2027
grep -qxF 'WATER AHEAD AT CUTTER INN' ely-2027/stations/1-cutter-inn/sign.txt
if grep -rF '{{' ely-2027; then exit 1; fi
