#!/bin/sh
# Five large races: each has 200 stations, 2,000 photos, 2,000 unrelated notes, 50,000 results and a
# GPS track on one line. SCALE multiplies all of those.
set -eu

python3 - "${SCALE:-1}" <<'END'
import os, random, sys
scale = int(sys.argv[1])
random.seed(1)
words = ["".join(random.choices("abcdefghijklmnopqrstuvwxyz", k=7)) for _ in range(20000)]

def write(path, text):
    os.makedirs(os.path.dirname(path), exist_ok=True)
    with open(path, "w") as file:
        file.write(text)

def phrase(count):
    return " ".join(random.choices(words, k=count))

for year, town in zip(range(2021, 2026), ["York", "Hull", "St Ives", "Bath", "Ely"]):
    write(f"{year}/about.txt", f"The {town} Marathon {year}\n")
    for n in range(200 * scale + year % 5):
        write(f"{year}/stations/station-{n}/list.txt", f"Station {n} in {town}\nLead: {phrase(2)}\n")
    for n in range(2000 * scale):
        write(f"{year}/photos/IMG_{n:05}.jpg", f"\0{year} {n}")
        write(f"{year}/notes/{phrase(2)}.txt", phrase(40) + "\n")
    rows = (f"{n},{phrase(2)},{random.randrange(9000, 20000)}\n" for n in range(50000 * scale))
    write(f"{year}/results-{year}.csv", "place,name,seconds\n" + "".join(rows))
    points = (f'<pt lat="{random.random():.6}"/>' for _ in range(20000 * scale))
    write(f"{year}/track.gpx", "<gpx>" + "".join(points) + "</gpx>\n")
END

timeout $((100 * ${SCALE:-1})) "$PROGRAM" distill 2021 2022 2023 2024 2025 -o starter > out
grep -q 'has 9 entries' out
"$PROGRAM" fill starter starter/past/2023.json --from 2023 -o again
diff -r --exclude notes 2023 again

timeout $((100 * ${SCALE:-1})) "$PROGRAM" distill 2021 2022 2023 2024 2025 -o renamed \
  --rename town=year --rename year=town --rename station=stop --rename station.lead=helper > renamed.out
cmp out renamed.out
grep -qxF 'The {{year}} Marathon {{town}}' renamed/tree/about.txt
grep -qxF 'Lead: {{stop.helper}}' 'renamed/tree/stations/station-{{stop.number}}/list.txt'
"$PROGRAM" fill renamed renamed/past/2023.json --from 2023 -o renamed-again
diff -r again renamed-again
