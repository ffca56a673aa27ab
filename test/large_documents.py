#!/usr/bin/env python3
# A book with a long table, 200 letters, and a document on each side of the limit of 256 MB. SCALE
# multiplies the book and the letters.
import json, os, random, re, subprocess
from word_files import RACES, invented_text, opened, paragraph, run, runs, save, table

random.seed(1)
scale = int(os.environ.get("SCALE", 1))
words, lines = invented_text(5000 * scale)
for town, year in RACES:
    runners = words[year % 3::3]  # No two races have a runner's name in common.
    results = [[f"{place:05}", " ".join(random.choices(runners, k=2))] for place in range(2000 * scale)]
    book = "".join(paragraph(runs(f"{line} in {town}")) for line in lines) + table([["Place", "Name"]] + results)
    save(f"{town}-{year}/book.docx", book)
    for number in range(200 * scale):
        save(f"{town}-{year}/signs/station-{number}.docx", paragraph(runs(f"Water stop {number} in {town}")))

line = paragraph(runs("Photos of York"))
for name, megabytes in [("under", 255), ("over", 256)]:
    save(f"York-2024/{name}.docx", line + " " * 10**6, media=bytes(megabytes << 20))

run("distill", *(f"{town}-{year}" for town, year in RACES), "-o", "s")
report = open("s/report.txt").read()
assert re.search("York-2024/over.docx +it unpacks to over 256 MB", report) and "2024/under" not in report
json.dump({"town": "Hull", "station": [{"number": n} for n in range(200 * scale)]}, open("hull.json", "w"))
run("fill", "s", "hull.json", "-o", "hull")
assert opened("hull/book.docx")[0][:3] == ["".join(f"{line} in Hull\n" for line in lines), "Place\n", "Name\n"]
assert opened("hull/signs/station-7.docx")[0][0] == "Water stop 7 in Hull\n"
run("fill", "s", "s/past/Bath-2025.json", "--from", "Bath-2025", "-o", "again")
subprocess.run(["diff", "-r", "Bath-2025", "again"], check=True)
