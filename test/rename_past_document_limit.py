#!/usr/bin/env python3
# A rename that would take a document past 256 MB is refused, and doesn't leave it empty.
import os, random
from word_files import RACES, paragraph, run, runs, save

random.seed(1)
for town, year in RACES:
    save(f"{town}-{year}/a.docx", paragraph(runs(f"Town: {town}")) * 2700)
races = [f"{town}-{year}" for town, year in RACES]
rename = "town=" + "x" * 100000
said = run("distill", *races, "-o", "s", "--rename", rename, code=1)
assert said == f"starter: --rename {rename}: a.docx would unpack to over 256 MB\n", said[-200:]
assert not os.path.exists("s")
