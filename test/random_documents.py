#!/usr/bin/env python3
# Distills races with random documents, and fills each starter with awkward values. TRIES says how
# many sets of races.
import json, os, random, re, zipfile
from word_files import RACES, opened, paragraph, run, runs, save, table

random.seed(1)
PHRASES = ["Dear TOWN Council,", "in YEAR", "{{", "{TOWN}", "R&D <b>", " ", "", "Start", "at nine", "WORD"]
BITS = ["Hull", " ", "\t", "\n", "\r\n", "&", "<", "]]>", "{{town}}", "é🏃", '"', "&amp;"]

def try_random_races(folder):
    def phrase():
        return " ".join(random.choices(PHRASES, k=random.randint(1, 3)))

    def spelled(text):
        return text.replace("TOWN", town).replace("YEAR", str(year)).replace("WORD", random.choice(["a", "b c", ""]))

    plan = [(random.randrange(7), phrase(), [[phrase(), phrase()] for _ in range(3)]) for _ in range(8)]
    for town, year in RACES:
        body = paragraph(runs(f"{town} Marathon {year}"))
        for kind, text, rows in plan:
            if random.random() < 0.15:
                continue
            line = runs(spelled(text))
            body += [
                paragraph(line),
                paragraph(line + "<w:r><w:tab/><w:br/></w:r>" + runs(town)),
                paragraph(f'<w:hyperlink r:id="hyperlink">{line}</w:hyperlink>'),
                paragraph('<w:r><w:pict><v:imagedata r:id="image"/></w:pict></w:r>'),
                paragraph(f"<w:r><w:pict><w:txbxContent>{paragraph(line)}</w:txbxContent></w:pict></w:r>"),
                f"<w:sdt><w:sdtContent>{paragraph(line)}</w:sdtContent></w:sdt>",
                table([map(spelled, row) for row in rows[:random.randint(1, 3)]]),
            ][kind]
        save(f"{folder}/{town}-{year}/a.docx", body, paragraph(runs(str(year))), f"a.org/?a&n={year + 7}")

    run("distill", *(f"{folder}/{town}-{year}" for town, year in RACES), "-o", f"{folder}/s")
    starter = zipfile.ZipFile(f"{folder}/s/tree/a.docx")
    assert not any(b"Secret" in starter.read(name) for name in starter.namelist())
    texts, addresses = opened(f"{folder}/s/tree/a.docx")
    assert not re.search("York|Bath|Ely|202", str((texts, addresses)))

    blanks = json.load(open(f"{folder}/s/new.json"))
    values = {name: "".join(random.choices(BITS, k=random.randrange(5))) for name in blanks}
    values.update((name, "1 & <2>") for name in re.findall(r"\{\{(\w+)", str(addresses)))
    # A number is the same in every spelling.
    values.update((name, "7") for name in re.findall(r"\{\{(\w+)\|", str((texts, addresses))))
    json.dump(values, open(f"{folder}/new.json", "w"))
    run("fill", f"{folder}/s", f"{folder}/new.json", "-o", f"{folder}/new")

    def filled(text):
        return re.sub(r"\{\{(?:!|(\w+)(?:\|\w+)?\}\})", lambda found: values.get(found[1], "{{").replace("\r\n", "\n"), text)

    assert opened(f"{folder}/new/a.docx") == (list(map(filled, texts)), set(map(filled, addresses))), folder

for number in range(int(os.environ.get("TRIES", 100))):
    try_random_races(f"random-{number}")
