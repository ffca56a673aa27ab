#!/usr/bin/env python3
# Thousands of headings, links and tables that the first race lacks stay as they were, and a town
# that's on each of 50,000 lines gets its blank. SCALE multiplies those.
import json, os, random, zipfile
import xml.etree.ElementTree as tree
from word_files import W, invented_text, paragraph, run, runs, save, table

random.seed(1)
scale = int(os.environ.get("SCALE", 1))
words, lines = invented_text(5000 * scale)

def blocks(path):
    body = tree.fromstring(zipfile.ZipFile(path).read("word/document.xml"))[0]
    return [(block.tag, "".join(block.itertext()), ["".join(link.itertext()) for link in block.iter(W + "hyperlink")])
            for block in body]

guide = "".join(
    paragraph(runs(f"About {word}: ") + f'<w:hyperlink r:id="hyperlink">{runs(word)}</w:hyperlink>') + table([[word]])
    for word in words[:3000 * scale]).replace("<w:del><w:r><w:delText>Secret</w:delText></w:r></w:del>", "")
rules = "".join(paragraph(f"<w:r><w:t>{line}</w:t></w:r>") for line in lines)  # York has these, so it's followed.
races = ["York-2024", "York-2025", "Bath-2026"]
for race, passage in zip(races, ["", guide, guide]):
    town = race[:-5]
    save(f"{race}/guide.docx", rules + passage + paragraph(""))
    open(f"{race}/signs.txt", "w").write("".join(f"{town} Marathon: {line}\n" for line in lines * 10))
run("distill", *races, "-o", "s")
assert "differs in" not in open("s/report.txt").read()
assert json.load(open("s/new.json")) == {"town": None}
json.dump({"town": "Hull"}, open("hull.json", "w"))
run("fill", "s", "hull.json", "-o", "hull")
assert blocks("hull/guide.docx") == blocks("Bath-2026/guide.docx")
assert open("hull/signs.txt").read() == "".join(f"Hull Marathon: {line}\n" for line in lines * 10)
