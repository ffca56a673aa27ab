#!/usr/bin/env python3
# Tries the built program on documents that another program wrote, and reads what it makes with
# another program's zip and XML readers. Word isn't here, so `opened` checks what Word insists on.
import json, os, posixpath, random, re, subprocess, zipfile
import xml.etree.ElementTree as tree
from xml.sax.saxutils import escape, quoteattr

SCHEMAS = "http://schemas.openxmlformats.org"
RELATED = f"{SCHEMAS}/officeDocument/2006/relationships"
MAIN = f"{SCHEMAS}/wordprocessingml/2006/main"
W, R = "{" + MAIN + "}", "{" + RELATED + "}"
NAMESPACES = f'xmlns:w="{MAIN}" xmlns:r="{RELATED}" xmlns:v="urn:schemas-microsoft-com:vml"'
NAMESPACES += "".join(f' xmlns:w{n}="urn:w{n}"' for n in range(40))  # Word declares about as many.
RACES = [("York", 2024), ("Bath", 2025), ("Ely", 2026)]
random.seed(1)

def run(*args, code=0):
    done = subprocess.run([os.environ["PROGRAM"], *args], capture_output=True, text=True)
    assert done.returncode == code, (args, done.stderr)
    return done.stderr

def save(path, body, header="<w:p/>", address="a.org", media=b"logo"):
    def listing(rows):
        return f'<Relationships xmlns="{SCHEMAS}/package/2006/relationships">' + "".join(
            f'<Relationship Id="{kind}" Type="{RELATED}/{kind}" Target={quoteattr(target)}'
            + (' TargetMode="External"/>' if kind == "hyperlink" else "/>")
            for kind, target in rows) + "</Relationships>"

    section = '<w:sectPr><w:headerReference w:type="default" r:id="header"/></w:sectPr>'
    files = {
        "_rels/.rels": listing([("officeDocument", "word/document.xml"), ("core-properties", "core.xml")]),
        "core.xml": "<core>Secret</core>",
        "word/document.xml": f"<w:document {NAMESPACES}><w:body>{body}{section}</w:body></w:document>",
        "word/header1.xml": f"<w:hdr {NAMESPACES}>{header}</w:hdr>",
        "word/media/a.png": media,
        "word/_rels/document.xml.rels":
            listing([("header", "header1.xml"), ("hyperlink", address), ("image", "media/a.png")]),
    }
    types = "".join(f'<Override PartName="/{name}" ContentType="a/b"/>' for name in files)
    os.makedirs(os.path.dirname(path), exist_ok=True)
    with zipfile.ZipFile(path, "w", random.choice([0, 8]) if len(body) < 10**6 else 8) as archive:
        archive.writestr("[Content_Types].xml", f'<Types xmlns="{SCHEMAS}/package/2006/content-types">{types}</Types>')
        for name, contents in files.items():
            archive.writestr(name, contents)

# Checks the document, and returns its wording and its addresses.
def opened(path):
    archive = zipfile.ZipFile(path)
    names = archive.namelist()
    assert archive.testzip() is None and len(set(names)) == len(names)
    assert {row.get("PartName")[1:] for row in tree.fromstring(archive.read(names[0]))} == set(names[1:])
    rows = list(tree.fromstring(archive.read("word/_rels/document.xml.rels")))
    targets = {row.get("Id"): row.get("Target") for row in rows}
    assert len(targets) == len(rows)
    assert all(row.get("TargetMode") or posixpath.join("word", row.get("Target")) in names for row in rows)

    texts, addresses = [], set()
    for name in ["word/document.xml", "word/header1.xml"]:
        root = tree.fromstring(archive.read(name))
        for element in root.iter():
            tags = [child.tag.replace(W, "") for child in element]
            tag = element.tag.replace(W, "")
            assert element.get(R + "id", "header") in targets
            assert tag != "tc" or tags[-1] == "p"
            assert {"tbl": "tr", "tr": "tc", "hdr": "p", "txbxContent": "p"}.get(tag) in tags + [None]
            assert "pPr" not in tags[1:] and "rPr" not in tags[1:]
            assert "p" not in tags or tag in ["body", "tc", "hdr", "txbxContent", "sdtContent"]
            assert "r" not in tags or tag in ["p", "hyperlink", "sdtContent", "ins", "del"]
            assert tag != "t" or not re.search("[\t\n\r]", element.text)
            assert tag != "t" or element.text == element.text.strip() or element.attrib
            if tag == "hyperlink":
                addresses.add(targets[element.get(R + "id")])
        texts += [text_of(area) for area in root.iter() if area.tag.replace(W, "") in AREAS]
    return texts, addresses

AREAS = ["body", "hdr", "tc", "txbxContent"]

def text_of(element):
    inside = "".join(text_of(child) for child in element if child.tag.replace(W, "") not in AREAS)
    return {"p": inside + "\n", "t": element.text, "tab": "\t", "br": "\n"}.get(element.tag.replace(W, ""), inside)

# Cuts the text into runs at random, and wraps some of them as Word does.
def runs(text):
    output = ""
    while text:
        size = random.randint(1, 9)
        piece, text = text[:size], text[size:]
        style = random.choice(["", "<w:rPr><w:b/></w:rPr>"])
        output += random.choice([
            "@", "@", "@", '<w:proofErr w:type="spellStart"/>@', '<w:ins w:author="Secret">@</w:ins>',
            "<w:del><w:r><w:delText>Secret</w:delText></w:r></w:del>@",
            "<w:sdt><w:sdtPr/><w:sdtContent>@</w:sdtContent></w:sdt>",
        ]).replace("@", f'<w:r>{style}<w:t xml:space="preserve">{escape(piece)}</w:t></w:r>')
    return output

def paragraph(inside):
    return f'<w:p><w:pPr><w:jc w:val="both"/></w:pPr>{inside}</w:p>'

def table(rows):
    cells = ["".join(f"<w:tc>{paragraph(runs(cell))}</w:tc>" for cell in row) for row in rows]
    return "<w:tbl><w:tblPr/>" + "".join(f"<w:tr>{row}</w:tr>" for row in cells) + "</w:tbl>"

PHRASES = ["Dear TOWN Council,", "in YEAR", "{{", "{TOWN}", "R&D <b>", " ", "", "Start", "at nine", "WORD"]
BITS = ["Hull", " ", "\t", "\n", "\r\n", "&", "<", "]]>", "{{town}}", "é🏃", '"', "&amp;"]

def try_random_races(folder):
    def phrase():
        return " ".join(random.choices(PHRASES, k=random.randint(1, 3)))

    def spelled(text):
        return text.replace("TOWN", town).replace("YEAR", str(year)).replace("WORD", random.choice(["a", "b c", ""]))

    plan = [(random.randrange(7), phrase(), [[phrase(), phrase()] for _ in range(3)]) for _ in range(8)]
    for town, year in RACES:
        body = paragraph(runs(f"{town} Marathon {year}"))
        for kind, text, rows in plan:
            if random.random() < 0.15:
                continue
            line = runs(spelled(text))
            body += [
                paragraph(line),
                paragraph(line + "<w:r><w:tab/><w:br/></w:r>" + runs(town)),
                paragraph(f'<w:hyperlink r:id="hyperlink">{line}</w:hyperlink>'),
                paragraph('<w:r><w:pict><v:imagedata r:id="image"/></w:pict></w:r>'),
                paragraph(f"<w:r><w:pict><w:txbxContent>{paragraph(line)}</w:txbxContent></w:pict></w:r>"),
                f"<w:sdt><w:sdtContent>{paragraph(line)}</w:sdtContent></w:sdt>",
                table([map(spelled, row) for row in rows[:random.randint(1, 3)]]),
            ][kind]
        save(f"{folder}/{town}-{year}/a.docx", body, paragraph(runs(str(year))), f"a.org/?a&n={year + 7}")

    run("distill", *(f"{folder}/{town}-{year}" for town, year in RACES), "-o", f"{folder}/s")
    starter = zipfile.ZipFile(f"{folder}/s/tree/a.docx")
    assert not any(b"Secret" in starter.read(name) for name in starter.namelist())
    texts, addresses = opened(f"{folder}/s/tree/a.docx")
    assert not re.search("York|Bath|Ely|202", str((texts, addresses)))

    blanks = json.load(open(f"{folder}/s/new.json"))
    values = {name: "".join(random.choices(BITS, k=random.randrange(5))) for name in blanks}
    values.update((name, "1 & <2>") for name in re.findall(r"\{\{(\w+)", str(addresses)))
    # A number is the same in every spelling.
    values.update((name, "7") for name in re.findall(r"\{\{(\w+)\|", str((texts, addresses))))
    json.dump(values, open(f"{folder}/new.json", "w"))
    run("fill", f"{folder}/s", f"{folder}/new.json", "-o", f"{folder}/new")

    def filled(text):
        return re.sub(r"\{\{(?:!|(\w+)(?:\|\w+)?\}\})", lambda found: values.get(found[1], "{{").replace("\r\n", "\n"), text)

    assert opened(f"{folder}/new/a.docx") == (list(map(filled, texts)), set(map(filled, addresses))), folder

for number in range(int(os.environ.get("TRIES", 100))):
    try_random_races(f"random-{number}")

# A book with a long table, 200 letters, and a document on each side of the limit of 256 MB.
scale = int(os.environ.get("SCALE", 1))
words = ["".join(random.choices("abcdefghijklmnopqrstuvwxyz", k=7)) for _ in range(20000)]
lines = [" ".join(random.choices(words, k=8)) for _ in range(5000 * scale)]
for town, year in RACES:
    runners = words[year % 3::3]  # No two races have a runner's name in common.
    results = [[f"{place:05}", " ".join(random.choices(runners, k=2))] for place in range(2000 * scale)]
    book = "".join(paragraph(runs(f"{line} in {town}")) for line in lines) + table([["Place", "Name"]] + results)
    save(f"{town}-{year}/book.docx", book)
    for number in range(200 * scale):
        save(f"{town}-{year}/signs/station-{number}.docx", paragraph(runs(f"Water stop {number} in {town}")))

line = paragraph(runs("Photos of York"))
for name, megabytes in [("under", 255), ("over", 256)]:
    save(f"York-2024/{name}.docx", line + " " * 10**6, media=bytes(megabytes << 20))

run("distill", *(f"{town}-{year}" for town, year in RACES), "-o", "s")
report = open("s/report.txt").read()
assert re.search("York-2024/over.docx +it unpacks to over 256 MB", report) and "2024/under" not in report
json.dump({"town": "Hull", "station": [{"number": n} for n in range(200 * scale)]}, open("hull.json", "w"))
run("fill", "s", "hull.json", "-o", "hull")
assert opened("hull/book.docx")[0][:3] == ["".join(f"{line} in Hull\n" for line in lines), "Place\n", "Name\n"]
assert opened("hull/signs/station-7.docx")[0][0] == "Water stop 7 in Hull\n"
run("fill", "s", "s/past/Bath-2025.json", "--from", "Bath-2025", "-o", "again")
subprocess.run(["diff", "-r", "Bath-2025", "again"], check=True)

# A rename that would take a document past that limit is refused, and doesn't leave it empty.
for town, year in RACES:
    save(f"near/{town}-{year}/a.docx", paragraph(runs(f"Town: {town}")) * 2700)
races = [f"near/{town}-{year}" for town, year in RACES]
rename = "town=" + "x" * 100000
said = run("distill", *races, "-o", "near/s", "--rename", rename, code=1)
assert said == f"starter: --rename {rename}: a.docx would unpack to over 256 MB\n", said[-200:]
assert not os.path.exists("near/s")

# Thousands of headings, links and tables that the first race lacks stay as they were, and a town
# that's on each of 50,000 lines gets its blank.
def blocks(path):
    body = tree.fromstring(zipfile.ZipFile(path).read("word/document.xml"))[0]
    return [(block.tag, "".join(block.itertext()), ["".join(link.itertext()) for link in block.iter(W + "hyperlink")])
            for block in body]

guide = "".join(
    paragraph(runs(f"About {word}: ") + f'<w:hyperlink r:id="hyperlink">{runs(word)}</w:hyperlink>') + table([[word]])
    for word in words[:3000 * scale]).replace("<w:del><w:r><w:delText>Secret</w:delText></w:r></w:del>", "")
rules = "".join(paragraph(f"<w:r><w:t>{line}</w:t></w:r>") for line in lines)  # York has these, so it's followed.
races = ["long/York-2024", "long/York-2025", "long/Bath-2026"]
for race, passage in zip(races, ["", guide, guide]):
    town = race[5:-5]
    save(f"{race}/guide.docx", rules + passage + paragraph(""))
    open(f"{race}/signs.txt", "w").write("".join(f"{town} Marathon: {line}\n" for line in lines * 10))
run("distill", *races, "-o", "long/s")
assert "differs in" not in open("long/s/report.txt").read()
assert json.load(open("long/s/new.json")) == {"town": None}
json.dump({"town": "Hull"}, open("long/hull.json", "w"))
run("fill", "long/s", "long/hull.json", "-o", "long/hull")
assert blocks("long/hull/guide.docx") == blocks("long/Bath-2026/guide.docx")
assert open("long/hull/signs.txt").read() == "".join(f"Hull Marathon: {line}\n" for line in lines * 10)
