# For the scripts that try the built program on documents. It writes them, and reads what the program
# makes, with another program's zip and XML code. Word isn't here, so `opened` checks what Word
# insists on. The random choices are the `random` module's, which each script seeds.
import os, posixpath, random, re, subprocess, zipfile
import xml.etree.ElementTree as tree
from xml.sax.saxutils import escape, quoteattr

SCHEMAS = "http://schemas.openxmlformats.org"
RELATED = f"{SCHEMAS}/officeDocument/2006/relationships"
MAIN = f"{SCHEMAS}/wordprocessingml/2006/main"
W, R = "{" + MAIN + "}", "{" + RELATED + "}"
NAMESPACES = f'xmlns:w="{MAIN}" xmlns:r="{RELATED}" xmlns:v="urn:schemas-microsoft-com:vml"'
NAMESPACES += "".join(f' xmlns:w{n}="urn:w{n}"' for n in range(40))  # Word declares about as many.
RACES = [("York", 2024), ("Bath", 2025), ("Ely", 2026)]

def run(*args, code=0):
    done = subprocess.run([os.environ["PROGRAM"], *args], capture_output=True, text=True)
    assert done.returncode == code, (args, done.stderr)
    return done.stderr

def save(path, body, header="<w:p/>", address="a.org", media=b"logo"):
    def listing(rows):
        return f'<Relationships xmlns="{SCHEMAS}/package/2006/relationships">' + "".join(
            f'<Relationship Id="{kind}" Type="{RELATED}/{kind}" Target={quoteattr(target)}'
            + (' TargetMode="External"/>' if kind == "hyperlink" else "/>")
            for kind, target in rows) + "</Relationships>"

    section = '<w:sectPr><w:headerReference w:type="default" r:id="header"/></w:sectPr>'
    files = {
        "_rels/.rels": listing([("officeDocument", "word/document.xml"), ("core-properties", "core.xml")]),
        "core.xml": "<core>Secret</core>",
        "word/document.xml": f"<w:document {NAMESPACES}><w:body>{body}{section}</w:body></w:document>",
        "word/header1.xml": f"<w:hdr {NAMESPACES}>{header}</w:hdr>",
        "word/media/a.png": media,
        "word/_rels/document.xml.rels":
            listing([("header", "header1.xml"), ("hyperlink", address), ("image", "media/a.png")]),
    }
    types = "".join(f'<Override PartName="/{name}" ContentType="a/b"/>' for name in files)
    os.makedirs(os.path.dirname(path), exist_ok=True)
    with zipfile.ZipFile(path, "w", random.choice([0, 8]) if len(body) < 10**6 else 8) as archive:
        archive.writestr("[Content_Types].xml", f'<Types xmlns="{SCHEMAS}/package/2006/content-types">{types}</Types>')
        for name, contents in files.items():
            archive.writestr(name, contents)

# Checks the document, and returns its wording and its addresses.
def opened(path):
    archive = zipfile.ZipFile(path)
    names = archive.namelist()
    assert archive.testzip() is None and len(set(names)) == len(names)
    assert {row.get("PartName")[1:] for row in tree.fromstring(archive.read(names[0]))} == set(names[1:])
    rows = list(tree.fromstring(archive.read("word/_rels/document.xml.rels")))
    targets = {row.get("Id"): row.get("Target") for row in rows}
    assert len(targets) == len(rows)
    assert all(row.get("TargetMode") or posixpath.join("word", row.get("Target")) in names for row in rows)

    texts, addresses = [], set()
    for name in ["word/document.xml", "word/header1.xml"]:
        root = tree.fromstring(archive.read(name))
        for element in root.iter():
            tags = [child.tag.replace(W, "") for child in element]
            tag = element.tag.replace(W, "")
            assert element.get(R + "id", "header") in targets
            assert tag != "tc" or tags[-1] == "p"
            assert {"tbl": "tr", "tr": "tc", "hdr": "p", "txbxContent": "p"}.get(tag) in tags + [None]
            assert "pPr" not in tags[1:] and "rPr" not in tags[1:]
            assert "p" not in tags or tag in ["body", "tc", "hdr", "txbxContent", "sdtContent"]
            assert "r" not in tags or tag in ["p", "hyperlink", "sdtContent", "ins", "del"]
            assert tag != "t" or not re.search("[\t\n\r]", element.text)
            assert tag != "t" or element.text == element.text.strip() or element.attrib
            if tag == "hyperlink":
                addresses.add(targets[element.get(R + "id")])
        texts += [text_of(area) for area in root.iter() if area.tag.replace(W, "") in AREAS]
    return texts, addresses

AREAS = ["body", "hdr", "tc", "txbxContent"]

def text_of(element):
    inside = "".join(text_of(child) for child in element if child.tag.replace(W, "") not in AREAS)
    return {"p": inside + "\n", "t": element.text, "tab": "\t", "br": "\n"}.get(element.tag.replace(W, ""), inside)

# Cuts the text into runs at random, and wraps some of them as Word does.
def runs(text):
    output = ""
    while text:
        size = random.randint(1, 9)
        piece, text = text[:size], text[size:]
        style = random.choice(["", "<w:rPr><w:b/></w:rPr>"])
        output += random.choice([
            "@", "@", "@", '<w:proofErr w:type="spellStart"/>@', '<w:ins w:author="Secret">@</w:ins>',
            "<w:del><w:r><w:delText>Secret</w:delText></w:r></w:del>@",
            "<w:sdt><w:sdtPr/><w:sdtContent>@</w:sdtContent></w:sdt>",
        ]).replace("@", f'<w:r>{style}<w:t xml:space="preserve">{escape(piece)}</w:t></w:r>')
    return output

def paragraph(inside):
    return f'<w:p><w:pPr><w:jc w:val="both"/></w:pPr>{inside}</w:p>'

def table(rows):
    cells = ["".join(f"<w:tc>{paragraph(runs(cell))}</w:tc>" for cell in row) for row in rows]
    return "<w:tbl><w:tblPr/>" + "".join(f"<w:tr>{row}</w:tr>" for row in cells) + "</w:tbl>"

# Returns 20,000 made-up words, and this many lines of them.
def invented_text(line_count):
    words = ["".join(random.choices("abcdefghijklmnopqrstuvwxyz", k=7)) for _ in range(20000)]
    return words, [" ".join(random.choices(words, k=8)) for _ in range(line_count)]
