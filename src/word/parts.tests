import ./papers { Attached }

fn letter() -> List<u8> {
  papers.document(papers.lines("York") + papers.with_header, [
    papers.header("Marathon"),
    Attached { id: "unused", kind: "header", name: "header2.xml", contents: "<hdr/>" },
    Attached {
      id: "s",
      kind: "styles",
      name: "Styles.xml",
      contents: "<?xml version='1.0'?><s/> ",
    },
    Attached { id: "i", kind: "image", name: "media/logo.png", contents: "logo" },
  ])
}

test "the sheets are the body, the headers that it uses, and its layout" {
  expect open(letter()).sheets.map((name, sheet) => "{name}: {sheet.kind}")
    == ["word/document.xml: body", "word/header1.xml: header default", "word/styles.xml: styles"]
}

test "a document that's written again has the same parts" {
  written = open(letter()).write()
  files = papers.unpacked(written)
  expect files.keys() == papers.unpacked(letter()).keys()
  expect papers.body_of(written) == papers.body_of(letter())
  expect files.get("word/Styles.xml") == "<?xml version='1.0'?><s/> "
  expect open(written).write() == written
}

test "a document whose wording can't all be read is damaged" {
  name = each("[Content_Types].xml", "_rels/.rels", "word/document.xml", "word/header1.xml")
  var files = zip.read(letter())
  twin = files.remove(files.find_where(file => file.name == name) else panic("no such file"))
  files.append(each([], [zip.File.new(name, "<a>")], [twin, twin]))
  expect open(zip.write(files)) fails Problem.damaged
}
