import ./documents
import ./papers { Attached, lines, runs }

fn cleaned(body: Str, attached: [Attached] = [], loose: [(Str, Str)] = []) -> List<u8> {
  var opened = documents.cleaned(documents.read(papers.document(body, attached, loose)).open())
  opened.drop_unused()
  opened.write()
}

fn part(kind: Str, name: Str) -> Attached { Attached { id: name, kind, name, contents: "York" } }

test "comments, properties, the preview and parts that nothing shows are removed" {
  body = "<w:p><w:commentRangeStart w:id='1'/>{runs("Go")}<w:commentRangeEnd w:id='1'/>"
    + "<w:r><w:commentReference w:id='1'/></w:r></w:p>"
  attached = [
    part("comments", "York-comments.xml"),
    part("core-properties", "/docProps/core.xml"),
    part("thumbnail", "/docProps/thumbnail.jpeg"),
    part("customXml", "item1.xml"),
    part("image", "media/York.png"),
    papers.header("York"),
    papers.link_to("York"),
  ]

  bytes = cleaned(body, attached, [("York.txt", "York")])
  expect papers.body_of(bytes) == lines("Go")
  expect papers.unpacked(bytes).size == 4
  expect papers.unpacked(bytes).all((_, source) => not source.contains("York"))
}

test "what the body shows stays, with all that it needs" {
  body = "<w:p><w:r><w:drawing><x:relIds r:dm='data.xml'/></w:drawing></w:r></w:p>"
  attached = [
    Attached { ..part("diagramData", "data.xml"), contents: `<a relId="drawing.xml"/>` },
    part("diagramDrawing", "drawing.xml"),
    part("diagramDrawing", "other.xml"),
    Attached { ..part("styles", "styles.xml"), contents: "<s/>" },
  ]

  loose: List<(Str, Str)> = [("word/a.png", "")]
  listing = papers.relationships([part("image", "a.png")])
  files = papers.unpacked(cleaned(body, attached, loose + [("word/_rels/data.xml.rels", listing)]))
  expect files.keys()[4..].join(" ")
    == "word/data.xml word/drawing.xml word/styles.xml word/a.png word/_rels/data.xml.rels"
}

test "a text box and an emoji are each in the wording once" {
  emoji = "<w:r><mc:AlternateContent><mc:Choice Requires='x'><x:symEx/></mc:Choice>"
    + "<mc:Fallback><w:t>🏃</w:t></mc:Fallback></mc:AlternateContent></w:r>"
  body = "<w:p>{papers.text_box("Note")}{emoji}</w:p>"
  expect documents.read(papers.document(body)).wording == "🏃\nNote\n"
  expect papers.body_of(cleaned(body)).count("Note") == 1
}

test "a link to a part doesn't keep that part" {
  link = Attached { ..papers.link_to("map.png"), contents: "York" }
  expect not papers.unpacked(cleaned("<w:p>{papers.linked("Map")}</w:p>", [link]))
    .has("word/map.png")
}
