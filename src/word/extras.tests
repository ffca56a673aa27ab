import ./documents
import ./papers { Attached, image, lines, picture, runs }

fn extras_of(body: Str, attached: [Attached] = [], loose: [(Str, Str)] = []) -> List<Extra> {
  documents.read(papers.document(body, attached, loose)).extras
}

fn without_extras(body: Str, attached: [Attached] = []) -> List<u8> {
  document = documents.read(papers.document(body, attached))
  var opened = documents.cleaned(document.open()), changes = Edits {}
  for extra in document.extras { extra.note_removed(edit changes) }
  opened.apply(changes)
  opened.drop_unused()
  opened.write()
}

fn mentions(bytes: [u8], text: Str) -> Bool {
  papers.unpacked(bytes).any((_, source) => source.contains(text))
}

test "text that's tucked away is found, and can be removed without the wording" {
  place = papers.hiding_places[each(0..papers.hiding_places.size)]
  bytes = without_extras("<w:p>{runs("Go")}{place.replace("@", "York")}</w:p>")
  expect not mentions(bytes, "York") and documents.read(bytes).wording.starts_with("Go\n")
}

test "a picture goes with its frame, but not with the group or the shape that it's in" {
  attached = [image("map", "York")]
  alone = without_extras("<w:p>{picture("map")}</w:p>", attached)
  expect papers.body_of(alone) == "<w:p/>" and not mentions(alone, "York")

  box = "<w:txbxContent>{lines("Note")}</w:txbxContent>"
  group = "<w:p><w:r><w:drawing><x:wgp>@</x:wgp></w:drawing></w:r></w:p>"
  blip = "<a:blip r:embed='map'/>"
  members = "<pic:pic>{blip}</pic:pic><x:wsp><a:blipFill>{blip}</a:blipFill>{box}</x:wsp>"
  expect papers.body_of(without_extras(group.replace("@", members), attached))
    == group.replace("@", "<x:wsp><a:noFill/>{box}</x:wsp>")
}

test "a list loses its words and its picture, and keeps its numbers" {
  contents = papers.sheet(
    "w:numbering",
    "<w:numPicBullet w:numPicBulletId='0'><w:pict><v:imagedata r:id='a'/></w:pict></w:numPicBullet>"
      + "<w:lvl><w:lvlText w:val='York %1'/><w:lvlText w:val='(%1)'/><w:lvlPicBulletId w:val='0'/></w:lvl>",
  )
  bytes =
    without_extras("<w:p/>", [Attached { id: "n", kind: "numbering", name: "n.xml", contents }])
  expect mentions(bytes, `><w:lvl><w:lvlText w:val="%1."/><w:lvlText w:val="(%1)"/></w:lvl>`)
  expect not mentions(bytes, "Bullet")
}

fn chart_keys(name: Str, workbook: Str) -> List<Text> {
  listing = papers.relationships([image("book", "")])
  extras_of(
    "<w:p><w:r><w:drawing><x:chart r:id='c'/></w:drawing></w:r></w:p>",
    [Attached { id: "c", kind: "chart", name, contents: "<chart/>" }],
    [("word/_rels/{name}.rels", listing), ("word/media/book.png", workbook)],
  )[0].keys
}

test "an attachment is known by its bytes and those of all that it leads to" {
  expect chart_keys("a.xml", "York") == chart_keys("b.xml", "York")
  expect chart_keys("a.xml", "York") != chart_keys("a.xml", "Bath")
}

expect extras_of("<w:p>{papers.field(`PAGE \* Arabic \* MERGEFORMAT`, "")}</w:p>").is_empty()
expect key_of(` PAGEREF  _Toc123 \h `) == "PAGEREF _Toc"
