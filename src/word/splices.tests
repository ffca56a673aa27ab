import ./papers { Attached, lines, runs }
import ./parts

// Replaces `wanted` in each area that has it.
fn replaced(body: Str, wanted: Str, text: Str, attached: [Attached] = []) -> List<u8> {
  var document = parts.open(papers.document(body, attached)), changes = Edits {}
  outline.of(document).walk(area => if area.text.find_bytes(wanted) is some(start) {
    note(area, [Splice { start, end: start + wanted.size, text }], edit changes)
  })

  document.apply(changes)
  document.write()
}

fn body_with(body: Str, wanted: Str, text: Str) -> Text {
  papers.body_of(replaced(body, wanted, text))
}

fn wording(bytes: [u8]) -> Text { outline.of(parts.open(bytes)).wording() }

test "new text looks like the first character that it replaces" {
  expect body_with(lines("To ~*Y~or~k now"), "York", " A & <B> ") == lines("To ~* A & <B> ~ now")
  expect body_with(lines("Y~*ork"), "York", "") == "<w:p/>"
}

test "a tab is Word's own" {
  expect body_with(lines("x"), "x", "\t") == "<w:p><w:r><w:tab/></w:r></w:p>"
}

const centered = "<w:pPr><w:jc/></w:pPr>"
const last_of_section = "<w:pPr><w:jc/><w:sectPr/></w:pPr>"

test "a line end starts a paragraph like the one that it's in, and only the last ends a section" {
  expect body_with("<w:p x:paraId='1'>{last_of_section}{runs("a~*x~b")}</w:p>", "x", "1\n\n2")
    == "<w:p x:paraId='1'>{centered}{runs("a~*1")}</w:p><w:p>{centered}</w:p>"
      + "<w:p>{last_of_section}{runs("*2~b")}</w:p>"
}

test "a link goes on in the next paragraph, and a content control becomes plain text" {
  link = "<w:p><w:hyperlink w:anchor='top'>{runs("x")}</w:hyperlink></w:p>"
  expect body_with(link, "x", "x\nx") == link + link
  control = "<w:sdt><w:sdtPr><w:text/></w:sdtPr><w:sdtContent>@</w:sdtContent></w:sdt>"
  body = each(control.replace("@", lines("x")), "<w:p>{control.replace("@", runs("x"))}</w:p>")
  expect body_with(body, "x", "1\n2") == lines("1\n2") and body_with(body, "y", "") == body
}

test "paragraphs that are replaced leave the layout of the words that stay" {
  body = "<w:p>{runs("a")}</w:p><w:p>{centered}{runs("b")}</w:p>"
  expect body_with(body, "a\n", "x") == "<w:p>{centered}{runs("x~b")}</w:p>"
  expect body_with(body, "\nb", "x") == lines("a~x")
  expect body_with(body, "a\nb", "x") == lines("x")
}

test "a section's end is never removed" {
  section = "<w:p>{last_of_section}</w:p>"
  expect body_with(lines("a") + section + lines("b"), "a\n\nb", "x")
    == "<w:p>{last_of_section}{runs("x")}</w:p><w:p/>"
}

test "an address is changed however the link is stored, and the old one is gone" {
  link = each(
    papers.linked("go"),
    "<w:hyperlink r:id='l' w:anchor='map'>{runs("go")}</w:hyperlink>",
    papers.field(`HYPERLINK "a/yo~rk" \o "Tip"`, "go"),
    `<w:fldSimple w:instr='HYPERLINK a/york'>` + runs("go") + "</w:fldSimple>",
  )
  bytes = replaced("<w:p>{link}</w:p>", "york", "b & c", [papers.link_to("a/york")])
  expect wording(bytes) == "go\na/b & c{if link.contains("map") { "#map" } else { "" }}\n"
  expect papers.unpacked(bytes).all((_, source) => not source.contains("york"))
}

type Bit = letter | new_run | paragraph | tab | line_break | link | control

test "any splice gives just the wording that it should" (
  bits: List<Bit>,
  from: u8,
  count: u8,
  put: List<Bit>,
) {
  body = "<w:p><w:r>"
    + bits
      .map(bit => match bit {
        :letter => "<w:t>ab</w:t>"
        :new_run => "</w:r><w:r><w:rPr><w:b/></w:rPr>"
        :paragraph => "</w:r></w:p><w:p><w:r>"
        :tab => "<w:tab/>"
        :line_break => "<w:br/>"
        :link => "</w:r><w:hyperlink>{runs("cd")}</w:hyperlink><w:r>"
        :control => "</w:r><w:sdt><w:sdtContent>{runs("ef")}</w:sdtContent></w:sdt><w:r>"
      })
      .join("")
    + "</w:r></w:p>"
  text = put
    .map(bit => match bit {
      :paragraph => "\n"
      :tab => "\t"
      else => " "
    })
    .join("")

  var document = parts.open(papers.document(body)), changes = Edits {}
  area = outline.of(document).inner[0]
  start = Int(from) % area.text.size
  end = start + Int(count) % (area.text.size - start)
  note(area, [Splice { start, end, text }], edit changes)
  document.apply(changes)
  expect wording(document.write()) == area.text[..start] + text + area.text[end..]
}

expect body_with(lines("a\nb"), "a\n", "1\n2") == lines("1\n2~b")

test "a paragraph can be put on either side of a table" {
  table = papers.table_of(["a"])
  var document = parts.open(papers.document(table)), changes = Edits {}
  id = outline.of(document).inner[0].inner[0].ids[0]
  changes.beside[(id, :before)] = "x"
  changes.beside[(id, :after)] = "y"
  document.apply(changes)
  expect papers.body_of(document.write()) == lines("x") + table + lines("y")
}
