import ./papers { Attached }
import ./parts

// In these, <a> stands for a run that says a.
fn spelled_out(body: Str) -> Text {
  body.replace("<a>", papers.runs("a")).replace("<b>", papers.runs("b"))
}

fn accepted(body: Str) -> Text {
  written = papers.body_of(parts.open(papers.document(spelled_out(body))).write())
  written.replace(papers.runs("a"), "<a>").replace(papers.runs("b"), "<b>")
}

test "what was deleted or moved away goes, and what was put in stays" {
  (gone, added) = each(("del", "ins"), ("moveFrom", "moveTo"))
  expect accepted("<w:p><w:{gone}><a></w:{gone}><w:{added} w:author='Ann'><b></w:{added}></w:p>")
    == "<w:p><b></w:p>"
  expect accepted("<w:p><w:ins><w:{gone}><a></w:{gone}></w:ins></w:p>") == "<w:p/>"
}

test "who changed the layout is forgotten" {
  expect accepted(
    "<w:p><w:pPr><w:jc/><w:pPrChange w:author='Ann'><w:pPr/></w:pPrChange></w:pPr>"
      + "<w:moveToRangeStart w:author='Ann'/><x:customXmlConflictInsRangeStart w:author='Ann'/><a></w:p>"
  ) == "<w:p><w:pPr><w:jc/></w:pPr><a></w:p>"
}

const deleted_end = "<w:pPr><w:rPr><w:del/></w:rPr></w:pPr>"
const table = "<w:tbl><w:tr><w:tc><w:p><b></w:p></w:tc></w:tr></w:tbl>"

test "a paragraph whose end was deleted runs on into the next" {
  expect accepted("<w:p>{deleted_end}<a></w:p>".repeat(2) + "<w:p><w:pPr><w:jc/></w:pPr><b></w:p>")
    == "<w:p><w:pPr><w:jc/></w:pPr><a><a><b></w:p>"
  expect accepted("<w:p>{deleted_end}<w:del><a></w:del></w:p>{table}") == table
  expect accepted("<w:p>{deleted_end}<a></w:p>{table}")
    == "<w:p><w:pPr><w:rPr/></w:pPr><a></w:p>{table}"
}

test "a table goes with its last row, and a cell still ends in a paragraph" {
  deleted_row = "<w:tr><w:trPr><w:del/></w:trPr><w:tc><w:p><a></w:p></w:tc></w:tr>"
  expect accepted(table.replace("<w:tr>", "{deleted_row}<w:tr>")) == table
  expect accepted("<w:tbl>{deleted_row}</w:tbl><w:sectPr/>") == "<w:p/><w:sectPr/>"
  expect accepted("<w:tbl><w:tr><w:tc>{table}<w:p>{deleted_end}</w:p></w:tc></w:tr></w:tbl>")
    == "<w:tbl><w:tr><w:tc>{table}<w:p/></w:tc></w:tr></w:tbl>"
}

test "a note goes with the mark that referred to it" {
  kept = "<w:r><w:footnoteReference w:id='2'/></w:r>"
  body = "<w:p><w:del><w:r><w:footnoteReference w:id='1'/></w:r></w:del>{kept}</w:p>"
  bytes = papers.document(body, [papers.footnotes(["York", "Bath"])])
  files = papers.unpacked(parts.open(bytes).write())
  notes = files.get("word/footnotes.xml") else panic("no notes")
  expect notes.contains("separator") and notes.contains("Bath") and not notes.contains("York")
}

test "a deleted section's header goes with it" {
  body = "<w:p><w:pPr><w:rPr><w:del/></w:rPr>{papers.with_header}</w:pPr></w:p><w:p/>"
  expect parts.open(papers.document(body, [papers.header("York")])).sheets.size == 1
}

test "the notes that the settings name are left as they are" {
  contents = papers.sheet("w:settings", "<w:footnotePr><w:footnote w:id='0'/></w:footnotePr>")
  bytes =
    papers.document("<w:p/>", [Attached { id: "s", kind: "settings", name: "s.xml", contents }])
  expect papers.unpacked(parts.open(bytes).write()).get("word/s.xml") is some(saved)
    and saved.contains(`<w:footnotePr><w:footnote w:id="0"/></w:footnotePr>`)
}
