import ./papers { Attached, lines, runs }

fn filled(body: Str, value: Str, attached: [Attached] = []) -> Document {
  fill(documents.read(papers.document(body, attached)), marker => marker.style.spell(value))
}

test "a marker is filled however it's cut up, and its first character says how the value looks" {
  expect papers.body_of(filled(lines(`To ~*{~{to~wn|upper}~}.`), "Ely").bytes)
    == lines("To ~*ELY~.")
}

test "braces, remarks and values are read as they are in a text" {
  expect filled(lines(`{~{~!a}} {{{b}}}{{#2}}`), `{{c}}`).wording == `{{a}} {{{c}}}` + "\n"
  expect filled(lines(each(`{{a`, `{{a b}}`, "\{\{a\nb}}")), "") fails markers.BadMarker { .. }
}

test "markers are filled wherever there's wording, and in both copies of a text box" {
  body = "<w:p>{papers.text_box(`{{a}}`)}{papers.linked("go")}"
    + "<w:r><w:footnoteReference w:id='1'/></w:r></w:p>"
    + papers.table_of([`{{a}}|{{a}}`])
    + papers.with_header
  attached = [papers.link_to(`to/{{a}}`), papers.header(`{{a}}`), papers.footnotes([`{{a}}`])]
  whole = papers.unpacked(filled(body, "Ely", attached).bytes).values().join("")
  expect whole.count("Ely") == 7 and not whole.contains(`{{`)
}

test "a marker that was deleted needs no value" {
  body = "<w:p><w:del>{runs(`{{gone`)}</w:del><w:ins>{runs(`{{a}}`)}</w:ins></w:p>"
  expect filled(body, "Ely").wording == "Ely\n"
}

test "a value comes out as it was typed, or else is refused" (given: Text) {
  value = " & <\t{given}\r\n "
  bare = value.replace("\r\n", "\n")
  is_plain = bare.chars.all(c => {
    c is '\t' | '\n'
      or Int(c) is 0x20..=0x7e | 0xa0..=0xfffd | 0x10000..=0x10fe7f | 0x10ff00..=0x10ffff
  })

  if is_plain {
    expect filled(lines(`a{{b}}c`), value).wording == "a{bare}c\n"
  } else {
    expect filled(lines(`a{{b}}c`), value) fails Misfit.value("b")
  }
}

test "no document can hold another control character, or a byte that isn't UTF-8" {
  value = each("\u{0}", "\u{b}", "\r", "\u{1b}", "\u{7f}", "\u{85}", "\u{ffff}", "\u{10FEF6}")
  expect filled(lines(`{{b}}`), "a{value}") fails Misfit.value("b")
}

test "an address is one line, and a field's has no quotes" {
  link = "<w:p>{papers.linked("go")}</w:p>"
  field = "<w:p>{papers.field(`HYPERLINK "{{b}}"`, "go")}</w:p>"
  attached = [papers.link_to(`{{b}}`)]
  expect filled(each(link, field), each("a\nb", "a\tb"), attached) fails Misfit.value("b")
  expect filled(field, each(`"`, `\`)) fails Misfit.value("b")
  expect filled(link, `"&\`, attached).wording == "go\n" + `"&\` + "\n"
}

test "a paragraph can't end inside the reading of a word" {
  body = "<w:p><w:r><w:ruby><w:rt>{runs(`{{b}}`)}</w:rt></w:ruby></w:r></w:p>"
  expect filled(body, "a").wording == "a\n"
  expect filled(body, "a\nb") fails Misfit.value("b")
}

test "the check notices other wording, even if it has only moved to another cell" {
  starter = documents.read(papers.document(papers.table_of([`{{a}}|x`])))
  spellings = Map.of_pairs([(Marker { blank: "a" }, Text("Ely"))])
  expect checked(papers.document(papers.table_of(["Ely|x"])), starter, spellings).wording
    == "Ely\nx\n"
  wrong = papers.table_of([each("Ely |x", "Ely\nx", "x|Ely", `{{a}}|x`)])
  expect checked(papers.document(wrong), starter, spellings) fails Misfit.garbled
}
