import ./papers { Attached, field, lines, runs }

fn wording(body: Str, attached: [Attached] = []) -> Text {
  of(parts.open(papers.document(body, attached))).wording()
}

test "how words are cut into pieces makes no difference" {
  expect wording(lines(each("In 2024\n\n go ", "I~n 20~*24\n\n ~go~ "))) == "In 2024\n\n go \n"
}

test "the wording has the tables, links, headers and notes" {
  body = "<w:p>{papers.linked("Enter")}<w:r><w:footnoteReference w:id='1'/></w:r></w:p>"
    + papers.table_of(["Start|Nine\nsharp"])
    + papers.with_header
  attached = [
    papers.link_to("a.org/york"),
    papers.header("Marathon"),
    papers.footnotes(["Or post"]),
  ]
  expect wording(body, attached) == "Enter\na.org/york\nStart\nNine\nsharp\nMarathon\n\nOr post\n"
}

test "a text box's words are apart from those of its paragraph" {
  box = "<w:r><w:pict><w:txbxContent>{lines("Note")}</w:txbxContent></w:pict></w:r>"
  expect wording("<w:p>{runs("Yo")}{box}{runs("rk")}</w:p>") == "York\nNote\n"
}

test "tabs and line breaks count, but not tab stops or page breaks" {
  expect wording(
    "<w:p><w:pPr><w:tabs><w:tab/></w:tabs></w:pPr><w:r><w:t>a</w:t><w:tab/><w:t>b</w:t><w:br/>"
      + "<w:t>c</w:t><w:softHyphen/><w:t>d</w:t><w:br w:type='page'/></w:r></w:p>"
  ) == "a\tb\ncd\n"
}

fn of_field(code: Str, shown: Str) -> Text { wording("<w:p>{field(code, shown)}</w:p>") }

test of_field {
  ` HYPER~LINK "a.org/yo~rk" \o "Tip" `, "Enter" => "Enter\na.org/york\n"
  `hyperlink a.org`, "Enter"                     => "Enter\na.org\n"
  `HYPERLINK \l "_Toc1"`, "Rules"                => "Rules\n"
  " PAGE ", "2"                                  => "\n"
  "DATE", "2024"                                 => "2024\n"
}

test "an address has its fragment, and its markers as they were typed" {
  body = "<w:p><w:hyperlink r:id='l' w:anchor='map'/></w:p>"
  expect wording(body, [papers.link_to("a/%7b%7btown%7Cslug%7d%7d")])
    == "\n" + `a/{{town|slug}}#map` + "\n"
  expect wording(body, [papers.link_to("a/%7b1%7d")]) == "\na/%7b1%7d#map\n"
}
