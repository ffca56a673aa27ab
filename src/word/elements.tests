const word = "http://schemas.openxmlformats.org/wordprocessingml/2006/main"

fn without_declaration(root: Element) -> Text { write(root).cut('\n').1 else "" }
fn again(source: Str) -> Text { without_declaration(parse(source)) }

test again {
  `<a xmlns:x="u" x:b="1"><c/><x:d> e </x:d></a>`    => `<a xmlns:x="u" x:b="1"><c/><x:d> e </x:d></a>`
  "\u{feff}<?xml version='1.0'?>\n<a>\n <b/>\n</a> " => "<a><b/></a>"
  "<a>Y<!-- note -->o<![CDATA[r&]]>&#107;</a>"       => "<a>Yor&amp;k</a>"
}

test "line ends are read as XML says" {
  root = parse("<a b='1\r\n2\t&#xA;'>1\r\n2\r&#13;</a>")
  expect root.attribute("b") == "1 2 \n" and root.text == "1\n2\n\r"
}

test "a tag doesn't depend on the prefix that was written" {
  root = parse(`<x:p xmlns:x="` + word + `" x:val="1"><x:p xmlns:x="u"/><x:r/></x:p>`)
  expect root.tag() == "w:p" and root.attribute("w:val") == "1"
  expect root.children.map(child => child.tag()) == ["other:p", "w:r"]
  expect parse(write(root.relative("t"))).tag() == "w:t"
  expect root.unwrapped().map(child => parse(write(child)).name.tag) == ["other:p", "w:r"]
}

test "UTF-16 is read in either order" {
  units = "\u{feff}<?xml version='1.0' encoding='UTF-16'?><a>Köln</a>".to_utf16()
  var bytes = List<u8>()
  if each(true, false) {
    for unit in units { bytes.put_le16(unit) }
  } else {
    for unit in units { bytes.put_be16(unit) }
  }

  expect parse(bytes).text == "Köln"
}

test "what isn't well formed is damaged" {
  source = each(
    "",
    "<a>",
    "<a></b>",
    "<a/><a/>",
    "<x:a/>",
    "<a b='' b=''/>",
    "<a>&e;</a>",
    "<a>&amp</a>",
    "<a>&#xd800;</a>",
    "<a b=c/>",
    "<a b='<'/>",
    "<a/>b",
    "</a>",
    "<a><!-- </a>",
    "<a><b xmlns:x='u'/><x:c/></a>",
    "<a>&#1;</a>",
    "<a>\u{1}</a>",
    "<!DOCTYPE a [<!ENTITY e 'York'>]><a>&e;</a>",
  )
  expect parse(source) fails Problem.damaged
}

test "XML may nest as deep as the limit" {
  nested = "<a>".repeat(max_depth - 1) + "<b/>" + "</a>".repeat(max_depth - 1)
  expect again(nested) == nested
  expect parse("<a>{nested}</a>") fails Problem.damaged
}

test "any text that XML can hold reads back, in an element or an attribute" (given: Text) {
  text = " <&\"\t\r\n]]>{given} "
  if not tags.is_valid(text) { return }
  var root = parse("<a b=''/>")
  root.text = text
  root.change("b", text)
  expect parse(write(root)) == root
}
