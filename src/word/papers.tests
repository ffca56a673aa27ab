// Word documents for tests.
import ./zip

// A part that the body refers to by `id`. A link has an address for its name, and no contents.
pub data Attached { id: Text, kind: Text, name: Text, contents: Text? = none }

const schemas = "http://schemas.openxmlformats.org"

const namespaces: List<(Text, Text)> = [
  ("w", "{schemas}/wordprocessingml/2006/main"),
  ("r", "{schemas}/officeDocument/2006/relationships"),
  ("m", "{schemas}/officeDocument/2006/math"),
  ("a", "{schemas}/drawingml/2006/main"),
  ("pic", "{schemas}/drawingml/2006/picture"),
  ("wp", "{schemas}/drawingml/2006/wordprocessingDrawing"),
  ("mc", "{schemas}/markup-compatibility/2006"),
  ("x", "http://schemas.microsoft.com/office/word/2010/wordprocessingShape"),
  ("v", "urn:schemas-microsoft-com:vml"),
  ("o", "urn:schemas-microsoft-com:office:office"),
]

// The XML may have ' for ", so that it needs no escapes here.
pub fn sheet(root: Str, inside: Str) -> Text {
  declarations = namespaces.map(((prefix, uri)) => " xmlns:{prefix}='{uri}'").join("")
  "<{root}{declarations}>{inside}</{root}>"
}

pub fn relationships(attached: [Attached]) -> Text {
  rows = attached.map(part => {
    mode = if part.contents is none { " TargetMode='External'" } else { "" }
    "<Relationship Id='{part.id}' Type='{schemas}/officeDocument/2006/relationships/{part.kind}' "
      + "Target=\"{escaped(part.name).replace("\"", "&quot;")}\"{mode}/>"
  })

  "<Relationships xmlns='{schemas}/package/2006/relationships'>{rows.join("")}</Relationships>"
}

// Attached parts whose names begin with / belong to the whole document, as its properties do.
// `loose` files are added with no relationship.
pub fn document(body: Str, attached: [Attached] = [], loose: [(Str, Str)] = []) -> List<u8> {
  main = Attached {
    id: "main",
    kind: "officeDocument",
    name: "/word/document.xml",
    contents: sheet("w:document", "<w:body>{body}</w:body>"),
  }

  all = [main] + attached
  var files = List<zip.File>(), types = ""
  for part in all {
    contents = part.contents else continue
    name = part.name.strip_prefix("/").map(name => Text(name)) else "word/{part.name}"
    files.push(zip.File.new(name, contents))
    types.add("<Override PartName='/{name}' ContentType='application/xml'/>")
  }

  zip.write(
    [
      zip.File.new(
        "[Content_Types].xml",
        "<Types xmlns='{schemas}/package/2006/content-types'>{types}</Types>",
      ),
      zip.File.new("_rels/.rels", relationships(all.filter(part => part.name.starts_with("/")))),
      zip.File.new(
        "word/_rels/document.xml.rels",
        relationships(all.filter(part => not part.name.starts_with("/"))),
      ),
    ]
      + files
      + loose.map(((name, contents)) => zip.File.new(name, contents))
  )
}

pub fn escaped(text: Str) -> Text {
  text.replace("&", "&amp;").replace("<", "&lt;").replace(">", "&gt;")
}

// Each ~ starts a new run, and a run that begins with * is bold.
pub fn runs(text: Str) -> Text {
  text.split('~')
    .filter(run => run != "")
    .map(run => {
      style = if run.starts_with("*") { "<w:rPr><w:b/></w:rPr>" } else { "" }
      "<w:r>{style}<w:t xml:space='preserve'>{escaped(run.trim_prefix("*"))}</w:t></w:r>"
    })
    .join("")
}

// A tracked change.
pub fn deleted(text: Str) -> Text {
  "<w:del w:author='Office'><w:r><w:delText>{text}</w:delText></w:r></w:del>"
}

// Each line is a paragraph.
pub fn lines(text: Str) -> Text {
  text.split('\n').map(line => "<w:p>{runs(line)}</w:p>").join("")
}

pub fn header(text: Str) -> Attached {
  Attached { id: "h", kind: "header", name: "header1.xml", contents: sheet("w:hdr", lines(text)) }
}

pub const with_header = "<w:sectPr><w:headerReference w:type='default' r:id='h'/></w:sectPr>"

// Returns what each file in the archive says.
pub fn unpacked(bytes: [u8]) -> Map<Text, Text> {
  Map.of(zip.read(bytes), file => (file.name, file.contents().utf8_lossy()))
}

// Returns the body's XML, spelled as it is in the tests.
pub fn body_of(bytes: [u8]) -> Text {
  files = unpacked(bytes)
  source = files.get("word/document.xml") else panic("there's no body")
  (source.cut_text("<w:body>").1 else "").cut_text("</w:body>").0.replace("\"", "'")
}

// The notes' ids count from 1.
pub fn footnotes(texts: [Str]) -> Attached {
  var notes =
    "<w:footnote w:type='separator' w:id='0'><w:p><w:r><w:separator/></w:r></w:p></w:footnote>"
  for index, text in texts {
    notes.add("<w:footnote w:id='{index + 1}'>{lines(text)}</w:footnote>")
  }

  Attached {
    id: "f",
    kind: "footnotes",
    name: "footnotes.xml",
    contents: sheet("w:footnotes", notes),
  }
}

// Each row has a | between its cells.
pub fn table_of(rows: [Str]) -> Text {
  written = rows.map(row => row.split('|').map(cell => "<w:tc>{lines(cell)}</w:tc>").join(""))
  "<w:tbl><w:tblPr/>" + written.map(cells => "<w:tr>{cells}</w:tr>").join("") + "</w:tbl>"
}

// A run with a text box in it, which Word stores twice.
pub fn text_box(text: Str) -> Text {
  content = "<w:txbxContent>{lines(text)}</w:txbxContent>"
  "<w:r><mc:AlternateContent><mc:Choice Requires='x'><w:drawing><x:txbx>{content}</x:txbx></w:drawing>"
    + "</mc:Choice><mc:Fallback><w:pict><v:textbox>{content}</v:textbox></w:pict></mc:Fallback>"
    + "</mc:AlternateContent></w:r>"
}

// Each ~ starts a new piece of the code.
pub fn field(code: Str, shown: Str) -> Text {
  pieces = code.split('~').map(piece => "<w:r><w:instrText>{escaped(piece)}</w:instrText></w:r>")
  field_mark("begin") + pieces.join("") + field_mark("separate") + runs(shown) + field_mark("end")
}

fn field_mark(kind: Str) -> Text { "<w:r><w:fldChar w:fldCharType='{kind}'/></w:r>" }

pub fn link_to(address: Str) -> Attached { Attached { id: "l", kind: "hyperlink", name: address } }
pub fn linked(text: Str) -> Text { "<w:hyperlink r:id='l'>{runs(text)}</w:hyperlink>" }

pub fn image(id: Str, contents: Str) -> Attached {
  Attached { id, kind: "image", name: "media/{id}.png", contents }
}

// A run that shows the image with this id.
pub fn picture(id: Str) -> Text {
  "<w:r><w:drawing><wp:inline><wp:docPr id='1' name='Picture'/><pic:pic><pic:blipFill>"
    + "<a:blip r:embed='{id}'/></pic:blipFill></pic:pic></wp:inline></w:drawing></w:r>"
}

// Ways for a paragraph to hold text that isn't wording. Each has @ for that text.
pub const hiding_places: List<Text> = [
  "<w:r><w:drawing><wp:docPr id='1' name='@' descr='@ map' title='@'/></w:drawing></w:r>",
  "<w:r><w:drawing><a:p><a:r><a:t>@</a:t></a:r></a:p></w:drawing></w:r>",
  "<w:r><w:pict><v:shape id='@' alt='@' href='@'><v:textpath string='@'/></v:shape></w:pict></w:r>",
  "<w:bookmarkStart w:id='1' w:name='@'/><w:bookmarkEnd w:id='1'/>",
  "<w:hyperlink w:anchor='@' w:tooltip='@'/>",
  "<w:sdt><w:sdtPr><w:alias w:val='@'/><w:tag w:val='@'/><w:comboBox w:lastValue='@'>"
    + "<w:listItem w:displayText='@' w:value='1'/></w:comboBox></w:sdtPr><w:sdtContent/></w:sdt>",
  "<w:r><w:fldChar w:fldCharType='begin'><w:ffData><w:name w:val='@'/>"
    + "<w:textInput><w:default w:val='@'/></w:textInput></w:ffData></w:fldChar></w:r>"
    + field_mark("end"),
  field(`XE "@"`, ""),
  field("PAGEREF @", ""),
  field(`HYPERLINK "a.org" \o "@"`, ""),
  "<w:fldSimple w:instr='MERGEFIELD @'/>",
  "<w:r><w:instrText>@</w:instrText></w:r>",
  "<m:oMathPara><m:oMath><m:r><m:t>@</m:t></m:r></m:oMath></m:oMathPara>",
  "<x:unknown>@</x:unknown>",
]
