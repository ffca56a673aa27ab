// A document's XML as a tree. Its comments are dropped, and so is text beside an element, which in
// a document is only indentation.
import xml
import ./zip { Problem }

// `tag` has the prefix that Word uses for the namespace, as in w:p, whichever one is `written`.
pub data Name { tag: Text, written: Text }
pub data Attribute { name: Frozen<Name>, value: Text }

// Tells an element from the others in its document, once they're numbered.
pub type Id = Size

pub data Element {
  name: Frozen<Name>,
  attributes: List<Attribute> = [],
  children: List<Element> = [],
  text: Text = "",
  id: Id = 0,
}

const declaration_tag = "xmlns"

// A strict document has the second name of each pair.
table usual_prefix(uri: Str) -> Str {
  ""                                        => ""
  "http://schemas.openxmlformats.org/package/2006/relationships" => ""
  "http://schemas.openxmlformats.org/package/2006/content-types" => ""
  "http://schemas.openxmlformats.org/wordprocessingml/2006/main" => "w:"
  "http://purl.oclc.org/ooxml/wordprocessingml/main" => "w:"
  "http://schemas.openxmlformats.org/officeDocument/2006/relationships" => "r:"
  "http://purl.oclc.org/ooxml/officeDocument/relationships" => "r:"
  "http://schemas.openxmlformats.org/officeDocument/2006/math" => "m:"
  "http://purl.oclc.org/ooxml/officeDocument/math" => "m:"
  "http://schemas.openxmlformats.org/drawingml/2006/main" => "a:"
  "http://purl.oclc.org/ooxml/drawingml/main" => "a:"
  "http://schemas.openxmlformats.org/drawingml/2006/wordprocessingDrawing" => "wp:"
  "http://purl.oclc.org/ooxml/drawingml/wordprocessingDrawing" => "wp:"
  "http://schemas.microsoft.com/office/word/2010/wordprocessingDrawing" => "wp:"
  "http://schemas.openxmlformats.org/markup-compatibility/2006" => "mc:"
  "urn:schemas-microsoft-com:vml"           => "v:"
  "urn:schemas-microsoft-com:office:office" => "o:"
  "http://www.w3.org/XML/1998/namespace"    => "xml:"
  else                                      => "other:"
}

// Deeper XML would overflow the stack.
const max_depth = 1000

pub fn parse(bytes: [u8]) -> Element {
  source = decoded(bytes) else fail Problem.damaged
  read_root(source) catch xml.ParseError(_) { fail Problem.damaged }
}

fn decoded(bytes: [u8]) -> Text? {
  is_little = bytes.starts_with([0xff, 0xfe])
  if not is_little and not bytes.starts_with([0xfe, 0xff]) { return Text(try bytes.utf8()) }

  units = List.filled_by(bytes.size / 2, at => {
    if is_little { bytes.load_le16(2 * at) } else { bytes.load_be16(2 * at) }
  })

  // Its declaration would say that it's still UTF-16.
  text = Text.from_utf16(units[1..])
  if text.starts_with("<?xml ") { Text(try text.cut_text("?>").1) } else { text }
}

// The names that have been met, by how they're written. Few are written alike in two namespaces.
data Names { met: Map<Text, (Text, Frozen<Name>)> = Map() }

fn Names.get(edit self, uri: Str, written: Str) -> Frozen<Name> {
  if @met.get(written) is some((namespace, name)) and namespace == uri { return name }
  local = written.cut(':').1 else written
  name = Frozen.of(Name { tag: "{usual_prefix(uri)}{local}", written })
  @met[written] = (uri, name)
  name
}

fn read_root(source: Str) -> Element {
  var reader = xml.new_reader(source, xml.Limits { max_depth })
  var names = Names {}, open = List<Element>(), root: Element? = none
  while reader.next() is some(event) {
    match event {
      :open => open.push(opened(reader, edit names))
      :text => if edit open.last() is some(element) { element.text.add(reader.text()) }
      :close => {
        var done = open.pop() else panic("only what's open is closed")
        if not done.children.is_empty() { done.text = "" }
        if edit open.last() is some(parent) { parent.children.push(done) } else { root = done }
      }
    }
  }

  root else fail Problem.damaged
}

fn opened(reader: xml.Reader, edit names: Names) -> Element {
  var attributes = reader.declared_namespaces().map(namespace => {
    written = if namespace.prefix == "" { "xmlns" } else { "xmlns:{namespace.prefix}" }
    Attribute { name: Frozen.of(Name { tag: declaration_tag, written }), value: namespace.uri }
  })

  for given in reader.attributes() {
    attributes.push(Attribute {
      name: names.get(given.uri, given.qualified_name),
      value: given.value,
    })
  }

  Element { name: names.get(reader.uri, reader.qualified_name), attributes }
}

pub fn write(root: Element) -> Text {
  var output = `<?xml version="1.0" encoding="UTF-8" standalone="yes"?>` + "\r\n"
  add_element(edit output, root)
  output
}

fn add_element(edit output: Text, element: Element) {
  output.add("<{element.name.written}")
  for attribute in element.attributes {
    output.add(" {attribute.name.written}=\"")
    xml.add_escaped(edit output, attribute.value, in_attribute: true)
    output.push('"')
  }

  if element.children.is_empty() and element.text.is_empty() { return output.add("/>") }

  output.push('>')
  xml.add_escaped(edit output, element.text, in_attribute: false)
  for child in element.children { add_element(edit output, child) }
  output.add("</{element.name.written}>")
}

pub fn Element.tag(self) -> Str { @name.tag }

pub fn Element.child(self, tag: Str) -> read Element? {
  @children.first_where(child => child.tag() == tag)
}

pub fn Element.attribute(self, tag: Str) -> Str? {
  (try @attributes.first_where(attribute => attribute.name.tag == tag)).value
}

// Changes an attribute that the element has, or removes it if the value is none.
pub fn Element.change(edit self, tag: Str, value: Str?) {
  at = @attributes.find_where(attribute => attribute.name.tag == tag) else return
  if value is some(text) { @attributes[at].value = text } else { @attributes.remove(at) }
}

fn Element.declarations(self) -> List<Attribute> {
  @attributes.filter(attribute => attribute.name.tag == declaration_tag)
}

// Returns an empty element of this one's namespace, which may go inside it or in its place.
pub fn Element.relative(self, local: Str) -> Element {
  name = Name { tag: with_local(@name.tag, local), written: with_local(@name.written, local) }
  Element { name: Frozen.of(name), attributes: @declarations() }
}

fn with_local(name: Str, local: Str) -> Text {
  if name.cut(':') is (prefix, some(_)) { "{prefix}:{local}" } else { local }
}

// Returns the children, which take with them any namespaces that the element declared.
pub fn Element.unwrapped(take self) -> List<Element> {
  for declaration in @declarations() {
    for edit child in @children {
      if not child.attributes.any(own => own.name.written == declaration.name.written) {
        child.attributes.push(declaration)
      }
    }
  }

  take @children
}

// Calls `visit` with the element, and then with all that's in it.
pub fn Element.walk(self, visit: fn(Element)) {
  visit(self)
  for child in @children { child.walk(visit) }
}

// Removes the elements, at any depth, that `is_unwanted` picks.
pub fn Element.prune(edit self, is_unwanted: fn(Element) -> Bool) {
  @children.retain(child => not is_unwanted(child))
  for edit child in @children { child.prune(is_unwanted) }
}

// Gives the element and all that's in it the ids after `last`.
pub fn Element.number(edit self, edit last: Id) {
  last += 1
  @id = last
  for edit child in @children { child.number(edit last) }
}
