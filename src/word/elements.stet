// A document's XML as a tree. Its comments are dropped, and so is text beside an element, which in
// a document is only indentation.
import ./tags
import ./zip { Problem }

// `tag` has the prefix that Word uses for the namespace, as in w:p, whichever one is `written`.
pub data Name { tag: Text, written: Text }
pub data Attribute { name: Frozen<Name>, value: Text }

// Tells an element from the others in its document, once they're numbered.
pub type Id = Size

pub data Element {
  name: Frozen<Name>,
  attributes: List<Attribute> = [],
  children: List<Element> = [],
  text: Text = "",
  id: Id = 0,
}

const declaration_tag = "xmlns"

// A strict document has the second name of each pair.
table usual_prefix(uri: Str) -> Str {
  ""                                        => ""
  "http://schemas.openxmlformats.org/package/2006/relationships" => ""
  "http://schemas.openxmlformats.org/package/2006/content-types" => ""
  "http://schemas.openxmlformats.org/wordprocessingml/2006/main" => "w:"
  "http://purl.oclc.org/ooxml/wordprocessingml/main" => "w:"
  "http://schemas.openxmlformats.org/officeDocument/2006/relationships" => "r:"
  "http://purl.oclc.org/ooxml/officeDocument/relationships" => "r:"
  "http://schemas.openxmlformats.org/officeDocument/2006/math" => "m:"
  "http://purl.oclc.org/ooxml/officeDocument/math" => "m:"
  "http://schemas.openxmlformats.org/drawingml/2006/main" => "a:"
  "http://purl.oclc.org/ooxml/drawingml/main" => "a:"
  "http://schemas.openxmlformats.org/drawingml/2006/wordprocessingDrawing" => "wp:"
  "http://purl.oclc.org/ooxml/drawingml/wordprocessingDrawing" => "wp:"
  "http://schemas.microsoft.com/office/word/2010/wordprocessingDrawing" => "wp:"
  "http://schemas.openxmlformats.org/markup-compatibility/2006" => "mc:"
  "urn:schemas-microsoft-com:vml"           => "v:"
  "urn:schemas-microsoft-com:office:office" => "o:"
  "http://www.w3.org/XML/1998/namespace"    => "xml:"
  else                                      => "other:"
}

// Deeper XML would overflow the stack.
const max_depth = 1000

pub fn parse(bytes: [u8]) -> Element {
  source = decoded(bytes) else fail Problem.damaged
  if not tags.is_valid(source) { fail Problem.damaged }
  read_root(source.trim_prefix("\u{feff}"))
}

fn decoded(bytes: [u8]) -> Text? {
  is_little = bytes.starts_with([0xff, 0xfe])
  if not is_little and not bytes.starts_with([0xfe, 0xff]) { return Text(try bytes.utf8()) }

  units = List.filled_by(bytes.size / 2, at => {
    if is_little { bytes.load_le16(2 * at) } else { bytes.load_be16(2 * at) }
  })

  Text.from_utf16(units)
}

// `bound` has the namespaces that each prefix stands for in the open elements, the innermost last.
// `met` has the names that were made since those changed.
data Names { bound: Map<Text, List<Text>>, met: Map<Text, Frozen<Name>> = Map() }

// Returns the prefix that the attribute gives a namespace to, which is "" for the default one.
fn declared_prefix(attribute: Str) -> Str? {
  if attribute == "xmlns" { "" } else { attribute.strip_prefix("xmlns:") }
}

fn Names.of_element(edit self, written: Str) -> Frozen<Name> {
  if @met.get(written) is some(name) { return name }
  (prefix, local) = if written.cut(':') is (first, some(rest)) {
    (first, rest)
  } else {
    ("", written)
  }

  uri = @bound.get(prefix)?.last() else fail Problem.damaged
  name = Frozen.of(Name { tag: "{usual_prefix(uri)}{local}", written })
  @met[written] = name
  name
}

fn Names.of_attribute(edit self, written: Str) -> Frozen<Name> {
  if declared_prefix(written) is not none {
    return Frozen.of(Name { tag: declaration_tag, written })
  }

  if written.has(':') { @of_element(written) } else { Frozen.of(Name { tag: written, written }) }
}

fn Names.open(edit self, written: Str, given: [(Str, Text)]) -> Element {
  if given.size > 1 and Set.of(given.map(((name, _)) => name)).size < given.size {
    fail Problem.damaged
  }

  for (name, uri) in given {
    @bound.get_or_insert(declared_prefix(name) else continue, []).push(uri)
    @met = Map()
  }

  attributes = given.map(((name, value)) => Attribute { name: @of_attribute(name), value })
  Element { name: @of_element(written), attributes }
}

fn Names.close(edit self, element: Element) {
  for attribute in element.attributes {
    @bound.get_or_insert(declared_prefix(attribute.name.written) else continue, []).pop()
    @met = Map()
  }
}

fn read_root(source: Str) -> Element {
  var reader = tags.Reader { rest: source }, open = List<Element>(), root: Element? = none
  var names = Names { bound: Map() }
  names.bound[""] = [""]
  names.bound["xml"] = ["http://www.w3.org/XML/1998/namespace"]
  while reader.next() is some(token) {
    match token {
      :open(name, attributes, is_empty) => {
        if root is not none or open.size == max_depth { fail Problem.damaged }
        open.push(names.open(name, attributes))
        if not is_empty { continue }
      }
      :close(name) => if open.last()?.name.written != name { fail Problem.damaged }
      :text(text) => {
        if open.is_empty() and not text.is_blank() { fail Problem.damaged }
        if edit open.last() is some(element) { element.text.add(text) }
        continue
      }
    }

    var done = open.pop() else panic("only what's open is closed")
    names.close(done)
    if not done.children.is_empty() { done.text = "" }
    if edit open.last() is some(parent) { parent.children.push(done) } else { root = done }
  }

  root else fail Problem.damaged
}

pub fn write(root: Element) -> Text {
  var output = `<?xml version="1.0" encoding="UTF-8" standalone="yes"?>` + "\r\n"
  add_element(edit output, root)
  output
}

fn add_element(edit output: Text, element: Element) {
  output.add("<{element.name.written}")
  for attribute in element.attributes {
    output.add(" {attribute.name.written}=\"")
    tags.add_escaped(edit output, attribute.value, in_attribute: true)
    output.push('"')
  }

  if element.children.is_empty() and element.text.is_empty() { return output.add("/>") }

  output.push('>')
  tags.add_escaped(edit output, element.text, in_attribute: false)
  for child in element.children { add_element(edit output, child) }
  output.add("</{element.name.written}>")
}

pub fn Element.tag(self) -> Str { @name.tag }

pub fn Element.child(self, tag: Str) -> read Element? {
  @children.first_where(child => child.tag() == tag)
}

pub fn Element.attribute(self, tag: Str) -> Str? {
  (try @attributes.first_where(attribute => attribute.name.tag == tag)).value
}

// Changes an attribute that the element has, or removes it if the value is none.
pub fn Element.change(edit self, tag: Str, value: Str?) {
  at = @attributes.find_where(attribute => attribute.name.tag == tag) else return
  if value is some(text) { @attributes[at].value = text } else { @attributes.remove(at) }
}

fn Element.declarations(self) -> List<Attribute> {
  @attributes.filter(attribute => attribute.name.tag == declaration_tag)
}

// Returns an empty element of this one's namespace, which may go inside it or in its place.
pub fn Element.relative(self, local: Str) -> Element {
  name = Name { tag: with_local(@name.tag, local), written: with_local(@name.written, local) }
  Element { name: Frozen.of(name), attributes: @declarations() }
}

fn with_local(name: Str, local: Str) -> Text {
  if name.cut(':') is (prefix, some(_)) { "{prefix}:{local}" } else { local }
}

// Returns the children, which take with them any namespaces that the element declared.
pub fn Element.unwrapped(take self) -> List<Element> {
  for declaration in @declarations() {
    for edit child in @children {
      if not child.attributes.any(own => own.name.written == declaration.name.written) {
        child.attributes.push(declaration)
      }
    }
  }

  take @children
}

// Calls `visit` with the element, and then with all that's in it.
pub fn Element.walk(self, visit: fn(Element)) {
  visit(self)
  for child in @children { child.walk(visit) }
}

// Removes the elements, at any depth, that `is_unwanted` picks.
pub fn Element.prune(edit self, is_unwanted: fn(Element) -> Bool) {
  @children.retain(child => not is_unwanted(child))
  for edit child in @children { child.prune(is_unwanted) }
}

// Gives the element and all that's in it the ids after `last`.
pub fn Element.number(edit self, edit last: Id) {
  last += 1
  @id = last
  for edit child in @children { child.number(edit last) }
}
