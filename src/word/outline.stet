// A document's wording, as the areas that it's in, with the element that each piece is from.
import ./edits
import ./elements { Element, Id }
import ./fields { Field }
import ./parts { Parts }

// A `separator` is the line above the notes. Only a link that's a field has `switches`.
pub type Kind =
  | document
  | sheet(Text)
  | table
  | row
  | cell
  | box
  | note
  | separator
  | link(switches: Text?)

// `text` has a line for each of the area's own paragraphs, or for a link's address.
pub data Area {
  kind: Kind,
  ids: List<Id> = [],  // of the elements that make it
  text: Text = "",
  pieces: List<Piece> = [],
  fixtures: List<Fixture> = [],  // in the order that they begin
  inner: List<Frozen<Area>> = [],
  at: Size? = none,  // where it stands in the outer area's text, if that's between paragraphs
}

// A `sign` is an element that stands for one character, such as a tab. No paragraph can end within
// `rigid` text, such as a reading above a Japanese word.
pub type Form = text | rigid | sign | paragraph_end | section_end | address

// A piece of an area's text, which starts where the one before it ends.
pub data Piece { id: Id, end: Size, form: Form }

// Something in a paragraph that no value could bring with it, such as a picture, a link, a note's
// number, a field or the end of a section. Text that's to come before it goes ahead of the
// `opener`.
pub data Fixture { id: Id, start: Size, opener: Id?, link: Linked? = none }

// A link that's on some words, which take `size` bytes. Without its `ids`, just those are left.
pub data Linked { ids: List<Id>, size: Size }

// Returns those that begin from `start` up to `end`.
pub fn fixtures_in(fixtures: [Fixture], start: Int, end: Int) -> [Fixture] {
  rest = fixtures[fixtures.partition_point(fixture => fixture.start < start)..]
  rest[..rest.partition_point(fixture => fixture.start < end)]
}

pub fn of(document: Parts) -> Area {
  inner = document.sheets.map((name, sheet) => {
    found = fields.find(sheet.root)
    scanner = Scanner {
      document,
      sheet: name,
      fields: Map.of(found, field => (field.ids[0], field)),
      link_ends: Map.of(
        found.filter(field => field.is_link()),
        field => (field.ids[field.ids.size - 1], field.ids),
      ),
      page_numbers: Set.of(
        found.filter(field => field.is_page_number()).flat_map(field => field.shown_ids)
      ),
    }

    Frozen.of(scanner.area(sheet.root, :sheet(sheet.kind)))
  })

  Area { kind: :document, inner }
}

// Calls `visit` with the area, and then with all that are in it.
pub fn Area.walk<E>(self, visit: fn(Area) fails E) fails E {
  visit(self)
  for area in @inner { area.walk(visit) }
}

pub fn Area.wording(self) -> Text {
  var whole = ""
  @walk(area => whole.add(area.text))
  whole
}

fn Area.add(edit self, text: Str, id: Id, form: Form) {
  if text.is_empty() { return }
  @text.add(text)
  @pieces.push(Piece { id, end: @text.size, form })
}

fn Area.end_link(edit self, ids: [Id]) {
  at = @fixtures.find_last_where(fixture => fixture.id == ids[0]) else return
  size = @text.size - @fixtures[at].start
  if size > 0 { @fixtures[at].link = Linked { ids: copy ids, size } }
}

// `fields` go by the element that begins each, and `link_ends` by the one that ends a link's.
data Scanner {
  document: read Parts,
  sheet: Str,
  fields: Map<Id, Field>,
  link_ends: Map<Id, List<Id>>,
  page_numbers: Set<Id>,
}

type Position = between_paragraphs | in_paragraph | in_rigid

fn Scanner.area(self, element: Element, kind: Kind) -> Area {
  var area = Area { kind, ids: [element.id] }
  for child in element.children { @scan(child, :between_paragraphs, edit area) }
  area
}

fn kind_of(element: Element) -> Kind? {
  match element.tag() {
    "w:tbl" => :table
    "w:tr" => :row
    "w:tc" => :cell
    "w:txbxContent" => :box
    "w:footnote" | "w:endnote" => if parts.is_ordinary_note(element) { :note } else { :separator }
    else => none
  }
}

// Whether it can be cut in two, with a half in each of two paragraphs.
fn can_divide(element: Element) -> Bool {
  element.tag() is "w:r" | "w:hyperlink" | "w:fldSimple" | "w:smartTag" | "w:customXml" | "w:sdt"
    | "w:sdtContent" | "w:dir" | "w:bdo"
}

fn Scanner.scan(self, element: Element, position: Position, edit area: Area) {
  if kind_of(element) is some(kind) {
    at: Size? = if position is :between_paragraphs { area.text.size } else { none }
    return area.inner.push(Frozen.of(Area { ..@area(element, kind), at }))
  }

  if @link_at(element) is some(link) { area.inner.push(Frozen.of(link)) }

  is_paragraph = element.tag() == "w:p" and position is :between_paragraphs
  inside: Position = if is_paragraph {
    :in_paragraph
  } else if position is :in_paragraph and not can_divide(element) {
    :in_rigid
  } else {
    position
  }

  is_run = element.tag() == "w:r" and position is not :between_paragraphs
  start = area.text.size
  for child in element.children {
    if inside is :in_paragraph and @is_fixture(child) {
      opener = if is_run and area.text.size == start { element.id } else { child.id }
      area.fixtures.push(Fixture { id: child.id, start: area.text.size, opener })
    }

    if is_run { @add_content(child, position, edit area) }
    @scan(child, inside, edit area)
    if child.tag() == "w:hyperlink" { area.end_link([child.id]) }
    if @link_ends.get(child.id) is some(ids) { area.end_link(ids) }
  }

  if is_paragraph {
    if edits.ends_section(element) {
      area.fixtures.push(Fixture { id: element.id, start: area.text.size, opener: none })
    }

    area.add(
      "\n",
      element.id,
      if edits.ends_section(element) { :section_end } else { :paragraph_end },
    )
  }
}

fn Scanner.is_fixture(self, element: Element) -> Bool {
  match element.tag() {
    "w:drawing" | "w:pict" | "w:object" | "mc:AlternateContent" | "w:footnoteReference"
      | "w:endnoteReference" | "w:hyperlink" | "w:sym" | "m:oMathPara" | "m:oMath" => true
    "w:br" => sign_of(element).is_empty()
    "w:fldChar" | "w:fldSimple" => @fields.has(element.id)
    else => false
  }
}

fn Scanner.add_content(self, content: Element, position: Position, edit area: Area) {
  if content.tag() != "w:t" { return area.add(sign_of(content), content.id, :sign) }
  if @page_numbers.has(content.id) and content.text.to_u64() is not none { return }

  // Word shows a line end that's stored as text as a space.
  text = content.text.replace("\n", " ").replace("\r", " ")
  area.add(text, content.id, if position is :in_rigid { :rigid } else { :text })
}

fn sign_of(content: Element) -> Str {
  match content.tag() {
    "w:tab" => "\t"
    "w:noBreakHyphen" => "\u{2011}"
    "w:br" | "w:cr" if content.attribute("w:type") is not some("page" | "column") => "\n"
    else => ""
  }
}

fn Scanner.link_at(self, element: Element) -> Area? {
  if @fields.get(element.id) is some(field) {
    (address, switches) = try field.link()
    return link(address, field.ids, field.code_ids[0], Text(switches))
  }

  if not is_link(element) { return none }
  related = try @document.relationship(@sheet, try element.attribute("r:id"))
  if related.kind != "hyperlink" { return none }
  fragment = element.attribute("w:anchor").map(anchor => "#{anchor}") else ""
  link(related.target + fragment, [element.id], element.id, none)
}

pub fn is_link(element: Element) -> Bool {
  element.tag() is "w:hyperlink" | "a:hlinkClick" | "a:hlinkHover"
}

fn link(address: Str, ids: List<Id>, holder: Id, switches: Text?) -> Area {
  var area = Area { kind: :link(switches), ids }
  area.add("{with_braces(address)}\n", holder, :address)
  area
}

// Word spells a marker in an address as %7b%7btown%7d%7d when it saves.
pub fn with_braces(address: Str) -> Text {
  var text = Text(address)
  if not address.lower_ascii().contains("%7b%7b") { return text }
  for (code, plain) in [("%7b", `{`), ("%7c", "|"), ("%7d", `}`)] {
    text = text.replace(code, plain).replace(code.upper_ascii(), plain)
  }

  text
}
