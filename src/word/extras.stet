// Finds what a document holds besides its wording and its layout: pictures, attachments, and text
// that's tucked away, such as a picture's description. Each stays only if enough races have it.
import codec
import sha256
import /src/tokens
import ./edits { Edits }
import ./elements { Element, Id }
import ./fields
import ./outline { Area }
import ./parts { PartName, Parts }
import ./splices { Splice }

// `keys` stand for what it holds, and each has to be in enough races. `shown` is a part's name or
// the text itself, for the report.
pub data Extra { kind: Kind, keys: List<Text>, shown: Text, removal: Removal }

pub table Kind | title: Str {
  picture      | "picture"
  attachment   | "attachment"
  text         | "other text"
}

pub type Removal =
  | elements(List<Id>)
  | text(Id)
  | attribute(id: Id, tag: Text, replacement: Text?)
  | switches(link: Area)

pub fn Extra.note_removed(self, edit changes: Edits) {
  match @removal {
    :elements(ids) => changes.dropped.extend(ids)
    :text(id) => changes.emptied.add(id)
    :attribute(id, tag, replacement) => changes.set_attribute(id, tag, replacement)
    :switches(link) => {
      changes.bare_links.add(link.pieces[0].id)
      splices.note(link, [Splice { start: 0, end: 0, text: "" }], edit changes)
    }
  }
}

// `whole` is the document's outline.
pub fn find(document: Parts, whole: Area) -> List<Extra> {
  var finder = Finder { document }
  whole.walk(area => {
    finder.accounted.extend(area.pieces.map(piece => piece.id))
    :link(switches) = area.kind else return
    finder.accounted.extend(area.ids)
    if switches is some(text) { finder.add_text(text, :switches(area)) }
  })

  for name, sheet in document.sheets {
    for field in fields.find(sheet.root) {
      finder.accounted.extend(field.code_ids)
      if field.link() is none and not is_plain_page_number(field) {
        finder.add_text(field.code, :elements(field.ids))
      }
    }

    finder.search(sheet.root, name, holder: none, parent_tag: "")
  }

  finder.found
}

fn is_plain_page_number(field: fields.Field) -> Bool {
  field.is_page_number()
    and key_of(field.code).lower_ascii().words().list()[1..].all(word => word is "arabic" | "roman")
}

// A field's switches and the numbers in the names that Word makes up don't count.
fn key_of(text: Str) -> Text {
  text.words()
    .filter(word => word != "MERGEFORMAT" and not (word.size == 2 and word.starts_with("\\")))
    .map(word => {
      stem = word.trim_chars("\"").trim_end_chars(ascii_set("0123456789"))
      if stem is "_Toc" | "_Ref" | "_Hlk" { stem } else { word }
    })
    .join(" ")
}

data Finder {
  document: read Parts,
  accounted: Set<Id> = Set(),  // the elements whose text is wording, or is in an extra already
  digests: Map<PartName, Text> = Map(),
  found: List<Extra> = [],
}

// What goes when a picture does.
data Holder { id: Id, is_bullet: Bool }

fn Finder.add_text(edit self, text: Str, take removal: Removal) {
  if text.is_blank() { return }
  @found.push(Extra { kind: :text, keys: ["text {key_of(text)}"], shown: text, removal })
}

fn Finder.search(edit self, element: Element, sheet: Str, holder: Holder?, parent_tag: Str) {
  tag = element.tag()
  own: Holder? = if holder?.is_bullet == true {
    holder
  } else if is_holder(tag, parent_tag) {
    Holder { id: element.id, is_bullet: tag == "w:numPicBullet" }
  } else if tag == "w:txbxContent" {
    none
  } else {
    holder
  }

  if not is_accounted_link(element, @accounted) {
    @add_parts(element, sheet, own?.id else element.id)
  }

  @add_texts(element, parent_tag)
  for child in element.children { @search(child, sheet, own, tag) }
}

// A picture is dropped by itself from a group, and from the shape that it fills.
fn is_holder(tag: Str, parent_tag: Str) -> Bool {
  tag is "w:drawing" | "w:pict" | "w:object" | "w:background" | "w:numPicBullet" | "a:blipFill"
      | "a:buBlip" | "a:ext" | "v:fill" | "a:hlinkClick" | "a:hlinkHover"
    or parent_tag is "other:wgp" | "other:grpSp" | "other:wpc" | "v:group"
}

fn is_accounted_link(element: Element, accounted: Set<Id>) -> Bool {
  outline.is_link(element) and accounted.has(element.id)
}

fn Finder.add_parts(edit self, element: Element, sheet: Str, holder: Id) {
  for id in parts.ids_named_by(element) {
    link = @document.relationship(sheet, id)
    if parts.is_margin_reference(element) and @document.sheets.has(link?.part else "") { continue }
    @found.push(Extra {
      kind: if link?.kind == "image" { :picture } else { :attachment },
      keys: @document.with_companions(sheet, id).flat_map(each_id => @keys_behind(sheet, each_id)),
      shown: link?.target else id,
      removal: :elements([holder]),
    })
  }
}

// A chart needs the same workbook too, and a picture that's only linked needs the same address.
fn Finder.keys_behind(edit self, sheet: Str, id: Str) -> List<Text> {
  link = @document.relationship(sheet, id) else return ["nothing"]
  first = link.part else return ["address {link.target}"]
  var keys = List<Text>()
  for name in @document.reached_from([first]) {
    keys.push(@digests.get_or_insert_by(name, () => {
      contents = @document.contents(name) else return "missing {name}"
      "bytes {codec.hex(sha256.sha256(contents))}"
    }))

    for further in @document.owned_by(name) {
      if further.part is none { keys.push("address {further.target}") }
    }
  }

  keys
}

fn Finder.add_texts(edit self, element: Element, parent_tag: Str) {
  (id, tag) = (element.id, element.tag())

  // Half an equation is of no use.
  if tag is "m:oMathPara" | "m:oMath" and not @accounted.has(id) {
    var text = ""
    element.walk(inner => if inner.tag() is "m:oMath" | "m:t" {
      text.add(inner.text)
      @accounted.add(inner.id)
    })

    @add_text(text, :elements([id]))
  }

  // The text in a wp: element is a drawing's position.
  if not @accounted.has(id) and not tag.starts_with("wp:") { @add_text(element.text, :text(id)) }

  for attribute in element.attributes {
    (name, value) = (attribute.name.tag, attribute.value)
    if name == "w:anchor" and @accounted.has(id) { continue }
    if is_label(tag, parent_tag) {
      if name is "w:val" | "w:name" | "w:displayText" | "w:value" | "w:char" {
        @add_text(value, :elements([id]))
      }
    } else if is_free_text(name) or (name == "id" and is_named_shape(tag, value)) {
      @add_text(value, :attribute(id, name, none))
    } else if name == "name" and tag is "wp:docPr" | "other:cNvPr" {
      @add_text(value, :attribute(id, name, ""))
    } else if name == "w:val" and tag == "w:lvlText" and bare_numbering(value) is some(bare) {
      @add_text(value, :attribute(id, name, bare))
    }
  }
}

// Whether the element is there only for the text in its attributes.
fn is_label(tag: Str, parent_tag: Str) -> Bool {
  tag is "w:bookmarkStart" | "w:alias" | "w:tag" | "w:tblCaption" | "w:tblDescription"
      | "w:listItem" | "w:listEntry" | "w:default" | "w:sym"
    or (parent_tag == "w:ffData" and tag is not "w:enabled" | "w:calcOnExit")
}

// A watermark's words are in `string`.
fn is_free_text(attribute: Str) -> Bool {
  attribute is "descr" | "title" | "alt" | "string" | "tooltip" | "href" | "src" | "tgtFrame"
      | "invalidUrl" | "o:title" | "o:href" | "o:althref" | "w:tooltip" | "w:anchor" | "w:tgtFrame"
      | "w:docLocation" | "w:fullDate" | "w:lastValue"
    or attribute.starts_with("o:suggestedsigner")
    or attribute == "o:signinginstructions"
}

fn is_named_shape(tag: Str, id: Str) -> Bool {
  tag.starts_with("v:") and not id.starts_with("_x0000_")
}

// If a list's numbers come with words, as in "York rule %1", returns them without.
fn bare_numbering(pattern: Str) -> Text? {
  all = tokens.split(pattern)
  if all.all(token => token.kind is :other or token.text.size == 1) { return none }
  "123456789".chars
    .filter_map(level => if pattern.contains("%{level}") { "%{level}." } else { none })
    .join("")
}
