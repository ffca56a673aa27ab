// A document as the parts that it's made of, and the relationships that lead from one to another.
import ./edits { Edits }
import ./elements { Element, Id }
import ./revisions
import ./zip { Problem }

// A part's name in the archive, spelled so that two names for one part are equal.
pub type PartName = Text

// `kind` is the last word of its type, such as image. `part` is none for what's outside the
// document, and for any link, which mustn't keep a part in it.
pub data Relationship { kind: Text, target: Text, part: PartName?, element: Element }

// A part that holds wording or layout. `kind` is such as body, styles or "header first".
pub data Sheet { kind: Text, root: Element }

pub data Parts {
  files: Map<PartName, zip.File>,
  relationships: Map<PartName, Map<Text, Relationship>>,  // by their owner, and then by their id
  sheets: Map<PartName, Sheet> = Map(),                   // the body's is the first
  had_revisions: Bool = false,
}

// The owner of the document's own relationships, such as those to its body and its properties.
pub const top = ""
const types_part = "[content_types].xml"

// The body has these without naming them.
const implied_kinds: List<Text> = [
  "footnotes", "endnotes", "styles", "stylesWithEffects", "numbering", "theme", "fontTable",
  "settings", "webSettings",
]

// The sheets come with their tracked changes accepted.
pub fn open(bytes: [u8]) -> Parts {
  var parts = Parts { files: Map(), relationships: Map() }
  for file in take zip.read(bytes) {
    name = resolved(top, file.name)
    contents = file.contents()
    if owner_of(name) is some(owner) { parts.relationships[owner] = listed_in(contents, owner) }
    if parts.files.put(name, file) is not none { fail Problem.damaged }
  }

  if parts.parsed(types_part).tag() != "Types" { fail Problem.damaged }

  main = parts.owned_by(top).first_where(link => link.kind == "officeDocument")?.part
    else fail Problem.damaged
  root = parts.parsed(main)
  if root.child("w:body") is none { fail Problem.damaged }

  parts.sheets[main] = Sheet { kind: "body", root }
  for (kind, part) in parts.used_by_body() {
    name = part else fail Problem.damaged
    if not parts.sheets.has(name) {
      parts.sheets[name] = Sheet { kind, root: parts.parsed(name) }
    }
  }

  parts.number()
  parts.had_revisions =
    parts.revise((element, edit changes) => revisions.note_accepted(element, edit changes))
  parts
}

// Returns the kind and the name of each of the other sheets.
fn Parts.used_by_body(self) -> List<(Text, PartName?)> {
  main = @sheets.key_at(0)
  var used = List<(Text, PartName?)>()
  @sheets.value_at(0).root.walk(element => if is_margin_reference(element) {
    link = @relationship(main, element.attribute("r:id") else "") else return
    used.push(("{link.kind} {element.attribute("w:type") else "default"}", link.part))
  })

  for link in @owned_by(main) {
    if implied_kinds.has(link.kind) { used.push((link.kind, link.part)) }
  }

  used
}

// Lets `note` say what becomes of each element in the sheets. Returns whether it changed any.
pub fn Parts.revise(edit self, note: fn(Element, edit Edits)) -> ignorable Bool {
  var changes = Edits {}
  for _, sheet in @sheets { sheet.root.walk(element => note(element, edit changes)) }
  is_revised = changes != Edits {}
  @apply(changes)
  is_revised
}

// The elements have new ids afterward.
pub fn Parts.apply(edit self, take changes: Edits) {
  for name, edit sheet in @sheets {
    if edit @relationships.get(name) is some(links) {
      readdress(sheet.root, edit links, edit changes)
      changes.apply(edit sheet.root)
      used = ids_used_in(sheet.root)
      links.retain((id, link) => link.kind != "hyperlink" or used.has(id))
    } else {
      changes.apply(edit sheet.root)
    }
  }

  @drop_strays()
  @number()
}

// A link whose address changes gets a relationship of its own, since others may share its old one.
fn readdress(root: Element, edit links: Map<Text, Relationship>, edit changes: Edits) {
  var number = links.size
  root.walk(element => {
    address = copy changes.addresses.get(element.id) else return
    var link = copy links.get(element.attribute("r:id") else "") else panic("it's a link")
    while links.has("rId{number}") { number += 1 }

    link.target = address
    if element.attribute("w:anchor") is not none {
      (target, fragment) = address.cut('#')
      link.target = target
      changes.set_attribute(element.id, "w:anchor", fragment.map(text => Text(text)))
    }

    link.element.change("Id", "rId{number}")
    link.element.change("Target", link.target)
    links["rId{number}"] = link
    changes.set_attribute(element.id, "r:id", "rId{number}")
  })
}

// The ids of the relationships that the element itself names.
pub fn ids_named_by(element: Element) -> List<Text> {
  element.attributes.filter_map(attribute => {
    is_id = attribute.name.tag.starts_with("r:") or attribute.name.tag == "o:relid"
    if is_id and attribute.value != "" { attribute.value } else { none }
  })
}

fn ids_used_in(root: Element) -> Set<Text> {
  var used = Set<Text>()
  root.walk(element => used.extend(ids_named_by(element)))
  used
}

fn Parts.number(edit self) {
  var last: Id = 0
  for _, edit sheet in @sheets { sheet.root.number(edit last) }
}

// Returns the tag of the element that has to be there too, with the same `pair_id`.
fn partner_of(element: Element) -> Str? {
  match element.tag() {
    "w:footnoteReference" => "w:footnote"
    "w:endnoteReference" => "w:endnote"
    "w:footnote" if is_ordinary_note(element) => "w:footnoteReference"
    "w:endnote" if is_ordinary_note(element) => "w:endnoteReference"
    "w:bookmarkStart" => "w:bookmarkEnd"
    "w:bookmarkEnd" => "w:bookmarkStart"
    "w:lvlPicBulletId" | "w:numPicBullet" => "w:numPicBullet"
    else => none
  }
}

fn pair_id(element: Element) -> Text {
  element.attribute("w:id")
    else element.attribute("w:numPicBulletId")
    else element.attribute("w:val")
    else ""
}

// The others are the lines that Word draws above the notes. The settings name those by bare ids.
pub fn is_ordinary_note(note: Element) -> Bool {
  (note.attribute("w:type") else "normal") == "normal" and not note.children.is_empty()
}

// Drops a note that nothing refers to any more, and the like.
fn Parts.drop_strays(edit self) {
  used = Set.of(@used_by_body().filter_map(((_, part)) => part))
  @sheets.retain((name, sheet) => sheet.kind == "body" or used.has(name))

  var present = Set<(Text, Text)>()
  for _, sheet in @sheets {
    sheet.root.walk(element => if partner_of(element) is not none {
      present.add((element.tag(), pair_id(element)))
    })
  }

  for _, edit sheet in @sheets {
    sheet.root.prune(element => {
      partner_of(element) is some(tag) and not present.has((tag, pair_id(element)))
    })
  }
}

pub fn is_margin_reference(element: Element) -> Bool {
  element.tag() is "w:headerReference" | "w:footerReference"
}

fn Parts.parsed(self, name: Str) -> Element {
  elements.parse((@files.get(name) else fail Problem.damaged).contents())
}

pub fn Parts.contents(self, name: Str) -> List<u8>? { contents_of(try @files.get(name)) }

pub fn Parts.owned_by(self, owner: Str) -> List<Relationship> {
  (@relationships.get(owner) else return []).values()
}

pub fn Parts.relationship(self, owner: Str, id: Str) -> read Relationship? {
  (try @relationships.get(owner)).get(id)
}

// Returns the part that the owner means by this target.
fn resolved(owner: Str, target: Str) -> PartName {
  var steps = if target.starts_with("/") { [] } else { owner.split('/').map(step => Text(step)) }
  steps.pop()
  for step in (target.percent_decode() else Text(target)).split_in(ascii_set("/\\")) {
    if step == ".." { steps.pop() } else if step is not "" | "." { steps.push(step.lower_ascii()) }
  }

  steps.join("/")
}

test resolved {
  "word/document.xml", "media/Map%201.PNG" => "word/media/map 1.png"
  "word/document.xml", "../customXml/a"    => "customxml/a"
  "word/document.xml", "/word/./b"         => "word/b"
  "", "word/document.xml"                  => "word/document.xml"
}

// If this is a part that lists relationships, returns whose they are.
fn owner_of(name: Str) -> PartName? {
  (folder, some(listing)) = name.cut_last('/') else return none
  if folder != "_rels" and not folder.ends_with("/_rels") { return none }
  folder.trim_suffix("_rels") + try listing.strip_suffix(".rels")
}

fn listed_in(contents: [u8], owner: Str) -> Map<Text, Relationship> {
  var found = Map<Text, Relationship>()
  for element in take elements.parse(contents).children {
    (some(id), some(kind), some(target)) = (
      element.attribute("Id"),
      element.attribute("Type"),
      element.attribute("Target"),
    ) else fail Problem.damaged
    is_outside = element.attribute("TargetMode") == "External" or kind.ends_with("/hyperlink")
    found[id] = Relationship {
      kind: kind.cut_last('/').1 else kind,
      target,
      part: if is_outside { none } else { resolved(owner, target) },
      element,
    }
  }

  found
}

pub fn Parts.write(self) -> List<u8> {
  zip.write(@files.map((name, file) => {
    if @sheets.get(name) is some(sheet) { return rewritten(file, sheet.root) }
    owner = owner_of(name) else return file
    var listing = root_of(file)
    listing.children = @owned_by(owner).map(link => link.element)
    rewritten(file, listing)
  }))
}

fn root_of(file: zip.File) -> Element {
  elements.parse(contents_of(file)) catch _ { panic("it was parsed when the document was opened") }
}

fn contents_of(file: zip.File) -> List<u8> {
  file.contents() catch _ {
    panic("every file was unpacked when the document was opened")
  }
}

// A file that already says just this keeps its bytes.
fn rewritten(file: zip.File, root: Element) -> zip.File {
  source = elements.write(root)
  is_same = contents_of(file).trim().strip_suffix(source.cut('\n').1 else source) is some(start)
    and start.starts_with("<?xml ")
    and not start[1..].has('<')
  if is_same { file } else { zip.File.new(file.name, source) }
}

// A diagram's data names the part with its drawing, by one of the sheet's relationships.
pub fn Parts.with_companions(self, sheet: Str, id: Str) -> List<Text> {
  link = @relationship(sheet, id) else return [id]
  if link.kind != "diagramData" { return [id] }
  data = @contents(link.part else "") else return [id]
  [Text(id)] + @owned_by(sheet).filter_map(other => {
    own_id = try other.element.attribute("Id")
    if other.kind == "diagramDrawing" and data.contains("relId=\"{own_id}\"") {
      Text(own_id)
    } else {
      none
    }
  })
}

// Returns these parts, and all that they lead to.
pub fn Parts.reached_from(self, first: [PartName]) -> Set<PartName> {
  var reached = Set.of(first), waiting = copy first
  while waiting.pop() is some(name) {
    for link in @owned_by(name) {
      if link.part is some(part) and reached.add(part) { waiting.push(part) }
    }
  }

  reached
}

// Leaves only the sheets and what they show, which drops the comments and the properties.
pub fn Parts.drop_unused(edit self) {
  main = copy @sheets.key_at(0)
  @relationships.get_or_insert(top, Map())
    .retain((_, link) => link.kind == "officeDocument" and link.part == main)
  for name, sheet in @sheets {
    used = Set.of(ids_used_in(sheet.root).keys().flat_map(id => @with_companions(name, id)))
    if edit @relationships.get(name) is some(links) {
      links.retain((id, link) => used.has(id) or (name == main and implied_kinds.has(link.kind)))
    }
  }

  reached = @reached_from([top])
  @files.retain((name, _) => name == types_part or reached.has(owner_of(name) else name))

  edit types = @files.get(types_part) else panic("it was opened with one")
  var listing = root_of(types)
  listing.children.retain(child => {
    name = resolved(top, child.attribute("PartName") else return true)
    reached.has(owner_of(name) else name)
  })

  types = rewritten(types, listing)
}
