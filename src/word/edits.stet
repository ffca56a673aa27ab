// Changes to a document's elements, which are noted by id and then made all at once. What they
// leave is mended, so that Word can still open it.
import ./elements { Attribute, Element, Id, Name }

// Which of two paragraphs that are joined gives the whole its layout.
pub type Leader = first | second

// Text to put in place of a piece of wording, or else in front of it. A paragraph's piece is its
// end.
pub data Change { text: Text, keeps_piece: Bool }

pub type Side = before | after

pub data Edits {
  dropped: Set<Id> = Set(),  // A link that's dropped leaves its text.
  unwrapped: Set<Id> = Set(),
  joined: Map<Id, Leader> = Map(),  // the paragraphs that run on into the next
  changed: Map<Id, Change> = Map(),
  beside: Map<(Id, Side), Text> = Map(),  // new paragraphs, next to tables
  ahead: Map<Id, Text> = Map(),           // new text, in front of elements that are in paragraphs
  emptied: Set<Id> = Set(),
  codes: Map<Id, Text> = Map(),
  bare_links: Set<Id> = Set(),       // fields whose new codes get no switches
  addresses: Map<Id, Text> = Map(),  // `parts` makes these, since they're kept outside the sheet
  attributes: Map<Id, List<(Text, Text?)>> = Map(),
}

pub fn Edits.set_attribute(edit self, id: Id, tag: Str, value: Text?) {
  @attributes.get_or_insert(id, []).push((tag, value))
}

pub fn Edits.apply(self, edit root: Element) {
  _ = @rewrite_children(edit root)
  mend(edit root)
}

// Returns whether any wording changed, as the next function does.
fn Edits.rewrite_children(self, edit parent: Element) -> Bool {
  var has_changed = false
  for child in parent.children.take() {
    after = @new_paragraph(child, :after)
    if @new_paragraph(child, :before) is some(added) { parent.children.push(added) }
    if @ahead.get(child.id) is some(text) {
      if parent.tag() == "w:r" {
        parent.children.append(run_contents(text, parent))
      } else {
        add_run(edit parent, text)
      }
    }

    if @add_rewritten(child, edit parent.children) { has_changed = true }
    if after is some(added) { parent.children.push(added) }
  }

  if parent.children.any(child => @joined.has(child.id)) {
    parent.children = @with_joins(parent.children.take())
  }

  has_changed
}

fn Edits.new_paragraph(self, table: Element, side: Side) -> Element? {
  text = try @beside.get((table.id, side))
  var paragraph = table.relative("p")
  add_run(edit paragraph, text)
  paragraph
}

// Adds what the element becomes.
fn Edits.add_rewritten(self, take element: Element, edit output: List<Element>) -> Bool {
  is_dropped = @dropped.has(element.id)
  if is_dropped and element.tag() is not "w:hyperlink" | "w:fldSimple" {
    if element.tag() == "a:blipFill" { output.push(element.relative("noFill")) }
    return false
  }

  // The settings name a note by an empty element, which has to stay so.
  if element.tag() is "w:footnote" | "w:endnote" and element.children.is_empty() {
    output.push(element)
    return false
  }

  has_changed = @rewrite_children(edit element) or @changed.has(element.id)
  @change_own(edit element)
  if @changed.get(element.id) is some(change) {
    if element.tag() == "w:p" {
      add_run(edit element, change.text)
    } else {
      output.append(run_contents(change.text, element))
      if not change.keeps_piece { return true }
    }
  }

  // A content control may refuse a second paragraph, or fetch its old text again.
  is_control = element.tag() is "w:sdt" | "w:sdtContent"
  if is_dropped or @unwrapped.has(element.id) or (is_control and has_changed) {
    element.children.retain(child => not is_properties(child))
    output.append(element.unwrapped())
  } else if element.children.any(child => child.tag() == line_end_tag) {
    add_divided(element, edit output)
  } else if not is_hollow(element) {
    mend(edit element)
    output.push(element)
  }

  has_changed
}

fn Edits.change_own(self, edit element: Element) {
  if @attributes.get(element.id) is some(values) {
    for (tag, value) in values { element.change(tag, value) }
  }

  if @emptied.has(element.id) { element.text = "" }

  code = @codes.get(element.id) else return
  element.change("w:instr", code)
  if element.tag() == "w:instrText" { element = with_text(element.relative("instrText"), code) }
}

fn with_text(take element: Element, text: Str) -> Element {
  name = Frozen.of(Name { tag: "xml:space", written: "xml:space" })
  element.attributes.push(Attribute { name, value: "preserve" })
  element.text = text
  element
}

// An element with this tag is passed outward, and cuts in two all that it's in, up to a paragraph.
const line_end_tag = "#line end"

fn line_end() -> Element {
  Element { name: Frozen.of(Name { tag: line_end_tag, written: "" }) }
}

fn run_contents(text: Str, neighbor: Element) -> List<Element> {
  var contents = List<Element>()
  for number, line in text.split('\n').list() {
    if number > 0 { contents.push(line_end()) }
    for index, words in line.split('\t').list() {
      if index > 0 { contents.push(neighbor.relative("tab")) }
      if words != "" { contents.push(with_text(neighbor.relative("t"), words)) }
    }
  }

  contents
}

// The text looks as it would if it were typed at the paragraph's end.
fn add_run(edit paragraph: Element, text: Str) {
  var run = paragraph.relative("r")
  if paragraph.child("w:pPr")?.child("w:rPr") is some(style) { run.children.push(style) }
  run.children.append(run_contents(text, paragraph))
  add_divided(run, edit paragraph.children)
}

// Adds a copy of the element for each line in it.
fn add_divided(take element: Element, edit output: List<Element>) {
  is_paragraph = element.tag() == "w:p"
  contents = element.children.take()
  element.children = contents.filter(child => is_properties(child))
  var line = copy element

  // Only the first has Word's ids for the paragraph. Only the last has its end, which may end a
  // section or be joined to the next.
  element.change("other:paraId", none)
  element.change("other:textId", none)
  for child in take contents {
    if child.tag() == line_end_tag {
      line.id = 0
      if is_paragraph { line.prune(inner => inner.tag() == "w:sectPr") }
      if not is_hollow(line) { output.push(line) }
      if not is_paragraph { output.push(child) }
      line = copy element
    } else if not is_properties(child) {
      line.children.push(child)
    }
  }

  if not is_hollow(line) { output.push(line) }
}

fn Edits.with_joins(self, take blocks: List<Element>) -> List<Element> {
  var output = List<Element>(), leader: Leader? = none
  for block in take blocks {
    if leader is some(chosen) and (block.tag() == "w:p" or is_range_mark(block)) {
      edit open = output[output.size - 1]
      if is_range_mark(block) {
        open.children.push(block)
        continue
      }

      leader = @joined.get(block.id)
      join(edit open, block, chosen)
    } else {
      if leader is not none { drop_last_if_empty(edit output) }
      leader = @joined.get(block.id)
      output.push(block)
    }
  }

  if leader is not none { drop_last_if_empty(edit output) }
  output
}

// A paragraph can't run on into a table.
fn drop_last_if_empty(edit blocks: List<Element>) {
  if blocks[blocks.size - 1].children.all(child => is_properties(child)) { blocks.pop() }
}

fn join(edit first: Element, take second: Element, leader: Leader) {
  first.id = second.id
  second_leads = leader is :second or ends_section(second)
  if second_leads and first.children.first()?.tag() == "w:pPr" { first.children.remove(0) }
  for child in second.unwrapped() {
    if child.tag() != "w:pPr" {
      first.children.push(child)
    } else if second_leads {
      first.children.insert(0, child)
    }
  }
}

pub fn ends_section(paragraph: Element) -> Bool {
  paragraph.child("w:pPr")?.child("w:sectPr") is not none
}

// These may stand inside a paragraph, or between two.
fn is_range_mark(element: Element) -> Bool {
  ["w:bookmark", "w:commentRange", "w:perm", "w:proofErr"].any(
    start => element.tag().starts_with(start)
  )
}

// Such as w:pPr, which says how the rest of its paragraph looks.
fn is_properties(element: Element) -> Bool {
  element.tag().ends_with("Pr") or element.tag() == "w:fldData"
}

// A content control, or the like, which may stand around paragraphs, rows or cells.
fn is_wrapper(element: Element) -> Bool {
  element.tag() is "w:sdt" | "w:sdtContent" | "w:customXml" | "mc:AlternateContent" | "mc:Choice"
    | "mc:Fallback"
}

// Returns the tag of the last paragraph, table, row or cell that the parent holds.
fn last_block(parent: Element) -> Str? {
  for child in reverse parent.children {
    if child.tag() is "w:p" | "w:tbl" | "w:tr" | "w:tc" { return child.tag() }
    if is_wrapper(child) and last_block(child) is some(tag) { return tag }
  }

  none
}

fn is_hollow(element: Element) -> Bool {
  match element.tag() {
    "w:r" => element.children.all(child => is_properties(child))
    "w:tbl" | "w:tr" => last_block(element) is none
    else => false
  }
}

// Word won't open a cell that doesn't end in a paragraph, or a text box with nothing in it.
fn mend(edit element: Element) {
  needs_paragraph = match element.tag() {
    "w:tc" => last_block(element) != "w:p"
    "w:body" | "w:hdr" | "w:ftr" | "w:footnote" | "w:endnote" | "w:txbxContent" =>
      last_block(element) is none
    else => false
  }

  if not needs_paragraph { return }
  at = element.children.find_where(child => child.tag() == "w:sectPr") else element.children.size
  element.children.insert(at, element.relative("p"))
}
