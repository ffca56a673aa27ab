// Changes to a document's elements, which are noted by id and then made all at once. What they
// leave is mended, so that Word can still open it.
import ./elements { Element, Id }

// Which of two paragraphs that are joined gives the whole its layout.
pub type Leader = first | second

pub data Edits {
  dropped: Set<Id> = Set(),
  unwrapped: Set<Id> = Set(),
  joined: Map<Id, Leader> = Map(),  // the paragraphs that run on into the next
}

pub fn Edits.apply(self, edit root: Element) {
  @rewrite_children(edit root)
  mend(edit root)
}

fn Edits.rewrite_children(self, edit parent: Element) {
  for child in parent.children.take() { @add_rewritten(child, edit parent.children) }
  if parent.children.any(child => @joined.has(child.id)) {
    parent.children = @with_joins(parent.children.take())
  }
}

// Adds what the element becomes.
fn Edits.add_rewritten(self, take element: Element, edit output: List<Element>) {
  if @dropped.has(element.id) { return }

  // The settings name a note by an empty element, which has to stay so.
  if element.tag() is "w:footnote" | "w:endnote" and element.children.is_empty() {
    return output.push(element)
  }

  @rewrite_children(edit element)
  if @unwrapped.has(element.id) { return output.append(element.unwrapped()) }
  if is_hollow(element) { return }
  mend(edit element)
  output.push(element)
}

fn Edits.with_joins(self, take blocks: List<Element>) -> List<Element> {
  var output = List<Element>(), leader: Leader? = none
  for block in take blocks {
    if leader is some(chosen) and (block.tag() == "w:p" or is_range_mark(block)) {
      edit open = output[output.size - 1]
      if is_range_mark(block) {
        open.children.push(block)
        continue
      }

      leader = @joined.get(block.id)
      join(edit open, block, chosen)
    } else {
      if leader is not none { drop_last_if_empty(edit output) }
      leader = @joined.get(block.id)
      output.push(block)
    }
  }

  if leader is not none { drop_last_if_empty(edit output) }
  output
}

// A paragraph can't run on into a table.
fn drop_last_if_empty(edit blocks: List<Element>) {
  if blocks[blocks.size - 1].children.all(child => is_properties(child)) { blocks.pop() }
}

fn join(edit first: Element, take second: Element, leader: Leader) {
  second_leads = leader is :second or ends_section(second)
  if second_leads and first.children.first()?.tag() == "w:pPr" { first.children.remove(0) }
  for child in second.unwrapped() {
    if child.tag() != "w:pPr" {
      first.children.push(child)
    } else if second_leads {
      first.children.insert(0, child)
    }
  }
}

pub fn ends_section(paragraph: Element) -> Bool {
  paragraph.child("w:pPr")?.child("w:sectPr") is not none
}

// These may stand inside a paragraph, or between two.
fn is_range_mark(element: Element) -> Bool {
  ["w:bookmark", "w:commentRange", "w:perm", "w:proofErr"].any(
    start => element.tag().starts_with(start)
  )
}

// Such as w:pPr, which says how the rest of its paragraph looks.
fn is_properties(element: Element) -> Bool { element.tag().ends_with("Pr") }

// A content control, or the like, which may stand around paragraphs, rows or cells.
fn is_wrapper(element: Element) -> Bool {
  element.tag() is "w:sdt" | "w:sdtContent" | "w:customXml" | "mc:AlternateContent" | "mc:Choice"
    | "mc:Fallback"
}

// Returns the tag of the last paragraph, table, row or cell that the parent holds.
fn last_block(parent: Element) -> Str? {
  for child in reverse parent.children {
    if child.tag() is "w:p" | "w:tbl" | "w:tr" | "w:tc" { return child.tag() }
    if is_wrapper(child) and last_block(child) is some(tag) { return tag }
  }

  none
}

fn is_hollow(element: Element) -> Bool {
  match element.tag() {
    "w:r" => element.children.all(child => is_properties(child))
    "w:tbl" | "w:tr" => last_block(element) is none
    else => false
  }
}

// Word won't open a cell that doesn't end in a paragraph, or a text box with nothing in it.
fn mend(edit element: Element) {
  needs_paragraph = match element.tag() {
    "w:tc" => last_block(element) != "w:p"
    "w:body" | "w:hdr" | "w:ftr" | "w:footnote" | "w:endnote" | "w:txbxContent" =>
      last_block(element) is none
    else => false
  }

  if not needs_paragraph { return }
  at = element.children.find_where(child => child.tag() == "w:sectPr") else element.children.size
  element.children.insert(at, element.relative("p"))
}
