// Accepts a document's tracked changes.
import ./edits { Edits }
import ./elements { Element }

pub fn note_accepted(element: Element, edit changes: Edits) {
  tag = element.tag()
  if is_deletion(element) or is_record(tag) or is_deleted(element) {
    changes.dropped.add(element.id)
  } else if tag is "w:ins" | "w:moveTo" | "other:conflictIns" {
    changes.unwrapped.add(element.id)
  } else if tag == "w:p" and has_deletion(element.child("w:pPr")?.child("w:rPr")) {
    changes.joined[element.id] = :second
  }
}

// It either holds what was deleted, or says so in the properties of a paragraph's end, a row or a
// cell.
fn is_deletion(element: Element) -> Bool {
  element.tag() is "w:del" | "w:moveFrom" | "w:cellDel" | "w:delText" | "w:delInstrText"
    | "other:conflictDel"
}

fn has_deletion(properties: read Element?) -> Bool {
  properties is some(found) and found.children.any(child => is_deletion(child))
}

fn is_deleted(element: Element) -> Bool {
  match element.tag() {
    "w:tr" => has_deletion(element.child("w:trPr"))
    "w:tc" => has_deletion(element.child("w:tcPr"))
    else => false
  }
}

// It only says who changed something, or how that used to look.
fn is_record(tag: Str) -> Bool {
  if tag.starts_with("other:customXmlConflict") { return true }
  local = tag.strip_prefix("w:") else return false
  local.ends_with("Change")
    or local is "cellIns" | "cellMerge"
    or (local.contains("Range") and (local.starts_with("move") or local.starts_with("customXml")))
}
