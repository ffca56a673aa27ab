// What never goes into a starter's document, however many races have it.
import ./edits { Edits }
import ./elements { Element }
import ./parts { Parts }

// Returns what the document loses whatever the other races have, in words for the report.
pub fn losses(document: Parts) -> List<Text> {
  links = document.owned_by(parts.top) + document.owned_by(document.sheets.key_at(0))
  var found = Set.of(links.filter_map(link => title_of(link.kind)))
  if document.had_revisions { found.add("deleted text and who changed what") }
  found.keys()
}

fn title_of(kind: Str) -> Text? {
  match kind {
    "comments" => "comments"
    "thumbnail" => "the preview picture"
    "core-properties" | "extended-properties" | "custom-properties" => "properties"
    "customXml" | "glossaryDocument" => "stored data and building blocks"
    else => none
  }
}

pub fn note_cleaned(element: Element, edit changes: Edits) {
  match element.tag() {
    "w:commentRangeStart" | "w:commentRangeEnd" | "w:commentReference" =>
      changes.dropped.add(element.id)
    // These say who may edit the document, which the user has to be able to.
    "w:permStart" | "w:permEnd" | "w:documentProtection" | "w:writeProtection" =>
      changes.dropped.add(element.id)
    // These hold data that isn't shown, or fetch it from parts that are removed.
    "w:docVars" | "w:mailMerge" | "w:attachedTemplate" | "w:attachedSchema" | "w:captions"
      | "w:dataBinding" | "other:dataBinding" | "w:placeholder" => changes.dropped.add(element.id)
    "w:smartTag" | "w:customXml" => changes.unwrapped.add(element.id)
    "mc:AlternateContent" => note_one_choice(element, edit changes)
    else => {}
  }

  // A shape may carry a packed copy of itself, words and all.
  for tag in ["o:gfxdata", "equationxml"] {
    if element.attribute(tag) is not none { changes.set_attribute(element.id, tag, none) }
  }
}

// Word stores a text box or a shape a second time, for Word 2007. It stores an emoji as a code, and
// a second time as text.
fn note_one_choice(choices: Element, edit changes: Edits) {
  is_emoji = choices.children.last()?.child("w:t") is not none
  kept = if is_emoji { choices.children.size - 1 } else { 0 }
  for index, choice in choices.children {
    is_only_layout = choice.children.all(child => child.children.is_empty() and child.text == "")
    if index != kept and (is_emoji or not is_only_layout) { changes.dropped.add(choice.id) }
  }

  if is_emoji {
    changes.unwrapped.extend([choices.id, choices.children[kept].id])
  }
}
