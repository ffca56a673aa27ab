// Decides who brings their own file. That's each member whose version `versions` set aside, and
// each whose document can't be given back byte for byte, even though its wording is followed.
import ./draft { Node, Place }
import ./markers { Marker }
import ./marking { Marking }
import ./quorum { Member }
import ./trees { Body }
import ./word/filling
import ./word/zip

// Returns the rows that list the entry under "own files". `file` is the starter's, if it has one.
pub fn rows(node: Node, file: Body?, places: [Place], marked: Marking) -> List<Int> {
  spellings = spellings_of(node, places, marked)
  var own = List<Int>()
  for index, member in node.group.members {
    row = node.rows[index]
    is_own = node.is_set_aside[index]
      or (node.shape is :document(_, _) and not gives_back(file, member, row, spellings))
    if is_own { own.push(row) }
  }

  own
}

// Returns the races that the entry isn't taken from, for the report and the flags. In a repeat, one
// item that's set aside is enough, but a document is taken from a race if it follows any of them.
pub fn races_set_aside(node: Node) -> List<Size> {
  var apart = Set<Size>(), followed = Set<Size>()
  for index, member in node.group.members {
    if node.is_set_aside[index] { apart.add(member.race) } else { followed.add(member.race) }
  }

  if node.shape is :document(_, _) { apart.difference(followed).keys() } else { apart.keys() }
}

// What each of a document's markers stands for, in each row.
type Spellings = Map<(Int, Marker), Text>

fn spellings_of(node: Node, places: [Place], marked: Marking) -> Spellings {
  var spellings = Spellings()
  :document(_, templates) = node.shape else return spellings
  for template in templates {
    for slot in template {
      :place(id) = slot else continue
      for row, text in places[id].column { spellings[(row, marked.marks[id].marker)] = text }
    }
  }

  spellings
}

// Whether filling gives the member's very bytes, as it may if `fill` made those too.
fn gives_back(file: Body?, member: Member, row: Int, spellings: Spellings) -> Bool {
  some(:document(document)) = file else return false
  :document(had) = member.entry.body else return false
  if not zip.may_be_own(had.bytes) { return false }
  if not document.has_markers() { return document.bytes == had.bytes }

  filled = filling.fill(
    document,
    marker => Text(spellings.get((row, marker)) else fail filling.Misfit.garbled),
  ) catch _ {
    return false
  }

  filled.bytes == had.bytes
}
