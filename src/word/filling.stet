// Fills the markers in a document's wording.
import /src/markers { Marker }
import ./documents { Document }
import ./edits { Edits }
import ./outline { Area }
import ./splices { Splice }
import ./zip

// `garbled` is for a document that's so odd, or so large, that it doesn't read back as it should.
pub type Misfit = value(blank: Text) | garbled

// What each marker stands for, with LF for its line ends.
type Spellings = Map<Marker, Text>

// `spell` returns what a marker stands for.
pub fn fill<E>(document: Document, spell: fn(Marker) -> Text fails E) -> Document {
  var opened = document.open(), changes = Edits {}, spellings = Spellings(), total = 0
  outline.of(opened).walk(area => {
    for piece in markers.parse(area.text) {
      if piece is :marker(marker) { spellings[marker] = spell(marker).replace("\r\n", "\n") }
    }

    own = markers.spans(area.text).map(((start, end)) => {
      written = area.text[start..end]
      text = spelled(written, spellings)
      total += text.size
      for piece in markers.parse(written) {
        :marker(marker) = piece else continue
        if total > zip.max_unpacked_bytes or not splices.can_hold(area, start, text) {
          fail Misfit.value(marker.full_name())
        }
      }

      Splice { start, end, text }
    })

    splices.note(area, own, edit changes)
  })

  opened.apply(changes)
  checked(opened.write(), document, spellings)
}

fn spelled(written: Str, spellings: Spellings) -> Text {
  markers.parse(written)
    .map(piece => match piece {
      :text(text) => text
      :marker(marker) => spellings.get(marker) else panic("every marker was spelled")
    })
    .join("")
}

// Reads what was written, and compares it with the starter's wording, filled as a text is.
fn checked(take bytes: List<u8>, starter: Document, spellings: Spellings) -> Document {
  filled = documents.read(bytes) catch _ { fail Misfit.garbled }
  wanted = wording_of(starter.outline, text => spelled(text, spellings))
  if wording_of(filled.outline, text => text) != wanted { fail Misfit.garbled }
  filled
}

// Returns each area's text, and the addresses. A link over two paragraphs has its address twice.
fn wording_of<E>(whole: Area, fill_in: fn(Str) -> Text fails E) -> (List<Text>, Set<Text>) {
  var texts = List<Text>(), addresses = Set<Text>()
  whole.walk(area => {
    text = fill_in(area.text)
    if area.kind is :link(_) { addresses.add(outline.with_braces(text)) } else { texts.push(text) }
  })

  (texts, addresses)
}
