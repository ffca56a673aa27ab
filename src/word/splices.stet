// Turns changes to an area's text into edits of the elements that its pieces are from.
import system
import ./edits { Change, Edits, Leader }
import ./elements { Id }
import ./outline { Area }
import ./tags

// `text` replaces the bytes from `start` to `end`, and looks as the first of them did. If it
// replaces none, it may go `ahead_of` an element that begins there.
pub data Splice { start: Size, end: Size, text: Text, ahead_of: Id? = none }

// Whether the value may be put in at this position.
pub fn can_hold(area: Area, at: Size, value: Str) -> Bool {
  form = area.pieces[piece_at(area, at)].form
  is_field = area.kind is :link(some(_))
  tags.is_valid(value)
    and system.raw_name_bytes(value) == value.bytes
    and value.chars.all(c => match c {
      '\n' => form is not :rigid | :address
      '\t' => form is not :address
      '"' | '\\' => not is_field
      else => Int(c) is not 0..=0x1f | 0x7f..=0x9f
    })
}

fn piece_at(area: Area, at: Size) -> Size { area.pieces.partition_point(piece => piece.end <= at) }

// The splices are in order, and leave the text's last line end alone.
pub fn note(area: Area, splices: [Splice], edit changes: Edits) {
  if area.kind is :link(switches) {
    if splices.is_empty() { return }
    return note_address(
      area,
      spliced(area.text, 0, area.text.size - 1, splices),
      switches,
      edit changes,
    )
  }

  var by_piece = Map<Size, List<Splice>>()
  for splice in splices {
    if splice.ahead_of is some(id) {
      changes.ahead.get_or_insert(id, "").add(splice.text)
      continue
    }

    first = piece_at(area, splice.start)
    for index in first..=piece_at(area, max(splice.start, splice.end - 1)) {
      piece = area.pieces[index]
      by_piece.get_or_insert(index, []).push(Splice {
        start: max(splice.start, start_of(area, index)),
        end: min(splice.end, piece.end),
        text: if index == first { splice.text } else { "" },
      })

      if piece.form is :paragraph_end and splice.end >= piece.end {
        changes.joined[piece.id] = leader(area.text, splice)
      }
    }
  }

  for index, own in by_piece {
    piece = area.pieces[index]
    changes.changed[piece.id] = if piece.form is :text | :rigid {
      Change { text: spliced(area.text, start_of(area, index), piece.end, own), keeps_piece: false }
    } else {
      Change {
        text: own.map(splice => splice.text).join(""),
        keeps_piece: own.all(splice => splice.start == splice.end),
      }
    }
  }
}

fn start_of(area: Area, index: Size) -> Size { area.pieces.get(index - 1)?.end else 0 }

fn spliced(text: Str, start: Size, end: Size, splices: [Splice]) -> Text {
  var output = "", at = start
  for splice in splices {
    output.add(text[at..splice.start])
    output.add(splice.text)
    at = splice.end
  }

  output + text[at..end]
}

// Where whole paragraphs are replaced, the words after them keep their own paragraph's layout.
fn leader(text: Str, splice: Splice) -> Leader {
  starts_line = splice.start == 0 or text[splice.start - 1] == '\n'
  if starts_line and text[splice.end - 1] == '\n' { :second } else { :first }
}

fn note_address(link: Area, address: Str, switches: Text?, edit changes: Edits) {
  holder = link.pieces[0].id
  if switches is some(after) {
    for id in link.ids { changes.codes[id] = "" }
    kept = if changes.bare_links.has(holder) { "" } else { after }
    changes.codes[holder] = " HYPERLINK \"{address}\" {kept}"
  } else {
    changes.addresses[holder] = address
  }
}
