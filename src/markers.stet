// How blanks are written in a starter's names and text: {{town}}, {{town|slug}}, or
// {{station.number}} for a blank of a repeated branch. Two braces that are only text are
// written {{!, and a remark such as {{#2}} stands for nothing.
part proofs/markers

import ./styles { Style }

pub type Word = Text where is_name(it)
pub data Marker { repeat: Word? = none, blank: Word, style: Style = :plain }
pub type Piece = text(Text) | marker(Marker)

// What pieces stand for, however their text is cut up.
pub spec type Symbol = byte(u8) | marker(repeat: [u8]?, blank: [u8], style: Style) | unreadable

spec fn plain(text: [u8]) -> [Symbol] { text.map(byte => Symbol.byte(byte)) }

spec fn symbol_of(marker: Marker) -> Symbol {
  :marker(
    if marker.repeat is some(repeat) { some(repeat.bytes) } else { none },
    marker.blank.bytes,
    marker.style,
  )
}

spec fn piece_symbols(piece: Piece) -> [Symbol] {
  match piece {
    :text(text) => plain(text)
    :marker(marker) => [symbol_of(marker)]
  }
}

pub spec fn symbols(pieces: [Piece]) -> [Symbol] { pieces.flat_map(piece => piece_symbols(piece)) }

// Whatever is written reads back as the same text and markers, however its braces fall.
pub proof fn reads_back(pieces: [Piece]) {
  claim symbols(parse(write(pieces))) == symbols(pieces)

  reads_pieces([], pieces, none)
}

// So does a name with a remark after it.
pub proof fn remark_adds_nothing(pieces: [Piece], number: Size, written: Str) {
  claim if written.bytes == write(pieces).bytes + remark(number).bytes {
    symbols(parse(written)) == symbols(pieces)
  }

  reads_pieces([], pieces, signed_decimal(number))
}

// `near` is the start of what couldn't be read.
pub data BadMarker { near: Text }

const name_bytes = ascii_set_where(c => c is 'a'..='z' | 'A'..='Z' | '0'..='9' | '_')

fn is_name(word: Str) -> Bool {
  claim result == is_word(word)

  not word.is_empty() and word.skip(0, name_bytes) == word.size
}

// The blank's name with that of its repeat, such as station.number.
pub fn Marker.full_name(self) -> Text {
  if @repeat is some(repeat) { "{repeat}.{@blank}" } else { @blank }
}

// Whether the two are filled from one value, however each spells it.
pub spec fn Marker.has_name_of(self, other: Marker) -> Bool {
  @repeat == other.repeat and @blank == other.blank
}

fn Marker.written(self) -> Text {
  claim result.bytes == braced(inside_of(self))

  suffix = if @style is :plain { "" } else { "|{@style.name}" }
  `{{` + @full_name() + suffix + `}}`
}

fn parse_marker(inside: Str) -> Marker? {
  claim marker_in(inside) == if result is some(marker) { symbol_of(marker) } else { :unreadable }

  (full_name, style_name) = inside.cut('|')
  style = if style_name is some(name) { try Style.from_name(name) } else { Style.plain }
  match full_name.cut('.') {
    (blank, none) if is_name(blank) => Marker { blank, style }
    (repeat, some(blank)) if is_name(repeat) and is_name(blank) => Marker { repeat, blank, style }
    else => none
  }
}

fn is_remark(inside: Str) -> Bool { inside.strip_prefix("#") is some(word) and is_name(word) }

pub fn remark(number: Size) -> Text {
  claim result.bytes == braced(['#'] + signed_decimal(number))

  `{{#` + "{number}" + `}}`
}

// Returns the position after the first run of two or more opening braces. Only the last two of a
// run can open a marker, so that LaTeX's \title{{{town}}} needs no escape.
fn end_of_opening(text: Str) -> Size? {
  claim result == opening_end(text)

  prove every at in 0..text.size {
    if opens_at(text, at) { appears_at(text, `{{`, at) }
  }

  start = try text.find_bytes(`{{`)
  text.skip(start, `{`)
}

fn escaped(text: Str) -> Text {
  claim result.bytes == escaped_form(text)

  var output = "", rest = text
  while end_of_opening(rest) is some(end) {
    output.add("{rest[..end]}!")
    rest = rest[end..]
  }

  output + rest
}

pub fn write(pieces: [Piece]) -> Text {
  claim result.bytes == written_form([], pieces)

  // Neighboring texts are escaped together, since each may bring one of two braces.
  var output = "", pending = ""
  for at, piece in pieces {
    invariant output.bytes + written_form(pending, pieces[at..]) == written_form([], pieces)

    match piece {
      :text(text) => pending.add(text)
      :marker(marker) => {
        output.add(escaped(pending) + marker.written())
        pending.clear()
      }
    }
  }

  output + escaped(pending)
}

pub fn parse(written: Str) -> List<Piece> {
  claim if succeeds {
    symbols(result) == reading(written)
  } else {
    reading(written).has(:unreadable)
  }

  var pieces = List<Piece>(), rest = written
  while end_of_opening(rest) is some(end) {
    invariant symbols(pieces) + reading(rest) == reading(written)

    if rest[end..].strip_prefix("!") is some(after) {
      pieces.push(:text(rest[..end]))
      rest = after
      continue
    }

    near = rest[end - 2..].first_chars(30).cut('\n').0
    (inside, some(closing)) = rest[end..].cut('}') else fail BadMarker { near }
    after = closing.strip_prefix(`}`) else fail BadMarker { near }
    pieces.push(:text(rest[..end - 2]))
    if not is_remark(inside) {
      pieces.push(:marker(parse_marker(inside) else fail BadMarker { near }))
    }

    rest = after
  }

  pieces.push(:text(rest))
  pieces
}

// Returns the position after each run of two or more opening braces.
pub fn openings(text: Str) -> List<Size> {
  var found = List<Size>(), at = 0
  while end_of_opening(text[at..]) is some(end) {
    at += end
    found.push(at)
  }

  found
}

// Returns where each marker, remark or {{! starts and ends, in a text that parses.
pub fn spans(written: Str) -> List<(Size, Size)> {
  openings(written).map(inside => {
    rest = written[inside..]
    (inside - 2, inside + if rest.starts_with("!") { 1 } else { rest.cut('}').0.size + 2 })
  })
}
