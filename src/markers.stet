// How blanks are written in a starter's names and text: {{town}}, {{town|slug}}, or
// {{station.number}} for a blank of a repeated branch. Two braces that are only text are
// written {{!, and a remark such as {{#2}} stands for nothing.
import ./styles { Style }

pub data Marker { repeat: Text? = none, blank: Text, style: Style = :plain }
pub type Piece = text(Text) | marker(Marker)

// `near` is the start of what couldn't be read.
pub data BadMarker { near: Text }

const name_bytes = ascii_set_where(c => c is 'a'..='z' | 'A'..='Z' | '0'..='9' | '_')

fn is_name(word: Str) -> Bool {
  not word.is_empty() and word.skip(0, name_bytes) == word.size
}

// The blank's name with that of its repeat, such as station.number.
pub fn Marker.full_name(self) -> Text {
  if @repeat is some(repeat) { "{repeat}.{@blank}" } else { @blank }
}

// Whether the two are filled from one value, however each spells it.
pub spec fn Marker.has_name_of(self, other: Marker) -> Bool {
  @repeat == other.repeat and @blank == other.blank
}

fn Marker.written(self) -> Text {
  suffix = if @style is :plain { "" } else { "|{@style.name}" }
  `{{` + @full_name() + suffix + `}}`
}

fn parse_marker(inside: Str) -> Marker? {
  (full_name, style_name) = inside.cut('|')
  style = if style_name is some(name) { try Style.from_name(name) } else { Style.plain }
  match full_name.cut('.') {
    (blank, none) if is_name(blank) => Marker { blank, style }
    (repeat, some(blank)) if is_name(repeat) and is_name(blank) => Marker { repeat, blank, style }
    else => none
  }
}

fn is_remark(inside: Str) -> Bool { inside.strip_prefix("#") is some(word) and is_name(word) }

pub fn remark(number: Size) -> Text { `{{#` + "{number}" + `}}` }

// Returns the position after the first run of two or more opening braces. Only the last two of a
// run can open a marker, so that LaTeX's \title{{{town}}} needs no escape.
fn end_of_opening(text: Str) -> Size? {
  start = try text.find_bytes(`{{`)
  text.skip(start, `{`)
}

fn escaped(text: Str) -> Text {
  var output = "", rest = text
  while end_of_opening(rest) is some(end) {
    output.add("{rest[..end]}!")
    rest = rest[end..]
  }

  output + rest
}

pub fn write(pieces: [Piece]) -> Text {
  // Neighboring texts are escaped together, since each may bring one of two braces.
  var output = "", pending = ""
  for piece in pieces {
    match piece {
      :text(text) => pending.add(text)
      :marker(marker) => {
        output.add(escaped(pending) + marker.written())
        pending.clear()
      }
    }
  }

  output + escaped(pending)
}

pub fn parse(written: Str) -> List<Piece> {
  var pieces = List<Piece>(), rest = written
  while end_of_opening(rest) is some(end) {
    if rest[end..].strip_prefix("!") is some(after) {
      pieces.push(:text(rest[..end]))
      rest = after
      continue
    }

    near = rest[end - 2..].first_chars(30).cut('\n').0
    (inside, some(after)) = rest[end..].cut_text(`}}`) else fail BadMarker { near }
    pieces.push(:text(rest[..end - 2]))
    if not is_remark(inside) {
      pieces.push(:marker(parse_marker(inside) else fail BadMarker { near }))
    }

    rest = after
  }

  pieces.push(:text(rest))
  pieces
}
