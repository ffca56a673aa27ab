// The format of markers as plain functions on bytes, and why reading undoes writing.
part of markers

spec fn is_word(word: [u8]) -> Bool {
  word.size > 0 and every byte in word { byte is 'a'..='z' | 'A'..='Z' | '0'..='9' | '_' }
}

// Whether the last two of a run of opening braces start here.
spec fn opens_at(text: [u8], at: Int) -> Bool {
  0 <= at
    and at + 2 <= text.size
    and text[at] == '{'
    and text[at + 1] == '{'
    and (at + 2 == text.size or text[at + 2] != '{')
}

spec fn opening_from(text: [u8], at: Int) -> Int? {
  decreases text.size - at
  claim if result is some(end) {
    at + 2 <= end
      and opens_at(text, end - 2)
      and every earlier in at..end - 2 { not opens_at(text, earlier) }
  } else {
    every start in at..text.size { not opens_at(text, start) }
  }

  if at >= text.size {
    none
  } else if opens_at(text, at) {
    at + 2
  } else {
    opening_from(text, at + 1)
  }
}

spec fn opening_end(text: [u8]) -> Int? { opening_from(text, 0) }

spec fn escaped_form(text: [u8]) -> [u8] {
  decreases text.size

  end = opening_end(text) else return text
  text[..end] + ['!'] + escaped_form(text[end..])
}

spec fn braced(inside: [u8]) -> [u8] { ['{', '{'] + inside + ['}', '}'] }

spec fn full_name_of(marker: Marker) -> [u8] {
  if marker.repeat is some(repeat) {
    repeat.bytes + ['.'] + marker.blank.bytes
  } else {
    marker.blank.bytes
  }
}

spec fn inside_of(marker: Marker) -> [u8] {
  if marker.style is :plain {
    full_name_of(marker)
  } else {
    full_name_of(marker) + ['|'] + marker.style.name.bytes
  }
}

// `pending` is the text since the last marker, which isn't escaped yet.
spec fn written_form(pending: [u8], pieces: [Piece]) -> [u8] {
  decreases pieces.size

  match pieces.first() {
    none => escaped_form(pending)
    some(:text(text)) => written_form(pending + text.bytes, pieces[1..])
    some(:marker(marker)) =>
      escaped_form(pending) + braced(inside_of(marker)) + written_form([], pieces[1..])
  }
}

spec fn style_named(name: [u8]) -> Style? {
  Style.all.first_where(style => style.name.bytes == name)
}

spec fn marker_in(inside: [u8]) -> Symbol {
  (full_name, style_name) = inside.cut('|')
  named = if style_name is some(name) { style_named(name) } else { some(Style.plain) }
  style = named else return :unreadable
  match full_name.cut('.') {
    (blank, none) if is_word(blank) => :marker(none, blank, style)
    (repeat, some(blank)) if is_word(repeat) and is_word(blank) => :marker(repeat, blank, style)
    else => :unreadable
  }
}

spec fn meaning(inside: [u8]) -> [Symbol] {
  if inside.first() == '#' and is_word(inside[1..]) { [] } else { [marker_in(inside)] }
}

spec fn reading(written: [u8]) -> [Symbol] {
  decreases written.size

  end = opening_end(written) else return plain(written)
  if written.get(end) == '!' { return plain(written[..end]) + reading(written[end + 1..]) }
  (inside, some(closing)) = written[end..].cut('}') else return [:unreadable]
  if closing.first() != '}' { return [:unreadable] }
  plain(written[..end - 2]) + meaning(inside) + reading(closing[1..])
}

// Nothing in it can be taken for a brace or an escape.
spec fn is_bare(inside: [u8]) -> Bool {
  inside.size > 0 and every byte in inside { byte is not '{' | '}' | '!' }
}

proof fn reads_marker(marker: Marker) {
  claim is_bare(inside_of(marker)) and meaning(inside_of(marker)) == [symbol_of(marker)]
}

// Reading skips the escape after the text's first opening, whatever follows.
proof fn reads_escape(text: [u8], end: Int, rest: [u8]) {
  require opening_end(text) == end
  claim reading(text[..end] + ['!'] + rest) == plain(text[..end]) + reading(rest)
}

proof fn reads_text(text: [u8]) {
  decreases text.size
  claim reading(escaped_form(text)) == plain(text)

  if opening_end(text) is some(end) {
    reads_escape(text, end, escaped_form(text[end..]))
    reads_text(text[end..])
  }
}

proof fn reads_braces(text: [u8], inside: [u8], rest: [u8]) {
  require is_bare(inside)
  decreases text.size
  claim reading(escaped_form(text) + braced(inside) + rest)
    == plain(text) + meaning(inside) + reading(rest)

  if opening_end(text) is some(end) {
    spec after = escaped_form(text[end..]) + braced(inside) + rest
    reads_escape(text, end, after)
    reads_braces(text[end..], inside, rest)
  } else {
    spec written = text + braced(inside) + rest
    prove opens_at(written, text.size)

    // Whatever opens before the marker does is the text's own.
    prove every at in 0..text.size {
      if opens_at(written, at) { opens_at(text, at) }
    }

    // A brace that ends the text only lengthens the run, so the first opening is the marker's own.
    prove opening_end(written) == text.size + 2
    prove written[text.size + 2..].cut('}') == (inside, some(['}'] + rest))
  }
}

spec fn ending(remark_word: [u8]?) -> [u8] {
  if remark_word is some(word) { braced(['#'] + word) } else { [] }
}

proof fn reads_pieces(pending: [u8], pieces: [Piece], remark_word: [u8]?) {
  require if remark_word is some(word) { is_word(word) }
  decreases pieces.size
  claim reading(written_form(pending, pieces) + ending(remark_word))
    == plain(pending) + symbols(pieces)
  claim not symbols(pieces).has(:unreadable)

  if pieces.first() is some(first) {
    prove symbols(pieces) == piece_symbols(first) + symbols(pieces[1..])
    match first {
      :text(text) => reads_pieces(pending + text.bytes, pieces[1..], remark_word)
      :marker(marker) => {
        reads_marker(marker)
        reads_braces(
          pending,
          inside_of(marker),
          written_form([], pieces[1..]) + ending(remark_word),
        )
        reads_pieces([], pieces[1..], remark_word)
      }
    }
  } else if remark_word is some(word) {
    reads_braces(pending, ['#'] + word, [])
  } else {
    reads_text(pending)
  }
}
