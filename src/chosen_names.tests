// Reads renames such as "call=director station=stop".
pub fn written(text: Str) -> Renames {
  from_pairs(text.words().map(word => (Text(word.cut('=').0), Text(word.cut('=').1 else ""))))
}

test "a new name is any run of ASCII letters, digits and underscores" {
  name = each("Director", "_", "2", "slug", "x".repeat(300))
  expect from_pairs([("call", name)]).get("call") == name
}

test "an empty old name, a bad new one and the same old one twice are mistakes" {
  expect from_pairs([("", "a")]) fails :empty_old
  expect from_pairs([("a", each("", "b c", "b.c", "b-c", "b=c", "b|slug", "é"))]) fails :bad_new
  expect from_pairs([("a", "b"), ("A", "c"), ("a", each("b", "d"))]) fails :repeated
}

fn renamed(text: Str, renames: Str) -> Text {
  markers.write(markers.parse(text).map(piece => match piece {
    :marker(marker) => markers.Piece.marker(of_marker(written(renames), marker))
    :text(_) => piece
  }))
}

test renamed {
  `{{a}} {{a|slug}} {{A}} {{a_2}}`, "a=b"    => `{{b}} {{b|slug}} {{A}} {{a_2}}`
  `{{a}} {{b}}`, "a=b b=a"                   => `{{b}} {{a}}`
  `{{a}} {{s.a}} {{t.a}}`, "a=b"             => `{{b}} {{s.a}} {{t.a}}`
  `{{a}} {{s.a}} {{t.a}}`, "s.a=b"           => `{{a}} {{s.b}} {{t.a}}`
  `{{s.a}} {{s.b}} {{t.a}}`, "s=t t=s s.a=c" => `{{t.c}} {{t.b}} {{s.a}}`
}
