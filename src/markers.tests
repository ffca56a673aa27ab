const town = Marker { blank: "town" }
const number = Marker { repeat: "station", blank: "number", style: :slug }

test "markers are written between double braces" {
  expect write([:text("in "), :marker(town), :marker(number)])
    == `in {{town}}{{station.number|slug}}`
  expect write([:text(`\title{`), :marker(town), :text(`}`)]) == `\title{{{town}}}`
  expect write([:text(`Dear {{runner}}`)]) == `Dear {{!runner}}`
}

expect outline(parse("a{remark(2)}b")) == "ab"

test "a mistyped marker is refused" {
  written =
    each(`{{town`, `{{}}`, `{{ town }}`, `{{town|loud}}`, `{{a.b.c}}`, `{{.b}}`, `{{a}b}}`, `{{a}`)
  expect parse("see {written}\nmore") fails BadMarker { .. }
}

table Fragment | piece: Piece {
  open         | :text(`{`)
  close        | :text(`}`)
  bang         | :text("!")
  word         | :text("town")
  accent       | :text("é")
  simple       | :marker(town)
  styled       | :marker(number)
}

fn outline(pieces: [Piece]) -> Text {
  pieces
    .map(piece => match piece {
      :text(text) => text
      :marker(marker) => "<{marker}>"
    })
    .join("")
}

test "whatever is written reads back, however its braces fall" (fragments: List<Fragment>) {
  pieces = fragments.map(fragment => fragment.piece)
  expect outline(parse(write(pieces))) == outline(pieces)
}
