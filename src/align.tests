// Shows each place as <first|second|…>.
fn outline(versions: [Str], towns: [Text] = []) -> Text {
  column = Map.of_pairs(List.filled_by(towns.size, race => (race, towns[race])))
  known = facts.learn(if towns.is_empty() { [] } else { [column] }, versions.size)
  align(versions, known.map(own => Frozen.of(own)))
    .map(part => match part {
      :same(text) => text
      :varies(texts) => "<{texts.join("|")}>"
    })
    .join("")
}

test "a town of several words is one place, beside its year" {
  expect outline(["boston-2021.txt", "new-york-2022.txt"]) == "<boston|new-york>-<2021|2022>.txt"
  expect outline(["St Albans 10 km", "San Jose 21.1 km"]) == "<St Albans|San Jose> <10|21.1> km"
  expect outline(["BathRun21", "HullRun22"]) == "<Bath|Hull>Run<21|22>"
  expect outline(["3 May 2021, 9:00", "18 April 2022, 8:30"])
    == "<3|18> <May|April> <2021|2022>, <9:00|8:30>"
}

test "a known town is kept whole, and apart from what's beside it" {
  towns: List<Text> = ["New York", "New Haven"]
  expect outline(["new-york-relay", "new-haven-mile"], towns) == "<new-york|new-haven>-<relay|mile>"
  expect outline(["a\nNew York\n", "NEW HAVEN\nb\n"], towns) == "<a\n|><New York|NEW HAVEN>\n<|b\n>"
}

test "what's shared has to be in every version" {
  expect outline(["in York", "in York", "in Hull"]) == "in <York|York|Hull>"
  expect outline(["a a", "a"]) == "a< a|>"
  expect outline(["", "text\n"]) == "<|text\n>"
}

test "a line that one version adds doesn't shift the others" {
  expect outline(["Town: York\nYear: 2021\n", "Town: Bath Spa\nIt rained.\nYear: 2022\n"])
    == "Town: <York|Bath Spa>\n<|It rained.\n>Year: <2021|2022>\n"
}

test "unrelated sentences aren't stitched together at their small words" {
  first = "It rained all day and the river path flooded"
  second = "Our best turnout since the council closed Mill Road"
  expect outline(["Notes\n{first}\n", "Notes\n{second}\n"]) == "Notes\n<{first}|{second}>\n"
}

fn results(count: Int, seed: Int) -> Text {
  List.filled_by(count, place => "{place},runner {place * seed},finished").join("\r\n")
}

test "a table keeps its heading, and its rows are one passage" {
  (first, second) = (results(40, 7), results(each(40, 55), 11))
  expect outline(["Results 2021\r\n{first[21..]}\r\n", "Results 2022\r\n{second[21..]}\r\n"])
    == "Results <2021|2022>\r\n<{first[21..]}|{second[21..]}>\r\n"
}

test "repeated lines are paired in order" {
  expect outline(["x 2021\n-\n-\nx 2021\n", "x 2022\n-\n-\nx 2022\n"])
    == "x <2021|2022>\n-\n-\nx <2021|2022>\n"
}

table Fragment | text: Str {
  york         | "York"
  the          | "the"
  accent       | "é"
  number       | "21"
  period       | "."
  colon        | ":"
  space        | " "
  newline      | "\n"
  crlf         | "\r\n"
}

test "any versions can be aligned, and every place varies" (
  first: List<Fragment>,
  others: List<List<Fragment>>,
) {
  texts = ([first] + others).map(version => version.map(fragment => fragment.text).join(""))
  for part in align(texts.map(text => text[..]), texts.map(_ => Frozen.of(Facts.new()))) {
    if part is :varies(values) { expect values.size == texts.size and Set.of(values).size > 1 }
  }
}

fn aligned(versions: [Str]) -> Aligned {
  align_paragraphs(versions, List.filled(versions.size, Frozen.of(Facts.new())))
}

fn paragraphs(versions: [Str]) -> List<Part> { aligned(versions).parts }

test "a paragraph that only some versions have takes a line end with it, even if it's the last" {
  expect paragraphs(["a\nx\nb", "a\nb"]) == [:same("a\n"), :varies(["x\n", ""]), :same("b")]
  expect paragraphs(["a\nx", "a"]) == [:same("a"), :varies(["\nx", ""])]
  expect paragraphs(["a\nx", "a\ny"]) == [:same("a\n"), :varies(["x", "y"])]
  expect paragraphs(["x", ""]) == [:varies(["x", ""])] and paragraphs(["", ""]) == []
}

test "each part that varies says where its line ends are" {
  expect aligned(["a\nx\nb 1", "a\nb 2"]).line_ends == [:after_each, :within_line]
  expect aligned(["a\nx\ny", "a\nz"]).line_ends == [:between]
  expect aligned(["a\nx", "a"]).line_ends == [:before_each]
  expect aligned(["a\n\nx", "a\n"]).line_ends == [:between]
  expect aligned(["a\nx\n", "b\n"]).line_ends == [:between]
}

type Stroke = a | b | space | line_end

test "any paragraphs can be lined up" (first: List<Stroke>, others: List<List<Stroke>>) {
  texts = ([first] + others).map(strokes => {
    strokes.map(stroke => stroke.name.replace("space", " ").replace("line_end", "\n")).join("")
  })

  Aligned { parts, line_ends } = aligned(texts.map(text => text[..]))
  expect line_ends.size == parts.count(part => part is :varies(_))
  for version, text in texts {
    spelled = parts.map(part => match part {
      :same(same) => same
      :varies(own) => own[version]
    })

    expect spelled.join("") == text
  }
}
