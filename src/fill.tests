import io
import server/scenarios { CommandResult, read_file, run_command, write_file }
import ./machine { bytes_at, refused, with_starter, wording_at, write_paper }
import ./main { on_machine }
import ./samples { Listing }

fn filled(starter: Listing, json: Str) -> Listing {
  samples.listing(fill(samples.tree(starter), values.decode(json), 1))
}

fn refusal(starter: Listing, json: Str) -> Text {
  _ = filled(starter, json) catch Unfillable(e) { return e.message() }
  "not refused"
}

test "blanks are filled in names, text and links" {
  starter: Listing = [
    (`{{town|slug}}/plan.txt`, `{{town|upper}} {{year}}, {{!runner}}`),
    ("latest", `-> {{town|slug}}`),
    ("logo.png", `BIN {{town}}`),
  ]

  expect filled(starter, `{"town": "New York", "year": 2027}`) == [
    ("latest", "-> new-york"),
    ("logo.png", `BIN {{town}}`),
    ("new-york/plan.txt", `NEW YORK 2027, {{runner}}`),
  ]
}

test "a value isn't read for markers" {
  expect filled([("a", `{{x}}`)], `{"x": "{{x}}"}`) == [("a", `{{x}}`)]
}

test "a repeated branch is made once for each item, even inside another" {
  starter: Listing = [(`s{{station.n}}/{{shift.hour}}`, `{{year}} {{station.n}} {{shift.hour}}`)]
  json = `{"year": 27, "station": [{"n": 1, "shift": [{"hour": 8}, {"hour": 9}]}, {"n": 2, "shift": []}]}`
  expect filled(starter, json) == [("s1/8", "27 1 8"), ("s1/9", "27 1 9"), ("s2/", "")]
}

test "what's left out needs no values, and a race may bring its own file" {
  starter: Listing = [(`s{{station.n}}/medic`, `{{medic}}`), ("map.png", "")]
  json = `{"station": [{"n": 1, "leave out": ["s{{station.n}}/medic"]}], "own files": ["map.png"]}`
  expect filled(starter, json) == [("map.png", "OWN"), ("s1/", "")]
}

test "an item may put in what its race leaves out" {
  json = `{"leave out": ["{{s.n}}/medic"], "s": [{"n": 1}, {"n": 2, "put in": ["{{s.n}}/medic"]}]}`
  expect filled([(`{{s.n}}/medic`, "")], json) == [("1/", ""), ("2/medic", "")]
}

test "no value can name something outside its folder" {
  name = each("", ".", "..", "../up", "/etc", "a/b", `a\u0000`)
  expect filled([(`{{x}}`, "")], `{"x": "` + name + `"}`) fails Unfillable {
    reason: :bad_name(_),
    ..,
  }
}

test "each mistake is explained" {
  expect refusal([("a", `{{x}}`)], `{"x": null}`) == "a: x isn't filled in"
  expect refusal([("a", `{{x y}}`)], `{}`) == `a: can't read the blank at {{x y}}`
  expect refusal([(`{{s.n}}`, "")], `{}`) == `{{s.n}}: the values have no list named s`
  expect refusal([("a", `{{s.n}}`)], `{}`) == "a: s.n is used outside its repeated branch"
  expect refusal([(`{{s.n}}`, "")], `{"s": [{"n": 1}, {"n": 1}]}`)
    == `{{s.n}}: two entries would both be named "1"`
  expect refusal([("a", "")], `{"s": [{"leave out": ["b"]}]}`)
    == "b: the values list this path, but the starter doesn't have it"
  expect refusal([("a", "")], `{"put in": ["b"]}`)
    == "b: the values list this path, but the starter doesn't have it"
  expect refusal([("a/", "")], `{"own files": ["a"]}`)
    == `a: it's listed under "own files", but it isn't a file`
}

test "no value can put an entry on top of another, whatever their kinds" {
  kinds: Listing = [("", "text"), ("", "BIN 1"), ("", "-> b"), ("/", ""), ("/inner", "text")]
  (first, second) = (kinds[each(0..5)], kinds[each(0..5)])
  starter: Listing = [("york" + first.0, first.1), (`{{town|slug}}` + second.0, second.1)]
  expect refusal(starter, `{"town": "York"}`)
    == `{{town|slug}}: two entries would both be named "york"`
}

test "fill makes a new folder" with scenarios {
  with_starter(() => {
    expect run_command("fill s york.json -o new") == CommandResult {}
    expect read_file("new/york/plan.txt") == "York 2027"
    expect read_file("new/logo.png") == "\u{0}logo"
  })
}

test "fill takes a race's own files from --from" with scenarios {
  with_starter(() => {
    expect run_command("fill s hull.json -o new")
      == refused(`the values list "own files", so say where they are with --from`)
    expect run_command("fill s hull.json -o new --from s")
      == refused("couldn't make new: s/logo.png: no such file or folder")
    expect run_command("fill s hull.json -o new --from hull") == CommandResult {}
    expect read_file("new/logo.png") == "\u{0}own"
  })
}

test "fill refuses to touch what's there, or to leave a blank unfilled" with scenarios {
  with_starter(() => {
    expect run_command("fill s york.json -o hull") == refused("hull already exists")
    expect run_command("fill s york.json -o s/new") == refused("s/new would be inside s")
    expect run_command("fill s hull.json -o hull/new --from hull")
      == refused("hull/new would be inside hull")
    write_file("short.json", `{"town": "York"}`)
    expect run_command("fill s short.json -o new")
      == refused(`{{town|slug}}/plan.txt: year isn't filled in`)
    expect read_file("new/logo.png") is none
  })
}

test "fill fills a document, and copies one that has no marker or is damaged" with scenarios {
  with_starter(() => {
    write_paper("s/tree/letter.DOCX", `To {~{to~wn}} in {{year}}`)
    write_paper("s/tree/rules.docx", `No { dogs }`)
    write_paper("s/tree/sums.xlsx", `{{town}}`)
    write_file("s/tree/cut.docx", bytes_at("s/tree/letter.DOCX")[..500])
    expect run_command("fill s york.json -o new") == CommandResult {}
    expect wording_at("new/letter.DOCX") == "To York in 2027\n"
    for name in ["rules.docx", "sums.xlsx", "cut.docx"] {
      expect bytes_at("new/{name}") == bytes_at("s/tree/{name}")
    }
  })
}

test "fill refuses a document's missing value, bad marker or control character" with scenarios {
  (text, message) = each(
    ("To \{\{town}} Council\nYours, \{~\{dir~ector}~}", "director isn't filled in"),
    (`To {~{the town}}`, `can't read the blank at {{the town}}`),
    (`To {{odd}}`, "the value of odd is one that a document can't hold there"),
  )
  with_starter(() => {
    write_paper("s/tree/letter.docx", text)
    write_file("odd.json", `{"town": "York", "year": 2027, "odd": "Hu\u0001ll"}`)
    expect run_command("fill s odd.json -o new") == refused("letter.docx: {message}")
    expect read_file("new/logo.png") is none
  })
}

fn with_stations(scene: fn()) {
  on_machine(() => {
    write_file("s/tree/about.txt", `{{town}} Marathon` + "\n")
    write_file("s/tree/kit.txt", "Cups\n" + `{{extra}}{{#no_line_end}}`)
    write_file(`s/tree/stations/{{station.number}}/sign.txt`, `Water {{station.number}}` + "\n")
    write_file(`s/tree/stations/{{station.number}}/medic.txt`, "Two beds\n")
    scene()
  })
}

test "the values may put a file in at one station, and say how a text begins and ends"
    with scenarios {
  medic = `["stations/{{station.number}}/medic.txt"]`
  given = `{"town": "Hull", "extra": "Cones\n", "leave out": `
    + medic
    + `, "station": [{"number": 1}, {"number": 2, "put in": `
    + medic
    + `}], `
    + `"begins with": {"about.txt": "\ufeff"}, "ends with": {"about.txt": "\r\n"}}`
  with_stations(() => {
    write_file("hull.json", given)
    expect run_command("fill s hull.json -o new") == CommandResult {}
    expect read_file("new/stations/1/sign.txt") == "Water 1\n"
    expect read_file("new/stations/1/medic.txt") is none
    expect read_file("new/stations/2/medic.txt") == "Two beds\n"
    expect read_file("new/about.txt") == "\u{feff}Hull Marathon\r\n"
    expect read_file("new/kit.txt") == "Cups\nCones"
  })
}

test "an item that would lead out, or a mistyped path, makes nothing" with scenarios {
  (given, message) = each(
    (
      `"station": [{"number": "../../up"}]`,
      `stations/{{station.number}}: "../../up" can't be a file's name`,
    ),
    (
      `"station": [], "ends with": {"abuot.txt": ""}`,
      "abuot.txt: the values list this path, but the starter doesn't have it",
    ),
  )
  with_stations(() => {
    write_file("odd.json", `{"town": "Hull", "extra": "", ` + given + `}`)
    expect run_command("fill s odd.json -o new") == refused(message)
    expect not io.exists("new") and not io.exists("up")
  })
}
