import server/scenarios { CommandResult, read_file, run_command, write_file }
import ./distill
import ./fill
import ./machine {
  bytes_at, distill_three, reported, summary, three_races, wording_at, write_abouts,
}
import ./main { on_machine }
import ./past_races { Race }
import ./samples
import ./starter { Starter }
import ./trees { Entry, Name, Tree }
import ./values
import ./word/papers { Attached, document, image, lines, picture, runs, table_of }

pub const towns: List<Text> = ["York", "Bath", "Ely", "Hull", "Rye"]

// Each race has one version, as a.docx.
pub fn races_with(versions: [List<u8>]) -> List<Race> {
  List.filled_by(versions.size, race => {
    var tree = samples.tree([("about", "{towns[race]} Marathon")])
    tree["a.docx"] = Frozen.of(Entry { mode: 0o644, body: samples.document_of(versions[race]) })
    Race { name: towns[race], tree }
  })
}

fn distilled(versions: [List<u8>]) -> Starter {
  distill.distill(races_with(versions), Quorum.majority(versions.size))
}

pub fn paper_in(tree: Tree) -> Frozen<Document> {
  some(:document(paper)) = tree.get("a.docx")?.body else panic("there's no document")
  paper
}

// Each @ in the bodies is the race's town.
fn starter_of(bodies: [Text]) -> Frozen<Document> {
  versions = List.filled_by(bodies.size, race => document(bodies[race].replace("@", towns[race])))
  paper_in(distilled(versions).tree)
}

fn body_of(bodies: [Text]) -> Text { papers.body_of(starter_of(bodies).bytes) }

test "the wording gets its blanks, and the last race gives the layout" {
  expect body_of([lines("To @ Council"), lines("*To ~@ Council"), lines("To ~*E~ly Council")])
    == lines(`To ~*{{town}}~ Council`)
}

test "a race whose wording isn't followed doesn't give the layout" {
  usual = lines("*@\nOne\nTwo\nThree\nFour\nFive")
  expect body_of([usual, usual, lines("Lost")]) == usual.replace("@", `{{town}}`)
}

test "a paragraph that only some races have is a blank, even beside a table" {
  (table, both) = (table_of(["Start"]), lines("Welcome\nBye"))
  expect body_of([both, both, lines("Welcome\nMind the ford\nBye")])
    == lines("Welcome\n" + `{{a_text}}~Bye`)
  expect starter_of([lines("Hi") + table + lines("Bye"), table]).wording
    == `{{name}}` + "\n" + `{{name_2}}` + "\nStart\n"
}

test "no blank crosses a cell's edge or a table" {
  bodies = [["a", "b", "c", "d"], ["e", "f", "g", "h"]].map(words => {
    lines(words[0]) + table_of(["Lead|{words[1]}|{words[2]}"]) + lines(words[3])
  })

  expect body_of(bodies)
    == lines(`{{name}}`) + table_of([`Lead|{{lead}}|{{lead_2}}`]) + lines(`{{name_2}}`)
}

test "a row needs enough races, and its blanks vary in those that have it" {
  expect body_of([
    table_of(["Start|Nine", "Bus|From @"]),
    table_of(["Start|Nine"]),
    table_of(["Start|Nine", "Ferry|Hourly", "Bus|From @"]),
  ]) == table_of(["Start|Nine", `Bus|From {{town}}`])
  expect body_of([lines("@"), lines("@") + table_of(["Ferry"])]) == lines(`{{town}}`)
}

test "a link, a note, a text box or a header that too few races have is dropped" {
  body = "<w:p>{papers.linked("Go")}{papers.text_box("Secret")}"
    + "<w:r><w:footnoteReference w:id='1'/></w:r></w:p>{papers.with_header}"
  full = document(body, [
    papers.link_to("Secret"),
    papers.header("Secret"),
    papers.footnotes(["Secret"]),
  ])
  paper = paper_in(distilled([document(lines("Go")), full]).tree)
  expect paper.wording.trim() == "Go"
  expect papers.unpacked(paper.bytes).all((_, source) => not source.contains("Secret"))
  expect not papers.body_of(paper.bytes).contains("footnoteReference")
}

test "a picture needs the same bytes in enough races, under any name" {
  versions = [("a", "logo"), ("b", "old logo"), ("c", "logo")].map(((id, logo)) => {
    document("<w:p>{picture(id)}{picture("map")}</w:p>", [image(id, logo), image("map", id)])
  })

  bytes = paper_in(distilled(versions).tree).bytes
  expect papers.body_of(bytes) == "<w:p>{picture("c")}</w:p>"
  expect papers.unpacked(bytes).keys().filter(name => name.ends_with("png")) == ["word/media/c.png"]
}

test "a picture's link goes with its sound, if too few races have that, and is reported" {
  body = "<w:p><w:r><w:drawing><a:hlinkClick r:id='l'><a:snd r:embed='s'/></a:hlinkClick>"
    + "</w:drawing></w:r></w:p>"
  made = distilled(["ding", "dong"].map(sound => {
    document(body, [
      papers.link_to("a.org"),
      Attached { id: "s", kind: "audio", name: "s.wav", contents: sound },
    ])
  }))

  expect not papers.body_of(paper_in(made.tree).bytes).contains("hlinkClick")
  expect made.matches.any(matched => matched.dropped.get(("link", "a.org"))?.size == 2)
}

test "a document that never changed is copied as it is, unless it has braces" {
  comments = [Attached { id: "c", kind: "comments", name: "comments.xml", contents: "Hm" }]
  plain = document(lines("No dogs"), comments)
  made = distilled([plain, plain])
  expect paper_in(made.tree).bytes == plain and not made.races[0].has_own_files()
  expect paper_in(distilled([plain, plain, document(lines("No ~dogs"))]).tree).bytes != plain

  braced = document(lines(`Dear {~{runner}}`), comments)
  escaped = distilled([braced, braced])
  expect paper_in(escaped.tree).wording == `Dear {{!runner}}` + "\n"
  expect paper_in(fill.fill(escaped.tree, values.decode(`{"town": "Ely"}`), 0)).wording
    == `Dear {{runner}}` + "\n"
}

test "a race brings its own document unless filling gives its very bytes" {
  first = distilled([document(lines("To York")), document(lines("To ~*Bath"))])
  filled = towns[..3].map(town => {
    copy paper_in(fill.fill(first.tree, values.decode("\{\"town\": \"{town}\"}"), 0)).bytes
  })

  again = distilled([document(lines("To York")), filled[1], filled[2]])
  expect again.races.map(race => race.has_own_files()) == [true, false, false]
}

test "in a repeat, a row that only one returning item has isn't for them all" {
  races = List.filled_by(2, race => {
    var tree = Tree()
    for number in 1..=3 {
      rows: List<Str> = if number == 3 {
        ["Bring|cups and water", "Medic|yes"]
      } else {
        ["Bring|cups and water"]
      }

      body = samples.document_of(document(lines("Station {number}") + table_of(rows)))
      tree[Name("station-{number}.docx")] = Frozen.of(Entry { mode: 0o644, body })
    }

    Race { name: towns[race], tree }
  })

  expect samples.listing(distill.distill(races, Quorum.majority(2)).tree) == [
    (
      `station-{{station.number}}.docx`,
      `DOC Station {{station.number}}` + "\nBring\ncups and water",
    ),
  ]
}

fn names_of(listings: [samples.Listing], needed: Size) -> List<Text> {
  races = samples.races(listings)
  distill.distill(races, Quorum { races: races.size, needed }).tree.keys().map(name => Text(name))
}

test "a document's name keeps its extension, even with a remark or when it's too long" {
  expect names_of([[("a.docx/", "")], [("a.docx", "DOC a")]], 1) == ["a.docx", `a{{#2}}.docx`]
  long = "a".repeat(246)
  expect names_of([[("{long}2024.docx", "DOC a")], [("{long}2025.docx", "DOC a")]], 2)
    == [`{{aaaaaaaaaaaaaaaa_text}}.docx`]
}

type Spot = paragraph | cut_word | row | cell | box | note | link | picture | deleted | hidden(u8)

// Something with a word of its own. Each bit of `races` says whether one race has it.
data Item { spot: Spot, races: u8 }
type Items = List<Item> where it.size <= 8

pub fn word_of(index: Int) -> Text { "qq{Char(u8(97 + index))}qq" }

fn version_with(items: [Item], race: Int) -> List<u8> {
  var body = lines("Welcome to {towns[race]}"), rows: List<Text> = ["Start|Nine"], last_row = "End"
  var attached = List<Attached>(), notes = List<Text>()
  for index, item in items {
    if (item.races >> race) & 1 == 0 { continue }
    word = word_of(index)
    inline = match item.spot {
      :paragraph => runs(word)
      :cut_word => runs("In ~*{word[..1]}~{word[1..]}")
      :row => {
        rows.push("{word}|Nine")
        continue
      }
      :cell => {
        last_row.add("|{word}")
        continue
      }
      :box => papers.text_box(word)
      :note => {
        notes.push(word)
        "<w:r><w:footnoteReference w:id='{notes.size}'/></w:r>"
      }
      :link => {
        attached.push(Attached { id: "l{index}", kind: "hyperlink", name: "a.org/{word}" })
        "<w:hyperlink r:id='l{index}'>{runs("Go")}</w:hyperlink>"
      }
      :picture => {
        attached.push(image("i{index}", word))
        picture("i{index}")
      }
      :deleted => "<w:del>{runs(word)}</w:del>"
      :hidden(way) => papers.hiding_places[Int(way) % papers.hiding_places.size].replace("@", word)
    }

    body.add("<w:p>{inline}</w:p>")
  }

  rows.push(last_row)
  attached.push(papers.footnotes(notes.map(note => note[..])))
  document(body + table_of(rows.map(row => row[..])), attached)
}

test "nothing gets into a document, even hidden, unless enough races have it" (
  items: Items,
  shape: u8,
) {
  set_time_limit(120s)
  count = 2 + Int(shape) % 3
  quorum = Quorum { races: count, needed: 1 + Int(shape) / 3 % count }
  versions = List.filled_by(count, race => version_with(items, race))
  made = distill.distill(races_with(versions), quorum)
  paper = paper_in(made.tree)
  stored = papers.unpacked(paper.bytes).values().join("") + paper.wording
  expect paper.wording.starts_with(`Welcome to {{town}}`)

  for index, item in items {
    having = List.filled_by(count, race => (item.races >> race) & 1 == 1).count(has => has)
    if having < quorum.needed or item.spot is :deleted {
      expect not stored.contains(word_of(index))
    } else if having == count and item.spot is :row | :picture | :box | :note | :link {
      expect stored.contains(word_of(index))
    }
  }

  // Any race that has all the starter's rows and the like can fill it.
  last = values.Values { ..made.races[count - 1], own_files: Set() }
  expect paper_in(fill.fill(made.tree, last, 0)).wording
    .starts_with("Welcome to {towns[count - 1]}\n")
}

test "tables may be inside one another as deep as XML is read" {
  nested = "<w:tbl><w:tr><w:tc>".repeat(331) + lines("@") + "</w:tc></w:tr></w:tbl>".repeat(331)
  expect starter_of([nested, nested]).wording.trim() == `{{town}}`
}

test "council letters get their blanks, are filled in, and are given back" with scenarios {
  close = "Please close the roads for our race in"
  bodies = [
    papers.lines("To ~*York~ Council\n{close} 20~24."),
    papers.lines("To ~*Ba~*th~ Council\n{close} 2025."),
    papers.lines("To ~*Ely~ Council")
      + "<w:p>{papers.runs("{close} 202")}{papers.deleted("5")}<w:ins>{papers.runs("6")}</w:ins>"
      + "{papers.runs(".")}</w:p>",
  ]

  on_machine(() => {
    write_abouts()
    for index, (town, year) in three_races {
      header = papers.header("{town} Marathon 202~{year % 10}")
      write_file("{town}-{year}/letter.docx", papers.document(bodies[index] + papers.with_header, [
        header,
      ]))
    }

    expect run_command(distill_three) == summary(2)
    expect wording_at("s/tree/letter.docx")
      == "To \{\{town}} Council\n{close} \{\{year}}.\n\{\{town}} Marathon \{\{year}}\n"
    expect papers.body_of(bytes_at("s/tree/letter.docx"))
      .starts_with(papers.lines(`To ~*{{town}}~ Council`))
    expect reported("In the starter") == ["3 of 3 about.txt", "3 of 3 letter.docx"]

    write_file("hull.json", `{"town": "Hull & <Hessle>", "year": 2027}`)
    expect run_command("fill s hull.json -o Hull-2027") == CommandResult {}
    expect papers.body_of(bytes_at("Hull-2027/letter.docx"))
      .starts_with(papers.lines("To ~*Hull & <Hessle>~ Council"))

    expect run_command("fill s s/past/Bath-2025.json --from Bath-2025 -o again") == CommandResult {}
    for name in ["about.txt", "letter.docx"] {
      expect bytes_at("again/{name}") == bytes_at("Bath-2025/{name}")
    }
  })
}

test "the report says what a guide lost, and why a plan is empty" with scenarios {
  on_machine(() => {
    write_abouts()
    for (town, year) in three_races {
      finish = "Finish|{town} Town Hall"
      var rows: List<Str> = ["Start|Nine sharp", finish]
      if town == "Ely" { rows.insert(1, "Ferry|Boats leave hourly") }
      if town == "York" { rows.push("Bus|None") }
      body = "<w:p>{papers.picture("logo")}</w:p>{papers.lines("Welcome to {town} for {year}.")}"
        + "<w:p>{papers.picture("map")}</w:p>{papers.table_of(rows)}"
      guide = papers.document(body, [
        papers.image("logo", "logo"),
        papers.image("map", "map of {town}"),
        Attached { id: "c", kind: "comments", name: "comments.xml", contents: "Hm" },
      ])

      write_file("{town}-{year}/guide.docx", guide)
      write_file("{town}-{year}/plan.docx", concat([guide[..50], "{year}"]))
    }

    expect run_command(distill_three) == summary(3)
    expect wording_at("s/tree/guide.docx")
      == "\nWelcome to \{\{town}} for \{\{year}}.\n\nStart\nNine sharp\nFinish\n\{\{town}} Town Hall\n"
    files = papers.unpacked(bytes_at("s/tree/guide.docx"))
    expect files.has("word/media/logo.png") and not files.has("word/media/map.png")
    expect read_file("s/tree/plan.docx") == ""
    expect reported("Dropped from documents") == [
      "guide.docx comments Ely-2026",
      "guide.docx picture media/map.png York-2024, Bath-2025, Ely-2026",
      "guide.docx row Bus | None York-2024",
      "guide.docx row Ferry | Boats leave hourly Ely-2026",
    ]

    expect reported("Documents whose wording wasn't read")
      == three_races.map(((town, year)) => "{town}-{year}/plan.docx it's damaged")
  })
}
