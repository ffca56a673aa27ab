// These tests run the real main on a simulated machine.
import server/scenarios { CommandResult, read_file, read_file_bytes, run_command, write_file }
import ./invented
import ./machine {
  bytes_at, distill_three, distill_two_in_york, found_in, refused, reported, summary, three_races,
  two_in_york, with_races, with_starter, wording_at, write_abouts, write_paper,
}
import ./samples { Listing }
import ./word/papers { Attached }

// Tests of any subject can run the real main through this. machine.tests has their other helpers.
pub fn on_machine(scene: fn()) { scenarios.run(main, autostart: false, scene) }

test "fill makes a new folder" with scenarios {
  with_starter(() => {
    expect run_command("fill s york.json -o new") == CommandResult {}
    expect read_file("new/york/plan.txt") == "York 2027"
    expect read_file("new/logo.png") == "\u{0}logo"
  })
}

test "fill takes a race's own files from --from" with scenarios {
  with_starter(() => {
    expect run_command("fill s hull.json -o new")
      == refused(`the values list "own files", so say where they are with --from`)
    expect run_command("fill s hull.json -o new --from s")
      == refused("couldn't make new: s/logo.png: no such file or folder")
    expect run_command("fill s hull.json -o new --from hull") == CommandResult {}
    expect read_file("new/logo.png") == "\u{0}own"
  })
}

test "text that isn't UTF-8 keeps its bytes" with scenarios {
  with_starter(() => {
    write_file("s/tree/old.txt", concat([[0xe9], ` {{year}}`]))
    expect run_command("fill s york.json -o new") == CommandResult {}
    expect read_file_bytes("new/old.txt") == concat([[0xe9], " 2027"])
  })
}

test "fill refuses to touch what's there, or to leave a blank unfilled" with scenarios {
  with_starter(() => {
    expect run_command("fill s york.json -o hull") == refused("hull already exists")
    expect run_command("fill s york.json -o s/new") == refused("s/new would be inside s")
    expect run_command("fill s hull.json -o hull/new --from hull")
      == refused("hull/new would be inside hull")
    write_file("short.json", `{"town": "York"}`)
    expect run_command("fill s short.json -o new")
      == refused(`{{town|slug}}/plan.txt: year isn't filled in`)
    expect read_file("new/logo.png") is none
  })
}

test "distill makes a starter that gives a past race back, and a new one" with scenarios {
  with_races(() => {
    expect run_command("distill a b c -o s") == CommandResult {
      stdout: "The starter has 4 entries, each found in at least 2 of 3 races.\n"
        + "Read report.txt in it, and fill in a copy of new.json for the next race.\n",
    }

    expect read_file("s/report.txt") is some(text)
      and text.contains("town  York  Hull  Bath")
      and text.contains(".git  version control history")
    expect read_file(`s/tree/plan-{{year}}.txt`) == `Town: {{town}}` + "\n"
    expect read_file("s/tree/logo.png") == "\u{0}logo" and read_file("s/tree/map.png") == ""
    expect read_file("s/tree/flood.txt") is none and read_file("s/tree/.git/HEAD") is none

    expect run_command("fill s s/past/c.json --from c -o again") == CommandResult {}
    for name in ["plan-2023.txt", "logo.png", "map.png", "permit.txt"] {
      expect read_file("again/{name}") == read_file("c/{name}")
    }

    form = read_file("s/new.json") else panic("no form")
    write_file("next.json", form.replace(`"year": null`, `"year": 2027`).replace("null", `"Ely"`))
    expect run_command("fill s next.json -o next") == CommandResult {}
    expect read_file("next/plan-2027.txt") == "Town: Ely\n"
    expect read_file("next/permit.txt") == "granted"
  })
}

const back_in_york: List<(Text, Int)> = [("York", 2024), ("Bath", 2025), ("York", 2026)]
const distill_back_in_york = "distill York-2024 Bath-2025 York-2026 -o s"

test "a permit that only the York races had is flagged, and left as it is" with scenarios {
  on_machine(() => {
    write_abouts(back_in_york)
    for year in [2024, 2026] {
      write_file("York-{year}/permit.txt", "To York Council, {year}\n")
    }

    expect run_command(distill_back_in_york) == summary(2, "1 entry")
    expect read_file("s/tree/permit.txt") == `To York Council, {{year}}` + "\n"
    expect reported("Check by hand") == ["permit.txt York town"]
  })
}

test "a town that every race named isn't flagged, and nor is part of a word" with scenarios {
  on_machine(() => {
    write_abouts(back_in_york)
    for (town, year) in back_in_york {
      write_file("{town}-{year}/history.txt", "Our club was first run in York.\n")
      if town == "York" {
        write_file("York-{year}/permit.txt", "To the Yorkshire police, {year}\n")
      }
    }

    expect run_command(distill_back_in_york) == summary(3)
    expect read_file("s/report.txt") is some(text) and not text.contains("Check by hand")
  })
}

test "an entry counts once, however often and in whatever spellings it names a town"
    with scenarios {
  on_machine(() => {
    write_file("race-2025/about.txt", "Bath Marathon 2025\n")
    for year in [2024, 2026] {
      write_file("race-{year}/about.txt", "New York Marathon {year}\n")
      write_file("race-{year}/new-york-ferry.txt", "Boats leave on the hour.\n")
      write_file("race-{year}/banner.txt", "NEW YORK WELCOMES YOU\nRun New York!\n")
    }

    expect run_command("distill race-2024 race-2025 race-2026 -o s") == summary(3, "2 entries")
    expect reported("Check by hand")
      == ["banner.txt New York town", "new-york-ferry.txt New York town"]
  })
}

fn letter(race: Str, sentence: Str) -> Text {
  "{race}\nRace Office\n\nDear Sir or Madam,\n\n{sentence}\n\nYours faithfully,\nThe Race Director\n"
}

test "one race's extra letter doesn't lose those that every race sent" with scenarios {
  usual = [
    ("council", "Please close the High Street and the ring road from six until three."),
    ("police", "We ask for twelve officers at the junctions marked on the map."),
    ("hospital", "Our medical tent will send any serious case to your emergency ward."),
  ]

  on_machine(() => {
    write_abouts()
    for (town, year) in three_races {
      race = "{town} Marathon {year}"
      for (name, sentence) in usual {
        write_file("{town}-{year}/letters/{name}.txt", letter(race, sentence))
      }
    }

    extra = "May we borrow the playing field for parking on the day?"
    write_file("Ely-2026/letters/school.txt", letter("Ely Marathon 2026", extra))
    expect run_command(distill_three) == summary(5)
    for (name, sentence) in usual {
      expect read_file("s/tree/letters/{name}.txt")
        == letter(`{{town}} Marathon {{year}}`, sentence)
    }
  })
}

test "sponsors who return are still one repeat" with scenarios {
  on_machine(() => {
    write_abouts()
    for (town, year) in three_races {
      race = "{town} Marathon {year}"
      var sponsors: List<(Str, Str)> = [("Acme", "gold"), ("Bolt", "silver")]
      if town == "Bath" { sponsors.push(("Cato", "bronze")) }
      if town == "Ely" { sponsors.push(("Dune", "gold")) }
      for (name, tier) in sponsors {
        write_file(
          "{town}-{year}/sponsors/{name.lower_ascii()}.txt",
          "Agreement with {name}\nfor {race}\nTier: {tier}\nPayment is due in thirty days.\n",
        )
      }
    }

    expect run_command(distill_three) == summary(3)
  })
}

test "the form doesn't ask for the byte counts inside a poster" with scenarios {
  on_machine(() => {
    write_abouts()
    for (town, year) in three_races {
      stream = "BT /F1 12 Tf 72 720 Td ({town} Marathon {year}) Tj ET"
      write_file(
        "{town}-{year}/poster.pdf",
        "%PDF-1.4\n4 0 obj\n<< /Length {stream.size} >>\nstream\n{stream}\nendstream\nendobj\n%%EOF\n",
      )
    }

    write_file("hull.json", `{"town": "Hull", "year": 2027}`)
    expect run_command(distill_three) == summary(2)
    expect run_command("fill s hull.json -o Hull-2027") == CommandResult {}
    expect read_file("Hull-2027/poster.pdf") == ""
  })
}

// What a document may have in it. Each # is its race's town, and each @ its year.
table Passage | text: Str {
  plain       | "1 0 obj\n"
  town        | "(# Marathon) Tj\n"
  year        | "/Date (@)\n"
  marker      | `({{town}}) Tj`
  braces      | `{{ pop } if }`
  escape      | `{{!`
  latin       | "%\u{10FEE2}\u{10FEE3}\n"
  control     | "\u{1}"
}

type Passages = List<Passage> where it.size <= 4
type Extension = pdf | txt | ai

test "a PDF is copied whole or not at all, whatever it's called and has in it" (
  passages: Passages,
  extension: Extension,
) with scenarios {
  set_time_limit(120s)
  name = "poster.{extension.name}"
  written = "%PDF-" + passages.map(passage => passage.text).join("")
  versions = three_races.map(((town, year)) => {
    system.raw_name_bytes(written.replace("#", town).replace("@", "{year}"))
  })

  on_machine(() => {
    write_abouts()
    for index, (town, year) in three_races { write_file("{town}-{year}/{name}", versions[index]) }

    write_file("hull.json", `{"town": "Hull", "year": 2027}`)
    expect run_command(distill_three) == summary(2)
    expect run_command("fill s hull.json -o new") == CommandResult {}
    expect run_command("fill s s/past/Ely-2026.json --from Ely-2026 -o again") == CommandResult {}
    shared: List<u8> = if versions[0] == versions[1] { versions[0] } else { [] }
    expect read_file_bytes("s/tree/{name}") == shared and read_file_bytes("new/{name}") == shared
    expect read_file_bytes("again/{name}") == versions[2]
  })
}

test "a PDF's blanks are filled only in a starter of the first format" with scenarios {
  with_starter(() => {
    write_file("s/tree/poster.pdf", `%PDF-1.4 ({{town}})`)
    expect run_command("fill s york.json -o by_hand") == CommandResult {}
    expect read_file("by_hand/poster.pdf") == `%PDF-1.4 ({{town}})`

    write_file("s/past/bath.json", `{"town": "Bath", "year": 2024}`)
    expect run_command("fill s s/past/bath.json -o bath") == CommandResult {}
    expect read_file("bath/poster.pdf") == "%PDF-1.4 (Bath)"
  })
}

test "a text that only mentions a PDF has blanks, whatever it's called" with scenarios {
  start = each("%PDF", "%pdf-", " %PDF-", "See\n%PDF-", "-\n".repeat(32_768) + "%PDF-")
  with_races(() => {
    write_file("a/poster.pdf", "{start} 2021")
    write_file("b/poster.pdf", "{start} 2022")
    expect run_command("distill a b -o s").exit_code == 0
    expect read_file("s/tree/poster.pdf") == start + ` {{year}}`
  })
}

test "--min says how many races are enough" with scenarios {
  with_races(() => {
    expect run_command("distill a b c -o all --min 3").exit_code == 0
    expect read_file("all/tree/permit.txt") is none
    expect run_command("distill a b c -o any --min 1").exit_code == 0
    expect read_file("any/tree/flood.txt") == "the river rose"
  })
}

test "values that aren't UTF-8 come back through the JSON" with scenarios {
  with_races(() => {
    write_file("a/old.txt", concat(["in K", [0xf6], "ln"]))
    write_file("b/old.txt", concat(["in Z", [0xfc], "rich"]))
    expect run_command("distill a b -o s").exit_code == 0
    expect run_command("fill s s/past/a.json --from a -o again") == CommandResult {}
    expect read_file_bytes("again/old.txt") == read_file_bytes("a/old.txt")
  })
}

// Files are read in chunks of 65,536 bytes, and these look like text until the third.
test "binary files that differ in one byte aren't taken for each other" with scenarios {
  with_races(() => {
    usual = concat([List.filled(140_000, u8('a')), [0, 'z']])
    var odd = copy usual
    odd[each(0, 65_535, 65_536, 140_001)] = 'b'
    for (race, bytes) in [("a", odd), ("b", usual), ("c", usual)] {
      write_file("{race}/film", bytes)
    }

    expect run_command("distill a b c -o s").exit_code == 0
    expect read_file_bytes("s/tree/film") == usual
    expect run_command("fill s s/past/a.json --from a -o again") == CommandResult {}
    expect read_file_bytes("again/film") == odd
  })
}

test "history and unfinished saves are left out, however many races have them" with scenarios {
  with_races(() => {
    name = each(".git", ".hg", ".svn", ".partial-tree-of-site")
    for race in ["a", "b"] { write_file("{race}/web/{name}/x", "x") }
    expect run_command("distill a b -o s").exit_code == 0
    expect found_in("s").has("tree/web") and not found_in("s").has("tree/web/{name}")
    expect read_file("s/report.txt") is some(text) and text.contains("web/{name}")
  })
}

test "the form for a new race has just one of two entries that want one name" with scenarios {
  on_machine(() => {
    write_file("a/map", "to come")
    write_file("b/map/north", "hills")
    expect run_command("distill a b -o s --min 1").exit_code == 0
    expect run_command("fill s s/new.json -o new") == CommandResult {}
    expect read_file("new/map") == "to come"
  })
}

test "distill refuses what would miscount races or change one" with scenarios {
  with_races(() => {
    expect run_command("distill a b ./a -o s")
      == refused("a is the same folder as ./a, or inside it")
    expect run_command("distill a b -o b/s") == refused("b/s would be inside b")
    expect run_command("distill a b -o c") == refused("c already exists")
    expect run_command("distill a x -o s") == refused("x: no such file or folder")
    for arguments in ["a", "a b --min 0", "a b --min 3"] {
      expect run_command("distill {arguments} -o s").exit_code == 2
    }

    expect read_file("s/new.json") is none
  })
}

// Two races, each with this many repeats inside one another.
fn write_nested(depth: Int) {
  for race in ["a", "b"] {
    for level in 0..depth {
      for item in ["s1", "s2"] {
        write_file("{race}/{"s1/".repeat(level)}{item}/list", "a b c d")
      }
    }
  }
}

const too_deep = "a's values are too large or too deeply nested for fill to read"

test "values that fill couldn't read are refused in words" with scenarios {
  set_time_limit(120s)
  on_machine(() => {
    write_nested(50)
    expect run_command("distill a b -o s") == refused(too_deep)
  })
}

test "near the limit, distill either refuses or makes a starter that fill can use" with scenarios {
  set_time_limit(120s)
  depth = each(48, 49, 51)
  on_machine(() => {
    write_nested(depth)
    distilled = run_command("distill a b -o s")
    if depth < 50 {
      expect run_command("fill s s/past/a.json -o again") == CommandResult {}
      expect found_in("again") == found_in("a")
    } else {
      expect distilled == refused(too_deep) and read_file("s/new.json") is none
    }
  })
}

fn write_race(name: Str, listing: Listing) {
  top = io.Folder.open_or_create("./{name}")
  for (path, contents) in listing {
    if path.strip_suffix("/") is some(folder) {
      top.make_folders(folder, durable: false)
    } else if contents.strip_prefix("-> ") is some(target) {
      file_details.make_symlink_below(top, path, target)
    } else {
      top.save(path, system.raw_name_bytes(contents.replace("BIN ", "\u{0}")), durable: false)
    }
  }
}

// The paths of each race that are matched, according to a run that saves nothing.
fn matched_in(names: [Text], needed: Size) -> List<Set<Text>> {
  scans = reading.scan_all(names.map(name => io.Folder.open_to_read("./{name}")))
  races = List.filled_by(names.size, race => Race { name: names[race], tree: scans[race].tree })
  made = distill.distill(races, Quorum { races: races.size, needed })
  List.filled_by(races.size, race => distill.matched_paths(made, race))
}

test "any races come back from a starter that was saved and read again" (seed: u64) with scenarios {
  set_time_limit(120s)
  (listings, needed) = invented.races(seed)
  names = List.filled_by(listings.size, race => "race{race}")
  on_machine(() => {
    for race, name in names { write_race(name, listings[race]) }
    before = names.map(name => found_in(name))
    expect run_command("distill {names.join(" ")} -o s --min {needed}").exit_code == 0

    for race, matched in matched_in(names, needed) {
      name = names[race]
      expect run_command("fill s s/past/{name}.json --from {name} -o again{race}")
        == CommandResult {}

      // If one race is enough, everything is matched.
      var wanted = copy before[race]
      wanted.retain((path, _) => needed == 1 or matched.has(path))
      expect found_in("again{race}") == wanted
    }

    expect names.map(name => found_in(name)) == before
  })
}

test "fill fills a document, and copies one that has no marker or is damaged" with scenarios {
  with_starter(() => {
    write_paper("s/tree/letter.DOCX", `To {~{to~wn}} in {{year}}`)
    write_paper("s/tree/rules.docx", `No { dogs }`)
    write_paper("s/tree/sums.xlsx", `{{town}}`)
    write_file("s/tree/cut.docx", bytes_at("s/tree/letter.DOCX")[..500])
    expect run_command("fill s york.json -o new") == CommandResult {}
    expect wording_at("new/letter.DOCX") == "To York in 2027\n"
    for name in ["rules.docx", "sums.xlsx", "cut.docx"] {
      expect bytes_at("new/{name}") == bytes_at("s/tree/{name}")
    }
  })
}

test "fill refuses a document's missing value, bad marker or control character" with scenarios {
  (text, message) = each(
    ("To \{\{town}} Council\nYours, \{~\{dir~ector}~}", "director isn't filled in"),
    (`To {~{the town}}`, `can't read the blank at {{the town}}`),
    (`To {{odd}}`, "the value of odd is one that a document can't hold there"),
  )
  with_starter(() => {
    write_paper("s/tree/letter.docx", text)
    write_file("odd.json", `{"town": "York", "year": 2027, "odd": "Hu\u0001ll"}`)
    expect run_command("fill s odd.json -o new") == refused("letter.docx: {message}")
    expect read_file("new/logo.png") is none
  })
}

test "an older starter's documents are copied as they were" with scenarios {
  with_starter(() => {
    write_paper("s/tree/letter.docx", `Dear {{runner}}, {{!`)
    write_file("s/past/bath.json", `{"town": "Bath", "year": 2024}`)
    if each(true, false) { write_file("s/format", "2\n") }
    expect run_command("fill s york.json -o new") == CommandResult {}
    expect bytes_at("new/letter.docx") == bytes_at("s/tree/letter.docx")
  })
}

test "council letters get their blanks, are filled in, and are given back" with scenarios {
  close = "Please close the roads for our race in"
  bodies = [
    papers.lines("To ~*York~ Council\n{close} 20~24."),
    papers.lines("To ~*Ba~*th~ Council\n{close} 2025."),
    papers.lines("To ~*Ely~ Council")
      + "<w:p>{papers.runs("{close} 202")}{papers.deleted("5")}<w:ins>{papers.runs("6")}</w:ins>"
      + "{papers.runs(".")}</w:p>",
  ]

  on_machine(() => {
    write_abouts()
    for index, (town, year) in three_races {
      header = papers.header("{town} Marathon 202~{year % 10}")
      write_file("{town}-{year}/letter.docx", papers.document(bodies[index] + papers.with_header, [
        header,
      ]))
    }

    expect run_command(distill_three) == summary(2)
    expect wording_at("s/tree/letter.docx")
      == "To \{\{town}} Council\n{close} \{\{year}}.\n\{\{town}} Marathon \{\{year}}\n"
    expect papers.body_of(bytes_at("s/tree/letter.docx"))
      .starts_with(papers.lines(`To ~*{{town}}~ Council`))
    expect reported("In the starter") == ["3 of 3 about.txt", "3 of 3 letter.docx"]

    write_file("hull.json", `{"town": "Hull & <Hessle>", "year": 2027}`)
    expect run_command("fill s hull.json -o Hull-2027") == CommandResult {}
    expect papers.body_of(bytes_at("Hull-2027/letter.docx"))
      .starts_with(papers.lines("To ~*Hull & <Hessle>~ Council"))

    expect run_command("fill s s/past/Bath-2025.json --from Bath-2025 -o again") == CommandResult {}
    for name in ["about.txt", "letter.docx"] {
      expect bytes_at("again/{name}") == bytes_at("Bath-2025/{name}")
    }
  })
}

test "a document's wording is flagged, but not what was deleted from it" with scenarios {
  on_machine(() => {
    write_abouts(back_in_york)
    is_dated = each(true, false)
    for year in [2024, 2026] {
      write_paper("York-{year}/permit.docx", "To Yo~rk Council, {if is_dated { year } else { 1 }}")
      kit = papers.runs("Bring cups, tape and ")
        + papers.deleted("York ")
        + papers.runs("banners in {year}.")
      write_file("York-{year}/kit.docx", papers.document("<w:p>{kit}</w:p>"))
    }

    expect run_command(distill_back_in_york) == summary(3, "1 entry")
    expect reported("Check by hand") == ["permit.docx York town"]
    expect papers.unpacked(bytes_at("s/tree/kit.docx"))
      .all((_, source) => not source.contains("York"))
  })
}

test "a document is taken from the races whose wording it follows" with scenarios {
  rules = "No dogs\nNo bikes\nNo prams\nNo skates\nAsk at the York office"
  (in_bath, warning) = each((rules, ""), ("Lost", "1 entry"))
  on_machine(() => {
    write_abouts(back_in_york)
    for year in [2024, 2026] { write_paper("York-{year}/rules.docx", "*{rules}") }
    write_paper("Bath-2025/rules.docx", in_bath)
    expect run_command(distill_back_in_york) == summary(2, warning)
  })
}

test "a letter that was renamed each year is matched by its wording" with scenarios {
  on_machine(() => {
    write_abouts()
    for index, (town, year) in three_races {
      name = ["council", "roads", "closure"][index]
      write_paper("{town}-{year}/{name}.docx", "To {town} Council\nPlease close the ring road.")
    }

    expect run_command(distill_three) == summary(2)
    expect wording_at(`s/tree/{{name}}.docx`)
      == "To \{\{town}} Council\nPlease close the ring road.\n"
  })
}

test "the report says what a guide lost, and why a plan is empty" with scenarios {
  on_machine(() => {
    write_abouts()
    for (town, year) in three_races {
      finish = "Finish|{town} Town Hall"
      var rows: List<Str> = ["Start|Nine sharp", finish]
      if town == "Ely" { rows.insert(1, "Ferry|Boats leave hourly") }
      if town == "York" { rows.push("Bus|None") }
      body = "<w:p>{papers.picture("logo")}</w:p>{papers.lines("Welcome to {town} for {year}.")}"
        + "<w:p>{papers.picture("map")}</w:p>{papers.table_of(rows)}"
      guide = papers.document(body, [
        papers.image("logo", "logo"),
        papers.image("map", "map of {town}"),
        Attached { id: "c", kind: "comments", name: "comments.xml", contents: "Hm" },
      ])

      write_file("{town}-{year}/guide.docx", guide)
      write_file("{town}-{year}/plan.docx", concat([guide[..50], "{year}"]))
    }

    expect run_command(distill_three) == summary(3)
    expect wording_at("s/tree/guide.docx")
      == "\nWelcome to \{\{town}} for \{\{year}}.\n\nStart\nNine sharp\nFinish\n\{\{town}} Town Hall\n"
    files = papers.unpacked(bytes_at("s/tree/guide.docx"))
    expect files.has("word/media/logo.png") and not files.has("word/media/map.png")
    expect read_file("s/tree/plan.docx") == ""
    expect reported("Dropped from documents") == [
      "guide.docx comments Ely-2026",
      "guide.docx picture media/map.png York-2024, Bath-2025, Ely-2026",
      "guide.docx row Bus | None York-2024",
      "guide.docx row Ferry | Boats leave hourly Ely-2026",
    ]

    expect reported("Documents whose wording wasn't read")
      == three_races.map(((town, year)) => "{town}-{year}/plan.docx it's damaged")
  })
}

fn about(race: Str, fee: Str, director: Str, braces: Str = `{{`) -> Text {
  "{race}\nEntry is £{fee}.\nCall {director} with any question.\n"
    + "Dear {braces}call}}, keep your number.\n"
}

fn council_letter(town: Str, director: Str) -> Text {
  "To {town} Council\nPlease close the roads for our race.\nCall {director} with any question."
}

fn with_directors(scene: fn()) {
  on_machine(() => {
    for index, (town, year) in three_races {
      (fee, director) = [("40", "Ann Lee"), ("45", "Raj Patel"), ("49", "Eva Novak")][index]
      write_file("{town}-{year}/about.txt", about("{town} Marathon {year}", fee, director))
      write_paper("{town}-{year}/letter-{year}.docx", council_letter(town, "~*{director}~"))
    }

    scene()
  })
}

test "a renamed blank has its new name everywhere, and a race's own words stay" with scenarios {
  with_directors(() => {
    expect run_command("{distill_three} --rename call=director --rename number=fee") == summary(2)
    expect read_file("s/tree/about.txt")
      == about(`{{town}} Marathon {{year}}`, `{{fee}}`, `{{director}}`, braces: `{{!`)
    expect wording_at(`s/tree/letter-{{year}}.docx`)
      == council_letter(`{{town}}`, `{{director}}`) + "\n"
    expect values.decode(bytes_at("s/new.json"))
      == values.decode(`{"town": null, "year": null, "fee": null, "director": null}`)
    expect reported("Blanks")[3..] == ["fee 40 45 49", "director Ann Lee Raj Patel Eva Novak"]

    write_file("hull.json", `{"town": "Hull", "year": "2027", "fee": "52", "director": "Sam Roy"}`)
    expect run_command("fill s hull.json -o Hull-2027") == CommandResult {}
    expect read_file("Hull-2027/about.txt") == about("Hull Marathon 2027", "52", "Sam Roy")
    expect wording_at("Hull-2027/letter-2027.docx") == council_letter("Hull", "Sam Roy") + "\n"

    write_file("stale.json", `{"town": "Hull", "year": "2027", "fee": "52", "call": "Sam Roy"}`)
    expect run_command("fill s stale.json -o again")
      == refused("about.txt: director isn't filled in")
  })
}

test "a rename reaches each part of a document's wording, and no other text in it" with scenarios {
  hidden = papers.hiding_places.map(place => place.replace("@", `{{town}}`)).join("")
  on_machine(() => {
    write_abouts()
    for (town, year) in three_races {
      body = papers.table_of(["town|{town}"])
        + "<w:p>{papers.text_box("At {town}")}{papers.linked("Map")}{hidden}</w:p>"
        + "<w:p>{papers.field("HYPERLINK \"b.org/{town}\"", "Site")}</w:p>"
      write_file("{town}-{year}/a.docx", papers.document(body + papers.with_header, [
        papers.header("{town} office"),
        papers.link_to("a.org/{town.lower_ascii()}"),
      ]))
    }

    expect run_command(distill_three) == summary(2)
    expect run_command("{distill_three}2 --rename town=place") == summary(2)
    (before, after) = (wording_at("s/tree/a.docx"), wording_at("s2/tree/a.docx"))
    expect before.count(`{{town`) == 5 and after == before.replace(`{{town`, `{{place`)

    (had, has) =
      (papers.unpacked(bytes_at("s/tree/a.docx")), papers.unpacked(bytes_at("s2/tree/a.docx")))
    expect has.map((_, source) => source.count(`{{place`)).sum() == 5
    expect has.map((name, source) => (name, source.replace(`{{place`, `{{town`)))
      == had.map((name, source) => (name, source))
    expect papers.body_of(bytes_at("s2/tree/a.docx")).contains(`descr='{{town}} map'`)
  })
}

fn kit(number: Str, place: Str, km: Str) -> Text {
  "Station {number} at {place}, km {km}\nBring cups and two tables.\n"
}

fn with_stations(scene: fn()) {
  courses: List<List<(Text, Text)>> = [
    [("Mill Road", "5"), ("Quay", "12")],
    [("Abbey Gate", "6"), ("Canal Bridge", "14"), ("Racecourse", "21")],
    [("High Street", "7"), ("Old Station", "15")],
  ]

  on_machine(() => {
    write_abouts()
    for race, (town, year) in three_races {
      write_file("{town}-{year}/map-{year}.png", "\u{0}map of {town}")
      for index, (place, km) in courses[race] {
        folder = "{index + 1}-{place.lower_ascii().replace(" ", "-")}"
        write_file("{town}-{year}/stations/{folder}/kit.txt", kit("{index + 1}", place, km))
      }
    }

    scene()
  })
}

test "a list, an item's blank and the year are renamed in names and in past/" with scenarios {
  with_stations(() => {
    options = "--rename station=stop --rename station.number_2=km --rename year=season"
    expect run_command("{distill_three} {options}") == summary(5)
    expect read_file(`s/tree/map-{{season}}.png`) == ""
    expect read_file(`s/tree/stations/{{stop.number}}-{{stop.name|slug}}/kit.txt`)
      == kit(`{{stop.number}}`, `{{stop.name}}`, `{{stop.km}}`)
    expect reported("Blanks for each stop")[0] == "number name km"

    expect run_command("fill s s/past/Bath-2025.json --from Bath-2025 -o again") == CommandResult {}
    expect found_in("again") == found_in("Bath-2025")

    write_file(
      "hull.json",
      `{"town": "Hull", "season": "2027", "stop": [{"number": "1", "name": "The Deep", "km": "8"},`
        + ` {"number": "2", "name": "East Park", "km": "17"}]}`,
    )
    expect run_command("fill s hull.json -o Hull-2027") == CommandResult {}
    expect read_file("Hull-2027/stations/1-the-deep/kit.txt") == kit("1", "The Deep", "8")
  })
}

test "a rename of what the starter lacks is refused, and nothing is made" with scenarios {
  unknown = each("phone=mobile", "phone=phone", "Call=x", "director=x", "town.call=x")
  with_directors(() => {
    expect run_command("{distill_three} --rename call=director --rename {unknown}")
      == refused("--rename {unknown}: the starter has no such blank or list")
    expect not io.exists("s")
  })
}

test "a rename to another blank's name is refused, and nothing is made" with scenarios {
  with_directors(() => {
    expect run_command("{distill_three} --rename call=town")
      == refused("--rename call=town: town and call would have the same name")
    expect not io.exists("s")
  })
}

test "a badly written rename is a wrong command line, even if the races are missing"
    with scenarios {
  mistake = each("call", "=boss", "call=", "call=a=b", "call=a.b", "call=a --rename call=a")
  with_directors(() => {
    expect run_command("{distill_three} --rename {mistake}").exit_code == 2
    expect run_command("distill x y -o s --rename {mistake}").exit_code == 2
    expect run_command("{distill_three} --rename 'call=race director'").exit_code == 2
    expect not io.exists("s")
  })
}

fn signs(town: Str) -> Text {
  "Start Finish Toilets Bags Medics".words().map(sign => "{town} Marathon: {sign}\n").join("")
}

fn badges(town: Str) -> Text {
  "Marshal Timer Driver Nurse Judge Steward Announcer Pacer".words()
    .map(job => "{job} for the {town} race")
    .join("\n")
}

test "a town that's on every line gets its blank, and a new kit list is set aside" with scenarios {
  kit = "Cups\nCones\nTape\nTables\nRadios\n"
  on_machine(() => {
    write_abouts(two_in_york)
    for (town, year) in two_in_york {
      write_file("{town}-{year}/signs.txt", signs(town))
      write_paper("{town}-{year}/badges.docx", badges(town))
      write_file("{town}-{year}/kit.txt", kit)
    }

    write_file("Bath-2026/kit.txt", "Borrow everything from our rowing club.\n")
    expect run_command(distill_two_in_york) == summary(4)

    write_file("hull.json", `{"town": "Hull", "year": 2027}`)
    expect run_command("fill s hull.json -o Hull-2027") == CommandResult {}
    expect read_file("Hull-2027/signs.txt") == signs("Hull")
    expect wording_at("Hull-2027/badges.docx") == badges("Hull") + "\n"
    expect read_file("Hull-2027/kit.txt") == kit
  })
}

test "a town gets its blank though one race's text has CR LF line ends" with scenarios {
  text = "@ Marathon\nCome early.\nBring water.\nPark at @ station.\nWear your number.\nHave fun.\n"
  on_machine(() => {
    for (town, year) in two_in_york {
      ending = if town == "Bath" { "\r\n" } else { "\n" }
      write_file("{town}-{year}/about.txt", text.replace("@", town).replace("\n", ending))
    }

    expect run_command("{distill_two_in_york} --rename town=city").exit_code == 0
    expect read_file("s/tree/about.txt")?.count(`{{city}}`) == 2
  })
}

test "the form asks for the director though one race's text has no last line end" with scenarios {
  in_bath = each("Ann Lee", "Eva Novak")
  on_machine(() => {
    write_file("York-2024/about.txt", "York Marathon 2024\nDirector: Ann Lee\n")
    write_file("Bath-2025/about.txt", "Bath Marathon 2025\nDirector: {in_bath}\n")
    write_file("Ely-2026/about.txt", "Ely Marathon 2026\nDirector: Raj Patel")
    expect run_command(distill_three).exit_code == 0
    expect values.decode(bytes_at("s/new.json"))
      == values.decode(`{"town": null, "year": null, "director": null}`)

    expect run_command("{distill_three}2 --rename director=chief").exit_code == 0
    write_file("hull.json", `{"town": "Hull", "year": 2027, "chief": "Sam Roy"}`)
    expect run_command("fill s2 hull.json -o Hull-2027") == CommandResult {}
    expect read_file("Hull-2027/about.txt") == "Hull Marathon 2027\nDirector: Sam Roy\n"

    expect run_command("fill s2 s2/past/Ely-2026.json -o Ely-again") == CommandResult {}
    expect found_in("Ely-again") == found_in("Ely-2026")
  })
}

const mark = "\u{feff}"

test "a byte order mark stays in the new file, and isn't part of the town" with scenarios {
  on_machine(() => {
    write_abouts(two_in_york)
    for (town, year) in two_in_york {
      write_file("{town}-{year}/runners.csv", "{mark}{town} entrants,Club,Age\n")
    }

    expect run_command(distill_two_in_york) == summary(2)
    write_file("hull.json", `{"town": "Hull", "year": 2027}`)
    expect run_command("fill s hull.json -o Hull-2027") == CommandResult {}
    expect read_file("Hull-2027/runners.csv") == "{mark}Hull entrants,Club,Age\n"
  })
}

test "a byte order mark or a Windows-1252 apostrophe doesn't hide an old town" with scenarios {
  permit = each(
    concat(["Ask York council to close Micklegate.\n"]),
    concat(["Ask York", [0x92], "s council to close Micklegate.\n"]),
  )
  on_machine(() => {
    for (town, year) in two_in_york {
      write_file("{town}-{year}/about.txt", "{mark}{town} Marathon {year}\n")
      if town == "York" {
        write_file("York-{year}/permit.txt", permit)
        write_file("York-{year}/bells.txt", "{mark}York Minster rings at noon.\n")
      }
    }

    expect run_command(distill_two_in_york) == summary(3, "2 entries")
    expect reported("Check by hand") == ["bells.txt York town", "permit.txt York town"]
  })
}

const distill_york_first = "distill York-2024 Ely-2025 Bath-2026 -o s"

// York's document lacks the `passage` that the later two have.
fn write_with_passage(before: Str, passage: Str, after: Str, attached: [Attached] = []) {
  write_file("York-2024/a.docx", papers.document(before + after))
  for race in ["Ely-2025", "Bath-2026"] {
    write_file("{race}/a.docx", papers.document(before + passage + after, attached))
  }
}

test "headings stay with their tables though one race lacks them" with scenarios {
  (before, after) = (papers.lines("Race day\nCome early."), papers.lines("Have fun."))
  passage = papers.lines("Times")
    + papers.table_of(["Start at 9:00"])
    + papers.lines("Prices")
    + papers.table_of(["Adults pay 30"])
  on_machine(() => {
    write_with_passage(before, passage, after)
    expect run_command(distill_york_first).exit_code == 0
    expect run_command("fill s s/new.json -o Hull-2027") == CommandResult {}
    expect papers.body_of(bytes_at("Hull-2027/a.docx")) == before + passage + after
  })
}

test "a link that one race lacks stays on its words" with scenarios {
  (before, after) = (papers.lines("How to join us"), papers.lines("Good luck with your training."))
  passage = papers.lines("Entries close soon.") + "<w:p>{papers.linked("Enter here")}</w:p>"
  on_machine(() => {
    write_with_passage(before, passage, after, [papers.link_to("https://run.org/enter")])
    expect run_command(distill_york_first).exit_code == 0
    expect run_command("fill s s/new.json -o Hull-2027") == CommandResult {}
    expect papers.body_of(bytes_at("Hull-2027/a.docx")) == before + passage + after
    expect wording_at("Hull-2027/a.docx").ends_with("\nhttps://run.org/enter\n")
  })
}

test "a link whose words don't stay is dropped, and the report says so" with scenarios {
  (before, after) = (papers.lines("How to join us"), papers.lines("Good luck with your training."))
  on_machine(() => {
    write_file("York-2024/a.docx", papers.document(before + after))
    for (town, year) in [("Ely", 2025), ("Bath", 2026)] {
      write_file(
        "{town}-{year}/a.docx",
        papers.document(before + "<w:p>{papers.linked("Enter the {town} race")}</w:p>" + after, [
          papers.link_to("https://run.org/{year}"),
        ]),
      )
    }

    expect run_command(distill_york_first).exit_code == 0
    expect reported("Dropped from documents")
      == ["a.docx link https://run.org/2025 Ely-2025", "a.docx link https://run.org/2026 Bath-2026"]
    expect run_command("fill s s/new.json -o Hull-2027") == CommandResult {}
    expect papers.body_of(bytes_at("Hull-2027/a.docx")) == before + after
  })
}
