// These tests run the real main on a simulated machine.
import server/scenarios { CommandResult, read_file, run_command, write_file }
import ./machine {
  bytes_at, distill_three, refused, reported, summary, three_races, with_races, wording_at,
  write_abouts, write_paper,
}
import ./word/papers { Attached }

// Tests of any subject can run the real main through this. machine.tests has their other helpers.
pub fn on_machine(scene: fn()) { scenarios.run(main, autostart: false, scene) }

test "distill makes a starter that gives a past race back, and a new one" with scenarios {
  with_races(() => {
    expect run_command("distill a b c -o s") == CommandResult {
      stdout: "The starter has 4 entries, each found in at least 2 of 3 races.\n"
        + "Read report.txt in it, and fill in a copy of new.json for the next race.\n",
    }

    expect read_file("s/report.txt") is some(text)
      and text.contains("town  York  Hull  Bath")
      and text.contains(".git  version control history")
    expect read_file(`s/tree/plan-{{year}}.txt`) == `Town: {{town}}` + "\n"
    expect read_file("s/tree/logo.png") == "\u{0}logo" and read_file("s/tree/map.png") == ""
    expect read_file("s/tree/flood.txt") is none and read_file("s/tree/.git/HEAD") is none

    expect run_command("fill s s/past/c.json --from c -o again") == CommandResult {}
    for name in ["plan-2023.txt", "logo.png", "map.png", "permit.txt"] {
      expect read_file("again/{name}") == read_file("c/{name}")
    }

    form = read_file("s/new.json") else panic("no form")
    write_file("next.json", form.replace(`"year": null`, `"year": 2027`).replace("null", `"Ely"`))
    expect run_command("fill s next.json -o next") == CommandResult {}
    expect read_file("next/plan-2027.txt") == "Town: Ely\n"
    expect read_file("next/permit.txt") == "granted"
  })
}

test "--min says how many races are enough" with scenarios {
  with_races(() => {
    expect run_command("distill a b c -o all --min 3").exit_code == 0
    expect read_file("all/tree/permit.txt") is none
    expect run_command("distill a b c -o any --min 1").exit_code == 0
    expect read_file("any/tree/flood.txt") == "the river rose"
  })
}

test "distill refuses what would miscount races or change one" with scenarios {
  with_races(() => {
    expect run_command("distill a b ./a -o s")
      == refused("a is the same folder as ./a, or inside it")
    expect run_command("distill a b -o b/s") == refused("b/s would be inside b")
    expect run_command("distill a b -o c") == refused("c already exists")
    expect run_command("distill a x -o s") == refused("x: no such file or folder")
    for arguments in ["a", "a b --min 0", "a b --min 3"] {
      expect run_command("distill {arguments} -o s").exit_code == 2
    }

    expect read_file("s/new.json") is none
  })
}

test "council letters get their blanks, are filled in, and are given back" with scenarios {
  close = "Please close the roads for our race in"
  bodies = [
    papers.lines("To ~*York~ Council\n{close} 20~24."),
    papers.lines("To ~*Ba~*th~ Council\n{close} 2025."),
    papers.lines("To ~*Ely~ Council")
      + "<w:p>{papers.runs("{close} 202")}{papers.deleted("5")}<w:ins>{papers.runs("6")}</w:ins>"
      + "{papers.runs(".")}</w:p>",
  ]

  on_machine(() => {
    write_abouts()
    for index, (town, year) in three_races {
      header = papers.header("{town} Marathon 202~{year % 10}")
      write_file("{town}-{year}/letter.docx", papers.document(bodies[index] + papers.with_header, [
        header,
      ]))
    }

    expect run_command(distill_three) == summary(2)
    expect wording_at("s/tree/letter.docx")
      == "To \{\{town}} Council\n{close} \{\{year}}.\n\{\{town}} Marathon \{\{year}}\n"
    expect papers.body_of(bytes_at("s/tree/letter.docx"))
      .starts_with(papers.lines(`To ~*{{town}}~ Council`))
    expect reported("In the starter") == ["3 of 3 about.txt", "3 of 3 letter.docx"]

    write_file("hull.json", `{"town": "Hull & <Hessle>", "year": 2027}`)
    expect run_command("fill s hull.json -o Hull-2027") == CommandResult {}
    expect papers.body_of(bytes_at("Hull-2027/letter.docx"))
      .starts_with(papers.lines("To ~*Hull & <Hessle>~ Council"))

    expect run_command("fill s s/past/Bath-2025.json --from Bath-2025 -o again") == CommandResult {}
    for name in ["about.txt", "letter.docx"] {
      expect bytes_at("again/{name}") == bytes_at("Bath-2025/{name}")
    }
  })
}

test "a letter that was renamed each year is matched by its wording" with scenarios {
  on_machine(() => {
    write_abouts()
    for index, (town, year) in three_races {
      name = ["council", "roads", "closure"][index]
      write_paper("{town}-{year}/{name}.docx", "To {town} Council\nPlease close the ring road.")
    }

    expect run_command(distill_three) == summary(2)
    expect wording_at(`s/tree/{{name}}.docx`)
      == "To \{\{town}} Council\nPlease close the ring road.\n"
  })
}

test "the report says what a guide lost, and why a plan is empty" with scenarios {
  on_machine(() => {
    write_abouts()
    for (town, year) in three_races {
      finish = "Finish|{town} Town Hall"
      var rows: List<Str> = ["Start|Nine sharp", finish]
      if town == "Ely" { rows.insert(1, "Ferry|Boats leave hourly") }
      if town == "York" { rows.push("Bus|None") }
      body = "<w:p>{papers.picture("logo")}</w:p>{papers.lines("Welcome to {town} for {year}.")}"
        + "<w:p>{papers.picture("map")}</w:p>{papers.table_of(rows)}"
      guide = papers.document(body, [
        papers.image("logo", "logo"),
        papers.image("map", "map of {town}"),
        Attached { id: "c", kind: "comments", name: "comments.xml", contents: "Hm" },
      ])

      write_file("{town}-{year}/guide.docx", guide)
      write_file("{town}-{year}/plan.docx", concat([guide[..50], "{year}"]))
    }

    expect run_command(distill_three) == summary(3)
    expect wording_at("s/tree/guide.docx")
      == "\nWelcome to \{\{town}} for \{\{year}}.\n\nStart\nNine sharp\nFinish\n\{\{town}} Town Hall\n"
    files = papers.unpacked(bytes_at("s/tree/guide.docx"))
    expect files.has("word/media/logo.png") and not files.has("word/media/map.png")
    expect read_file("s/tree/plan.docx") == ""
    expect reported("Dropped from documents") == [
      "guide.docx comments Ely-2026",
      "guide.docx picture media/map.png York-2024, Bath-2025, Ely-2026",
      "guide.docx row Bus | None York-2024",
      "guide.docx row Ferry | Boats leave hourly Ely-2026",
    ]

    expect reported("Documents whose wording wasn't read")
      == three_races.map(((town, year)) => "{town}-{year}/plan.docx it's damaged")
  })
}

const distill_york_first = "distill York-2024 Ely-2025 Bath-2026 -o s"

// York's document lacks the `passage` that the later two have.
fn write_with_passage(before: Str, passage: Str, after: Str, attached: [Attached] = []) {
  write_file("York-2024/a.docx", papers.document(before + after))
  for race in ["Ely-2025", "Bath-2026"] {
    write_file("{race}/a.docx", papers.document(before + passage + after, attached))
  }
}

test "headings stay with their tables though one race lacks them" with scenarios {
  (before, after) = (papers.lines("Race day\nCome early."), papers.lines("Have fun."))
  passage = papers.lines("Times")
    + papers.table_of(["Start at 9:00"])
    + papers.lines("Prices")
    + papers.table_of(["Adults pay 30"])
  on_machine(() => {
    write_with_passage(before, passage, after)
    expect run_command(distill_york_first).exit_code == 0
    expect run_command("fill s s/new.json -o Hull-2027") == CommandResult {}
    expect papers.body_of(bytes_at("Hull-2027/a.docx")) == before + passage + after
  })
}

test "a link that one race lacks stays on its words" with scenarios {
  (before, after) = (papers.lines("How to join us"), papers.lines("Good luck with your training."))
  passage = papers.lines("Entries close soon.") + "<w:p>{papers.linked("Enter here")}</w:p>"
  on_machine(() => {
    write_with_passage(before, passage, after, [papers.link_to("https://run.org/enter")])
    expect run_command(distill_york_first).exit_code == 0
    expect run_command("fill s s/new.json -o Hull-2027") == CommandResult {}
    expect papers.body_of(bytes_at("Hull-2027/a.docx")) == before + passage + after
    expect wording_at("Hull-2027/a.docx").ends_with("\nhttps://run.org/enter\n")
  })
}

test "a link whose words don't stay is dropped, and the report says so" with scenarios {
  (before, after) = (papers.lines("How to join us"), papers.lines("Good luck with your training."))
  on_machine(() => {
    write_file("York-2024/a.docx", papers.document(before + after))
    for (town, year) in [("Ely", 2025), ("Bath", 2026)] {
      write_file(
        "{town}-{year}/a.docx",
        papers.document(before + "<w:p>{papers.linked("Enter the {town} race")}</w:p>" + after, [
          papers.link_to("https://run.org/{year}"),
        ]),
      )
    }

    expect run_command(distill_york_first).exit_code == 0
    expect reported("Dropped from documents")
      == ["a.docx link https://run.org/2025 Ely-2025", "a.docx link https://run.org/2026 Bath-2026"]
    expect run_command("fill s s/new.json -o Hull-2027") == CommandResult {}
    expect papers.body_of(bytes_at("Hull-2027/a.docx")) == before + after
  })
}
