import server/scenarios { run_command }
import ./machine { distill_three, summary, three_races, wording_at, write_abouts, write_paper }
import ./main { on_machine }
import ./samples { Listing }

// Returns each group as the names of its members.
fn matched(races: [Listing], needed: Size) -> List<Text> {
  tops = races.map(race => samples.folder_of(samples.tree(race)))
  members = children(
    List.filled_by(tops.size, race => {
      Member { race, row: race, path: "", name: "", entry: tops[race] }
    }),
    samples.no_facts(races.size),
  )

  groups = match_entries(members, Quorum { races: races.size, needed }).singles
  groups.map(group => group.members.map(member => member.name).join(" ")).sorted()
}

// Makes a race of empty files.
fn named(files: Str) -> Listing { files.words().map(name => (Text(name), "")) }

test "an entry needs enough races" {
  races = [named("all most one"), named("all most"), named("all other")]
  expect matched(races, 3) == ["all all all"]
  expect matched(races, 2) == ["all all all", "most most"]
  expect matched(races, 1) == ["all all all", "most most", "one", "other"]
}

test "names that differ only in their numbers are matched" {
  expect matched([named("10k.gpx"), named("10k.gpx"), named("21.1k.gpx")], 2)
    == ["10k.gpx 10k.gpx 21.1k.gpx"]
}

test "a file isn't matched with a folder or a link" {
  expect matched([[("a", "")], [("a/", "")], [("a", "-> b")]], 2) == []
}

test "a majority is more than half" {
  expect [2, 3, 4, 5].map(races => Quorum.majority(races).needed) == [2, 2, 3, 3]
}

test "renamed entries are matched by what's in them" {
  york: Listing = [
    ("york-costs.txt", "Medals 40\nWater 20\nTiming 90"),
    ("york-permit.txt", "The council allows the roads of York to be closed"),
    ("york/crew.txt", ""),
  ]
  hull: Listing = [
    ("hull-costs.txt", "Medals 45\nWater 25\nTiming 80"),
    ("hull-permit.txt", "The council allows the roads of Hull to be closed"),
    ("hull/crew.txt", ""),
  ]
  expect matched([york, hull], 2)
    == ["york hull", "york-costs.txt hull-costs.txt", "york-permit.txt hull-permit.txt"]
}

test "one race's oddment isn't matched with another's" {
  york: Listing = [("notes-flood.txt", "The river rose overnight"), ("scan-a.pdf", "BIN a")]
  hull: Listing = [("notes-parking.txt", "Cars blocked the finish"), ("scan-b.pdf", "BIN b")]
  expect matched([york, hull], 2) == []
}

test "a picture that was only renamed is matched" {
  expect matched([[("logo.png", "BIN logo")], [("club-logo.png", "BIN logo")]], 2)
    == ["logo.png club-logo.png"]
}

test "entries of any kind are matched by the same contents, whatever their names" {
  kinds: Listing = [("", "Bring cups"), ("", "BIN 1"), ("", "-> plan"), ("/list", "")]
  (below, contents) = kinds[each(0..4)]
  stems = each(["crest", "badge", "mark"], ["old-badge", "badge", "badge-final"])
  races = List.filled_by(3, race => {
    listing: Listing = [
      ("{stems[race]}.x{below}", contents),
      ("{stems[race]}s.x", "BIN own {race}"),
    ]
    listing
  })

  expect matched(races, 3) == [stems.map(stem => "{stem}.x").join(" ")]
}

test "renamed documents are matched by their wording, or else by their bytes" {
  races: List<Listing> = [
    [("council.docx", "DOC Please close the ring road in York"), ("a.docx", "DOC ")],
    [("roads.docx", "DOC Please cl~ose the ri~ng road in Bath"), ("b.docx", "DOC ")],
    [("police.docx", "DOC We ask for twelve officers"), ("c.docx", "DOC \n")],
  ]

  expect matched(races, 2) == ["a.docx b.docx", "council.docx roads.docx"]
}

test "a letter that was renamed each year is matched by its wording" with scenarios {
  on_machine(() => {
    write_abouts()
    for index, (town, year) in three_races {
      name = ["council", "roads", "closure"][index]
      write_paper("{town}-{year}/{name}.docx", "To {town} Council\nPlease close the ring road.")
    }

    expect run_command(distill_three) == summary(2)
    expect wording_at(`s/tree/{{name}}.docx`)
      == "To \{\{town}} Council\nPlease close the ring road.\n"
  })
}
