import system
import ./distill { Race }
import ./quorum { Quorum }
import ./samples { Listing }

fn races_of(listings: [Listing]) -> List<Race> {
  List.filled_by(listings.size, race => Race {
    name: "race",
    tree: samples.tree(listings[race], race),
  })
}

// Returns the starter's paths, or why it's refused.
fn outcome(listings: [Listing], chosen: Str, needed: Size = 2) -> Text {
  quorum = Quorum { races: listings.size, needed }
  made = distill.distill(races_of(listings), quorum, renames.written(chosen)) catch Refused(e) {
    return e.message()
  }

  samples.listing(made.tree).map(entry => entry.0).join(" ")
}

// Stations have shifts, which have crews. Sponsors have logos.
fn nested(year: Int, town: Str, count: Int) -> Listing {
  var listing: Listing = [("{year}-{town}", "Town: {town}")]
  for outer in 1..=count {
    for inner in 1..=outer + 1 {
      listing.push(("sponsor-{outer + 4}/logo-{inner + 6}", ""))
      for crew in 1..=inner {
        listing.push(("station-{outer}/shift-{inner}/crew-{crew}", "Kit: {outer * year}"))
      }
    }
  }

  listing
}

fn with_lists(chosen: Str) -> Text {
  outcome([nested(2021, "York", 2), nested(2022, "Hull", 3)], chosen)
}

test "two things that one race or item has can't get one name, nor a list and one around it" {
  (chosen, blamed, both) = each(
    ("year=town", "year=town", "year and town"),
    ("year=town town=town logo=art", "year=town", "year and town"),
    ("year=x town=x", "town=x --rename year=x", "year and town"),
    ("year=station", "year=station", "year and station"),
    ("station=town", "station=town", "town and station"),
    ("station=sponsor", "station=sponsor", "sponsor and station"),
    ("station.kit=number", "station.kit=number", "station.number and station.kit"),
    ("station.kit=shift", "station.kit=shift", "station.kit and shift"),
    ("shift=kit", "shift=kit", "station.kit and shift"),
    ("shift=station", "shift=station", "station and shift"),
    ("station=crew", "station=crew", "station and crew"),
  )
  expect with_lists(chosen) == "--rename {blamed}: {both} would have the same name"
}

test "any other two may share a name, or swap theirs" {
  (chosen, wanted) = each(
    ("year=town town=year", `{{town}}-{{year}}`),
    ("year=town town=place", `{{town}}-{{place}}`),
    ("year=station station=year", `station-{{year.number}}/`),
    ("station=shift shift=station", `station-{{shift.number}}/shift-{{station.number}}/`),
    ("year=number", `{{number}}-{{town}}`),
    ("year=shift", `{{shift}}-{{town}}`),
    ("station.number=town", `station-{{station.town}}/`),
    ("station.number=station", `station-{{station.station}}/`),
    ("station.number=sponsor", `station-{{station.sponsor}}/`),
    ("shift=sponsor", `shift-{{sponsor.number}}/`),
    ("shift=logo", `shift-{{logo.number}}/`),
  )
  expect with_lists(chosen).contains(wanted)
}

test "two blanks can't get one name even if no race has both" {
  past: List<Listing> = [
    [("a", "Lead: Ann")],
    [("a", "Lead: Raj")],
    [("b", "Ask the host: Eva")],
    [("b", "Ask the host: Sam")],
  ]
  expect outcome(past, "ask_the_host=lead")
    == "--rename ask_the_host=lead: lead and ask_the_host would have the same name"
}

test "a rename may take a name to 255 bytes, and no further" {
  // Each name has 255 bytes if NEW has this many.
  (name, before, room) = each(
    ("é-#.txt", "year", 244),
    ("\u{10FEFF}-#/", "year", 249),
    ("#-#.txt", "year", 121),
    ("stop-1-#.txt", "stop", 226),
  )
  past = ["2021", "2022"][..].map(year => {
    path = name.replace("#", year)
    listing: Listing = [(path, ""), (path.replace("-1-", "-2-"), "")]
    listing
  })

  paths = outcome(past, "{before}={"x".repeat(room)}").split(' ').list()
  expect paths.any(path => system.raw_name_bytes(path.trim_suffix("/")).size == 255)

  longer = "{before}={"x".repeat(room + 1)}"
  expect outcome(past, longer).starts_with("--rename {longer}: the name of ")
}

test "only the renames in a long name are blamed for it" {
  longer = "x".repeat(250)
  past = [nested(2021, "York", 2), nested(2022, "Hull", 3)]
  expect outcome(past, "station.kit={longer}") == outcome(past, "")
  expect outcome(past, "station=stop shift.number={longer} year=season")
    == "--rename shift.number={longer}: the name of "
      + `station-{{station.number}}/shift-{{shift.number}} would pass 255 bytes`
}

test "a name that's one blank stays so, even if a rename would make room" {
  padding = "x".repeat(248)
  past: List<Listing> = [[("{padding} 2021", "In 2021")], [("{padding} 2022", "In 2022")]]
  expect outcome(past, each("", "year=y")) == `{{xxxxxxxxxxxxxxxx_text}}`
}
