import ./distill { Race }
import ./quorum { Quorum }
import ./samples { Listing }

fn races_of(listings: [Listing]) -> List<Race> {
  List.filled_by(listings.size, race => Race {
    name: "race",
    tree: samples.tree(listings[race], race),
  })
}

// Returns the starter's paths, or why it's refused.
fn outcome(listings: [Listing], chosen: Str, needed: Size = 2) -> Text {
  quorum = Quorum { races: listings.size, needed }
  made = distill.distill(races_of(listings), quorum, renames.written(chosen)) catch Refused(e) {
    return e.message()
  }

  samples.listing(made.tree).map(entry => entry.0).join(" ")
}

// Stations have shifts, which have crews. Sponsors have logos.
fn nested(year: Int, town: Str, count: Int) -> Listing {
  var listing: Listing = [("{year}-{town}", "Town: {town}")]
  for outer in 1..=count {
    for inner in 1..=outer + 1 {
      listing.push(("sponsor-{outer + 4}/logo-{inner + 6}", ""))
      for crew in 1..=inner {
        listing.push(("station-{outer}/shift-{inner}/crew-{crew}", "Kit: {outer * year}"))
      }
    }
  }

  listing
}

fn with_lists(chosen: Str) -> Text {
  outcome([nested(2021, "York", 2), nested(2022, "Hull", 3)], chosen)
}

test "two things that one race or item has can't get one name, nor a list and one around it" {
  (chosen, blamed, both) = each(
    ("year=town", "year=town", "year and town"),
    ("year=town town=town logo=art", "year=town", "year and town"),
    ("year=x town=x", "town=x --rename year=x", "year and town"),
    ("year=station", "year=station", "year and station"),
    ("station=town", "station=town", "town and station"),
    ("station=sponsor", "station=sponsor", "sponsor and station"),
    ("station.kit=number", "station.kit=number", "station.number and station.kit"),
    ("station.kit=shift", "station.kit=shift", "station.kit and shift"),
    ("shift=kit", "shift=kit", "station.kit and shift"),
    ("shift=station", "shift=station", "station and shift"),
    ("station=crew", "station=crew", "station and crew"),
  )
  expect with_lists(chosen) == "--rename {blamed}: {both} would have the same name"
}

test "any other two may share a name, or swap theirs" {
  (chosen, wanted) = each(
    ("year=town town=year", `{{town}}-{{year}}`),
    ("year=town town=place", `{{town}}-{{place}}`),
    ("year=station station=year", `station-{{year.number}}/`),
    ("station=shift shift=station", `station-{{shift.number}}/shift-{{station.number}}/`),
    ("year=number", `{{number}}-{{town}}`),
    ("year=shift", `{{shift}}-{{town}}`),
    ("station.number=town", `station-{{station.town}}/`),
    ("station.number=station", `station-{{station.station}}/`),
    ("station.number=sponsor", `station-{{station.sponsor}}/`),
    ("shift=sponsor", `shift-{{sponsor.number}}/`),
    ("shift=logo", `shift-{{logo.number}}/`),
  )
  expect with_lists(chosen).contains(wanted)
}

test "two blanks can't get one name even if no race has both" {
  past: List<Listing> = [
    [("a", "Lead: Ann")],
    [("a", "Lead: Raj")],
    [("b", "Ask the host: Eva")],
    [("b", "Ask the host: Sam")],
  ]
  expect outcome(past, "ask_the_host=lead")
    == "--rename ask_the_host=lead: lead and ask_the_host would have the same name"
}
