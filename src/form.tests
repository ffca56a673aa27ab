import server/scenarios { CommandResult, read_file, run_command, write_file }
import ./main { on_machine }
import ./outcomes { next_race }
import ./samples { Listing, Town, word }

test "a line that too few races had doesn't get into the next one" {
  with_clown: Listing = [("list", "cones\nclown\n")]
  without: Listing = [("list", "cones\n")]
  past = [with_clown, with_clown, without]
  expect next_race(past, needed: 2) == with_clown
  expect next_race(past, needed: 3) == without
  expect next_race(past + [[], []], needed: 3) == without
}

// The lines that a checklist has, among three that it could.
type Ticks = [Bool; 3]
type StationTicks = List<Ticks> where it.size <= 6
data Checklists { top: Ticks?, stations: StationTicks }
type PastChecklists = List<Checklists> where 2 <= it.size <= 5

fn checklist(ticks: Ticks, title: Str) -> Text {
  var text = "{title}\n"
  for index, is_ticked in ticks {
    text.add("Part {word(index)}\n")
    if is_ticked { text.add("{title} job {word(index)}\n") }
  }

  text
}

fn lines_of(listing: Listing) -> Set<Text> {
  Set.of(listing.flat_map(entry => entry.1.lines().map(line => Text(line))))
}

test "each line that the next race isn't asked for was in enough past races" (
  past: PastChecklists,
  wanted: u8,
) {
  listings = past.map(race => {
    var listing = Listing()
    if race.top is some(ticks) { listing.push(("list", checklist(ticks, "Race"))) }
    for index, ticks in race.stations {
      listing.push(("stations/station-{index}/list", checklist(ticks, "Station")))
    }

    listing
  })

  needed = 1 + Int(wanted) % past.size
  for line in lines_of(next_race(listings, needed)) {
    expect line.contains("NEW") or listings.count(race => lines_of(race).has(line)) >= needed
  }
}

test "the next race doesn't get the town or the venue of those before" {
  york: Listing = [
    (
      "info",
      "York Marathon\nVenue: The Old Guild Hall on Coney Street\nBring pins\nPark in York\n",
    ),
  ]
  hull: Listing = [("info", "Hull Marathon\nVenue: Queens Gardens\nBring pins\n")]
  expect next_race([york, york, hull], needed: 2)
    == [("info", "NEW Marathon\nVenue: NEW\nBring pins\n")]
}

// A line that a race may have. Each # is its town.
table Advice | line: Str {
  parking    | "Park in #\n"
  signs      | "Follow the signs for # CITY CENTRE from the ring road\n"
  website    | "See example.org/#\n"
}

data Staging { town: Town, advice: Set<Advice>, is_shouted: Bool }
type Stagings = List<Staging> where it.size <= 4

test "the next race gets no past race's town or venue, and does get what they all had" (
  stagings: Stagings,
) {
  // A town that every race had is no blank at all, so two of them differ.
  others = [Town.york, Town.hull].map(town => Staging { town, advice: Set(), is_shouted: false })
  listings = (stagings + others).map(race => {
    town = if race.is_shouted { race.town.title.upper_ascii() } else { Text(race.town.title) }
    var text = "{race.town.title} Marathon\nVenue: {race.town.venue}\n"
    for advice in Advice.all {
      text.add("Part {advice.name}\n")
      if race.advice.has(advice) { text.add(advice.line.replace("#", town)) }
    }

    listing: Listing = [("info", text)]
    listing
  })

  expect next_race(listings, needed: 2)
    == [("info", "NEW Marathon\nVenue: NEW\nPart parking\nPart signs\nPart website\n")]
}

test "a race that was saved with Windows line ends adds no question to the form" {
  past: List<Listing> = [
    [("info", "Bring cups\r\nYear: 2024\r\n")],
    [("info", "Bring cups\nYear: 2025\n")],
  ]
  expect next_race(past, needed: 2) == [("info", "Bring cups\nYear: NEW\n")]
}

// How one race's editor lays out a line.
table Spacing | indent: Str | gap: Str | ending: Str {
  plain       | ""          | " "      | "\n"
  windows     | ""          | " "      | "\r\n"
  untrimmed   | ""          | " "      | "  \n"
  indented    | "\t"        | " "      | "\n"
  tabbed      | ""          | "\t"     | "\n"
}

type Spacings = List<Spacing> where 2 <= it.size <= 4

test "however races space their text, the next is asked for just the facts" (past: Spacings) {
  listings = List.filled_by(past.size, race => {
    spacing = past[race]
    lines = ["Bring{spacing.gap}cups", "Year:{spacing.gap}{2021 + race}", "Fee: {30 + race} pounds"]
    listing: Listing = [
      ("info", lines[..].map(line => spacing.indent + line + spacing.ending).join("")),
    ]
    listing
  })

  [(_, text)] = next_race(listings, needed: 2) else panic("expected one file")
  expect text.lines().map(line => line.words().list().join(" "))
    == ["Bring cups", "Year: NEW", "Fee: NEW pounds"]
}

test "the form for a new race has just one of two entries that want one name" with scenarios {
  on_machine(() => {
    write_file("a/map", "to come")
    write_file("b/map/north", "hills")
    expect run_command("distill a b -o s --min 1").exit_code == 0
    expect run_command("fill s s/new.json -o new") == CommandResult {}
    expect read_file("new/map") == "to come"
  })
}
