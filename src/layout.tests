import ./outcomes { file_in, laid_out, next_race }
import ./samples { Listing, Town, word }

fn runners(count: Int, year: Int) -> Listing {
  List.filled_by(count, bib => bib).flat_map(bib => {
    listing: Listing = [
      ("runners/bib-{bib}/entry.txt", "Bib: {bib}\nI run at my own risk"),
      ("runners/bib-{bib}/{word(bib)}.jpg", "BIN {year} {bib}"),
    ]
    listing
  })
}

test "a runner's photo isn't listed for every other runner, or given to a new one" {
  past = [runners(50, 2021), runners(50, 2022)]
  values_text = Map.of_pairs(samples.listing(laid_out(past, 2))).get("past/race0.json") else ""
  expect 1 <= values_text.count("{word(7)}.jpg") <= 3
  expect next_race(past, 2).map(entry => entry.0) == ["runners/bib-NEW/entry.txt"]
}

// What only some runners have in their folders. Each # is a word that's theirs.
table Extra | paths: Str        | contents: Str {
  picture   | "#.jpg"           | "BIN #"
  letter    | "#.txt"           | "# # #"
  folder    | "#/#.png"         | "BIN #"
  repeat    | "#-1.gif #-2.gif" | "BIN #"
}

type Sharers = Int where 1 <= it <= 3

// Each extra belongs to this many `sharers`, in each of two races.
fn entrants(count: Int, extras: Set<Extra>, sharers: Sharers) -> List<Listing> {
  List.filled_by(2, race => {
    var listing = Listing()
    for bib in 0..count {
      own = word(bib / sharers)
      listing.push(("runners/bib-{bib}/entry.doc", "Bib: {bib}\nI run at my own risk"))
      for extra in extras {
        for path in extra.paths.replace("#", own).words() {
          contents = extra.contents.replace("#", own) + " {race} {bib}"
          listing.push(("runners/bib-{bib}/{path}", contents))
        }
      }
    }

    listing
  })
}

fn bytes_in(tree: Tree) -> Int { samples.listing(tree).sum(entry => entry.1.size) }

test "a starter grows in step with its races, and a new item gets what most items had" (
  extras: Set<Extra>,
  sharers: Sharers,
  is_one_enough: Bool,
) {
  set_time_limit(120s)
  needed: Size = if is_one_enough { 1 } else { 2 }
  (few, many) = (entrants(12, extras, sharers), entrants(48, extras, sharers))
  expect bytes_in(laid_out(many, needed)) < 5 * bytes_in(laid_out(few, needed))
  expect next_race(few, needed).map(entry => entry.0) == ["runners/bib-NEW/entry.doc"]
}

test "a line that too few races had doesn't get into the next one" {
  with_clown: Listing = [("list", "cones\nclown\n")]
  without: Listing = [("list", "cones\n")]
  past = [with_clown, with_clown, without]
  expect next_race(past, needed: 2) == with_clown
  expect next_race(past, needed: 3) == without
  expect next_race(past + [[], []], needed: 3) == without
}

// The lines that a checklist has, among three that it could.
type Ticks = [Bool; 3]
type StationTicks = List<Ticks> where it.size <= 6
data Checklists { top: Ticks?, stations: StationTicks }
type PastChecklists = List<Checklists> where 2 <= it.size <= 5

fn checklist(ticks: Ticks, title: Str) -> Text {
  var text = "{title}\n"
  for index, is_ticked in ticks {
    text.add("Part {word(index)}\n")
    if is_ticked { text.add("{title} job {word(index)}\n") }
  }

  text
}

fn lines_of(listing: Listing) -> Set<Text> {
  Set.of(listing.flat_map(entry => entry.1.lines().map(line => Text(line))))
}

test "each line that the next race isn't asked for was in enough past races" (
  past: PastChecklists,
  wanted: u8,
) {
  listings = past.map(race => {
    var listing = Listing()
    if race.top is some(ticks) { listing.push(("list", checklist(ticks, "Race"))) }
    for index, ticks in race.stations {
      listing.push(("stations/station-{index}/list", checklist(ticks, "Station")))
    }

    listing
  })

  needed = 1 + Int(wanted) % past.size
  for line in lines_of(next_race(listings, needed)) {
    expect line.contains("NEW") or listings.count(race => lines_of(race).has(line)) >= needed
  }
}

test "the next race doesn't get the town or the venue of those before" {
  york: Listing = [
    (
      "info",
      "York Marathon\nVenue: The Old Guild Hall on Coney Street\nBring pins\nPark in York\n",
    ),
  ]
  hull: Listing = [("info", "Hull Marathon\nVenue: Queens Gardens\nBring pins\n")]
  expect next_race([york, york, hull], needed: 2)
    == [("info", "NEW Marathon\nVenue: NEW\nBring pins\n")]
}

// A line that a race may have. Each # is its town.
table Advice | line: Str {
  parking    | "Park in #\n"
  signs      | "Follow the signs for # CITY CENTRE from the ring road\n"
  website    | "See example.org/#\n"
}

data Staging { town: Town, advice: Set<Advice>, is_shouted: Bool }
type Stagings = List<Staging> where it.size <= 4

test "the next race gets no past race's town or venue, and does get what they all had" (
  stagings: Stagings,
) {
  // A town that every race had is no blank at all, so two of them differ.
  others = [Town.york, Town.hull].map(town => Staging { town, advice: Set(), is_shouted: false })
  listings = (stagings + others).map(race => {
    town = if race.is_shouted { race.town.title.upper_ascii() } else { Text(race.town.title) }
    var text = "{race.town.title} Marathon\nVenue: {race.town.venue}\n"
    for advice in Advice.all {
      text.add("Part {advice.name}\n")
      if race.advice.has(advice) { text.add(advice.line.replace("#", town)) }
    }

    listing: Listing = [("info", text)]
    listing
  })

  expect next_race(listings, needed: 2)
    == [("info", "NEW Marathon\nVenue: NEW\nPart parking\nPart signs\nPart website\n")]
}

test "a race that was saved with Windows line ends adds no question to the form" {
  past: List<Listing> = [
    [("info", "Bring cups\r\nYear: 2024\r\n")],
    [("info", "Bring cups\nYear: 2025\n")],
  ]
  expect next_race(past, needed: 2) == [("info", "Bring cups\nYear: NEW\n")]
}

// How one race's editor lays out a line.
table Spacing | indent: Str | gap: Str | ending: Str {
  plain       | ""          | " "      | "\n"
  windows     | ""          | " "      | "\r\n"
  untrimmed   | ""          | " "      | "  \n"
  indented    | "\t"        | " "      | "\n"
  tabbed      | ""          | "\t"     | "\n"
}

type Spacings = List<Spacing> where 2 <= it.size <= 4

test "however races space their text, the next is asked for just the facts" (past: Spacings) {
  listings = List.filled_by(past.size, race => {
    spacing = past[race]
    lines = ["Bring{spacing.gap}cups", "Year:{spacing.gap}{2021 + race}", "Fee: {30 + race} pounds"]
    listing: Listing = [
      ("info", lines[..].map(line => spacing.indent + line + spacing.ending).join("")),
    ]
    listing
  })

  [(_, text)] = next_race(listings, needed: 2) else panic("expected one file")
  expect text.lines().map(line => line.words().list().join(" "))
    == ["Bring cups", "Year: NEW", "Fee: NEW pounds"]
}

// An apostrophe, quotes or dashes beside a town, as those bytes of Windows-1252 are read.
table Quoting | windows: Str {
  bare        | "@"
  owner       | "@\u{10FE92}s"
  quoted      | "\u{10FE93}@\u{10FE94}"
  dashed      | "to\u{10FE96}@\u{10FE96}by"
}

test "an old town is flagged, and kept out of the form, whatever Windows-1252 has beside it" (
  town: Town,
  in_title: Quoting,
  in_permit: Quoting,
  in_passage: Quoting,
) {
  away = if town is :york { Town.hull } else { Town.york }
  listings = [town, town, away][..].map(own => {
    var listing: Listing = [("about", in_title.windows.replace("@", own.title) + " Marathon\n")]
    if own == town {
      listing.push(("permit", "Ask " + in_permit.windows.replace("@", own.title) + " council\n"))
      listing[0].1.add("Park at " + in_passage.windows.replace("@", own.title) + " station\n")
    }

    listing
  })

  top = laid_out(listings, 2)
  expect file_in(top, "report.txt").contains("Check by hand\n  permit ")
  expect not file_in(top, "new.json").contains("Park at")
}
