import ./outcomes { file_in, laid_out, next_race }
import ./samples { Listing, word }
import ./styles { Style }

fn runners(count: Int, year: Int) -> Listing {
  List.filled_by(count, bib => bib).flat_map(bib => {
    listing: Listing = [
      ("runners/bib-{bib}/entry.txt", "Bib: {bib}\nI run at my own risk"),
      ("runners/bib-{bib}/{word(bib)}.jpg", "BIN {year} {bib}"),
    ]
    listing
  })
}

test "a runner's photo isn't listed for every other runner, or given to a new one" {
  past = [runners(50, 2021), runners(50, 2022)]
  values_text = Map.of_pairs(samples.listing(laid_out(past, 2))).get("past/race0.json") else ""
  expect 1 <= values_text.count("{word(7)}.jpg") <= 3
  expect next_race(past, 2).map(entry => entry.0) == ["runners/bib-NEW/entry.txt"]
}

// What only some runners have in their folders. Each # is a word that's theirs.
table Extra | paths: Str        | contents: Str {
  picture   | "#.jpg"           | "BIN #"
  letter    | "#.txt"           | "# # #"
  folder    | "#/#.png"         | "BIN #"
  repeat    | "#-1.gif #-2.gif" | "BIN #"
}

type Sharers = Int where 1 <= it <= 3

// Each extra belongs to this many `sharers`, in each of two races.
fn entrants(count: Int, extras: Set<Extra>, sharers: Sharers) -> List<Listing> {
  List.filled_by(2, race => {
    var listing = Listing()
    for bib in 0..count {
      own = word(bib / sharers)
      listing.push(("runners/bib-{bib}/entry.doc", "Bib: {bib}\nI run at my own risk"))
      for extra in extras {
        for path in extra.paths.replace("#", own).words() {
          contents = extra.contents.replace("#", own) + " {race} {bib}"
          listing.push(("runners/bib-{bib}/{path}", contents))
        }
      }
    }

    listing
  })
}

fn bytes_in(tree: Tree) -> Int { samples.listing(tree).sum(entry => entry.1.size) }

test "a starter grows in step with its races, and a new item gets what most items had" (
  extras: Set<Extra>,
  sharers: Sharers,
  is_one_enough: Bool,
) {
  set_time_limit(120s)
  needed: Size = if is_one_enough { 1 } else { 2 }
  (few, many) = (entrants(12, extras, sharers), entrants(48, extras, sharers))
  expect bytes_in(laid_out(many, needed)) < 5 * bytes_in(laid_out(few, needed))
  expect next_race(few, needed).map(entry => entry.0) == ["runners/bib-NEW/entry.doc"]
}

test "a line that too few races had doesn't get into the next one" {
  with_clown: Listing = [("list", "cones\nclown\n")]
  without: Listing = [("list", "cones\n")]
  past = [with_clown, with_clown, without]
  expect next_race(past, needed: 2) == with_clown
  expect next_race(past, needed: 3) == without
  expect next_race(past + [[], []], needed: 3) == without
}

// The lines that a checklist has, among three that it could.
type Ticks = [Bool; 3]
type StationTicks = List<Ticks> where it.size <= 6
data Checklists { top: Ticks?, stations: StationTicks }
type PastChecklists = List<Checklists> where 2 <= it.size <= 5

fn checklist(ticks: Ticks, title: Str) -> Text {
  var text = "{title}\n"
  for index, is_ticked in ticks {
    text.add("Part {word(index)}\n")
    if is_ticked { text.add("{title} job {word(index)}\n") }
  }

  text
}

fn lines_of(listing: Listing) -> Set<Text> {
  Set.of(listing.flat_map(entry => entry.1.lines().map(line => Text(line))))
}

test "each line that the next race isn't asked for was in enough past races" (
  past: PastChecklists,
  wanted: u8,
) {
  listings = past.map(race => {
    var listing = Listing()
    if race.top is some(ticks) { listing.push(("list", checklist(ticks, "Race"))) }
    for index, ticks in race.stations {
      listing.push(("stations/station-{index}/list", checklist(ticks, "Station")))
    }

    listing
  })

  needed = 1 + Int(wanted) % past.size
  for line in lines_of(next_race(listings, needed)) {
    expect line.contains("NEW") or listings.count(race => lines_of(race).has(line)) >= needed
  }
}

test "the next race doesn't get the town or the venue of those before" {
  york: Listing = [
    (
      "info",
      "York Marathon\nVenue: The Old Guild Hall on Coney Street\nBring pins\nPark in York\n",
    ),
  ]
  hull: Listing = [("info", "Hull Marathon\nVenue: Queens Gardens\nBring pins\n")]
  expect next_race([york, york, hull], needed: 2)
    == [("info", "NEW Marathon\nVenue: NEW\nBring pins\n")]
}

table Town | title: Str | venue: Str {
  york     | "York"     | "The Old Guild Hall at the end of Coney Street"
  hull     | "Hull"     | "Queens Gardens"
  ives     | "St Ives"  | "The lawn between the harbour wall and the chapel"
}

// A line that a race may have. Each # is its town.
table Advice | line: Str {
  parking    | "Park in #\n"
  signs      | "Follow the signs for # CITY CENTRE from the ring road\n"
  website    | "See example.org/#\n"
}

data Staging { town: Town, advice: Set<Advice>, is_shouted: Bool }
type Stagings = List<Staging> where it.size <= 4

test "the next race gets no past race's town or venue, and does get what they all had" (
  stagings: Stagings,
) {
  // A town that every race had is no blank at all, so two of them differ.
  others = [Town.york, Town.hull].map(town => Staging { town, advice: Set(), is_shouted: false })
  listings = (stagings + others).map(race => {
    town = if race.is_shouted { race.town.title.upper_ascii() } else { Text(race.town.title) }
    var text = "{race.town.title} Marathon\nVenue: {race.town.venue}\n"
    for advice in Advice.all {
      text.add("Part {advice.name}\n")
      if race.advice.has(advice) { text.add(advice.line.replace("#", town)) }
    }

    listing: Listing = [("info", text)]
    listing
  })

  expect next_race(listings, needed: 2)
    == [("info", "NEW Marathon\nVenue: NEW\nPart parking\nPart signs\nPart website\n")]
}

test "a race that was saved with Windows line ends adds no question to the form" {
  past: List<Listing> = [
    [("info", "Bring cups\r\nYear: 2024\r\n")],
    [("info", "Bring cups\nYear: 2025\n")],
  ]
  expect next_race(past, needed: 2) == [("info", "Bring cups\nYear: NEW\n")]
}

// How one race's editor lays out a line.
table Spacing | indent: Str | gap: Str | ending: Str {
  plain       | ""          | " "      | "\n"
  windows     | ""          | " "      | "\r\n"
  untrimmed   | ""          | " "      | "  \n"
  indented    | "\t"        | " "      | "\n"
  tabbed      | ""          | "\t"     | "\n"
}

type Spacings = List<Spacing> where 2 <= it.size <= 4

test "however races space their text, the next is asked for just the facts" (past: Spacings) {
  listings = List.filled_by(past.size, race => {
    spacing = past[race]
    lines = ["Bring{spacing.gap}cups", "Year:{spacing.gap}{2021 + race}", "Fee: {30 + race} pounds"]
    listing: Listing = [
      ("info", lines[..].map(line => spacing.indent + line + spacing.ending).join("")),
    ]
    listing
  })

  [(_, text)] = next_race(listings, needed: 2) else panic("expected one file")
  expect text.lines().map(line => line.words().list().join(" "))
    == ["Bring cups", "Year: NEW", "Fee: NEW pounds"]
}

table Host  | title: Str {
  york      | "York"
  albans    | "St Albans"
  newcastle | "Newcastle upon Tyne"
  paulo     | "São Paulo"
  la        | "LA"
}

// A line of a sign. Each @ is the race's town, each # its year, and each % a word for that line.
table Wording | line: Str {
  town        | "@|%"
  both        | "The @ Marathon #|% by the @ stand"
  shouted     | "%|Welcome to ^"
  year        | "Jan #|%"
  neither     | "%|Keep left"
}

type Medium = text | paragraphs | table
type LineEnds = lf | crlf | mixed(u8)

// Few hosts and years, so that most races often share one.
data Edition { is_away: Bool, is_later: Bool, ends: LineEnds }
type Editions = List<Edition> where 2 <= it.size <= 5
type Wordings = List<Wording> where 1 <= it.size <= 12

fn sign_lines(wordings: [Wording], town: Str, year: Str) -> List<Text> {
  List.filled_by(wordings.size, index => {
    wordings[index].line
      .replace("@", town)
      .replace("^", Style.upper.spell(town))
      .replace("#", year)
      .replace("%", word(index))
  })
}

fn sign_in(medium: Medium, lines: [Text], ends: LineEnds) -> (Text, Text) {
  match medium {
    :paragraphs => ("signs.docx", "DOC " + lines.join("\n"))
    :table => ("signs.docx", "TABLE " + lines.join("\n"))
    :text => {
      ended = List.filled_by(lines.size, index => {
        has_return = ends is :crlf or (ends is :mixed(bits) and (bits >> (index % 8)) & 1 == 1)
        lines[index] + if has_return { "\r\n" } else { "\n" }
      })

      ("signs.txt", ended.join(""))
    }
  }
}

// Nothing but the sign names the town, so it can't be learned anywhere else.
test "a town and a year get blanks on any number of lines, whatever the line ends" (
  wordings: Wordings,
  editions: Editions,
  home: Host,
  away: Host,
  medium: Medium,
) {
  set_time_limit(120s)
  repeated = List.filled(each(1, 6), wordings).flat_map(all => all)
  towns = editions.map(edition => if edition.is_away { away.title } else { home.title })
  years = editions.map(edition => if edition.is_later { "2026" } else { "2025" })
  listings = List.filled_by(editions.size, race => {
    listing: Listing = [
      sign_in(medium, sign_lines(repeated, towns[race], years[race]), editions[race].ends),
    ]
    listing
  })

  // What every race shared is no blank.
  (town, year) = (
    if towns.all(own => own == towns[0]) { towns[0] } else { "NEW" },
    if years.all(own => own == years[0]) { years[0] } else { "NEW" },
  )

  wanted = samples.listing(samples.tree([sign_in(medium, sign_lines(repeated, town, year), :lf)]))
  expect next_race(listings, needed: 2).map(entry => entry.1.replace("\r\n", "\n")) == [wanted[0].1]
}

test "a rewritten sign is set aside, even if it names its town and the others' towns differ" {
  towns = each(["York", "York", "York"], ["York", "York", "Bath"], ["York", "Hull", "Bath"])
  wordings = List.filled(5, Wording.both)
  listings = (towns[..] + ["Ely"]).map(town => {
    lines = if town == "Ely" {
      List.filled_by(5, index => "The Ely club lends us {word(10 + index)}")
    } else {
      sign_lines(wordings, town, "2025")
    }

    listing: Listing = [("about", "Town: {town}"), sign_in(:text, lines, :lf)]
    listing
  })

  town = if towns[2] == "York" { "York" } else { "NEW" }
  expect next_race(listings, needed: 2)[1]
    == sign_in(:text, sign_lines(wordings, town, "2025"), :lf)
}

// A line that a race's notes may have. Each @ is its town.
table Note | line: Str {
  title    | "@ Marathon"
  town     | "@"
  ann      | "Director: Ann Lee"
  raj      | "Director: Raj Patel"
  cones    | "Bring cones"
  parking  | "Park in @"
  gap      | ""
}

type Notes = List<Note> where it.size <= 3

// The `notes` come after those that all races share. An editor made the `change` to each text.
data Saved { town: Town, notes: Notes, has_permit: Bool, is_changed: Bool }
type SavedRaces = List<Saved> where 2 <= it.size <= 4

// Each text has a last line end, and words on that line.
fn texts_of(race: Saved, shared: Notes, ending: Str) -> Listing {
  notes = (shared + race.notes).map(note => note.line).join("\n").trim_end()
  var listing: Listing = [("notes", if notes == "" { "@" } else { notes })]
  if race.has_permit { listing.push(("permit", "@ council lets us\nPark in @")) }
  for stop in 1..=2 {
    listing.push(("stop-{stop}/sign", "Stop {stop} has water\n{listing[0].1}"))
  }

  listing.map(
    ((path, text)) => (path, "{text}\n".replace("@", race.town.title).replace("\n", ending))
  )
}

// The `change` makes no difference to the form or the report, and the next race has it if most did.
// `distill` itself checks that each past race comes back.
fn expect_no_difference(past: [Saved], shared: Notes, ending: Str, change: fn(Str) -> Text) {
  plain = past.map(race => texts_of(race, shared, ending))
  changed = List.filled_by(past.size, race => plain[race].map(((path, text)) => {
    (path, if past[race].is_changed { change(text) } else { text })
  }))

  (before, after) = (laid_out(plain, 2), laid_out(changed, 2))
  for name in ["new.json", "report.txt"] { expect file_in(after, name) == file_in(before, name) }

  made = next_race(changed, 2)
  for index, (path, text) in next_race(plain, 2) {
    having = past.filter(race => race.has_permit or path != "permit")
    lead = 2 * having.count(race => race.is_changed) - having.size
    expect made[index].0 == path
    expect (lead <= 0 and made[index].1 == text) or (lead >= 0 and made[index].1 == change(text))
  }
}

test "a last line end changes nothing but how the next race's files end" (
  past: SavedRaces,
  shared: Notes,
  is_windows: Bool,
) {
  set_time_limit(120s)
  ending = if is_windows { "\r\n" } else { "\n" }
  expect_no_difference(past, shared, ending, text => text.trim_suffix(ending))
}

test "a byte order mark changes nothing but how the next race's files begin" (
  past: SavedRaces,
  shared: Notes,
) {
  set_time_limit(120s)
  expect_no_difference(past, shared, "\n", text => "\u{feff}{text}")
}

// An apostrophe, quotes or dashes beside a town, as those bytes of Windows-1252 are read.
table Quoting | windows: Str {
  bare        | "@"
  owner       | "@\u{10FE92}s"
  quoted      | "\u{10FE93}@\u{10FE94}"
  dashed      | "to\u{10FE96}@\u{10FE96}by"
}

test "an old town is flagged, and kept out of the form, whatever Windows-1252 has beside it" (
  town: Town,
  in_title: Quoting,
  in_permit: Quoting,
  in_passage: Quoting,
) {
  away = if town is :york { Town.hull } else { Town.york }
  listings = [town, town, away][..].map(own => {
    var listing: Listing = [("about", in_title.windows.replace("@", own.title) + " Marathon\n")]
    if own == town {
      listing.push(("permit", "Ask " + in_permit.windows.replace("@", own.title) + " council\n"))
      listing[0].1.add("Park at " + in_passage.windows.replace("@", own.title) + " station\n")
    }

    listing
  })

  top = laid_out(listings, 2)
  expect file_in(top, "report.txt").contains("Check by hand\n  permit ")
  expect not file_in(top, "new.json").contains("Park at")
}
