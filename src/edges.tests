import server/scenarios { CommandResult, read_file, run_command, write_file }
import ./fill
import ./machine {
  bytes_at, distill_three, distill_two_in_york, found_in, summary, two_in_york, write_abouts,
}
import ./main { on_machine }
import ./outcomes { distilled, file_in, laid_out, next_race, tree_of, values_of }
import ./samples { Listing, Town }
import ./values

table Tail | text: Str {
  word     | "a"
  other    | "b"
  lf       | "\n"
  cr       | "\r"
  mark     | "\u{feff}"
  open     | `{{`
  remark   | `{{#no_line_end}}`
}

type Tails = List<Tail> where it.size <= 4
type TailedRaces = List<Tails> where 2 <= it.size <= 4

test "a text comes back however it begins and ends" (past: TailedRaces) {
  listings = past.map(tails => {
    listing: Listing = [("a", tails.map(tail => tail.text).join(""))]
    listing
  })

  made = distilled(listings)
  for race, given in made.races {
    expect samples.listing(fill.fill(made.tree, given, 0)) == listings[race]
  }
}

test "where most texts have no last line end, the starter's has none or has a remark" {
  expect tree_of([[("a", "in 1")], [("a", "in 2")], [("a", "in 3\n")]]) == [("a", `in {{number}}`)]
  past: List<Listing> = [[("a", "cups\ncones")], [("a", "cups")], [("a", "cups\n")]]
  expect tree_of(past) == [("a", "cups\n" + `{{a_text}}{{#no_line_end}}`)]
  expect values_of(past, 2) == `{"a_text": "","ends with": {"a": "\n"}}`
}

// A line that a race's notes may have. Each @ is its town.
table Note | line: Str {
  title    | "@ Marathon"
  town     | "@"
  ann      | "Director: Ann Lee"
  raj      | "Director: Raj Patel"
  cones    | "Bring cones"
  parking  | "Park in @"
  gap      | ""
}

type Notes = List<Note> where it.size <= 3

// The `notes` come after those that all races share. An editor made the `change` to each text.
data Saved { town: Town, notes: Notes, has_permit: Bool, is_changed: Bool }
type SavedRaces = List<Saved> where 2 <= it.size <= 4

// Each text has a last line end, and words on that line.
fn texts_of(race: Saved, shared: Notes, ending: Str) -> Listing {
  notes = (shared + race.notes).map(note => note.line).join("\n").trim_end()
  var listing: Listing = [("notes", if notes == "" { "@" } else { notes })]
  if race.has_permit { listing.push(("permit", "@ council lets us\nPark in @")) }
  for stop in 1..=2 {
    listing.push(("stop-{stop}/sign", "Stop {stop} has water\n{listing[0].1}"))
  }

  listing.map(
    ((path, text)) => (path, "{text}\n".replace("@", race.town.title).replace("\n", ending))
  )
}

// The `change` makes no difference to the form or the report, and the next race has it if most did.
// `distill` itself checks that each past race comes back.
fn expect_no_difference(past: [Saved], shared: Notes, ending: Str, change: fn(Str) -> Text) {
  plain = past.map(race => texts_of(race, shared, ending))
  changed = List.filled_by(past.size, race => plain[race].map(((path, text)) => {
    (path, if past[race].is_changed { change(text) } else { text })
  }))

  (before, after) = (laid_out(plain, 2), laid_out(changed, 2))
  for name in ["new.json", "report.txt"] { expect file_in(after, name) == file_in(before, name) }

  made = next_race(changed, 2)
  for index, (path, text) in next_race(plain, 2) {
    having = past.filter(race => race.has_permit or path != "permit")
    lead = 2 * having.count(race => race.is_changed) - having.size
    expect made[index].0 == path
    expect (lead <= 0 and made[index].1 == text) or (lead >= 0 and made[index].1 == change(text))
  }
}

test "a last line end changes nothing but how the next race's files end" (
  past: SavedRaces,
  shared: Notes,
  is_windows: Bool,
) {
  set_time_limit(120s)
  ending = if is_windows { "\r\n" } else { "\n" }
  expect_no_difference(past, shared, ending, text => text.trim_suffix(ending))
}

test "a byte order mark changes nothing but how the next race's files begin" (
  past: SavedRaces,
  shared: Notes,
) {
  set_time_limit(120s)
  expect_no_difference(past, shared, "\n", text => "\u{feff}{text}")
}

test "the form asks for the director though one race's text has no last line end" with scenarios {
  in_bath = each("Ann Lee", "Eva Novak")
  on_machine(() => {
    write_file("York-2024/about.txt", "York Marathon 2024\nDirector: Ann Lee\n")
    write_file("Bath-2025/about.txt", "Bath Marathon 2025\nDirector: {in_bath}\n")
    write_file("Ely-2026/about.txt", "Ely Marathon 2026\nDirector: Raj Patel")
    expect run_command(distill_three).exit_code == 0
    expect values.decode(bytes_at("s/new.json"))
      == values.decode(`{"town": null, "year": null, "director": null}`)

    expect run_command("{distill_three}2 --rename director=chief").exit_code == 0
    write_file("hull.json", `{"town": "Hull", "year": 2027, "chief": "Sam Roy"}`)
    expect run_command("fill s2 hull.json -o Hull-2027") == CommandResult {}
    expect read_file("Hull-2027/about.txt") == "Hull Marathon 2027\nDirector: Sam Roy\n"

    expect run_command("fill s2 s2/past/Ely-2026.json -o Ely-again") == CommandResult {}
    expect found_in("Ely-again") == found_in("Ely-2026")
  })
}

test "a byte order mark stays in the new file, and isn't part of the town" with scenarios {
  on_machine(() => {
    write_abouts(two_in_york)
    for (town, year) in two_in_york {
      write_file("{town}-{year}/runners.csv", "\u{feff}{town} entrants,Club,Age\n")
    }

    expect run_command(distill_two_in_york) == summary(2)
    write_file("hull.json", `{"town": "Hull", "year": 2027}`)
    expect run_command("fill s hull.json -o Hull-2027") == CommandResult {}
    expect read_file("Hull-2027/runners.csv") == "\u{feff}Hull entrants,Club,Age\n"
  })
}
