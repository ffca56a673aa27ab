import io
import random
import system
import server/scenarios { CommandResult, read_file, run_command, write_file }
import ./distill
import ./fill
import ./form
import ./invented
import ./leftovers
import ./machine {
  bytes_at, distill_three, found_in, refused, reported, summary, three_races, wording_at,
  write_abouts, write_paper,
}
import ./main { on_machine }
import ./past_races { Race }
import ./quorum { Quorum }
import ./samples { Listing }
import ./values { Values }
import ./word/papers

// Returns the starter's paths, or why it's refused.
fn outcome(listings: [Listing], chosen: Str, needed: Size = 2) -> Text {
  quorum = Quorum { races: listings.size, needed }
  made = distill.distill(
    samples.races(listings),
    quorum,
    chosen_names.written(chosen),
  ) catch Refused(e) {
    return e.message()
  }

  samples.listing(made.tree).map(entry => entry.0).join(" ")
}

// Stations have shifts, which have crews. Sponsors have logos.
fn nested(year: Int, town: Str, count: Int) -> Listing {
  var listing: Listing = [("{year}-{town}", "Town: {town}")]
  for outer in 1..=count {
    for inner in 1..=outer + 1 {
      listing.push(("sponsor-{outer + 4}/logo-{inner + 6}", ""))
      for crew in 1..=inner {
        listing.push(("station-{outer}/shift-{inner}/crew-{crew}", "Kit: {outer * year}"))
      }
    }
  }

  listing
}

fn with_lists(chosen: Str) -> Text {
  outcome([nested(2021, "York", 2), nested(2022, "Hull", 3)], chosen)
}

test "two things that one race or item has can't get one name, nor a list and one around it" {
  (chosen, blamed, both) = each(
    ("year=town", "year=town", "year and town"),
    ("year=town town=town logo=art", "year=town", "year and town"),
    ("year=x town=x", "town=x --rename year=x", "year and town"),
    ("year=station", "year=station", "year and station"),
    ("station=town", "station=town", "town and station"),
    ("station=sponsor", "station=sponsor", "sponsor and station"),
    ("station.kit=number", "station.kit=number", "station.number and station.kit"),
    ("station.kit=shift", "station.kit=shift", "station.kit and shift"),
    ("shift=kit", "shift=kit", "station.kit and shift"),
    ("shift=station", "shift=station", "station and shift"),
    ("station=crew", "station=crew", "station and crew"),
  )
  expect with_lists(chosen) == "--rename {blamed}: {both} would have the same name"
}

test "any other two may share a name, or swap theirs" {
  (chosen, wanted) = each(
    ("year=town town=year", `{{town}}-{{year}}`),
    ("year=town town=place", `{{town}}-{{place}}`),
    ("year=station station=year", `station-{{year.number}}/`),
    ("station=shift shift=station", `station-{{shift.number}}/shift-{{station.number}}/`),
    ("year=number", `{{number}}-{{town}}`),
    ("year=shift", `{{shift}}-{{town}}`),
    ("station.number=town", `station-{{station.town}}/`),
    ("station.number=station", `station-{{station.station}}/`),
    ("station.number=sponsor", `station-{{station.sponsor}}/`),
    ("shift=sponsor", `shift-{{sponsor.number}}/`),
    ("shift=logo", `shift-{{logo.number}}/`),
  )
  expect with_lists(chosen).contains(wanted)
}

test "two blanks can't get one name even if no race has both" {
  past: List<Listing> = [
    [("a", "Lead: Ann")],
    [("a", "Lead: Raj")],
    [("b", "Ask the host: Eva")],
    [("b", "Ask the host: Sam")],
  ]
  expect outcome(past, "ask_the_host=lead")
    == "--rename ask_the_host=lead: lead and ask_the_host would have the same name"
}

test "a rename may take a name to 255 bytes, and no further" {
  // Each name has 255 bytes if NEW has this many.
  (name, before, room) = each(
    ("é-#.txt", "year", 244),
    ("\u{10FEFF}-#/", "year", 249),
    ("#-#.txt", "year", 121),
    ("stop-1-#.txt", "stop", 226),
  )
  past = ["2021", "2022"][..].map(year => {
    path = name.replace("#", year)
    listing: Listing = [(path, ""), (path.replace("-1-", "-2-"), "")]
    listing
  })

  paths = outcome(past, "{before}={"x".repeat(room)}").split(' ').list()
  expect paths.any(path => system.raw_name_bytes(path.trim_suffix("/")).size == 255)

  longer = "{before}={"x".repeat(room + 1)}"
  expect outcome(past, longer).starts_with("--rename {longer}: the name of ")
}

test "only the renames in a long name are blamed for it" {
  longer = "x".repeat(250)
  past = [nested(2021, "York", 2), nested(2022, "Hull", 3)]
  expect outcome(past, "station.kit={longer}") == outcome(past, "")
  expect outcome(past, "station=stop shift.number={longer} year=season")
    == "--rename shift.number={longer}: the name of "
      + `station-{{station.number}}/shift-{{shift.number}} would pass 255 bytes`
}

test "a name that's one blank stays so, even if a rename would make room" {
  padding = "x".repeat(248)
  past: List<Listing> = [[("{padding} 2021", "In 2021")], [("{padding} 2022", "In 2022")]]
  expect outcome(past, each("", "year=y")) == `{{xxxxxxxxxxxxxxxx_text}}`
}

// A slow model of the rule in README.md. It edits a finished starter's text, as the user would.
fn new_name(chosen: Renames, list: Str?, name: Str) -> Text {
  chosen.get(if list is some(outer) { "{outer}.{name}" } else { Text(name) }) else name
}

fn edited(written: Str, chosen: Renames) -> Text {
  var output = "", rest = written
  while not rest.is_empty() {
    if not rest.starts_with(`{{`) or rest[2] is '{' | '!' | '#' {
      step = rest.first_chars(1)
      (output, rest) = (output + step, rest[step.size..])
      continue
    }

    name = rest[2..].cut_in(ascii_set("|}")).0
    output.add(
      `{{` + match name.cut('.') {
        (list, some(blank)) => "{new_name(chosen, none, list)}.{new_name(chosen, list, blank)}"
        (blank, none) => new_name(chosen, none, blank)
      }
    )

    rest = rest[2 + name.size..]
  }

  output
}

fn edited_values(given: Values, chosen: Renames, list: Str? = none) -> Values {
  Values {
    blanks: Map.of_pairs(given.blanks.map((name, value) => (new_name(chosen, list, name), value))),
    repeats: Map.of_pairs(given.repeats.map((name, items) => {
      (new_name(chosen, none, name), items.map(item => edited_values(item, chosen, name)))
    })),
    left_out: Set.of(given.left_out.map(path => edited(path, chosen))),
    put_in: Set.of(given.put_in.map(path => edited(path, chosen))),
    own_files: Set.of(given.own_files.map(path => edited(path, chosen))),
    starts: Map.of_pairs(given.starts.map((path, start) => (edited(path, chosen), start))),
    ends: Map.of_pairs(given.ends.map((path, end) => (edited(path, chosen), end))),
  }
}

fn edited_listing(listing: Listing, chosen: Renames) -> Listing {
  listing
    .map(((path, contents)) => {
      (
        edited(path, chosen),
        if contents.starts_with("BIN ") { contents } else { edited(contents, chosen) },
      )
    })
    .sorted()
}

// Whether the values have no name twice in one object, and no list inside one of its own name.
fn can_hold(given: Values, chosen: Renames, list: Str? = none, around: [Text] = []) -> Bool {
  lists = given.repeats.map((name, _) => new_name(chosen, none, name))
  keys = given.blanks.map((name, _) => new_name(chosen, list, name)) + lists
  Set.of(keys).size == keys.size
    and not lists.any(name => around.has(name))
    and given.repeats.all((name, items) => {
      items.all(item => can_hold(item, chosen, name, around + [new_name(chosen, none, name)]))
    })
}

fn names_of(given: Values, prefix: Str = "") -> List<Text> {
  var names = given.blanks.map((name, _) => prefix + name)
  for list, items in given.repeats { names.append([Text(list)] + names_of(items[0], "{list}.")) }
  names
}

fn flags_of(made: Starter, chosen: Renames) -> Set<(Text, Text, Text)> {
  var flags = Set<(Text, Text, Text)>()
  for path, found in leftovers.find(made) {
    for own in found {
      flags.add((edited(path, chosen), new_name(chosen, none, own.blank), own.value))
    }
  }

  flags
}

// Each race also has a document and a text whose own words look like blanks.
fn wordy_races(seed: u64) -> (List<Race>, Quorum) {
  (listings, needed) = invented.races(seed)
  words = `year name {{year}} {{{name|slug}}} {{!town}} {{item.number}} {{#2}}`
  wordy = List.filled_by(listings.size, race => {
    text = "Town: {["York", "Hull", "York", "Ely"][race]}\n{words}\nIn {2021 + race}"
    listings[race] + [(Text(`year {{year}}.docx`), "DOC {text}"), (Text("name"), "Notes\n{text}")]
  })

  (samples.races(wordy), Quorum { races: wordy.size, needed })
}

// The new names are often other blanks' old ones.
fn random_renames(names: [Text], seed: u64) -> Renames {
  var rng = random.new(seed), pairs = List<(Text, Text)>()
  pool = names.map(name => Text(name.cut_last('.').1 else name))
  for index, name in names {
    if rng.chance(0.5) { continue }
    pairs.push((name, if rng.chance(0.2) { pool[rng.below(pool.size)] } else { "N{index}" }))
  }

  chosen_names.from_pairs(pairs)
}

test "renaming any races' blanks changes those names, and nothing else" (seed: u64, picks: u64) {
  (races, quorum) = wordy_races(seed)
  plain = distill.distill(races, quorum)

  // The form has every blank and list once.
  asked = form.make(plain, races, quorum)
  chosen = random_renames(names_of(asked), picks)
  if not can_hold(asked, chosen) {
    expect distill.distill(races, quorum, chosen) fails Refused { reason: :name_taken(_, _), .. }
    return
  }

  made = distill.distill(races, quorum, chosen)
  expect samples.listing(made.tree) == edited_listing(samples.listing(plain.tree), chosen)
  expect made.races == plain.races.map(given => edited_values(given, chosen))
  expect form.make(made, races, quorum) == edited_values(asked, chosen)
  expect flags_of(made, Renames()) == flags_of(plain, chosen)
  for race in 0..races.size {
    expect made.matched_paths(race) == plain.matched_paths(race)

    // A past race brings its own documents, so this fills them too.
    expect samples.listing(fill.fill(made.tree, without_documents(made.races[race]), 99))
      == samples.listing(fill.fill(plain.tree, without_documents(plain.races[race]), 99))
  }
}

fn without_documents(take given: Values) -> Values {
  given.own_files.retain(path => not path.ends_with(".docx"))
  given
}

// Otherwise the test above would have little to judge.
test "generated renames are often accepted, for lists and items too, and sometimes clash" {
  var accepted = List<Text>(), clashes = 0
  for seed in 0..40 {
    (races, quorum) = wordy_races(u64(seed))
    asked = form.make(distill.distill(races, quorum), races, quorum)
    chosen = random_renames(names_of(asked), u64(seed))
    if not can_hold(asked, chosen) {
      clashes += 1
      continue
    }

    for name, _ in chosen {
      accepted.push(
        if asked.repeats.has(name) { "list" } else if name.has('.') { "item" } else { "race" }
      )
    }
  }

  expect clashes >= 3
  for kind in ["list", "item", "race"] { expect accepted.count(own => own == kind) >= 5 }
}

fn about(race: Str, fee: Str, director: Str, braces: Str = `{{`) -> Text {
  "{race}\nEntry is £{fee}.\nCall {director} with any question.\n"
    + "Dear {braces}call}}, keep your number.\n"
}

fn council_letter(town: Str, director: Str) -> Text {
  "To {town} Council\nPlease close the roads for our race.\nCall {director} with any question."
}

fn with_directors(scene: fn()) {
  on_machine(() => {
    for index, (town, year) in three_races {
      (fee, director) = [("40", "Ann Lee"), ("45", "Raj Patel"), ("49", "Eva Novak")][index]
      write_file("{town}-{year}/about.txt", about("{town} Marathon {year}", fee, director))
      write_paper("{town}-{year}/letter-{year}.docx", council_letter(town, "~*{director}~"))
    }

    scene()
  })
}

test "a renamed blank has its new name everywhere, and a race's own words stay" with scenarios {
  with_directors(() => {
    expect run_command("{distill_three} --rename call=director --rename number=fee") == summary(2)
    expect read_file("s/tree/about.txt")
      == about(`{{town}} Marathon {{year}}`, `{{fee}}`, `{{director}}`, braces: `{{!`)
    expect wording_at(`s/tree/letter-{{year}}.docx`)
      == council_letter(`{{town}}`, `{{director}}`) + "\n"
    expect values.decode(bytes_at("s/new.json"))
      == values.decode(`{"town": null, "year": null, "fee": null, "director": null}`)
    expect reported("Blanks")[3..] == ["fee 40 45 49", "director Ann Lee Raj Patel Eva Novak"]

    write_file("hull.json", `{"town": "Hull", "year": "2027", "fee": "52", "director": "Sam Roy"}`)
    expect run_command("fill s hull.json -o Hull-2027") == CommandResult {}
    expect read_file("Hull-2027/about.txt") == about("Hull Marathon 2027", "52", "Sam Roy")
    expect wording_at("Hull-2027/letter-2027.docx") == council_letter("Hull", "Sam Roy") + "\n"

    write_file("stale.json", `{"town": "Hull", "year": "2027", "fee": "52", "call": "Sam Roy"}`)
    expect run_command("fill s stale.json -o again")
      == refused("about.txt: director isn't filled in")
  })
}

test "a rename reaches each part of a document's wording, and no other text in it" with scenarios {
  hidden = papers.hiding_places.map(place => place.replace("@", `{{town}}`)).join("")
  on_machine(() => {
    write_abouts()
    for (town, year) in three_races {
      body = papers.table_of(["town|{town}"])
        + "<w:p>{papers.text_box("At {town}")}{papers.linked("Map")}{hidden}</w:p>"
        + "<w:p>{papers.field("HYPERLINK \"b.org/{town}\"", "Site")}</w:p>"
      write_file("{town}-{year}/a.docx", papers.document(body + papers.with_header, [
        papers.header("{town} office"),
        papers.link_to("a.org/{town.lower_ascii()}"),
      ]))
    }

    expect run_command(distill_three) == summary(2)
    expect run_command("{distill_three}2 --rename town=place") == summary(2)
    (before, after) = (wording_at("s/tree/a.docx"), wording_at("s2/tree/a.docx"))
    expect before.count(`{{town`) == 5 and after == before.replace(`{{town`, `{{place`)

    (had, has) =
      (papers.unpacked(bytes_at("s/tree/a.docx")), papers.unpacked(bytes_at("s2/tree/a.docx")))
    expect has.map((_, source) => source.count(`{{place`)).sum() == 5
    expect has.map((name, source) => (name, source.replace(`{{place`, `{{town`)))
      == had.map((name, source) => (name, source))
    expect papers.body_of(bytes_at("s2/tree/a.docx")).contains(`descr='{{town}} map'`)
  })
}

fn kit(number: Str, place: Str, km: Str) -> Text {
  "Station {number} at {place}, km {km}\nBring cups and two tables.\n"
}

fn with_stations(scene: fn()) {
  courses: List<List<(Text, Text)>> = [
    [("Mill Road", "5"), ("Quay", "12")],
    [("Abbey Gate", "6"), ("Canal Bridge", "14"), ("Racecourse", "21")],
    [("High Street", "7"), ("Old Station", "15")],
  ]

  on_machine(() => {
    write_abouts()
    for race, (town, year) in three_races {
      write_file("{town}-{year}/map-{year}.png", "\u{0}map of {town}")
      for index, (place, km) in courses[race] {
        folder = "{index + 1}-{place.lower_ascii().replace(" ", "-")}"
        write_file("{town}-{year}/stations/{folder}/kit.txt", kit("{index + 1}", place, km))
      }
    }

    scene()
  })
}

test "a list, an item's blank and the year are renamed in names and in past/" with scenarios {
  with_stations(() => {
    options = "--rename station=stop --rename station.number_2=km --rename year=season"
    expect run_command("{distill_three} {options}") == summary(5)
    expect read_file(`s/tree/map-{{season}}.png`) == ""
    expect read_file(`s/tree/stations/{{stop.number}}-{{stop.name|slug}}/kit.txt`)
      == kit(`{{stop.number}}`, `{{stop.name}}`, `{{stop.km}}`)
    expect reported("Blanks for each stop")[0] == "number name km"

    expect run_command("fill s s/past/Bath-2025.json --from Bath-2025 -o again") == CommandResult {}
    expect found_in("again") == found_in("Bath-2025")

    write_file(
      "hull.json",
      `{"town": "Hull", "season": "2027", "stop": [{"number": "1", "name": "The Deep", "km": "8"},`
        + ` {"number": "2", "name": "East Park", "km": "17"}]}`,
    )
    expect run_command("fill s hull.json -o Hull-2027") == CommandResult {}
    expect read_file("Hull-2027/stations/1-the-deep/kit.txt") == kit("1", "The Deep", "8")
  })
}

test "a rename of what the starter lacks is refused, and nothing is made" with scenarios {
  unknown = each("phone=mobile", "phone=phone", "Call=x", "director=x", "town.call=x")
  with_directors(() => {
    expect run_command("{distill_three} --rename call=director --rename {unknown}")
      == refused("--rename {unknown}: the starter has no such blank or list")
    expect not io.exists("s")
  })
}

test "a rename to another blank's name is refused, and nothing is made" with scenarios {
  with_directors(() => {
    expect run_command("{distill_three} --rename call=town")
      == refused("--rename call=town: town and call would have the same name")
    expect not io.exists("s")
  })
}

test "a badly written rename is a wrong command line, even if the races are missing"
    with scenarios {
  mistake = each("call", "=boss", "call=", "call=a=b", "call=a.b", "call=a --rename call=a")
  with_directors(() => {
    expect run_command("{distill_three} --rename {mistake}").exit_code == 2
    expect run_command("distill x y -o s --rename {mistake}").exit_code == 2
    expect run_command("{distill_three} --rename 'call=race director'").exit_code == 2
    expect not io.exists("s")
  })
}
