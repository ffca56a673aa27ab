import system
import server/scenarios { read_file, run_command, write_file }
import ./distill
import ./invented
import ./machine {
  bytes_at, distill_two_in_york, reported, summary, two_in_york, write_abouts, write_paper,
}
import ./main { on_machine }
import ./quorum { Quorum }
import ./report
import ./samples { Listing }
import ./tokens
import ./values { Values }
import ./word/papers

const back_in_york: List<(Text, Int)> = [("York", 2024), ("Bath", 2025), ("York", 2026)]
const distill_back_in_york = "distill York-2024 Bath-2025 York-2026 -o s"

test "a permit that only the York races had is flagged, and left as it is" with scenarios {
  on_machine(() => {
    write_abouts(back_in_york)
    for year in [2024, 2026] {
      write_file("York-{year}/permit.txt", "To York Council, {year}\n")
    }

    expect run_command(distill_back_in_york) == summary(2, "1 entry")
    expect read_file("s/tree/permit.txt") == `To York Council, {{year}}` + "\n"
    expect reported("Check by hand") == ["permit.txt York town"]
  })
}

test "a town that every race named isn't flagged, and nor is part of a word" with scenarios {
  on_machine(() => {
    write_abouts(back_in_york)
    for (town, year) in back_in_york {
      write_file("{town}-{year}/history.txt", "Our club was first run in York.\n")
      if town == "York" {
        write_file("York-{year}/permit.txt", "To the Yorkshire police, {year}\n")
      }
    }

    expect run_command(distill_back_in_york) == summary(3)
    expect read_file("s/report.txt") is some(text) and not text.contains("Check by hand")
  })
}

test "an entry counts once, however often and in whatever spellings it names a town"
    with scenarios {
  on_machine(() => {
    write_file("race-2025/about.txt", "Bath Marathon 2025\n")
    for year in [2024, 2026] {
      write_file("race-{year}/about.txt", "New York Marathon {year}\n")
      write_file("race-{year}/new-york-ferry.txt", "Boats leave on the hour.\n")
      write_file("race-{year}/banner.txt", "NEW YORK WELCOMES YOU\nRun New York!\n")
    }

    expect run_command("distill race-2024 race-2025 race-2026 -o s") == summary(3, "2 entries")
    expect reported("Check by hand")
      == ["banner.txt New York town", "new-york-ferry.txt New York town"]
  })
}

test "a document's wording is flagged, but not what was deleted from it" with scenarios {
  on_machine(() => {
    write_abouts(back_in_york)
    is_dated = each(true, false)
    for year in [2024, 2026] {
      write_paper("York-{year}/permit.docx", "To Yo~rk Council, {if is_dated { year } else { 1 }}")
      kit = papers.runs("Bring cups, tape and ")
        + papers.deleted("York ")
        + papers.runs("banners in {year}.")
      write_file("York-{year}/kit.docx", papers.document("<w:p>{kit}</w:p>"))
    }

    expect run_command(distill_back_in_york) == summary(3, "1 entry")
    expect reported("Check by hand") == ["permit.docx York town"]
    expect papers.unpacked(bytes_at("s/tree/kit.docx"))
      .all((_, source) => not source.contains("York"))
  })
}

test "a document is taken from the races whose wording it follows" with scenarios {
  rules = "No dogs\nNo bikes\nNo prams\nNo skates\nAsk at the York office"
  (in_bath, warning) = each((rules, ""), ("Lost", "1 entry"))
  on_machine(() => {
    write_abouts(back_in_york)
    for year in [2024, 2026] { write_paper("York-{year}/rules.docx", "*{rules}") }
    write_paper("Bath-2025/rules.docx", in_bath)
    expect run_command(distill_back_in_york) == summary(2, warning)
  })
}

test "a byte order mark or a Windows-1252 apostrophe doesn't hide an old town" with scenarios {
  permit = each(
    concat(["Ask York council to close Micklegate.\n"]),
    concat(["Ask York", [0x92], "s council to close Micklegate.\n"]),
  )
  on_machine(() => {
    for (town, year) in two_in_york {
      write_file("{town}-{year}/about.txt", "\u{feff}{town} Marathon {year}\n")
      if town == "York" {
        write_file("York-{year}/permit.txt", permit)
        write_file("York-{year}/bells.txt", "\u{feff}York Minster rings at noon.\n")
      }
    }

    expect run_command(distill_two_in_york) == summary(3, "2 entries")
    expect reported("Check by hand") == ["bells.txt York town", "permit.txt York town"]
  })
}

fn lists_as_own(given: Values, path: Str) -> Bool {
  given.own_files.has(path)
    or given.repeats.any((_, items) => items.any(item => lists_as_own(item, path)))
}

fn value_in(made: Starter, race: Int, blank: Str) -> Text? {
  made.races[race].blanks.get(blank) else none
}

fn says(written: Str, value: Str) -> Bool {
  pieces = markers.parse(written) catch _ { panic("a bad marker") }
  text = pieces.map(piece => if piece is :text(plain) { plain } else { "\u{1}" }).join("")
  var bounds = Set.of(tokens.split(text).flat_map(token => copy [token.start, token.end()][..]))
  for (at, c) in unicode.char_indices(text) {
    if is_raw_byte(c) { bounds.extend([at, at + c.utf8_size()]) }
  }

  Style.all.map(style => style.spell(value)).any(spelling => {
    spelling.char_list().any(c => not c.is_space() and not unicode.is_punctuation_or_symbol(c))
      and bounds.any(at => text[at..].starts_with(spelling) and bounds.has(at + spelling.size))
  })
}

fn is_raw_byte(c: Char) -> Bool { system.raw_name_bytes("{c}") != "{c}".bytes }

// Returns the words of a value to look for. `all` are the blank's values.
fn sought(value: Str, all: [Text]) -> Str {
  raw = unicode.char_indices(value).filter(((_, c)) => is_raw_byte(c))
  end = raw.first_where(((at, _)) => all.all(other => other.ends_with(value[at..])))?.0
    else value.size
  starts = raw.map(((at, c)) => at + c.utf8_size())
  start =
    starts.last_where(at => at <= end and all.all(other => other.starts_with(value[..at]))) else 0
  if value[start..end].char_count() >= 3 { value[start..end] } else { value }
}

// A slow model of the rows under "Check by hand" for one entry.
fn rows_to_check(made: Starter, path: Str, entry: Entry) -> List<List<Text>> {
  matched = made.matches.first_where(matched => matched.path == path) else panic("no match")
  having = matched.group.members.map(member => member.race)
  sharing = having.filter(race => not lists_as_own(made.races[race], path))
  taken_from = if sharing.is_empty() { having } else { sharing }
  name = path.cut_last('/').1 else path

  var rows = List<List<Text>>()
  for blank in made.races[taken_from[0]].blanks.keys().sorted() {
    value = value_in(made, taken_from[0], blank) else continue
    is_suspect = value.char_count() >= 3
      and taken_from.all(race => value_in(made, race, blank) == value)
      and made.races.any(other => other.blanks.get(blank) is some(some(own)) and own != value)
    words = sought(value, made.races.filter_map(other => other.blanks.get(blank) else none))
    is_there = says(name, words) or match entry.body {
      :text(text) => says(text.trim_prefix("\u{feff}").trim_suffix("\n") + "\n", words)
      :link(target) => says(target, words)
      else => false
    }

    if is_suspect and is_there {
      rows.push([if entry.body is :folder(_) { "{path}/" } else { path }, value, blank])
    }
  }

  rows
}

// Returns how many rows the report has under "Check by hand".
fn expect_model_flags(listings: [Listing], needed: Size) -> Int {
  races = samples.races(listings)
  quorum = Quorum { races: races.size, needed }
  made = distill.distill(races, quorum)
  var rows = List<List<Text>>()
  trees.walk(made.tree, (path, entry) => rows.append(rows_to_check(made, path, entry)))
  rows.sort_by(row => row[0].split('/').map(step => Text(step)))

  report.expect_to_check(report.write(made, races, quorum, find(made)), rows)
  rows.size
}

table Town | title: Str {
  york     | "York"
  new_york | "New York"
  ely      | "Ely"
  aas      | "Ås"
  paulo    | "São Paulo"
  tokyo    | "東京都"
  braces   | `{{Bath}}`
}

const terms = "Close roads\nPut out cones\nTell the buses\nPay the fee\nSweep up\n"

// Where an entry may name a town, at each #. Each @ is the race's year.
table Mention | path: Str           | contents: Str {
  text        | "permit"            | "To # Council, @\n{terms}"
  longer_word | "police"            | "To the #shire police and old#x"
  name        | "ferry-#_@.txt"     | "Boats leave hourly"
  folder      | "ferry #/times.txt" | "At ten"
  link        | "latest"            | "-> #/plan-@"
  picture     | "#-crest.png"       | "BIN crest"
  stand_in    | "#-map.gif"         | "BIN map @"
  item        | "stop-1/sign"       | "Water from #"
}

// A race that `rewrote` its texts lists them under "own files", if enough others didn't.
type Share = has | lacks | rewrote
data Staging { town: Town, share: Share, says_town: Bool }
type Stagings = List<Staging> where it.size <= 3

fn staged(race: Staging, year: Int, mentions: Set<Mention>, named: Str) -> Listing {
  var listing: Listing = [("stop-1/list", "Bring cups"), ("stop-2/list", "Bring cups")]
  if race.says_town {
    listing.push(("about", "Town: {race.town.title}\nYear: {year}\n"))
  }

  if race.share is :lacks { return listing }

  for mention in mentions {
    [path, contents] = [mention.path, mention.contents].map(
      text => text.replace("#", named).replace("@", "{year}")
    ) else panic("there are two")
    listing.push((path, if race.share is :rewrote { "Nothing needed" } else { contents }))
  }

  listing
}

test "just the entries that may name a past race are flagged, wherever and however they do" (
  town: Town,
  style: Style,
  mentions: Set<Mention>,
  others: Stagings,
) {
  past = List.filled(2, Staging { town, share: :has, says_town: true }) + others
  listings = List.filled_by(
    past.size,
    race => staged(past[race], 2021 + race, mentions, style.spell(town.title)),
  )
  _ = expect_model_flags(listings, needed: 2)
}

test "so are those of races that follow one plan" (seed: u64) {
  (listings, needed) = invented.races(seed)
  _ = expect_model_flags(listings, needed)
}

// Otherwise the model might agree with the report by flagging nothing.
test "each kind of mention is flagged, though a race in another town has its own file" {
  mention = each(Mention.all)
  town = each(Town.all)
  home = Staging { town, share: :has, says_town: true }
  away = Staging {
    town: if town is :ely { :york } else { :ely },
    share: if mention is :text { :rewrote } else { :lacks },
    says_town: true,
  }

  past = [home, away, home]
  listings =
    List.filled_by(3, race => staged(past[race], 2021 + race, Set.of([mention]), town.title))
  is_ignored = town is :aas or (mention is :longer_word and town is not :tokyo | :braces)
  expect expect_model_flags(listings, needed: 2) == if is_ignored { 0 } else { 1 }
}
