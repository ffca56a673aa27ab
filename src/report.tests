import system
import ./invented
import ./markers
import ./samples { Listing }
import ./styles { Style }
import ./tokens
import ./trees { Entry }

test "the report gives each race's values, and accounts for every entry" {
  listings: List<Listing> = [
    [
      ("about", "Town: York\nFast\nand flat"),
      ("logo", "BIN 1"),
      ("map", "BIN y"),
      ("stop-1/", ""),
      ("stop-2/", ""),
    ],
    [
      ("about", "Town: Hull\nWindy"),
      ("logo", "BIN 1"),
      ("map", "BIN h"),
      ("stop-1/", ""),
      ("flood/photo", ""),
    ],
    [("logo", "BIN 2"), ("stop-4/", "")],
  ]
  var races = samples.races(listings, names: ["2021", "2022", "2023"])
  races[1].skipped = [("bad\nname", "a pipe")]

  quorum = Quorum.majority(3)
  expect write(distill.distill(races, quorum), races, quorum) == """
    The starter has 4 entries, each found in at least 2 of 3 races.

    Blanks
                  2021       2022   2023
      town        York       Hull   -
      about_text  (2 lines)  Windy  -

    Blanks for each stop
               number
      2021 #1  1
      2021 #2  2
      2022 #1  1
      2023 #1  4

    In the starter
      2 of 3  about
      3 of 3  logo                   differs in 2023
      2 of 3  map                    empty, since the races' files differ
      3 of 3  stop-\{\{stop.number}}/  stands for 4

    Left out of 2021
      nothing

    Left out of 2022
      bad\u{fffd}name  a pipe
      flood/

    Left out of 2023
      nothing

    """
}

test "what few items have is marked, and its values are listed apart" {
  listings = List.filled_by(2, race => {
    listing: Listing = [
      ("stop-1/list", "Bring tables, cups and water"),
      ("stop-2/list", "Bring tables, cups and water"),
      ("stop-2/medic", "Beds: {3 + race}"),
    ]
    listing
  })

  races = samples.races(listings, names: ["2021", "2022"])
  quorum = Quorum.majority(2)
  text = write(distill.distill(races, quorum), races, quorum)
  expect text.contains("Rarer blanks, by stop\n  2021 #2  beds  3\n  2022 #2  beds  4\n")
  expect text.contains("/medic  only where it's put in\n")
}

test "what's to be checked by hand comes straight after the summary, in columns" {
  york: Listing = [("about", "Town: New York"), ("banner", "NEW YORK"), ("new-york-ferry", "Boats")]
  races = samples.races([york, [("about", "Town: Bath")], york])
  quorum = Quorum.majority(3)
  expect write(distill.distill(races, quorum), races, quorum).lines()[1..7] == [
    "",
    "Check by hand",
    "  banner          New York  town",
    "  new-york-ferry  New York  town",
    "",
    "Blanks",
  ]
}

expect ["", " ", "\r", " York\n"].map(text => cell(text)) == ["(empty)", `" "`, `"\r"`, "York"]

fn lists_as_own(given: Values, path: Str) -> Bool {
  given.own_files.has(path)
    or given.repeats.any((_, items) => items.any(item => lists_as_own(item, path)))
}

fn value_in(made: Starter, race: Int, blank: Str) -> Text? {
  made.races[race].blanks.get(blank) else none
}

fn says(written: Str, value: Str) -> Bool {
  pieces = markers.parse(written) catch _ { panic("a bad marker") }
  text = pieces.map(piece => if piece is :text(plain) { plain } else { "\u{1}" }).join("")
  var bounds = Set.of(tokens.split(text).flat_map(token => copy [token.start, token.end()][..]))
  for (at, c) in unicode.char_indices(text) {
    if is_raw_byte(c) { bounds.extend([at, at + c.utf8_size()]) }
  }

  Style.all.map(style => style.spell(value)).any(spelling => {
    spelling.char_list().any(c => not c.is_space() and not unicode.is_punctuation_or_symbol(c))
      and bounds.any(at => text[at..].starts_with(spelling) and bounds.has(at + spelling.size))
  })
}

fn is_raw_byte(c: Char) -> Bool { system.raw_name_bytes("{c}") != "{c}".bytes }

// Returns the words of a value to look for. `all` are the blank's values.
fn sought(value: Str, all: [Text]) -> Str {
  raw = unicode.char_indices(value).filter(((_, c)) => is_raw_byte(c))
  end = raw.first_where(((at, _)) => all.all(other => other.ends_with(value[at..])))?.0
    else value.size
  starts = raw.map(((at, c)) => at + c.utf8_size())
  start =
    starts.last_where(at => at <= end and all.all(other => other.starts_with(value[..at]))) else 0
  if value[start..end].char_count() >= 3 { value[start..end] } else { value }
}

// A slow model of the rows under "Check by hand" for one entry.
fn rows_to_check(made: Starter, path: Str, entry: Entry) -> List<List<Text>> {
  matched = made.matches.first_where(matched => matched.path == path) else panic("no match")
  having = matched.group.members.map(member => member.race)
  sharing = having.filter(race => not lists_as_own(made.races[race], path))
  taken_from = if sharing.is_empty() { having } else { sharing }
  name = path.cut_last('/').1 else path

  var rows = List<List<Text>>()
  for blank in made.races[taken_from[0]].blanks.keys().sorted() {
    value = value_in(made, taken_from[0], blank) else continue
    is_suspect = value.char_count() >= 3
      and taken_from.all(race => value_in(made, race, blank) == value)
      and made.races.any(other => other.blanks.get(blank) is some(some(own)) and own != value)
    words = sought(value, made.races.filter_map(other => other.blanks.get(blank) else none))
    is_there = says(name, words) or match entry.body {
      :text(text) => says(text.trim_prefix("\u{feff}").trim_suffix("\n") + "\n", words)
      :link(target) => says(target, words)
      else => false
    }

    if is_suspect and is_there {
      rows.push([if entry.body is :folder(_) { "{path}/" } else { path }, cell(value), blank])
    }
  }

  rows
}

// Returns how many rows the report has under "Check by hand".
fn expect_model_flags(listings: [Listing], needed: Size) -> Int {
  races = samples.races(listings)
  quorum = Quorum { races: races.size, needed }
  made = distill.distill(races, quorum)
  var rows = List<List<Text>>()
  trees.walk(made.tree, (path, entry) => rows.append(rows_to_check(made, path, entry)))
  rows.sort_by(row => row[0].split('/').map(step => Text(step)))

  flagged = if rows.is_empty() { "" } else { section("Check by hand", rows) + "\n" }
  expect write(made, races, quorum).cut_text("\n\n").1 is some(rest)
    and rest.starts_with("{flagged}Blanks\n")
  rows.size
}

table Town | title: Str {
  york     | "York"
  new_york | "New York"
  ely      | "Ely"
  aas      | "Ås"
  paulo    | "São Paulo"
  tokyo    | "東京都"
  braces   | `{{Bath}}`
}

const terms = "Close roads\nPut out cones\nTell the buses\nPay the fee\nSweep up\n"

// Where an entry may name a town, at each #. Each @ is the race's year.
table Mention | path: Str           | contents: Str {
  text        | "permit"            | "To # Council, @\n{terms}"
  longer_word | "police"            | "To the #shire police and old#x"
  name        | "ferry-#_@.txt"     | "Boats leave hourly"
  folder      | "ferry #/times.txt" | "At ten"
  link        | "latest"            | "-> #/plan-@"
  picture     | "#-crest.png"       | "BIN crest"
  stand_in    | "#-map.gif"         | "BIN map @"
  item        | "stop-1/sign"       | "Water from #"
}

// A race that `rewrote` its texts lists them under "own files", if enough others didn't.
type Share = has | lacks | rewrote
data Staging { town: Town, share: Share, says_town: Bool }
type Stagings = List<Staging> where it.size <= 3

fn staged(race: Staging, year: Int, mentions: Set<Mention>, named: Str) -> Listing {
  var listing: Listing = [("stop-1/list", "Bring cups"), ("stop-2/list", "Bring cups")]
  if race.says_town {
    listing.push(("about", "Town: {race.town.title}\nYear: {year}\n"))
  }

  if race.share is :lacks { return listing }

  for mention in mentions {
    [path, contents] = [mention.path, mention.contents].map(
      text => text.replace("#", named).replace("@", "{year}")
    ) else panic("there are two")
    listing.push((path, if race.share is :rewrote { "Nothing needed" } else { contents }))
  }

  listing
}

test "just the entries that may name a past race are flagged, wherever and however they do" (
  town: Town,
  style: Style,
  mentions: Set<Mention>,
  others: Stagings,
) {
  past = List.filled(2, Staging { town, share: :has, says_town: true }) + others
  listings = List.filled_by(
    past.size,
    race => staged(past[race], 2021 + race, mentions, style.spell(town.title)),
  )
  _ = expect_model_flags(listings, needed: 2)
}

test "so are those of races that follow one plan" (seed: u64) {
  (listings, needed) = invented.races(seed)
  _ = expect_model_flags(listings, needed)
}

// Otherwise the model might agree with the report by flagging nothing.
test "each kind of mention is flagged, though a race in another town has its own file" {
  mention = each(Mention.all)
  town = each(Town.all)
  home = Staging { town, share: :has, says_town: true }
  away = Staging {
    town: if town is :ely { :york } else { :ely },
    share: if mention is :text { :rewrote } else { :lacks },
    says_town: true,
  }

  past = [home, away, home]
  listings =
    List.filled_by(3, race => staged(past[race], 2021 + race, Set.of([mention]), town.title))
  is_ignored = town is :aas or (mention is :longer_word and town is not :tokyo | :braces)
  expect expect_model_flags(listings, needed: 2) == if is_ignored { 0 } else { 1 }
}
