import server/scenarios { CommandResult, read_file, run_command, write_file }
import ./machine {
  distill_two_in_york, summary, two_in_york, wording_at, write_abouts, write_paper,
}
import ./main { on_machine }
import ./outcomes { next_race }
import ./samples { Listing, word }
import ./styles { Style }

table Host  | title: Str {
  york      | "York"
  albans    | "St Albans"
  newcastle | "Newcastle upon Tyne"
  paulo     | "São Paulo"
  la        | "LA"
}

// A line of a sign. Each @ is the race's town, each # its year, and each % a word for that line.
table Wording | line: Str {
  town        | "@|%"
  both        | "The @ Marathon #|% by the @ stand"
  shouted     | "%|Welcome to ^"
  year        | "Jan #|%"
  neither     | "%|Keep left"
}

type Medium = text | paragraphs | table
type LineEnds = lf | crlf | mixed(u8)

// Few hosts and years, so that most races often share one.
data Edition { is_away: Bool, is_later: Bool, ends: LineEnds }
type Editions = List<Edition> where 2 <= it.size <= 5
type Wordings = List<Wording> where 1 <= it.size <= 12

fn sign_lines(wordings: [Wording], town: Str, year: Str) -> List<Text> {
  List.filled_by(wordings.size, index => {
    wordings[index].line
      .replace("@", town)
      .replace("^", Style.upper.spell(town))
      .replace("#", year)
      .replace("%", word(index))
  })
}

fn sign_in(medium: Medium, lines: [Text], ends: LineEnds) -> (Text, Text) {
  match medium {
    :paragraphs => ("signs.docx", "DOC " + lines.join("\n"))
    :table => ("signs.docx", "TABLE " + lines.join("\n"))
    :text => {
      ended = List.filled_by(lines.size, index => {
        has_return = ends is :crlf or (ends is :mixed(bits) and (bits >> (index % 8)) & 1 == 1)
        lines[index] + if has_return { "\r\n" } else { "\n" }
      })

      ("signs.txt", ended.join(""))
    }
  }
}

// Nothing but the sign names the town, so it can't be learned anywhere else.
test "a town and a year get blanks on any number of lines, whatever the line ends" (
  wordings: Wordings,
  editions: Editions,
  home: Host,
  away: Host,
  medium: Medium,
) {
  set_time_limit(120s)
  repeated = List.filled(each(1, 6), wordings).flat_map(all => all)
  towns = editions.map(edition => if edition.is_away { away.title } else { home.title })
  years = editions.map(edition => if edition.is_later { "2026" } else { "2025" })
  listings = List.filled_by(editions.size, race => {
    listing: Listing = [
      sign_in(medium, sign_lines(repeated, towns[race], years[race]), editions[race].ends),
    ]
    listing
  })

  // What every race shared is no blank.
  (town, year) = (
    if towns.all(own => own == towns[0]) { towns[0] } else { "NEW" },
    if years.all(own => own == years[0]) { years[0] } else { "NEW" },
  )

  wanted = samples.listing(samples.tree([sign_in(medium, sign_lines(repeated, town, year), :lf)]))
  expect next_race(listings, needed: 2).map(entry => entry.1.replace("\r\n", "\n")) == [wanted[0].1]
}

test "a rewritten sign is set aside, even if it names its town and the others' towns differ" {
  towns = each(["York", "York", "York"], ["York", "York", "Bath"], ["York", "Hull", "Bath"])
  wordings = List.filled(5, Wording.both)
  listings = (towns[..] + ["Ely"]).map(town => {
    lines = if town == "Ely" {
      List.filled_by(5, index => "The Ely club lends us {word(10 + index)}")
    } else {
      sign_lines(wordings, town, "2025")
    }

    listing: Listing = [("about", "Town: {town}"), sign_in(:text, lines, :lf)]
    listing
  })

  town = if towns[2] == "York" { "York" } else { "NEW" }
  expect next_race(listings, needed: 2)[1]
    == sign_in(:text, sign_lines(wordings, town, "2025"), :lf)
}

fn signs(town: Str) -> Text {
  "Start Finish Toilets Bags Medics".words().map(sign => "{town} Marathon: {sign}\n").join("")
}

fn badges(town: Str) -> Text {
  "Marshal Timer Driver Nurse Judge Steward Announcer Pacer".words()
    .map(job => "{job} for the {town} race")
    .join("\n")
}

test "a town that's on every line gets its blank, and a new kit list is set aside" with scenarios {
  kit = "Cups\nCones\nTape\nTables\nRadios\n"
  on_machine(() => {
    write_abouts(two_in_york)
    for (town, year) in two_in_york {
      write_file("{town}-{year}/signs.txt", signs(town))
      write_paper("{town}-{year}/badges.docx", badges(town))
      write_file("{town}-{year}/kit.txt", kit)
    }

    write_file("Bath-2026/kit.txt", "Borrow everything from our rowing club.\n")
    expect run_command(distill_two_in_york) == summary(4)

    write_file("hull.json", `{"town": "Hull", "year": 2027}`)
    expect run_command("fill s hull.json -o Hull-2027") == CommandResult {}
    expect read_file("Hull-2027/signs.txt") == signs("Hull")
    expect wording_at("Hull-2027/badges.docx") == badges("Hull") + "\n"
    expect read_file("Hull-2027/kit.txt") == kit
  })
}

test "a town gets its blank though one race's text has CR LF line ends" with scenarios {
  text = "@ Marathon\nCome early.\nBring water.\nPark at @ station.\nWear your number.\nHave fun.\n"
  on_machine(() => {
    for (town, year) in two_in_york {
      ending = if town == "Bath" { "\r\n" } else { "\n" }
      write_file("{town}-{year}/about.txt", text.replace("@", town).replace("\n", ending))
    }

    expect run_command("{distill_two_in_york} --rename town=city").exit_code == 0
    expect read_file("s/tree/about.txt")?.count(`{{city}}`) == 2
  })
}
