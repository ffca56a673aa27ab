import random { Rng }
import server/scenarios { read_file, run_command, write_file }
import ./distill
import ./machine { distill_three, summary, three_races, write_abouts }
import ./main { on_machine }
import ./past_races { Race }
import ./repeats
import ./samples { Listing, word }
import ./trees { Entry }

fn on_letterhead(race: Str, sentence: Str) -> Text {
  "{race}\nRace Office\n\nDear Sir or Madam,\n\n{sentence}\n\nYours faithfully,\nThe Race Director\n"
}

test "one race's extra letter doesn't lose those that every race sent" with scenarios {
  usual = [
    ("council", "Please close the High Street and the ring road from six until three."),
    ("police", "We ask for twelve officers at the junctions marked on the map."),
    ("hospital", "Our medical tent will send any serious case to your emergency ward."),
  ]

  on_machine(() => {
    write_abouts()
    for (town, year) in three_races {
      race = "{town} Marathon {year}"
      for (name, sentence) in usual {
        write_file("{town}-{year}/letters/{name}.txt", on_letterhead(race, sentence))
      }
    }

    extra = "May we borrow the playing field for parking on the day?"
    write_file("Ely-2026/letters/school.txt", on_letterhead("Ely Marathon 2026", extra))
    expect run_command(distill_three) == summary(5)
    for (name, sentence) in usual {
      expect read_file("s/tree/letters/{name}.txt")
        == on_letterhead(`{{town}} Marathon {{year}}`, sentence)
    }
  })
}

// What a letter's name has after its addressee. Each @ is the race's year, and each # its town.
table Suffix | text: Str | is_numbered: Bool {
  nothing    | ""        | false
  year       | "-@"      | false
  town       | "-#"      | false
  number     | "-7"      | true
  old_year   | "-1999"   | true
  both       | "-@-7"    | true
}

// `copies` has the words of the letter's own sentence, in each race that sent it.
data Letter { to: Text, suffix: Suffix, copies: Map<Int, List<Text>> }

const towns: List<Text> = ["York", "Bath", "Hull", "Ripon", "Leeds"]

const letterhead = "Race Office\nMarket Place\nDear Sir or Madam\nWe write about our marathon\n"
  + "Thank you for all your help\nYours faithfully\nThe Director\n"

// Each race's copy has most of about eight words, and may say one twice.
fn invent_letter(edit rng: Rng, index: Int, races: Int) -> Letter {
  words = List.filled_by(rng.between(6, 11), at => word(100 * index + at))
  var copies = Map<Int, List<Text>>()
  for race in 0..races {
    if rng.chance(0.2) { continue }
    copies[race] = words.filter(_ => rng.chance(0.9)) + words.first_items(rng.below(2))
  }

  Letter { to: word(9000 + index), suffix: Suffix.all[rng.below(Suffix.all.size)], copies }
}

fn Letter.path(self, race: Int) -> Text {
  "letters/{@to}{@suffix.text.replace("@", "{2021 + race}").replace("#", towns[race])}.txt"
}

// A slow model of the rule, which tries every set of races.
fn Letter.should_stay(self, quorum: Quorum) -> Bool {
  not @suffix.is_numbered and List.filled_by(1 << quorum.races, bits => bits).any(bits => {
    races = @copies.keys().filter(race => (bits >> race) & 1 == 1)
    copies = races.map(race => @copies.get(race) else [])
    races.size >= max(2, quorum.needed)
      and Set.of(copies[0]).count(own => copies.all(other => other.has(own))) >= 8
  })
}

// Each race also sends this many letters that no other does.
type Extras = Int where 0 <= it <= 4

test "a letter stays its own entry just if enough races share eight of its own words" (
  seed: u64,
  extras: Extras,
) {
  var rng = random.new(seed)
  count = Size(rng.between(2, towns.size))
  quorum = Quorum { races: count, needed: Size(rng.between(1, count)) }
  letters = List.filled_by(rng.between(1, 4), index => invent_letter(edit rng, index, count))
  races = List.filled_by(count, race => {
    var listing = Listing()
    for letter in letters {
      words = letter.copies.get(race) else continue
      listing.push((letter.path(race), "{letterhead}{words.join(" ")}\n"))
    }

    for extra in 0..extras {
      listing.push(("letters/{word(8000 + 10 * race + extra)}.txt", letterhead))
    }

    Race { name: "{towns[race]}-{2021 + race}", tree: samples.tree(listing, race) }
  })

  groups = distill.distill(races, quorum).matches.map(matched => matched.group.members)
  for letter in letters {
    paths = letter.copies.map((race, _) => letter.path(race))
    stays = groups.any(members => members.map(member => member.path) == paths)

    // With fewer extras there may be no repeat for a letter to join.
    if letter.should_stay(quorum) or extras == 4 { expect stays == letter.should_stay(quorum) }
  }
}

fn sentence(first: Int, count: Int) -> Text {
  List.filled_by(count, at => word(first + at)).join(" ") + "\n"
}

// Whether the entry `name` is in a repeat. Every race has it, with `own` after the letterhead, and
// two letters that no other race has. Each @ is the race's year.
fn is_folded(name: Str, own: Str, folders: [Str], others: Str = "", inside: Str = "") -> Bool {
  races = List.filled_by(folders.size, race => {
    listing: Listing = [
      ("about", "Year: {2021 + race}"),
      ("out/{name.replace("@", "{2021 + race}")}{inside}", letterhead + own),
      ("out/{word(8000 + race)}.txt{inside}", letterhead + others),
      ("out/{word(8100 + race)}.txt{inside}", letterhead + others),
    ]

    Race { name: folders[race], tree: samples.tree(listing, race) }
  })

  made = distill.distill(races, Quorum.majority(races.size))
  made.matches.any(matched => matched.group.members.size == 3 * races.size)
}

test "a letter needs eight different words that most of its look-alikes lack" {
  folders: List<Str> = ["a", "b"]
  expect not is_folded("council.txt", sentence(0, 8), folders)
  expect is_folded("council.txt", sentence(0, 7) + sentence(0, 7).upper_ascii() + "1 2", folders)
  expect is_folded("council.txt", sentence(0, 8), folders, others: sentence(7, 1))
  expect not is_folded("council.txt", "-\n".repeat(20_000) + sentence(0, 8), folders)
  expect is_folded("council.txt", sentence(0, 8), folders, inside: "/page")
}

test "a race's year is the one in its folder's name, or else its blank's" {
  expect not is_folded("council-@.txt", sentence(0, 8), ["2021 York", "Bath 2022"])
  expect not is_folded("council-@.txt", sentence(0, 8), ["a", "b"])
  expect not is_folded("council-2021.txt", sentence(0, 8), ["York-2021", "Bath-2021"])
  expect is_folded("council-@.txt", sentence(0, 8), ["York-2022", "Bath-2023"])
}

test "among forty races, a letter's words are compared without trying every set of races" {
  var rng = random.new(1)
  share = each(0.5, 0.9)
  cluster = List.filled_by(40, race => {
    own = List.filled_by(200, at => word(at)).filter(_ => rng.chance(share)).join(" ")
    files: Listing = [("council", own), (word(8000 + race), letterhead)]
    files.map(((name, text)) => Member {
      race,
      row: race,
      path: name,
      name,
      entry: Frozen.of(Entry { mode: 0o644, body: :text(text) }),
    })
  })

  expect find(cluster.flat_map(members => members), Quorum.majority(40)).size
    == if share > 0.5 { 40 } else { 0 }
}

test "documents form a repeat by their wording, and a letter among them stays apart" {
  races = List.filled_by(2, race => {
    listing: Listing = [
      ("council.docx", "DOC {letterhead}{sentence(0, 8)}"),
      ("{word(8000 + race)}.docx", "DOC {letterhead}"),
      ("{word(8100 + race)}.docx", "DOC {letterhead}"),
    ]

    listing
  })

  expect repeats.items(races) == "iaaa.docx ibaa.docx iaab.docx ibab.docx"
}
