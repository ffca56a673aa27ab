import ./fill
import ./invented
import ./leftovers
import ./markers { Piece }
import ./outcomes { distilled, tree_of, values_of }
import ./samples { Listing }
import ./trees { Tree }
import ./values { Values }

fn race(town: Str, slug: Str, year: Int) -> Listing {
  [
    ("{year}/plan.txt", "The {town} Marathon {year}\nSee example.org/{slug}\n"),
    ("logo.png", "BIN logo"),
  ]
}

test "what varies in step across names and text is one blank" {
  past = [
    race("Bath", "bath", 2021),
    race("New York", "new-york", 2022),
    race("Bath", "bath", 2023),
  ]
  expect tree_of(past) == [
    ("logo.png", "BIN logo"),
    (
      `{{year}}/plan.txt`,
      `The {{town}} Marathon {{year}}` + "\n" + `See example.org/{{town|slug}}` + "\n",
    ),
  ]
  expect values_of(past, 1) == `{"year": "2022","town": "New York"}`
}

test "a year that's out of step in one race is another blank" {
  past: List<Listing> = [[("a", "2021 2021")], [("a", "2022 2022")], [("a", "2023 2019")]]
  expect tree_of(past) == [("a", `{{year}} {{year_2}}`)]
}

test "a race's values say what it lacks, and what it brings" {
  past: List<Listing> = [
    [("map", "BIN 1"), ("permits/road", "yes"), ("flood", "")],
    [("map", "BIN 2"), ("permits/road", "yes")],
    [("map", "BIN 3")],
  ]
  expect tree_of(past) == [("map", ""), ("permits/road", "yes")]
  expect values_of(past, 2) == `{"leave out": ["permits"],"own files": ["map"]}`
}

test "braces in a race's own text aren't blanks" {
  expect tree_of([[(`{{a}}`, `{{runner}} {2021}`)], [(`{{a}}`, `{{runner}} {2022}`)]])
    == [(`{{!a}}`, `{{!runner}} {{{year}}}`)]
}

test "when a file and a folder both have enough races, a remark tells them apart" {
  races = samples.races([[("a", "x")], [("a", "x")], [("a/b", "")], [("a/b", "")]])
  expect samples.listing(distill(races, Quorum { races: 4, needed: 2 }).tree)
    == [("a", "x"), (`a{{#2}}/b`, "")]
}

test "a binary file's bytes need as many races as its name" {
  races = samples.races([[("map", "BIN 1")], [("map", "BIN 1")], [("map", "BIN 2")]])
  expect samples.listing(distill(races, Quorum { races: 3, needed: 2 }).tree) == [("map", "BIN 1")]
  expect samples.listing(distill(races, Quorum { races: 3, needed: 3 }).tree) == [("map", "")]
}

test "a town that's found in the text matches names that have nothing else in common" {
  past: List<Listing> = [
    [("about", "Town: York"), ("york.png", "BIN 1"), ("2021.png", "BIN 2"), ("year", "2021")],
    [("about", "Town: St Ives"), ("st-ives.png", "BIN 3"), ("2022.png", "BIN 4"), ("year", "2022")],
  ]
  expect tree_of(past).map(entry => entry.0)
    == ["about", "year", `{{town|slug}}.png`, `{{year}}.png`]
}

test "so does a town in the folders' own names" {
  races = [
    Race { name: "york-2021", tree: samples.tree([("york.png", "BIN 1")]) },
    Race { name: "hull-2022", tree: samples.tree([("hull.png", "BIN 2")], 1) },
  ]
  expect samples.listing(distill(races, Quorum.majority(2)).tree) == [(`{{name}}.png`, "")]
}

test "last year's results aren't confused with this year's" {
  past = [2021, 2022, 2023].map(year => {
    listing: Listing = [
      ("about", "in {year}"),
      ("results-{year - 1}", "BIN {year - 1}"),
      ("results-{year}", "BIN {year}"),
    ]
    listing
  })

  expect tree_of(past).map(entry => entry.0) == ["about", `results-{{year_2}}`, `results-{{year}}`]
}

test "a name keeps its blanks if they fit in a file's name, and only then" {
  dated: List<Listing> = [
    [("Official results of Bath Marathon 2024-04-14 09-30 21k.csv", ""), ("about", "Town: Bath")],
    [("Official results of York Marathon 2025-05-11 10-15 42k.csv", ""), ("about", "Town: York")],
  ]
  expect tree_of(dated)
    .any(entry => entry.0.starts_with(`Official results of {{town}} Marathon {{year}}-`))

  labeled = [["Ann Lee", "Bo Day"], ["Raj Patel", "Jo Cox"]].map(people => {
    people[..].map(person => {
      ("{"x".repeat(220)}-{person.replace(" ", "_")}", "Emergency person: {person}")
    })
  })

  expect tree_of(labeled).map(entry => entry.0.size <= 255) == [true]
}

fn one_entry(path: Str) -> Listing { [(path, "")] }

type Spare = Int where 0 <= it <= 255
type PlaceCount = Int where 0 <= it <= 12

test "every name in a starter can be saved, and none gives up its blanks needlessly" (
  spare: Spare,
  places: PlaceCount,
  has_braces: Bool,
  has_namesake: Bool,
) {
  // The races' own names are `spare` bytes short of the longest that Linux allows.
  ends = [2021, 2022].map(year => " {year}".repeat(places) + if has_braces { `{{` } else { "" })
  padding = "x".repeat(max(255 - spare - ends[0].size, 1))
  var past = ends[..].map(end => one_entry(padding + end))
  if has_namesake {
    past.extend(ends[..].map(end => one_entry("{padding}{end}/")))
  }

  made = distill(samples.races(past), Quorum { races: past.size, needed: 2 })
  expect made.tree.all((name, _) => name.size <= 255)

  in_full = padding + ` {{year}}`.repeat(places) + if has_braces { `{{!` } else { "" }
  expect made.tree.has(in_full) == (in_full.size <= 255)
}

// Few words, so that races often agree, and awkward ones, so that they often nearly do.
table Word | text: Str {
  york     | "York"
  lower    | "york"
  hull     | "New Hull"
  year     | "2021"
  one      | "1"
  two      | "2"
  dash     | "-"
  open     | `{`
  line     | "\n"
}

type Words = List<Word> where it.size <= 4
type Contents = text(Words) | binary(Bool) | link(Word) | folder
type Steps = List<(Word, Word?)> where 1 <= it.size <= 3
type Files = List<(Steps, Contents)> where it.size <= 8
type Others = List<Files> where 2 <= it.size <= 4

fn listing_of(files: Files) -> Listing {
  files.map(((steps, contents)) => {
    path = steps.map(((first, second)) => first.text + (second?.text else "")).join("/")
    match contents {
      :text(words) => (path, words.map(word => word.text).join(""))
      :binary(which) => (path, "BIN {which}")
      :link(word) => (path, "-> {word.text}")
      :folder => ("{path}/", Text())
    }
  })
}

fn paths_of(tree: Tree) -> Set<Text> {
  var paths = Set<Text>()
  trees.walk(tree, (path, _) => paths.add(path))
  paths
}

// A race's values, or an item's. `label` tells it from every other.
data Scope { repeat: Text?, label: Text, given: Values }

// What one marker in the starter is filled with, in each race or item that has it.
type Fillings = Map<Text, Text>

// By the blank's name, and then by where the marker is.
type Sightings = Map<Text, Map<Text, Fillings>>

// Returns the scopes in force for each entry that this name makes.
fn scopes_for(name: [Piece], scopes: [Scope]) -> List<List<Scope>> {
  outer = scopes[scopes.size - 1]
  for piece in name {
    :marker(marker) = piece else continue
    repeat = marker.repeat else continue
    if scopes.any(scope => scope.repeat == repeat) { continue }
    items = outer.given.repeats.get(repeat) else panic("a repeat has no list")
    return List.filled_by(items.size, index => {
      scopes + [Scope { repeat, label: "{outer.label} {repeat} {index}", given: items[index] }]
    })
  }

  [copy scopes]
}

fn sight_text(edit seen: Sightings, written: Str, whereabouts: Str, scopes: [Scope]) {
  for index, piece in markers.parse(written) {
    :marker(marker) = piece else continue
    owner = scopes.first_where(scope => scope.repeat == marker.repeat) else panic("no such repeat")
    some(some(value)) = owner.given.blanks.get(marker.blank) else panic("no value")
    edit fillings =
      seen.get_or_insert(marker.full_name(), Map()).get_or_insert("{whereabouts} {index}", Map())
    fillings[owner.label] = marker.style.spell(value)
  }
}

fn sight(edit seen: Sightings, tree: Tree, folder: Str, outer: [Scope]) fails markers.BadMarker {
  for name, entry in tree {
    path = trees.join(folder, name)
    is_put_in = outer.any(scope => scope.given.put_in.has(path))
    if not is_put_in and outer.any(scope => scope.given.left_out.has(path)) { continue }
    for scopes in scopes_for(markers.parse(name), outer) {
      sight_text(edit seen, name, "name of {path}", scopes)
      if scopes.any(scope => scope.given.own_files.has(path)) { continue }
      match entry.body {
        :document(_) => panic("these races have no documents")
        :folder(children) => sight(edit seen, children, path, scopes)
        :text(text) | :link(text) => sight_text(edit seen, text, "text of {path}", scopes)
        :binary(_) => {}
      }
    }
  }
}

fn sightings(made: Starter) -> Sightings {
  var seen = Sightings()
  for race, given in made.races {
    sight(edit seen, made.tree, "", [Scope { repeat: none, label: "{race}", given }])
  }

  seen
}

fn vary_together(first: Fillings, second: Fillings) -> Bool {
  both = first.keys().filter(label => second.has(label))
  both.all(here => both.all(there => {
    (first.get(here) == first.get(there)) == (second.get(here) == second.get(there))
  }))
}

fn without(take given: Values, path: Str) -> Values {
  given.left_out.add(path)
  for name, items in copy given.repeats {
    given.repeats[name] = items.map(item => without(item, path))
  }

  given
}

// This judges only by the starter's markers and what filling gives, and not by the matches that
// distill reports.
fn expect_rules_1_to_3(races: [Race], quorum: Quorum) {
  made = distill(races, quorum)
  filled = made.races.map(given => fill.fill(made.tree, given, 99))
  for index, race in races {
    had = Map.of_pairs(samples.listing(race.tree))
    expect paths_of(race.tree).has_all(paths_of(filled[index]))
    for (path, contents) in samples.listing(filled[index]) {
      if not path.ends_with("/") and contents != "OWN" { expect had.get(path) == contents }
    }
  }

  for path in paths_of(made.tree) {
    races_with_it = List.filled_by(races.size, race => race).count(race => {
      paths_of(fill.fill(made.tree, without(made.races[race], path), 99)) != paths_of(filled[race])
    })

    expect races_with_it >= quorum.needed
  }

  expect paths_of(made.tree).has_all(Set.of(leftovers.find(made).keys()))

  for _, places in sightings(made) {
    for _, first in places {
      expect places.all((_, second) => vary_together(first, second))
    }
  }
}

test "any races are given back, by entries that enough have and blanks that vary together" (
  common: Files,
  own: Others,
  needed: u8,
) {
  races = samples.races(own.map(files => listing_of(files) + listing_of(common)))
  expect_rules_1_to_3(races, Quorum { races: races.size, needed: 1 + Int(needed) % races.size })
}

test "so are races that follow one plan" (seed: u64) {
  (listings, needed) = invented.races(seed)
  expect_rules_1_to_3(samples.races(listings), Quorum { races: listings.size, needed })
}

// Otherwise the test above would have little to judge.
test "races that follow one plan often share blanks, of races and of items" {
  var shared = List<Text>()
  for seed in 0..45 {
    seen = sightings(distilled(invented.races(u64(seed)).0))
    shared.extend(seen.filter_map((name, places) => if places.size > 1 { name } else { none }))
  }

  expect shared.count(name => name.has('.')) >= 10 and shared.count(name => not name.has('.')) >= 10
}

test "races that are all the same lose nothing" (files: Files) {
  races = samples.races([listing_of(files), listing_of(files)])
  made = distill(races, Quorum.majority(2))
  expect paths_of(fill.fill(made.tree, made.races[0], 99)) == paths_of(races[0].tree)
}
