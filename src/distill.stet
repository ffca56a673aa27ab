// From past races to a starter that's known to give them back.
import json
import system
import ./align
import ./blanks { Column }
import ./draft { Findings }
import ./facts { Facts }
import ./fill
import ./leftovers
import ./marking
import ./naming
import ./quorum { Quorum }
import ./chosen_names { Renames }
import ./renaming
import ./starter { Match, Starter }
import ./tokens
import ./trees { Entry, Tree }
import ./values { Values }

// `skipped` has the paths that weren't read, and why. `unopened` has the same for the documents
// that were read as other files are.
pub data Race {
  name: Text,
  tree: Tree,
  skipped: List<(Text, Text)> = [],
  unopened: List<(Text, Text)> = [],
}

// The race's values are more than a JSON file can hold.
pub data TooMuch { race: Text }

pub fn distill(races: [Race], quorum: Quorum, chosen: Renames = Renames()) -> Starter {
  require races.size == quorum.races
  claim if succeeds {
    starter.is_matched(result.tree, [], result.matches) and starter.all_meet(result.matches, quorum)
  }

  claim if succeeds {
    every race in 0..races.size { reproduces(result, race, races[race].tree) }
  }

  tops = races.map(race => Frozen.of(Entry { mode: 0o700, body: :folder(race.tree) }))
  nothing_known = List.filled(races.size, Frozen.of(Facts.new()))
  first_look = look(tops, quorum, nothing_known)
  known = facts_of(first_look, races)
  var made = with_names_that_fit(tops, quorum, known, Findings { items: first_look.items }, chosen)
  made.leftovers = leftovers.find(made, race_blanks(made))
  for index, race in races {
    if not reproduces(made, index, race.tree) {
      if is_past_limits(made.races[index]) { fail TooMuch { race: race.name } }
      panic("the starter doesn't give a race back")
    }
  }

  made
}

fn look(tops: [Frozen<Entry>], quorum: Quorum, known: [Frozen<Facts>]) -> Starter {
  past = draft.make(tops, quorum, known)
  starter.make(past, marking.mark(past))
}

fn is_past_limits(given: Values) -> Bool {
  _ = values.decode(values.encode(given)) catch json.Error(e) {
    return e.cause is :too_large | :too_deep
  }

  false
}

const max_name_bytes = 255  // This is Linux's limit.

fn name_of(matched: Match) -> Str { matched.path.cut_last('/').1 else matched.path }

fn is_crowded(matched: Match) -> Bool {
  system.raw_name_bytes(name_of(matched)).size > max_name_bytes
}

// How long a name is shows only once its blanks are named. One that's too long becomes one blank.
// The renames come last, so that they can't change what's matched or what the other blanks are.
fn with_names_that_fit(
  tops: [Frozen<Entry>],
  quorum: Quorum,
  known: [Frozen<Facts>],
  take found: Findings,
  chosen: Renames,
) -> Starter {
  claim if succeeds {
    starter.is_matched(result.tree, [], result.matches) and starter.all_meet(result.matches, quorum)
  }

  loop {
    past = draft.make(tops, quorum, known, found)
    marked = marking.mark(past)
    made = starter.make(past, marked)
    crowded = made.matches.filter(matched => is_crowded(matched))
    if crowded.is_empty() {
      if chosen.is_empty() { return made }
      renamed = starter.make(past, renaming.rename(past, marked, chosen))
      check_still_fits(made, renamed, chosen)
      return renamed
    }

    for matched in crowded {
      first = matched.group.members[0]
      if not found.crowded.add((first.race, first.path)) { panic("a name of one blank is short") }
    }
  }
}

// The two starters are made from one draft, so their matches are in the same order.
fn check_still_fits(made: Starter, renamed: Starter, chosen: Renames) {
  for index, after in renamed.matches {
    before = made.matches[index]
    if is_crowded(after) {
      fail chosen_names.refusal(
        chosen,
        chosen_names.names_in(name_of(before)),
        :long_name(before.path),
      )
    }

    // A document that its markers make too large to read would be left empty.
    if after.is_stand_in and not before.is_stand_in {
      var names = List<Text>()
      trees.walk(made.tree, (path, entry) => {
        if path == before.path and entry.body.words() is some(text) {
          names = chosen_names.names_in(text)
        }
      })

      fail chosen_names.refusal(chosen, names, :large_document(before.path))
    }
  }
}

pub fn facts_of(made: Starter, races: [Race]) -> List<Frozen<Facts>> {
  columns = race_blanks(made)
  var known = facts.learn(columns.values() + name_columns(races), races.size)
  for index, race in races {
    in_name = tokens.split(race.name).first_where(token => naming.is_year(token.text))
    known[index].year = in_name?.text else columns.get("year")?.get(index)
  }

  known.map(own => Frozen.of(own))
}

// The values of each blank that belongs to a whole race.
pub fn race_blanks(made: Starter) -> Map<Text, Column> {
  var columns = Map<Text, Column>()
  for race, own in made.races {
    for name, value in own.blanks {
      if value is some(text) { columns.get_or_insert(name, Column())[race] = text }
    }
  }

  columns
}

// The folders' own names often give the town and the year.
fn name_columns(races: [Race]) -> List<Column> {
  known = List.filled(races.size, Frozen.of(Facts.new()))
  align.align(races.map(race => race.name[..]), known).filter_map(part => {
    :varies(texts) = part else return none
    Map.of_pairs(List.filled_by(texts.size, race => (race, texts[race])))
  })
}

pub fn matched_paths(made: Starter, race: Int) -> Set<Text> {
  var paths = Set<Text>()
  for matched in made.matches {
    for member in matched.group.members {
      if member.race == race { paths.add(member.path) }
    }
  }

  paths
}

// Fills the starter as a user would, from the text of its markers and of the race's values.
fn reproduces(made: Starter, race: Size, original: Tree) -> Bool {
  filled = fill.fill(
    made.tree,
    values.decode(values.encode(made.races[race])),
    own_origin: race,
  ) catch _ {
    return false
  }

  var paths = Set<Text>()
  trees.walk(filled, (path, _) => paths.add(path))
  paths == matched_paths(made, race) and is_part_of(filled, original, race, "")
}

fn is_part_of(filled: Tree, original: Tree, race: Size, folder: Str) -> Bool {
  filled.all((name, entry) => {
    path = trees.join(folder, name)
    match (entry.body, (original.get(name) else return false).body) {
      (:folder(part), :folder(whole)) => is_part_of(part, whole, race, path)
      (:text(made), :text(had)) | (:link(made), :link(had)) => made == had
      (:document(made), :document(had)) => made.bytes == had.bytes
      (:binary(made), :text(_) | :binary(_) | :document(_))
        if made.origin == race and made.path == path => true
      (:binary(made), :binary(had)) => made.fingerprint() == had.fingerprint()
      else => false
    }
  })
}
