// The races that a starter is made from, and the facts that are learned about each.
import ./align
import ./blanks { Column }
import ./facts { Facts }
import ./naming
import ./tokens
import ./trees { Tree }
import ./values { Values }

// `skipped` has the paths that weren't read, and why. `unopened` has the same for the documents
// that were read as other files are.
pub data Race {
  name: Text,
  tree: Tree,
  skipped: List<(Text, Text)> = [],
  unopened: List<(Text, Text)> = [],
}

// `given` has each race's values.
pub fn facts_of(races: [Race], given: [Values]) -> List<Frozen<Facts>> {
  columns = values.race_blanks(given)
  var known = facts.learn(columns.values() + name_columns(races), races.size)
  for index, race in races {
    in_name = tokens.split(race.name).first_where(token => naming.is_year(token.text))
    known[index].year = in_name?.text else columns.get("year")?.get(index)
  }

  known.map(own => Frozen.of(own))
}

// The folders' own names often give the town and the year.
fn name_columns(races: [Race]) -> List<Column> {
  known = List.filled(races.size, Frozen.of(Facts.new()))
  align.align(races.map(race => race.name[..]), known).filter_map(part => {
    :varies(texts) = part else return none
    Map.of_pairs(List.filled_by(texts.size, race => (race, texts[race])))
  })
}
