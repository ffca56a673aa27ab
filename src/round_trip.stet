// The check, made on every run, that a starter gives each past race back.
import json
import ./fill
import ./past_races { Race }
import ./starter { Starter }
import ./trees { Tree }
import ./values { Values }

// The race's values are more than a JSON file can hold.
pub data TooMuch { race: Text }

pub fn check(made: Starter, races: [Race]) {
  claim if succeeds {
    every race in 0..races.size { reproduces(made, race, races[race].tree) }
  }

  for index, race in races {
    if not reproduces(made, index, race.tree) {
      if is_past_limits(made.races[index]) { fail TooMuch { race: race.name } }
      panic("the starter doesn't give a race back")
    }
  }
}

fn is_past_limits(given: Values) -> Bool {
  _ = values.decode(values.encode(given)) catch json.Error(e) {
    return e.cause is :too_large | :too_deep
  }

  false
}

// Fills the starter as a user would, from the text of its markers and of the race's values.
pub fn reproduces(made: Starter, race: Size, original: Tree) -> Bool {
  filled = fill.fill(
    made.tree,
    values.decode(values.encode(made.races[race])),
    own_origin: race,
  ) catch _ {
    return false
  }

  var paths = Set<Text>()
  trees.walk(filled, (path, _) => paths.add(path))
  paths == made.matched_paths(race) and is_part_of(filled, original, race, "")
}

fn is_part_of(filled: Tree, original: Tree, race: Size, folder: Str) -> Bool {
  filled.all((name, entry) => {
    path = trees.join(folder, name)
    match (entry.body, (original.get(name) else return false).body) {
      (:folder(part), :folder(whole)) => is_part_of(part, whole, race, path)
      (:text(made), :text(had)) | (:link(made), :link(had)) => made == had
      (:document(made), :document(had)) => made.bytes == had.bytes
      (:binary(made), :text(_) | :binary(_) | :document(_))
        if made.origin == race and made.path == path => true
      (:binary(made), :binary(had)) => made.fingerprint() == had.fingerprint()
      else => false
    }
  })
}
