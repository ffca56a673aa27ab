// Gives a marking the user's names. The markers aren't written yet, so no race's words can be taken
// for one.
import ./draft { Draft }
import ./markers { Marker }
import ./marking { Mark, Marking }
import ./renames { Refused, Renames }
import ./rows { Rows }

pub fn rename(past: Draft, marked: Marking, chosen: Renames) -> Marking {
  check_known(marked, chosen)
  check_lists(past.rows, marked.repeat_names, chosen, keys_of_blanks(past.rows, marked, chosen))
  Marking {
    marks: marked.marks.map(own => Mark { ..own, marker: renames.of_marker(chosen, own.marker) }),
    columns: marked.columns,
    repeat_names: marked.repeat_names.map(name => renames.of_list(chosen, name)),
  }
}

fn check_known(marked: Marking, chosen: Renames) {
  known = Set.of(marked.repeat_names + marked.marks.map(own => own.marker.full_name()))
  var culprits = copy chosen
  culprits.retain((before, _) => not known.has(before))
  if not culprits.is_empty() { fail Refused { culprits, reason: :unknown } }
}

// A new name in the values of a repeat's items, or with no repeat, in those of a race.
data Key { repeat: Size?, name: Text }

// The old name of the blank or the list that has each key.
type Keys = Map<Key, Marker>

fn keys_of_blanks(rows: Rows, marked: Marking, chosen: Renames) -> Keys {
  var keys = Keys()
  for own in Set.of(marked.marks) {
    name = renames.of_marker(chosen, own.marker).blank
    for row, _ in marked.columns[own.blank] {
      add(edit keys, Key { repeat: rows.repeat_of(row), name }, own.marker, chosen)
    }
  }

  keys
}

fn check_lists(rows: Rows, names: [Text], chosen: Renames, take keys: Keys) {
  for repeat, before in names {
    name = renames.of_list(chosen, before)
    add(edit keys, Key { repeat: rows.around(repeat), name }, Marker { blank: before }, chosen)

    // A marker names only one list, so it couldn't tell this one from another that it's inside.
    var inner = repeat
    while rows.around(inner) is some(outer) {
      if renames.of_list(chosen, names[outer]) == name { fail clash(chosen, names[outer], before) }
      inner = outer
    }
  }
}

fn add(edit keys: Keys, key: Key, owner: Marker, chosen: Renames) {
  earlier = keys.get(key) else {
    keys[key] = owner
    return
  }

  if earlier.repeat != owner.repeat or earlier.blank != owner.blank {
    fail clash(chosen, earlier.full_name(), owner.full_name())
  }
}

fn clash(chosen: Renames, first: Text, second: Text) -> Refused {
  renames.refusal(chosen, [first, second], :name_taken(first, second))
}
