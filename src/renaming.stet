// Gives a marking the user's names. The markers aren't written yet, so no race's words can be taken
// for one.
import ./blanks { Column }
import ./chosen_names { Refused, Renames }
import ./draft { Draft }
import ./markers { Marker }
import ./marking { Mark, Marking }
import ./rows { Rows }
import ./starter { Starter }
import ./trees

spec fn is_renamed(before: Marker, after: Marker, chosen: Renames) -> Bool {
  after.style == before.style
    and after.blank == (chosen.get(before.full_name()) else before.blank)
    and if before.repeat is some(list) {
      after.repeat == (chosen.get(list) else list)
    } else {
      after.repeat is none
    }
}

pub fn rename(past: Draft, marked: Marking, chosen: Renames) -> Marking {
  proved require marking.spells_places(past, marked), marking.shares_rightly(past, marked)

  // Each place has the names that were chosen for its old ones, or else those, in the same
  // spelling.
  claim if succeeds {
    result.marks.size == marked.marks.size
      and every id, own in marked.marks { is_renamed(own.marker, result.marks[id].marker, chosen) }
  }

  // No choice of names can have one value fill two places that don't vary together.
  claim if succeeds {
    marking.spells_places(past, result) and marking.shares_rightly(past, result)
  }

  check_known(marked, chosen)
  renamed = Marking {
    marks: marked.marks.map(own => Mark {
      ..own,
      marker: chosen_names.of_marker(chosen, own.marker),
    }),
    columns: marked.columns,
    repeat_names: marked.repeat_names.map(name => chosen_names.of_list(chosen, name)),
  }

  changes = List.filled_by(marked.marks.size, id => Change {
    before: marked.marks[id],
    name: renamed.marks[id].marker.blank,
  })

  keys = keys_of_blanks(past.rows, marked.columns, changes, chosen)
  check_lists(past.rows, marked.repeat_names, chosen, keys)
  proof marking.may_share_names_when_apart(past, marked, renamed)
  renamed
}

fn check_known(marked: Marking, chosen: Renames) {
  known = Set.of(marked.repeat_names + marked.marks.map(own => own.marker.full_name()))
  var culprits = copy chosen
  culprits.retain((before, _) => not known.has(before))
  if not culprits.is_empty() { fail Refused { culprits, reason: :unknown } }
}

// The old name of each blank or list, by the repeat whose items have it, if any, and its new name.
type Keys = Map<(Size?, Text), Marker>

// A place's mark, and its blank's new name.
data Change { before: Mark, name: Text }

// Whether the blank has its new name to itself, in each race or item that has a value for it.
spec fn has_keys(keys: Keys, rows: Rows, column: Column, change: Change) -> Bool {
  every row, _ in column {
    keys.get((rows.holder(row), change.name)) is some(owner)
      and owner.has_name_of(change.before.marker)
  }
}

fn keys_of_blanks(rows: Rows, columns: [Column], changes: [Change], chosen: Renames) -> Keys {
  claim if succeeds {
    every change in changes { has_keys(result, rows, columns[change.before.blank], change) }
  }

  // Thousands of places may have one blank.
  different = Set.of(changes).keys()
  var keys = Keys()
  for at, change in different {
    invariant every done in different[..at] {
      has_keys(keys, rows, columns[done.before.blank], done)
    }

    add_blank(edit keys, rows, columns[change.before.blank], change, chosen)
  }

  keys
}

fn add_blank(edit keys: Keys, rows: Rows, column: Column, change: Change, chosen: Renames) {
  claim if succeeds { has_keys(keys, rows, column, change) }
  claim every key, owner in old keys { keys.get(key) == owner }

  for row, _ in column {
    add(edit keys, (rows.repeat_of(row), change.name), change.before.marker, chosen)
  }
}

fn check_lists(rows: Rows, names: [Text], chosen: Renames, take keys: Keys) {
  for repeat, before in names {
    name = chosen_names.of_list(chosen, before)
    add(edit keys, (rows.around(repeat), name), Marker { blank: before }, chosen)

    // A marker names only one list, so it couldn't tell this one from another that it's inside.
    var inner = repeat
    while rows.around(inner) is some(outer) {
      if chosen_names.of_list(chosen, names[outer]) == name {
        fail clash(chosen, names[outer], before)
      }

      inner = outer
    }
  }
}

fn add(edit keys: Keys, key: (Size?, Text), owner: Marker, chosen: Renames) {
  earlier = keys.get(key) else {
    keys[key] = owner
    return
  }

  if earlier.repeat != owner.repeat or earlier.blank != owner.blank {
    fail clash(chosen, earlier.full_name(), owner.full_name())
  }
}

fn clash(chosen: Renames, first: Text, second: Text) -> Refused {
  chosen_names.refusal(chosen, [first, second], :name_taken(first, second))
}

// Refuses the renames that make a name or a document too large. The two starters are made from one
// draft, so their matches are in the same order.
pub fn check_still_fits(made: Starter, renamed: Starter, chosen: Renames) {
  for index, after in renamed.matches {
    before = made.matches[index]
    if after.is_crowded() {
      fail chosen_names.refusal(
        chosen,
        chosen_names.names_in(before.name()),
        :long_name(before.path),
      )
    }

    // A document that its markers make too large to read would be left empty.
    if after.is_stand_in and not before.is_stand_in {
      var names = List<Text>()
      trees.walk(made.tree, (path, entry) => {
        if path == before.path and entry.body.words() is some(text) {
          names = chosen_names.names_in(text)
        }
      })

      fail chosen_names.refusal(chosen, names, :large_document(before.path))
    }
  }
}
