// Gives each place in a draft its marker, by binding it to a blank and naming the blanks.
import unicode
import ./blanks { Blanks, Column }
import ./draft { Draft }
import ./markers { Marker }
import ./naming { Guess, Namespace }
import ./rows { Reading, Rows }
import ./values { Values }

// `blank` is a position in a Marking's `columns`. Its rows are `levels` further out than the
// place's.
pub data Mark { marker: Marker, blank: Size, levels: Size }

// There's a mark for each place, a column for each blank and a name for each repeat.
pub data Marking { marks: List<Mark>, columns: List<Column>, repeat_names: List<Text> }

// Returns what each row has for its blanks, in the order that those first appear in the starter.
pub fn Marking.values(self, rows: Rows) -> List<Values> {
  var found = List.filled(rows.count(), Values {}), seen = Set<Size>()
  for own in @marks {
    if not seen.add(own.blank) { continue }
    for row, value in @columns[own.blank] { found[row].blanks[own.marker.blank] = value }
  }

  found
}

// Between any two races or items that hold both places, either both change or neither does.
spec fn vary_together(all: Rows, a: Column, a_levels: Int, b: Column, b_levels: Int) -> Bool {
  every a_here, a_text in a {
    every a_there, a_other in a {
      every b_here, b_text in b {
        every b_there, b_other in b {
          if all.outer(a_here, a_levels) == all.outer(b_here, b_levels)
              and all.outer(a_there, a_levels) == all.outer(b_there, b_levels) {
            (a_text == a_other) == (b_text == b_other)
          }
        }
      }
    }
  }
}

// A place's blank has a value wherever the place does, and the marker spells it as the place did.
pub spec fn spells_places(past: Draft, marked: Marking) -> Bool {
  marked.marks.size == past.places.size and every id, own in marked.marks {
    own.blank < marked.columns.size and every row, text in past.places[id].column {
      past.rows.outer(row, own.levels) is some(outer)
        and marked.columns[own.blank].get(outer) is some(value)
        and own.marker.style.spell(value) == text
    }
  }
}

// Two places are marked with one name only if they vary together.
pub spec fn shares_rightly(past: Draft, marked: Marking) -> Bool {
  marked.marks.size == past.places.size and every first, a in marked.marks {
    every second, b in marked.marks {
      if a.marker.has_name_of(b.marker) {
        vary_together(
          past.rows,
          past.places[first].column,
          a.levels,
          past.places[second].column,
          b.levels,
        )
      }
    }
  }
}

// Other markers will do, if blanks that newly share a name have no race or item in common.
pub proof fn may_share_names_when_apart(past: Draft, before: Marking, after: Marking) {
  require spells_places(past, before), shares_rightly(past, before)
  require after.marks.size == before.marks.size
  require every id, own in after.marks { own.levels == before.marks[id].levels }
  require every first, a in before.marks {
    every second, b in before.marks {
      if after.marks[first].marker.has_name_of(after.marks[second].marker) {
        a.marker.has_name_of(b.marker)
          or every row, _ in before.columns[a.blank] { not before.columns[b.blank].has(row) }
      }
    }
  }

  claim shares_rightly(past, after)
}

pub fn mark(past: Draft) -> Marking {
  claim spells_places(past, result)
  claim shares_rightly(past, result)

  (shared, bound) = bind_places(past)

  // A repeat's name is a key among blanks in the values, so no blank may have it.
  var reserved = Namespace.new()
  repeat_names = past.rows.repeats.map(repeat => reserved.claim_name(repeat.name))
  named = name_blanks(past, shared, bound, repeat_names, reserved)
  marks = List.filled_by(past.places.size, place => {
    binding = shared.bindings[bound_at(bound, place).binding]
    marker = named.get(binding.blank) else panic("every blank is named")
    Mark {
      marker: Marker { ..marker, style: binding.style },
      blank: binding.blank,
      levels: bound_at(bound, place).levels,
    }
  })

  Marking { marks, columns: shared.columns, repeat_names }
}

// Which of the bindings is a place's, and which of its readings was bound.
data Bound { binding: Size, levels: Size }

spec fn are_readings(past: Draft, shared: Blanks, bound: Map<Int, Bound>) -> Bool {
  every id, own in bound {
    0 <= id < past.places.size
      and own.binding < shared.bindings.size
      and past.rows.is_reading(
        Reading { levels: own.levels, column: shared.bindings[own.binding].place },
        past.places[id].column,
      )
  }
}

// Returns the blanks, and each place's binding.
fn bind_places(past: Draft) -> (Blanks, Map<Int, Bound>) {
  claim are_readings(past, result.0, result.1)

  places = past.places.map(place => past.rows.readings(place.column))
  var shared = Blanks.new(), bound = Map<Int, Bound>()
  for id in List.filled_by(places.size, id => id).sorted_by(id => binding_order(places[id])) {
    invariant are_readings(past, shared, bound)

    readings = places[id]
    chosen = readings.find_where(reading => shared.find(reading.column) is not none) else 0
    shared.bind(readings[chosen].column)
    bound[id] = Bound { binding: shared.bindings.size - 1, levels: readings[chosen].levels }
  }

  (shared, bound)
}

// A place with two readings waits, to see which has a blank. And a blank keeps the spelling of its
// first place, so "New York" has to come before new-york, which can be made from it.
fn binding_order(readings: [Reading]) -> (Int, Bool, Bool, Int, Int) {
  texts = readings[0].column.values()
  has_both_cases = texts.any(text => text != unicode.lower(text) and text != unicode.upper(text))
  has_spaces = texts.any(text => text.has(' '))
  (readings.size, not has_both_cases, not has_spaces, -texts.size, -texts.sum(text => text.size))
}

data Usage { guess: Guess, uses: Int, place: Column }

spec fn have_own_names(named: Map<Int, Marker>) -> Bool {
  every blank, marker in named {
    every other, other_marker in named {
      if marker.has_name_of(other_marker) { blank == other }
    }
  }
}

// Returns a marker for each blank. When two want one name, the more used gets it with no number.
fn name_blanks(
  past: Draft,
  shared: Blanks,
  bound: Map<Int, Bound>,
  repeat_names: [Text],
  reserved: Namespace,
) -> Map<Int, Marker> {
  claim have_own_names(result)

  var usages = Map<Int, Usage>()
  for id, place in past.places {
    binding = shared.bindings[bound_at(bound, id).binding]
    edit usage = usages.get_or_insert(binding.blank, Usage {
      guess: place.guess,
      uses: 0,
      place: binding.place,
    })

    usage.uses += place.uses
    if place.guess.is_surer_than(usage.guess) { usage.guess = place.guess }
  }

  var namespaces = Map<Text?, Namespace>(), named = Map<Int, Marker>()
  for entry in usages.entry_list().sorted_by(entry => -entry.value.uses) {
    invariant have_own_names(named)
    invariant every _, marker in named {
      namespaces.get(marker.repeat) is some(used) and used.taken.has(marker.blank)
    }

    Usage { guess, place, .. } = entry.value
    repeat = past.rows.repeat_of(place.keys()[0]).map(id => repeat_names[id])

    // station.number says more than station.station would.
    wanted = if repeat == guess.name { naming.generic(place.values()) } else { guess.name }
    edit names = namespaces.get_or_insert_by(repeat, () => reserved)
    named[entry.key] = Marker { repeat, blank: names.claim_name(wanted) }
  }

  named
}

fn bound_at(bound: Map<Int, Bound>, place: Int) -> Bound {
  bound.get(place) else panic("every place is bound")
}
