// Gives a marking the user's names. The markers aren't written yet, so no race's words can be taken
// for one.
import ./marking { Mark, Marking }
import ./renames { Renames }

pub fn rename(marked: Marking, chosen: Renames) -> Marking {
  known = Set.of(marked.repeat_names + marked.marks.map(own => own.marker.full_name()))
  unknown = chosen.keys().filter(name => not known.has(name))
  if not unknown.is_empty() { fail renames.refusal(chosen, unknown, :unknown) }

  Marking {
    marks: marked.marks.map(own => Mark { ..own, marker: renames.of_marker(chosen, own.marker) }),
    columns: marked.columns,
    repeat_names: marked.repeat_names.map(name => renames.of_list(chosen, name)),
  }
}
