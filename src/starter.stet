// Turns a draft into a starter: a tree with named blanks, and each race's values for them.
import unicode
import ./blanks { Binding, Blanks }
import ./draft { Draft, Node, Place, Template }
import ./markers { Marker, Piece }
import ./naming { Guess, Namespace }
import ./quorum { Group, Member }
import ./trees { Body, Entry, Mode, Name, Tree }
import ./values { Values }

// An entry of the starter, and the races' entries that it stands for.
pub data Match { path: Text, group: Group, is_stand_in: Bool }

// `races` has each past race's values.
pub data Starter { tree: Tree, races: List<Values>, matches: List<Match> }

pub fn make(past: Draft, race_count: Size) -> Starter {
  (shared, bindings) = bind_places(past.places)
  var builder = Builder {
    shared,
    bindings,
    markers: name_blanks(past.places, bindings),
    rows: List.filled(race_count, Values {}),
  }

  tree = builder.folder(past.nodes, "", List.filled_by(race_count, race => race))
  Starter { tree, races: builder.rows, matches: builder.matches }
}

// Returns the blanks, and each place's binding. A blank keeps the spelling of its first place, so
// "New York" has to come before new-york, which can be made from it.
fn bind_places(places: [Place]) -> (Blanks, Map<Int, Binding>) {
  order = List.filled_by(places.size, id => id).sorted_by(id => {
    texts = places[id].values.values()
    has_both_cases = texts.any(text => text != unicode.lower(text) and text != unicode.upper(text))
    (
      not has_both_cases,
      not texts.any(text => text.has(' ')),
      -texts.size,
      -texts.sum(text => text.size),
    )
  })

  var shared = Blanks.new(), bindings = Map<Int, Binding>()
  for id in order {
    shared.bind(places[id].values)
    bindings[id] = shared.bindings[shared.bindings.size - 1]
  }

  (shared, bindings)
}

data Usage { guess: Guess, uses: Int }

// Returns a marker for each blank. When two want one name, the more used gets it with no number.
fn name_blanks(places: [Place], bindings: Map<Int, Binding>) -> Map<Int, Marker> {
  var usages = Map<Int, Usage>()
  for id, place in places {
    edit usage =
      usages.get_or_insert(binding_of(bindings, id).blank, Usage { guess: place.guess, uses: 0 })
    usage.uses += place.uses
    if place.guess.is_surer_than(usage.guess) { usage.guess = place.guess }
  }

  var names = Namespace.new()
  by_use = usages.entry_list().sorted_by(entry => -entry.value.uses)
  Map.of(by_use, entry => (entry.key, Marker { blank: names.claim_name(entry.value.guess.name) }))
}

fn binding_of(bindings: Map<Int, Binding>, place: Int) -> read Binding {
  bindings.get(place) else panic("every place is bound")
}

data Builder {
  shared: Blanks,
  bindings: Map<Int, Binding>,
  markers: Map<Int, Marker>,
  rows: List<Values>,
  matches: List<Match> = [],
  used_blanks: Set<Int> = Set(),
}

// `rows` are those that have this folder.
fn Builder.folder(edit self, nodes: [Node], folder: Str, rows: [Int]) -> Tree {
  var tree = Tree()
  for node in nodes {
    name = Name.of(@write(node.name)) else panic("a pattern of plain names is a plain name")

    // With a low quorum, some races' file and the others' folder may both want this name.
    if tree.has(name) { continue }

    path = trees.join(folder, name)
    @matches.push(Match { path, group: node.group, is_stand_in: node.shape is :stand_in })
    present = Set.of(node.group.members.map(member => member.row))
    for row in rows {
      if not present.has(row) { @rows[row].left_out.add(path) }
    }

    for row in node.own_rows { @rows[row].own_files.add(path) }

    body: Body = match node.shape {
      :folder(children) => :folder(@folder(children, path, present.keys()))
      :text(template) => :text(@write(template))
      :link(template) => :link(@write(template))
      :binary(source) => :binary(source)
      :stand_in => :text("")
    }

    tree[name] = Frozen.of(Entry { mode: common_mode(node.group.members), body })
  }

  tree
}

// Writes the template with markers, and gives the rows their values for its blanks.
fn Builder.write(edit self, template: Template) -> Text {
  markers.write(template.map(slot => match slot {
    :text(text) => Piece.text(text)
    :place(id) => Piece.marker(@use_place(id))
  }))
}

fn Builder.use_place(edit self, place: Int) -> Marker {
  (blank, style) = (binding_of(@bindings, place).blank, binding_of(@bindings, place).style)
  marker = @markers.get(blank) else panic("every blank is named")
  if not @used_blanks.has(blank) {
    @used_blanks.add(blank)
    for row, value in @shared.columns[blank] { @rows[row].blanks[marker.blank] = value }
  }

  Marker { ..marker, style }
}

// An entry is private if it was in any race, and executable if it was in most.
fn common_mode(members: [Member]) -> Mode {
  var mode: Mode = 0o666
  for member in members { mode &= member.entry.mode }
  executable = members.count(member => member.entry.mode & 0o100 != 0)
  mode | 0o600 | if 2 * executable > members.size { 0o100 | ((mode & 0o044) >> 2) } else { 0 }
}
