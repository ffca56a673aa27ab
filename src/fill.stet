// Fills a starter's blanks with one race's values.
import ./edges
import ./markers { Marker, Piece }
import ./trees { Body, Entry, Name, Source, Tree }
import ./values { Values }
import ./word/documents { Document }
import ./word/filling

// `path` is an entry's path in the starter.
pub data Unfillable { path: Text, reason: Reason }

pub type Reason =
  | bad_marker(near: Text)
  | no_value(blank: Text)
  | no_items(repeat: Text)
  | outside_repeat(blank: Text)
  | bad_name(Text)
  | name_taken(Text)
  | not_in_starter
  | not_a_file
  | misfit(filling.Misfit)

pub fn Unfillable.message(self) -> Text {
  explanation = match @reason {
    :bad_marker(near) => "can't read the blank at {near}"
    :no_value(blank) => "{blank} isn't filled in"
    :no_items(repeat) => "the values have no list named {repeat}"
    :outside_repeat(blank) => "{blank} is used outside its repeated branch"
    :bad_name(name) => "\"{name}\" can't be a file's name"
    :name_taken(name) => "two entries would both be named \"{name}\""
    :not_in_starter => "the values list this path, but the starter doesn't have it"
    :not_a_file => "it's listed under \"own files\", but it isn't a file"
    :misfit(:value(blank)) => "the value of {blank} is one that a document can't hold there"
    :misfit(:garbled) => "the document can't be filled with exactly these values"
  }

  "{@path}: {explanation}"
}

// The values in force: the race's, and then those of an item of each repeat that has been entered.
data Layer { repeat: Text?, values: read Values }

// An entry's path in the starter, and the path of the folder that it's going into.
data Position { written: Text, filled_folder: Text }

// A race's own files are left as references to the same path in the folder `own_origin`.
pub fn fill(starter: Tree, values: Values, own_origin: Size) -> Tree {
  var kinds = Map<Text, Bool>()
  trees.walk(
    starter,
    (path, entry) => kinds[path] = entry.body is :text(_) | :binary(_) | :document(_),
  )
  check_paths(values, is_file: kinds)
  fill_folder(starter, "", "", [Layer { repeat: none, values }], own_origin)
}

// A mistyped path would otherwise be ignored.
fn check_paths(values: Values, is_file: Map<Text, Bool>) {
  listed = values.left_out.union(values.put_in).union(values.own_files)
  for path in listed.keys() + values.starts.keys() + values.ends.keys() {
    may_be_own = is_file.get(path) else fail Unfillable { path, reason: :not_in_starter }
    if values.own_files.has(path) and not may_be_own {
      fail Unfillable { path, reason: :not_a_file }
    }
  }

  for _, items in values.repeats {
    for item in items { check_paths(item, is_file) }
  }
}

fn fill_folder(folder: Tree, written: Str, filled: Str, layers: [Layer], own_origin: Size) -> Tree {
  var output = Tree()
  for name, entry in folder {
    position = Position { written: trees.join(written, name), filled_folder: filled }
    fill_entry(edit output, parse(name, position.written), entry, position, layers, own_origin)
  }

  output
}

// Nothing was put on top of an earlier entry: each has its mode and contents, to any depth.
spec fn keeps_all(folder: Tree, earlier: Tree) -> Bool {
  every name, entry in earlier { folder.get(name) is some(kept) and identical(kept, entry) }
}

// An entry whose name has a blank of a repeat is made once for each of that repeat's items.
fn fill_entry(
  edit output: Tree,
  name_pieces: [Piece],
  entry: Entry,
  position: Position,
  layers: [Layer],
  own_origin: Size,
) fails Unfillable {
  claim keeps_all(output, old output)

  path = position.written
  if is_left_out(path, layers) { return }

  if repeat_to_enter(name_pieces, layers) is some(repeat) {
    items = layers[layers.size - 1].values.repeats.get(repeat)
      else fail Unfillable { path, reason: :no_items(repeat) }
    for item in items {
      inner = layers + [Layer { repeat, values: item }]
      fill_entry(edit output, name_pieces, entry, position, inner, own_origin)
    }

    return
  }

  name = spell(name_pieces, layers, path)
  filled = trees.join(position.filled_folder, name)
  body: Body = if layers.any(layer => layer.values.own_files.has(path)) {
    :binary(Source { origin: own_origin, path: filled, is_own: true })
  } else {
    match entry.body {
      :folder(children) => :folder(fill_folder(children, path, filled, layers, own_origin))
      :text(text) => :text(fill_text(text, layers, path))
      :link(target) => :link(spell(parse(target, path), layers, path))
      :binary(source) => :binary(copy source)
      :document(document) => :document(fill_document(document, layers, path))
    }
  }

  add(edit output, name, Entry { mode: entry.mode, body }, path)
}

fn fill_text(written: Str, layers: [Layer], path: Str) -> Text {
  own = layers[layers.size - 1].values
  filled = spell(parse(written, path), layers, path)
  edges.finished(filled, written, own.starts.get(path), own.ends.get(path))
}

fn fill_document(document: Frozen<Document>, layers: [Layer], path: Str) -> Frozen<Document> {
  if not document.has_markers() { return document }

  Frozen.of(
    filling.fill(document, marker => marker.style.spell(value_of(marker, layers, path)))
  ) catch e {
    match e {
      Unfillable(unfillable) => fail unfillable
      markers.BadMarker(bad) => fail Unfillable { path, reason: :bad_marker(bad.near) }
      filling.Misfit(misfit) => fail Unfillable { path, reason: :misfit(misfit) }
    }
  }
}

// The innermost values that list the path decide.
fn is_left_out(path: Str, layers: [Layer]) -> Bool {
  for layer in reverse layers {
    if layer.values.left_out.has(path) { return true }
    if layer.values.put_in.has(path) { return false }
  }

  false
}

fn add(edit folder: Tree, text: Str, take entry: Entry, path: Str) {
  // An entry is added under the name asked for, unless that could leave the folder or is taken.
  claim succeeds == (trees.is_plain_name(text) and not (old folder).has(text))
  claim if succeeds {
    folder.size == (old folder).size + 1
      and folder.get(text) is some(added)
      and identical(added.value, old entry)
  }

  claim keeps_all(folder, old folder)

  name = Name.of(text) else fail Unfillable { path, reason: :bad_name(text) }
  if folder.has(name) { fail Unfillable { path, reason: :name_taken(name) } }
  folder[name] = Frozen.of(entry)
}

fn repeat_to_enter(pieces: [Piece], layers: [Layer]) -> Text? {
  for piece in pieces {
    if piece is :marker(marker) and not layers.any(layer => layer.repeat == marker.repeat) {
      return marker.repeat
    }
  }

  none
}

fn parse(written: Str, path: Str) -> List<Piece> {
  markers.parse(written) catch e { fail Unfillable { path, reason: :bad_marker(e.near) } }
}

fn spell(pieces: [Piece], layers: [Layer], path: Str) -> Text {
  var output = ""
  for piece in pieces {
    match piece {
      :text(text) => output.add(text)
      :marker(marker) => output.add(marker.style.spell(value_of(marker, layers, path)))
    }
  }

  output
}

fn value_of(marker: Marker, layers: [Layer], path: Str) -> Text {
  layer = layers.first_where(layer => layer.repeat == marker.repeat)
    else fail Unfillable { path, reason: :outside_repeat(marker.full_name()) }
  some(some(value)) = layer.values.blanks.get(marker.blank)
    else fail Unfillable { path, reason: :no_value(marker.full_name()) }
  value
}
