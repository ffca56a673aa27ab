// Turns a draft into a starter: a tree with named blanks, and each race's values for them.
import system
import ./draft { Draft, Node, Place, Template }
import ./markers { Marker, Piece }
import ./marking { Marking }
import ./own_files
import ./quorum { Group, Member, Quorum }
import ./redraft { Dropped }
import ./rows { Rows }
import ./trees { Body, Entry, Mode, Name, Tree }
import ./values { Values }
import ./word/documents

// An entry of the starter, and the races' entries that it stands for.
pub data Match {
  path: Text,
  group: Group,
  is_stand_in: Bool,
  is_alternative: Bool,   // an earlier entry has the same name, so a race can have only one of them
  is_rare: Bool,          // it's in a repeated branch, and no more than half of the items have it
  set_aside: List<Size>,  // the races whose version it isn't made from
  dropped: Dropped,
}

const max_name_bytes = 255  // This is Linux's limit.

pub fn Match.name(self) -> Str { @path.cut_last('/').1 else @path }

// Whether its name, with the markers in it, is too long to be saved.
pub fn Match.is_crowded(self) -> Bool { system.raw_name_bytes(@name()).size > max_name_bytes }

pub data Starter {
  tree: Tree,
  races: List<Values>,  // each past race's values
  matches: List<Match>,
}

// The paths in this race that have an entry in the starter.
pub fn Starter.matched_paths(self, race: Int) -> Set<Text> {
  var paths = Set<Text>()
  for matched in @matches {
    for member in matched.group.members {
      if member.race == race { paths.add(member.path) }
    }
  }

  paths
}

// Whether each entry of the tree, at any depth, has a match with its path.
pub spec fn is_matched(tree: Tree, folder: [u8], matches: [Match]) -> Bool {
  every name, entry in tree {
    (any matched in matches { matched.path.bytes == trees.joined(folder, name) })
      and if entry.body is :folder(children) {
        is_matched(children, trees.joined(folder, name), matches)
      }
  }
}

proof fn stays_matched(tree: Tree, folder: [u8], matches: [Match], more: [Match]) {
  require is_matched(tree, folder, matches), identical(more.first_items(matches.size), matches)
  claim is_matched(tree, folder, more)

  prove every name, entry in tree {
    if entry.body is :folder(children) { is_matched(children, trees.joined(folder, name), more) }
  } by {
    if entry.body is :folder(children) {
      stays_matched(children, trees.joined(folder, name), matches, more)
    }
  }
}

pub spec fn all_meet(matches: [Match], quorum: Quorum) -> Bool {
  every matched in matches { matched.group.quorum == quorum }
}

pub fn make(past: Draft, marked: Marking) -> Starter {
  proved require marking.spells_places(past, marked), marking.shares_rightly(past, marked)
  claim is_matched(result.tree, [], result.matches)
  claim every quorum: Quorum {
    if every node in past.nodes { draft.meets(node, quorum) } { all_meet(result.matches, quorum) }
  }

  var builder = Builder { places: past.places, marked, rows: marked.values(past.rows) }

  race_rows = List.filled_by(past.rows.races, race => race)
  tree = builder.folder(past.nodes, "", race_rows)
  races = race_rows.map(race => builder.values_with_items(race, past.rows))
  Starter { tree, races, matches: builder.matches }
}

data Builder {
  places: [Place],
  marked: read Marking,
  rows: List<Values>,  // Their repeats have no items yet.
  matches: List<Match> = [],
}

// `rows` are those that have this folder.
fn Builder.folder(edit self, nodes: [Node], folder: Str, rows: [Int]) -> Tree {
  claim is_matched(result, folder, @matches)
  claim identical(@matches.first_items((old @matches).size), old @matches)
  claim every quorum: Quorum {
    if all_meet(old @matches, quorum) and every node in nodes { draft.meets(node, quorum) } {
      all_meet(@matches, quorum)
    }
  }

  var tree = Tree(), wanted_names = Map<Text, Int>()
  for node in nodes {
    invariant is_matched(tree, folder, @matches)

    spec earlier = @matches

    // Some races' file and the others' folder may both want this name. No race has both.
    wanted = @write(node.name)
    rank = wanted_names.get_or_insert(wanted, 0) + 1
    wanted_names[wanted] = rank
    name = Name.of(if rank == 1 { wanted } else { with_remark(wanted, rank) })
      else panic("a pattern of plain names is a plain name")

    path = trees.join(folder, name)
    file = @file(node)
    @matches.push(Match {
      path,
      group: node.group,
      is_stand_in: file is none and node.shape is not :folder(_),
      // In an item, all but one of them are rare.
      is_alternative: rank > 1 and not is_in_item(node),
      is_rare: is_rare(node, rows),
      set_aside: own_files.races_set_aside(node),
      dropped: if node.shape is :document(plan, _) { plan.dropped } else { Dropped() },
    })

    @note_rows(node, path, rows)
    @note_files(node, file, path)

    body: Body = if node.shape is :folder(children) {
      :folder(@folder(children, path, node.rows))
    } else {
      file else :text("")
    }

    prove @matches[earlier.size].path == path
    proof stays_matched(tree, folder, earlier, @matches)
    tree[name] = Frozen.of(Entry { mode: common_mode(node.group.members), body })
  }

  tree
}

// A document's name has to end as it did.
fn with_remark(name: Str, rank: Size) -> Text {
  end = name.size - if documents.is_document_name(name) { documents.extension.size } else { 0 }
  "{name[..end]}{markers.remark(rank)}{name[end..]}"
}

// Returns none for a folder, or where there's nothing to make the file from.
fn Builder.file(self, node: Node) -> Body? {
  match node.shape {
    :text(template, usual) => :text(usual.applied(@write(template)))
    :link(template) => :link(@write(template))
    :binary(source) => :binary(source)
    :copied(document) => :document(document)
    :document(plan, templates) =>
      :document(Frozen.of(try plan.write(templates.map(template => @pieces(template)))))
    :folder(_) | :stand_in => none
  }
}

fn is_in_item(node: Node) -> Bool { node.group.members.any(member => member.row != member.race) }

// The rows whose folder has the entry, or for a repeat, some of its items.
fn owners(node: Node) -> Set<Int> { Set.of(node.group.members.map(member => member.row)) }

fn is_rare(node: Node, rows: [Int]) -> Bool {
  is_in_item(node) and 2 * owners(node).size <= rows.size
}

// Says in the values which of `rows` have the entry.
fn Builder.note_rows(edit self, node: Node, path: Str, rows: [Int]) {
  var offered = owners(node)
  if is_rare(node, rows) {
    // Each of thousands of runners would otherwise have to leave out every other's photo.
    for race in 0..node.group.quorum.races { @rows[race].left_out.add(path) }
    for row in offered { @rows[row].put_in.add(path) }
  } else {
    offered = Set.of(rows)
  }

  if node.repeat is some(repeat) {
    for row in offered { @rows[row].repeats[@marked.repeat_names[repeat]] = [] }
  } else {
    for row in offered.difference(owners(node)) { @rows[row].left_out.add(path) }
  }
}

// Says in the values which rows bring their own file, and which only begin or end a text their own
// way. `file` is the starter's.
fn Builder.note_files(edit self, node: Node, file: Body?, path: Str) {
  for row in own_files.rows(node, file, @places, @marked) { @rows[row].own_files.add(path) }

  :text(_, usual) = node.shape else return
  for index, member in node.group.members {
    :text(own) = member.entry.body else continue
    if node.is_set_aside[index] { continue }
    edit given = @rows[node.rows[index]]
    if usual.own_start(own) is some(start) { given.starts[path] = start }
    if usual.own_end(own) is some(end) { given.ends[path] = end }
  }
}

fn Builder.write(self, template: Template) -> Text { markers.write(@pieces(template)) }

fn Builder.pieces(self, template: Template) -> List<Piece> {
  template.map(slot => match slot {
    :text(text) => Piece.text(text)
    :place(id) => Piece.marker(@marker_at(id))
  })
}

fn Builder.marker_at(self, place: Int) -> Marker {
  claim result == @marked.marks[place].marker

  @marked.marks[place].marker
}

fn Builder.values_with_items(self, row: Int, rows: Rows) -> Values {
  var whole = copy @rows[row]
  for name, _ in @rows[row].repeats {
    // Lists in different branches may have been given one name.
    for repeat, own_name in @marked.repeat_names {
      if own_name == name and rows.repeats[repeat].items.get(row) is some(items) {
        whole.repeats[name] = items.map(item => @values_with_items(item, rows))
      }
    }
  }

  whole
}

// An entry is private if it was in any race, and executable if it was in most.
fn common_mode(members: [Member]) -> Mode {
  claim every member in members { trees.is_as_private(result, member.entry.mode) }
  claim (result & 0o100 != 0)
    == (2 * members.count(member => member.entry.mode & 0o100 != 0) > members.size)

  var mode: Mode = 0o666
  for at, member in members {
    invariant mode & 0o111 == 0
      and every done in members[..at] { trees.is_as_private(mode, done.entry.mode) }

    mode &= member.entry.mode
  }

  executable = members.count(member => member.entry.mode & 0o100 != 0)
  mode | 0o600 | if 2 * executable > members.size { 0o100 | ((mode & 0o044) >> 2) } else { 0 }
}
