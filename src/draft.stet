// The past races laid over each other: one tree of matched entries, whose names and texts have
// places that vary. The places have no blanks yet.
import ./align
import ./blanks { Column }
import ./edges { Usual }
import ./facts { Facts }
import ./matching
import ./names
import ./naming { Context, Guess }
import ./patterns { Part }
import ./quorum { Group, Member, MemberId, Quorum }
import ./redraft { Plan }
import ./rows { Rows }
import ./styles { Style }
import ./trees { Entry, Source }
import ./versions
import ./word/documents { Document }

pub type Slot = text(Text) | place(Size)
pub type Template = List<Slot>

pub type Shape =
  | folder(List<Node>)
  | text(Template, Usual)
  | link(Template)
  | binary(Source)
  | copied(Frozen<Document>)
  | document(plan: Plan, templates: List<Template>)  // with a template for each rewrite
  | stand_in  // an empty file, where the races' files have nothing in common

pub data Node {
  group: Group,
  repeat: Size?,
  rows: List<Int>,           // each member's row, which for a repeat is its item
  is_set_aside: List<Bool>,  // for each member, whether `shape` is made without it
  name: Template,
  shape: Shape,
}

// Places with the same values in the same rows are kept as one.
pub data Place { column: Column, guess: Guess, uses: Int }

pub data Draft { nodes: List<Node>, places: List<Place>, rows: Rows }

// Whether the node, and each below it, has a group that met this quorum.
pub spec fn meets(node: Node, quorum: Quorum) -> Bool {
  node.group.quorum == quorum
    and if node.shape is :folder(children) {
      every child in children { meets(child, quorum) }
    }
}

// Returns the row of each item of a repeat.
pub fn Draft.item_rows(self) -> Map<MemberId, Int> {
  var found = Map<MemberId, Int>()
  add_item_rows(edit found, @nodes)
  found
}

fn add_item_rows(edit found: Map<MemberId, Int>, nodes: [Node]) {
  for node in nodes {
    if node.repeat is not none {
      for index, item in node.group.members { found[item.id()] = node.rows[index] }
    }

    if node.shape is :folder(children) { add_item_rows(edit found, children) }
  }
}

// The blanks and values of each item of a repeat.
pub type ItemValues = Map<MemberId, Map<Text, Text?>>

// What earlier looks at the races found, besides their facts.
pub data Findings {
  items: ItemValues = Map(),
  crowded: Set<MemberId> = Set(),  // the entries whose names are too long with markers in them
}

// `tops` are the races' folders, and `known` is what's already known of each.
pub fn make(
  tops: [Frozen<Entry>],
  quorum: Quorum,
  known: [Frozen<Facts>],
  earlier: Findings = Findings {},
) -> Draft {
  claim every node in result.nodes { meets(node, quorum) }

  var drafter = Drafter { quorum, known: copy known, earlier, rows: Rows.new(tops.size) }
  nodes = drafter.folder(List.filled_by(tops.size, race => {
    Member { race, row: race, path: "", name: "", entry: tops[race] }
  }))

  Draft { nodes, places: drafter.places, rows: drafter.rows }
}

data Drafter {
  quorum: Quorum,
  known: List<Frozen<Facts>>,  // for each row
  earlier: read Findings,
  rows: Rows,
  places: List<Place> = [],
  place_ids: Map<List<(Int, Text)>, Size> = Map(),
}

fn Drafter.folder(edit self, parents: [Member]) -> List<Node> {
  claim @quorum == old @quorum and every node in result { meets(node, @quorum) }

  matches = matching.match_entries(matching.children(parents, @known), @quorum)
  singles = matches.singles.map(group => @node(group, group.members, repeat: none))
  singles + matches.repeats.map(group => @repeated_node(group, parents[0].name))
}

// Each member becomes a row, so that the items are aligned with each other as races are.
fn Drafter.repeated_node(edit self, group: Group, folder: Str) -> Node {
  claim @quorum == old @quorum and if group.quorum == @quorum { meets(result, @quorum) }

  var shared_stem = "", labels = group.members.map(member => (member.row, Text()))
  for part in @align(group.members, group.members.map(member => names.stem(member))) {
    match part {
      :same(text) => shared_stem.add("{text} ")
      :varies(texts) => for index, text in texts {
        labels[index].1.add("{Style.compact.spell(text)}/")
      }
    }
  }

  is_folder = group.members[0].entry.body is :folder(_)
  repeat = @rows.add_repeat(naming.repeat_name(shared_stem, folder), is_folder, labels)
  item_rows = @rows.repeats[repeat].items.values().flat_map(rows => rows)
  items = List.filled_by(item_rows.size, index => Member {
    ..group.members[index],
    row: item_rows[index],
  })

  // A branch that's in step with an earlier one has that one's rows, and so its facts.
  for index, member in group.members {
    if item_rows[index] < @known.size { continue }
    own = @earlier.items.get(member.id()) else Map<Text, Text?>()
    @known.push(Frozen.of(facts.of_item(own, @known[member.row])))
  }

  @node(group, items, repeat)
}

fn Drafter.node(edit self, group: Group, members: [Member], repeat: Size?) -> Node {
  claim @quorum == old @quorum and if group.quorum == @quorum { meets(result, @quorum) }

  models = versions.models(members, @quorum, @known)
  name = @name(members, is_document: models.any(model => versions.is_document(model)))
  shape: Shape = match models.first()?.entry.body {
    some(:folder(_)) => :folder(@folder(members))
    some(:text(_)) => @text(models, members)
    some(:link(_)) => :link(@template(models, models.map(model => versions.text(model)), :link))
    some(:binary(source)) => :binary(source)
    some(:document(_)) => @document(models, members)
    none => :stand_in
  }

  model_rows = Set.of(models.map(model => model.row))
  is_set_aside = members.map(member => not model_rows.has(member.row))
  Node { group, repeat, rows: members.map(member => member.row), is_set_aside, name, shape }
}

// `fill` knows a document by its extension, so no blank may take that.
fn Drafter.name(edit self, members: [Member], is_document: Bool) -> Template {
  extension = members[0].name.last_bytes(documents.extension.size)
  if not is_document or members.any(member => not member.name.ends_with(extension)) {
    return @template(members, members.map(member => member.name[..]), :name)
  }

  @template(members, members.map(member => member.name.trim_suffix(extension)), :name)
    + [Slot.text(extension)]
}

fn Drafter.text(edit self, models: [Member], members: [Member]) -> Shape {
  ended = edges.all_ended(models.map(model => versions.text(model)))
  template = @template(models, ended.map(text => text[..]), :text)
  :text(template, edges.usual(members, ended))
}

fn Drafter.document(edit self, models: [Member], members: [Member]) -> Shape {
  if redraft.as_it_is(members) is some(document) { return :copied(document) }

  plan = redraft.plan(models, members, @quorum, @known)
  templates = plan.rewrites.map(rewrite => {
    parts = rewrite.arrangement.parts
    first = parts
      .map(part => match part {
        :same(text) => text
        :varies(texts) => texts[0]
      })
      .join("")
    @slots(rewrite.members, parts, first, :wording(rewrite.label))
  })

  :document(plan, templates)
}

fn Drafter.align(self, members: [Member], texts: [Str]) -> List<Part> {
  align.align(texts, members.map(member => @known[member.race]))
}

// A blank that begins a cell may be named after the `label` of its row.
type Role = name | text | link | wording(label: Text)

// A marker reads as a name, and a link with .. after a name might lead out of the starter.
fn may_lead_out(parts: [Part]) -> Bool {
  parts.size > 1 and parts[1..].any(part => part is :same(text) and text.contains(".."))
}

// How much of a long line is looked at to name a blank.
const context_bytes = 80

// `texts` has a version for each member.
fn Drafter.template(edit self, members: [Member], texts: [Str], role: Role) -> Template {
  var parts = @align(members, texts)

  // Where the starter can't hold the parts with markers in them, one blank stands for all.
  is_whole = match role {
    :name => @earlier.crowded.has(members[0].id())
    :link => may_lead_out(parts)
    :text | :wording(_) => false
  }

  if is_whole { parts = [:varies(texts.map(text => Text(text)))] }
  @slots(members, parts, texts[0], role)
}

// `first` is what the parts spell for the first member.
fn Drafter.slots(edit self, members: [Member], parts: [Part], first: Str, role: Role) -> Template {
  var template = Template(), at = 0
  for part in parts {
    match part {
      :same(text) => {
        template.push(:text(text))
        at += text.size
      }
      :varies(values) => {
        (start, end) = (at, at + values[0].size)
        lead = if role is :wording(label) and start == 0 { label[..] } else { first[..start] }
        before = lead.last_bytes(context_bytes)
        context = Context {
          before: before.cut_last('\n').1 else before,
          after: first[end..].first_bytes(context_bytes).cut('\n').0,
          file_name: members[0].name,
          is_in_name: role is :name | :link,
        }

        pairs = List.filled_by(members.size, index => (members[index].row, values[index]))
        template.push(:place(@place(pairs, naming.guess(values, context))))
        at = end
      }
    }
  }

  template
}

fn Drafter.place(edit self, pairs: List<(Int, Text)>, guess: Guess) -> Size {
  id = @place_ids.get_or_insert(pairs, @places.size)
  if id == @places.size {
    @places.push(Place { column: Map.of_pairs(pairs), guess, uses: 0 })
  }

  edit place = @places[id]
  place.uses += 1
  if guess.is_surer_than(place.guess) { place.guess = guess }
  id
}
