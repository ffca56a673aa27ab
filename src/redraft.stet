// Lays the versions of a document over the last of them. What too few races have is dropped from
// that one, and the rest is cut into stretches, which get their blanks as a text does.
import ./facts { Facts }
import ./markers { Piece }
import ./pairing
import ./passages { Cutout, Paragraphs }
import ./patterns { Part }
import ./quorum { Member, Quorum, has_enough }
import ./word/documents { Document }
import ./word/edits { Edits, Side }
import ./word/elements { Id }
import ./word/outline { Area, Fixture }
import ./word/splices { Splice }

// Paragraphs that follow one another in an area. Each part that varies has a text for each of the
// members, and the last is the one that's edited. `label` is the first cell of their row.
pub data Stretch { members: List<Member>, parts: List<Part>, label: Text, site: Site }

// The last version may have no paragraph next to a table where the others do.
pub type Site =
  | within(area: Frozen<Area>, start: Size, cutouts: List<Cutout>)
  | beside(table: Id, side: Side)

// What the starter's copy lacks, such as ("row", "Ferry | Hourly"), and the races that had it.
pub type Dropped = Map<(Text, Text), Set<Size>>

pub data Plan { base: Frozen<Document>, changes: Edits, stretches: List<Stretch>, dropped: Dropped }

fn document_of(member: Member) -> Frozen<Document> {
  :document(document) = member.entry.body else panic("only documents are redrafted")
  document
}

// Returns the document that all the members are, unless filling would change it.
pub fn as_it_is(members: [Member]) -> Frozen<Document>? {
  :document(first) = members[0].entry.body else return none
  are_same =
    members.all(member => member.entry.body is :document(own) and own.digest == first.digest)
  if are_same and not first.has_markers() { first } else { none }
}

// `models` are those of the `members` whose wording is followed. `known` has each row's facts.
pub fn plan(models: [Member], members: [Member], quorum: Quorum, known: [Frozen<Facts>]) -> Plan {
  last = models[models.size - 1]
  base = document_of(last)
  var planner = Planner { models, quorum, known }
  for loss in base.losses { planner.report(last, loss, "") }
  planner.drop_extras(last, members.filter(member => member.entry.body is :document(_)))
  planner.compare(
    List.filled_by(models.size, model => Version {
      model,
      area: document_of(models[model]).outline,
    }),
    label: "",
  )

  Plan { base, changes: planner.changes, stretches: planner.stretches, dropped: planner.dropped }
}

// Whether something that these have belongs in the starter. In a repeat, one sponsor's logo may be
// in every race, and still isn't for all sponsors.
fn is_shared(having: [Member], all: [Member], quorum: Quorum) -> Bool {
  claim if result { has_enough(having, quorum) }

  quorum.is_met(having) and (all.size == quorum.race_count(all) or 2 * having.size > all.size)
}

data Planner {
  models: [Member],
  quorum: Quorum,
  known: [Frozen<Facts>],
  changes: Edits = Edits {},
  stretches: List<Stretch> = [],
  dropped: Dropped = Map(),
}

fn Planner.report(edit self, member: Member, what: Str, shown: Str) {
  @dropped.get_or_insert((what, shown), Set()).add(member.race)
}

fn Planner.report_area(edit self, member: Member, area: Area) {
  what = match area.kind {
    :document | :table | :sheet("footnotes" | "endnotes") => {
      for inside in area.inner { @report_area(member, inside) }
      return
    }
    :sheet(kind) => kind.cut(' ').0
    :row => "row"
    :cell => "cell"
    :box => "text box"
    :note | :separator => "note"
    :link(_) => "link"
  }

  lines = area.wording().lines().filter_map(line => if line.is_blank() { none } else { Text(line) })
  if not lines.is_empty() or area.kind is :row { @report(member, what, lines.join(" | ")) }
}

fn Planner.drop_extras(edit self, last: Member, members: [Member]) {
  held = members.map(member => Set.of(document_of(member).extras.flat_map(extra => extra.keys)))
  var kept = Set<Text>()
  for extra in document_of(last).extras {
    var having = List<Member>()
    for index, keys in held {
      if extra.keys.all(key => keys.has(key)) { having.push(members[index]) }
    }

    if is_shared(having, members, @quorum) {
      kept.extend(extra.keys)
    } else {
      extra.note_removed(edit @changes)
      @report(last, extra.kind.title, extra.shown)
    }
  }

  for member in members {
    for extra in document_of(member).extras {
      if extra.kind is not :text and not extra.keys.all(key => kept.has(key)) {
        @report(member, extra.kind.title, extra.shown)
      }
    }
  }
}

// An area as one of the models has it.
data Version { model: Size, area: Frozen<Area> }

fn Planner.siblings(self, version: Version) -> pairing.Siblings {
  pairing.Siblings { areas: version.area.inner, known: @known[@models[version.model].row] }
}

// The last of the versions is the one that's edited.
fn Planner.compare(edit self, versions: [Version], label: Str) {
  own = versions[versions.size - 1]
  members = versions.map(version => @models[version.model])
  has_lost_its_words = own.area.kind is :link(_) and @changes.dropped.has(own.area.ids[0])
  if has_lost_its_words or not is_shared(members, @models, @quorum) {
    for index, version in versions { @report_area(members[index], version.area) }
    return @drop(own.area)
  }

  var inner = List.filled(own.area.inner.size, List<Version>())
  for version in versions[..versions.size - 1] {
    pairs = pairing.pair(@siblings(own), @siblings(version))
    for position, other in pairs {
      inner[position].push(Version { ..version, area: version.area.inner[other] })
    }

    paired = Set.of(pairs.values())
    for other, area in version.area.inner {
      if not paired.has(other) { @report_area(@models[version.model], area) }
    }
  }

  for position, area in own.area.inner { inner[position].push(Version { ..own, area }) }

  @add_stretches(versions, members, inner, label)
  first_cell = if own.area.kind is :row { own.area.inner.first()?.text else "" } else { "" }
  for position, counterparts in inner {
    @compare(counterparts, if position == 0 { "" } else { first_cell.cut('\n').0 })
  }
}

// A cell, a text box or a header keeps its place in the layout, with no wording.
fn Planner.drop(edit self, area: Area) {
  if area.kind is :table | :row | :note | :link(_) {
    return area.walk(inside => @changes.dropped.extend(inside.ids))
  }

  if not area.text.is_blank() {
    splices.note(area, [Splice { start: 0, end: area.text.size - 1, text: "" }], edit @changes)
  }

  for inside in area.inner { @drop(inside) }
}

// Returns the versions of each table that all of them have, in the same order. No blank goes past
// one.
fn dividers(inner: [List<Version>], count: Size) -> List<List<Version>> {
  var found = List<List<Version>>()
  for table in inner {
    if table.size < count or table[0].area.kind is not :table { continue }
    is_in_order = List.filled_by(count, index => {
      table[index].area.at is some(at) and at >= position_after(found, index)
    })

    if not is_in_order.has(false) { found.push(table) }
  }

  found
}

// Where the last of these tables stands in one version's text.
fn position_after(tables: [List<Version>], index: Size) -> Size {
  (tables.last() else return 0)[index].area.at else panic("a divider is between paragraphs")
}

// `inner` has the versions of each area that's inside the last.
fn Planner.add_stretches(
  edit self,
  versions: [Version],
  members: [Member],
  inner: [List<Version>],
  label: Str,
) {
  last = versions.size - 1
  own = versions[last].area
  tables = dividers(inner, versions.size)
  others = @other_tables(inner, tables)

  // Whether each link that has an address is in enough races, by its element.
  links = Map.of(
    inner.filter(counterparts => counterparts[0].area.kind is :link(_)),
    link => (link[link.size - 1].area.ids[0], @is_kept(link)),
  )

  var stretches = List<Paragraphs>(), origins = List<Origin>()
  for next in 0..=tables.size {
    starts = List.filled_by(versions.size, index => position_after(tables[..next], index))
    lines = List.filled_by(versions.size, index => {
      whole = versions[index].area.text[..]
      end = if next < tables.size { position_after(tables[..next + 1], index) } else { whole.size }
      whole[starts[index]..end]
    })

    if lines.all(text => text == lines[last]) and not lines[last].contains(`{{`) { continue }

    var stretch = Paragraphs {
      texts: lines.map(text => Text(if text == "" { "\n" } else { text })),
      tables: [],
      fixtures: [],
    }

    if lines[last] != "" {
      stretch.tables = others[next].map(table => placed(table, versions, starts))
      stretch.fixtures = @fixtures(own, starts[last], lines[last].size)
      stretch.fixtures.retain(fixture => links.get(fixture.id) != false)
      origins.push(:within(starts[last]))
    } else if next < tables.size {
      origins.push(:beside(tables[next][last].area.ids[0], :before))
    } else {
      table =
        own.inner.last_where(area => area.kind is :table and area.at is not none) else continue
      origins.push(:beside(table.ids[0], :after))
    }

    stretches.push(stretch)
  }

  texts = versions.map(version => version.area.text[..])
  all = passages.Versions { members, texts, quorum: @quorum, known: @known }
  for index, arrangement in passages.arrange(stretches, all) {
    @drop_parted_links(stretches[index], arrangement, members[last], links)
    site: Site = match origins[index] {
      :within(start) => :within(own, start, arrangement.cutouts)
      :beside(table, side) => :beside(table, side)
    }

    @stretches.push(Stretch {
      members: copy members,
      parts: arrangement.parts(stretches[index]),
      label,
      site,
    })

    for (table, side), values in arrangement.beside {
      @stretches.push(Stretch {
        members: copy members,
        parts: [:varies(values)],
        label,
        site: :beside(table, side),
      })
    }
  }
}

// Drops the links that the blanks would part from their words. One that has an address is reported
// by that, when its versions are compared.
fn Planner.drop_parted_links(
  edit self,
  stretch: Paragraphs,
  arrangement: passages.Arrangement,
  last: Member,
  addressed: Map<Id, Bool>,
) {
  for fixture in stretch.fixtures {
    link = fixture.link else continue
    if arrangement.spares(fixture.start, fixture.start + link.size) { continue }

    @changes.dropped.extend(link.ids)
    if not addressed.has(fixture.id) {
      @report(last, "link", stretch.last()[fixture.start..].first_bytes(link.size))
    }
  }
}

// Where a stretch is, before it has its blanks.
type Origin = within(start: Size) | beside(table: Id, side: Side)

// Returns the versions of the tables that are kept before each divider, and after the last.
fn Planner.other_tables(
  self,
  inner: [List<Version>],
  dividing: [List<Version>],
) -> List<List<List<Version>>> {
  var found = List.filled(dividing.size + 1, List<List<Version>>()), next = 0
  for table in inner {
    own = table[table.size - 1].area
    if own.kind is not :table or own.at is none { continue }
    if dividing.get(next) is some(divider) and divider[divider.size - 1].area.ids == own.ids {
      next += 1
    } else if @is_kept(table) {
      found[next].push(table)
    }
  }

  found
}

fn Planner.is_kept(self, versions: [Version]) -> Bool {
  is_shared(versions.map(version => @models[version.model]), @models, @quorum)
}

// `starts` says where the stretch starts in each of the `versions` of the area that the table is
// in.
fn placed(table: [Version], versions: [Version], starts: [Size]) -> passages.Table {
  positions = Map.of(table, version => (version.model, version.area.at))
  passages.Table {
    id: table[table.size - 1].area.ids[0],
    at: List.filled_by(versions.size, index => {
      (positions.get(versions[index].model) else none).map(at => at - starts[index])
    }),
  }
}

// Returns the fixtures that are kept in a stretch of the area, with their positions in that.
fn Planner.fixtures(self, area: Area, start: Size, size: Size) -> List<Fixture> {
  outline.fixtures_in(area.fixtures, start, start + size)
    .filter(fixture => not @changes.dropped.has(fixture.id))
    .map(fixture => Fixture { ..fixture, start: fixture.start - start })
}

// `wordings` has a piece for each part of each stretch. Returns none if `fill` couldn't read the
// result, as when its markers take it past the limit on a document's size.
pub fn Plan.write(self, wordings: [List<Piece>]) -> Document? {
  var changes = copy @changes
  for index, stretch in @stretches {
    match stretch.site {
      :within(area, start, cutouts) =>
        splices.note(area, splices_of(wordings[index], start, cutouts), edit changes)
      :beside(table, side) => if not wordings[index].is_empty() {
        changes.beside[(table, side)] = markers.write(wordings[index])
      }
    }
  }

  var opened = documents.cleaned(@base.open())
  opened.apply(changes)
  opened.drop_unused()
  written = documents.read(opened.write()) catch _ { return none }
  _ = markers.parse(written.wording) catch _ { return none }
  written
}

// There's a cutout for each marker.
fn splices_of(wording: [Piece], start: Size, cutouts: [Cutout]) -> List<Splice> {
  var found = List<Splice>(), at = start, next = 0
  for piece in wording {
    match piece {
      :marker(_) => {
        cutout = cutouts[next]
        (at, next) = (start + cutout.end, next + 1)
        found.push(Splice {
          start: start + cutout.start,
          end: at,
          text: markers.write([piece]),
          ahead_of: cutout.ahead_of,
        })
      }
      :text(text) => for end in markers.openings(text) {
        found.push(Splice { start: at + end - 1, end: at + end, text: `{!` })
      }
    }
  }

  found
}
