// Lays the versions of a document over the last of them. What too few races have is dropped from
// that one, and the rest is cut into stretches, which get their blanks as a text does.
import ./facts { Facts }
import ./markers { Piece }
import ./pairing
import ./passages { Arrangement, Cutout, PartedLink }
import ./quorum { Member, Quorum, has_enough }
import ./stretches { Version, last_area }
import ./word/documents { Document }
import ./word/edits { Edits }
import ./word/elements { Id }
import ./word/outline { Area, Fixture }
import ./word/splices { Splice }

// A stretch of an area of the last version, with its blanks. Each of those has a value for each of
// the members. `label` is the first cell of the area's row.
pub data Rewrite {
  area: Frozen<Area>,
  members: List<Member>,
  label: Text,
  arrangement: Arrangement,
}

// What the starter's copy lacks, such as ("row", "Ferry | Hourly"), and the races that had it.
pub type Dropped = Map<(Text, Text), Set<Size>>

pub data Plan { base: Frozen<Document>, changes: Edits, rewrites: List<Rewrite>, dropped: Dropped }

fn document_of(member: Member) -> Frozen<Document> {
  :document(document) = member.entry.body else panic("only documents are redrafted")
  document
}

// Returns the document that all the members are, unless filling would change it.
pub fn as_it_is(members: [Member]) -> Frozen<Document>? {
  :document(first) = members[0].entry.body else return none
  are_same =
    members.all(member => member.entry.body is :document(own) and own.digest == first.digest)
  if are_same and not first.has_markers() { first } else { none }
}

// `models` are those of the `members` whose wording is followed. `known` has each row's facts.
pub fn plan(models: [Member], members: [Member], quorum: Quorum, known: [Frozen<Facts>]) -> Plan {
  last = models[models.size - 1]
  base = document_of(last)
  var planner = Planner { models, quorum, known }
  for loss in base.losses { planner.report(last, loss, "") }
  planner.drop_extras(last, members.filter(member => member.entry.body is :document(_)))
  planner.compare(
    List.filled_by(models.size, model => Version {
      model,
      area: document_of(models[model]).outline,
    }),
    label: "",
  )

  Plan { base, changes: planner.changes, rewrites: planner.rewrites, dropped: planner.dropped }
}

// Whether something that these have belongs in the starter. In a repeat, one sponsor's logo may be
// in every race, and still isn't for all sponsors.
fn is_shared(having: [Member], all: [Member], quorum: Quorum) -> Bool {
  claim if result { has_enough(having, quorum) }

  quorum.is_met(having) and (all.size == quorum.race_count(all) or 2 * having.size > all.size)
}

data Planner {
  models: [Member],
  quorum: Quorum,
  known: [Frozen<Facts>],
  removed: Set<Id> = Set(),  // the elements that went with an extra, such as a picture
  changes: Edits = Edits {},
  rewrites: List<Rewrite> = [],
  dropped: Dropped = Map(),
}

fn Planner.report(edit self, member: Member, what: Str, shown: Str) {
  @dropped.get_or_insert((what, shown), Set()).add(member.race)
}

fn Planner.report_area(edit self, member: Member, area: Area) {
  what = match area.kind {
    :document | :table | :sheet("footnotes" | "endnotes") => {
      for inside in area.inner { @report_area(member, inside) }
      return
    }
    :sheet(kind) => kind.cut(' ').0
    :row => "row"
    :cell => "cell"
    :box => "text box"
    :note | :separator => "note"
    :link(_) => "link"
  }

  lines = area.wording().lines().filter_map(line => if line.is_blank() { none } else { Text(line) })
  if not lines.is_empty() or area.kind is :row { @report(member, what, lines.join(" | ")) }
}

fn Planner.drop_extras(edit self, last: Member, members: [Member]) {
  held = members.map(member => Set.of(document_of(member).extras.flat_map(extra => extra.keys)))
  var kept = Set<Text>()
  for extra in document_of(last).extras {
    var having = List<Member>()
    for index, keys in held {
      if extra.keys.all(key => keys.has(key)) { having.push(members[index]) }
    }

    if is_shared(having, members, @quorum) {
      kept.extend(extra.keys)
    } else {
      extra.note_removed(edit @changes)
      if extra.removal is :elements(ids) { @removed.extend(ids) }
      @report(last, extra.kind.title, extra.shown)
    }
  }

  for member in members {
    for extra in document_of(member).extras {
      if extra.kind is not :text and not extra.keys.all(key => kept.has(key)) {
        @report(member, extra.kind.title, extra.shown)
      }
    }
  }
}

fn Planner.siblings(self, version: Version) -> pairing.Siblings {
  pairing.Siblings { areas: version.area.inner, known: @known[@models[version.model].row] }
}

fn Planner.members(self, versions: [Version]) -> List<Member> {
  versions.map(version => @models[version.model])
}

// Whether enough races have the area. A link can also have gone with an extra, such as its sound.
fn Planner.is_kept(self, versions: [Version]) -> Bool {
  own = last_area(versions)
  if own.kind is :link(_) and @removed.has(own.ids[0]) { return false }
  is_shared(@members(versions), @models, @quorum)
}

// Plans an area that's kept, and then each that's inside it.
fn Planner.compare(edit self, versions: [Version], label: Str) {
  inner = @pair_inner(versions)
  parted = @add_rewrites(versions, inner, label)
  @drop_links(parted, @models[versions[versions.size - 1].model], inner)

  parted_ids = Set.of(parted.map(link => link.id))
  own = last_area(versions)
  first_cell = if own.kind is :row { own.inner.first()?.text else "" } else { "" }
  for position, counterparts in inner {
    if @is_kept(counterparts) and not parted_ids.has(last_area(counterparts).ids[0]) {
      @compare(counterparts, if position == 0 { "" } else { first_cell.cut('\n').0 })
    } else {
      @leave_out(counterparts)
    }
  }
}

// Returns the versions of each area that's inside the last. The others' areas that have no
// counterpart there are reported.
fn Planner.pair_inner(edit self, versions: [Version]) -> List<List<Version>> {
  own = versions[versions.size - 1]
  var inner = List.filled(own.area.inner.size, List<Version>())
  for version in versions[..versions.size - 1] {
    pairs = pairing.pair(@siblings(own), @siblings(version))
    for position, other in pairs {
      inner[position].push(Version { ..version, area: version.area.inner[other] })
    }

    paired = Set.of(pairs.values())
    for other, area in version.area.inner {
      if not paired.has(other) { @report_area(@models[version.model], area) }
    }
  }

  for position, area in own.area.inner { inner[position].push(Version { ..own, area }) }

  inner
}

fn Planner.leave_out(edit self, versions: [Version]) {
  for version in versions { @report_area(@models[version.model], version.area) }
  @drop(last_area(versions))
}

// A cell, a text box or a header keeps its place in the layout, with no wording.
fn Planner.drop(edit self, area: Area) {
  if area.kind is :table | :row | :note | :link(_) {
    return area.walk(inside => @changes.dropped.extend(inside.ids))
  }

  if not area.text.is_blank() {
    splices.note(area, [Splice { start: 0, end: area.text.size - 1, text: "" }], edit @changes)
  }

  for inside in area.inner { @drop(inside) }
}

// Gives the area's own paragraphs their blanks. `inner` has the versions of each area that's inside
// it. Returns the links that the blanks would part from their words.
fn Planner.add_rewrites(
  edit self,
  versions: [Version],
  inner: [List<Version>],
  label: Str,
) -> List<PartedLink> {
  own = last_area(versions)
  tables = inner.filter(table => last_area(table).kind is :table and @is_kept(table))
  found = stretches.cut(versions, tables, @kept_fixtures(own, inner))

  members = @members(versions)
  texts = versions.map(version => version.area.text[..])
  (arrangements, parted) =
    passages.arrange(found, passages.Versions { members, texts, quorum: @quorum, known: @known })
  for arrangement in take arrangements {
    @rewrites.push(Rewrite { area: own, members: copy members, label, arrangement })
  }

  parted
}

fn Planner.kept_fixtures(self, area: Area, inner: [List<Version>]) -> List<Fixture> {
  rare_links = link_ids(inner, link => not @is_kept(link))
  area.fixtures.filter(fixture => not @removed.has(fixture.id) and not rare_links.has(fixture.id))
}

// Returns the element of each link among the areas that's picked. Only a link with an address is an
// area.
fn link_ids(inner: [List<Version>], is_picked: fn([Version]) -> Bool) -> Set<Id> {
  Set.of(inner.filter_map(versions => {
    own = last_area(versions)
    if own.kind is :link(_) and is_picked(versions) { own.ids[0] } else { none }
  }))
}

// A link with no address is reported by its words. Any other is left out with the areas, and
// reported by its address.
fn Planner.drop_links(edit self, parted: [PartedLink], last: Member, inner: [List<Version>]) {
  addressed = link_ids(inner, _ => true)
  for link in parted {
    @changes.dropped.extend(link.ids)
    if not addressed.has(link.id) { @report(last, "link", link.words) }
  }
}

// `wordings` has a piece for each part of each rewrite. Returns none if `fill` couldn't read the
// result, as when its markers take it past the limit on a document's size.
pub fn Plan.write(self, wordings: [List<Piece>]) -> Document? {
  var changes = copy @changes
  for index, rewrite in @rewrites {
    Arrangement { site, cutouts, .. } = rewrite.arrangement
    match site {
      :within(start) =>
        splices.note(rewrite.area, splices_of(wordings[index], start, cutouts), edit changes)
      :beside(table, side) => if not wordings[index].is_empty() {
        changes.beside[(table, side)] = markers.write(wordings[index])
      }
    }
  }

  var opened = documents.cleaned(@base.open())
  opened.apply(changes)
  opened.drop_unused()
  written = documents.read(opened.write()) catch _ { return none }
  _ = markers.parse(written.wording) catch _ { return none }
  written
}

// There's a cutout for each marker.
fn splices_of(wording: [Piece], start: Size, cutouts: [Cutout]) -> List<Splice> {
  var found = List<Splice>(), at = start, next = 0
  for piece in wording {
    match piece {
      :marker(_) => {
        cutout = cutouts[next]
        (at, next) = (start + cutout.end, next + 1)
        found.push(Splice {
          start: start + cutout.start,
          end: at,
          text: markers.write([piece]),
          ahead_of: cutout.ahead_of,
        })
      }
      :text(text) => for end in markers.openings(text) {
        found.push(Splice { start: at + end - 1, end: at + end, text: `{!` })
      }
    }
  }

  found
}
