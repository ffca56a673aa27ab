// Cuts the versions of an area's paragraphs into stretches, at the tables that all of them have.
// Each stretch then gets its blanks by itself.
import ./word/edits { Side }
import ./word/elements { Id }
import ./word/outline { Area, Fixture }

// An area as one of the models has it. Of several versions, the last is the one that's edited.
pub data Version { model: Size, area: Frozen<Area> }

pub fn last_area(versions: [Version]) -> read Frozen<Area> { versions[versions.size - 1].area }

// Where wording stands in the last version. That may have no paragraph next to a table where the
// others do, and then it needs a new one.
pub type Site = within(start: Size) | beside(table: Id, side: Side)

// What stands for the text of a version that has no paragraph in a stretch.
pub const new_paragraph = "\n"

// A table that the last version keeps, and where it stands in each text that has it.
pub data Table { id: Id, at: List<Int?> }

// Paragraphs that follow one another, each with its line end. There's a text for each version. The
// tables and fixtures are those that the last keeps, in order.
pub data Stretch {
  site: Site,
  texts: List<Text>,
  tables: List<Table> = [],
  fixtures: List<Fixture> = [],
}

// Returns the stretches that differ between the versions, or have braces to escape. `tables` has
// the versions of each table that the last keeps, and `fixtures` are those that it keeps.
pub fn cut(versions: [Version], tables: [List<Version>], fixtures: [Fixture]) -> List<Stretch> {
  dividing = dividers(tables, versions.size)
  others = other_tables(tables, dividing)
  var found = List<Stretch>()
  for next in 0..=dividing.size {
    starts = List.filled_by(versions.size, index => position_after(dividing[..next], index))
    lines = List.filled_by(versions.size, index => {
      whole = versions[index].area.text[..]
      end = if next < dividing.size {
        position_after(dividing[..next + 1], index)
      } else {
        whole.size
      }

      whole[starts[index]..end]
    })

    (start, own) = (starts[versions.size - 1], lines[versions.size - 1])
    if lines.all(text => text == own) and not own.contains(`{{`) { continue }

    texts = lines.map(text => Text(if text == "" { new_paragraph } else { text }))
    if own != "" {
      found.push(Stretch {
        site: :within(start),
        texts,
        tables: others[next].map(table => placed(table, versions, starts)),
        fixtures: outline.fixtures_in(fixtures, start, start + own.size)
          .map(fixture => Fixture { ..fixture, start: fixture.start - start }),
      })
    } else if site_beside(last_area(versions), dividing[next..]) is some(site) {
      found.push(Stretch { site, texts })
    }
  }

  found
}

// A new paragraph goes before the first of the dividers `ahead`, or else after the last table.
fn site_beside(area: Area, ahead: [List<Version>]) -> Site? {
  if ahead.first() is some(divider) { return :beside(last_area(divider).ids[0], :before) }
  table = try area.inner.last_where(inside => inside.kind is :table and inside.at is not none)
  :beside(table.ids[0], :after)
}

// Returns the versions of each table that all of them have, in the same order. No blank goes past
// one.
fn dividers(tables: [List<Version>], count: Size) -> List<List<Version>> {
  var found = List<List<Version>>()
  for table in tables {
    if table.size < count { continue }
    is_in_order = List.filled_by(count, index => {
      table[index].area.at is some(at) and at >= position_after(found, index)
    })

    if not is_in_order.has(false) { found.push(table) }
  }

  found
}

// Where the last of these tables stands in one version's text.
fn position_after(tables: [List<Version>], index: Size) -> Size {
  (tables.last() else return 0)[index].area.at else panic("a divider is between paragraphs")
}

// Returns the versions of the other tables before each divider, and after the last.
fn other_tables(tables: [List<Version>], dividing: [List<Version>]) -> List<List<List<Version>>> {
  var found = List.filled(dividing.size + 1, List<List<Version>>()), next = 0
  for table in tables {
    if last_area(table).at is none { continue }
    if dividing.get(next) is some(divider) and last_area(divider).ids == last_area(table).ids {
      next += 1
    } else {
      found[next].push(table)
    }
  }

  found
}

// `starts` says where the stretch starts in each of the `versions` of the area that the table is
// in.
fn placed(table: [Version], versions: [Version], starts: [Size]) -> Table {
  positions = Map.of(table, version => (version.model, version.area.at))
  Table {
    id: last_area(table).ids[0],
    at: List.filled_by(versions.size, index => {
      (positions.get(versions[index].model) else none).map(at => at - starts[index])
    }),
  }
}

pub fn Stretch.last(self) -> Str { @texts[@texts.size - 1] }

pub fn Stretch.fixtures_in(self, start: Int, end: Int) -> [Fixture] {
  outline.fixtures_in(@fixtures, start, end)
}

// Whether these lines are the first of a section, so that they can't join the paragraph before.
pub fn Stretch.follows_section(self, start: Int, end: Int) -> Bool {
  start < end and @fixtures_in(start - 1, start).any(fixture => fixture.opener is none)
}

pub fn Table.position(self) -> Int {
  @at[@at.size - 1] else panic("the last version has the table")
}

// Returns those that stand at `start`, at `end` or between them.
pub fn Stretch.tables_in(self, start: Int, end: Int) -> [Table] {
  rest = @tables[@tables.partition_point(table => table.position() < start)..]
  rest[..rest.partition_point(table => table.position() <= end)]
}
