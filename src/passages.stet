// Puts the blanks in a document's paragraphs. A value is only wording, and all of it goes where its
// marker is. So a passage with a table, a picture or a link in it can't be one blank, and nor can
// one that has a paragraph out of the last version's order. Of such a passage, the paragraphs that
// most versions have stay as they are, and those between them are smaller blanks.
import ./align { LineEnds }
import ./edges
import ./facts { Facts }
import ./first_answers { Answer }
import ./patterns { Part }
import ./quorum { Member, Quorum }
import ./stretches { Site, Stretch, Table }
import ./word/elements { Id }

// A marker takes the place of these bytes of the last text. If there are none, it may have to stand
// `ahead_of` a fixture that begins there.
pub data Cutout { start: Size, end: Size, values: List<Text>, ahead_of: Id? = none }

// What stands at a site: the last version's text there as `parts`, with a cutout for each that
// varies. It's only for the last version that the parts spell the text.
pub data Arrangement { site: Site, parts: List<Part>, cutouts: List<Cutout> }

// A link that the blanks would part from its `words`. Without its `ids`, just those are left.
pub data PartedLink { id: Id, ids: List<Id>, words: Text }

// The versions of an area. `texts` has all of each one's paragraphs, and `known` each race's facts.
pub data Versions { members: [Member], texts: [Str], quorum: Quorum, known: [Frozen<Facts>] }

// Returns an arrangement for each of the area's stretches, followed by one for each new paragraph
// that it needs, and the links that can't stay.
pub fn arrange(all: [Stretch], versions: Versions) -> (List<Arrangement>, List<PartedLink>) {
  differences = all.map(stretch => differences_in(stretch, versions))
  var arranger = Arranger { versions }
  for index, stretch in all {
    for difference in differences[index] {
      if difference.passage is some(passage) { arranger.survey(stretch, passage) }
    }
  }

  var arrangements = List<Arrangement>(), parted = List<PartedLink>()
  for index, stretch in all {
    for site, cutouts in arranger.cutouts(stretch, differences[index]) {
      if site == stretch.site { parted.append(parted_links(stretch, cutouts)) }
      text = if site is :within(_) { stretch.last() } else { stretches.new_paragraph }
      arrangements.push(Arrangement { site, parts: parts_of(text, cutouts), cutouts })
    }
  }

  (arrangements, parted)
}

fn parts_of(text: Str, cutouts: [Cutout]) -> List<Part> {
  var parts = List<Part>(), at = 0
  for cutout in cutouts {
    if at < cutout.start { parts.push(:same(text[at..cutout.start])) }
    parts.push(:varies(cutout.values))
    at = cutout.end
  }

  if at < text.size - 1 { parts.push(:same(text[at..text.size - 1])) }
  parts
}

fn parted_links(stretch: Stretch, cutouts: [Cutout]) -> List<PartedLink> {
  stretch.fixtures.filter_map(fixture => {
    link = try fixture.link
    if spares_link(cutouts, fixture.start, fixture.start + link.size) { return none }
    words = stretch.last()[fixture.start..].first_bytes(link.size)
    PartedLink { id: fixture.id, ids: link.ids, words }
  })
}

// Whether a link on these bytes of the last text would be on just them, or on what fills them in.
// That rules out a blank that crosses its edge, and a passage, which may start empty.
fn spares_link(cutouts: [Cutout], start: Int, end: Int) -> Bool {
  rest = cutouts[cutouts.partition_point(cutout => cutout.end <= start)..]
  rest[..rest.partition_point(cutout => cutout.start < end)].all(cutout => {
    start <= cutout.start and cutout.end <= end and not cutout.values.any(value => value.has('\n'))
  })
}

// Where the whole lines that a blank stands for start and end, in each version.
type Passage = List<(Size, Size)>

// Where the versions vary. It has a passage unless it's within a line.
data Difference { cutout: Cutout, passage: Passage? }

fn differences_in(stretch: Stretch, versions: Versions) -> List<Difference> {
  aligned = align.align_paragraphs(
    stretch.texts.map(text => text[..text.size - 1]),
    versions.members.map(member => versions.known[member.race]),
  )

  var found = List<Difference>(), starts = List.filled(stretch.texts.size, Size(0))
  for part in aligned.parts {
    match part {
      :same(text) => for edit start in starts { start += text.size }
      :varies(values) => {
        found.push(difference_at(stretch, starts, values, aligned.line_ends[found.size]))
        for version, value in values { starts[version] += value.size }
      }
    }
  }

  found
}

fn difference_at(stretch: Stretch, starts: [Size], values: [Text], ends: LineEnds) -> Difference {
  last = values.size - 1
  cutout = Cutout {
    start: starts[last],
    end: starts[last] + values[last].size,
    values: copy values,
  }

  match ends {
    :within_line => Difference { cutout: outside_link(stretch, cutout), passage: none }
    :after_each => Difference {
      cutout: ahead(stretch, cutout),
      passage: shifted(starts, values, 0, 0),
    }
    :between => Difference { cutout, passage: shifted(starts, values, 0, 1) }
    :before_each => Difference { cutout, passage: shifted(starts, values, 1, 1) }
  }
}

// Returns where each value starts and ends, moved on by so many bytes.
fn shifted(starts: [Size], values: [Text], start_by: Size, end_by: Size) -> Passage {
  List.filled_by(starts.size, version => {
    (Size(starts[version] + start_by), Size(starts[version] + values[version].size + end_by))
  })
}

// Words that are put in where a link begins aren't part of it.
fn outside_link(stretch: Stretch, cutout: Cutout) -> Cutout {
  here = stretch.fixtures_in(cutout.start, cutout.start + 1)
  cutout.before(here.first_where(fixture => fixture.link is not none)?.opener)
}

// Lines that are put in at the start of a paragraph come before all that's in it.
fn ahead(stretch: Stretch, cutout: Cutout) -> Cutout {
  cutout.before(stretch.fixtures_in(cutout.start, cutout.start + 1).first()?.opener)
}

fn Cutout.before(self, opener: Id?) -> Cutout {
  Cutout { ..self, ahead_of: if @start == @end { opener } else { none } }
}

fn text_of(stretch: Stretch, passage: Passage, version: Size) -> Str {
  (start, end) = passage[version]
  stretch.texts[version][start..end]
}

fn lines_of(stretch: Stretch, passage: Passage, version: Size) -> List<Str> {
  text_of(stretch, passage, version).split_inclusive('\n')
}

// `counts` says how often each version of the area has each line, once there's a passage. `moved`
// has the lines that the form might put somewhere other than where the last version has them.
data Arranger { versions: Versions, counts: List<Map<Text, Int>> = [], moved: Set<Text> = Set() }

fn Arranger.survey(edit self, stretch: Stretch, passage: Passage) {
  if @counts.is_empty() { @counts = @versions.texts.map(text => line_counts(text)) }

  answers = List.filled_by(passage.size, version => Answer {
    race: @versions.members[version].race,
    text: text_of(stretch, passage, version),
  })

  offered = first_answers.passage(answers, @versions.known, @versions.quorum) else return
  if offered == answers[answers.size - 1].text { return }

  holder = answers.find_where(answer => answer.text == offered) else panic("it's one of them")
  @moved.extend(offered.split_inclusive('\n')
    .filter_map(line => if @is_in_last(line, holder) { Text(line) } else { none }))
}

// Whether this line of a version is plainly one that the last version has too.
fn Arranger.is_in_last(self, line: Str, version: Size) -> Bool {
  not line.is_blank()
    and @counts[version].get(line) == 1
    and @counts[@counts.size - 1].get(line) == 1
}

fn line_counts(text: Str) -> Map<Text, Int> {
  var counts = Map<Text, Int>()
  for line in text.split_inclusive('\n') { counts.increment(line) }
  counts
}

// Whether the form would start with this line, if it were a blank of its own.
fn Arranger.is_usual(self, line: Str) -> Bool {
  answers = List.filled_by(@counts.size, version => Answer {
    race: @versions.members[version].race,
    text: if @counts[version].has(line) { line } else { "" },
  })

  first_answers.is_offered(line, answers, @versions.known, @versions.quorum)
}

// A stretch's cutouts, by where they stand: at its own site, which comes first, or in a new
// paragraph next to one of its tables.
type Cutouts = Map<Site, List<Cutout>>

fn Arranger.cutouts(self, stretch: Stretch, differences: [Difference]) -> Cutouts {
  var found = Cutouts()
  found[stretch.site] = []
  for difference in differences {
    if difference.passage is some(passage) and @needs_cutting(stretch, passage) {
      @cut(stretch, passage, edit found)
    } else {
      add_within(edit found, stretch, difference.cutout)
    }
  }

  found
}

fn Arranger.needs_cutting(self, stretch: Stretch, passage: Passage) -> Bool {
  (start, end) = passage[passage.size - 1]
  if stretch.tables_in(start, end).size + stretch.fixtures_in(start, end).size > 0 { return true }
  if end == stretch.last().size and stretch.follows_section(start, end) { return true }

  not @moved.is_empty()
    and List
      .filled_by(passage.size, version => version)
      .any(version => lines_of(stretch, passage, version).any(line => @moved.has(line)))
}

// What stays of a passage in the last text: a table, a line, or just the end of a line that has a
// fixture in it. There's a gap before each, and one after the last.
type Stop = table(Table) | line(start: Size, text: Text) | line_end(at: Size)

fn Stop.range(self) -> (Int, Int) {
  match self {
    :table(table) => (table.position(), table.position())
    :line(start, text) => (start, start + text.size)
    :line_end(at) => (at, at + 1)
  }
}

fn Arranger.stops(self, stretch: Stretch, passage: Passage) -> List<Stop> {
  last = passage.size - 1
  var stops = List<Stop>(), at = passage[last].0
  for line in lines_of(stretch, passage, last) {
    stops.append(stretch.tables_in(at, at).map(table => Stop.table(table)))

    // A picture stays even if the words beside it don't, but a link goes with its words.
    has_fixture = stretch.fixtures_in(at, at + line.size).any(fixture => fixture.link is none)
    if (has_fixture and line == "\n") or @is_usual(line) {
      stops.push(:line(at, line))
    } else if has_fixture {
      stops.push(:line_end(at + line.size - 1))
    }

    at += line.size
  }

  stops + stretch.tables_in(at, at).map(table => Stop.table(table))
}

// Returns the lines that one of the earlier versions has in each gap.
fn Arranger.spread(self, lines: [Str], start: Int, version: Size, stops: [Stop]) -> List<Text> {
  var tables = List<(Int, Int)>(), by_line = Map<Text, List<Int>>()
  for index, stop in stops {
    if stop is :table(table) and table.at[version] is some(at) { tables.push((at, index)) }
    if stop is :line(_, text) { by_line.get_or_insert(text, []).push(index) }
  }

  tables.sort()
  var gaps = List.filled(stops.size + 1, Text()), gap = 0, passed = 0, at = start
  for line in lines {
    while tables.get(passed) is some((position, index)) and position <= at {
      (gap, passed) = (max(gap, index + 1), passed + 1)
    }

    at += line.size
    if by_line.get(line) is some(indexes) {
      // One empty paragraph is much like another, so it doesn't show where the rest belongs.
      next = indexes.get(indexes.partition_point(index => index < gap))
      if next is some(index) and not line.is_blank() { gap = index + 1 }
    } else if not @is_in_last(line, version) {
      gaps[gap].add(line)
    }
  }

  gaps
}

fn Arranger.cut(self, stretch: Stretch, passage: Passage, edit found: Cutouts) {
  last = passage.size - 1
  stops = @stops(stretch, passage)
  others = List.filled_by(last, version => {
    @spread(lines_of(stretch, passage, version), passage[version].0, version, stops)
  })

  for gap in 0..=stops.size {
    start = stops.get(gap - 1)?.range().1 else passage[last].0
    end = stops.get(gap)?.range().0 else passage[last].1
    values = others.map(gaps => gaps[gap]) + [edges.ended(stretch.last()[start..end])]
    if values.all(value => value.is_empty()) { continue }

    before: Id? = if stops.get(gap - 1) is some(:table(table)) { table.id } else { none }
    after: Id? = if stops.get(gap) is some(:table(table)) { table.id } else { none }
    add_lines(edit found, stretch, Cutout { start, end, values }, before, after)
  }
}

// The cutout's values are whole lines. `before` and `after` are the tables next to it, if any.
fn add_lines(edit found: Cutouts, stretch: Stretch, take cutout: Cutout, before: Id?, after: Id?) {
  (start, end) = (cutout.start, cutout.end)
  if after is none and end < stretch.last().size {
    return add_within(edit found, stretch, ahead(stretch, cutout))
  }

  // No paragraph follows for the marker to stand in, so it ends the one before if it can.
  if before is none and start > 0 and not stretch.follows_section(start, end) {
    values =
      cutout.values.map(lines => if lines == "" { lines } else { "\n" + lines.trim_suffix("\n") })
    add_within(edit found, stretch, Cutout { start: start - 1, end: end - 1, values })
  } else if start < end {
    add_within(edit found, stretch, Cutout { ..cutout, end: end - 1 })
  } else {
    site: Site = if after is some(table) {
      :beside(table, :before)
    } else {
      :beside(before else panic("a stretch has a paragraph"), :after)
    }

    found[site] = [Cutout { start: 0, end: 0, values: cutout.values }]
  }
}

fn add_within(edit found: Cutouts, stretch: Stretch, take cutout: Cutout) {
  found.get_or_insert(stretch.site, []).push(cutout)
}
