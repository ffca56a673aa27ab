// The report for people to read: what each past race fills in, and what did and didn't get in.
import json
import printf
import unicode
import ./leftovers { Leftovers }
import ./past_races { Race }
import ./quorum { Quorum }
import ./starter { Match, Starter }
import ./trees { Tree }
import ./values { Values }

pub fn summary(made: Starter, quorum: Quorum) -> Text {
  "The starter has {made.matches.size.with_noun("entry", "entries")}, each found in at least "
    + "{quorum.needed} of {quorum.races} races."
}

const check_title = "Check by hand"

pub fn warning(flagged: Leftovers) -> Text? {
  if flagged.is_empty() { return none }
  entries = flagged.size.with_noun("entry", "entries")
  "{entries} may still name a past race: see \"{check_title}\" in the report."
}

pub fn write(made: Starter, races: [Race], quorum: Quorum, flagged: Leftovers) -> Text {
  race_rows =
    List.filled_by(races.size, race => Row { label: races[race].name, values: made.races[race] })
  by_path = made.matches.sorted_by(matched => matched.path.replace("/", "\u{0}"))
  var sections: List<Text> = [summary(made, quorum) + "\n"]
  if not flagged.is_empty() {
    sections.push(
      section(check_title, by_path.flat_map(matched => leftover_rows(flagged, matched)))
    )
  }

  sections.push(section("Blanks", blank_rows(made, races)))
  sections.append(repeat_sections(race_rows))
  sections.push(section("In the starter", by_path.map(matched => match_row(matched, races))))
  dropped = by_path.flat_map(matched => dropped_rows(matched, races))
  if not dropped.is_empty() { sections.push(section("Dropped from documents", dropped)) }

  unopened = races.flat_map(race => race.unopened.map(((path, reason)) => {
    copy ["{race.name}/{path}", reason][..]
  }))

  if not unopened.is_empty() {
    sections.push(section("Documents whose wording wasn't read", unopened))
  }

  for index, race in races {
    sections.push(section("Left out of {race.name}", left_out(made, index, race)))
  }

  sections.join("\n")
}

fn section(title: Str, rows: [List<Text>]) -> Text {
  lines = if rows.is_empty() { "nothing" } else { unicode.format_table(rows, []) }
  "{printf.replace_control_chars(title)}\n" + lines.lines().map(line => "  {line}\n").join("")
}

const max_cell_columns = 40

// The files in past/ have each value in full.
fn cell(value: Str?) -> Text {
  text = value else return "-"
  line_count = text.lines().size
  if line_count > 1 { return "({line_count} lines)" }
  if text.is_empty() { return "(empty)" }
  unicode.truncate(
    if text.is_blank() { json.quote(text) } else { Text(text.trim()) },
    max_cell_columns,
  )
}

fn leftover_rows(flagged: Leftovers, matched: Match) -> List<List<Text>> {
  found = flagged.get(matched.path) else return []
  found.map(leftover => copy [shown_path(matched), cell(leftover.value), leftover.blank][..])
}

fn blank_rows(made: Starter, races: [Race]) -> List<List<Text>> {
  var rows = List<List<Text>>()
  for name, column in values.race_blanks(made.races) {
    rows.push([name] + List.filled_by(races.size, race => cell(column.get(race))))
  }

  if rows.is_empty() { [] } else { [[Text()] + races.map(race => race.name)] + rows }
}

// A race, or an item labeled like "york-2021 #2".
data Row { label: Text, values: Values }

fn repeat_sections(parents: [Row]) -> List<Text> {
  var repeats = Map<Text, List<Row>>()
  for parent in parents {
    for name, items in parent.values.repeats {
      edit rows = repeats.get_or_insert(name, [])
      for index, item in items {
        rows.push(Row { label: "{parent.label} #{index + 1}", values: item })
      }
    }
  }

  var sections = List<Text>()
  for name, rows in repeats {
    var counts = Map<Text, Int>()
    for row in rows {
      for blank, _ in row.values.blanks { counts.increment(blank) }
    }

    blanks =
      counts.filter_map((blank, count) => if 2 * count > rows.size { Text(blank) } else { none })
    cells = rows.map(
      row => [row.label] + blanks.map(blank => cell(row.values.blanks.get(blank) else none))
    )
    sections.push(section("Blanks for each {name}", [[Text()] + blanks] + cells))

    // A column for each of these could make a huge table with almost nothing in it.
    common = Set.of(blanks)
    others = rows.flat_map(row => row.values.blanks.filter_map((blank, value) => {
      if common.has(blank) { none } else { copy [row.label, blank, cell(value)][..] }
    }))

    if not others.is_empty() { sections.push(section("Rarer blanks, by {name}", others)) }
    sections.append(repeat_sections(rows))
  }

  sections
}

fn match_row(matched: Match, races: [Race]) -> List<Text> {
  (members, quorum) = (matched.group.members, matched.group.quorum)
  count = quorum.race_count(members)
  var notes = List<Text>()
  if members.size > count { notes.push("stands for {members.size}") }
  if matched.is_rare { notes.push("only where it's put in") }
  if matched.is_stand_in {
    notes.push("empty, since the races' files differ")
  } else if not matched.set_aside.is_empty() {
    notes.push("differs in {matched.set_aside.map(race => races[race].name).join(", ")}")
  }

  ["{count} of {quorum.races}", shown_path(matched), notes.join("; ")]
}

// A row needs more room than a value does, to be recognized.
const max_dropped_columns = 80

fn dropped_rows(matched: Match, races: [Race]) -> List<List<Text>> {
  matched.dropped.map(((what, shown), having) => [
    matched.path,
    what,
    unicode.truncate(shown.words().list().join(" "), max_dropped_columns),
    having.keys().sorted().map(race => races[race].name).join(", "),
  ])
}

fn shown_path(matched: Match) -> Text {
  if matched.group.members[0].entry.body is :folder(_) { "{matched.path}/" } else { matched.path }
}

fn left_out(made: Starter, index: Int, race: Race) -> List<List<Text>> {
  var rows = List<List<Text>>()
  add_unmatched(edit rows, race.tree, "", made.matched_paths(index))
  for (path, reason) in race.skipped { rows.push([path, reason]) }
  rows.sorted()
}

// A folder that's left out is listed without what's in it.
fn add_unmatched(edit rows: List<List<Text>>, tree: Tree, folder: Str, matched: Set<Text>) {
  for name, entry in tree {
    path = trees.join(folder, name)
    if not matched.has(path) {
      rows.push([if entry.body is :folder(_) { "{path}/" } else { path }])
    } else if entry.body is :folder(children) {
      add_unmatched(edit rows, children, path, matched)
    }
  }
}
