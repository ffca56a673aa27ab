import ./word/documents
import ./word/papers

fn rows_of(rows: [Str]) -> List<Frozen<Area>> {
  documents.read(papers.document(papers.table_of(rows))).outline.inner[0].inner[0].inner
}

// Returns the counterpart of each of York's areas among Bath's, or - for none.
fn paired(york: [Frozen<Area>], bath: [Frozen<Area>]) -> Text {
  known = facts.learn([Map.of_pairs([(0, Text("York")), (1, Text("Bath Spa"))])], 2)
  pairs = pair(Siblings { areas: york, known: known[0] }, Siblings { areas: bath, known: known[1] })
  List.filled_by(york.size, at => pairs.get(at).map(other => "{other}") else "-").join("")
}

// Commas stand between the rows.
fn paired_rows(york: Str, bath: Str) -> Text {
  paired(rows_of(york.split_text(", ")), rows_of(bath.split_text(", ")))
}

test paired_rows {
  "Start|Nine, Ferry|Boats, End|Noon", "End|Noon, Start|Nine" => "1-0"
  "Start|Nine, Ferry|Boats", "Start|Nine, Bus|Coaches"        => "0-"
  "Town, York", "Town, Bath Spa"                              => "01"
  "Start|Old Mill, End|Town Hall", "Start|Town Hall, End|Inn" => "01"
  "9:00|Bags close, x", "y, 9:30|Bags close"                  => "1-"
  "Water|a b, Water|c d", "Water|c e"                         => "-0"
  "1|Mill Road, 2|Canal", "1|Abbey Gate, 2|Park"              => "01"
  "a|b, LA|Start", "a|b, Newcastle upon Tyne|Start"           => "01"
  "St Ives|Start, St Ives|End", "Hull|Start, Hull|End"        => "01"
  "Ann Lee|0123", "Bob Ray|0456"                              => "0"
}

test "runners aren't the same row just because they finished in the same place" {
  (york, bath) = ("Ann Lee", "Bob Ray")
  results = [york, bath].map(name => List.filled_by(13, place => "{place}|{name}").join(", "))
  expect paired_rows(results[0], results[1]) == "-".repeat(13)
}

test "cells go by their places, unless a column was added" {
  cells = rows_of(["a|b|c", "c|d|e", "a|c"]).map(row => row.inner)
  expect paired(cells[0], cells[1]) == "012" and paired(cells[0], cells[2]) == "0-1"
}

type Cell = empty | start | york | nine

test "no row is the counterpart of two, and a table is its own counterpart" (
  york: List<(Cell, Cell)>,
  bath: List<(Cell, Cell)>,
) {
  tables = [york, bath].map(rows => {
    written = [Text("Head")] + rows.map(((a, b)) => "{a.name}|{b.name}".replace("empty", ""))
    rows_of(written.map(row => row[..]))
  })

  known = Facts.new()
  siblings = tables.map(areas => Siblings { areas, known })
  pairs = pair(siblings[0], siblings[1])
  expect Set.of(pairs.values()).size == pairs.size
  own = pair(siblings[0], siblings[0])
  expect own.size == tables[0].size and own.all((position, other) => position == other)
}

test "a few rows with a long town are found among many" {
  tables = ["Hull", "Newcastle upon Tyne"].map(town => {
    List
      .filled_by(40, row => "{if row < 2 { town } else { "Lane {row}" }}|{["a", "b"][row % 2]}")
      .join(", ")
  })

  expect not paired_rows(tables[0], tables[1]).has('-')
}
