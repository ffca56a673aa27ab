// The rows that blanks have values in. The first are the past races, and each of the others is an
// item of a repeat, such as one race's third water station.
import ./blanks { Column }

// `items` has the repeat's rows for each row that it's inside.
pub data Repeat { name: Text, is_folder: Bool, items: Map<Int, List<Int>> }

data Item { parent: Int, repeat: Size }

// The name is part of it only if the labels don't show that two repeats vary together.
data RepeatKey { labels: List<(Int, Text)>, name: Text? }

pub type Rows {
  pub readonly races: Size,
  pub readonly repeats: List<Repeat> = [],
  items: List<Item> = [],
  known: Map<RepeatKey, Size> = Map(),
}

pub fn Rows.new(races: Size) -> Rows { Rows { races } }

pub fn Rows.count(self) -> Int { @races + @items.size }

// Returns none for a race.
pub fn Rows.repeat_of(self, row: Int) -> Size? {
  claim result == @holder(row)

  @items.get(row - @races)?.repeat
}

pub spec fn Rows.holder(self, row: Int) -> Size? {
  if 0 <= row - @races < @items.size { @items[row - @races].repeat } else { none }
}

// The repeat that this one is directly inside, if any.
pub fn Rows.around(self, repeat: Size) -> Size? { @repeat_of(@repeats[repeat].items.key_at(0)) }

// `labels` has each item's parent row, and what tells it from the others. Branches with the same
// labels, such as a folder and a sign for each station, are one repeat and share their rows. It
// takes its name from the folder.
pub fn Rows.add_repeat(edit self, name: Str, is_folder: Bool, labels: List<(Int, Text)>) -> Size {
  lists = Set.of(labels.chunks_by(label => label.0).map(run => run.map(label => label.1)))
  key = RepeatKey { labels, name: if lists.size == 1 { name } else { none } }
  if @known.get(key) is some(known) {
    edit earlier = @repeats[known]
    if is_folder and not earlier.is_folder { (earlier.name, earlier.is_folder) = (name, true) }
    return known
  }

  repeat = @repeats.size
  var items = Map<Int, List<Int>>()
  for (parent, _) in labels {
    items.get_or_insert(parent, []).push(@count())
    @items.push(Item { parent, repeat })
  }

  @repeats.push(Repeat { name, is_folder, items })
  @known[key] = repeat
  repeat
}

// A place's values, as those of the rows that are this many levels further out.
pub data Reading { levels: Size, column: Column }

// The row that holds this one, so many levels out. There's none beyond a race.
pub spec fn Rows.outer(self, row: Int, levels: Int) -> Int? {
  if levels <= 0 { return row }
  if not 0 <= row - @races < @items.size { return none }
  @outer(@items[row - @races].parent, levels - 1)
}

// Each of the place's values is in the reading, under the row that holds its own, and no other is.
pub spec fn Rows.is_reading(self, reading: Reading, place: Column) -> Bool {
  (every row, text in place {
    @outer(row, reading.levels) is some(outer) and reading.column.get(outer) == text
  })
    and every outer, _ in reading.column {
      any row, _ in place { @outer(row, reading.levels) == outer }
    }
}

// Returns the ways to read a place, from the innermost. A year that's the same at all of a race's
// stations belongs to the race. A place that only one station in each race has could belong to
// either, and so has two readings.
pub fn Rows.readings(self, place: Column) -> List<Reading> {
  claim result.size > 0 and every reading in result { @is_reading(reading, place) }

  own = Reading { levels: 0, column: place }
  lifted = @lift(place) else return [own]
  outer = @readings(lifted).map(reading => Reading { ..reading, levels: reading.levels + 1 })
  if outer[0].column.size < place.size { outer } else { [own] + outer }
}

// Returns the place's value in each parent row, or none if it has no parent or one has two.
fn Rows.lift(self, place: Column) -> Column? {
  claim if result is some(column) {
    (every row, text in place {
      @outer(row, 1) is some(parent) and column.get(parent) == text
    })
      and every parent, _ in column {
        any row, _ in place { @outer(row, 1) == parent }
      }
  }

  var lifted = Column()
  for row, text in place {
    parent = (try @items.get(row - @races)).parent
    if lifted.get_or_insert(parent, text) != text { return none }
  }

  if lifted.is_empty() { none } else { lifted }
}
