// Decides which places share a blank.
import fnv
import ./styles { Style }

// What a place or a blank holds in each row that has it. A row is a past race, or one item of a
// repeated branch in a past race.
pub type Column = Map<Int, Text>

pub data Binding { place: Column, blank: Size, style: Style }

pub type Blanks {
  pub readonly columns: List<Column> = [],
  pub readonly bindings: List<Binding> = [],
  index: Index = Index {},  // It only suggests candidates.
}
  claim every binding in @bindings {
    binding.blank < @columns.size and follows(binding.place, binding.style, @columns[binding.blank])
  }

// The blank's values give the place's, and the place changes whenever the blank does.
spec fn follows(place: Column, style: Style, blank: Column) -> Bool {
  (every row, text in place { blank.get(row) is some(value) and style.spell(value) == text })
    and every row, text in place {
      every other, other_text in place {
        if text == other_text { blank.get(row) == blank.get(other) }
      }
    }
}

// Between any two rows that have both, two places with one blank both change, or neither does.
pub proof fn sharers_vary_together(
  blanks: Blanks,
  first: Size,
  second: Size,
  row: Int,
  other: Int,
) {
  require first < blanks.bindings.size, second < blanks.bindings.size

  spec a = blanks.bindings[first]
  spec b = blanks.bindings[second]
  claim if a.blank == b.blank
      and a.place.has(row)
      and a.place.has(other)
      and b.place.has(row)
      and b.place.has(other) {
    (a.place.get(row) == a.place.get(other)) == (b.place.get(row) == b.place.get(other))
  }
}

pub fn Blanks.new() -> Blanks { Blanks {} }

// Gives the place a blank that it varies with, or else a new one.
pub fn Blanks.bind(edit self, place: Column) {
  claim @bindings.size == (old @bindings).size + 1
    and @bindings[..@bindings.size - 1] == old @bindings
  claim @bindings[@bindings.size - 1].place == place

  (blank, style) = @find(place) else (@columns.size, Style.plain)
  @index.add(place, blank)
  if blank == @columns.size { @columns.push(place) } else { extend(edit @columns[blank], place) }

  @bindings.push(Binding { place, blank, style })
}

// Returns the earliest blank that the place varies with.
pub fn Blanks.find(self, place: Column) -> (Size, Style)? {
  claim if result is some((blank, style)) {
    blank < @columns.size and fits(place, style, @columns[blank])
  }

  for blank in @candidates(place) {
    if not is_seen_to_vary(place, @columns[blank]) { continue }
    for style in Style.all {
      if can_follow(place, style, @columns[blank]) { return (blank, style) }
    }
  }

  none
}

// Agreeing in one race, or in races that were all in one town, shows nothing.
fn is_seen_to_vary(place: Column, blank: Column) -> Bool {
  Set.of(place.filter_map((row, text) => if blank.has(row) { text } else { none })).size >= 2
}

// In a row that the blank has no value for yet, it would take the place's.
fn value_after(blank: Column, row: Int, text: Str) -> Text { blank.get(row) else text }

spec fn fits(place: Column, style: Style, blank: Column) -> Bool {
  (every row, text in place { style.spell(value_after(blank, row, text)) == text })
    and every row, text in place {
      every other, other_text in place {
        if text == other_text {
          value_after(blank, row, text) == value_after(blank, other, other_text)
        }
      }
    }
}

fn can_follow(place: Column, style: Style, blank: Column) -> Bool {
  claim if result { fits(place, style, blank) }

  var value_of = Map<Text, Text>()
  for row, text in place {
    invariant every done, done_text in place {
      if not _rest.has(done) {
        value_of.get(done_text) == value_after(blank, done, done_text)
          and style.spell(value_after(blank, done, done_text)) == done_text
      }
    }

    value = value_after(blank, row, text)
    if style.spell(value) != text { return false }
    if value_of.get(text) is some(earlier) and earlier != value { return false }
    value_of[text] = value
  }

  true
}

fn extend(edit blank: Column, place: Column) {
  claim every row: Int { blank.get(row) == ((old blank).get(row) else place.get(row)) }

  for row, text in place {
    if not blank.has(row) { blank[row] = text }
  }
}

// A value such as 0 can be in thousands of blanks. A place has at least one other value, so it's
// enough to list the first of them.
const max_blanks_listed = 64

// `listed` has blanks by a row and the key of their value there, and `keys` has the reverse.
data Index { listed: Map<(Int, u64), List<Size>> = Map(), keys: Map<(Size, Int), u64> = Map() }

// It's the same however the value is spelled.
fn key_of(text: Str) -> u64 { fnv.hash_64(Style.compact.spell(text.first_bytes(200))) }

fn Index.add(edit self, place: Column, blank: Size) {
  for row, text in place {
    key = key_of(text)
    @keys[(blank, row)] = key
    edit listed = @listed.get_or_insert((row, key), [])
    if listed.size < max_blanks_listed { listed.push_unique(blank) }
  }
}

fn Blanks.candidates(self, place: Column) -> List<Size> {
  keys = place.map((row, text) => (row, key_of(text)))
  var found = Set<Size>()
  for key in keys {
    if @index.listed.get(key) is some(listed) { found.extend(listed) }
  }

  found.retain(blank => keys.all(((row, key)) => (@index.keys.get((blank, row)) else key) == key))
  found.keys().sorted()
}
