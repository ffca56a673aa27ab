// Finds the entries that may still name a past race. A permit that only the York races had says
// York in all its versions, so the town isn't a blank there. Only the user knows if it's meant.
import unicode
import ./blanks { Column }
import ./edges
import ./markers
import ./starter { Match, Starter }
import ./stray_bytes
import ./styles { Style }
import ./trees { Entry }
import ./values

// A value of a race's blank that's still written out in an entry.
pub data Leftover { blank: Text, value: Text }

// Each flagged entry's leftovers, by its path, in the order of their blanks' names.
pub type Leftovers = Map<Text, List<Leftover>>

const min_value_chars = 3

pub fn find(made: Starter) -> Leftovers {
  // An entry that's taken from every race has no other race to differ from.
  var sources = Map.of(made.matches, matched => (matched.path, taken_from(matched)))
  sources.retain((_, races) => races.size < made.races.size)
  fewest = sources.map((_, races) => races.size).min() else return Leftovers()

  columns = values.race_blanks(made.races)
  suspects = suspects_of(columns, fewest)
  index = Index.new(suspects.keys())
  var found = Leftovers()
  trees.walk(made.tree, (path, entry) => {
    races = sources.get(path) else return
    var own = List<Leftover>()
    for words in index.values_in(fixed_text(path, entry)) {
      for suspect in suspects.get(words) else panic("only suspects are looked for") {
        column = columns.get(suspect.blank) else panic("a suspect is a blank's value")
        if races.all(race => column.get(race) == suspect.value) { own.push(suspect) }
      }
    }

    if not own.is_empty() { found[path] = own.sorted_by(leftover => leftover.blank) }
  })

  found
}

// Where every race brings its own file, the name is still taken from them all.
fn taken_from(matched: Match) -> Set<Size> {
  having = Set.of(matched.group.members.map(member => member.race))
  sharing = having.difference(Set.of(matched.set_aside))
  if sharing.is_empty() { having } else { sharing }
}

// Has each value that at least `fewest` races had for a blank, where another race's differed. It's
// listed under the words to look for.
fn suspects_of(columns: Map<Text, Column>, fewest: Int) -> Map<Text, List<Leftover>> {
  var suspects = Map<Text, List<Leftover>>()
  for blank, column in columns {
    var counts = Map<Text, Int>()
    for _, value in column { counts.increment(value) }
    values = counts.keys()
    for value, count in counts {
      if not fewest <= count < column.size { continue }
      words = [stray_bytes.bare(value, values), value[..]].first_where(
        text => text.char_count() >= min_value_chars
      ) else continue
      suspects.get_or_insert(words, []).push(Leftover { blank, value })
    }
  }

  suspects
}

// The entry's own name and its text, wording or target. A NUL, which no value has, stands between
// the two and for each marker.
fn fixed_text(path: Str, entry: Entry) -> Text {
  name = without_markers(path.cut_last('/').1 else path)
  text = entry.body.words() else return name
  fixed = without_markers(text)

  // A value that's a whole line is there even if the file has no last line end.
  "{name}\u{0}{if entry.body is :text(_) { edges.ended(fixed) } else { fixed }}"
}

fn without_markers(written: Str) -> Text {
  pieces = markers.parse(written) catch _ { panic("what's written parses back") }
  pieces.map(piece => if piece is :text(text) { text } else { "\u{0}" }).join("")
}

// A sheet may have thousands of blanks, so a text is searched once for all their values. Each
// spelling is listed under its first bytes, and `values` says which value it's of.
data Index { values: List<Text>, by_head: Map<List<u8>, List<Spelling>>, head_sizes: Set<Size> }
data Spelling { text: Text, value: Size }

const max_head_bytes = 32

fn Index.new(take values: List<Text>) -> Index {
  var by_head = Map<List<u8>, List<Spelling>>(), head_sizes = Set<Size>()
  for position, value in values {
    for text in Set.of(Style.all.map(style => style.spell(value))) {
      if not has_words(text) { continue }
      head = text.bytes.first_items(max_head_bytes)
      by_head.get_or_insert(head, []).push(Spelling { text, value: position })
      head_sizes.add(head.size)
    }
  }

  Index { values, by_head, head_sizes }
}

// An indent or a row of dashes names nothing.
fn has_words(text: Str) -> Bool {
  text.chars.any(c => not c.is_space() and not unicode.is_punctuation_or_symbol(c))
}

// Returns the values that the text has as whole words, in any spelling.
fn Index.values_in(self, text: Str) -> List<Text> {
  if @by_head.is_empty() { return [] }

  is_edge = stray_bytes.word_edges(text)
  var found = Set<Size>()
  for start in 0..text.size {
    if not is_edge[start] { continue }
    rest = text.bytes[start..]
    for size in @head_sizes {
      spellings = @by_head.get(rest.first_items(size)) else continue
      for spelling in spellings {
        if is_edge.get(start + spelling.text.size) == true and rest.starts_with(spelling.text) {
          found.add(spelling.value)
        }
      }
    }
  }

  found.map(position => @values[position])
}
