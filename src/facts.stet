// Recognizes a race's own facts, such as its town and year, in any spelling. A first look at the
// races finds them. With that, a second can match york.png with hull.png, and can tell where the
// town ends in new-york-relay.
import fnv
import ./anchors { Landmark }
import ./blanks { Column }
import ./naming
import ./stray_bytes
import ./tokens { Token }

// One race's facts, by the hash of their letters and digits. A fact has the same id in every race.
// An item of a repeat has facts too, and `outer` has those of the race or item that it's in.
pub type Facts {
  ids: Map<u64, u64>,
  prefixes: Set<u64>,
  outer: Frozen<Facts>? = none,
  pub year: Text? = none,  // a race's, even if every race has the same
}

pub fn Facts.new() -> Facts { Facts { ids: Map(), prefixes: Set() } }

// A shorter value, such as 5, turns up by chance too often.
const min_fact_bytes = 3

// `columns` are things that vary from race to race. Returns each race's facts.
pub fn learn(columns: [Column], races: Size) -> List<Facts> {
  var known = List.filled(races, Facts.new())
  usable = columns.filter(column => {
    column.all((_, value) => value.size >= min_fact_bytes)
      and not naming.is_passage(column.values())
  })

  // The shortest go first, so that york-2021 is seen to be made of facts, and not taken for one.
  for id, column in usable.sorted_by(
    column => column.values().sum(value => value.size) / column.size
  ) {
    found = column.map((race, value) => Set.of(known[race].find(value).map(fact => fact.key)))
    if found[0].any(earlier => found.all(ids => ids.has(earlier))) { continue }
    values = column.values()
    for race, value in column {
      known[race].add(value, u64(id))
      bare = stray_bytes.bare(value, values)
      if bare.size >= min_fact_bytes { known[race].add(bare, u64(id)) }
    }
  }

  known
}

// Returns an item's facts, such as a station's location. Its number is masked as any number is.
pub fn of_item(blanks: Map<Text, Text?>, take outer: Frozen<Facts>) -> Facts {
  var own = Facts.new()
  for entry in blanks.entry_list().sorted_by(entry => entry.value?.size else 0) {
    value = entry.value else continue
    is_fact = value.size >= min_fact_bytes
      and not naming.is_passage([value])
      and tokens.word_count(value) > 0
    if is_fact and own.find(value).is_empty() { own.add(value, fnv.hash_64(entry.key)) }
  }

  Facts { ..own, outer }
}

const empty_hash = fnv.hash_64([])

fn Facts.add(edit self, value: Str, id: u64) {
  var hash = empty_hash
  for token in tokens.split(value) {
    if token.is_joiner() { continue }
    for byte in token.folded().bytes {
      hash = fnv.hash_64([byte], hash)
      @prefixes.add(hash)
    }
  }

  if not @ids.has(hash) { @ids[hash] = id }
}

// Returns where the facts are, in order and with no overlaps. A landmark's key is the fact's id.
pub fn Facts.find(self, text: Str) -> List<Landmark> {
  if @ids.is_empty() and @outer is none { return [] }

  all = tokens.split(text)
  var found = List<Landmark>(), free_from = 0
  for index, token in all {
    if token.start < free_from or token.is_joiner() { continue }
    if @longest_at(all[index..]) is some(fact) {
      found.push(fact)
      free_from = fact.end
    }
  }

  found
}

pub fn Facts.is_named_in(self, text: Str) -> Bool {
  not @find(text).is_empty()
    or (stray_bytes.as_spaces(text) is some(spaced) and not @find(spaced).is_empty())
}

fn Facts.longest_at(self, rest: [Token]) -> Landmark? {
  var hash = empty_hash, longest: Landmark? = none
  for token in rest {
    if token.is_joiner() { continue }
    hash = fnv.hash_64(token.folded(), hash)
    if not @prefixes.has(hash) { break }
    if @ids.get(hash) is some(key) {
      longest = Landmark { start: rest[0].start, end: token.end(), key }
    }
  }

  outer = @outer?.longest_at(rest) else return longest
  if longest is some(own) and own.end > outer.end { own } else { outer }
}

// What stands for a fact, so that two races' texts can be compared apart from their facts.
pub type Mask =
  // For whole lines. All facts are alike, since a value that's two of one race's facts has just one
  // of their ids. No text has a NUL, so it's never taken for a line's own words.
  | any_sign
  // For lines that may then be compared word by word. All facts are alike here too, and each is a
  // word, as a town is. Its capital parts it from a word before.
  | any_word
  // For rows that are told apart by their words. Each fact is a different one, so that the town's
  // row isn't the year's. Its id is spelled in letters, since digits would be a token of their own.
  | own_word
  // For names, where york.png mustn't match 2021.png. No name has a slash.
  | own_in_name

fn Mask.text(self, id: u64) -> Text {
  match self {
    :any_sign => "\u{0}"
    :any_word => "Fact"
    :own_word => " fact" + "{id}".bytes.map(digit => "{Char(digit - '0' + 'a')}").join("") + " "
    :own_in_name => "/{id}/"
  }
}

pub fn Facts.masked_in(self, text: Str, mask: Mask) -> Text { masked(text, @find(text), mask) }

// Returns the text with each of the facts that were `found` in it replaced by its mask.
pub fn masked(text: Str, found: [Landmark], mask: Mask) -> Text {
  var output = "", at = 0
  for fact in found {
    output.add(text[at..fact.start] + mask.text(fact.key))
    at = fact.end
  }

  output + text[at..]
}

expect Mask.all.map(mask => mask.text(20)) == ["\u{0}", "Fact", " factca ", "/20/"]

test "facts are found in any spelling, but not inside a word or as part of another" {
  pairs = [("São Paulo 2021", "Hull 2022"), ("São Paulo", "Hull"), ("2021", "2022"), ("5", "10")]
  known =
    learn(pairs.map(((first, second)) => Map.of_pairs([(0, Text(first)), (1, Text(second))])), 2)
  text = "SAO_PAULO 2021, saopaulo5 São Paulos 20212 Hull"
  expect known[0].masked_in(text, :own_in_name) == "/1/ /0/, /1/5 São Paulos 20212 Hull"
}
