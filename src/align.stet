// Lines up several versions of a name or a text, to find what they share.
//
// Each level looks for one kind of landmark that all versions have, from the surest kind to the
// vaguest, and hands the gaps between them to the next level. What no level explains varies.
import fnv
import ./anchors { Anchor, Landmark }
import ./edges { without_end }
import ./facts { Facts }
import ./patterns { Part, Widths }
import ./tokens
import ./word_keys

// One stretch of each version.
type Region = List<Str>

type LineLevel = identical_lines | identical_but_for_facts | lines_with_same_words
type TokenLevel = words | numbers | separators

// A line that's repeated in the whole text may be unique in a gap, so a level may have two turns.
const line_levels: List<LineLevel> = [
  :identical_lines,
  :identical_but_for_facts,
  :identical_but_for_facts,
  :lines_with_same_words,
  :lines_with_same_words,
]

// With more different places than this, the text is data, such as results or a GPS track, and one
// blank for all of it is of more use.
const max_places_in_line = 32
const max_places_in_block = 12

// `known` has the facts of each version's race.
pub fn align(versions: [Str], known: [Frozen<Facts>]) -> List<Part> {
  require versions.size > 0, known.size == versions.size
  claim every version in 0..versions.size {
    patterns.spelled(result, version) == versions[version].bytes
  }

  var aligner = Aligner { known: copy known }
  aligner.lines(versions, line_levels)
  patterns.cut(versions, aligner.columns.map(column => widths(column)))
}

// Where the texts of a part that varies have their line ends.
pub type LineEnds =
  | within_line  // "x": they have none
  | after_each   // "x\ny\n": they're whole lines
  | between      // "x\ny": the last line's end comes after the part
  | before_each  // "\nx\ny": so it does here, and they begin with the end of the line before

// `line_ends` has one for each of the parts that vary.
pub data Aligned { parts: List<Part>, line_ends: List<LineEnds> }

// As `align`, for paragraphs that have a line end between each two. They're lined up as whole
// lines, though the last has no end that a blank could take.
pub fn align_paragraphs(versions: [Str], known: [Frozen<Facts>]) -> Aligned {
  require versions.size > 0, known.size == versions.size
  claim every version in 0..versions.size {
    patterns.spelled(result.parts, version) == versions[version].bytes
  }

  ended = versions.map(text => "{text}\n")
  parts = align(ended.map(text => text[..]), known)
  last_shared = parts.find_last_where(part => part is :same(_)) else panic("all have a line end")
  var columns = List<Widths>(), line_ends = List<LineEnds>()
  for part in parts[..last_shared + 1] {
    match part {
      :same(text) => columns.push(List.filled(versions.size, Size(text.size)))
      :varies(texts) => {
        columns.push(texts.map(text => Size(text.size)))
        line_ends.push(line_ends_of(texts))
      }
    }
  }

  // Some version stops at the last shared line end, so it's the one that was added. The others'
  // extra lines begin with it.
  for edit width in columns[last_shared] { width -= 1 }
  if last_shared < parts.size - 1 {
    line_ends.push(extra_line_ends(versions, columns))
  } else if columns[last_shared][0] == 0 and line_ends.last() is some(:after_each) {
    // Only an empty paragraph follows these lines. With no end of its own, it counts as their last.
    line_ends[line_ends.size - 1] = :between
  }

  Aligned { parts: patterns.cut(versions, columns), line_ends }
}

fn line_ends_of(texts: [Text]) -> LineEnds {
  if not texts.any(text => text.has('\n')) { return :within_line }
  if texts.all(text => text.is_empty() or text.ends_with("\n")) { :after_each } else { :between }
}

// For the lines that come after the `columns`. An empty paragraph is nothing but its line end, so
// lines that begin with that have all of it, as their first.
fn extra_line_ends(versions: [Str], columns: [Widths]) -> LineEnds {
  for version, text in versions {
    before = text[..columns.sum(column => column[version])]
    if not before.is_empty() and not before.ends_with("\n") { return :before_each }
  }

  :between
}

fn widths(region: [Str]) -> Widths { region.map(text => Size(text.size)) }

// The columns so far, which spell the start of each version.
data Aligner { known: List<Frozen<Facts>>, columns: List<Region> = [] }

fn is_uniform(region: [Str]) -> Bool { region.all(text => text == region[0]) }

fn Aligner.emit(edit self, take region: Region) {
  if region.any(text => not text.is_empty()) { @columns.push(region) }
}

fn Aligner.lines(edit self, region: [Str], levels: [LineLevel]) {
  from region

  if is_uniform(region) { return @emit(copy region) }

  (before, middle, after) = trim(region, text => text.split_inclusive('\n'))
  @emit(before)
  if levels.first() is some(level) {
    (gaps, matches) = divide(middle, line_anchors(middle, level, @known))
    for index, gap in gaps {
      @lines(gap, levels[1..])
      if matches.get(index) is some(line) { @line(line) }
    }
  } else {
    @block(middle)
  }

  @emit(after)
}

// Lines with no landmarks are paired in order if they can be, and are otherwise one passage.
fn Aligner.block(edit self, region: [Str]) {
  from region

  lines = region.map(text => text.split_inclusive('\n'))
  count = lines[0].size
  if lines.any(version => version.size != count) { return @passage(region) }
  if count == 1 { return @line(region) }

  start = @columns.size
  for index in 0..count { @line(lines.map(version => version[index])) }
  places = @places_since(start)
  if places.size > max_places_in_block or places.any(place => place.any(text => is_prose(text))) {
    @columns.truncate(start)
    @passage(region)
  }
}

fn is_prose(text: Str) -> Bool { tokens.word_count(text) > 6 }

// The last line end is kept out of a passage, so that its blank has a line to itself.
fn Aligner.passage(edit self, region: [Str]) {
  from region

  ending = ["\r\n", "\n"].first_where(end => region.all(text => text.ends_with(end))) else ""
  @emit(region.map(text => text[..text.size - ending.size]))
  @emit(region.map(text => text[text.size - ending.size..]))
}

// A carriage return is a place of its own, or it would be taken for part of a town that ends a
// line.
fn Aligner.line(edit self, region: [Str]) {
  from region

  if not region.all(text => text.ends_with("\n")) { return @within_line(region) }

  @within_line(region.map(text => without_end(text)))
  @emit(region.map(text => text[without_end(text).size..text.size - 1]))
  @emit(region.map(text => text[text.size - 1..]))
}

fn Aligner.within_line(edit self, region: [Str]) {
  from region

  if is_uniform(region) { return @emit(copy region) }

  // Facts are found before anything is trimmed, or New York and New Haven would lose their "New".
  start = @columns.size
  landmarks = List.filled_by(region.size, version => @known[version].find(region[version]))
  (gaps, matches) = divide(region, anchors.find(landmarks, only_unique: false))
  for index, gap in gaps {
    @tokens(gap, TokenLevel.all)
    if matches.get(index) is some(fact) { @emit(fact) }
  }

  if @places_since(start).size > max_places_in_line {
    @columns.truncate(start)
    @passage(region)
  }
}

fn Aligner.places_since(self, start: Int) -> Set<List<Text>> {
  varying = @columns[start..].filter(column => {
    not is_uniform(column) and not column.all(text => text is "" | "\r")
  })

  Set.of(varying.map(column => column.map(text => Text(text))))
}

fn Aligner.tokens(edit self, region: [Str], levels: [TokenLevel]) {
  from region

  if is_uniform(region) { return @emit(copy region) }

  (before, middle, after) = trim(region, text => tokens.split(text).map(token => token.text))
  @emit(before)
  if levels.first() is some(level) {
    (gaps, matches) = divide(middle, token_anchors(middle, level))
    for index, gap in gaps {
      @tokens(gap, levels[1..])
      if matches.get(index) is some(token) { @emit(token) }
    }
  } else {
    @emit(middle)
  }

  @emit(after)
}

// Splits off the whole units that all versions start with, and those that they end with.
fn trim(region: [Str], units_of: fn(Str) -> List<Str>) -> (Region, Region, Region) {
  first = units_of(region[0])
  var leading = first.size, trailing = first.size, fewest = first.size
  for text in region[1..] {
    units = units_of(text)
    fewest = min(fewest, units.size)
    var ahead = 0, behind = 0
    while ahead < min(leading, fewest) and units[ahead] == first[ahead] { ahead += 1 }
    while behind < min(trailing, fewest)
        and units[units.size - 1 - behind] == first[first.size - 1 - behind] {
      behind += 1
    }

    (leading, trailing) = (ahead, behind)
  }

  head = first[..leading].sum(unit => unit.size)
  tail = first.last_items(min(trailing, fewest - leading)).sum(unit => unit.size)
  (
    region.map(text => text[..head]),
    region.map(text => text[head..text.size - tail]),
    region.map(text => text[text.size - tail..]),
  )
}

// Returns the gaps around the anchors, and what's at each anchor.
fn divide(region: [Str], found: [Anchor]) -> (List<Region>, List<Region>) {
  gaps = List.filled_by(found.size + 1, index => List.filled_by(region.size, version => {
    start = if index == 0 { 0 } else { found[index - 1][version].end }
    end = if index == found.size { region[version].size } else { found[index][version].start }
    region[version][start..end]
  }))

  matches = found.map(anchor => List.filled_by(region.size, version => {
    region[version][anchor[version].start..anchor[version].end]
  }))

  (gaps, matches)
}

fn line_anchors(region: [Str], level: LineLevel, known: [Frozen<Facts>]) -> List<Anchor> {
  match level {
    :identical_lines => unique_lines(region, (_, line) => {
      if line.is_blank() { none } else { fnv.hash_64(line) }
    })
    :identical_but_for_facts => unique_lines(region, (version, line) => {
      if line.is_blank() { return none }
      fnv.hash_64(known[version].masked_in(line, :any_sign))
    })
    :lines_with_same_words => {
      shared = shared_words(region)
      found = unique_lines(region, (_, line) => key_of_words(line, shared))

      // In long lists, a few lines resemble each other by chance.
      fewest_lines = region.map(text => text.count("\n")).min() else 0
      if found.size * 4 >= fewest_lines { found } else { only_at_edges(region, found) }
    }
  }
}

// `key_of` gets a version's position and one of its lines, without its end.
fn unique_lines(region: [Str], key_of: fn(Int, Str) -> u64?) -> List<Anchor> {
  landmarks = List.filled_by(region.size, version => {
    var found = List<Landmark>(), start = 0
    for line in region[version].split_inclusive('\n') {
      end = start + line.size
      if key_of(version, without_end(line)) is some(key) {
        found.push(Landmark { start, end, key })
      }

      start = end
    }

    found
  })

  anchors.find(landmarks, only_unique: true)
}

fn shared_words(region: [Str]) -> Set<u64> {
  var shared = vocabulary(region[0])
  for text in region[1..] { shared = shared.intersection(vocabulary(text)) }
  shared
}

fn vocabulary(text: Str) -> Set<u64> {
  var words = Set<u64>()
  for line in text.split('\n') { words.extend(word_keys.hashes(line, :aligning)) }
  words
}

fn key_of_words(line: Str, shared: Set<u64>) -> u64? {
  var key: u64? = none
  for word in word_keys.hashes(line, :aligning) {
    if shared.has(word) { key = fnv.hash_64(word.le_bytes(), key else 0) }
  }

  key
}

// Keeps the anchors that follow the region's start with no gap, and those that lead to its end.
fn only_at_edges(region: [Str], found: [Anchor]) -> List<Anchor> {
  has_gap = divide(region, found).0.map(gap => gap.any(text => not text.is_blank()))
  first = has_gap.find(true) else return found
  last = has_gap.find_last_where(is_gap => is_gap) else panic("there's a first gap")
  found[..first] + found[last..]
}

// Spaces, hyphens and periods aren't here, since they're found inside the names of towns.
const separators = ascii_set(",;:/\\|=\"()[]<>\t")

fn token_anchors(region: [Str], level: TokenLevel) -> List<Anchor> {
  versions = region.map(text => tokens.split(text))
  landmarks = versions.map(version => version.filter_map(token => {
    key: u64 = match level {
      :words if token.kind is :word => fnv.hash_64(token.text)
      :numbers if token.kind is :number => 0
      :separators if separators.has(token.text[0]) => token.text[0]
      else => return none
    }

    Landmark { start: token.start, end: token.end(), key }
  }))

  // Two unrelated sentences have a "the" or a comma in common by chance.
  found = anchors.find(landmarks, only_unique: false)
  most_words = versions.map(version => version.count(token => token.kind is :word)).max() else 0
  if most_words <= 4 * found.size + 3 { found } else { [] }
}
