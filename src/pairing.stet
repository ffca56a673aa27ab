// Guesses which rows, tables, links and the like are the same in two versions of a document.
import fnv
import ./facts { Facts }
import ./swaps
import ./tokens
import ./word/outline { Area, Kind }
import ./word_keys

// The areas directly inside one area of a version, and that version's facts.
pub data Siblings { areas: [Frozen<Area>], known: read Facts }

// Returns the position among `other` of each of `own` that has a counterpart. No two have the same.
pub fn pair(own: Siblings, other: Siblings) -> Map<Size, Size> {
  var pairs = Map<Size, Size>()
  others = positions_by_kind(other)
  for kind, mine in positions_by_kind(own) {
    theirs = others.get(kind) else continue
    var search = Search { mine, theirs }
    is_plain = mine.size == theirs.size and (mine.size == 1 or kind is :cell)
    if not is_plain {
      search.by_wording(sketches(own, mine), sketches(other, theirs))
    }

    // A row that's merely in the same place may be about anything.
    if search.mine.size == search.theirs.size and (is_plain or kind is not :row) {
      for index, position in search.mine { search.pairs[position] = search.theirs[index] }
    }

    for position, counterpart in search.pairs { pairs[position] = counterpart }
  }

  pairs
}

fn positions_by_kind(siblings: Siblings) -> Map<Kind, List<Size>> {
  var found = Map<Kind, List<Size>>()
  for position, area in siblings.areas {
    found.get_or_insert(if area.kind is :link(_) { :link(none) } else { area.kind }, [])
      .push(position)
  }

  found
}

// All but `wording` have the race's facts masked. `label` is of a row's first cell, or a table's
// first row.
data Sketch { wording: Text, masked: u64, label: u64?, words: Set<u64> }

// In a longer table, a bare number in the first cell is a runner's place, and no label.
const max_numbered_rows = 12

fn sketches(siblings: Siblings, positions: [Size]) -> Map<Size, Sketch> {
  Map.of(positions, position => {
    area = siblings.areas[position]
    wording = area.wording()
    masked = siblings.known.masked_in(wording, :own_word)
    first = if area.kind is :row | :table { area.inner.first()?.wording() else "" } else { "" }
    label = siblings.known.masked_in(first.trim(), :own_word)
    has_label = if positions.size > max_numbered_rows {
      tokens.word_count(label) > 0
    } else {
      label != ""
    }

    (
      position,
      Sketch {
        wording,
        masked: fnv.hash_64(masked),
        label: if has_label { fnv.hash_64(label) } else { none },
        words: Set.of(word_keys.hashes(masked, :pairing)),
      },
    )
  })
}

// `mine` and `theirs` are the positions that aren't paired yet.
data Search { mine: List<Size>, theirs: List<Size>, pairs: Map<Size, Size> = Map() }

// How far to look for a similar row, which keeps the work in step with a table's length.
const reach = 50

fn Search.by_wording(edit self, own: Map<Size, Sketch>, other: Map<Size, Sketch>) {
  @pair_equals(own, other, sketch => fnv.hash_64(sketch.wording))
  @pair_equals(own, other, sketch => sketch.masked)

  var offers = List<(Int, Int, Size, Size)>()
  for index, position in @mine {
    expected = index * @theirs.size / @mine.size
    for near in max(expected - reach, 0)..min(expected + reach + 1, @theirs.size) {
      score = likeness(sketch_at(own, position), sketch_at(other, @theirs[near]))
      if score >= 50 {
        offers.push((-score, (near - expected).abs(), position, @theirs[near]))
      }
    }
  }

  @accept(offers.sorted().map(offer => (offer.2, offer.3)))
  if @mine.is_empty() or @theirs.is_empty() { return }

  // A town that isn't a known fact may be most of a short row's words.
  if @mine is [position]
      and @theirs is [counterpart]
      and differ_in_one_line(sketch_at(own, position), sketch_at(other, counterpart)) {
    return @accept([(position, counterpart)])
  }

  swapped = swaps.between(wordings(own, @mine), wordings(other, @theirs)) else return
  @pair_equals(own, other, sketch => {
    rest = swapped.rest(sketch.wording)
    if tokens.word_count(rest) > 0 { fnv.hash_64(rest) } else { none }
  })
}

// Each of a row's cells has its own lines.
fn differ_in_one_line(a: Sketch, b: Sketch) -> Bool {
  (first, second) = (a.wording.lines(), b.wording.lines())
  if first.size != second.size { return false }

  same = List.filled_by(first.size, at => at).filter(at => first[at] == second[at])
  same.size == first.size - 1 and same.any(at => tokens.word_count(first[at]) > 0)
}

fn wordings(all: Map<Size, Sketch>, positions: [Size]) -> List<Str> {
  from all

  positions.map(position => sketch_at(all, position).wording[..])
}

fn sketch_at(all: Map<Size, Sketch>, position: Size) -> read Sketch {
  all.get(position) else panic("every area is sketched")
}

// The percentage of their words that they share, and 100 more for the same label.
fn likeness(a: Sketch, b: Sketch) -> Int {
  shared = a.words.count(word => b.words.has(word))
  by_words = if shared == 0 { 0 } else { 200 * shared / (a.words.size + b.words.size) }
  by_words + if a.label is not none and a.label == b.label { 100 } else { 0 }
}

// Those with equal keys are paired in order.
fn Search.pair_equals(
  edit self,
  own: Map<Size, Sketch>,
  other: Map<Size, Sketch>,
  key_of: fn(Sketch) -> u64?,
) {
  var waiting = Map<u64, List<Size>>()
  for position in reverse @theirs {
    waiting.get_or_insert(key_of(sketch_at(other, position)) else continue, []).push(position)
  }

  var offers = List<(Size, Size)>()
  for position in @mine {
    edit equals = waiting.get(key_of(sketch_at(own, position)) else continue) else continue
    if equals.pop() is some(counterpart) { offers.push((position, counterpart)) }
  }

  @accept(offers)
}

// The best offers come first.
fn Search.accept(edit self, offers: [(Size, Size)]) {
  var taken = Set<Size>()
  for (position, counterpart) in offers {
    if not @pairs.has(position) and taken.add(counterpart) { @pairs[position] = counterpart }
  }

  @mine.retain(position => not @pairs.has(position))
  @theirs.retain(position => not taken.has(position))
}
