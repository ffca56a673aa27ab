// Finds the words that one version of a text has in place of another's, line after line, as it has
// its town. That works before any fact is known, and for a town that's too short to be one.
import ./naming
import ./word_keys

pub type Swaps { words: Set<Text> }

// Returns none if no such words tell the two sets of lines apart.
pub fn between(first: [Str], second: [Str]) -> Swaps? {
  var surplus = Map<Text, Int>()
  for line in first {
    for word in word_keys.folded(line) { surplus.increment(word) }
  }

  for line in second {
    for word in word_keys.folded(line) { surplus.get_or_insert(word, 0) -= 1 }
  }

  // Two long texts that have nothing to do with each other use most words unequally often.
  often = max(2, first.size / 8)
  surplus.retain((word, count) => count.abs() >= if naming.is_year(word) { 1 } else { often })

  // A tick or a bullet is no town.
  letters = surplus.keys()
    .sum(word => word.bytes.count(byte => byte.is_letter() or byte.is_digit() or byte > 127))
  if letters < 2 { none } else { Swaps { words: Set.of(surplus.keys()) } }
}

// Returns the line without the swapped words, any year or its spacing, to compare with others.
pub fn Swaps.rest(self, line: Str) -> Text {
  word_keys.folded(line).filter(word => not @words.has(word) and not naming.is_year(word)).join(" ")
}

fn are_alike(first: Str, second: Str) -> Bool {
  (own, other) = (first.split_text(", "), second.split_text(", "))
  found = between(own, other) else return false
  own.map(line => found.rest(line)) == other.map(line => found.rest(line))
}

test are_alike {
  "York start, YORK end", "St Ives start, st-ives end"       => true
  "York start, York end", "New York start, New York end"     => true
  "東京の朝, 東京の夜", "大阪の朝, 大阪の夜"                 => true
  "York to Bath, York at Bath", "Bath to Bath, Bath at Bath" => true
  "won 2023, won 2024", "won 2024, won 2025"                 => true
  "York start, York end", "Bath cups, Bath cones"            => false
  "[ ] cups, [ ] cones", "[x] cups, [x] cones"               => false
  "cups, cones", "hats, maps"                                => false
}
