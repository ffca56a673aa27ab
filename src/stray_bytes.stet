// A byte that isn't UTF-8 may be a letter, as in Windows-1252's Köln, or may end a word, as in its
// York’s. `tokens` takes it for a letter, so that no blank cuts a word in two. But looking for an
// old town has to allow for both, and this module has the three ways that it does.
import ./tokens

fn is_stray(c: Char) -> Bool { Int(c) is 0x10fe80..=0x10feff }

// For the town itself. A blank's values show which such bytes are no part of it. Returns the
// value without what all the `others` have too beyond one, as York’s and Bath’s do.
pub fn bare(value: Str, others: [Text]) -> Str {
  var head = value.size, tail = value.size
  for other in others {
    most = min(value.size, other.size)
    var ahead = 0, behind = 0
    while ahead < most and other[ahead] == value[ahead] { ahead += 1 }
    while behind < most and other[other.size - 1 - behind] == value[value.size - 1 - behind] {
      behind += 1
    }

    (head, tail) = (min(head, ahead), min(tail, behind))
  }

  var start = 0, at = 0
  for c in value.chars {
    if is_stray(c) and at >= value.size - tail { break }
    at += c.utf8_size()
    if is_stray(c) and at <= head { start = at }
  }

  value[start..at]
}

// For the flags, which look for a value's very bytes, so each such byte can be taken either way.
// Says for each position, including the end, whether a word may begin or end there.
pub fn word_edges(text: Str) -> List<Bool> {
  var is_edge = List.filled(text.size + 1, true), line_start = 0
  for line in text.split('\n') {
    for token in tokens.split(line) {
      for at in token.start + 1..token.end() { is_edge[line_start + at] = false }
    }

    line_start += line.size + 1
  }

  var at = 0
  for c in text.chars {
    end = at + c.utf8_size()
    if is_stray(c) { (is_edge[at], is_edge[end]) = (true, true) }
    at = end
  }

  is_edge
}

// For facts, which are found by whole tokens, so a text is tried again with all such bytes as
// spaces. Returns none if it has none.
pub fn as_spaces(text: Str) -> Text? {
  if not text.chars.any(c => is_stray(c)) { return none }

  var spaced = ""
  for c in text.chars {
    spaced.push_char(if is_stray(c) { ' ' } else { c })
  }

  spaced
}
