// Several versions of one text, as the parts that they share and the parts where they vary.

// `varies` has a text for each version.
pub type Part = same(Text) | varies(List<Text>)

// How many bytes of each version go into one part.
pub type Widths = List<Size>

spec fn part_in(part: Part, version: Int) -> [u8] {
  match part {
    :same(text) => text.bytes
    :varies(texts) => if 0 <= version < texts.size { texts[version].bytes } else { [] }
  }
}

pub spec fn spelled(parts: [Part], version: Int) -> [u8] {
  last = parts.last() else return []
  spelled(parts[..parts.size - 1], version) + part_in(last, version)
}

// Cuts the versions into parts of these widths, and a last part for whatever is left. The widths
// come from guesswork, so nothing that's claimed here depends on them.
pub fn cut(versions: [Str], columns: [Widths]) -> List<Part> {
  require versions.size > 0

  // Each version can be put together again, byte for byte.
  claim every version in 0..versions.size { spelled(result, version) == versions[version].bytes }

  var parts = List<Part>(), rests = copy versions
  for widths in columns {
    invariant rests.size == versions.size
    invariant every version in 0..versions.size {
      spelled(parts, version) + rests[version].bytes == versions[version].bytes
    }

    add(edit parts, List.filled_by(rests.size, version => rests[version][..widths[version]]))
    rests = List.filled_by(rests.size, version => rests[version][widths[version]..])
  }

  add(edit parts, rests)
  parts
}

fn add(edit parts: List<Part>, texts: [Str]) {
  require texts.size > 0
  claim every version in 0..texts.size {
    spelled(parts, version) == spelled(old parts, version) + texts[version].bytes
  }

  if texts.any(text => text != texts[0]) {
    parts.push(:varies(texts.map(text => Text(text))))
  } else if edit parts.last() is some(:same(text)) {
    text.add(texts[0])
  } else if not texts[0].is_empty() {
    parts.push(:same(texts[0]))
  }
}

expect cut(["in York.", "in Bath Spa."], [[2, 2], [1, 1], [4, 8]])
  == [:same("in "), :varies(["York", "Bath Spa"]), :same(".")]

expect cut(["", ""], []) == []
