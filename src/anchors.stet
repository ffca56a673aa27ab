// Finds the landmarks that several versions of a text have in the same order.

// A stretch of one version. Landmarks with equal keys may be the same place. A key is only a hash,
// so a collision can spoil an alignment, but not what the pattern spells.
pub data Landmark { start: Int, end: Int, key: u64 }

// One landmark in each version.
pub type Anchor = List<Landmark>

// A key is used only if every version has it equally often, and then its first uses are paired,
// its second uses, and so on. With `only_unique`, it has to be there just once.
pub fn find(versions: [List<Landmark>], only_unique: Bool) -> List<Anchor> {
  first = versions.first() else return []
  counts = key_counts(first)
  var anchors: List<Anchor> = first
    .filter(landmark => not only_unique or counts.get(landmark.key) == 1)
    .map(landmark => [landmark])

  var usable = Set.of(anchors.map(anchor => anchor[0].key))
  for version in versions[1..] {
    own_counts = key_counts(version)
    usable.retain(key => own_counts.get(key) == counts.get(key))
  }

  anchors.retain(anchor => usable.has(anchor[0].key))
  for version in versions[1..] {
    var waiting = Map<u64, List<Landmark>>()
    for landmark in version.reversed() {
      if usable.has(landmark.key) { waiting.get_or_insert(landmark.key, []).push(landmark) }
    }

    for edit anchor in anchors {
      edit uses_left = waiting.get(anchor[0].key) else panic("a usable key is in every version")
      anchor.push(uses_left.pop() else panic("every version has a usable key equally often"))
    }
  }

  for version in 1..versions.size {
    kept = longest_rise(anchors.map(anchor => anchor[version].start))
    if kept.size < anchors.size { anchors = kept.map(index => anchors[index]) }
  }

  anchors
}

fn key_counts(landmarks: [Landmark]) -> Map<u64, Int> {
  var counts = Map<u64, Int>()
  for landmark in landmarks { counts.increment(landmark.key) }
  counts
}

// Returns the positions of a longest increasing subsequence, by patience sorting.
fn longest_rise(numbers: [Int]) -> List<Int> {
  var tops = List<Int>(), previous = List<Int?>()
  for index, number in numbers {
    pile = tops.partition_point(top => numbers[top] < number)
    previous.push(tops.get(pile - 1))
    if pile == tops.size { tops.push(index) } else { tops[pile] = index }
  }

  var rise = List<Int>(), next: Int? = tops.last()
  while next is some(index) {
    rise.push(index)
    next = previous[index]
  }

  rise.reversed()
}

fn letters(text: Str) -> List<Landmark> {
  List.filled_by(text.size, at => Landmark { start: at, end: at + 1, key: text[at] })
}

fn shared_letters(texts: [Str], only_unique: Bool) -> Text {
  found = find(texts.map(text => letters(text)), only_unique)
  found.map(anchor => texts[0][anchor[0].start..anchor[0].end]).join("")
}

expect shared_letters(["abcd", "dabc", "axbcd"], true) == "abc"
expect shared_letters(["a,b,c", "a,,c"], true) == "ac"
expect shared_letters(["a,b,c", "a,,c"], false) == "a,,c"
expect shared_letters(["a,b,c", "a,c"], false) == "ac"

test "anchors have one key, and rise in every version" (
  versions: List<List<Bool?>>,
  only_unique: Bool,
) {
  texts = versions.map(
    version => version
      .map(x => match x {
        none => "a"
        some(true) => "b"
        some(false) => "c"
      })
      .join("")
  )
  found = find(texts.map(text => letters(text)), only_unique)
  for index, anchor in found {
    expect anchor.size == texts.size and anchor.all(landmark => landmark.key == anchor[0].key)
    if index > 0 {
      for version, landmark in anchor { expect found[index - 1][version].end <= landmark.start }
    }
  }
}
