// Gathers entries that look alike, whatever their names: files by their words, and folders by the
// names in them.
import fnv
import ./names
import ./quorum { Member }
import ./trees { Body }
import ./word_keys

// Returns sets of positions in `members`, each in order. Every member is in one.
pub fn clusters(members: [Member]) -> List<List<Int>> {
  var namesakes = Map<Text, List<Int>>()
  for index, member in members {
    namesakes.get_or_insert(names.pattern(member), []).push(index)
  }

  var found = List<Cluster>(), by_feature = Map<u64, List<Int>>()
  for _, positions in namesakes {
    sketch = sketch_of(positions.first_items(max_samples).map(index => members[index]))
    probes = sketch.features.first_items(max_probes)
    var candidates = Set<Int>()
    for feature in probes {
      if by_feature.get(feature) is some(ids) { candidates.extend(ids) }
    }

    alike = candidates.keys().filter(id => are_alike(sketch, found[id].first))
    if alike.max_by(id => overlap(sketch, found[id].first)) is some(best) {
      found[best].positions.extend(positions)
      continue
    }

    for feature in probes {
      edit ids = by_feature.get_or_insert(feature, [])
      if ids.size < max_samples { ids.push(found.size) }
    }

    found.push(Cluster { first: sketch, positions })
  }

  found.map(cluster => cluster.positions.sorted())
}

data Cluster { first: Sketch, positions: List<Int> }

// These keep the work in step with the number of entries, where comparing every pair wouldn't.
const max_samples = 8
const max_probes = 16
const max_features = 128
const max_sampled_bytes = 32_768

// `features` are the smallest hashes, in order, which makes them a fair sample of all.
data Sketch { category: Text, name_words: Set<u64>, features: List<u64> }

fn sketch_of(namesakes: [Member]) -> Sketch {
  first = namesakes[0]
  name_words = names.words(first).flat_map(word => word_hashes(word))
  features = usual(namesakes.map(member => features_of(member))).keys().sorted()
  Sketch {
    category: names.category(first),
    name_words: Set.of(name_words),
    // Pictures and empty folders have only their names to go by.
    features: if features.is_empty() {
      name_words.first_items(1)
    } else {
      features.first_items(max_features)
    },
  }
}

// Returns what more than half of the sets have.
pub fn usual(sets: [Set<u64>]) -> Set<u64> {
  var counts = Map<u64, Int>()
  for set in sets {
    for hash in set { counts.increment(hash) }
  }

  Set.of(counts.filter_map((hash, count) => if 2 * count > sets.size { hash } else { none }))
}

fn features_of(member: Member) -> Set<u64> {
  var features = Set<u64>()
  match member.entry.body {
    :folder(children) => {
      own_words = word_hashes(member.name)
      for name, _ in children {
        words = word_hashes(name.cut_last('.').0).filter(word => not own_words.has(word))
        features.extend(if words.is_empty() { word_hashes(name).last_items(1) } else { words })
      }
    }
    :text(_) | :link(_) | :document(_) => for line in sample(member.entry.body).split('\n') {
      words = word_hashes(line)
      features.extend(words)

      // The first word counts twice, since in a form it's the label.
      if words.first() is some(label) { features.add(fnv.hash_64(label.le_bytes())) }
    }
    :binary(_) => {}
  }

  features
}

// The start of a long file says enough about what kind of file it is.
pub fn sample(body: Body) -> Str { (body.words() else "").first_bytes(max_sampled_bytes) }

pub fn word_hashes(text: Str) -> List<u64> { word_keys.hashes(text, :likening) }

// Entries with a word of their names in common need less else.
fn are_alike(a: Sketch, b: Sketch) -> Bool {
  a.category == b.category
    and overlap(a, b) >= if a.name_words.has_any(b.name_words) { 20 } else { 33 }
}

// Estimates what percentage of the features that either has, both have.
fn overlap(a: Sketch, b: Sketch) -> Int {
  var in_a = 0, in_b = 0, seen = 0, shared = 0
  while seen < max_features and (in_a < a.features.size or in_b < b.features.size) {
    (x, y) = (a.features.get(in_a) else u64.max_value(), b.features.get(in_b) else u64.max_value())
    if x <= y { in_a += 1 }
    if y <= x { in_b += 1 }
    if x == y { shared += 1 }
    seen += 1
  }

  if seen == 0 { 0 } else { 100 * shared / seen }
}
