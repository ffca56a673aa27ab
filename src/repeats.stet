// Decides which look-alike entries are items of one repeated branch, such as a folder for each
// water station. A repeat keeps only what all its items share, so the aim is not to fold together
// entries whose own names or words belong in the starter.
import fnv
import ./letters
import ./likeness
import ./names
import ./quorum { Member, Quorum }
import ./trees { Entry }

// Look-alikes that share fewer words than this, such as folders with only a .gitkeep, are known by
// their names alone.
const min_shared_words = 4

// An entry that has this many words of its own in every race is worth keeping, however much it
// shares with its neighbors. A binary file counts as that many.
const words_worth_keeping = 30

// `cluster` is in the order of its rows. Returns the repeat's items among it, if there are any.
pub fn find(cluster: [Member], quorum: Quorum) -> List<Member> {
  if races_with_several(cluster, quorum, 2) == 0 { return [] }

  materials = cluster.map(member => material_of(member.entry))
  shared = likeness.usual(materials)
  items = choose(without_individuals(cluster, materials, shared, quorum), shared, quorum)
  if items.is_empty() { return [] }

  // The letters leave last, so that the others are the same repeat with them or without.
  apart = letters.find(cluster, quorum)
  if apart.is_empty() { return items }
  rest = items.filter(item => not apart.has(item.id()))
  if is_widespread(rest, quorum) { rest } else { choose(rest, shared, quorum) }
}

// Goes by the entries' names, and by how much they share.
fn choose(alike: [Member], shared: Set<u64>, quorum: Quorum) -> List<Member> {
  (numbered, unnumbered) = split_by_numbering(alike)
  changing = count_changing(unnumbered, alike)
  if is_widespread(alike, quorum) and 2 * changing >= unnumbered.size { return alike }
  if races_with_several(numbered, quorum, 2) > 0 and quorum.is_met(numbered) { return numbered }
  if not is_widespread(alike, quorum) or shared.size < min_shared_words { return [] }

  // The names are much the same in every race, as when the course doesn't change.
  are_subfolders = alike[0].entry.body is :folder(_) and alike[0].path.has('/')
  is_open_list = changing > 0 and races_with_several(alike, quorum, 3) > 0
  if are_subfolders or is_open_list { alike } else { [] }
}

// One race's budget and its copy of that budget aren't a pattern.
fn is_widespread(members: [Member], quorum: Quorum) -> Bool {
  races_with_several(members, quorum, 2) >= min(2, quorum.needed)
}

// Counts the races in which one folder has at least `count` of these.
fn races_with_several(members: [Member], quorum: Quorum, count: Int) -> Int {
  runs = members.chunks_by(member => member.row)
  quorum.race_count(runs.filter_map(run => if run.size >= count { run[0] } else { none }))
}

// Leaves out an entry that has more in common with its namesakes in other races than with its
// neighbors, such as day-1.txt beside a quite different day-2.txt.
fn without_individuals(
  cluster: [Member],
  materials: [Set<u64>],
  shared: Set<u64>,
  quorum: Quorum,
) -> List<Member> {
  var families = Map<Text, List<Int>>()
  for index, member in cluster {
    families.get_or_insert(names.without_facts(member), []).push(index)
  }

  families.retain((_, family) => {
    own = materials[family[0]].count(word => {
      not shared.has(word) and family.all(index => materials[index].has(word))
    })

    (own > shared.size or own >= words_worth_keeping)
      and quorum.race_count(family.map(index => cluster[index])) >= max(2, quorum.needed)
  })

  cluster.filter(member => not families.has(names.without_facts(member)))
}

fn material_of(entry: Entry) -> Set<u64> {
  var material = Set<u64>()
  add_material(edit material, entry)
  material
}

// Adds everything that an entry holds, at any depth: words, names and binary files.
fn add_material(edit material: Set<u64>, entry: Entry) {
  match entry.body {
    :folder(children) => for name, child in children {
      material.extend(likeness.word_hashes(name))
      add_material(edit material, child)
    }
    :text(_) | :link(_) | :document(_) =>
      material.extend(likeness.word_hashes(likeness.sample(entry.body)))
    :binary(source) => {
      seed = match source.fingerprint() {
        :digest(digest) => fnv.hash_64(digest)
        :unread(origin, path) => fnv.hash_64("{origin}/{path}")
      }

      for word in 0..words_worth_keeping { material.add(fnv.hash_64("{word}", seed)) }
    }
  }
}

// An entry is numbered if the numbers in its name tell it from its neighbors, or if it's in the
// midst of such entries, as IMG_2021.jpg is even in 2021.
fn split_by_numbering(members: [Member]) -> (List<Member>, List<Member>) {
  var counts = Map<(Int, Text), Int>(), series = Map<(Int, Text), List<Text>>()
  for member in members { counts.increment((member.row, names.numbers(member))) }
  has_own_number = members.map(member => {
    numbers = names.numbers(member)
    numbers != "" and counts.get((member.row, numbers)) == 1
  })

  for index, member in members {
    if has_own_number[index] {
      series.get_or_insert((member.row, names.pattern(member)), []).push(names.sort_key(member))
    }
  }

  var numbered = List<Member>(), others = List<Member>()
  for index, member in members {
    is_numbered = has_own_number[index]
      or (not member.facts_in_name.is_empty()
        and series.get((member.row, names.pattern(member))) is some(keys)
        and is_amid(names.sort_key(member), keys))
    if is_numbered { numbered.push(member) } else { others.push(member) }
  }

  (numbered, others)
}

// One on each side isn't enough, since a race may keep last year's budget and next year's.
fn is_amid(key: Text, series: [Text]) -> Bool {
  earlier = series.count(other => other < key)
  earlier >= 2 and series.size - earlier >= 2
}

// Counts the members whose name is missing from some row of the cluster.
fn count_changing(members: [Member], cluster: [Member]) -> Int {
  rows = Set.of(cluster.map(member => member.row)).size
  var counts = Map<Text, Int>()
  for member in members { counts.increment(names.without_facts(member)) }
  counts.values().sum(count => if count < rows { count } else { 0 })
}
