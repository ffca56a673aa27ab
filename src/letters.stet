// Finds the look-alikes that are worth keeping for what they say, such as the council's letter and
// the police's on one letterhead. A repeat would turn their own sentences into a blank.
import ./likeness
import ./names
import ./quorum { Member, MemberId, Quorum }
import ./tokens

// A returning sponsor has a few words of its own too, such as its name and its tier.
const min_own_words = 8

// Returns the letters in the cluster.
pub fn find(cluster: [Member], quorum: Quorum) -> Set<MemberId> {
  needed = max(2, quorum.needed)
  candidates = families(cluster).filter(family => {
    quorum.race_count(family.map(index => cluster[index])) >= needed
  })

  var found = Set<MemberId>()
  if candidates.is_empty() { return found }

  words = cluster.map(member => words_of(member))
  in_cluster = tally(words)
  for family in candidates {
    in_family = tally(family.map(index => words[index]))
    var holders = Map<u64, Set<Size>>()
    for race, copies in family.group_by(index => cluster[index].race) {
      // A race has several copies where the folder is an item of a repeat.
      for word in likeness.usual(copies.map(index => words[index])) {
        elsewhere = (in_cluster.get(word) else 0) - (in_family.get(word) else 0)
        if 2 * elsewhere < cluster.size - family.size {
          holders.get_or_insert(word, Set()).add(race)
        }
      }
    }

    if have_in_common(holders.values(), min_own_words, needed) {
      found.extend(family.map(index => cluster[index].id()))
    }
  }

  found
}

// Returns the positions of the files that have one name, in each way that `matching` compares
// names.
fn families(cluster: [Member]) -> List<List<Int>> {
  var by_name = Map<(Int, Text), List<Int>>()
  for index, member in cluster {
    if member.entry.body is not :text(_) | :document(_) or is_numbered(member) { continue }
    for way, key in [names.exact(member), names.without_facts(member), names.pattern(member)] {
      by_name.get_or_insert((way, key), []).push(index)
    }
  }

  Set.of(by_name.values()).keys()
}

fn is_numbered(member: Member) -> Bool {
  tokens.split(member.name).any(token => token.kind is :number and token.text != member.year)
}

fn words_of(member: Member) -> Set<u64> {
  var words = Set<u64>()
  if member.entry.body.words() is some(text) {
    for line in text.split('\n') { words.extend(likeness.word_hashes(line)) }
  }

  words
}

fn tally(sets: [Set<u64>]) -> Map<u64, Int> {
  var counts = Map<u64, Int>()
  for set in sets {
    for word in set { counts.increment(word) }
  }

  counts
}

// `holders` has each word's races. Whether some `needed` races all have the same `count` words.
fn have_in_common(holders: [Set<Size>], count: Int, needed: Int) -> Bool {
  if count == 0 { return true }

  // The commonest words are the likeliest, so they're tried first.
  usable = holders.filter(races => races.size >= needed).sorted_by(races => -races.size)
  for first in 0..=usable.size - count {
    rest = usable[first + 1..].map(races => races.intersection(usable[first]))
    if have_in_common(rest, count - 1, needed) { return true }
  }

  false
}
