// Decides which entries of aligned folders are the same entry in different races.
import ./facts { Facts }
import ./likeness
import ./names
import ./quorum { Group, Member, Quorum }
import ./repeats
import ./trees { Fingerprint }

// A single has at most one member from each row, and a repeat has several from some row.
pub data Matches { singles: List<Group>, repeats: List<Group> }

// `members` are the children of folders that were matched with each other, in the order of their
// rows. No member is in two groups.
pub fn match_entries(members: [Member], quorum: Quorum) -> Matches {
  claim every group in result.singles + result.repeats { group.quorum == quorum }

  clusters = likeness.clusters(members)
  repeated = clusters.filter_map(cluster => {
    quorum.admit(repeats.find(cluster.map(index => members[index]), quorum)
      .sorted_by(member => { (member.row, names.sort_key(member)) }))
  })

  taken = Set.of(repeated.flat_map(group => group.members.map(item => item.id())))
  is_taken = members.map(member => taken.has(member.id()))
  var matcher = Matcher { members, quorum, is_taken }
  by_pattern = sets_by_key(members, member => names.pattern(member))
  matcher.match_singles(
    sets_by_key(members, member => names.exact(member))
      + sets_by_key(members, member => names.without_facts(member))
      + by_pattern
  )

  // With this year's results matched, last year's are now alone in having their pattern.
  matcher.match_singles(by_pattern)

  // What's left may have been renamed from race to race.
  matcher.match_singles(
    clusters.map(cluster => cluster.filter(index => has_contents(members[index])))
  )
  matcher.match_singles(sets_by_bytes(members))
  Matches { singles: matcher.groups, repeats: repeated }
}

data Matcher { members: [Member], quorum: Quorum, is_taken: List<Bool>, groups: List<Group> = [] }

// The largest set goes first. Otherwise two races that were both 10 km would keep their 10k.gpx to
// themselves, apart from the third race's 21k.gpx.
fn Matcher.match_singles(edit self, sets: [List<Int>]) {
  claim @quorum == old @quorum
  claim if every group in old @groups { group.quorum == @quorum } {
    every group in @groups { group.quorum == @quorum }
  }

  for set in sets.map(set => @unambiguous(set)).sorted_by(set => -set.size) {
    free = set.filter(index => not @is_taken[index])
    group = @quorum.admit(free.map(index => @members[index])) else continue
    for index in free { @is_taken[index] = true }
    @groups.push(group)
  }
}

// Keeps the free members that are alone in their rows.
fn Matcher.unambiguous(self, set: [Int]) -> List<Int> {
  free = set.filter(index => not @is_taken[index])
  free
    .chunks_by(index => @members[index].row)
    .filter_map(run => if run is [only] { only } else { none })
}

fn sets_by_key(members: [Member], key_of: fn(Member) -> Text) -> List<List<Int>> {
  var sets = Map<Text, List<Int>>()
  for index, member in members { sets.get_or_insert(key_of(member), []).push(index) }
  sets.values()
}

fn sets_by_bytes(members: [Member]) -> List<List<Int>> {
  var sets = Map<(Text, Fingerprint), List<Int>>()
  for index, member in members {
    fingerprint: Fingerprint = match member.entry.body {
      :binary(source) => source.fingerprint()
      :document(document) => :digest(document.digest)
      else => continue
    }

    sets.get_or_insert((names.category(member), fingerprint), []).push(index)
  }

  sets.values()
}

// Whether the entry has words or names in it to be recognized by.
fn has_contents(member: Member) -> Bool {
  match member.entry.body {
    :folder(tree) => not tree.is_empty()
    :text(_) | :link(_) | :document(_) =>
      not likeness.word_hashes(likeness.sample(member.entry.body)).is_empty()
    :binary(_) => false
  }
}

// `known` has each row's facts.
pub fn children(parents: [Member], known: [Frozen<Facts>]) -> List<Member> {
  var found = List<Member>()
  for parent in parents {
    :folder(tree) = parent.entry.body else continue
    for name, entry in tree {
      facts_in_name = known[parent.row].find(name)
      found.push(Member {
        ..parent,
        path: trees.join(parent.path, name),
        name,
        facts_in_name,
        year: known[parent.race].year,
        entry,
      })
    }
  }

  found
}
