// Chooses which versions of a matched file the starter is modeled on. A race whose version isn't
// among them brings its own file.
import fnv
import ./quorum { Member, Quorum, has_enough }
import ./trees { Fingerprint }

// Returns folders, links, texts, documents or identical binary files, or none if the files share
// nothing.
pub fn models(members: [Member], quorum: Quorum) -> List<Member> {
  // What's in a file needs enough races too, and a binary file needs the same bytes in each.
  claim result.is_empty() or has_enough(result, quorum)
  claim every model in result { fingerprint_of(model) == fingerprint_of(result[0]) }
  claim every model in result { is_document(model) == is_document(result[0]) }

  var sets = Map<(Fingerprint?, Bool), List<Member>>()
  for member in members {
    invariant every key, set in sets {
      every alike in set { (fingerprint_of(alike), is_document(alike)) == key }
    }

    sets.get_or_insert((fingerprint_of(member), is_document(member)), []).push(member)
  }

  for _, set in sets {
    if not is_representative(set, members, quorum) { continue }
    if set[0].entry.body is not :text(_) | :document(_) { return set }
    typical = without_outliers(set)
    return if is_representative(typical, members, quorum) { typical } else { set }
  }

  []
}

fn fingerprint_of(member: Member) -> Fingerprint? {
  if member.entry.body is :binary(source) { source.fingerprint() } else { none }
}

pub fn is_document(member: Member) -> Bool { member.entry.body is :document(_) }

fn is_representative(some_members: [Member], members: [Member], quorum: Quorum) -> Bool {
  2 * some_members.size > members.size and quorum.is_met(some_members)
}

pub fn text(member: Member) -> Str {
  member.entry.body.words() else panic("only texts, links and documents have a text")
}

// Fewer shared lines than this may be a fact that most races happen to agree on, such as a town.
const min_usual_lines = 5

// Only what every model has goes into the starter. So one race that emptied its checklist, or wrote
// a new one, would otherwise turn the others' whole checklist into a blank.
fn without_outliers(members: [Member]) -> List<Member> {
  claim every kept in result {
    any member in members { identical(kept, member) }
  }

  if members.size < 3 { return members }

  line_sets = members.map(member => {
    Set.of(text(member)
      .split('\n')
      .filter_map(line => if line.is_blank() { none } else { fnv.hash_64(line) }))
  })

  var counts = Map<u64, Int>()
  for lines in line_sets {
    for line in lines { counts.increment(line) }
  }

  counts.retain((_, count) => 2 * count > members.size)
  if counts.size < min_usual_lines { return members }

  var typical = List<Member>()
  for index, lines in line_sets {
    if 4 * lines.count(line => counts.has(line)) >= counts.size { typical.push(members[index]) }
  }

  typical
}
