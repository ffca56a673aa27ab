// Chooses which versions of a matched file the starter is modeled on. A race whose version isn't
// among them brings its own file.
import fnv
import ./facts { Facts }
import ./quorum { Member, Quorum, has_enough }
import ./swaps
import ./trees { Fingerprint }

// Returns folders, links, texts, documents or identical binary files, or none if the files share
// nothing. `known` has each race's facts.
pub fn models(members: [Member], quorum: Quorum, known: [Frozen<Facts>]) -> List<Member> {
  // What's in a file needs enough races too, and a binary file needs the same bytes in each.
  claim result.is_empty() or has_enough(result, quorum)
  claim every model in result { fingerprint_of(model) == fingerprint_of(result[0]) }
  claim every model in result { is_document(model) == is_document(result[0]) }

  var sets = Map<(Fingerprint?, Bool), List<Member>>()
  for member in members {
    invariant every key, set in sets {
      every alike in set { (fingerprint_of(alike), is_document(alike)) == key }
    }

    sets.get_or_insert((fingerprint_of(member), is_document(member)), []).push(member)
  }

  for _, set in sets {
    if not is_representative(set, members, quorum) { continue }
    if set[0].entry.body is not :text(_) | :document(_) { return set }
    typical = without_outliers(set, known)
    return if is_representative(typical, members, quorum) { typical } else { set }
  }

  []
}

fn fingerprint_of(member: Member) -> Fingerprint? {
  if member.entry.body is :binary(source) { source.fingerprint() } else { none }
}

pub fn is_document(member: Member) -> Bool { member.entry.body is :document(_) }

fn is_representative(some_members: [Member], members: [Member], quorum: Quorum) -> Bool {
  2 * some_members.size > members.size and quorum.is_met(some_members)
}

pub fn text(member: Member) -> Str {
  member.entry.body.words() else panic("only texts, links and documents have a text")
}

// Only what every model has goes into the starter. So one race that emptied its checklist, or wrote
// a new one, would otherwise turn the others' whole checklist into a blank.
fn without_outliers(members: [Member], known: [Frozen<Facts>]) -> List<Member> {
  claim every kept in result {
    any member in members { identical(kept, member) }
  }

  if members.size < 3 { return members }

  // Where the others are in different towns, their lines may be the same only apart from those.
  is_outlier = outliers(members.map(member => text(member))) else {
    masked = members.map(member => masked_lines(text(member), known[member.race]))
    outliers(masked.map(own => own[..])) else return members
  }

  var typical = List<Member>()
  for index, member in members {
    if not is_outlier[index] { typical.push(member) }
  }

  typical
}

fn masked_lines(whole: Str, known: Facts) -> Text {
  whole.split('\n').map(line => known.masked_in(line, :any_word)).join("\n")
}

// Fewer shared lines than this may be a fact that most races happen to agree on, such as a town.
const min_usual_lines = 5

// Says which texts have little of what most share. Returns none if most share too little to tell.
fn outliers(texts: [Str]) -> List<Bool>? {
  versions = texts.map(whole => {
    Map.of(whole.lines().filter(line => not line.is_blank()), line => (fnv.hash_64(line), line))
  })

  var counts = Map<u64, Int>(), usual = List<Str>()
  for lines in versions {
    for key, line in lines {
      counts.increment(key)
      if counts.get(key) == texts.size / 2 + 1 { usual.push(line) }
    }
  }

  if usual.size < min_usual_lines { return none }

  versions.map(lines => {
    if has_much_of(usual, line => lines.has(fnv.hash_64(line))) { return false }

    // A version that has another town on every line isn't rewritten.
    own = lines.values()
    swapped = swaps.between(usual, own) else return true
    rests = Set.of(own.map(line => swapped.rest(line)))
    not has_much_of(usual, line => rests.has(swapped.rest(line)))
  })
}

fn has_much_of(usual: [Str], has: fn(Str) -> Bool) -> Bool {
  4 * usual.count(line => has(line)) >= usual.size
}
