// Decides which entries of aligned folders are the same entry in different races.
import ./quorum { Group, Member, Quorum }
import ./tokens
import ./trees { Entry }

// What two entries need in common to be matched.
type Clue = same_name | same_but_for_numbers

// `members` are the children of folders that were matched with each other, in the order of their
// rows. No member is in two groups, and a group has at most one from each row.
pub fn match_singles(members: [Member], quorum: Quorum) -> List<Group> {
  var candidates = List<List<Int>>()
  for clue in Clue.all {
    candidates.append(sets_by_key(members, member => key(member, clue)))
  }

  // The largest set goes first. Otherwise two races that were both 10 km would keep their
  // 10k.gpx to themselves, apart from the third race's 21k.gpx.
  candidates.sort_by(set => -set.size)
  var groups = List<Group>(), taken = Set<Int>()
  for set in candidates {
    free = set.filter(index => not taken.has(index))
    if quorum.admit(free.map(index => members[index])) is some(group) {
      taken.extend(free)
      groups.push(group)
    }
  }

  groups
}

// Returns the positions of the members with each key. A row that has a key twice is ambiguous, so
// it's left out of that set.
fn sets_by_key(members: [Member], key_of: fn(Member) -> Text) -> List<List<Int>> {
  var sets = Map<Text, List<Int>>()
  for index, member in members { sets.get_or_insert(key_of(member), []).push(index) }
  sets.map((_, set) => {
    set
      .chunks_by(index => members[index].row)
      .filter_map(run => if run is [only] { only } else { none })
  })
}

fn key(member: Member, clue: Clue) -> Text {
  name = match clue {
    :same_name => member.name
    :same_but_for_numbers => name_pattern(member.name)
  }

  "{kind(member.entry)}/{name}"
}

fn kind(entry: Entry) -> Str {
  match entry.body {
    :folder(_) => "folder"
    :text(_) | :binary(_) => "file"
    :link(_) => "link"
  }
}

// A slash stands for what's masked, since no name has one.
fn name_pattern(name: Str) -> Text {
  tokens.split(name).map(token => if token.kind is :number { "/" } else { token.text }).join("")
}

pub fn children(parents: [Member]) -> List<Member> {
  var found = List<Member>()
  for parent in parents {
    :folder(tree) = parent.entry.body else continue
    for name, entry in tree {
      found.push(Member { ..parent, path: trees.join(parent.path, name), name, entry })
    }
  }

  found
}
