// A tree of files in memory: a past race, a starter or a new race.

// One step of a path, so that no entry can be outside its folder.
pub type Name = Text where is_plain_name(it)

pub fn is_plain_name(name: Str) -> Bool {
  not name.is_empty() and name != "." and name != ".." and not name.has('/') and not name.has(0)
}

// A copy's group may not be the original's. So the group has access only if everyone may read.
pub type Mode = Int where 0 <= it <= 0o777, it & 0o044 == 0o044 or it & 0o070 == 0

// Whether the group and others may read and write no more than `other` lets them.
pub spec fn is_as_private(mode: Mode, other: Mode) -> Bool { mode & 0o066 & other == mode & 0o066 }

pub type Tree = Map<Name, Frozen<Entry>>
pub data Entry { mode: Mode, body: Body }

// Text is spelled as `system.decode_file_name` spells it, so it needn't be UTF-8 on the disk.
pub type Body = folder(Tree) | text(Text) | binary(Source) | link(Text)

// Where a file's bytes are, since photos and films are too large to hold. `origin` counts the
// folders that the command reads. `digest` is the SHA-256 of its bytes, if they were read through.
pub data Source { origin: Size, path: Text, digest: List<u8>? = none }

pub type Fingerprint = digest(List<u8>) | unread(origin: Size, path: Text)

pub fn Source.fingerprint(self) -> Fingerprint {
  if @digest is some(digest) { :digest(digest) } else { :unread(@origin, @path) }
}

// So a file that wasn't read through is never taken for another.
pub proof fn only_digests_match(a: Source, b: Source) {
  claim (a.fingerprint() == b.fingerprint())
    == (a.digest == b.digest
      and (a.digest is not none or (a.origin == b.origin and a.path == b.path)))
}

pub spec fn joined(folder: [u8], name: [u8]) -> [u8] {
  if folder.size == 0 { name } else { folder + ['/'] + name }
}

pub fn join(folder: Str, name: Str) -> Text {
  claim result.bytes == joined(folder, name)

  if folder.is_empty() { name } else { "{folder}/{name}" }
}

// Calls `visit` with each entry and its path, and with a folder before what's in it.
pub fn walk(tree: Tree, folder: Str = "", visit: fn(Str, Entry)) {
  for name, entry in tree {
    path = join(folder, name)
    visit(path, entry)
    if entry.body is :folder(children) { walk(children, path, visit) }
  }
}

// Whether a link at `path` leads to somewhere in the same tree. A `..` after a name doesn't count,
// since that name may be a link itself.
pub fn link_stays_inside(path: Str, target: Str) -> Bool {
  steps = target.split('/').filter(step => step != "" and step != ".")
  climbs = steps.find_where(step => step != "..") else steps.size
  not target.is_empty()
    and not target.starts_with("/")
    and climbs <= path.count("/")
    and not steps[climbs..].has("..")
}

test link_stays_inside {
  "a", "b/c"       => true
  "a/b", "../c"    => true
  "a/b", "./../c"  => true
  "a", "../c"      => false
  "a/b", "../../c" => false
  "a/b", "c/../d"  => false
  "a", "/etc"      => false
}
