// A tree of files in memory: a past race, a starter or a new race.
import ./edges
import ./word/documents { Document }

// One step of a path, so that no entry can be outside its folder.
pub type Name = Text where is_plain_name(it)

pub fn is_plain_name(name: Str) -> Bool {
  not name.is_empty() and name != "." and name != ".." and not name.has('/') and not name.has(0)
}

// A copy's group may not be the original's. So the group has access only if everyone may read.
pub type Mode = Int where 0 <= it <= 0o777, it & 0o044 == 0o044 or it & 0o070 == 0

// Whether the group and others may read and write no more than `other` lets them.
pub spec fn is_as_private(mode: Mode, other: Mode) -> Bool { mode & 0o066 & other == mode & 0o066 }

// The most that a copy of an entry with these bits may allow.
pub fn mode_for_copy(bits: Int, is_folder: Bool = false) -> Mode {
  claim result & bits == result
  claim if bits & 0o055 == 0o055 { result == bits & 0o777 }

  var mode = bits & 0o777

  // Whoever may list a saved folder may enter it too.
  if is_folder { mode &= 0o733 | (mode << 2) }
  if mode & 0o044 == 0o044 { mode } else { mode & 0o707 }
}

test mode_for_copy {
  0o664, false => 0o664
  0o640, false => 0o600
  0o750, true  => 0o700
  0o754, false => 0o754
  0o754, true  => 0o700
  0o2775, true => 0o775
}

pub type Tree = Map<Name, Frozen<Entry>>
pub data Entry { mode: Mode, body: Body }

// Text is spelled as `system.decode_file_name` spells it, so it needn't be UTF-8 on the disk.
pub type Body = folder(Tree) | text(Text) | binary(Source) | link(Text) | document(Frozen<Document>)

// A file's text with no byte order mark, a link's target or a document's wording.
pub fn Body.words(self) -> Str? {
  match self {
    :text(text) => edges.without_byte_order_mark(text)
    :link(target) => target
    :document(document) => document.wording
    :folder(_) | :binary(_) => none
  }
}

// Where a file's bytes are, since photos and films are too large to hold. `origin` counts the
// folders that the command reads. `digest` is the SHA-256 of its bytes, if they were read through.
// A race's own file comes from outside the tree, so the tree's folders say nothing of its privacy.
pub data Source { origin: Size, path: Text, digest: List<u8>? = none, is_own: Bool = false }

pub type Fingerprint = digest(List<u8>) | unread(origin: Size, path: Text)

pub fn Source.fingerprint(self) -> Fingerprint {
  if @digest is some(digest) { :digest(digest) } else { :unread(@origin, @path) }
}

// So a file that wasn't read through is never taken for another.
pub proof fn only_digests_match(a: Source, b: Source) {
  claim (a.fingerprint() == b.fingerprint())
    == (a.digest == b.digest
      and (a.digest is not none or (a.origin == b.origin and a.path == b.path)))
}

pub spec fn joined(folder: [u8], name: [u8]) -> [u8] {
  if folder.size == 0 { name } else { folder + ['/'] + name }
}

pub fn join(folder: Str, name: Str) -> Text {
  claim result.bytes == joined(folder, name)

  if folder.is_empty() { name } else { "{folder}/{name}" }
}

// Returns the path of each folder that the path is in, beginning with "" for the top.
pub fn folders_above(path: Str) -> List<Text> {
  steps = path.split('/').list()
  List.filled_by(steps.size, depth => steps[..depth].join("/"))
}

// Calls `visit` with each entry and its path, and with a folder before what's in it.
pub fn walk(tree: Tree, folder: Str = "", visit: fn(Str, Entry)) {
  for name, entry in tree {
    path = join(folder, name)
    visit(path, entry)
    if entry.body is :folder(children) { walk(children, path, visit) }
  }
}

// Whether a link at `path` leads to somewhere in the same tree. A `..` after a name doesn't count,
// since that name may be a link itself.
pub fn link_stays_inside(path: Str, target: Str) -> Bool {
  steps = target.split('/').filter(step => step != "" and step != ".")
  climbs = steps.find_where(step => step != "..") else steps.size
  not target.is_empty()
    and not target.starts_with("/")
    and climbs <= path.count("/")
    and not steps[climbs..].has("..")
}

test link_stays_inside {
  "a", "b/c"       => true
  "a/b", "../c"    => true
  "a/b", "./../c"  => true
  "a", "../c"      => false
  "a/b", "../../c" => false
  "a/b", "c/../d"  => false
  "a", "/etc"      => false
}
