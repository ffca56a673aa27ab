// The names that the user chose for blanks and lists, in place of those that were guessed, and why
// some can't be used. `renaming` puts them in a starter.
import ./markers { Marker, Word }

// By the name that a blank or a list would have had, such as town, station or station.number.
pub type Renames = Map<Text, Word>

pub table Mistake | message: LogLine {
  empty_old       | "--rename needs a name before the ="
  bad_new         | "--rename needs a name of ASCII letters, digits and underscores after the ="
  repeated        | "--rename was given twice for one name"
}

// Each pair is an old name and its new one. They're sorted, so that their order can't matter.
pub fn from_pairs(pairs: [(Text, Text)]) -> Renames {
  var renames = Renames()
  for (before, after) in pairs.sorted() {
    if before.is_empty() { fail Mistake.empty_old }
    if renames.has(before) { fail Mistake.repeated }
    renames[before] = Word.of(after) else fail Mistake.bad_new
  }

  renames
}

pub fn of_list(renames: Renames, name: Str) -> Text { renames.get(name) else name }

pub fn of_marker(renames: Renames, marker: Marker) -> Marker {
  Marker {
    repeat: marker.repeat.map(repeat => of_list(renames, repeat)),
    blank: renames.get(marker.full_name()) else marker.blank,
    style: marker.style,
  }
}

// Why the `culprits` can't be carried out.
pub data Refused { culprits: Renames, reason: Reason }

pub type Reason =
  | unknown
  | name_taken(first: Text, second: Text)
  | long_name(path: Text)
  | large_document(path: Text)

pub fn Refused.message(self) -> Text {
  explanation = match @reason {
    :unknown => "the starter has no such blank or list"
    :name_taken(first, second) => "{first} and {second} would have the same name"
    :long_name(path) => "the name of {path} would pass 255 bytes"
    :large_document(path) => "{path} would unpack to over 256 MB"
  }

  "{@culprits.map((before, after) => "--rename {before}={after}").join(" ")}: {explanation}"
}

// Blames the renames that change any of these names.
pub fn refusal(renames: Renames, names: [Text], take reason: Reason) -> Refused {
  var culprits = copy renames
  culprits.retain((before, after) => names.has(before) and after != before)
  Refused { culprits, reason }
}

// Returns the blanks and lists that a starter's name or wording has markers for.
pub fn names_in(written: Str) -> List<Text> {
  var names = Set<Text>()
  pieces = markers.parse(written) catch _ { panic("what's written parses back") }
  for piece in pieces {
    :marker(marker) = piece else continue
    names.add(marker.full_name())
    if marker.repeat is some(repeat) { names.add(repeat) }
  }

  names.keys()
}
