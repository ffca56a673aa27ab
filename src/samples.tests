// Trees for tests, to and from a list of paths and contents. A path that ends in a slash is an
// empty folder. Contents that begin with "-> " are a link's target, and with "BIN " a binary file.
// With "DOC " they're the paragraphs of a document, and with "TABLE " the rows of its one table.
import ./facts { Facts }
import ./past_races { Race }
import ./trees { Body, Entry, Name, Source, Tree }
import ./word/documents
import ./word/papers

pub type Listing = List<(Text, Text)>

pub table Town | title: Str | venue: Str {
  york         | "York"     | "The Old Guild Hall at the end of Coney Street"
  hull         | "Hull"     | "Queens Gardens"
  ives         | "St Ives"  | "The lawn between the harbour wall and the chapel"
}

pub fn tree(listing: Listing, origin: Size = 0) -> Tree {
  var top = Tree()
  for (path, contents) in listing {
    body: Body = if contents.strip_prefix("-> ") is some(target) {
      :link(target)
    } else if contents.starts_with("BIN ") {
      :binary(Source { origin, path, digest: copy contents.bytes })
    } else if contents.strip_prefix("DOC ") is some(text) {
      document_of(papers.document(papers.lines(text)))
    } else if contents.strip_prefix("TABLE ") is some(text) {
      document_of(papers.document(papers.table_of(text.lines())))
    } else {
      :text(contents)
    }

    insert(edit top, path, body)
  }

  top
}

// Races that get no `names` are race0, race1 and so on, from which no fact can be learned.
pub fn races(listings: [Listing], names: [Str] = []) -> List<Race> {
  List.filled_by(listings.size, race => Race {
    name: if names.is_empty() { "race{race}" } else { Text(names[race]) },
    tree: tree(listings[race], race),
  })
}

// A different word for each number.
pub fn word(number: Int) -> Text {
  number.zero_pad(4).bytes.map(digit => digit + 49).utf8_lossy()
}

pub fn document_of(take bytes: List<u8>) -> Body {
  :document(Frozen.of(documents.read(bytes) catch _ { panic("a sample is damaged") }))
}

pub fn folder_of(take children: Tree) -> Frozen<Entry> {
  Frozen.of(Entry { mode: 0o755, body: :folder(children) })
}

pub fn no_facts(races: Size) -> List<Frozen<Facts>> { List.filled(races, Frozen.of(Facts.new())) }

fn insert(edit folder: Tree, path: Str, body: Body) {
  if path.is_empty() { return }
  (first, rest) = path.cut('/')
  name = Name.of(first) else panic("a sample has a bad path")
  if rest is some(below) {
    edit entry = folder.get_or_insert(name, folder_of(Tree()))
    entry.edit_value((edit inner) => {
      if edit inner.body is :folder(children) { insert(edit children, below, body) }
    })
  } else {
    folder[name] = Frozen.of(Entry { mode: 0o644, body })
  }
}

// A file that's copied from a race without having been read is "OWN".
pub fn label(source: Source) -> Text { source.digest.map(bytes => bytes.utf8_lossy()) else "OWN" }

// The result is sorted.
pub fn listing(top: Tree) -> Listing {
  var found = Listing()
  trees.walk(top, (path, entry) => match entry.body {
    :folder(children) => if children.is_empty() { found.push(("{path}/", "")) }
    :text(text) => found.push((path, text))
    :binary(source) => found.push((path, label(source)))
    :document(document) => found.push((path, "DOC {document.wording.trim_suffix("\n")}"))
    :link(target) => found.push((path, "-> {target}"))
  })

  found.sorted()
}
