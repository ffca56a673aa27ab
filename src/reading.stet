// Reads folders into trees. It follows no link below the top, and opens only regular files.
import file_details
import file_trees
import io
import sha256
import system
import unix
import ./trees { Body, Entry, Mode, Name, Source, Tree }
import ./word/documents
import ./word/zip

pub table SkipReason | explanation: Str {
  history            | "version control history"
  unfinished         | "left by an interrupted save"
  special            | "a pipe, socket or device"
  outward_link       | "a link that may lead out of the folder"
}

// A starter's files are read as they were when it was made.
pub table Format | pdfs_may_be_text: Bool | has_documents: Bool {
  first          | true                   | false
  second         | false                  | false
  third          | false                  | true
}

// `unopened` has the documents that were read as other files are.
pub data Scan {
  tree: Tree = Tree(),
  mode: Mode,
  skipped: List<(Text, SkipReason)> = [],
  unopened: List<(Text, zip.Problem)> = [],
}

// Returns a scan of each folder. A binary file's origin is its folder's position.
pub fn scan_all(folders: [io.Folder], format: Format = :third) -> List<Scan> {
  var size_counts = Map<Int, Int>()
  for folder in folders {
    for entry in folder.walk(path => skip_by_name(path.cut_last('/').1 else path) is none) {
      if entry.stat.kind is :file { size_counts.increment(entry.stat.size) }
    }
  }

  List.filled_by(folders.size, origin => {
    reader = Reader { top: folders[origin], origin, size_counts, format }
    var scan = Scan { mode: mode_of(file_details.metadata_of(folders[origin])) }
    tree = reader.folder("", edit scan)
    Scan { ..scan, tree }
  })
}

pub fn mode_of(metadata: unix.Metadata) -> Mode {
  trees.mode_for_copy(metadata.mode, is_folder: metadata.kind is :folder)
}

data Reader { top: read io.Folder, origin: Size, size_counts: read Map<Int, Int>, format: Format }

fn skip_by_name(name: Str) -> SkipReason? {
  if name is ".git" | ".hg" | ".svn" { return :history }
  if file_trees.is_unfinished(name) { :unfinished } else { none }
}

fn Reader.folder(self, folder: Str, edit scan: Scan) -> Tree fails io.Error {
  var tree = Tree()
  for name in @top.list_names(folder) {
    path = trees.join(folder, name)
    if skip_by_name(name) is some(reason) {
      scan.skipped.push((path, reason))
      continue
    }

    metadata = file_details.metadata_in(@top, path) else fail @top.error(path, :missing)
    body: Body = match metadata.kind {
      :folder => :folder(@folder(path, edit scan))
      :file if @format.has_documents and documents.is_document_name(name) => @document(
        path
      ) catch zip.Problem(problem) {
        scan.unopened.push((path, problem))
        @file(path)
      }
      :file => @file(path)
      :link => :link(system.decode_file_name(file_details.link_target_in(@top, path)))
      :pipe | :socket | :char_device | :block_device | :unknown => {
        scan.skipped.push((path, :special))
        continue
      }
    }

    if body is :link(target) and not trees.link_stays_inside(path, target) {
      scan.skipped.push((path, :outward_link))
      continue
    }

    plain_name = Name.of(name) else panic("a listing has only plain names")
    tree[plain_name] = Frozen.of(Entry { mode: mode_of(metadata), body })
  }

  tree
}

fn Reader.document(self, path: Str) -> Body {
  claim never uses files except [files.read]
  claim every contents: List<u8> {
    if succeeds and io.holds(@top.name_of(path), contents) {
      result is :document(document) and document.bytes == contents
    }
  }

  // An archive is never much larger than what it unpacks to.
  file = @top.open(path)
  if file.size() > 2 * zip.max_unpacked_bytes { fail zip.Problem.too_large }
  :document(Frozen.of(documents.read(file.read_all())))
}

// Control bytes that text doesn't have. Tabs, line ends, page breaks and escapes aren't among them.
const binary_bytes = ascii_set_where(c => c is 0..=8 | 14..=25 | 28..=31)

// A PDF may have none of those, but it counts its own bytes, so a filled blank would break it.
const pdf_start = "%PDF-"

fn Reader.file(self, path: Str) -> Body {
  // A text is the whole file, and so is what a digest was taken of.
  claim never uses files except [files.read]
  claim if succeeds and result is :binary(source) {
    source.origin == @origin and source.path == path
  }

  claim every contents: List<u8> {
    if succeeds and io.holds(@top.name_of(path), contents) {
      match result {
        :text(text) => text == system.decode_file_name(contents)
        :binary(source) => source.digest is none or source.digest == sha256.sha256_of(contents)
        else => false
      }
    }
  }

  file = @top.open(path)
  file.fail_if_changed(() => {
    if text_of(file, @format.pdfs_may_be_text) is some(bytes) {
      return Body.text(system.decode_file_name(bytes))
    }

    // A file whose size no other has can't equal another, so most photos and films aren't read
    // through.
    digest = if @size_counts.get(file.size()) == 1 { none } else { digest_of(file) }
    Body.binary(Source { origin: @origin, path, digest })
  })
}

// Returns none for a binary file, as soon as that's clear.
fn text_of(file: io.File, pdfs_may_be_text: Bool) -> List<u8>? {
  claim every contents: List<u8> {
    if succeeds and io.holds(file.name, contents) and result is some(bytes) { bytes == contents }
  }

  var bytes = List<u8>()
  while chunk_at(file, bytes.size) is some(chunk) {
    invariant every contents: List<u8> {
      if io.holds(file.name, contents) { bytes.is_prefix_of(contents) }
    }

    if chunk.find_in(binary_bytes) is not none { return none }
    bytes.append(chunk)
    if bytes.starts_with(pdf_start) and not pdfs_may_be_text { return none }
  }

  bytes
}

fn digest_of(file: io.File) -> List<u8> {
  claim every contents: List<u8> {
    if succeeds and io.holds(file.name, contents) { result == sha256.sha256_of(contents) }
  }

  var hash = sha256.Sha256.new(), at: Size = 0
  spec var hashed: [u8] = []
  while chunk_at(file, at) is some(chunk) {
    invariant hash.has_input(hashed) and hashed.size == at
    invariant every contents: List<u8> {
      if io.holds(file.name, contents) { hashed.is_prefix_of(contents) }
    }

    spec before = hash
    hash.add(chunk)
    proof hash.add_appends_input(before, hashed, chunk)
    spec hashed = hashed + chunk
    at += chunk.size
  }

  proof hash.digest_matches_spec(hashed)
  copy hash.digest()[..]
}

// Returns none at the end of the file. A proof can follow `read_at`, and can't follow `next_at`.
fn chunk_at(file: io.File, at: Size) -> List<u8>? {
  var chunk = List.filled(65_536, u8(0))
  count = file.read_at(at, edit chunk)
  chunk.truncate(count)
  if count == 0 { none } else { chunk }
}
