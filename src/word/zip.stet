// Reads and writes the zip archive that a Word document is.
import crc
import gzip

// A file stays packed, so that one that isn't changed needn't be compressed again.
pub type File {
  pub readonly name: Text,
  pub readonly size: Size,
  is_compressed: Bool,
  checksum: u32,
  packed: List<u8>,
}

pub table Problem | explanation: Str {
  damaged         | "it's damaged"
  locked          | "it has a password"
  too_large       | "it unpacks to over 256 MB"
}

pub const max_unpacked_bytes = 256 * 1024 * 1024

const local_mark = 0x0403_4b50
const listing_mark = 0x0201_4b50
const end_mark = 0x0605_4b50
const wide_end_mark = 0x0606_4b50
const wide_locator_mark = 0x0706_4b50

// A 32-bit field with this value has its real one in a Zip64 record.
const see_wide = 0xffff_ffff

const utf8_flag = 0x800
const stored = 0
const deflated = 8

pub fn File.new(name: Str, contents: [u8]) -> File {
  File {
    name,
    size: contents.size,
    is_compressed: true,
    checksum: crc.crc32(0, contents),
    packed: gzip.compress(contents, format: :raw),
  }
}

pub fn File.contents(self) -> List<u8> {
  bytes = if @is_compressed {
    gzip.decompress(@packed, max_output: @size, format: :raw, allow_trailing_data: true) catch _ {
      fail Problem.damaged
    }
  } else {
    copy @packed
  }

  if bytes.size != @size or crc.crc32(0, bytes) != @checksum { fail Problem.damaged }
  bytes
}

// Nothing is unpacked yet, and `contents` never unpacks more than a file's size.
pub fn read(archive: [u8]) -> List<File> {
  claim if succeeds { result.sum(file => file.size) <= max_unpacked_bytes }

  var (count, at) = find_listing(archive)
  var files = List<File>(), unpacked = 0, packed = 0
  for _ in 0..count {
    invariant unpacked == files.sum(file => file.size) and unpacked <= max_unpacked_bytes

    file = listed_file(archive, edit at)
    unpacked += file.size
    packed += file.packed.size
    if unpacked > max_unpacked_bytes { fail Problem.too_large }
    if packed > archive.size { fail Problem.damaged }  // Its files overlap.
    files.push(file)
  }

  files
}

// Reads a little-endian number. One that's too large to be a size can only be damage.
fn number(bytes: [u8], at: Int, width: Int) -> Size {
  var value: u64 = 0
  for byte in reverse span(bytes, at, width) { value = (value <<% 8) | byte }
  Size.of(value) else fail Problem.damaged
}

fn span(bytes: [u8], at: Int, size: Int) -> [u8] {
  bytes.slice(at, at + size) else fail Problem.damaged
}

// Returns how many files there are, and where the list of them starts.
fn find_listing(archive: [u8]) -> (Size, Int) {
  mark = u32(end_mark).le_bytes()
  end = archive[..max(archive.size - 18, 0)].find_last_bytes(mark) else fail Problem.damaged
  if archive.le32(end - 20) != wide_locator_mark {
    return (number(archive, end + 10, 2), number(archive, end + 16, 4))
  }

  wide_end = number(archive, end - 12, 8)
  count = number(archive, wide_end + 32, 8)
  if archive.le32(wide_end) != wide_end_mark or count > 0xffff { fail Problem.damaged }
  (count, number(archive, wide_end + 48, 8))
}

// Reads the file that's listed at `at`, and moves on to the next.
fn listed_file(archive: [u8], edit at: Int) -> File {
  record = span(archive, at, 46)
  if record.le32(0) != listing_mark { fail Problem.damaged }
  if number(record, 8, 2) & 1 != 0 { fail Problem.locked }

  name = span(archive, at + 46, number(record, 28, 2))
  extra = span(archive, at + 46 + name.size, number(record, 30, 2))
  at += 46 + name.size + extra.size + number(record, 32, 2)

  var fields = [number(record, 24, 4), number(record, 20, 4), number(record, 42, 4)], widened = 0
  for edit field in fields {
    if field != see_wide { continue }
    field = number(wide_fields(extra), 8 * widened, 8)
    widened += 1
  }

  [size, packed_size, header] = fields
  method = number(record, 10, 2)
  if archive.le32(header) != local_mark or (method != stored and method != deflated) {
    fail Problem.damaged
  }

  start = header + 30 + number(archive, header + 26, 2) + number(archive, header + 28, 2)
  File {
    name: name.utf8() else fail Problem.damaged,
    size,
    is_compressed: method == deflated and packed_size > 0,
    checksum: record.load_le32(16),
    packed: copy span(archive, start, packed_size),
  }
}

fn wide_fields(extra: [u8]) -> [u8] {
  var at = 0
  while number(extra, at, 2) != 1 { at += 4 + number(extra, at + 2, 2) }
  span(extra, at + 4, number(extra, at + 2, 2))
}

// The same files always give the same bytes, with no dates or comments.
pub fn write(files: [File]) -> List<u8> {
  var archive = List<u8>(), listing = List<u8>()
  for file in files {
    listing.put_le32(listing_mark)
    listing.put_le16(20)
    add_description(edit listing, file)
    listing.grow_by(10, 0)  // It has no comment, disk or attributes.
    listing.put_le32(u32(archive.size))
    listing.extend(file.name)

    archive.put_le32(local_mark)
    add_description(edit archive, file)
    archive.extend(file.name)
    archive.extend(file.packed)
  }

  start = archive.size
  archive.extend(listing)
  archive.put_le32(end_mark)
  archive.put_le32(0)
  for _ in 0..2 { archive.put_le16(u16(files.size)) }
  archive.put_le32(u32(listing.size))
  archive.put_le32(u32(start))
  archive.put_le16(0)
  archive
}

// Whether `write` may have made these bytes. Word's own never begin so.
pub fn may_be_own(archive: [u8]) -> Bool { archive.le16(6) == utf8_flag }

// Adds the fields that a file's own header shares with its record in the listing.
fn add_description(edit out: List<u8>, file: File) {
  out.put_le16(20)  // It needs version 2.0.
  out.put_le16(utf8_flag)
  out.put_le16(if file.is_compressed { deflated } else { stored })
  out.put_le32(0x21_0000)  // This is the first moment of 1980, which Word writes too.
  out.put_le32(file.checksum)
  out.put_le32(u32(file.packed.size))
  out.put_le32(u32(file.size))
  out.put_le16(u16(file.name.size))
  out.put_le16(0)
}
