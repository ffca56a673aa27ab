// A Word document that could be read.
import sha256
import ./cleaning
import ./extras { Extra }
import ./outline { Area }
import ./parts { Parts }
import ./zip { Problem }

pub type Document {
  pub readonly bytes: List<u8>,
  pub readonly digest: List<u8>,
  pub readonly outline: Frozen<Area>,
  pub readonly wording: Text,
  pub readonly extras: List<Extra>,
  pub readonly losses: List<Text>,  // what cleaning it removes
}

pub const extension = ".docx"

pub fn is_document_name(name: Str) -> Bool { name.bytes.ends_with_no_case_ascii(extension) }

// Word keeps a document with a password in another kind of file, which names its parts in UTF-16.
const compound_start: List<u8> = [0xd0, 0xcf, 0x11, 0xe0]
const locked_part = "EncryptedPackage".bytes.flat_map(byte => copy [byte, 0][..])

pub fn read(take bytes: List<u8>) -> Document {
  claim if succeeds { result.bytes == old bytes }

  if bytes.starts_with(compound_start) and bytes.contains(locked_part) { fail Problem.locked }
  clean = cleaned(parts.open(bytes))
  whole = outline.of(clean)
  Document {
    digest: copy sha256.sha256(bytes)[..],
    bytes,
    wording: whole.wording(),
    extras: extras.find(clean, whole),
    losses: cleaning.losses(clean),
    outline: Frozen.of(whole),
  }
}

// One that has none is copied as it is.
pub fn Document.has_markers(self) -> Bool { @wording.contains(`{{`) }

pub fn Document.open(self) -> Parts {
  parts.open(@bytes) catch _ { panic("it was opened when it was read") }
}

// The elements have the ids that are in a Document's outline.
pub fn cleaned(take opened: Parts) -> Parts {
  opened.revise((element, edit changes) => cleaning.note_cleaned(element, edit changes))
  opened
}
