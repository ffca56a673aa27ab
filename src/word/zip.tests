import codec

// Other programs made these. Each holds a file named a, which says "York York York".
const uncompressed = "UEsDBBQAAAAAAAAAIQCCdGS4DgAAAA4AAAABAAAAYVlvcmsgWW9yayBZb3JrUEsBAhQDFAAA"
  + "AAAAAAAhAIJ0ZLgOAAAADgAAAAEAAAAAAAAAAAAAAIABAAAAAGFQSwUGAAAAAAEAAQAvAAAA"
  + "LQAAAAQAbm90ZQ=="

const streamed = "UEsDBBQACAAIAMI2KV4AAAAAAAAAAA4AAAABAAAAYYvML8pWiIQRAFBLBwiCdGS4CQAAAA4A"
  + "AABQSwECHgMUAAgACADCNilegnRkuAkAAAAOAAAAAQAAAAAAAAABAAAApIEAAAAAYVBLBQYA"
  + "AAAAAQABAC8AAAA4AAAAAAA="

const zip64 = "UEsDBC0AAAAIAMI2KV6CdGS4//////////8BABQAYQEAEAAOAAAAAAAAAAkAAAAAAAAAi8wv"
  + "ylaIhBEAUEsBAh4DLQAAAAgAwjYpXoJ0ZLgJAAAA/////wEADAAAAAAAAQAAAKSBAAAAAGEB"
  + "AAgADgAAAAAAAABQSwYGLAAAAAAAAAAeAy0AAAAAAAAAAAABAAAAAAAAAAEAAAAAAAAAOwAA"
  + "AAAAAAA8AAAAAAAAAFBLBgcAAAAAdwAAAAAAAAABAAAAUEsFBgAAAAABAAEAOwAAAP////8A"
  + "AA=="

const with_password = "UEsDBBQACQAIAMI2KV6CdGS4FQAAAA4AAAABAAAAYTV1l0Q62+Djc2nWcw1VBROI0CevDFBL"
  + "BwiCdGS4FQAAAA4AAABQSwECHgMUAAkACADCNilegnRkuBUAAAAOAAAAAQAAAAAAAAABAAAA"
  + "pIEAAAAAYVBLBQYAAAAAAQABAC8AAABEAAAAAAA="

fn sample(base64: Str) -> List<u8> { codec.from_base64(base64) else panic("a bad sample") }

fn unpacked(archive: [u8]) -> List<(Text, List<u8>)> {
  read(archive).map(file => (file.name, file.contents()))
}

test "other programs' archives are read, and can be written again" {
  archive = sample(each(uncompressed, streamed, zip64))
  expect unpacked(archive) == [("a", copy "York York York".bytes)]
  expect unpacked(write(read(archive))) == unpacked(archive)
}

expect read(sample(with_password)) fails Problem.locked

test "what's written reads back" (files: List<(Text, List<u8>)>) {
  expect unpacked(write(files.map(((name, contents)) => File.new(name, contents)))) == files
}

test "an archive that's cut short is damaged" {
  archive = sample(streamed)
  expect read(archive[..each(0..archive.size)]) fails Problem.damaged
}

test "a changed byte never gives other contents" {
  var archive = sample(each(uncompressed, streamed, zip64))
  archive[each(0..archive.size)] ^= each(1, 0xff)
  files = unpacked(archive) catch _ { return }
  expect files.all(((_, contents)) => contents == "York York York".bytes)
}

test "the limit is on all the files together, and none unpacks to more than it says" {
  half = File { ..File.new("a", "York"), size: max_unpacked_bytes / 2 }
  expect read(write([half, half])).size == 2
  expect read(write([half, half, File.new("b", "!")])) fails Problem.too_large
  expect File { ..half, size: 3 }.contents() fails Problem.damaged
}

test "an empty file may say that it's compressed, and have no bytes" {
  expect unpacked(write([File { ..File.new("a", ""), packed: [] }])) == [("a", [])]
}
