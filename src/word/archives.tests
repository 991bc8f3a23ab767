// Writes zip archives for other tests.
import crc
import gzip

// The last two are compressed too. A stream has each part's sizes after it, and not before.
pub type Packing = stored | deflated | streamed | zip64

// Each field is a number and its width in bytes.
fn fields(numbers: [(Int, Int)]) -> List<u8> {
  numbers.flat_map(((number, width)) => copy u64(number).le_bytes()[..width])
}

pub fn zipped(parts: [(Text, Text)], packing: Packing) -> List<u8> {
  var file = List<u8>(), directory = List<u8>()
  for (name, text) in parts {
    packed: List<u8> = if packing is :stored {
      text.bytes
    } else {
      gzip.compress(text, format: :raw)
    }

    flags = if packing is :streamed { 8 } else { 0 }
    method = if packing is :stored { 0 } else { 8 }
    start = fields([(45, 2), (flags, 2), (method, 2), (0, 4)])
    checksum = Int(crc.crc32(0, text))
    sizes = fields([(checksum, 4), (packed.size, 4), (text.size, 4)])

    directory += concat(["PK\u{1}\u{2}", fields([(45, 2)]), start])
    directory += if packing is :zip64 {
      concat([
        fields([(checksum, 4), (0xffff_ffff, 4), (text.size, 4), (name.size, 2), (25, 2)]),
        fields([(0, 2), (0, 8), (0xffff_ffff, 4)]),
        name,
        fields([(0x5455, 2), (1, 2), (0, 1), (1, 2), (16, 2), (packed.size, 8), (file.size, 8)]),
      ])
    } else {
      concat([sizes, fields([(name.size, 2), (0, 4), (0, 8), (file.size, 4)]), name])
    }

    known: List<u8> = if packing is :streamed { List.filled(12, u8(0)) } else { sizes }
    file += concat(["PK\u{3}\u{4}", start, known, fields([(name.size, 2), (4, 2)]), name])
    file += fields([(0xcafe, 2), (0, 2)]) + packed
    if packing is :streamed { file += concat(["PK\u{7}\u{8}", sizes]) }
  }

  var offset = file.size
  file += directory
  if packing is :zip64 {
    file += concat([
      "PK\u{6}\u{6}",
      fields([(44, 8), (45, 2), (45, 2), (0, 8), (parts.size, 8), (parts.size, 8)]),
      fields([(directory.size, 8), (offset, 8)]),
      "PK\u{6}\u{7}",
      fields([(0, 4), (file.size, 8), (1, 4)]),
    ])
    offset = 0xffff_ffff
  }

  end = fields([(0, 4), (parts.size, 2), (parts.size, 2), (directory.size, 4), (offset, 4), (0, 2)])
  concat([file, "PK\u{5}\u{6}", end])
}
