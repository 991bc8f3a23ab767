// Reads the parts of a Word file, which is a zip archive. The offsets are those of PKWARE's
// APPNOTE.
must not panic

import crc
import gzip
import ./flaw { Flaw }

const max_part_bytes = 50_000_000

const local_header = "PK\u{3}\u{4}"
const central_header = "PK\u{1}\u{2}"
const end_record = "PK\u{5}\u{6}"
const zip64_end_record = "PK\u{6}\u{6}"
const zip64_locator = "PK\u{6}\u{7}"
const compound_file = 0xd0cf11e0

// The end record is among the last this many bytes.
pub const max_end_bytes = 22 + 0xffff

// A size or an offset with this value is really in the entry's Zip64 field.
const see_zip64 = 0xffff_ffff

type Entry {
  name: [u8],
  is_encrypted: Bool,
  method: u16,
  checksum: u32,
  size: Size,
  packed_size: Size,
  offset: Size,
}

pub type Archive { bytes: [u8], entries: List<Entry> }

fn u16_at(record: [u8], at: Int) -> u16 { record.le16(at) else fail Flaw.malformed }

fn u32_at(record: [u8], at: Int) -> u32 { record.le32(at) else fail Flaw.malformed }

fn size64_at(record: [u8], at: Int) -> Size {
  Size.of(record.le64(at) else fail Flaw.malformed) else fail Flaw.malformed
}

fn bytes_at(record: [u8], at: Size, size: Size) -> [u8] {
  record.slice(at, at + size) else fail Flaw.malformed
}

// Returns all the bytes from `at` on, which have to start with the signature.
fn record_at(bytes: [u8], at: Int, signature: Str = "") -> [u8] {
  from bytes

  record = bytes.slice(at, bytes.size) else fail Flaw.malformed
  if not record.starts_with(signature) { fail Flaw.malformed }
  record
}

// The end record has 22 bytes, and then a comment that may hold anything. Stray bytes after that
// are allowed, if no record ends just where the file does.
fn find_end_record(bytes: [u8]) -> Size {
  var found: Size? = none
  for at in max(bytes.size - max_end_bytes, 0)..bytes.size {
    if not bytes[at..].starts_with(end_record) { continue }
    comment_size = bytes.le16(at + 20) else continue
    end = at + 22 + comment_size
    if end == bytes.size { return at }
    if end < bytes.size { found = at }
  }

  found else fail Flaw.cut_short
}

// Returns the central directory, and how many entries it has.
fn find_directory(bytes: [u8]) -> ([u8], Size) {
  at = find_end_record(bytes)
  if bytes.slice(at - 20, at) is some(locator) and locator.starts_with(zip64_locator) {
    record = record_at(bytes, size64_at(locator, 8), zip64_end_record)
    return (bytes_at(bytes, size64_at(record, 48), size64_at(record, 40)), size64_at(record, 32))
  }

  (bytes_at(bytes, u32_at(bytes, at + 16), u32_at(bytes, at + 12)), u16_at(bytes, at + 10))
}

fn zip64_field(extra: [u8]) -> [u8] {
  var rest = extra
  while u16_at(rest, 0) != 1 { rest = record_at(rest, 4 + Int(u16_at(rest, 2))) }
  bytes_at(rest, 4, u16_at(rest, 2))
}

// Returns the entry that a central header describes, and the header's size.
fn read_entry(header: [u8]) -> (Entry, Int) {
  (name_size, extra_size) = (Int(u16_at(header, 28)), Int(u16_at(header, 30)))
  extra = bytes_at(header, 46 + name_size, extra_size)

  // The Zip64 field has just the numbers that didn't fit, in this order.
  narrow: [Size; 3] = [u32_at(header, 24), u32_at(header, 20), u32_at(header, 42)]
  var numbers = copy narrow
  for at in 0..3 {
    if narrow[at] == see_zip64 {
      earlier = narrow[..at].count(number => number == see_zip64)
      numbers[at] = size64_at(zip64_field(extra), 8 * earlier)
    }
  }

  [size, packed_size, offset] = numbers
  entry = Entry {
    name: bytes_at(header, 46, name_size),
    is_encrypted: (u16_at(header, 8) & 1) == 1,
    method: u16_at(header, 10),
    checksum: u32_at(header, 16),
    size,
    packed_size,
    offset,
  }

  (entry, 46 + name_size + extra_size + u16_at(header, 32))
}

fn check_start(bytes: [u8]) {
  if bytes.be32(0) == compound_file { fail Flaw.locked_or_old }
  if not bytes.starts_with("PK") { fail Flaw.not_word }
}

// Refuses what's plainly no whole archive, from just its first and last `max_end_bytes`.
pub fn check_ends(first: [u8], last: [u8]) {
  check_start(first)
  _ = find_end_record(last)
}

// Reads the list of parts, and unpacks none of them.
pub fn Archive.new(bytes: [u8]) -> Archive {
  claim terminates

  check_start(bytes)
  (directory, count) = find_directory(bytes)
  var rest = directory, entries = List<Entry>()
  for _ in 0..count {
    (entry, header_size) = read_entry(record_at(rest, 0, central_header))
    entries.push(entry)
    rest = record_at(rest, header_size)
  }

  // No checksum covers the directory, and a count that's too low would hide a part.
  if not rest.is_empty() { fail Flaw.malformed }
  Archive { bytes, entries }
}

fn Archive.unpack(self, entry: Entry) -> List<u8> {
  claim if succeeds {
    result.size <= 50_000_000 and crc.crc32(0, result) == entry.checksum
  }

  claim if entry.is_encrypted { fails }

  if entry.is_encrypted { fail Flaw.locked }
  if entry.size > max_part_bytes { fail Flaw.too_large }

  // The local header's own sizes are 0 if the file was written as a stream.
  header = record_at(@bytes, entry.offset, local_header)
  if bytes_at(header, 30, u16_at(header, 26)) != entry.name { fail Flaw.malformed }
  packed = bytes_at(header, 30 + entry.name.size + u16_at(header, 28), entry.packed_size)
  contents: List<u8> = match entry.method {
    0 => packed
    8 => gzip.decompress(packed, max_output: entry.size, format: :raw) catch _ {
      fail Flaw.malformed
    }
    else => fail Flaw.malformed
  }

  if contents.size != entry.size { fail Flaw.malformed }
  if crc.crc32(0, contents) != entry.checksum { fail Flaw.bad_checksum }
  contents
}

// Parts are named by URLs, and case doesn't matter.
fn name_key(name: [u8]) -> List<u8> {
  match name.percent_decode() {
    some(decoded) => decoded.lower_ascii()
    none => name.lower_ascii()
  }
}

// The local header's name counts too, so that a damaged name isn't taken for a missing part.
fn Archive.is_named(self, entry: Entry, key: [u8]) -> Bool {
  at = entry.offset + 30
  name_key(entry.name) == key
    or (@bytes.slice(at, at + entry.name.size) is some(local_name) and name_key(local_name) == key)
}

// Returns none if there's no part of that name.
pub fn Archive.part(self, name: Str) -> List<u8>? {
  claim terminates

  key = name_key(name)
  match @entries.filter(entry => @is_named(entry, key)) {
    [] => none
    [entry] => @unpack(entry)
    else => fail Flaw.malformed
  }
}
