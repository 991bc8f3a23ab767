import ./archives { Packing, zipped }

const rain = "Rain, rain, rain and more rain."

fn sample(packing: Packing) -> List<u8> { zipped([("a b.xml", rain), ("word/c", "")], packing) }

// Overwrites a field of the first central header.
fn with_field(take file: List<u8>, offset: Int, value: [u8]) -> List<u8> {
  at = (file.find_bytes(central_header) else panic("no directory")) + offset
  file.replace_range(at, at + value.size, value)
  file
}

test "a part reads back, however it's packed" (first: Text, second: Text, packing: Packing) {
  file = zipped([("a", first), ("b", second)], packing)
  archive = Archive(file)
  expect archive.part("a") == first.into_bytes() and archive.part("b") == second.into_bytes()
  expect archive.part("c") is none
}

test "a part's name may be in another case, or percent-encoded" {
  expect Archive(sample(:stored)).part(each("A B.XML", "a%20b.xml"))?.size == rain.size
}

test "the archive may end in a comment or in stray bytes" {
  var file = sample(each(Packing.all))
  expect Archive(concat([file, "\r\n"])).part("a b.xml")?.size == rain.size

  comment = concat([end_record, List.filled(18, u8(0))])
  file[file.size - 2] = u8(comment.size)
  expect Archive(file + comment).part("a b.xml")?.size == rain.size
}

test "a file that's cut short anywhere is refused" {
  file = sample(each(Packing.all))
  for size in 2..file.size { expect Archive(file[..size]) fails Flaw.cut_short }
}

test "damage to any byte is refused, or changes no part" {
  file = sample(each(Packing.all))
  for at in 0..file.size {
    for flipped in [1, 2, 0x80, 0xff] {
      var damaged = copy file
      damaged[at] ^= u8(flipped)
      parts = (Archive(damaged).part("a b.xml"), Archive(damaged).part("word/c")) catch _ {
        continue
      }

      expect parts.0 == copy rain.bytes and parts.1?.size == 0
    }
  }
}

test "each flaw of a part is named, and only once that part is read" {
  flaws: List<(Int, List<u8>, Flaw)> = [
    (8, [1], :locked),
    (10, [12], :malformed),
    (16, [0, 0], :bad_checksum),
    (24, [1], :malformed),
    (24, copy u32(50_000_000).le_bytes()[..], :malformed),
    (24, copy u32(50_000_001).le_bytes()[..], :too_large),
  ]
  (offset, value, flaw) = flaws[each(0..flaws.size)]
  file = with_field(sample(each(Packing.all)), offset, value)
  expect Archive(file).part("word/c")?.size == 0
  _ = Archive(file).part("a b.xml") catch e {
    expect e == flaw
    return
  }

  panic("the part was read")
}

expect Archive(each("", "Never opened.", `{\rtf1}`)) fails Flaw.not_word
expect Archive([0xd0, 0xcf, 0x11, 0xe0, 0xa1, 0xb1, 0x1a, 0xe1]) fails Flaw.locked_or_old
expect Archive(zipped([("a", "One"), ("A", "Two")], :stored)).part("a") fails Flaw.malformed
