part of summary

proof fn join_keeps_parts(start: [u8], parts: [Text], separator: [u8]) {
  claim every part in parts { (start + parts.join(separator)).contains(part) }

  if parts.last() is some(last) {
    earlier = parts[..parts.size - 1]
    join_keeps_parts(start, earlier, separator)
    whole = start + parts.join(separator)
    prove appears_at(whole, last, whole.size - last.size)
  }
}
