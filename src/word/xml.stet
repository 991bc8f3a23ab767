// Reads a part's XML as a series of events, and refuses any that isn't well formed. A Word file may
// not have a DOCTYPE, so there are no entities to expand or to fetch. Nothing here recurses, so
// elements can nest to any depth.
must not panic

import scan { Scanner }
import ./flaw { Flaw }

pub type Namespace = unqualified | word | math | compatibility | relationships | other

// The purl.org addresses are those of Word's "Strict" format.
fn namespace_at(address: Str) -> Namespace {
  match address {
    "" => :unqualified
    "http://schemas.openxmlformats.org/wordprocessingml/2006/main" => :word
    "http://purl.oclc.org/ooxml/wordprocessingml/main" => :word
    "http://schemas.openxmlformats.org/officeDocument/2006/math" => :math
    "http://purl.oclc.org/ooxml/officeDocument/math" => :math
    "http://schemas.openxmlformats.org/markup-compatibility/2006" => :compatibility
    "http://schemas.openxmlformats.org/package/2006/relationships" => :relationships
    else => :other
  }
}

type Attribute { space: Namespace, name: Str, value: Text }

// `name` has no prefix.
pub type Element { pub space: Namespace, pub name: Str, attributes: List<Attribute> }

pub fn Element.attribute(self, space: Namespace, name: Str) -> Str? {
  found = try @attributes.first_where(other => other.space == space and other.name == name)
  found.value
}

pub type Event = open(Element) | text(Str) | close

const spaces = ascii_set(" \t\n")
const controls = ascii_set_where(byte => byte < ' ' and byte is not '\t' | '\n' | '\r')

const name_ends = ascii_set_where(
  byte => not byte.is_letter() and not byte.is_digit() and byte is not '_' | ':' | '-' | '.'
)

fn from_utf16(bytes: [u8], unit_of: fn([u8]) -> u16?) -> Text {
  units = bytes.chunks(2).filter_map(pair => unit_of(pair))
  text = Text.from_utf16(units)

  // Half of a surrogate pair would have been replaced.
  var again = List<u16>()
  again.extend_utf16(text)
  if again != units or bytes.size % 2 == 1 { fail Flaw.malformed }
  text
}

fn decode(bytes: [u8]) -> Text {
  text: Text = match bytes {
    [0xfe, 0xff, ..] | [0, '<', ..] => from_utf16(bytes, pair => pair.be16(0))
    [0xff, 0xfe, ..] | ['<', 0, ..] => from_utf16(bytes, pair => pair.le16(0))
    else => bytes.utf8() else fail Flaw.malformed
  }

  refuse_forbidden_chars(text)
  text.trim_prefix("\u{feff}").replace("\r\n", "\n").replace("\r", "\n")
}

fn refuse_forbidden_chars(text: Str) {
  if text.find_in(controls) is not none or text.contains("\u{fffe}") or text.contains("\u{ffff}") {
    fail Flaw.malformed
  }
}

// Reads what's between & and ;.
fn referenced_char(reference: Str) -> Char? {
  match reference {
    "amp" => '&'
    "lt" => '<'
    "gt" => '>'
    "quot" => '"'
    "apos" => '\''
    else => {
      number = try match reference.strip_prefix("#x") {
        some(digits) => digits.parse_digits(16)
        none => (try reference.strip_prefix("#")).parse_digits(10)
      }

      Char.of(try u32.of(number))
    }
  }
}

fn skip_required(edit input: Scanner, token: Str) {
  if not input.eat(token) { fail Flaw.malformed }
}

// Returns all that comes before `end`, and moves past both.
fn read_through(edit input: Scanner, end: Str) -> Str {
  from input

  text = input.eat_until_text(end)
  skip_required(edit input, end)
  text
}

fn unescape(escaped: Str) -> Text {
  var input = scan.new(escaped)
  var text = Text(input.eat_until('&'))
  while input.eat("&") {
    text.push_char(referenced_char(read_through(edit input, ";")) else fail Flaw.malformed)
    text.add(input.eat_until('&'))
  }

  refuse_forbidden_chars(text)
  text
}

// Returns a name's prefix, which may be empty, and the rest of it.
fn read_name(edit input: Scanner) -> (Str, Str) {
  whole = input.eat_until_one_of(name_ends)
  (prefix, name) = match whole.cut(':') {
    (before, some(after)) if not before.is_empty() => (before, after)
    else => (whole[..0], whole)
  }

  if name.has(':') or name.get(0) is none | some('0'..='9' | '-' | '.') { fail Flaw.malformed }
  (prefix, name)
}

// Reads up to the > or /> that ends a tag. Each key is a prefix and a name.
fn read_attributes(edit input: Scanner) -> Map<(Str, Str), Text> {
  claim input.remaining() <= old input.remaining()

  var values = Map<(Str, Str), Text>()
  while not input.eat_while(spaces).is_empty() and input.peek_byte() is not some('>' | '/') {
    key = read_name(edit input)
    input.skip_while(spaces)
    skip_required(edit input, "=")
    input.skip_while(spaces)
    quote = if input.peek_byte() == '\'' { "'" } else { "\"" }
    skip_required(edit input, quote)
    escaped = read_through(edit input, quote)
    if escaped.has('<') or values.has(key) { fail Flaw.malformed }
    values[key] = unescape(escaped)
  }

  values
}

// What a prefix meant before the element at `depth` declared it.
type Shadowed { depth: Size, prefix: Text, space: Namespace? }

// The elements that are open, and the prefixes that they've declared.
type Scope {
  open: List<(Str, Str)> = [],
  prefixes: Map<Text, Namespace> =
    Map.of_pairs([("", :unqualified), ("xml", :other), ("xmlns", :other)]),
  shadowed: List<Shadowed> = [],
}

fn Scope.space_of(self, prefix: Str) -> Namespace { @prefixes.get(prefix) else fail Flaw.malformed }

fn Scope.enter(edit self, take tag: (Str, Str), values: Map<(Str, Str), Text>) -> Element {
  @open.push(tag)
  for key, address in values {
    prefix: Str = match key {
      ("", "xmlns") => ""
      ("xmlns", name) => name
      else => continue
    }

    @shadowed.push(Shadowed { depth: @open.size, prefix, space: @prefixes.get(prefix) })
    @prefixes[prefix] = namespace_at(address)
  }

  var attributes = List<Attribute>()
  for (prefix, name), value in values {
    space: Namespace = if prefix.is_empty() { :unqualified } else { @space_of(prefix) }
    attributes.push(Attribute { space, name, value })
  }

  Element { space: @space_of(tag.0), name: tag.1, attributes }
}

fn Scope.leave(edit self, tag: (Str, Str)) {
  if @open.pop() != tag { fail Flaw.malformed }
  while @shadowed.last()?.depth == @open.size + 1 and @shadowed.pop() is some(outer) {
    match outer.space {
      some(space) => @prefixes[outer.prefix] = space
      none => _ = @prefixes.swap_remove(outer.prefix)
    }
  }
}

// Each `open` is followed by its `close`, unless this fails. A text may come in several pieces.
pub fn read<E>(bytes: [u8], visit: fn(Event) fails E) fails E | Flaw {
  claim terminates

  source = decode(bytes)
  var input = scan.new(source), scope = Scope {}, has_root = false
  while not input.is_at_end() {
    decreases input.remaining()

    is_in_root = not scope.open.is_empty()
    if input.eat("<!--") {
      _ = read_through(edit input, "--")
      skip_required(edit input, ">")
    } else if input.eat("<?") {
      _ = read_through(edit input, "?>")
    } else if is_in_root and input.eat("<![CDATA[") {
      visit(:text(read_through(edit input, "]]>")))
    } else if input.eat("</") {
      scope.leave(read_name(edit input))
      input.skip_while(spaces)
      skip_required(edit input, ">")
      visit(:close)
    } else if input.eat("<") {
      if has_root and not is_in_root { fail Flaw.malformed }
      has_root = true
      tag = read_name(edit input)
      visit(:open(scope.enter(tag, read_attributes(edit input))))
      if input.eat("/") {
        scope.leave(tag)
        visit(:close)
      }

      skip_required(edit input, ">")
    } else {
      escaped = input.eat_until('<')
      if escaped.contains("]]>") or not (is_in_root or escaped.trim().is_empty()) {
        fail Flaw.malformed
      }

      if is_in_root { visit(:text(unescape(escaped))) }
    }
  }

  if not has_root or not scope.open.is_empty() { fail Flaw.malformed }
}
