const word_address = "http://schemas.openxmlformats.org/wordprocessingml/2006/main"

// Writes an element as [name attribute=value|contents], with each name's namespace if it has one.
fn outline(bytes: [u8]) -> Text {
  var text = ""
  read(bytes, event => match event {
    :open(element) => {
      text.add("[{shown(element.space, element.name)}")
      for found in element.attributes {
        text.add(" {shown(found.space, found.name)}={found.value}")
      }

      text.add("|")
    }
    :text(piece) => text.add(piece)
    :close => text.add("]")
  })

  text
}

fn shown(space: Namespace, name: Str) -> Text {
  if space is :unqualified { name } else { "{space.name}:{name}" }
}

test "elements, attributes and text come in order" {
  source =
    "<?xml version='1.0'?>\r\n<a x = 'it\"s' y=\"/>\"><b/>one<!-- <c> -->\r\ntwo<é ></é ></a> \n"
  expect outline(source) == "[a x=it\"s y=/>|[b|]one\ntwo[é|]]"
}

test "references are replaced, except in CDATA" {
  expect outline("<a x='&apos;'>&amp;lt;&lt;&gt;&quot;&#83;&#x1F6A2;<![CDATA[<&amp;]]></a>")
    == "[a x='|&lt;<>\"S🚢<&amp;]"
}

test "a prefix means what the nearest declaration says" {
  source = "<x:a xmlns:x='{word_address}'><x:b x:v='1' xmlns:x='z'/><x:c/><d xmlns='{word_address}' v='2'/><e/></x:a>"
  expect outline(source).replace(word_address, "W")
    == "[word:a other:x=W|[other:b other:v=1 other:x=z|][word:c|][word:d xmlns=W v=2|][e|]]"
}

test "a part may be in UTF-8 or UTF-16, with or without a byte-order mark" {
  source = each("", "\u{feff}") + "<a>é🚢</a>"
  var units = List<u16>()
  units.extend_utf16(source)
  expect outline(source) == "[a|é🚢]"
  expect outline(units.flat_map(unit => copy unit.le_bytes()[..])) == "[a|é🚢]"
  expect outline(units.flat_map(unit => copy unit.be_bytes()[..])) == "[a|é🚢]"

  units.retain(unit => unit != 0xd83d)
  expect outline(units.flat_map(unit => copy unit.le_bytes()[..])) fails Flaw.malformed
}

test "tags have to be well formed, and to nest in one root" {
  expect outline(
    each(
      "",
      "text",
      "<a/>text",
      "<a/><a/>",
      "<a></b>",
      "<a><b></a></b>",
      "</a>",
      "<1/>",
      "< a/>",
      "<x:a/>",
      "<a><b xmlns:x='z'/><x:c/></a>",
      "<a x/>",
      "<a x=1/>",
      "<a x='1'y='2'/>",
      "<a x='1' x='1'/>",
      "<a x='<'/>",
      "<a y:x='1'/>",
      "<a><!-- -- --></a>",
      "<![CDATA[ ]]><a/>",
    )
  ) fails Flaw.malformed
}

test "text has to be well formed" {
  text = each(
    "&",
    "&amp",
    "&nbsp;",
    "&#;",
    "&#0;",
    "&#xD800;",
    "&#x110000;",
    "&#99999999999999999999;",
    "\u{1}",
    "\u{ffff}",
    "]]>",
  )
  expect outline("<a>{text}</a>") fails Flaw.malformed
}

expect outline(concat(["<a>caf", [0xe9], "</a>"])) fails Flaw.malformed
expect outline("<!DOCTYPE a [<!ENTITY e SYSTEM 'secret'>]><a/>") fails Flaw.malformed

test "a part that's cut short anywhere is refused" {
  source = "<?xml?><a x='1'><!-- - --><b/>&amp;<![CDATA[c]]></a>"
  expect outline(source[..each(0..source.size)]) fails Flaw.malformed
}

test "elements can nest deeper than a stack would allow" {
  expect outline("<a>".repeat(100_000) + "</a>".repeat(100_000)).size == 400_000
}
