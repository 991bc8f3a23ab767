// Words the summary that the agent reads.
part proofs/summary

import printf
import ./bundle { Recovery, Saved }
import ./comparison { Comparison, Fate }
import ./matching { Chapter }
import ./plan { Item }

// The author chooses the names, so they mustn't be able to add a line or control the terminal.
fn indented(line: Str) -> Text { "  {printf.replace_control_chars(line)}\n" }

fn section(title: Str, lines: [Text]) -> Text {
  claim if lines.is_empty() { result == "" } else { result.starts_with("\n{title}:\n") }
  claim every line in lines { result.contains(indented(line)) }

  if lines.is_empty() { return "" }
  rows = lines.map(line => indented(line))
  "\n{title}:\n" + rows.join("")
}

fn describe_revision(before: Chapter, after: Chapter) -> Text {
  new = after.paragraphs.count(paragraph => not before.paragraphs.has(paragraph))
  gone = before.paragraphs.count(paragraph => not after.paragraphs.has(paragraph))
  if new == 0 and gone == 0 { return "no paragraph reworded" }
  "{new.with_noun("paragraph")} new, {gone.with_commas()} gone"
}

fn describe_doubt(before: Chapter, candidates: [Size], after: [Chapter]) -> Text {
  // A candidate isn't listed as added, so it has to be named here.
  claim result.starts_with("{before.name} ")
  claim every target in candidates { result.contains(after[target].name) }

  start = "{before.name} shares paragraphs with "
  others = candidates.map(target => after[target].name)
  proof join_keeps_parts(start, others, ", ")
  start + others.join(", ")
}

spec fn is_new(target: Int, fates: [Fate]) -> Bool {
  every fate in fates {
    match fate {
      :matched(found) => found != target
      :uncertain(candidates) => every candidate in candidates { candidate != target }
      :cut => true
    }
  }
}

// A new chapter is added unless it's an old one's match or candidate.
fn added_lines(changes: Comparison) -> List<Text> {
  claim result
    == range_list(0, changes.after.size)
      .filter(target => is_new(target, changes.fates))
      .map(target => changes.after[target].name)

  var lines = List<Text>()
  for target, after in changes.after {
    if changes.is_added(target) { lines.push(after.name) }
  }

  lines
}

fn cut_lines(changes: Comparison) -> List<Text> {
  claim result
    == range_list(0, changes.before.size)
      .filter(source => changes.fates[source] is :cut)
      .map(source => changes.before[source].name)

  var lines = List<Text>()
  for source, before in changes.before {
    if changes.fates[source] is :cut { lines.push(before.name) }
  }

  lines
}

fn moved_lines(changes: Comparison) -> List<Text> {
  spec moved = changes.moved()
  claim result.size == changes.fates.count(fate => fate is :matched(target) and moved.has(target))
  claim every source, fate in changes.fates {
    if fate is :matched(target) and moved.has(target) {
      any line in result {
        line == "{changes.after[target].name}, from position {source + 1} to {target + 1}"
      }
    }
  }

  out_of_order = changes.moved()
  var lines = List<Text>()
  for source, fate in changes.fates {
    if fate is :matched(target) and out_of_order.has(target) {
      lines.push("{changes.after[target].name}, from position {source + 1} to {target + 1}")
    }
  }

  lines
}

// How a chapter differs from its match. Word changes a file's bytes at every save.
type Difference = same_bytes | saved_again | revised

fn difference(before: Chapter, after: Chapter) -> Difference {
  if before.bytes == after.bytes { return :same_bytes }
  has_same_text =
    before.word is some(was) and after.word is some(now) and was.paragraphs == now.paragraphs
  if has_same_text { :saved_again } else { :revised }
}

// Returns a line for each matched chapter that differs in the wanted way.
fn lines_for(
  wanted: Difference,
  changes: Comparison,
  describe: fn(Chapter, Chapter) -> Text,
) -> List<Text> {
  var lines = List<Text>()
  for source, fate in changes.fates {
    :matched(target) = fate else continue
    before = changes.before[source]
    after = changes.after[target]
    if difference(before, after) == wanted { lines.push(describe(before, after)) }
  }

  lines
}

spec fn is_saved_again(source: Int, changes: Comparison) -> Bool {
  changes.fates.get(source) is some(:matched(target))
    and changes.before[source].bytes != changes.after[target].bytes
    and changes.before[source].word is some(was)
    and changes.after[target].word is some(now)
    and was.paragraphs == now.paragraphs
}

spec fn is_revised(source: Int, changes: Comparison) -> Bool {
  changes.fates.get(source) is some(:matched(target))
    and changes.before[source].bytes != changes.after[target].bytes
    and not is_saved_again(source, changes)
}

fn revised_lines(changes: Comparison) -> List<Text> {
  claim result.size
    == range_list(0, changes.fates.size).count(source => is_revised(source, changes))
  claim every source, fate in changes.fates {
    if fate is :matched(target) and is_revised(source, changes) {
      any line in result { line.starts_with("{changes.after[target].name} (") }
    }
  }

  lines_for(
    :revised,
    changes,
    (before, after) => "{after.name} ({describe_revision(before, after)})",
  )
}

fn saved_again_lines(changes: Comparison) -> List<Text> {
  claim result.size
    == range_list(0, changes.fates.size).count(source => is_saved_again(source, changes))
  claim every source, fate in changes.fates {
    if fate is :matched(target) and is_saved_again(source, changes) {
      result.has(changes.after[target].name)
    }
  }

  lines_for(:saved_again, changes, (_, after) => after.name)
}

fn renamed_lines(changes: Comparison) -> List<Text> {
  claim every source, fate in changes.fates {
    if fate is :matched(target) and changes.before[source].name != changes.after[target].name {
      any line in result {
        line == "{changes.before[source].name} -> {changes.after[target].name}"
      }
    }
  }

  var lines = List<Text>()
  for source, before in changes.before {
    if changes.fates[source] is :matched(target) and before.name != changes.after[target].name {
      lines.push("{before.name} -> {changes.after[target].name}")
    }
  }

  lines
}

fn uncertain_lines(changes: Comparison) -> List<Text> {
  claim result.size == changes.fates.count(fate => fate is :uncertain(_))
  claim every source, fate in changes.fates {
    if fate is :uncertain(candidates) {
      result.has(describe_doubt(changes.before[source], candidates, changes.after))
    }
  }

  var lines = List<Text>()
  for source, fate in changes.fates {
    if fate is :uncertain(candidates) {
      lines.push(describe_doubt(changes.before[source], candidates, changes.after))
    }
  }

  lines
}

fn of_chapters(changes: Comparison) -> Text {
  // Each list is in the text, under its own heading.
  claim result.contains(section("Added", added_lines(changes)))
    and result.contains(section("Cut", cut_lines(changes)))
    and result.contains(section("Not sent, and kept", changes.kept))
    and result.contains(section("Moved", moved_lines(changes)))
    and result.contains(section("Revised", revised_lines(changes)))
    and result.contains(section("Same text, in a changed file", saved_again_lines(changes)))
    and result.contains(section("Renamed", renamed_lines(changes)))
    and result.contains(section("Uncertain", uncertain_lines(changes)))

  revised = revised_lines(changes)
  unchanged = changes.fates.count(fate => fate is :matched(_)) - revised.size
  parts: List<Text> = [
    "{changes.after.size.with_noun("chapter")}, {unchanged.with_commas()} with unchanged text.\n",
    section("Added", added_lines(changes)),
    section("Cut", cut_lines(changes)),
    section("Not sent, and kept", changes.kept),
    section("Moved", moved_lines(changes)),
    section("Revised", revised),
    section("Same text, in a changed file", saved_again_lines(changes)),
    section("Renamed", renamed_lines(changes)),
    section("Uncertain", uncertain_lines(changes)),
  ]
  proof join_keeps_parts("", parts, "")
  parts.join("")
}

fn of_other_files(items: [Item]) -> Text {
  var followed = List<Text>(), set_aside = List<Text>(), unrecognized = List<Text>()
  var extras = List<Text>()
  shelves_in_use = Set.of(items.filter_map(item => item.shelf().map(shelf => Text(shelf))))
  for item in items.sorted_by(item => item.from[..]) {
    move = "{item.from} -> {item.to}"
    match item.role {
      :note(:set_aside(reason)) => set_aside.push("{move} ({reason.explanation})")
      :note(_) => if item.from != item.to { followed.push(move) }
      :unrecognized => if not shelves_in_use.has(item.to) { unrecognized.push(item.to) }
      :extra(_) => extras.push(if item.from == item.to { item.to } else { move })
      :new_chapter | :reused_chapter => {}
    }
  }

  [
    section("Notes that followed their chapters", followed),
    section("Notes kept separately", set_aside),
    section("Other files from the revision", extras),
    section("Carried over unchanged", unrecognized),
  ].join("")
}

pub fn of_plan(changes: Comparison, items: [Item]) -> Text {
  claim result.starts_with(of_chapters(changes))

  of_chapters(changes) + of_other_files(items)
}

pub fn of_save(saved: Saved) -> Text {
  "{saved.summary}\nThe previous submission is in {printf.replace_control_chars(saved.previous)}\n"
}

pub fn of_recovery(recovery: Recovery) -> Text {
  match recovery {
    :not_needed => "There's nothing to recover.\n"
    :undone => "Cleared away an interrupted save, which hadn't changed the folder.\n"
    :finished(saved) => "Finished an interrupted save.\n{of_save(saved)}"
  }
}
