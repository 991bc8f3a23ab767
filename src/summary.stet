// Words the summary that the agent reads.
import printf
import ./bundle { Recovery, Saved }
import ./comparison { Comparison }
import ./matching { Chapter }
import ./plan { Item }

// The author chooses the names, so they mustn't be able to add a line or control the terminal.
fn section(title: Str, lines: [Text]) -> Text {
  if lines.is_empty() { return "" }
  "\n{title}:\n" + lines.map(line => "  {printf.replace_control_chars(line)}\n").join("")
}

fn describe_revision(before: Chapter, after: Chapter) -> Text {
  new = after.paragraphs.count(paragraph => not before.paragraphs.has(paragraph))
  gone = before.paragraphs.count(paragraph => not after.paragraphs.has(paragraph))
  if new == 0 and gone == 0 { return "no paragraph reworded" }
  "{new.with_noun("paragraph")} new, {gone.with_commas()} gone"
}

fn of_chapters(changes: Comparison) -> Text {
  var added = List<Text>(), cut = List<Text>(), moved = List<Text>(), revised = List<Text>()
  var renamed = List<Text>(), uncertain = List<Text>(), unchanged = 0
  for target, after in changes.after {
    if changes.is_added(target) { added.push(after.name) }
  }

  out_of_order = changes.moved()
  for source, before in changes.before {
    match changes.fates[source] {
      :cut => cut.push(before.name)
      :uncertain(candidates) => {
        others = candidates.map(target => changes.after[target].name).join(", ")
        uncertain.push("{before.name} shares paragraphs with {others}")
      }
      :matched(target) => {
        after = changes.after[target]
        if out_of_order.has(target) {
          moved.push("{after.name}, from position {source + 1} to {target + 1}")
        }

        if before.name != after.name { renamed.push("{before.name} -> {after.name}") }
        if before.bytes == after.bytes {
          unchanged += 1
        } else {
          revised.push("{after.name} ({describe_revision(before, after)})")
        }
      }
    }
  }

  [
    "{changes.after.size.with_noun("chapter")}, {unchanged.with_commas()} with unchanged text.\n",
    section("Added", added),
    section("Cut", cut),
    section("Moved", moved),
    section("Revised", revised),
    section("Renamed", renamed),
    section("Uncertain", uncertain),
  ].join("")
}

fn of_other_files(items: [Item]) -> Text {
  var followed = List<Text>(), set_aside = List<Text>(), unrecognized = List<Text>()
  var extras = List<Text>()
  shelves_in_use =
    Set.of(items.filter(item => item.to.has('/')).map(item => Text(item.to.cut('/').0)))
  for item in items {
    move = "{item.from} -> {item.to}"
    match item.role {
      :note(:set_aside(reason)) => set_aside.push("{move} ({reason.explanation})")
      :note(_) => if item.from != item.to { followed.push(move) }
      :unrecognized => if not shelves_in_use.has(item.to) { unrecognized.push(item.to) }
      :extra => extras.push(if item.from == item.to { item.to } else { move })
      :new_chapter | :reused_chapter => {}
    }
  }

  [
    section("Notes that followed their chapters", followed),
    section("Notes kept separately", set_aside),
    section("Other files from the revision", extras),
    section("Carried over unchanged", unrecognized),
  ].join("")
}

pub fn of_plan(changes: Comparison, items: [Item]) -> Text {
  of_chapters(changes) + of_other_files(items)
}

pub fn of_save(saved: Saved) -> Text {
  "{saved.summary}\nThe previous submission is in {printf.replace_control_chars(saved.previous)}\n"
}

pub fn of_recovery(recovery: Recovery) -> Text {
  match recovery {
    :not_needed => "There's nothing to recover.\n"
    :undone => "Cleared away an interrupted save, which hadn't changed the folder.\n"
    :finished(saved) => "Finished an interrupted save.\n{of_save(saved)}"
  }
}
