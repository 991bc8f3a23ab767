// A note may be a symbolic link. It's carried over as it is, so it may lead somewhere else once it,
// or anything on its way, has moved.
import io
import ./bundle { Bundle }
import ./forecast { Forecast }
import ./plan { Item }
import ./refusal { Refusal }
import ./replacement { Proposal }
import ./snapshot { Snapshot }

fn among(items: [Item], current: Snapshot) -> List<Item> {
  listing = current.listing()
  items.filter(item => item.role is :note(_) and listing[item.from] is :link)
}

// The link is her own, and all that's read through it is which file it ends at.
fn present_end(folder: Path, link: Str) -> io.Stat? {
  path: Path = "{folder}/{link}"
  io.stat(path.any_links()) catch io.Error { reason: :denied | :invalid, .. } { none }
}

// Returns the names at the top of the folder that a link leads to or into.
fn names_reached(current: Snapshot, folder: Path, link: Str) -> List<Text> {
  // The name that it gives may be another link's, or nothing's yet.
  target = current.link_target(link)
  var reached: List<Text> = [target.trim_prefix("./").cut('/').0]

  end = present_end(folder, link)
  for entry in current.entries {
    if end is some(stat) and stat.is_same_file(entry.stat) { reached.push(entry.name.cut('/').0) }
  }

  reached
}

// Refuses a link to a name that another note takes, whether or not it opens now. `current` is a
// snapshot of `folder`.
pub fn refuse_misleading(current: Snapshot, folder: Path, items: [Item]) {
  renamed = items.filter(item => item.role is :note(_) and item.to != item.from)
  new_names = Set.of(renamed.map(note => note.to))
  for note in among(items, current) {
    for name in names_reached(current, folder, note.from) {
      if name != note.from and new_names.has(name) { fail Refusal.misleading_link(note.from, name) }
    }
  }
}

fn refuse_broken(note: Item, now: io.Stat, future: Forecast) {
  route = future.follow(note.to) catch _ { fail Refusal.untraceable_link(note.from) }
  if not route.is_sure { fail Refusal.untraceable_link(note.from) }
  if not (route.end is :existing(then) and then.is_same_file(now)) {
    fail Refusal.broken_link(note.from)
  }
}

// As with `present_end`, a link doesn't open if it passes something that can't be looked at.
fn would_open_another_note(note: Item, future: Forecast) -> Bool {
  route = future.follow(note.to) catch io.Error { reason: :denied | :invalid, .. } { return false }
  route.meets_another_note and route.end is not :nothing
}

// Refuses a link that opens now, unless it's sure to open the same thing afterward, and one that
// doesn't, if it would then open another note.
pub fn refuse_redirected(proposal: Proposal, bundle: Bundle) {
  links = among(proposal.items, proposal.current)
  first = links.first() else return
  future = Forecast(proposal, bundle) catch _ { fail Refusal.untraceable_link(first.from) }
  for note in links {
    match present_end(bundle.path, note.from) {
      some(now) => refuse_broken(note, now, future)
      none => if would_open_another_note(note, future) {
        fail Refusal.misleading_link(note.from, proposal.current.link_target(note.from))
      }
    }
  }
}
