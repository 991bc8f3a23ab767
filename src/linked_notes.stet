// A note may be a symbolic link. It's carried over as it is, so it may lead somewhere else once it,
// or anything on its way, has moved. README.md lists four refusals, which are found in two ways:
//
//     by names       :link_to_taken_name  it points to a name that another note would take
//     by a Forecast  :broken_link         it opens now, and would open something else or nothing
//                    :untraceable_link    it opens now, and there's no telling what it would open
//                    :link_would_open     it dangles now, and would open another note
//
// Neither way covers the other. Names can't follow a link through folders that don't exist yet. A
// forecast only says what a link would open, so it passes one that has come to name another note
// but would still dangle, or would reach the same file through that note.
import io
import ./bundle { Bundle }
import ./forecast { Forecast }
import ./plan { Item }
import ./refusal { Refusal }
import ./replacement { Proposal }
import ./snapshot { Snapshot }

// Fails if the proposal would make one of her linked notes mislead.
pub fn check(proposal: Proposal, bundle: Bundle) {
  listing = proposal.current.listing()
  links = proposal.items.filter(item => item.role is :note(_) and listing[item.from] is :link)
  if links.is_empty() { return }

  // A link may fail both checks. The first can tell her which name is the trouble.
  check_by_names(links, proposal, bundle)
  check_by_forecast(links, proposal, bundle)
}

// The link is her own, and all that's read through it is which file it ends at.
fn present_end(folder: Path, link: Str) -> io.Stat? {
  path: Path = "{folder}/{link}"
  io.stat(path.any_links()) catch io.Error { reason: :denied | :invalid, .. } { none }
}

// Returns the names at the top of the folder that a link leads to or into.
fn names_reached(current: Snapshot, folder: Path, link: Str) -> List<Text> {
  // The name that it gives may be another link's, or nothing's yet.
  target = current.link_target(link)
  var reached: List<Text> = [target.trim_prefix("./").cut('/').0]

  end = present_end(folder, link)
  for entry in current.entries {
    if end is some(stat) and stat.is_same_file(entry.stat) { reached.push(entry.name.cut('/').0) }
  }

  reached
}

// Refuses a link to a name that another note takes, whether or not it opens now.
fn check_by_names(links: [Item], proposal: Proposal, bundle: Bundle) {
  renamed = proposal.items.filter(item => item.role is :note(_) and item.to != item.from)
  new_names = Set.of(renamed.map(note => note.to))
  for note in links {
    for name in names_reached(proposal.current, bundle.path, note.from) {
      if name != note.from and new_names.has(name) {
        fail Refusal.link_to_taken_name(note.from, name)
      }
    }
  }
}

fn check_opens_the_same(note: Item, now: io.Stat, future: Forecast) {
  route = future.follow(note.to) catch _ { fail Refusal.untraceable_link(note.from) }
  if not route.is_sure { fail Refusal.untraceable_link(note.from) }
  if not (route.end is :existing(then) and then.is_same_file(now)) {
    fail Refusal.broken_link(note.from)
  }
}

// As with `present_end`, a link doesn't open if it passes something that can't be looked at.
fn would_open_another_note(note: Item, future: Forecast) -> Bool {
  route = future.follow(note.to) catch io.Error { reason: :denied | :invalid, .. } { return false }
  route.meets_another_note and route.end is not :nothing
}

// Refuses a link that opens now, unless it's sure to open the same thing afterward, and one that
// dangles, if it would then open another note.
fn check_by_forecast(links: [Item], proposal: Proposal, bundle: Bundle) {
  require not links.is_empty()

  future = Forecast(proposal, bundle) catch _ { fail Refusal.untraceable_link(links[0].from) }
  for note in links {
    match present_end(bundle.path, note.from) {
      some(now) => check_opens_the_same(note, now, future)
      none => if would_open_another_note(note, future) {
        fail Refusal.link_would_open(note.from, proposal.current.link_target(note.from))
      }
    }
  }
}
