// Works out where a path will lead once a plan has been carried out, without changing the disk.
// A real path here is absolute, with no link on the way. The root's is "".
import file_details
import io
import system
import ./bundle { Bundle }
import ./plan { Item }
import ./replacement { Proposal }

// Linux gives up on a path that takes more links than this.
const max_links = 40

// `existing` is something that's on the disk now, or the copy of it that the plan makes.
pub type End = existing(io.Stat) | other_folder | nothing

fn End.is_folder(self) -> Bool {
  self is :other_folder or (self is :existing(stat) and stat.kind is :folder)
}

// A `guess` holds the real path of the folder that a name is likeliest to lead to.
type Node = link(target: Text) | end(End) | guess(folder: Text)

pub data Route { end: End, is_sure: Bool = true, meets_another_note: Bool = false }

// All these paths are real ones.
pub type Forecast {
  folder: Text,
  versions: Text,
  top: io.Stat,
  planned: Map<Text, Node>,  // the replacement, and the previous submission
  notes: Set<Text>,          // her notes in both, and all that's in one that's a folder
}

pub fn Forecast.new(proposal: Proposal, bundle: Bundle) -> Forecast {
  folder = io.real_path(bundle.path)
  previous = "{folder.cut_last('/').0}/{bundle.next_version()}"
  var planned = Map<Text, Node>(), notes = Set<Text>()
  planned[previous] = :end(:other_folder)
  for item in proposal.items {
    if item.shelf() is some(shelf) { planned["{folder}/{shelf}"] = :end(:other_folder) }
  }

  hers = by_source(proposal.items.filter(item => not item.is_from_revision()))
  for entry in proposal.current.entries {
    node: Node = if entry.stat.kind is :link {
      :link(proposal.current.link_target(entry.name))
    } else {
      :end(:existing(entry.stat))
    }

    earlier = "{previous}/{entry.name}"
    planned[earlier] = node
    item = hers.get(entry.name.cut('/').0) else continue
    path = replacement.destination(folder, item, entry)
    planned[path] = node
    if item.carries_note(entry.name) { notes.extend([path, earlier]) }
  }

  theirs = by_source(proposal.items.filter(item => item.is_from_revision()))
  for entry in proposal.revision.entries {
    item = theirs.get(entry.name.cut('/').0) else continue
    if item.leaves_out(entry.name) { continue }
    planned[replacement.destination(folder, item, entry)] = :end(:existing(entry.stat))
  }

  top = proposal.current.folder.stat() else fail proposal.current.folder.error("", :missing)
  Forecast { versions: previous.cut_last('/').0, folder, top, planned, notes }
}

fn by_source(items: [Item]) -> Map<Text, Item> { Map.of(items, item => (item.from, item)) }

// Returns what will be at a real path.
fn Forecast.look(self, path: Str) -> Node {
  if path == @folder { return :end(:existing(@top)) }
  if @planned.get(path) is some(node) { return node }
  if path.starts_with("{@folder}/") { return :end(:nothing) }

  // Where these lead depends on which program is asking, so there's only the name to go by.
  if path == "/proc" or path.starts_with("/proc/") {
    return :guess(if path.cut_last('/').1 == @folder.cut_last('/').1 { @folder } else { path })
  }

  // Her own links choose this path, and no file's contents are read.
  outside = system.any_path(if path == "" { "/" } else { path })
  details = file_details.metadata(outside, follow: false)
    else return :end(if path == @versions { :other_folder } else { :nothing })

  if details.kind is :link {
    return :link(system.decode_file_name(file_details.link_target(outside)))
  }

  // Another way into the folder, such as a second mount, may or may not lead to its replacement.
  stat = io.stat(outside) else return :end(:nothing)
  if stat.is_same_file(@top) { :guess(@folder) } else { :end(:existing(stat)) }
}

// The first name comes last, to be popped first.
fn names_to_visit(path: Str) -> List<Text> { path.split('/').map(name => Text(name)).reversed() }

// Follows a note's path from the top of the replacement, a name at a time, as the kernel will.
pub fn Forecast.follow(self, note: Str) -> Route {
  var pending = names_to_visit(note), at = copy @folder, links = 0
  var route = Route { end: :existing(@top) }
  while pending.pop() is some(name) {
    if not route.end.is_folder() { return Route { ..route, end: :nothing } }
    next: Text = match name {
      "" | "." => at
      ".." => at.cut_last('/').0
      else => "{at}/{name}"
    }

    if @notes.has(next) and next != "{@folder}/{note}" { route.meets_another_note = true }
    match @look(next) {
      :end(found) => {
        at = next
        route.end = found
      }
      :guess(folder) => {
        at = folder
        route = Route { ..route, end: :other_folder, is_sure: false }
      }
      :link(target) => {
        links += 1
        if links > max_links { return Route { ..route, end: :nothing } }
        if target.starts_with("/") { at = "" }
        pending += names_to_visit(target)
      }
    }
  }

  route
}
