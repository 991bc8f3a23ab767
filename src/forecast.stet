// Works out where a path will lead once a plan has been carried out, without changing the disk.
// A real path here is absolute, with no link on the way. The root's is "".
import file_details
import io
import system
import ./plan { Item }
import ./snapshot { Snapshot }

// Linux gives up on a path that takes more links than this.
const max_links = 40

// `existing` is something that's on the disk now, or the copy of it that the plan carries over.
// The author's files count as `nothing`, since none of them is what a link opens now.
pub type End = existing(io.Stat) | new_shelf | nothing | unknown

fn End.is_folder(self) -> Bool {
  self is :new_shelf or (self is :existing(stat) and stat.kind is :folder)
}

type Node = link(target: Text) | end(End)

pub type Forecast {
  folder: Text,  // its real path
  top: io.Stat,
  replacement: Map<Text, Node>,  // by each path below the top
}

// `current` is a snapshot of `folder`.
pub fn Forecast.new(current: Snapshot, folder: Path, items: [Item]) -> Forecast {
  var replacement = Map<Text, Node>(), new_paths = Map<Text, Text>()
  for item in items {
    if item.to.cut('/') is (shelf, some(_)) { replacement[shelf] = :end(:new_shelf) }
    if not item.is_from_revision() { new_paths[item.from] = item.to }
  }

  for entry in current.entries {
    from = entry.name.cut('/').0
    to = new_paths.get(from) else continue
    replacement[to + entry.name[from.size..]] = if entry.stat.kind is :link {
      :link(current.link_target(entry.name))
    } else {
      :end(:existing(entry.stat))
    }
  }

  top = current.folder.stat() else fail current.folder.error("", :missing)
  Forecast { folder: io.real_path(folder), top, replacement }
}

// Returns what will be at a real path.
fn Forecast.look(self, path: Str) -> Node {
  if path == @folder { return :end(:existing(@top)) }
  if path.strip_prefix("{@folder}/") is some(inside) {
    return @replacement.get(inside) else :end(:nothing)
  }

  // Where these lead depends on which program is asking.
  if path == "/proc" { return :end(:unknown) }

  // Her own links choose this path, and no file's contents are read.
  outside = system.any_path(if path == "" { "/" } else { path })
  details = file_details.metadata(outside, follow: false) else return :end(:nothing)
  if details.kind is :link {
    return :link(system.decode_file_name(file_details.link_target(outside)))
  }

  // Another way into the folder, such as a second mount, may or may not lead to its replacement.
  stat = io.stat(outside) else return :end(:nothing)
  :end(if stat.is_same_file(@top) { :unknown } else { :existing(stat) })
}

// The first name comes last, to be popped first.
fn names_to_visit(path: Str) -> List<Text> { path.split('/').map(name => Text(name)).reversed() }

// Follows a path from the top of the replacement, a name at a time, as the kernel will.
pub fn Forecast.follow(self, path: Str) -> End {
  var pending = names_to_visit(path), at = copy @folder, end = End.existing(@top), links = 0
  while pending.pop() is some(name) {
    if not end.is_folder() { return :nothing }
    next: Text = match name {
      "" | "." => at
      ".." => at.cut_last('/').0
      else => "{at}/{name}"
    }

    match @look(next) {
      :end(:unknown) => return :unknown
      :end(found) => {
        at = next
        end = found
      }
      :link(target) => {
        links += 1
        if links > max_links { return :nothing }
        if target.starts_with("/") { at = "" }
        pending += names_to_visit(target)
      }
    }
  }

  end
}
