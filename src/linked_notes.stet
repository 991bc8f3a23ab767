// A note may be a symbolic link to another. It's carried over as it is, so it goes on leading to
// the same name, even if a different note has taken that.
import file_details
import io
import system
import ./plan { Item }
import ./refusal { Refusal }
import ./snapshot { Snapshot }

// Returns the names at the top of the folder that a link leads to or into.
fn names_reached(current: Snapshot, folder: Path, link: Str) -> List<Text> {
  // The name that it gives may be another link's, or nothing's yet.
  target = system.decode_file_name(file_details.link_target_in(current.folder, link))
  var reached: List<Text> = [target.trim_prefix("./").cut('/').0]

  // The link is her own, and all that's read through it is which file it ends at.
  path: Path = "{folder}/{link}"
  end = io.stat(path.any_links()) catch io.Error { reason: :denied | :invalid, .. } { none }
  for entry in current.entries {
    if end is some(stat) and stat.is_same_file(entry.stat) { reached.push(entry.name.cut('/').0) }
  }

  reached
}

// `current` is a snapshot of `folder`.
pub fn refuse_misleading(current: Snapshot, folder: Path, items: [Item]) {
  notes = items.filter(item => item.role is :note(_))
  new_names = Set.of(notes.filter(note => note.to != note.from).map(note => note.to))
  listing = current.listing()
  for note in notes {
    if listing[note.from] is not :link { continue }
    for name in names_reached(current, folder, note.from) {
      if name != note.from and new_names.has(name) { fail Refusal.misleading_link(note.from, name) }
    }
  }
}
