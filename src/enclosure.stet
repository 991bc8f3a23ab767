// The folders around a book. Any of them may be a book too, and be swapped by a save of its own.
// A real path here is absolute, with no link on the way. It comes from the system, and not from
// data.
import io
import system
import ./refusal { Refusal }

pub fn real(folder: Path) -> Path { system.any_path(io.real_path(folder)) }

// The root comes first.
pub fn folders_above(real_path: Str) -> List<Path> {
  var folders = List<Path>()
  for at in 0..real_path.size - 1 {
    if real_path[at] == '/' { folders.push(system.any_path(real_path[..max(at, 1)])) }
  }

  folders
}

fn is_earlier_submission(folder: Path) -> Bool {
  folder.display().cut_last('/').0.ends_with(".versions") and io.exists("{folder}-summary.txt")
}

// A save takes the working folder along into the previous submission, and a relative path with it.
// That may have been an instant before this run began, so it's no use to look for a change.
pub fn refuse_left_behind(path: Path) {
  if path.display().starts_with("/") { return }
  for folder in folders_above("{io.real_path(".")}/.") {
    if is_earlier_submission(folder) and io.is_within(path, folder) {
      fail Refusal.left_behind(folder.display())
    }
  }
}
