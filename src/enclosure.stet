// The folders around a book. Any of them may be a book too, and be swapped by a save of its own,
// which would take this one away into an earlier submission. A save guards against that in three
// ways, as the other comes during it, regardless of its locks, or just before it:
//
//     Enclosure.lock            makes the other save wait
//     Enclosure.check_in_place  sees a move that the locks didn't hold back
//     refuse_left_behind        sees that the working folder has already been taken away
//
// A real path here is absolute, with no link on the way. It comes from the system, and not from
// data.
import io
import system
import ./refusal { Refusal }

// Where a book's parent was when the command began, and locks on the folders above it.
pub type Enclosure { real_parent: Path, locks: List<io.Lock> }

fn real(folder: Path) -> Path { system.any_path(io.real_path(folder)) }

// The root comes first.
fn folders_above(real_path: Str) -> List<Path> {
  var folders = List<Path>()
  for at in 0..real_path.size - 1 {
    if real_path[at] == '/' { folders.push(system.any_path(real_path[..max(at, 1)])) }
  }

  folders
}

// A save of a book around this one needs one of these folders to itself. Every command locks from
// the root down, so none can deadlock. The caller takes each lock, as this module may only read.
pub fn Enclosure.lock(parent: Path, lock_shared: fn(Path) -> io.Lock fails io.Error) -> Enclosure {
  real_parent = real(parent)
  var locks = List<io.Lock>()
  for above in folders_above(real_parent.display()) {
    lock = lock_shared(above) catch e {
      // Where she can't take the lock, no save of hers can either.
      if e.reason is :denied | :unsupported { continue }
      fail e
    }

    locks.push(lock)
  }

  Enclosure { real_parent, locks }
}

// Fails if the open parent is no longer where it was when the command began.
pub fn Enclosure.check_in_place(self, parent: io.Folder) {
  is_in_place = parent.stat() is some(opened)
    and io.stat(@real_parent) is some(now)
    and now.is_same_file(opened)
  if not is_in_place { fail parent.error("", :changed) }
}

// A save takes the working folder along into the previous submission, and a relative path with it.
// That may have been an instant before this run began, so it's no use to look for a change.
pub fn refuse_left_behind(path: Path, is_earlier_submission: fn(Path) -> Bool fails io.Error) {
  if path.display().starts_with("/") { return }

  // She may be working at the top of that submission, or anywhere below it.
  working = real(".")
  for folder in folders_above(working.display()) + [working] {
    if is_earlier_submission(folder) and io.is_within(path, folder) {
      fail Refusal.left_behind(folder.display())
    }
  }
}
