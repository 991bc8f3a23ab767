// Each command returns the text to print.
import io
import ./comparison { Comparison }
import ./plan { Item }
import ./refusal { Refusal }
import ./snapshot { Snapshot }
import ./summary

fn check_apart(folder: Path, revision: Path) {
  if io.is_within(folder, revision) or io.is_within(revision, folder) { fail Refusal.overlapping }
}

// The revision comes from outside, so a link in it could lead to any of the agent's files.
fn open_revision(path: Path) -> Snapshot {
  revision = Snapshot(io.Folder.open_to_read(path))
  if revision.entries.first_where(entry => entry.stat.kind is not :file | :folder) is some(entry) {
    fail Refusal.special_file(revision.folder.name_of(entry.name))
  }

  revision
}

data Proposal { items: List<Item>, summary: Text }

fn propose(current: Snapshot, revision: Snapshot) -> Proposal {
  chapters = revision.read_chapters()
  if chapters.is_empty() { fail Refusal.no_chapters(revision.folder.name) }
  changes = Comparison(current.read_chapters(), chapters)
  items = plan.make(changes, current.listing())
  Proposal { summary: summary.of_save(changes, items), items }
}

pub fn preview(folder: Path, revision: Path) -> Text uses files.read {
  check_apart(folder, revision)
  propose(Snapshot(io.Folder.open_to_read(folder)), open_revision(revision)).summary
}
