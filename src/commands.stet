// Each command adds what it has to say to `output`, which is printed even if it then fails.
import io
import ./bundle { Bundle }
import ./comparison { Comparison }
import ./plan { Item }
import ./refusal { Refusal }
import ./snapshot { Snapshot }
import ./summary

pub fn check_apart(folder: Path, revision: Path) {
  if io.is_within(folder, revision) or io.is_within(revision, folder) { fail Refusal.overlapping }
}

// The revision comes from outside, so a link in it could lead to any of the agent's files.
fn open_revision(path: Path) -> Snapshot {
  revision = Snapshot(io.Folder.open_to_read(path))
  if revision.entries.first_where(entry => entry.stat.kind is not :file | :folder) is some(entry) {
    fail Refusal.special_file(revision.folder.name_of(entry.name))
  }

  revision
}

data Proposal { items: List<Item>, summary: Text }

fn propose(current: Snapshot, revision: Snapshot) -> Proposal {
  chapters = revision.read_chapters()
  if chapters.is_empty() { fail Refusal.no_chapters(revision.folder.name) }
  changes = Comparison(current.read_chapters(), chapters)
  items = plan.make(changes, current.listing())
  Proposal { summary: summary.of_plan(changes, items), items }
}

pub fn preview(bundle: Bundle, revision: Path, edit output: Text) uses files.read {
  if bundle.needs_recovery() { fail Refusal.needs_recovery }
  output += propose(Snapshot(bundle.parent.subfolder(bundle.name)), open_revision(revision)).summary
}

pub fn recover(bundle: Bundle, edit output: Text) {
  output += summary.of_recovery(bundle.recover())
}
