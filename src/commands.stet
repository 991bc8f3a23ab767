// Each command adds what it has to say to `output`, which is printed even if it then fails.
import io
import ./bundle { Bundle }
import ./comparison { Comparison }
import ./linked_notes
import ./plan
import ./refusal { Refusal }
import ./replacement { Proposal }
import ./snapshot { Snapshot }
import ./summary

pub fn check_apart(folder: Path, revision: Path) {
  if io.is_within(folder, revision) or io.is_within(revision, folder) { fail Refusal.overlapping }
}

// The revision comes from outside, so a link in it could lead to any of the agent's files.
fn open_revision(path: Path) -> Snapshot {
  revision = Snapshot(io.Folder.open_to_read(path))
  if revision.entries.first_where(entry => entry.stat.kind is not :file | :folder) is some(entry) {
    fail Refusal.special_file(revision.folder.name_of(entry.name))
  }

  revision
}

fn propose(bundle: Bundle, revision_path: Path, is_partial: Bool) -> Proposal {
  current = Snapshot(bundle.parent.subfolder(bundle.name))
  revision = open_revision(revision_path)
  chapters = revision.read_chapters()
  if chapters.is_empty() { fail Refusal.no_chapters(revision.folder.name) }
  hers = current.read_chapters()
  changes = if is_partial { Comparison.partial(hers, chapters) } else { Comparison(hers, chapters) }
  listing = current.listing()
  items = plan.make(
    changes,
    listing,
    revision.listing(),
    (name, path) => revision.is_copy_of(name, current, path),
  )
  proposal = Proposal { summary: summary.of_plan(changes, items), current, revision, items }
  if not proposal.changes_nothing() { linked_notes.check(proposal, bundle) }
  proposal
}

pub fn preview(bundle: Bundle, revision: Path, is_partial: Bool, edit output: Text)
    uses files.read {
  if bundle.needs_recovery() { fail Refusal.needs_recovery }
  output += propose(bundle, revision, is_partial).summary
}

pub fn save(bundle: Bundle, revision: Path, is_partial: Bool, edit output: Text) {
  claim before Bundle.replace(_, _) { Bundle.recover returned _ }

  recovery = bundle.recover()
  if recovery is not :not_needed { output += summary.of_recovery(recovery) + "\n" }

  proposal = propose(bundle, revision, is_partial)
  if proposal.changes_nothing() {
    output += "The folder already holds this revision.\n"
  } else {
    output += summary.of_save(bundle.replace(proposal))
  }
}

pub fn recover(bundle: Bundle, edit output: Text) {
  output += summary.of_recovery(bundle.recover())
}
