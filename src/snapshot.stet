// An open folder, and everything that was in it when it was listed.
import io
import ./matching { Chapter }
import ./names
import ./plan { Listing }

pub type Snapshot {
  pub readonly folder: io.Folder,
  pub readonly entries: List<io.Entry>,  // at every depth, sorted by path
}

pub fn Snapshot.new(take folder: io.Folder) -> Snapshot {
  entries = folder.walk(enter: _ => true)
  Snapshot { folder, entries }
}

// Reads the chapters, in reading order.
pub fn Snapshot.read_chapters(self) -> List<Chapter> {
  @entries
    .filter(entry => entry.stat.kind is :file and not entry.name.has('/'))
    .filter(entry => names.is_chapter(entry.name))
    .sorted_by(entry => names.reading_order(entry.name))
    .map(entry => Chapter(entry.name, @folder.read(entry.name)))
}

pub fn Snapshot.listing(self) -> Listing {
  Map.of(@entries, entry => (entry.name, entry.stat.kind))
}

// Returns the entry at `path` and all that's below it, with each folder before its contents.
pub fn Snapshot.tree(self, path: Str) -> List<io.Entry> {
  prefix = "{path}/"
  @entries.filter(entry => entry.name == path or entry.name.starts_with(prefix))
}

// Fails if anything has been added, removed or edited since the listing. It follows the folder
// through a rename.
pub fn Snapshot.check_unchanged(self) {
  if @folder.walk(enter: _ => true) != @entries { fail @folder.error("", :changed) }
}
