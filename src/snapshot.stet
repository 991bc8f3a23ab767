// An open folder, and everything that was in it when it was listed.
import file_details
import io
import sha256
import system { FileTime }
import ./matching { Chapter }
import ./names
import ./plan { Listing }

pub type Snapshot {
  pub readonly folder: io.Folder,
  pub readonly entries: List<io.Entry>,  // at every depth, sorted by path
  change_times: List<FileTime?>,
}

// Unlike its entry, a file's change time shows an edit to its permissions or attributes. Links and
// special files are left out, since carrying one over sets that time.
fn read_change_times(folder: io.Folder, entries: [io.Entry]) -> List<FileTime?> {
  entries
    .filter(entry => entry.stat.kind is :file)
    .map(entry => file_details.metadata_in(folder, entry.name)?.changed)
}

pub fn Snapshot.new(take folder: io.Folder) -> Snapshot {
  entries = folder.walk(enter: _ => true)
  Snapshot { change_times: read_change_times(folder, entries), folder, entries }
}

// Reads the chapters, in reading order.
pub fn Snapshot.read_chapters(self) -> List<Chapter> {
  @entries
    .filter(entry => entry.stat.kind is :file and not entry.name.has('/'))
    .filter(entry => names.is_chapter(entry.name))
    .sorted_by(entry => names.reading_order(entry.name))
    .map(entry => Chapter(entry.name, @folder.read(entry.name)))
}

pub fn Snapshot.listing(self) -> Listing {
  Map.of(@entries, entry => (entry.name, entry.stat.kind))
}

// Returns the entry at `path` and all that's below it, with each folder before its contents.
pub fn Snapshot.tree(self, path: Str) -> List<io.Entry> {
  prefix = "{path}/"
  @entries.filter(entry => entry.name == path or entry.name.starts_with(prefix))
}

// Fails if anything has been added, removed or edited since the listing. It follows the folder
// through a rename.
pub fn Snapshot.check_unchanged(self) {
  if @folder.walk(enter: _ => true) != @entries
      or read_change_times(@folder, @entries) != @change_times {
    fail @folder.error("", :changed)
  }
}

fn Snapshot.digest(self, path: Str) -> [u8; 32] {
  var hash = sha256.Sha256()
  @folder.open(path).read_with(chunk => hash.add(chunk))
  hash.digest()
}

// True if the file or folder at `path` has the same contents as the one at `other_path`.
pub fn Snapshot.is_copy_of(self, path: Str, other: Snapshot, other_path: Str) -> Bool {
  (ours, theirs) = (@tree(path), other.tree(other_path))
  if ours.size != theirs.size { return false }
  for at, entry in ours {
    twin = theirs[at]
    if entry.name[path.size..] != twin.name[other_path.size..] { return false }
    if entry.stat.kind != twin.stat.kind { return false }
    if entry.stat.kind is :file and @digest(entry.name) != other.digest(twin.name) { return false }
  }

  true
}
