// An open folder, and everything that was in it when it was listed.
import file_details
import io
import sha256
import system { FileTime }
import unix { FileInfo, Metadata }
import ./attributes
import ./matching { Chapter }
import ./names
import ./plan { Listing }
import ./refusal { Refusal }
import ./word/flaw { Flaw }
import ./word/zip

pub type Snapshot {
  pub readonly folder: io.Folder,
  pub readonly entries: List<io.Entry>,  // at every depth, sorted by path
  change_times: List<FileTime?>,
  top: Details,  // Its own change time won't do, since a rename sets that.
}

// Unlike its entry, a file's or a folder's change time shows an edit to its permissions or
// attributes. Links and special files are left out, since carrying one over sets that time.
fn read_change_times(folder: io.Folder, entries: [io.Entry]) -> List<FileTime?> {
  entries
    .filter(entry => entry.stat.kind is :file | :folder)
    .map(entry => file_details.metadata_in(folder, entry.name)?.changed)
}

type Details { mode: Int, user: Int, group: Int, attributes: Map<Text, List<u8>> }

fn read_details(folder: io.Folder) -> Details {
  var values = Map<Text, List<u8>>()
  for name in attributes.list(folder, reason => folder.error("", reason)) {
    match FileInfo.get_attribute(folder.handle, name) {
      :ok(value) => values[name] = value
      :failed(reason) => fail folder.error("", reason)
    }
  }

  Metadata { mode, user, group, .. } = file_details.metadata_of(folder)
  Details { mode, user, group, attributes: values }
}

pub fn Snapshot.new(take folder: io.Folder) -> Snapshot {
  entries = folder.walk(enter: _ => true)
  top = read_details(folder)
  Snapshot { change_times: read_change_times(folder, entries), top, folder, entries }
}

// Returns the names of the chapters, in reading order.
fn chapter_names(listing: Listing) -> List<Text> {
  // The chapters are exactly the regular files at the top that are named like one, each once.
  claim every name in result {
    listing.get(name) == :file and not name.has('/') and names.is_chapter(name)
  }

  claim every name, kind in listing {
    if kind is :file and not name.has('/') and names.is_chapter(name) { result.has(name) }
  }

  claim every second in 0..result.size {
    every first in 0..second { result[first] != result[second] }
  }

  listing.keys()
    .filter(name => listing[name] is :file and names.is_at_top(name) and names.is_chapter(name))
    .sorted_by(name => names.reading_order(name))
}

fn Snapshot.read_chapter(self, name: Str) -> Chapter {
  // A chapter is held whole, and a file that's only named like a Word one may not fit in memory.
  if names.is_word_file(name) {
    file = @folder.open(name)
    size = file.size()
    count = min(size, zip.max_end_bytes)
    first = file.read_exact(0, count) else fail file.error(:changed)
    last = file.read_exact(size - count, count) else fail file.error(:changed)
    zip.check_ends(first, last)
  }

  Chapter(name, @folder.read(name))
}

pub fn Snapshot.read_chapters(self) -> List<Chapter> {
  claim if succeeds {
    result.map(chapter => chapter.name) == chapter_names(@listing())
  }

  claim if succeeds {
    matching.are_well_named(result) and matching.have_distinct_names(result)
  }

  claim if succeeds {
    every chapter in result { @listing().has(chapter.name) }
  }

  in_order = chapter_names(@listing())
  var chapters = List<Chapter>()
  for at, name in in_order {
    invariant chapters.size == at and matching.are_well_named(chapters)

    // The chapters' names are distinct because they're these.
    invariant every done in 0..at { chapters[done].name == in_order[done] }

    chapter = @read_chapter(name) catch Flaw(reason) {
      fail Refusal.unreadable(@folder.name_of(name), reason)
    }

    chapters.push(chapter)
  }

  chapters
}

pub fn Snapshot.listing(self) -> Listing {
  Map.of(@entries, entry => (entry.name, entry.stat.kind))
}

pub fn Snapshot.link_target(self, path: Str) -> Text {
  system.decode_file_name(file_details.link_target_in(@folder, path))
}

pub spec fn is_within(path: [u8], top: [u8]) -> Bool { path == top or path.starts_with(top + "/") }

// Returns the entry at `path` and all that's below it, with each folder before its contents.
pub fn Snapshot.tree(self, path: Str) -> List<io.Entry> {
  claim result == @entries.filter(entry => is_within(entry.name, path))

  prefix = "{path}/"
  @entries.filter(entry => entry.name == path or entry.name.starts_with(prefix))
}

// Fails if anything has been added, removed or edited since the listing. It follows the folder
// through a rename.
pub fn Snapshot.check_unchanged(self) {
  if @folder.walk(enter: _ => true) != @entries
      or read_change_times(@folder, @entries) != @change_times
      or read_details(@folder) != @top {
    fail @folder.error("", :changed)
  }
}

fn Snapshot.digest(self, path: Str) -> [u8; 32] {
  var hash = sha256.Sha256()
  @folder.open(path).read_with(chunk => hash.add(chunk))
  hash.digest()
}

// True if the file or folder at `path` has the same contents as the one at `other_path`.
pub fn Snapshot.is_copy_of(self, path: Str, other: Snapshot, other_path: Str) -> Bool {
  // A returned shelf asks about each of its files, and `tree` goes through the whole listing.
  if @folder.stat(path)?.kind == :file and other.folder.stat(other_path)?.kind == :file {
    return @digest(path) == other.digest(other_path)
  }

  (ours, theirs) = (@tree(path), other.tree(other_path))
  if ours.size != theirs.size { return false }
  for at, entry in ours {
    twin = theirs[at]
    if entry.name[path.size..] != twin.name[other_path.size..] { return false }
    if entry.stat.kind != twin.stat.kind { return false }
    if entry.stat.kind is :file and @digest(entry.name) != other.digest(twin.name) { return false }
  }

  true
}
