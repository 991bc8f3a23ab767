import file_details
import system { FakeDisk, FileTime }
import unix { Metadata }

fn sample_disk() -> FakeDisk {
  var disk = FakeDisk.new()
  for path in ["novel/1.md", "novel/1.notes", "novel/legal/contract", "inbox/1.md"] {
    disk.write_file(path, path)
  }

  disk
}

with Fs, Disk, FileInfo, FileControl = sample_disk()

fn build_items(take items: List<Item>) {
  parent = io.Folder.open_to_edit(".")
  current = Snapshot(parent.subfolder("novel"))
  revision = Snapshot(parent.subfolder("inbox"))
  build(Proposal { current, revision, items, summary: "" }, parent, "novel", "new")
}

fn build_sample() {
  build_items([
    Item { role: :new_chapter, from: "1.md", to: "1.md" },
    Item { role: :reused_chapter, from: "1.md", to: "2.md" },
    Item { role: :note(:set_aside(:cut)), from: "1.notes", to: "shelf/1.notes" },
    Item { role: :unrecognized, from: "legal", to: "legal" },
  ])
}

fn details(path: Path) -> Metadata {
  file_details.metadata(path, follow: false) else panic("it's missing")
}

test "each item gets to its place, whether or not the disk has hard links" {
  has_links = each(true, false)
  Fs.supports_links = has_links
  build_sample()
  expect io.read_text("new/1.md") == "inbox/1.md"
  expect io.read_text("new/2.md") == "novel/1.md"
  expect io.read_text("new/shelf/1.notes") == "novel/1.notes"
  expect io.read_text("new/legal/contract") == "novel/legal/contract"
  expect not io.is_same_file("new/2.md", "novel/1.md")
  expect not io.is_same_file("new/shelf/1.notes", "novel/1.notes")
}

test "permissions, times, links and empty folders are kept" {
  io.make_folders("novel/legal/empty")
  file_details.make_symlink("nowhere", "novel/legal/link")
  time = FileTime.from_seconds(1_000_000)
  file_details.set_times("novel/legal", time, time)
  file_details.set_times("novel/1.notes", time, time)
  file_details.chmod("novel", 0o750)
  file_details.chmod("novel/legal", 0o500)
  file_details.chmod("novel/1.notes", 0o440)

  build_sample()
  expect details("new").mode == 0o750
  expect details("new/legal").mode == 0o500 and details("new/legal").modified == time
  expect details("new/shelf/1.notes").mode == 0o440
    and details("new/shelf/1.notes").modified == time
  expect details("new/legal/empty").kind is :folder
  expect file_details.link_target("new/legal/link") == "nowhere".bytes
}

test "a shelf is carried over before it's added to, so its time shows the addition" {
  io.make_folders("novel/shelf")
  long_ago = FileTime.from_seconds(1_000_000)
  file_details.set_times("novel/shelf", long_ago, long_ago)
  build_items([
    Item { role: :note(:set_aside(:cut)), from: "1.notes", to: "shelf/1.notes" },
    Item { role: :unrecognized, from: "shelf", to: "shelf" },
  ])
  expect details("new/shelf").modified != long_ago
}

test "a replacement with a read-only folder can be removed, and her files keep their modes" {
  file_details.chmod("novel/legal/contract", 0o400)
  file_details.chmod("novel/legal", 0o500)
  build_sample()
  make_removable(io.Folder.open_to_edit("new"))
  io.remove_tree("new")
  expect details("novel/legal").mode == 0o500 and details("novel/legal/contract").mode == 0o400
}

// The simulated disk only has a user's attributes. test/attributes.sh tries the other kinds.
fn tag_red(path: Path) {
  expect unix.FileControl.set_attribute(io.open_to_write(path).handle, "user.tag", "red") is :done
}

test "each of her files keeps its mode, time and extended attributes" {
  moves: List<(Path, Path)> = [
    ("novel/1.md", "new/2.md"),
    ("novel/1.notes", "new/shelf/1.notes"),
    ("novel/legal/contract", "new/legal/contract"),
  ]
  (from, to) = moves[each(0..moves.size)]
  time = FileTime.from_seconds(1_000_000)
  tag_red(from)
  file_details.set_times(from, time, time)
  file_details.chmod(from, 0o550)

  build_sample()
  expect details(to).mode == 0o550 and details(to).modified == time
  expect unix.FileInfo.get_attribute(io.open(to).handle, "user.tag") is :ok(tag)
    and tag == "red".bytes
}

test "an attribute that can't be kept fails the build" {
  tag_red("novel/1.md")
  unix.FileControl.set_attribute.answer_next(:failed(:denied))
  expect build_sample() fails io.Error { reason: :denied, .. }
}

test "another user's file becomes hers, unless it would then run with her rights" {
  mode = each(0o755, 0o4755, 0o2755)
  file_details.set_metadata(io.Folder.open_to_edit("."), user: 1000, group: 1000)
  for entry in io.walk(".", enter: _ => true) { file_details.chown(entry.path, 1000, 1000) }
  file_details.chown("novel/legal/contract", 2000, 2000)
  file_details.chmod("novel/legal/contract", mode)
  Fs.user = 1000
  Fs.group = 1000

  if mode == 0o755 {
    build_sample()
    expect details("new/legal/contract").user == 1000
  } else {
    expect build_sample() fails io.Error { reason: :denied, .. }
  }
}
