import system { FakeDisk }
import unix { FileControl, FileInfo }

with Fs, Disk, FileInfo, FileControl = FakeDisk.new()

type Change = mode | user | group | new_attribute | other_attribute

fn tag(path: Path, name: Str, value: Str) {
  handle = if io.stat(path)?.kind == :folder {
    io.Folder.open_to_edit(path).into_handle()
  } else {
    io.open_to_write(path).into_handle()
  }

  expect FileControl.set_attribute(handle, name, value) is :done
}

test "every change to permissions or attributes is seen, and the first rename isn't" {
  Fs.write_file("novel/legal/contract", "15%")
  paths: List<(Path, Path)> = [
    ("novel", "previous"),
    ("novel/legal", "previous/legal"),
    ("novel/legal/contract", "previous/legal/contract"),
  ]
  (listed, path) = paths[each(0..paths.size)]
  tag(listed, "user.tag", "red")
  snapshot = Snapshot(io.Folder.open_to_read("novel"))

  Fs.time += 1_000_000_000
  io.rename("novel", "previous")
  snapshot.check_unchanged()

  match each(Change.all) {
    :mode => file_details.chmod(path, 0o700)
    :user => file_details.chown(path, 1000, none)
    :group => file_details.chown(path, none, 1000)
    :new_attribute => tag(path, "user.rating", "5")
    :other_attribute => tag(path, "user.tag", "tan")
  }

  expect snapshot.check_unchanged() fails io.Error { reason: :changed, .. }
}
