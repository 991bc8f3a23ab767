// Copies single files, and what a file or a folder has besides its contents.
import file_details
import io
import unix { FileControl, FileInfo }

fn copy_attributes(from: io.File, to: io.File) {
  raw_names = file_details.attributes(from) catch io.Error { reason: :unsupported, .. } { return }
  for raw_name in raw_names {
    name = raw_name.utf8() else fail from.error(:not_utf8)

    // The rest are the system's to set, apart from the ACL that goes with the permissions.
    if not name.starts_with("user.") and name != "system.posix_acl_default" { continue }
    value = match FileInfo.get_attribute(from.handle, name) {
      :ok(bytes) => bytes
      :failed(reason) => fail from.error(reason)
    }

    if FileControl.set_attribute(to.handle, name, value) is :failed(reason) {
      fail to.error(reason)
    }
  }
}

// Copies the extended attributes, owner, permissions and times.
fn copy_details(from: io.File, to: io.File) {
  details = file_details.metadata_of(from)
  copy_attributes(from, to)

  // Under another group, the same mode would let other people in.
  if not file_details.copy_permissions(from, to) { fail from.error(:denied) }
  file_details.set_metadata(
    to,
    mode: details.mode,
    modified: details.modified,
    accessed: details.accessed,
  )
}

fn open_folder(top: io.Folder, path: Str) -> io.File {
  io.File.of(top.subfolder(path).into_handle(), top.name_of(path))
}

pub fn copy_folder_details(top: io.Folder, from: Str, to: Str) {
  copy_details(open_folder(top, from), open_folder(top, to))
}

fn copy_contents(source: io.File, top: io.Folder, to: Str, mode: Int) -> io.File {
  target = top.create_new(to, replacing: none, mode: mode)
  source.read_with(chunk => target.add(chunk))
  target
}

// Copies one of the agent's files exactly. It's private until it has its own permissions.
pub fn duplicate(top: io.Folder, from: Str, to: Str) {
  source = top.open(from)
  target = copy_contents(source, top, to, 0o600)
  copy_details(source, target)
  target.close()
}

// Copies one of the author's files. The copy is the agent's own, and isn't executable.
pub fn receive(source: io.File, top: io.Folder, to: Str) {
  details = file_details.metadata_of(source)
  target = copy_contents(source, top, to, details.mode & 0o666)
  file_details.set_metadata(target, modified: details.modified)
  target.close()
}

// Gives a file a second name, or copies it where the disk or its owner doesn't allow that.
pub fn link_or_duplicate(top: io.Folder, from: Str, to: Str) {
  file_details.make_hard_link_in(top, from, to) catch io.Error {
    reason: :unsupported | :denied | :cross_device,
    ..,
  } {
    duplicate(top, from, to)
  }
}
