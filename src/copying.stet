// Copies single files, and what a file or a folder has besides its contents.
import file_details
import io
import unix { FileControl, FileInfo, Metadata }
import ./attributes

// What a folder passes on to all that's made in it. Setting it to an empty ACL removes it.
const default_acl = "system.posix_acl_default"
const empty_acl: [u8; 4] = [2, 0, 0, 0]

fn copy_attribute(from: io.File, to: io.File, name: Str) {
  value = match FileInfo.get_attribute(from.handle, name) {
    :ok(bytes) => bytes
    :failed(reason) => fail from.error(reason)
  }

  // The system may have given the copy the same security label, which this user may not set.
  if FileInfo.get_attribute(to.handle, name) is :ok(present) and present == value { return }
  if FileControl.set_attribute(to.handle, name, value) is :failed(reason) {
    fail from.error(reason)
  }
}

fn remove_default_acl(folder: io.File) {
  if not attributes.list(folder, reason => folder.error(reason)).has(default_acl) { return }
  if FileControl.set_attribute(folder.handle, default_acl, empty_acl) is :failed(reason) {
    fail folder.error(reason)
  }
}

// Fails if a set-user-ID or set-group-ID program's copy would run as someone else.
fn check_same_identity(from: io.File, details: Metadata, to: io.File) {
  (sets_user, sets_group) = ((details.mode & 0o4000) != 0, (details.mode & 0o2000) != 0)
  if (sets_user and file_details.metadata_of(to).user != details.user)
      or (sets_group and file_details.metadata_of(to).group != details.group) {
    fail from.error(:denied)
  }
}

// Copies the extended attributes, owner, permissions and times.
fn copy_details(from: io.File, to: io.File) {
  details = file_details.metadata_of(from)
  attribute_names = attributes.list(from, reason => from.error(reason))

  // A user's attributes can only be set while the copy is writable. The rest come after its owner,
  // since a change of owner clears a file's capabilities.
  for name in attribute_names {
    if name.starts_with("user.") { copy_attribute(from, to, name) }
  }

  // Under another group, the same mode would let other people in.
  if not file_details.copy_permissions(from, to) { fail from.error(:denied) }
  if details.kind is :file { check_same_identity(from, details, to) }
  if details.kind is :folder and not attribute_names.has(default_acl) { remove_default_acl(to) }
  for name in attribute_names {
    if not name.starts_with("user.") { copy_attribute(from, to, name) }
  }

  file_details.set_metadata(
    to,
    mode: details.mode,
    modified: details.modified,
    accessed: details.accessed,
  )
}

fn open_folder(top: io.Folder, path: Str) -> io.File {
  io.File.of(top.subfolder(path).into_handle(), top.name_of(path))
}

pub fn copy_folder_details(top: io.Folder, from: Str, to: Str) {
  copy_details(open_folder(top, from), open_folder(top, to))
}

fn copy_contents(source: io.File, top: io.Folder, to: Str, mode: Int) -> io.File {
  target = top.create_new(to, replacing: none, mode: mode)
  source.read_with(chunk => target.add(chunk))
  target
}

// Copies one of the agent's files exactly. It's private until it has its own permissions.
pub fn duplicate(top: io.Folder, from: Str, to: Str) {
  source = top.open(from)
  target = copy_contents(source, top, to, 0o600)
  copy_details(source, target)
  target.close()
}

// Copies one of the author's files. The copy is the agent's own, and isn't executable.
pub fn receive(source: io.File, top: io.Folder, to: Str) {
  details = file_details.metadata_of(source)
  target = copy_contents(source, top, to, details.mode & 0o666)
  file_details.set_metadata(target, modified: details.modified)
  target.close()
}
