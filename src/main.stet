import cli
import file_details
import io
import unix { FileControl }
import ./bundle { Bundle }
import ./commands
import ./replacement

// Swaps a revised submission into a folder of chapters, and carries your notes over.
type Command =
  | preview(folder: cli.File, revision: cli.File, Options)  // show what a save would change
  // swap the revision in, and keep the previous submission
  | save(folder: cli.File, revision: cli.File, Options)
  | recover(folder: cli.File)  // finish or undo a save that was interrupted

data Options {
  partial: Bool,  // keep the chapters that weren't sent
}

Command is cli.Cli

// Files are only removed when an unfinished save is cleared away, and no rename replaces anything.
claim never uses io.Folder.remove except [Bundle.discard]
claim never uses io.Folder.remove_tree except [Bundle.discard]
claim never uses io.Folder.rename

// These are the only ways to change the disk. None of them opens an existing file to write to it.
claim never uses files except [
  files.read,
  io.Folder.open_to_edit,
  io.Folder.lock,
  io.Folder.make_folders,
  io.Folder.create_new,
  io.File.add,
  io.File.close,
  io.File.sync,
  io.Folder.sync,
  io.Folder.sync_tree,
  io.Folder.rename_new,
  io.Folder.remove,
  io.Folder.remove_tree,
  io.Folder.remove_folder_if_empty,
  file_details.copy_permissions,
  file_details.set_metadata,
  file_details.make_hard_link_in,
  FileControl.set_attribute,
]

// The only links are the ones that `carry` makes, which aren't to regular files.
claim never uses FileControl.link_in except [file_details.make_hard_link_in]
claim never uses file_details.make_hard_link_in except [replacement.carry]
claim never uses FileControl.symlink_in

fn parent(folder: cli.File) -> Path { "{folder.setting().parent_folder()}" }

fn run(command: Command, edit output: Text) {
  match command {
    :preview(folder, revision, options) => {
      commands.check_apart(folder.path(), revision.path())
      commands.preview(
        Bundle.open_to_read(parent(folder), folder.path()),
        revision.path(),
        options.partial,
        edit output,
      )
    }
    :save(folder, revision, options) => {
      commands.check_apart(folder.path(), revision.path())
      commands.save(
        Bundle.open_to_edit(parent(folder), folder.path()),
        revision.path(),
        options.partial,
        edit output,
      )
    }
    :recover(folder) =>
      commands.recover(Bundle.open_to_edit(parent(folder), folder.path()), edit output)
  }
}

fn main() -> u8 {
  command = cli.read<Command>("manuscript") catch e { return cli.report(e) }
  var output = "", exit_code: u8 = 0
  run(command, edit output) catch e { exit_code = io.report(1, "manuscript: {e}") }

  // By now the lock is released, so a slow reader holds up no other run.
  io.with_stdout(add => add(output)) catch e {
    return io.report(if exit_code == 0 { 3 } else { exit_code }, "manuscript: output was lost: {e}")
  }

  exit_code
}
