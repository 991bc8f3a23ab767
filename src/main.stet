import cli
import io
import ./commands

// Swaps a revised submission into a folder of chapters, and carries your notes over.
type Command =
  | preview(folder: cli.File, revision: cli.File)  // show what a save would change

Command is cli.Cli

fn run(command: Command) -> Text {
  match command {
    :preview(folder, revision) => commands.preview(folder.path(), revision.path())
  }
}

fn main() -> u8 {
  command = cli.read<Command>("manuscript") catch e { return cli.report(e) }
  output = run(command) catch e { return io.report(1, "manuscript: {e}") }
  io.with_stdout(add => add(output)) catch e {
    return io.report(3, "manuscript: the work is done, but its output was lost: {e}")
  }

  0
}
