// Helpers that set up the simulated machine, run commands on it and look at what they did.
import file_details
import io
import sim
import system
import server/scenarios { CommandResult, main_host, run_command, write_file }

// Works on the simulated machine's files, as the agent would.
pub fn on_machine<T>(work: fn() -> T fails io.Error) -> T {
  main_host().run_function(() => work() catch e { panic("{e}") })
}

pub fn write_files(files: [(Str, Str)]) {
  for (path, text) in files { write_file(path, text) }
}

// Each link is a path and a target.
pub fn make_links(links: [(Str, Str)]) {
  for (path, target) in links {
    on_machine(() => file_details.make_symlink(system.any_path(target), system.any_path(path)))
  }
}

// Writes in place, as `echo text > path` does.
pub fn overwrite(path: Path, text: Str) {
  file = io.open_to_write(path)
  file.resize(0)
  file.add(text)
}

// Returns what `look` finds in each thing below a folder, by its path from there.
fn survey<T: Owned>(folder: Path, look: fn(io.WalkEntry) -> T fails io.Error) -> Map<Text, T> {
  on_machine(() => Map.of(io.walk(folder, enter: _ => true), entry => (entry.name, look(entry))))
}

fn contents(entry: io.WalkEntry) -> List<u8> {
  if entry.stat.kind is :folder { concat(["/"]) } else { io.read(entry.path) }
}

// Returns the contents of each file below a folder, and "/" for each folder.
pub fn bytes_in(folder: Path) -> Map<Text, List<u8>> { survey(folder, entry => contents(entry)) }

// Like `bytes_in`, where every file is text.
pub fn tree(folder: Path) -> Map<Text, Text> {
  survey(folder, entry => contents(entry).into_text() else panic("{entry.name} isn't text"))
}

// Like `tree`, without the folders.
pub fn files_in(folder: Path) -> Map<Text, Text> {
  var files = tree(folder)
  files.retain((_, text) => text != "/")
  files
}

pub fn mode(path: Path) -> Int? {
  on_machine(() => file_details.metadata(path, follow: false)?.mode)
}

pub fn modes(folder: Path) -> Map<Text, Int?> {
  survey(folder, entry => file_details.metadata(entry.path, follow: false)?.mode)
}

// Returns what she sees on opening a path, through any links.
pub fn shown(path: Str) -> Text? {
  on_machine(() => some(io.read_text(system.any_path(path))) catch e {
    if e.reason is :missing | :not_folder | :invalid { none } else { fail e }
  })
}

pub fn expect_refusal(arguments: Str, message: Str) {
  result = run_command(arguments)
  expect result.exit_code == 1 and result.stdout == "" and result.stderr.contains(message)
}

pub fn expect_first_save(summary: Str, command: Str = "save novel inbox") {
  expect run_command(command)
    == CommandResult { stdout: "{summary}\nThe previous submission is in novel.versions/1\n" }
}

pub fn expect_nothing_to_save(command: Str = "save novel inbox") {
  expect run_command(command)
    == CommandResult { stdout: "The folder already holds this revision.\n" }
}

// More than a save of the sample makes.
const max_file_operations = 400

// Tries `meanwhile` before each file operation of a command in turn, which waits for up to `pause`.
// The second result is none if the command had already ended.
pub fn interrupt<T: Owned>(
  command: Str,
  pause: Duration = 1m,
  meanwhile: concurrent fn() -> T,
) -> (CommandResult, T?) {
  operation = each(1..=max_file_operations)
  (result, outcome) =
    sim.pause_at_file_operation(operation, pause, () => run_command(command), _ => meanwhile())
  if operation == max_file_operations { expect outcome is none }
  (result, outcome)
}
