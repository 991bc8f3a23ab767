// The reasons to refuse a command, apart from a failure of the disk.
import ./word/flaw { Flaw }

pub type Refusal =
  | overlapping
  | no_chapters(folder: Text)
  | special_file(path: Text)
  | unreadable(path: Text, Flaw)
  | renumbered(name: Text)
  | in_the_way(name: Text)
  | link_to_taken_name(note: Text, name: Text)
  | link_would_open(note: Text, target: Text)
  | broken_link(note: Text)
  | untraceable_link(note: Text)
  | indirect_name
  | left_behind(submission: Text)
  | needs_recovery
  | folder_recreated(name: Text)
  | folder_removed(name: Text, replacement: Text)

pub Refusal is Shown {
  fn text(self) -> LogLine {
    match self {
      :overlapping => "the folder and the revision have to be apart, with neither inside the other"
      :no_chapters(folder) => "{folder} has no chapters, which have names like 01-arrival.md"
      :special_file(path) => "{path} is a link or a special file, which a revision can't include"
      :unreadable(path, reason) => "can't read the chapter {path}: {reason.explanation}"
      :renumbered(name) => "the author has renumbered: the revision's {name} is another of your chapters, so yours can't be kept"
      :in_the_way(name) => "the save needs the name {name} in your folder, so rename what has it"
      :link_to_taken_name(note, shown) | :link_would_open(note, shown) =>
        "{note} links to {shown}, which would then show another note: replace the link with a copy"
      :broken_link(note) =>
        "the link {note} would then open something else, or nothing: replace it with a copy"
      :untraceable_link(note) =>
        "can't tell where the link {note} would then lead: replace it with a copy"
      :indirect_name => "give the folder by its own name, and not by a link, . or .."
      :left_behind(submission) => "you're working in an earlier submission, {submission}: enter your folder again, or give a full path"
      :needs_recovery => "a save was interrupted, so run `manuscript recover` first"
      :folder_recreated(name) =>
        "another {name} has appeared since a save was interrupted: rename it, and recover again"
      :folder_removed(name, replacement) =>
        "{name} has been moved since a save was interrupted, and {replacement} may be incomplete"
    }
  }
}
