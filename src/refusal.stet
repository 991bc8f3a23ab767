// The reasons to refuse a command, apart from a failure of the disk.

pub type Refusal =
  | overlapping
  | no_chapters(folder: Text)
  | special_file(path: Text)
  | in_the_way(name: Text)

pub Refusal is Shown {
  fn text(self) -> LogLine {
    match self {
      :overlapping => "the folder and the revision have to be apart, with neither inside the other"
      :no_chapters(folder) => "{folder} has no chapters, which have names like 01-arrival.md"
      :special_file(path) => "{path} is a link or a special file, which a revision can't include"
      :in_the_way(name) => "the save needs the name {name} in your folder, so rename what has it"
    }
  }
}
