import ./samples { book, prose }

// A path that ends in a slash is a folder.
fn listing_of(paths: [Text]) -> Listing {
  var listing = Listing()
  for path in paths {
    listing[path.trim_suffix("/")] = if path.ends_with("/") { :folder } else { :file }
  }

  listing
}

fn moves(before: Str, after: Str, paths: [Text]) -> List<Text> {
  changes = Comparison(book(before), book(after))
  listing = listing_of(changes.before.map(chapter => chapter.name) + paths)
  chapters_and_own_files(changes, listing)
    .map(item => if item.is_from_revision() { "new {item.to}" } else { "{item.from}>{item.to}" })
}

test "unchanged chapters are reused, and the agent's files are carried over" {
  expect moves("abc def", "dex abc", ["1.notes", "2.notes.pdf", "legal/", "legal/1.notes"])
    == ["new 1.md", "1.md>2.md", "1.notes>2.notes", "2.notes.pdf>1.notes.pdf", "legal>legal"]
}

test "two identical chapters don't become one file" {
  expect moves("abc", "abc abc", []) == ["1.md>1.md", "new 2.md"]
}

test "a note that's set aside doesn't replace an earlier one" {
  paths: List<Text> = ["1.notes.md", "unplaced-notes/", "unplaced-notes/1.notes.md"]
  expect moves("abc", "xyz", paths).has("1.notes.md>unplaced-notes/1.notes (2).md")
}

test "an unrecognized file isn't moved out of the way" {
  expect moves("a", "a b", ["2.md/"]) fails Refusal.in_the_way("2.md")
  expect moves("a", "b", ["1.notes", "unplaced-notes"]) fails Refusal.in_the_way("unplaced-notes")
}

test "a note that's set aside doesn't take the number that another was just given" {
  paths: List<Text> = ["1 (2).notes", "1.notes", "unplaced-notes/", "unplaced-notes/1.notes"]
  listing = listing_of(paths)
  changes = Comparison([Chapter("1 (2).md", []), Chapter("1.md", [])], [])
  expect chapters_and_own_files(changes, listing).map(item => item.to)
    == ["unplaced-notes/1 (2).notes", "unplaced-notes/1 (3).notes", "unplaced-notes"]
}

// Chapters' names that are easily confused, each with and without its extension.
const spellings: List<[Text; 2]> = [
  ["ch1.md", "ch1"],
  ["ch1.txt", "ch1"],
  ["ch1.md.txt", "ch1.md"],
  ["Ch1.md", "Ch1"],
  ["ch2.MD", "ch2"],
]

test "however a note names its chapter, it ends up on that one alone or is kept separately" {
  was = [each(0..spellings.size), each(0..spellings.size)].map(at => spellings[at])
  now = [each(0..spellings.size), each(0..spellings.size)].map(at => spellings[at])
  if was[0] == was[1] or now[0] == now[1] { return }

  // The author keeps the first chapter, and cuts the second for a new one.
  changes = Comparison(
    [Chapter(was[0][0], prose("abc").bytes), Chapter(was[1][0], prose("def").bytes)],
    [Chapter(now[0][0], prose("abc").bytes), Chapter(now[1][0], prose("xyz").bytes)],
  )
  subjects = spellings.flat_map(forms => [forms[0], forms[1]]) + ["CH1.TXT", "ch2.md", "ch1.doc"]
  items =
    chapters_and_own_files(changes, listing_of(subjects.map(subject => "{subject}.notes.rtf")))
  for subject in subjects {
    name = "{subject}.notes.rtf"
    var expected = "unplaced-notes/{name}"
    if not (was + now).any(forms => forms.any(form => form.equals_no_case_ascii(subject))) {
      expected = name
    } else if was[0].find(subject) is some(form)
        and not was[1].has(subject)
        and not now[1].has(now[0][form]) {
      expected = "{now[0][form]}.notes.rtf"
    }

    expect items.filter(item => item.from == name).map(item => item.to) == [expected]
  }
}

type Attempt = Int where 1 <= it <= 12

test "an extra is added exactly when the shelf has no copy under any number" (
  shelved: List<Attempt>,
  twin: Attempt,
) {
  name: Text = each("map.png", "map (2).png", "maps", ".envrc")
  paths = shelved.map(attempt => shelf_path(extras_shelf, name, attempt))
  items = extras(
    Comparison([], []),
    listing_of(paths + ["from-revision/", "from-revision/other (3).png"]),
    listing_of([name]),
    (_, path) => path == shelf_path(extras_shelf, name, twin) or path.contains("other"),
  )
  expect items.is_empty() == shelved.has(twin)
}
