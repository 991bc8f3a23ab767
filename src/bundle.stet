// A manuscript's folder, and its earlier versions. Save number 3 of `novel` goes like this:
//
//     build and sync  novel.versions/3-replacement and novel.versions/3-summary.txt
//     rename          novel to novel.versions/3
//     rename          novel.versions/3-replacement to novel
//
// There's no journal. A replacement shows that a save is unfinished, and the other two names show
// how far it got.
import file_details
import io
import system
import ./enclosure { Enclosure }
import ./refusal { Refusal }
import ./replacement { Proposal }
import ./snapshot { Snapshot }

const versions_suffix: Literal = ".versions"
const summary_suffix: Literal = "-summary.txt"

// The lock is on the parent, since the folder itself is replaced.
pub type Bundle {
  pub readonly parent: io.Folder,
  pub readonly name: Text,
  pub readonly path: Path,
  lock: io.Lock,
  enclosure: Enclosure?,  // none if it was opened to read
}

// The paths that one save uses, from the parent.
type Save { replacement: Text, previous: Text, summary: Text }
  claim @replacement.ends_with("-replacement") and @summary.ends_with("-summary.txt")

pub data Saved { previous: Text, summary: Text }
pub type Recovery = not_needed | undone | finished(Saved)

// The failure of a save that couldn't be backed out.
pub data Interrupted { cause: io.Error }

pub Interrupted is Shown {
  fn text(self) -> LogLine {
    "{@cause}. The save was interrupted, so run `manuscript recover`"
  }
}

// How far an unfinished save got. Only another program can cause the last two.
type Stage = building | gap | folder_recreated | folder_removed

table stage_of(has_folder: Bool, has_previous: Bool) -> Stage {
  true  | false => :building
  false | true  => :gap
  true  | true  => :folder_recreated
  false | false => :folder_removed
}

// The stage at which a replacement is thrown away is never one at which it may be all that she has.
claim every has_previous: Bool { stage_of(false, has_previous) is not :building }

// Only a command that edits has an enclosure, and it needs the parent to itself.
fn Bundle.locked(take parent: io.Folder, folder: Path, take around: Enclosure?) -> Bundle {
  last = folder.name() else fail Refusal.indirect_name
  name = system.decode_file_name(last.bytes)
  lock = parent.lock(shared: around is none)
  if parent.stat(name)?.kind == :link { fail Refusal.indirect_name }
  Bundle { parent, name, path: folder, lock, enclosure: around }
}

pub fn Bundle.open_to_read(parent: Path, folder: Path) -> Bundle {
  Bundle.locked(io.Folder.open_to_read(parent), folder, around: none)
}

// The parent is opened after the wait, during which it may have been replaced.
pub fn Bundle.open_to_edit(parent: Path, folder: Path) -> Bundle {
  around = Enclosure.lock(parent, above => io.Folder.open_to_read(above).lock(shared: true))
  bundle = Bundle.locked(io.Folder.open_to_edit(parent), folder, around)
  enclosure.refuse_left_behind(parent, path => is_earlier_submission(path))
  bundle.check_in_place()
  bundle
}

fn Bundle.check_in_place(self) {
  around = @enclosure else panic("a bundle that was opened to read is never changed")
  around.check_in_place(@parent)
}

fn Bundle.versions(self) -> Text { @name + versions_suffix }

fn Bundle.version_names(self) -> List<Text> {
  @parent.list_names(@versions()) catch io.Error { reason: :missing, .. } { [] }
}

fn Bundle.numbered_save(self, number: Int) -> Save {
  previous = "{@versions()}/{number}"
  Save { replacement: "{previous}-replacement", summary: previous + summary_suffix, previous }
}

// True if a folder is where a save keeps the previous submission, of this book or any other.
fn is_earlier_submission(real_path: Path) -> Bool {
  real_path.display().cut_last('/').0.ends_with(versions_suffix)
    and io.exists("{real_path}{summary_suffix}")
}

fn number_of(name: Str) -> Int? { name.cut('-').0.to_int() }

fn Bundle.unfinished_save(self) -> Save? {
  for name in @version_names() {
    if number_of(name) is some(number) and name == "{number}-replacement" {
      return @numbered_save(number)
    }
  }

  none
}

pub fn Bundle.needs_recovery(self) -> Bool { @unfinished_save() is not none }

fn Bundle.stage(self, save: Save) -> Stage {
  claim if succeeds and result is :building { io.Folder.exists(path: @name) returned true }
  claim if succeeds and result is :gap | :folder_recreated {
    io.Folder.exists(path: save.previous) returned true
  }

  stage_of(@parent.exists(@name), @parent.exists(save.previous))
}

// A run that was killed may have left a rename that's visible but isn't on the disk yet.
fn Bundle.sync_names(self) {
  @parent.sync(@versions())
  @parent.sync()
}

// The replacement goes last, since it's what marks the save as unfinished.
fn Bundle.discard(self, save: Save) {
  // It never removes an earlier submission, whose name is just a number.
  claim before io.Folder.remove(_, path, _) {
    path == save.summary and path.ends_with("-summary.txt")
  }

  claim before io.Folder.remove_tree(_, path, _) {
    path == save.replacement and path.ends_with("-replacement")
  }

  @parent.remove(save.summary)
  if not @parent.exists(save.replacement) { return }
  replacement.make_removable(@parent.subfolder(save.replacement))
  @parent.remove_tree(save.replacement)
}

// The second rename.
fn Bundle.finish(self, save: Save) { @parent.rename_new(save.replacement, @name) }

fn Bundle.read_saved(self, save: Save) -> Saved {
  summary = @parent.read_text(save.summary) catch e {
    if e.reason is :missing {
      "Its summary has been removed.\n"
    } else {
      "Its summary can't be read: {e}\n"
    }
  }

  Saved { previous: save.previous, summary }
}

// Undoes a save that hadn't reached its first rename, and finishes one that had.
pub fn Bundle.recover(self) -> Recovery {
  // A replacement that may be incomplete is never put in place, and no other is thrown away.
  claim before Bundle.finish(_, ready) {
    last Bundle.stage(save: ready) returned :gap | :folder_recreated
  }

  claim before Bundle.discard(_, unwanted) { last Bundle.stage(save: unwanted) returned :building }

  // Once it has found the gap, nothing stops it from trying the second rename.
  claim after Bundle.stage(_, found) returned :gap {
    io.Folder.rename_new(from: found.replacement, to: @name) called
  }

  @sync_names()
  save = @unfinished_save() else {
    _ = @parent.subfolder(@name)  // A mistyped name mustn't pass for a healthy folder.
    return :not_needed
  }

  match @stage(save) {
    :building => {
      @discard(save)
      return :undone
    }
    :gap => @finish(save)
    :folder_recreated => {
      if not @parent.remove_folder_if_empty(@name) { fail Refusal.folder_recreated(@name) }
      @finish(save)
    }
    :folder_removed => fail Refusal.folder_removed(@name, save.replacement)
  }

  :finished(@read_saved(save))
}

fn Bundle.next_save(self) -> Save {
  last = @version_names().filter_map(name => number_of(name)).max() else 0
  number = last.checked_add(1) else fail @parent.error(@versions(), :too_large)
  @numbered_save(number)
}

// Returns the path, from the parent, at which a save would keep the folder.
pub fn Bundle.next_version(self) -> Text { @next_save().previous }

fn Bundle.prepare(self, save: Save, proposal: Proposal) {
  // The versions start out as private as the folder is.
  mode = file_details.metadata_of(proposal.current.folder).mode
  @parent.make_folders(@versions(), mode: (mode & 0o077) | 0o700)

  replacement.build(proposal, @parent, @name, save.replacement)
  @parent.sync_tree(save.replacement)
  @parent.sync(@versions())

  // The summary names her files, so it's as private as the folder is.
  summary = @parent.create_new(save.summary, replacing: none, mode: 0o600)
  if not file_details.copy_permissions(proposal.current.folder, summary, mask: 0o644) {
    fail summary.error(:denied)
  }

  summary.add(proposal.summary)
  summary.sync()
  @parent.sync(@versions())
}

// The first rename. From here until `finish`, there's no folder.
fn Bundle.open_gap(self, save: Save) { @parent.rename_new(@name, save.previous) }

// Puts things back as they were before a save that has failed. Returns false if it's too late.
fn Bundle.back_out(self, save: Save) -> Bool {
  claim before Bundle.discard(_, unwanted) { last Bundle.stage(save: unwanted) returned :building }

  if @stage(save) is :gap { @parent.rename_new(save.previous, @name) }
  if @stage(save) is not :building { return false }
  @discard(save)
  true
}

// Call `recover` first.
pub fn Bundle.replace(self, proposal: Proposal) -> Saved {
  // The folder is only moved once its replacement has been built, and then synced.
  claim before io.Folder.sync_tree(_, path) { replacement.build(at: path) returned _ }
  claim before Bundle.open_gap(_, ready) { io.Folder.sync_tree(path: ready.replacement) returned _ }
  claim before Bundle.finish(_, ready) { Bundle.open_gap(save: ready) returned _ }
  claim if succeeds { Bundle.finish returned _ }

  // It's checked for edits before it's moved, since recovery would finish the swap unchecked.
  claim before Snapshot.check_unchanged(_) { Bundle.prepare returned _ }
  claim before Bundle.open_gap(_, _) {
    any Snapshot.check_unchanged(checked) returned _ { identical(checked, proposal.current) }
  }

  // So is the revision, and the folder is checked again once nothing can reach it by its name.
  claim before Bundle.open_gap(_, _) {
    any Snapshot.check_unchanged(checked) returned _ { identical(checked, proposal.revision) }
  }

  claim after Bundle.open_gap(_, _) returned _ {
    any Snapshot.check_unchanged(checked) returned _ { identical(checked, proposal.current) }
      or Bundle.finish never called
  }

  save = @next_save()
  {
    @prepare(save, proposal)
    proposal.revision.check_unchanged()

    // Her editor ignores the lock. The first check covers a crash in the gap, and the second sees
    // whatever was saved up to the moment when the folder lost its name.
    proposal.current.check_unchanged()
    @open_gap(save)
    proposal.current.check_unchanged()

    // The locks don't hold back a `mv`, or a save in a folder that she can't list.
    @check_in_place()
    @finish(save)
  } catch cause {
    // If backing out fails too, the first failure is the one to report, and recovery does the rest.
    is_backed_out = @back_out(save) catch _ { false }
    if is_backed_out { fail cause }
    fail Interrupted { cause }
  }

  Saved { previous: save.previous, summary: proposal.summary }
}
