// Builds the replacement folder from a plan. It changes nothing in the folders that it reads.
import file_details
import io
import ./copying
import ./names
import ./plan { Item }
import ./snapshot { Snapshot }

// The plan for a replacement, and the folders that it was made from.
pub data Proposal { current: Snapshot, revision: Snapshot, items: List<Item>, summary: Text }

// True if the replacement would be the same as the folder.
pub fn Proposal.changes_nothing(self) -> Bool {
  @items.size == @current.entries.count(entry => names.is_at_top(entry.name))
    and @items.all(item => not item.is_from_revision() and item.from == item.to)
}

// The agent's folder is `name` in `parent`, and the replacement is made at `at`, which is below
// `parent` too. Nothing is synced.
pub fn build(proposal: Proposal, parent: io.Folder, name: Str, at: Str) {
  // No item is skipped.
  claim if succeeds {
    every planned in proposal.items {
      if planned.role is :new_chapter | :extra(_) {
        receive(item: planned, at: at) returned _
      } else {
        carry(item: planned, name: name, at: at) returned _
      }
    }
  }

  // The top gets its details first, so that new files inherit its group and default ACL.
  parent.make_folders(at, mode: 0o700, durable: false)
  copying.copy_folder_details(parent, name, at)

  // An existing shelf is carried over before anything is added to it.
  for item in proposal.items.sorted_by(item => item.shelf() is not none) {
    if item.shelf() is some(shelf) { parent.make_folders("{at}/{shelf}", durable: false) }
    if item.is_from_revision() {
      receive(proposal.revision, item, parent, at)
    } else {
      carry(proposal.current, item, parent, name, at)
    }
  }
}

pub fn destination(at: Str, item: Item, entry: io.Entry) -> Text {
  "{at}/{item.to}{entry.name[item.from.size..]}"
}

spec fn is_received_if_file(entry: io.Entry, item: Item, at: Str) -> Bool {
  entry.stat.kind is not :file
    or (item.role is :extra(left_out) and left_out.has(entry.name))
    or (item.from.size <= entry.name.size and any copying.receive(_, _, to) returned _ {
      to.bytes == at.bytes + "/" + item.to.bytes + entry.name.bytes[item.from.size..]
    })
}

fn receive(revision: Snapshot, item: Item, parent: io.Folder, at: Str) {
  // Each of the author's files gets a copy, at the same place below the item's new path, unless the
  // plan leaves it out.
  claim if succeeds {
    every listed in revision.entries {
      if snapshot.is_within(listed.name, item.from) { is_received_if_file(listed, item, at) }
    }
  }

  entries = revision.tree(item.from)
  for done, entry in entries {
    invariant every earlier in 0..done { is_received_if_file(entries[earlier], item, at) }

    if item.leaves_out(entry.name) { continue }
    to = destination(at, item, entry)
    if entry.stat.kind is :folder {
      parent.make_folders(to, durable: false)
    } else {
      copying.receive(revision.folder.open(entry.name), parent, to)
    }
  }
}

spec fn is_copied_if_file(entry: io.Entry, item: Item, name: Str, at: Str) -> Bool {
  entry.stat.kind is not :file
    or (item.from.size <= entry.name.size and any copying.duplicate(_, from, to) returned _ {
      from.bytes == name.bytes + "/" + entry.name.bytes
        and to.bytes == at.bytes + "/" + item.to.bytes + entry.name.bytes[item.from.size..]
    })
}

fn carry(current: Snapshot, item: Item, parent: io.Folder, name: Str, at: Str) {
  // Only what was listed as a symbolic link or a special file is hard-linked.
  claim before file_details.make_hard_link_in(_, linked, _) {
    any listed in current.entries {
      linked == "{name}/{listed.name}" and listed.stat.kind is not :file
    }
  }

  // Each regular file is copied, to the same place below the item's new path.
  claim if succeeds {
    every listed in current.entries {
      if snapshot.is_within(listed.name, item.from) { is_copied_if_file(listed, item, name, at) }
    }
  }

  entries = current.tree(item.from)
  for done, entry in entries {
    invariant every earlier in 0..done { is_copied_if_file(entries[earlier], item, name, at) }

    from = "{name}/{entry.name}"
    to = destination(at, item, entry)
    match entry.stat.kind {
      :folder => parent.make_folders(to, mode: 0o700, durable: false)
      // She goes on editing her files, and through a link that would edit the old ones too.
      :file => copying.duplicate(parent, from, to)
      else => file_details.make_hard_link_in(parent, from, to)
    }
  }

  // A folder gets its details once it's full, since it may be read-only, and filling it sets its
  // time.
  for entry in reverse entries {
    if entry.stat.kind is :folder {
      copying.copy_folder_details(parent, "{name}/{entry.name}", destination(at, item, entry))
    }
  }
}

// Opens up any read-only folders in a replacement. The rest is left alone, since its special
// files are hard links to the agent's.
pub fn make_removable(top: io.Folder) {
  file_details.set_metadata(top, mode: 0o700)
  for entry in top.walk(enter: _ => true) {
    if entry.stat.kind is :folder { file_details.set_metadata(top, entry.name, mode: 0o700) }
  }
}
