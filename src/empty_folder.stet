// The finished sky takes the place of an empty --out folder in one step, so the dome never gets
// half of it. That makes it a new folder, and this decides whether it can be like the one it
// replaces.
import file_details
import io
import unix { FileInfo, Metadata, Process }

// A folder with this bit passes its group, and the bit, to the folders that are made in it.
const set_group_id = 0o2000

// The reason follows the folder's name in a message.
pub data Irreplaceable { reason: Text }

// Who may use a folder. Its POSIX access list, and the default one that it passes on, are as Linux
// stores them.
pub data Rights { group: Int, mode: Int, access_list: List<u8>?, default_list: List<u8>? }

// Returns the rights that the new folder has to have.
pub fn check(path: Path) -> Rights {
  folder = io.Folder.open_to_read(path)
  (found, parent) = (file_details.metadata_of(folder), parent_of(path))
  if found.user != Process.user() { fail Irreplaceable { reason: "belongs to another user" } }
  if found.device != parent.device { fail Irreplaceable { reason: "is a mount point" } }

  // The parent's default list can't be read, but a folder that was made there has a copy of it.
  rights = rights_of(folder)
  if rights.access_list is not none and rights.access_list != rights.default_list {
    fail Irreplaceable { reason: "would lose its access list" }
  }

  inherited = parent.mode & set_group_id
  new_group = if inherited == 0 { Process.group() } else { parent.group }
  if new_group != rights.group {
    fail Irreplaceable { reason: "would have its group changed from {rights.group} to {new_group}" }
  }

  // Saving keeps the permission bits, except that the owner gets all of them.
  allowed = if rights.default_list is some(list) { mode_in(list) } else { 0o777 }
  new_mode = ((rights.mode | 0o700) & allowed) | inherited
  if new_mode != rights.mode {
    (from, to) = (rights.mode.to_radix(8), new_mode.to_radix(8))
    fail Irreplaceable { reason: "would have its mode changed from {from} to {to}" }
  }

  rights
}

pub fn rights_of(folder: io.Folder) -> Rights {
  found = file_details.metadata_of(folder)
  Rights {
    group: found.group,
    mode: found.mode,
    access_list: attribute_of(folder, "system.posix_acl_access"),
    default_list: attribute_of(folder, "system.posix_acl_default"),
  }
}

fn attribute_of(folder: io.Folder, name: Str) -> List<u8>? {
  match FileInfo.get_attribute(folder.handle, name) {
    :ok(value) => value
    :failed(:missing | :unsupported) => none
    :failed(reason) => fail folder.error("", reason)
  }
}

// After a version of 4 bytes come entries of 8, each with its permissions in its third byte. The
// first is the owner's, and the last two give the group's bits and everyone else's.
fn mode_in(list: [u8]) -> Int {
  (owner, group, others) = (list[4..], list[list.size - 16..], list[list.size - 8..])
  (Int(owner[2]) << 6) | (Int(group[2]) << 3) | Int(others[2])
}

// This way in needs no access to anything but `path`.
fn parent_of(path: Path) -> Metadata {
  parent = match FileInfo.open_parent(path, :read) {
    :ok(opened) => opened
    :failed(reason) => fail io.error(path, reason)
  }

  match FileInfo.stat_of(parent) {
    :ok(found) => found
    :failed(reason) => fail io.error(path, reason)
  }
}
