// The finished sky takes the place of an empty --out folder in one step, so the dome never gets
// half of it. That makes it a new folder, and this decides whether it can be like the one it
// replaces.
import io
import unix { FileInfo, Metadata, Process }

// A folder with this bit passes its group, and the bit, to the folders that are made in it.
const set_group_id = 0o2000

// The reason follows the folder's name in a message.
pub data Irreplaceable { reason: Text }

// `found` describes the folder at `path`.
pub fn check(path: Path, found: Metadata) {
  parent = parent_of(path)
  if found.user != Process.user() { fail Irreplaceable { reason: "belongs to another user" } }
  if found.device != parent.device { fail Irreplaceable { reason: "is a mount point" } }

  inherited = parent.mode & set_group_id
  new_group = if inherited == 0 { Process.group() } else { parent.group }
  if new_group != found.group {
    fail Irreplaceable { reason: "would have its group changed from {found.group} to {new_group}" }
  }

  // Saving keeps the permission bits, except that the owner gets all of them.
  new_mode = (found.mode & 0o777) | 0o700 | inherited
  if new_mode != found.mode {
    (from, to) = (found.mode.to_radix(8), new_mode.to_radix(8))
    fail Irreplaceable { reason: "would have its mode changed from {from} to {to}" }
  }
}

// This way in needs no access to anything but `path`.
fn parent_of(path: Path) -> Metadata {
  parent = match FileInfo.open_parent(path, :read) {
    :ok(opened) => opened
    :failed(reason) => fail io.error(path, reason)
  }

  match FileInfo.stat_of(parent) {
    :ok(found) => found
    :failed(reason) => fail io.error(path, reason)
  }
}
