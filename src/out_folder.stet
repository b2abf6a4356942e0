// The --out folder: which ones are refused, and how the sky is saved there.
//
// The sky is written to a new folder, which then takes the place of --out in one step, so the dome
// never gets half of it. If --out was an empty folder, the dome may rely on its group and mode. So
// `approve` refuses one that a new folder couldn't match, `save` makes the new one match, and
// `warning_if_changed` looks at what the system really did.
import cli
import error
import file_details
import file_trees { TreeWriter }
import io
import system
import unix { FileInfo, Metadata, Process, ProcessControl }

// A folder with this bit passes its group, and the bit, to the folders that are made in it.
const set_group_id = 0o2000

// A place where the sky may be saved. It only has `rights_to_keep` if an empty folder is there.
pub type OutFolder { name: cli.File, rights_to_keep: Rights? }

// Who may use a folder. Its POSIX access list, and the default one that it passes on, are as Linux
// stores them.
data Rights { group: Int, mode: Int, access_list: List<u8>?, default_list: List<u8>? }

// Why the sky can't be saved under the name that was given.
pub type Refusal =
  | taken
  | link
  | unnamed
  | other_owner
  | mount_point
  | own_access_list
  | group_change(from: Int, to: Int)
  | mode_change(from: Int, to: Int)

// The message follows the folder's name.
pub fn Refusal.message(self) -> Text {
  cant_replace = "so the sky can't replace it. Choose a new folder, which may be inside this one"
  match self {
    :taken => "already exists. Choose a new folder"
    :link => "is a link. Name the folder that it leads to"
    :unnamed => "doesn't end in a folder's name. Choose a new folder, such as sky"
    :other_owner => "belongs to another user, {cant_replace}"
    :mount_point => "is a mount point, {cant_replace}"
    :own_access_list => "would lose its access list, {cant_replace}"
    :group_change(from, to) => "would have its group changed from {from} to {to}, {cant_replace}"
    :mode_change(from, to) =>
      "would have its mode changed from {from.to_radix(8)} to {to.to_radix(8)}, {cant_replace}"
  }
}

pub fn approve(name: cli.File) -> OutFolder {
  existing = file_details.metadata(name.path(), follow: false)
  if existing is some(found) {
    if found.kind is :link { fail Refusal.link }
    if found.kind is not :folder or not io.list_names(name.path()).is_empty() { fail Refusal.taken }
  }

  // The finished folder is renamed into place, which takes a name.
  if name.text().split('/').filter(part => not part.is_empty()).last() is some("." | "..") {
    fail Refusal.unnamed
  }

  OutFolder {
    name,
    rights_to_keep: if existing is none { none } else { keepable_rights(name.path()) },
  }
}

// Returns an empty folder's rights, or refuses it if the one that `save` makes would have others.
fn keepable_rights(path: Path) -> Rights {
  folder = io.Folder.open_to_read(path)
  (found, parent) = (file_details.metadata_of(folder), parent_of(path))
  if found.user != Process.user() { fail Refusal.other_owner }
  if found.device != parent.device { fail Refusal.mount_point }

  // The parent's default list can't be read, but a folder that was made there has a copy of it.
  rights = rights_of(folder)
  if rights.access_list is not none and rights.access_list != rights.default_list {
    fail Refusal.own_access_list
  }

  inherited = parent.mode & set_group_id
  new_group = if inherited == 0 { Process.group() } else { parent.group }
  if new_group != rights.group { fail Refusal.group_change(rights.group, new_group) }

  // Saving keeps the permission bits, except that the owner gets all of them.
  allowed = if rights.default_list is some(list) { mode_in(list) } else { 0o777 }
  new_mode = ((rights.mode | 0o700) & allowed) | inherited
  if new_mode != rights.mode { fail Refusal.mode_change(rights.mode, new_mode) }

  rights
}

// The folder appears with all the files that `fill` adds, or not at all.
pub fn OutFolder.save(self, fill: fn(edit TreeWriter) fails error.Error) {
  options = system.TreeOptions {
    max_total_bytes: Size.largest(),
    mode: 0o666,
    allow_empty_target: @rights_to_keep is not none,
  }

  // The new folder gets the old one's permission bits less the umask. So it's made under a umask
  // that takes none of them away, and the user's own is back before anything is put in it.
  own_umask = @rights_to_keep.map(rights => ProcessControl.umask(~rights.mode & 0o777))
  file_trees.save_tree_with(@name.path(), options, (edit tree) => {
    if own_umask is some(mask) { _ = ProcessControl.umask(mask) }
    fill(edit tree)
  }) catch error.Error { code: "exists", .. } {
    fail Refusal.taken
  }
}

// This is for after saving. `approve` can't foresee what every disk, or every access list above the
// folder, will do.
pub fn OutFolder.warning_if_changed(self) -> Text? {
  before = try @rights_to_keep
  advice = "Check that the dome can read it"
  after = rights_of(io.Folder.open_to_read(@name.path())) catch unread {
    return "{unread.unquoted()}. {advice}"
  }

  if after == before { return none }
  "the system gave {@name.text()} another group, mode or access list. {advice}"
}

fn rights_of(folder: io.Folder) -> Rights {
  found = file_details.metadata_of(folder)
  Rights {
    group: found.group,
    mode: found.mode,
    access_list: attribute_of(folder, "system.posix_acl_access"),
    default_list: attribute_of(folder, "system.posix_acl_default"),
  }
}

fn attribute_of(folder: io.Folder, name: Str) -> List<u8>? {
  match FileInfo.get_attribute(folder.handle, name) {
    :ok(value) => value
    :failed(:missing | :unsupported) => none
    :failed(reason) => fail folder.error("", reason)
  }
}

// After a version of 4 bytes come entries of 8, each with its permissions in its third byte. The
// first is the owner's, and the last two give the group's bits and everyone else's.
fn mode_in(list: [u8]) -> Int {
  (owner, group, others) = (list[4..], list[list.size - 16..], list[list.size - 8..])
  (Int(owner[2]) << 6) | (Int(group[2]) << 3) | Int(others[2])
}

// This way in needs no access to anything but `path`.
fn parent_of(path: Path) -> Metadata {
  parent = match FileInfo.open_parent(path, :read) {
    :ok(opened) => opened
    :failed(reason) => fail io.error(path, reason)
  }

  match FileInfo.stat_of(parent) {
    :ok(found) => found
    :failed(reason) => fail io.error(path, reason)
  }
}
