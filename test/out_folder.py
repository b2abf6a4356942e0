#!/usr/bin/env python3
"""Gives the built program, $PROGRAM, empty folders of many kinds, on a real disk.

Each has to come back with its group and mode, or be refused before any work and left as it was. One
that's just as mkdir made it has to be accepted.
"""
import errno
import itertools
import os
import struct
import subprocess
import tempfile

OWN_GROUP = os.getegid()

# Only root can give a folder a group that it isn't in.
DOME_GROUP = OWN_GROUP + 1 if os.geteuid() == 0 else max(os.getgroups() + [OWN_GROUP])


def set_rights(path, group, mode):
    os.chown(path, -1, group)
    os.chmod(path, mode)


def rights_of(path):
    found = os.stat(path)
    return found.st_gid, oct(found.st_mode)


def set_access_list(path, kind, group, others, dome=None):
    """Does what setfacl does, for the "access" or the "default" list. The owner may do anything."""
    entries = [(0x01, 7, -1), (0x04, group, -1), (0x20, others, -1)]
    if dome is not None:
        entries += [(0x08, dome, DOME_GROUP), (0x10, group | dome, -1)]
    packed = b"".join(struct.pack("<HHi", *entry) for entry in sorted(entries))
    os.setxattr(path, f"system.posix_acl_{kind}", struct.pack("<I", 2) + packed)


def new_parent(group, mode):
    parent = tempfile.mkdtemp(dir=".")
    set_rights(parent, group, mode)
    return parent


def make_folder(parent, umask):
    os.umask(umask)
    os.mkdir(f"{parent}/sky")
    return f"{parent}/sky"


def fit(catalog, out, umask):
    options = f"--date 2027-03-01 --limit 5 --separation 60 --bands 1 --out {out}"
    command = [os.environ["PROGRAM"], catalog, *options.split()]
    return subprocess.run(command, umask=umask, capture_output=True, text=True, timeout=60)


def is_accepted(out, umask):
    """Runs the command, and checks what became of the folder either way."""
    before, rights = os.stat(out), rights_of(out)
    result = fit("stars.csv", out, umask)
    assert rights_of(out) == rights, (rights, rights_of(out), result)
    assert os.listdir(os.path.dirname(out)) == ["sky"], result
    if result.returncode == 0:
        assert not result.stderr and os.path.exists(f"{out}/tiles/0.csv"), result
        return True

    assert result.returncode == 2 and "the sky can't replace it" in result.stderr, result
    assert fit("absent.csv", out, umask).stderr == result.stderr, "it was refused after the work"
    after = os.stat(out)
    assert (after.st_ino, after.st_ctime_ns) == (before.st_ino, before.st_ctime_ns), result
    return False


with open("stars.csv", "w") as catalog:
    catalog.write("id,ra,dec,pm_ra,pm_dec,brightness\na,10,20,,,5\n")

groups, umasks = [OWN_GROUP, DOME_GROUP], [0o002, 0o022, 0o077]
for parent, umask in itertools.product(itertools.product(groups, [0o755, 0o2775]), umasks):
    for made_under in umasks:
        out = make_folder(new_parent(*parent), made_under)
        assert is_accepted(out, umask), (parent, made_under, umask)
        assert os.stat(f"{out}/tiles").st_mode & 0o777 == 0o777 & ~umask
        assert os.stat(f"{out}/tiles.csv").st_mode & 0o777 == 0o666 & ~umask

    for rights in itertools.product(groups, [0o555, 0o700, 0o777, 0o1777, 0o2770, 0o4755]):
        out = make_folder(new_parent(*parent), umask)
        set_rights(out, *rights)
        is_accepted(out, umask)

# The dome's folder is accepted inside one that passes on its group, which the files then get too.
out = make_folder(new_parent(DOME_GROUP, 0o2770), 0o022)
set_rights(out, DOME_GROUP, 0o2770)
assert is_accepted(out, 0o022) and os.stat(f"{out}/tiles/0.csv").st_gid == DOME_GROUP

# An access list that's the folder's own would be lost.
out = make_folder(new_parent(OWN_GROUP, 0o755), 0o077)
try:
    set_access_list(out, "access", 0, 0, dome=5)
except OSError as error:
    if error.errno != errno.EOPNOTSUPP:
        raise
    print("This disk has no access lists, so they weren't tried.")
    raise SystemExit
assert not is_accepted(out, 0o022)

# A parent's default list takes the umask's place, and limits the mode of a new folder.
for default, umask in itertools.product([(7, 0), (5, 1), (0, 0, 5), (5, 5, 7)], umasks):
    for mode in [None, 0o700, 0o750, 0o755, 0o770]:
        parent = new_parent(OWN_GROUP, 0o755)
        set_access_list(parent, "default", *default)
        out = make_folder(parent, umask)
        if mode:
            os.chmod(out, mode)
        assert is_accepted(out, umask) or mode, (default, umask)

# Lists that can't be told from the folder alone get a warning: one that its parent was given later,
# and a pair of its own that looks inherited.
late, own = (make_folder(new_parent(OWN_GROUP, 0o755), 0o022) for _ in range(2))
set_access_list(os.path.dirname(late), "default", 5, 0)
for kind in ["access", "default"]:
    set_access_list(own, kind, 5, 0, dome=5)
for out in [late, own]:
    result = fit("stars.csv", out, 0o022)
    assert result.returncode == 0 and "Check that the dome can read it" in result.stderr, result
