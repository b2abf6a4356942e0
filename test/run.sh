#!/bin/sh
# Tests the output and exit codes of the built program, $PROGRAM. It runs in an empty folder.
set -eu

# Runs a command, saves what it prints in the files out and err, and checks its exit code.
expect_exit() {
  expected_code=$1
  shift
  code=0
  "$@" > out 2> err || code=$?
  if [ "$code" != "$expected_code" ]; then
    echo "$*: expected exit code $expected_code, but got $code: $(cat err)"
    exit 1
  fi
}

expect_text() {
  grep -qF -- "$2" "$1" || { echo "expected '$2' in $1, but got: $(cat "$1")"; exit 1; }
}

printf 'id,ra,dec,pm_ra,pm_dec,brightness\na,10,20,,,5\nb,10,20.001,,,2\n' > stars.csv
printf 'star,ra,dec,brightness\n1,10,20,7\n' > expected
fit() { "$PROGRAM" stars.csv --date 2027-03-01 --limit 5 --separation 60 --bands 1 "$@"; }

# The folder may be new or empty, and may be named with a slash at the end.
mkdir empty
for folder in sky empty slash/; do
  expect_exit 0 fit --out "$folder"
  diff expected "$folder/tiles/0.csv"
done

expect_exit 2 fit --out sky
expect_text err 'already exists'

# These names are refused before the catalog is read, so it needn't exist.
fit_nothing() { "$PROGRAM" absent.csv --date 2027-03-01 --limit 5 --separation 60 "$@"; }

# A link isn't replaced, even if it leads to an empty folder or to nothing.
mkdir target
for target in target missing; do
  ln -s "$target" link
  expect_exit 2 fit_nothing --out link
  expect_text err 'link is a link'
  test "$(readlink link)" = "$target"
  rm link
done

# Nor is an empty folder that's named by a dot.
fit_in_target() (cd target && fit_nothing "$@")
for folder in . ./ .// ../target/. new/.; do
  expect_exit 2 fit_in_target --out "$folder"
  expect_text err "doesn't end in a folder's name"
  test -z "$(ls -A target)"
done

# Someone fills the folder after the command has found it free. The catalog is a pipe, so the writer
# waits until the command is past that check, and the command waits for the writer.
mkdir late
mkfifo piped.csv
timeout 60 sh -c 'exec > piped.csv; echo mine > late/tiles.csv; cat stars.csv' &
expect_exit 2 "$PROGRAM" piped.csv --date 2027-03-01 --limit 5 --separation 60 --out late
wait
expect_text err 'already exists'
test "$(ls -A late)" = tiles.csv
expect_text late/tiles.csv mine

# Or they make an empty one then, with a mode that the sky's folder couldn't have.
timeout 60 sh -c 'exec > piped.csv; mkdir -m 1777 sticky; cat stars.csv' &
expect_exit 2 "$PROGRAM" piped.csv --date 2027-03-01 --limit 5 --separation 60 --out sticky
wait
expect_text err 'would have its mode changed'
test -k sticky
test -z "$(ls -A sticky)"

# A line that's too long is refused before the rest of it is read, so it can't fill the memory.
{ head -c 67108864 /dev/zero && touch all-read; } |
  expect_exit 2 "$PROGRAM" /dev/stdin --date 2027-03-01 --limit 5 --separation 60 --out long
expect_text err 'line 1: a row is too long'
test ! -e all-read || { echo 'all of a 64 MiB line was read'; exit 1; }

# The sky is saved before the summary is printed, so a summary that's lost isn't a failure.
fit_to_full_disk() { fit "$@" > /dev/full; }
expect_exit 0 fit_to_full_disk --out unprinted
expect_text err 'the summary is only in report.txt'
diff expected unprinted/tiles/0.csv

# The dome may run as another user, so only the umask limits who can read the files.
umask 022
expect_exit 0 fit --out readable
test "$(ls -l readable/tiles/0.csv | cut -c 1-10)" = -rw-r--r--

expect_exit 0 "$PROGRAM" --help
expect_text out usage
