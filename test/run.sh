#!/bin/sh
# Tests the output and exit codes of the built program, $PROGRAM. It runs in an empty folder.
set -eu

# Runs a command, saves what it prints in the files out and err, and checks its exit code.
expect_exit() {
  expected_code=$1
  shift
  code=0
  "$@" > out 2> err || code=$?
  if [ "$code" != "$expected_code" ]; then
    echo "$*: expected exit code $expected_code, but got $code: $(cat err)"
    exit 1
  fi
}

expect_text() {
  grep -qF -- "$2" "$1" || { echo "expected '$2' in $1, but got: $(cat "$1")"; exit 1; }
}

printf 'id,ra,dec,pm_ra,pm_dec,brightness\na,10,20,,,5\nb,10,20.001,,,2\n' > stars.csv
printf 'star,ra,dec,brightness\n1,10,20,7\n' > expected
fit() { "$PROGRAM" stars.csv --date 2027-03-01 --limit 5 --separation 60 --bands 1 "$@"; }

# The folder may be new or empty, and may be named with a slash at the end.
mkdir empty
for folder in sky empty slash/; do
  expect_exit 0 fit --out "$folder"
  diff expected "$folder/tiles/0.csv"
done

expect_exit 2 fit --out sky
expect_text err 'already exists'

expect_exit 0 "$PROGRAM" --help
expect_text out usage
