#!/bin/sh
# Tests the output and exit codes of the built program, $PROGRAM. It runs in an empty folder.
set -eu

# Runs a command, saves what it prints in the files out and err, and checks its exit code.
expect_exit() {
  expected_code=$1
  shift
  code=0
  "$@" > out 2> err || code=$?
  if [ "$code" != "$expected_code" ]; then
    echo "$*: expected exit code $expected_code, but got $code: $(cat err)"
    exit 1
  fi
}

expect_text() {
  grep -qF -- "$2" "$1" || { echo "expected '$2' in $1, but got: $(cat "$1")"; exit 1; }
}

expect_exit 0 "$PROGRAM" create t
printf 'join +11\njoin +22\nincrement 0 5\nswap 0 1\n' > requests
expect_exit 0 "$PROGRAM" apply t < requests
expect_text out 'ok 4'

expect_exit 0 "$PROGRAM" dump t
printf '0 +22 5\n1 +11 0\n' | diff - out

expect_exit 1 "$PROGRAM" apply t < requests
expect_text out 'refused 5: that number already has an owner'

# A line of 100 MB.
{ yes a | head -n 50000000 | tr '\n' ' '; printf '\nget 1\n'; } > requests
expect_exit 1 "$PROGRAM" apply t < requests
printf 'ready 8\nrefused 9: the line is too long\n1 +22 0\n' | diff - out

expect_exit 2 "$PROGRAM" dump missing
expect_text err 'no table'

# The library's advice on modes doesn't reach a simulated command's standard error, so it's tried
# here. A folder that's turned down gets the reason alone, and keeps its mode.
mkdir shared hidden nested
echo 'keep me' > shared/notes.txt
touch hidden/.notes
mkdir nested/below
ln -s shared link
for mode in 755 750 1777 700; do
  for folder in shared hidden nested link t; do
    chmod "$mode" "$folder"
    expect_exit 2 "$PROGRAM" create "$folder"
    echo "subtable: that folder isn't empty" | diff - err
    expect_exit 2 flock "$folder" "$PROGRAM" create "$folder"
    echo "subtable: the table is in use by another command" | diff - err
    test "$(stat -L -c %a "$folder")" = "$mode"
  done
done

# One that does get a table is still warned of.
mkdir -m 755 empty
expect_exit 0 "$PROGRAM" create empty
expect_text err 'chmod 700'

# Only the built program is held to the access that package.stet grants. It passes over a sync
# that's denied, and says so on standard error. So that has to be empty.
odd=$(printf 'caf\351')
mkdir -p srv/deep "$odd" real
ln -s "../../$odd" srv/deep/first
ln -s ../real "$odd/second"
expect_exit 0 "$PROGRAM" create srv/deep/first/second/t
for name in srv/deep/first/second/t ./srv//deep/first/./second/t/. "$PWD/$odd/second/t/" \
    "../${PWD##*/}/srv/deep/first/second/t" srv/deep/../../real/t "$odd/second/../real/t"; do
  expect_exit 0 "$PROGRAM" recover "$name"
  diff /dev/null err
done

rm t/log.*
expect_exit 3 "$PROGRAM" dump t
expect_text err 'log record 1 is missing'
