#!/bin/sh
# Keeps a short diary with the built program, $PROGRAM. It runs in an empty folder.
set -eu
umask 022

expect_text() {
  tr '\n' ' ' < out | grep -qF -- "$1" || { echo "expected '$1', but got: $(cat out)"; exit 1; }
}

# The usual diary is in a folder that only its owner can open.
unset XDG_DATA_HOME
mkdir home
echo 'Monday: Rain.' | HOME=$PWD/home "$PROGRAM" --today 2027-01-07 > out
echo '/read Jan 4' | HOME=$PWD/home "$PROGRAM" --today 2027-01-07 > out
expect_text 'Rain.'
ls -ld home/.local/share/scarf-diary > out
expect_text 'drwx------'

# A new diary is its owner's alone, wherever it is, and one that's there keeps its permissions.
expect_mode() {
  ls -l "$1" > out
  expect_text "$2"
}

expect_mode home/.local/share/scarf-diary/diary.json -rw-------
echo 'Rain.' | "$PROGRAM" mine.json > out
expect_mode mine.json -rw-------
chmod 640 mine.json
echo 'Hail.' | "$PROGRAM" mine.json > out
expect_mode mine.json -rw-r-----

# Sessions that run side by side lose none of each other's lines.
for writer in 1 2 3 4; do
  seq 10 | sed "s/^/line $writer./" | "$PROGRAM" shared.json --today 2027-01-07 > /dev/null &
done
wait
echo /read | "$PROGRAM" shared.json --today 2027-01-07 > out
[ "$(grep -c '^  line ' out)" = 40 ]
