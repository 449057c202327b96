#!/bin/sh
# Tests the output and exit codes of the built program, $PROGRAM. It runs in an empty folder.
set -eu

# Runs a command, saves what it prints in the files out and err, and checks its exit code.
expect_exit() {
  expected_code=$1
  shift
  code=0
  "$@" > out 2> err || code=$?
  if [ "$code" != "$expected_code" ]; then
    echo "$*: expected exit code $expected_code, but got $code: $(cat err)"
    exit 1
  fi
}

expect_text() {
  grep -qF -- "$2" "$1" || { echo "expected '$2' in $1, but got: $(cat "$1")"; exit 1; }
}

cp "$(dirname "$0")"/../example/* .
mkdir drafts
export TMPDIR="$PWD/drafts"
unset VISUAL

# Runs the program on the example, with this editor, and checks its exit code.
edit_with() {
  expect_exit "$1" env EDITOR="$2" "$PROGRAM" event.picks -s stations.csv -m model.csv
}

# The example's times were worked out by a separate ray tracer. Mending its one late S has to give
# back the source that they came from.
edit_with 0 "sed -i s/06.191/05.591/"
expect_text out 'new     2027-01-07T08:15:00.000Z   46.2000     7.4200      7.50  0.000'
expect_text out 'moved -0.6 s'

edit_with 0 true
[ "$(grep -c ' 0\.000$' out)" = 11 ]

# This editor makes a mistake, and mends it once it sees the comment.
cat > editor <<'END'
if grep -q '^BRK.*# REFUSED: this S comes before' "$1"; then
  sed -i s/01.191/05.591/ "$1"
else
  sed -i s/06.191/01.191/ "$1"
fi
END
edit_with 0 "sh editor"
expect_text out 'moved -0.6 s'
[ -z "$(ls -A drafts)" ]

edit_with 1 "sed -i /^ALD/s/HHZ/BHZ/"
[ ! -s out ]
expect_text drafts/edits-*.picks "# REFUSED: channel BHZ isn't in the station list"

# If neither the report nor --out can be written, a draft has the edits.
rm drafts/*
expect_exit 3 env EDITOR="sed -i s/06.191/05.591/" \
  sh -c '"$PROGRAM" event.picks -s stations.csv -m model.csv -o gone/mended > /dev/full'
expect_text err "the picks weren't saved: gone/mended: no such file or folder, and the report wasn't"
expect_text err "Your edits are in $(ls "$TMPDIR"/*)"
expect_text drafts/edits-*.picks 05.591Z

review_with() {
  expect_exit "$1" env EDITOR="$2" "$PROGRAM" event.picks -s stations.csv -m model.csv --review
}

# A review prints what one edit does, and leaves no file behind.
rm drafts/*
edit_with 0 "sed -i s/06.191/05.591/"
mv out direct
review_with 0 "sed -i s/06.191/05.591/"
cmp out direct
[ -z "$(ls -A drafts)" ]

# An editor that Ctrl-C ends has failed, and the earlier round is kept.
cat > editor <<'END'
if grep -q 05.591 "$1"; then kill -INT $$; exit 130; fi
sed -i s/06.191/05.591/ "$1"
END
review_with 1 "sh editor"
[ ! -s out ]
expect_text drafts/edits-*.picks 05.591Z

# So is one that fails partway through a save, and what it left is named as well.
rm drafts/*
cat > editor <<'END'
if grep -q 05.591 "$1"; then truncate -s 300 "$1"; exit 1; fi
sed -i s/06.191/05.591/ "$1"
END
review_with 1 "sh editor"
expect_text err "The sheet as it reopened is in $(grep -l 05.591Z "$TMPDIR"/*) "
expect_text err "what the editor left is in $(grep -L 05.591Z "$TMPDIR"/*)"

expect_exit 3 sh -c '"$PROGRAM" event.picks -s stations.csv -m model.csv --show > /dev/full'
expect_text err "the sheet wasn't printed"

edit_with 1 no-such-editor
expect_text err 'the editor exited with code 127'

# A link to an input is that input.
ln -s event.picks soft
ln model.csv hard
for link in soft hard; do
  expect_exit 2 env EDITOR=true "$PROGRAM" event.picks -s stations.csv -m model.csv -o "$link"
  expect_text err "$link: --out can't be one of the input files"
done

# So is one that's made while the editor is open.
for link in "ln -s event.picks" "ln stations.csv"; do
  expect_exit 3 env EDITOR="$link late; sed -i s/06.191/05.591/" \
    "$PROGRAM" event.picks -s stations.csv -m model.csv -o late
  expect_text out 'moved -0.6 s'
  expect_text err "the picks weren't saved: late: --out can't be one of the input files"
  rm late
done

# Looking at what --out holds doesn't wait on a pipe, or stop a device from being written.
mkfifo pipe
expect_exit 3 env EDITOR=true "$PROGRAM" event.picks -s stations.csv -m model.csv -o pipe
expect_text err "the picks weren't saved: pipe: "
expect_exit 0 env EDITOR=true "$PROGRAM" event.picks -s stations.csv -m model.csv -o /dev/null

# This editor takes the temp folder away from a refused sheet, so no draft can be saved.
cat > editor <<'END'
if grep -q REFUSED "$1"; then rm -r "$(dirname "$1")"; exit 1; fi
sed -i s/06.191/01.191/ "$1"
END
edit_with 1 "sh editor"
[ ! -s out ]
expect_text err '01.191Z  0.500  # REFUSED: this S comes before'
expect_text err "Your edits couldn't be saved, and are printed above"

for input in event.picks stations.csv model.csv; do
  cmp "$input" "$(dirname "$0")/../example/$input"
done

expect_exit 0 "$PROGRAM" --help
expect_text out usage
