#!/bin/sh
# Tests the output and exit codes of the built program, $PROGRAM. It runs in an empty folder.
set -eu

# Runs a command, saves what it prints in the files out and err, and checks its exit code.
expect_exit() {
  expected_code=$1
  shift
  code=0
  "$@" > out 2> err || code=$?
  if [ "$code" != "$expected_code" ]; then
    echo "$*: expected exit code $expected_code, but got $code: $(cat err)"
    exit 1
  fi
}

expect_text() {
  grep -qF -- "$2" "$1" || { echo "expected '$2' in $1, but got: $(cat "$1")"; exit 1; }
}

cat > in.csv <<'END'
id,time,sender,role,reply_to,text
m1,2027-01-04T09:00:00Z,Ann,customer,,Where is my order?
m2,2027-01-04T09:05:00Z,Bo,note,m1,Asking the warehouse.
END
expect_exit 0 "$PROGRAM" in.csv
expect_text err '2 messages, 1 unanswered'
expect_text out 'no answer'
mv out printed.svg
expect_exit 0 "$PROGRAM" in.csv -o saved.svg
cmp printed.svg saved.svg

cp in.csv before.csv
ln -s in.csv link.svg
expect_exit 2 "$PROGRAM" in.csv -o link.svg
expect_text err 'would overwrite the export'
expect_exit 2 "$PROGRAM" -o link.svg < in.csv
cat in.csv | expect_exit 2 "$PROGRAM" -o in.csv
cmp before.csv in.csv

ln -s loop.svg loop.svg
expect_exit 3 "$PROGRAM" in.csv -o loop.svg
expect_exit 3 "$PROGRAM" -o loop.svg < in.csv

expect_exit 2 "$PROGRAM" missing
expect_text err 'no such file or folder'

expect_exit 0 "$PROGRAM" --help
expect_text out usage

# A real command line escapes U+10FE80, though a simulated one doesn't.
channel=$(printf 'chat\364\217\272\200')
cat > chat.csv <<END
id,time,sender,role,reply_to,ticket,channel,text
m1,2027-01-04T09:00:00Z,Ann,customer,,7,$channel,Where is my order?
m2,2027-01-04T09:05:00Z,Bo,agent,,7,$channel,At the depot.
END
expect_exit 0 "$PROGRAM" chat.csv --chat "$channel" --open
expect_text err '2 messages, 0 unanswered'
