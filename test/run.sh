#!/bin/sh
# Tests the output and exit codes of the built program, $PROGRAM. It runs in an empty folder.
set -eu

# Runs a command, saves what it prints in the files out and err, and checks its exit code.
expect_exit() {
  expected_code=$1
  shift
  code=0
  "$@" > out 2> err || code=$?
  if [ "$code" != "$expected_code" ]; then
    echo "$*: expected exit code $expected_code, but got $code: $(cat err)"
    exit 1
  fi
}

expect_text() {
  grep -qF -- "$2" "$1" || { echo "expected '$2' in $1, but got: $(cat "$1")"; exit 1; }
}

examples=$(dirname "$0")/../examples
expect_exit 0 "$PROGRAM" "$examples/street.json"
diff "$examples/street.txt" out

expect_exit 2 "$PROGRAM" missing
expect_text err 'no such file or folder'

expect_exit 0 "$PROGRAM" --help
expect_text out usage
expect_text out --settle

# Standard output is open only for reading, so every write to it fails.
with_unwritable_output() {
  "$@" 1< /dev/null
}

# A short report is only lost when it's flushed at the end.
expect_exit 3 with_unwritable_output "$PROGRAM" "$examples/street.json"
expect_text err 'fair-shares: the output is incomplete: '

# Twelve neighbors' subgroups fill the buffer, so these are lost while they're still being written.
others=$(for number in $(seq 8); do printf '{"name": "N%s", "miles": 1},' "$number"; done)
sed "s/\"neighbors\": \[/&$others/" "$examples/street.json" > twelve.json
expect_exit 3 with_unwritable_output "$PROGRAM" --subgroups twelve.json
expect_text err 'fair-shares: the output is incomplete: '
