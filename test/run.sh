#!/bin/sh
# Tests the output and exit codes of the built program, $PROGRAM. It runs in an empty folder.
set -eu

# Runs a command, saves what it prints in the files out and err, and checks its exit code.
expect_exit() {
  expected_code=$1
  shift
  code=0
  "$@" > out 2> err || code=$?
  if [ "$code" != "$expected_code" ]; then
    echo "$*: expected exit code $expected_code, but got $code: $(cat err)"
    exit 1
  fi
}

expect_text() {
  grep -qF -- "$2" "$1" || { echo "expected '$2' in $1, but got: $(cat "$1")"; exit 1; }
}

export STORE_URL="$URL" STORE_TOKEN=token PANELS_URL="$URL" ANNOUNCE_URL="$URL" ANNOUNCE_TOKEN=token

expect_exit 2 "$PROGRAM" once missing
expect_text err 'no such file or folder'

mkdir -p comics/series
expect_exit 2 "$PROGRAM" afresh comics nobody
expect_text err 'no series named nobody'
[ ! -e comics/state ] || { echo "afresh made state/ for a series that isn't there"; exit 1; }

expect_exit 0 "$PROGRAM" --help
expect_text out usage
