#!/bin/sh
# Tests the output and exit codes of the built program, $PROGRAM. It runs in an empty folder.
set -eu

# Runs a command, saves what it prints in the files out and err, and checks its exit code.
expect_exit() {
  expected_code=$1
  shift
  code=0
  "$@" > out 2> err || code=$?
  if [ "$code" != "$expected_code" ]; then
    echo "$*: expected exit code $expected_code, but got $code: $(cat err)"
    exit 1
  fi
}

expect_text() {
  grep -qF -- "$2" "$1" || { echo "expected '$2' in $1, but got: $(cat "$1")"; exit 1; }
}

expect_exit 0 "$PROGRAM" book init
expect_exit 0 "$PROGRAM" book add Koi --size 12 --style japanese --subject animal/fish --minutes 180
expect_exit 0 "$PROGRAM" book export
expect_text out 'Koi,12,japanese,animal/fish,180'

expect_exit 1 "$PROGRAM" book remove Rose
expect_exit 3 "$PROGRAM" missing export
expect_text err 'no such file or folder'

# A terminal that's set to Latin-1 sends bytes that aren't UTF-8.
latin=$(printf '\351t\351')
expect_exit 2 "$PROGRAM" book add "$latin" --size 1 --style a --subject b --minutes 1
expect_text err "isn't UTF-8"
expect_exit 2 "$PROGRAM" book add Sun --size 1 --style "$latin" --subject b --minutes 1
expect_exit 2 "$PROGRAM" book add Sun --size 1 --style a --subject "$latin" --minutes 1
expect_exit 2 "$PROGRAM" book search --style "$latin"
expect_exit 2 "$PROGRAM" book search --subject "b,$latin@1"
expect_exit 2 "$PROGRAM" book search --subject b --subject "$latin"
expect_exit 0 "$PROGRAM" book add Été --size 1 --style été --subject b --minutes 1

expect_exit 0 "$PROGRAM" --help
expect_text out usage
