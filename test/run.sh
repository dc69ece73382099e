#!/bin/sh
# Tests the output and exit codes of the built program, $PROGRAM. It runs in an empty folder.
set -eu

expect_exit() {
  expected_code=$1
  shift
  code=0
  "$@" > out 2> err || code=$?
  if [ "$code" != "$expected_code" ]; then
    echo "$*: expected exit code $expected_code, but got $code: $(cat out err)"
    exit 1
  fi
}

expect_text() {
  grep -qF -- "$2" "$1" || { echo "expected '$2' in $1, but got: $(cat "$1")"; exit 1; }
}

cat > issue.py <<'END'
open("ran", "w")
print(f"<h1>{input()}</h1>")
END
expect_exit 1 "$PROGRAM" issue.py
expect_text out 'issue.py:2: missing: `input()` in text'
test ! -e ran

expect_exit 2 "$PROGRAM" missing.py
expect_text err 'no such file or folder'
