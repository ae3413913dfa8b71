#!/bin/sh
# Tests the output and exit codes of the built program, $PROGRAM. It runs in an empty folder.
set -eu

# Runs a command, saves what it prints in the files out and err, and checks its exit code.
expect_exit() {
  expected_code=$1
  shift
  code=0
  "$@" > out 2> err || code=$?
  if [ "$code" != "$expected_code" ]; then
    echo "$*: expected exit code $expected_code, but got $code: $(cat err)"
    exit 1
  fi
}

expect_text() {
  grep -qF -- "$2" "$1" || { echo "expected '$2' in $1, but got: $(cat "$1")"; exit 1; }
}

digest() { printf %s "$1" | sha256sum | cut -d' ' -f1; }

cat > good.log <<END
rom 0 $(digest rom)
loader 4 $(digest loader)
kernel 4 $(digest kernel)
END

expect_exit 0 "$PROGRAM" policy good.log --name current
expect_text out 'set current'
mv out policy

expect_exit 2 "$PROGRAM" policy good.log --name 'two words'
expect_text err 'has to be one word'

expect_exit 0 "$PROGRAM" --help
expect_text out usage
