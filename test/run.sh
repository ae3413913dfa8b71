#!/bin/sh
# Tests the output and exit codes of the built program, $PROGRAM. It runs in an empty folder.
set -eu

# Runs a command, saves what it prints in the files out and err, and checks its exit code.
expect_exit() {
  expected_code=$1
  shift
  code=0
  "$@" > out 2> err || code=$?
  if [ "$code" != "$expected_code" ]; then
    echo "$*: expected exit code $expected_code, but got $code: $(cat err)"
    exit 1
  fi
}

expect_text() {
  grep -qF -- "$2" "$1" || { echo "expected '$2' in $1, but got: $(cat "$1")"; exit 1; }
}

digest() { printf %s "$1" | sha256sum | cut -d' ' -f1; }

cat > good.log <<END
rom 0 $(digest rom)
loader 4 $(digest loader)
kernel 4 $(digest kernel)
END

expect_exit 0 "$PROGRAM" policy good.log --name current
expect_text out 'set current'
mv out policy

expect_exit 2 "$PROGRAM" policy good.log --name 'two words'
expect_text err 'has to be one word'

# The secret isn't text, and is larger than a pipe's buffer.
{ printf '\000\377\r\n'; seq 100000; } > key

release() { "$PROGRAM" release --log "$1" --policy policy --reference good.log --secret key; }

# Runs a release into a named pipe, whose reader saves what it gets in the file received.
release_to_pipe() {
  cat unlocker > received &
  release_code=0
  release "$1" > unlocker || release_code=$?
  wait
  return "$release_code"
}

mkfifo unlocker
expect_exit 0 release_to_pipe good.log
cmp key received
cmp /dev/null err

release good.log | cmp key -
cat good.log | release /dev/stdin | cmp key -
cat key |
  "$PROGRAM" release --log good.log --policy policy --reference good.log --secret /dev/stdin |
  cmp key -

sed "s/$(digest loader)/$(digest rootkit)/" good.log > bad.log
expect_exit 1 release_to_pipe bad.log
cmp /dev/null received
expect_text err 'register 4 differs'
expect_text err 'departs from the reference at event 2'

# A pipe can only be read once, so each input that comes through one gives the same report.
mv err report
inputs='--log bad.log --policy policy --reference good.log'
for piped in bad.log policy good.log; do
  arguments=$(echo "$inputs" | sed "s| $piped| /dev/stdin|")
  cat "$piped" | expect_exit 1 "$PROGRAM" release $arguments --secret key
  cmp report err
done

# A disk key is usually 32 bytes.
digest key | head -c 32 > key
expect_exit 0 release_to_pipe good.log
cmp key received
cmp /dev/null err

# Standard output is a file here.
expect_exit 3 release good.log
cmp /dev/null out
expect_text err 'has to be a pipe'

ln key linked.log
expect_exit 2 release_to_pipe linked.log
expect_text err "this is the secret's file"

# A secret that's given in place of its file's name isn't shown, even if it's too long for one.
expect_exit 2 "$PROGRAM" release $inputs --secret "$(seq -s ' ' 200)"
echo 'bootgate: --secret: the path or the operation is invalid' | cmp err -

expect_exit 0 "$PROGRAM" --help
expect_text out usage
