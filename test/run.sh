#!/bin/sh
# Tests the output and exit codes of the built program, $PROGRAM. It runs in an empty folder.
set -eu

# Runs a command, saves what it prints in the files out and err, and checks its exit code.
expect_exit() {
  expected_code=$1
  shift
  code=0
  "$@" > out 2> err || code=$?
  if [ "$code" != "$expected_code" ]; then
    echo "$*: expected exit code $expected_code, but got $code: $(cat err)"
    exit 1
  fi
}

expect_text() {
  grep -qF -- "$2" "$1" || { echo "expected '$2' in $1, but got: $(cat "$1")"; exit 1; }
}

mkdir docs
touch docs/logo.txt
echo '[logo](../docs/logo.txt)' > docs/install.md
printf 'guide/\n  install.md\n' > outline

expect_exit 0 "$PROGRAM" docs outline
expect_text out 'move install.md -> guide/install.md'

ln -s "$PWD/docs/install.md" docs/latest.md
expect_exit 1 "$PROGRAM" docs outline --apply
expect_text err 'the symbolic link latest.md leads to it'
rm docs/latest.md

chmod 640 docs/install.md
expect_exit 0 "$PROGRAM" docs outline --apply
expect_text docs/guide/install.md '(../logo.txt)'
expect_text docs/redirects.txt '/install.md /guide/install.md'
test "$(ls -A docs | tr '\n' ' ')" = 'guide logo.txt redirects.txt '
test "$(stat -c %a docs/guide/install.md)" = 640

mkdir docs/guide/samples docs/guide/empty
printf 'cat ../install.md\377' > sample
cp sample docs/guide/samples/run.sh
chmod 750 docs/guide/samples/run.sh
printf 'start/\n  guide/*\n' > outline
for make in mkfifo mkdir 'ln -s missing'; do
  name=guide/odd
  if [ "$make" = mkdir ]; then name=guide/.git; fi
  $make "docs/$name"
  expect_exit 1 "$PROGRAM" docs outline --apply
  expect_text err "$name can't be carried"
  rm -d "docs/$name"
done

expect_exit 0 "$PROGRAM" docs outline --apply
cmp sample docs/start/samples/run.sh
test "$(stat -c %a docs/start/samples/run.sh)" = 750
test "$(ls -A docs/guide)" = empty

expect_exit 2 "$PROGRAM" missing outline
expect_text err 'no such file or folder'

expect_exit 0 "$PROGRAM" --help
expect_text out usage
