#!/bin/sh
# Checks how the built program, $PROGRAM, ends when it can't read its log or write its output.
set -eu

folder=$(mktemp -d)
trap 'rm -rf "$folder"' EXIT
cd "$folder"

# Usage: expect_end CODE MESSAGE, after a run has left its exit code in `code` and its errors in
# `err`.
expect_end() {
  echo "$1 $2" > expected
  echo "$(cat code) $(cat err)" | diff expected -
}

run() {
  code=0
  "$PROGRAM" "$@" 2> err || code=$?
  echo "$code" > code
}

# The short log's output fits in the program's buffer, so it's only written at the end. The long
# one's is more than a buffer or a pipe holds.
echo 'guest web 2' > short.log
awk 'BEGIN { print "guest web 2"; for (i = 0; i < 20000; i++) print "write web 0" }' > long.log

# Exit code 1 tells a caller that the totals before the bad line were printed, so lost output has to
# come first.
for size in short long; do
  { cat "$size.log"; echo 'write db 0'; } > "$size-refused.log"
done

for argument in short.log long.log short-refused.log long-refused.log --help -h; do
  run "$argument" 1< /dev/null  # open only for reading
  expect_end 2 'guest-ledger: "standard output": the system reported an error'

  if [ -c /dev/full ]; then
    run "$argument" > /dev/full
    expect_end 2 'guest-ledger: "standard output": the disk is full'
  fi
done

# A reader that stops early ends the program quietly, as it would any filter.
run long.log | head -n 1 > out
expect_end 141 ''
echo 'line 1: guest web 2' | diff - out

# A log that can't be read mustn't pass for an empty one.
run . > out
expect_end 2 "guest-ledger: \".\": it's a folder"
test ! -s out

run < . > out
expect_end 2 "guest-ledger: \"standard input\": it's a folder"
test ! -s out
