#!/bin/sh
# Uses the library as its callers do, from another project.
set -eu

library=$PWD
folder=$(mktemp -d)
trap 'rm -rf "$folder"' EXIT
cd "$folder"

stet new . tool empty
stet add "$library" memory/ledger

# README.md's example runs as it's written, and prints what its comments say.
sed -n '/^```stet$/,/^```$/{/^```/!p;}' "$library/README.md" > src/main.stet
stet run > out
printf '5 frames in use\n1 backed page in db\n' | diff - out

# A caller can record each event, read each report and tell why a call was refused.
cat > src/main.stet <<'END'
import memory/ledger { Ledger, Page, PageCounts }

fn web(number: Int) -> Page { Page { guest: "web", number } }

test "every event and report can be reached" {
  var book = Ledger.new()
  book.add_guest("web", 4)
  book.merge(web(0), web(1))
  book.write(web(1))
  book.inflate(web(2))
  book.inflate(web(3))
  book.deflate(web(3))
  expect book.write(web(2)) fails :is_ballooned(web(2))

  counts = PageCounts { total: 4, backed: 2, ballooned: 1, merged: 1 }
  expect book.counts == counts and book.guests["web"].counts == counts
  expect book.page_count("web") == 4 and book.frames_in_use() == 3
  expect book.shared_frames.size() == 1
  expect book.state(web(0)) is some(:merged(frame)) and book.shared_frames.references(frame) == 1
}

fn main() {}
END
stet test

# The proofs would mean nothing if a caller could change the books without an event.
expect_refused() {
  cat > src/main.stet <<END
import memory/ledger { Ledger }

fn tamper(edit book: Ledger) { $2 }

fn main() {
  var book = Ledger.new()
  tamper(edit book)
}
END
  if stet check > out 2>&1 || ! grep -q "error: $1" out; then
    echo "expected the error $1 for: $2"
    cat out
    exit 1
  fi
}

expect_refused private-field 'book.counts.backed = 0'
expect_refused private-field 'book.guests.clear()'
expect_refused private-field 'book.shared_frames = Ledger.new().shared_frames'
expect_refused not-public 'book.guests["web"].set(0, :ballooned)'
expect_refused not-public '_ = book.shared_frames.add()'
