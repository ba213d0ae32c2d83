#!/bin/sh
# Uses the library as its callers do, from another project.
set -eu

library=$(cd "$(dirname "$0")/.." && pwd)
folder=$(mktemp -d)
trap 'rm -rf "$folder"' EXIT
cd "$folder"

stet new . tool empty
stet add "$library" memory/ledger

cat > src/main.stet <<'END'
import memory/ledger { Ledger }

fn main() { Console.print("{Ledger.new().frames_in_use()}") }
END
test "$(stet run)" = 0
