#!/bin/sh
# Replays a large log through the built program, $PROGRAM, and checks its exit codes.
set -eu

folder=$(mktemp -d)
trap 'rm -rf "$folder"' EXIT
cd "$folder"

# A multiple of 4, up to 4,000,000. It's small by default because a development build takes time
# in proportion to its square, which an optimized build doesn't.
pairs=${PAIRS:-40000}
pages=268435456

# Two 1 TiB guests merge pairs of pages. One then writes to half of its merged pages, and the other
# balloons a quarter of its own, which were left alone on their frames.
awk -v pairs="$pairs" -v pages="$pages" 'BEGIN {
  print "guest web", pages
  print "guest db", pages
  for (i = 0; i < pairs; i++) print "merge web", i, "db", i * 64
  for (i = 0; i < pairs / 2; i++) print "write web", i
  for (i = 0; i < pairs / 4; i++) print "inflate db", i * 64
}' > large.log

quarter=$((pairs / 4))
cat > expected <<END
end of log
  guest web: pages=$pages backed=$((pages - 2 * quarter)) ballooned=0 merged=$((2 * quarter))
  guest db: pages=$pages backed=$((pages - pairs)) ballooned=$quarter merged=$((3 * quarter))
  host: pages=$((2 * pages)) backed=$((2 * pages - 6 * quarter)) ballooned=$quarter \
merged=$((5 * quarter)) shared_frames=$((3 * quarter)) frames_in_use=$((2 * pages - 3 * quarter))
END

"$PROGRAM" large.log > out
tail -n 4 out | diff expected -
test "$(grep -c '^line ' out)" = $((2 + 7 * quarter))

code=0
printf 'guest web 1\ninflate web 0\nwrite web 0\n' | "$PROGRAM" > out 2> err || code=$?
test "$code" = 1
echo 'guest-ledger: line 3: page 0 of web is in the balloon' | diff - err

code=0
"$PROGRAM" missing.log 2> err || code=$?
test "$code" = 2
