#!/bin/sh
# Replays a large log through the built program, $PROGRAM, and checks its exit codes.
set -eu

# Two 1 TiB guests merge 200,000 pairs of pages. One then writes to half of its merged pages, and
# the other balloons a quarter of its own, which were left alone on their frames.
awk 'BEGIN {
  print "guest web 268435456"
  print "guest db 268435456"
  for (i = 0; i < 200000; i++) print "merge web", i, "db", i * 1000
  for (i = 0; i < 100000; i++) print "write web", i
  for (i = 0; i < 50000; i++) print "inflate db", i * 1000
}' > large.log

cat > expected <<'END'
end of log
  guest web: pages=268435456 backed=268335456 ballooned=0 merged=100000
  guest db: pages=268435456 backed=268235456 ballooned=50000 merged=150000
  host: pages=536870912 backed=536570912 ballooned=50000 merged=250000 shared_frames=150000 frames_in_use=536720912
END

"$PROGRAM" large.log > out
tail -n 4 out | diff expected -
test "$(grep -c '^line ' out)" = 350002

code=0
printf 'guest web 1\ninflate web 0\nwrite web 0\n' | "$PROGRAM" > out 2> err || code=$?
test "$code" = 1
echo 'guest-ledger: line 3: page 0 of web is in the balloon' | diff - err

code=0
"$PROGRAM" missing.log 2> err || code=$?
test "$code" = 2
