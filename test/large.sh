#!/bin/sh
# Runs exports far larger than a real complaint through the built program, $PROGRAM.
set -eu

# Writes COUNT messages a second apart, from the customer and an agent in turn, each with a copy in a
# merged ticket. PARENT is an awk expression for the number of the message that message i replies to.
write_export() {
  awk -v count="$1" 'BEGIN {
    print "id,ticket,time,sender,role,reply_to,text"
    for (i = 0; i < count; i++) {
      parent = '"$2"'
      role = i % 2 ? "agent" : "customer"
      rest = sprintf("2027-01-%02dT%02d:%02d:%02dZ,%s,%s,%s,text %d", 1 + int(i / 86400),
        int(i / 3600) % 24, int(i / 60) % 60, i % 60, role, role, parent < 0 ? "" : "m" parent, i)
      print "m" i ",T1," rest
      print "copy" i ",T2," rest
    }
  }' > in.csv
}

expect_summary() {
  "$PROGRAM" in.csv -o out.svg 2> err
  [ "$(cat err)" = "arcs: $1" ] || { echo "expected '$1', but got: $(cat err)"; exit 1; }
  [ "$(tail -n 1 out.svg)" = "</svg>" ]
}

# One long exchange.
write_export 100000 'i - 1'
expect_summary '100,000 messages, 0 unanswered, 100,000 duplicates removed, 99,998 folded, 0 crossings'

# Two interleaved threads, in which each arc would cross the next, so the sides have to alternate.
write_export 100000 'i - 2'
expect_summary '100,000 messages, 50,000 unanswered, 100,000 duplicates removed, 0 folded, 0 crossings'

# 5,000 arcs that all cross. The best split is even, and leaves 2 * (2500 * 2499 / 2) crossings.
write_export 10000 'i - 5000'
expect_summary '10,000 messages, 5,000 unanswered, 10,000 duplicates removed, 0 folded, 6,247,500 crossings'
