#!/bin/sh
# Runs exports far larger than a real complaint through the built program, $PROGRAM.
set -eu

# Writes COUNT messages a second apart, from the customer and an agent in turn, each with a copy in a
# merged ticket. PARENT is an awk expression for the number of the message that message i replies to.
write_export() {
  awk -v count="$1" 'BEGIN {
    print "id,ticket,time,sender,role,reply_to,text"
    for (i = 0; i < count; i++) {
      parent = '"$2"'
      role = i % 2 ? "agent" : "customer"
      rest = sprintf("2027-01-%02dT%02d:%02d:%02dZ,%s,%s,%s,text %d", 1 + int(i / 86400),
        int(i / 3600) % 24, int(i / 60) % 60, i % 60, role, role, parent < 0 ? "" : "m" parent, i)
      print "m" i ",T1," rest
      print "copy" i ",T2," rest
    }
  }' > in.csv
}

# Writes 100,000 unlinked chat messages a second apart. ROLE and TICKET are awk expressions in i.
write_chat() {
  awk 'BEGIN {
    print "id,ticket,channel,time,sender,role,reply_to,text"
    for (i = 0; i < 100000; i++) {
      role = '"$1"'
      printf "m%d,T%d,chat,2027-01-%02dT%02d:%02d:%02dZ,%s,%s,,text %d?\n", i, '"$2"',
        1 + int(i / 86400), int(i / 3600) % 24, int(i / 60) % 60, i % 60, role, role, i
    }
  }' > in.csv
}

# Any arguments after the summary are options.
expect_summary() {
  summary=$1
  shift
  "$PROGRAM" in.csv "$@" -o out.svg 2> err
  [ "$(cat err)" = "arcs: $summary" ] || { echo "expected '$summary', but got: $(cat err)"; exit 1; }
  [ "$(tail -n 1 out.svg)" = "</svg>" ]
}

# One long exchange.
write_export 100000 'i - 1'
expect_summary '100,000 messages, 0 unanswered, 100,000 duplicates removed, 99,998 folded, 0 crossings'

# Two interleaved threads, in which each arc would cross the next, so the sides have to alternate.
write_export 100000 'i - 2'
expect_summary '100,000 messages, 50,000 unanswered, 100,000 duplicates removed, 0 folded, 0 crossings'

# 5,000 arcs that all cross. The best split is even, and leaves 2 * (2500 * 2499 / 2) crossings.
write_export 10000 'i - 5000'
expect_summary '10,000 messages, 5,000 unanswered, 10,000 duplicates removed, 0 folded, 6,247,500 crossings'

# One long chat, with no links.
write_chat 'i % 2 ? "agent" : "customer"' 1
expect_summary '100,000 messages, 0 unanswered, 0 duplicates removed, 99,998 folded, 0 crossings' --chat chat

# The agent writes only in another ticket, so a search ahead from each question would never end early.
write_chat 'i % 2 ? "agent" : "customer"' 'i % 2'
expect_summary '100,000 messages, 50,000 unanswered, 0 duplicates removed, 0 folded, 0 crossings' --chat chat
"$PROGRAM" in.csv --chat chat --open > open.txt 2> err
[ "$(wc -l < open.txt)" -eq 50000 ]

# One old fold, whose row and lanes name 100,000 tickets.
write_chat '"note"' i
expect_summary '100,000 messages, 0 unanswered, 0 duplicates removed, 100,000 folded, 0 crossings' \
  --fold-before 2027-02-01T00:00:00Z
[ "$(grep -c "class='dot'" out.svg)" -eq 100000 ]

# Every text runs from the right.
write_chat 'i % 2 ? "agent" : "customer"' 1
sed 's/,text /,طلبت iPhone /' in.csv > mixed.csv
mv mixed.csv in.csv
expect_summary '100,000 messages, 50,000 unanswered, 0 duplicates removed, 0 folded, 0 crossings'
