#!/bin/sh
# Runs large layouts through the built program, $PROGRAM, and counts the readings that it lists.
set -e
set -u

expect_count() {
  count=$(grep -cE "^day .*: ($1) " out || true)
  [ "$count" = "$2" ] || { echo "expected $2 lines that say $1, but got $count"; exit 1; }
}

# A grid of 1,024 sensors that's cut off from the station for three days.
awk 'BEGIN {
  print "set days 10\nset max-hops 64\nstation s"
  for (i = 0; i < 1024; i++) print "sensor n" i " 1000000"
  for (i = 0; i < 1024; i++) {
    if (i % 32 < 31) print "link n" i " n" i + 1 " " 60 + (i * 7) % 40 "%"
    if (i < 992) print "link n" i " n" i + 32 " " 60 + (i * 13) % 40 "%"
  }
  print "link s n528 95%\nseason cut 5\nlink s n528 0%\nseason back 8\nlink s n528 95%"
}' | "$PROGRAM" > out
expect_count 'delivered|queued|lost' $((1024 * 10 * 24))

# One sensor that holds 198 days of readings, and then sends them all at once.
"$PROGRAM" > out <<LAYOUT
set days 200
set reading-every 1
set queue 1000000000
station s
sensor a 1000000000
season thaw 199
link s a 100%
LAYOUT
expect_count delivered $((200 * 1440))

# The same with a queue that has filled by then. Only the readings before its route is found are lost.
"$PROGRAM" > out <<LAYOUT
set days 200
set reading-every 1
set queue 100000
station s
sensor a 1000000000
season thaw 199
link s a 100%
LAYOUT
expect_count delivered $((100000 + 2 * 1440 - 31))
expect_count lost $((198 * 1440 + 31 - 100000))

# One stand of 600 sensors that all hear each other. It takes about 5 seconds of CPU time.
awk 'BEGIN {
  print "set days 1\nstation n0"
  for (i = 1; i <= 600; i++) {
    print "sensor n" i " 1000000"
    for (j = 0; j < i; j++) print "link n" i " n" j " 90%"
  }
}' > stand
(ulimit -t 40; "$PROGRAM" stand > out) || { echo "the dense stand failed, or took too long"; exit 1; }
expect_count 'delivered|queued|lost' $((600 * 24))

# A round on every day of a year, with spares for half of 200 sensors that each drain within a day.
awk 'BEGIN {
  print "set days 365\nstation s"
  for (i = 0; i < 200; i++) print "sensor n" i " 20\nlink s n" i " 100%"
  for (day = 365; day >= 1; day--) print "round " day " 1000000000 100"
}' | "$PROGRAM" > out
expect_count 'delivered|queued|lost' $((200 * 365 * 24))
expect_count 'changed,' $((100 * 365))
expect_count 'no spare,' $((100 * 365))
