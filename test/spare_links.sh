#!/bin/sh
# Runs stands of 100 sensors through the built program, $PROGRAM, to see what spare links cost them.
set -e
set -u

# Prints a layout of $1 days in which only n1 reaches the station, at $2%, and the sensors' links
# are $3%. In the shape $4, those join all pairs, or n1 to the rest (star), or a 10 by 10 grid.
stand() {
  awk -v days="$1" -v way_out="$2" -v chance="$3" -v shape="$4" 'BEGIN {
    print "set days " days "\nstation s"
    for (i = 1; i <= 100; i++) print "sensor n" i " 100000000"
    print "link s n1 " way_out "%"
    for (i = 2; i <= 100; i++) for (j = 1; j < i; j++) {
      is_beside = j == i - 10 || (j == i - 1 && j % 10 != 0)
      if (shape == "all" || (shape == "star" && j == 1) || (shape == "grid" && is_beside))
        print "link n" i " n" j " " chance "%"
    }
  }'
}

# Cuts the way out for day 2 of 4, and expects at most $4 readings to be lost on seeds 1 to 10.
expect_outage() {
  stand 4 "$1" "$2" "$3" > layout
  printf 'season storm 2\nlink s n1 0%%\nseason clear 3\nlink s n1 %s%%\n' "$1" >> layout
  for seed in 1 2 3 4 5 6 7 8 9 10; do
    "$PROGRAM" layout --summary --seed "$seed" > out
    lost=$(awk '$1 == "lost" { print $2 }' out)
    [ "$lost" -le "$4" ] || { echo "$3 at $2%, seed $seed: an outage lost $lost"; exit 1; }
  done
}

expect_outage 100 100 all 0
expect_outage 100 90 all 10
expect_outage 100 80 grid 10
expect_outage 80 80 grid 10

# Prints the transmissions for each 1,000 deliveries in 30 days.
delivery_cost() {
  stand 30 "$1" 90 "$2" | "$PROGRAM" --summary > out
  awk '$1 == "delivered" { delivered = $2 }
    $2 == 100000000 { spent += $2 - $7 }
    END { print int(1000 * spent / delivered) }' out
}

for way_out in 18 20 45 50; do
  whole=$(delivery_cost "$way_out" all)
  bare=$(delivery_cost "$way_out" star)
  [ $((100 * whole)) -lt $((130 * bare)) ] || {
    echo "behind $way_out%, 1,000 deliveries take $whole with spare links, and $bare without"
    exit 1
  }
done
