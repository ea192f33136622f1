// Whole runs that show parent switches, loops and route checks.
import server/scenarios
import /src/main { report_of, summary_of }

test "the report explains a switch that spares a relay, and the check before it" with scenarios {
  // a runs low just after its last word to c, so c's next packet has a stale cost.
  layout = """
    set days 2
    station s
    sensor a 1000 346
    sensor b 9999
    sensor c 9999
    link s a 100%
    link a c 100%
    link s b 100%
    link b c 100%
    """
  stdout = report_of(layout)
  expect stdout.contains("day 2 05:03  a, at cost 11.01, got a packet from c at cost 2.02\n")
  expect stdout.contains("day 2 05:03  c: a -> b at cost 2.03, down from 12.02\n")
}

test "the report explains a check that a dearer packet from the parent began" with scenarios {
  layout = """
    set days 1
    set beacon-every 120
    set reading-every 1
    station s
    sensor a 1000 299
    sensor b 9999
    sensor c 9999
    link s a 100%
    link a b 100%
    link a c 100%
    link b c 100%
    """
  stdout = report_of(layout)
  expect stdout.contains(
    "day 1 02:03  b, at cost 7.88, got a packet from its parent c at cost 8.85\n"
  )
}

test "a nearly drained relay starts a brief loop" with scenarios {
  layout = """
    set days 1
    set reading-every 720
    station s
    sensor a 1000 215
    sensor b 9999
    sensor c 9999
    link s a 100%
    link a b 100%
    link b c 100%
    link c a 100%
    """
  expect report_of(layout) == """
    3 sensors over 1 day
    readings                    6
    delivered                   6
    queued                      0
    lost                        0
    parent switches             6
    route checks                0
    data tries per delivery  1.83

    Seasons
    season  first day  readings  delivered  queued  lost
    start           1         6          6       0     0

    Battery use, in transmissions
    sensor  start  data  replies  beacons  checks  left  state
    a         215     6        4       48       0   157  15%, nearly drained
    b        9999     2        0       48       0  9949  99%
    c        9999     3        1       48       0  9947  99%

    Routes at the end
    sensor  parent  hops   cost  learned link  true link
    a       s          1  11.02          1.02       1.00
    b       c          3  13.06          1.01       1.00
    c       a          2  12.05          1.03       1.00

    Parent switches
    day 1 00:31  a: (none) -> s at cost 2.95, found a route
    day 1 00:32  b: (none) -> a at cost 5.90, found a route
    day 1 00:33  c: (none) -> a at cost 5.90, found a route
    day 1 05:01  b: a -> c at cost 3.43, down from 12.32
    day 1 05:01  c: a -> b at cost 3.53, down from 12.32
    day 1 05:02  c: b -> a at cost 12.32, the route was a loop

    Route checks
    (none)

    Readings
    day 1 00:01  a: delivered day 1 00:31 in 1 hop
    day 1 00:02  b: delivered day 1 00:33 in 2 hops
    day 1 00:03  c: delivered day 1 00:34 in 2 hops
    day 1 12:01  a: delivered day 1 12:01 in 1 hop
    day 1 12:02  b: delivered day 1 12:03 in 3 hops
    day 1 12:03  c: delivered day 1 12:04 in 2 hops

    """
}

test "the report explains a switch out of a loop, even one that's too long as well" with scenarios {
  // When a runs low, b and c each take the other's old cost for a way around it.
  layout = """
    set days 1
    set max-hops {each(3, 9)}
    station s
    sensor a 1000 240
    sensor b 9999
    sensor c 9999
    link s a 100%
    link a b 100%
    link b c 100%
    link c a 100%
    """
  stdout = report_of(layout)
  expect stdout.contains("day 1 05:32  c: b -> a at cost 12.16, the route was a loop\n")
}

test "a route that's only long is reported as having too many hops" with scenarios {
  layout = """
    set days 8
    set reading-every 5760
    set max-hops 2
    station s
    sensor a 1000
    sensor b 1000
    sensor c 1000
    link s a 100%
    link s b 100%
    link a b 100%
    link b c 100%
    season windfall 5
    link s b 0%
    """
  expect report_of(layout) == """
    3 sensors over 8 days
    readings                    6
    delivered                   6
    queued                      0
    lost                        0
    parent switches             5
    route checks                0
    data tries per delivery  4.83

    Seasons
    season    first day  readings  delivered  queued  lost
    start             1         3          3       0     0
    windfall          5         3          3       0     0

    Battery use, in transmissions
    sensor  start  data  replies  beacons  checks  left  state
    a        1000     4        2      384       0   610  61%
    b        1000    23        2      384       0   591  59%
    c        1000     2        0      384       0   614  61%

    Routes at the end
    sensor  parent  hops  cost  learned link  true link
    a       s          1  1.00          1.00       1.00
    b       a          2  2.00          1.00       1.00
    c       (none)

    Parent switches
    day 1 00:31  a: (none) -> s at cost 2.95, found a route
    day 1 00:32  b: (none) -> s at cost 2.95, found a route
    day 1 00:33  c: (none) -> b at cost 5.90, found a route
    day 5 00:02  b: s -> a at cost 2.00, the link went down
    day 5 00:03  c: b -> (none), the route had too many hops

    Route checks
    (none)

    Readings
    day 1 00:01  a: delivered day 1 00:31 in 1 hop
    day 1 00:02  b: delivered day 1 00:32 in 1 hop
    day 1 00:03  c: delivered day 1 00:34 in 2 hops
    day 5 00:01  a: delivered day 5 00:01 in 1 hop
    day 5 00:02  b: delivered day 5 00:03 in 2 hops
    day 5 00:03  c: delivered day 5 00:05 in 3 hops

    """
}

test "sensors that lose the same parent don't take each other" with scenarios {
  layout = """
    set days 8
    set reading-every 5760
    station s
    sensor a 1000
    sensor b 1000
    sensor c 1000
    link s a 100%
    link a b 100%
    link a c 100%
    link b c 100%
    season windfall 5
    link s a 0%
    """
  expect report_of(layout) == """
    3 sensors over 8 days
    readings                    6
    delivered                   3
    queued                      3
    lost                        0
    parent switches             6
    route checks                1
    data tries per delivery  8.33

    Seasons
    season    first day  readings  delivered  queued  lost
    start             1         3          3       0     0
    windfall          5         3          0       3     0

    Battery use, in transmissions
    sensor  start  data  replies  beacons  checks  left  state
    a        1000    22        3      384       1   590  59%
    b        1000     2        0      384       1   613  61%
    c        1000     1        0      384       0   615  61%

    Routes at the end
    sensor  parent  hops  cost  learned link  true link
    a       (none)
    b       (none)
    c       (none)

    Parent switches
    day 1 00:31  a: (none) -> s at cost 2.95, found a route
    day 1 00:32  b: (none) -> a at cost 5.90, found a route
    day 1 00:33  c: (none) -> a at cost 5.90, found a route
    day 5 00:01  a: s -> (none), the link went down
    day 5 00:02  b: a -> (none), the parent lost its route
    day 5 00:03  c: a -> (none), the parent lost its route

    Route checks
    day 5 00:02  a, with no route, got a packet from b at cost 2.02

    Readings
    day 1 00:01  a: delivered day 1 00:31 in 1 hop
    day 1 00:02  b: delivered day 1 00:33 in 2 hops
    day 1 00:03  c: delivered day 1 00:34 in 2 hops
    day 5 00:01  a: queued at a
    day 5 00:02  b: queued at a
    day 5 00:03  c: queued at c

    """
}

test "a way around is found on fresh news as late as day 301" with scenarios {
  layout = """
    set days 301
    set reading-every 432000
    station s
    sensor a 100000
    sensor b 100000
    sensor c 100000
    link s a 100%
    link a b 100%
    link b c 100%
    link s c 100%
    season windfall 301
    link s a 0%
    """
  expect report_of(layout) == """
    3 sensors over 301 days
    readings                    6
    delivered                   6
    queued                      0
    lost                        0
    parent switches             7
    route checks                1
    data tries per delivery  5.17

    Seasons
    season    first day  readings  delivered  queued  lost
    start             1         3          3       0     0
    windfall        301         3          3       0     0

    Battery use, in transmissions
    sensor   start  data  replies  beacons  checks   left  state
    a       100000    23        2    14448       1  85526  85%
    b       100000     4        2    14448       1  85545  85%
    c       100000     4        2    14448       0  85546  85%

    Routes at the end
    sensor  parent  hops  cost  learned link  true link
    a       b          3  3.00          1.00       1.00
    b       c          2  2.00          1.00       1.00
    c       s          1  1.00          1.00       1.00

    Parent switches
    day 1 00:31  a: (none) -> s at cost 2.95, found a route
    day 1 00:32  b: (none) -> a at cost 5.90, found a route
    day 1 00:33  c: (none) -> s at cost 2.95, found a route
    day 301 00:01  a: s -> (none), the link went down
    day 301 00:02  b: a -> (none), the parent lost its route
    day 301 00:03  b: (none) -> c at cost 2.00, found a route
    day 301 00:32  a: (none) -> b at cost 3.00, found a route

    Route checks
    day 301 00:02  a, with no route, got a packet from b at cost 2.02

    Readings
    day 1 00:01  a: delivered day 1 00:31 in 1 hop
    day 1 00:02  b: delivered day 1 00:33 in 2 hops
    day 1 00:03  c: delivered day 1 00:33 in 1 hop
    day 301 00:01  a: delivered day 301 00:33 in 3 hops
    day 301 00:02  b: delivered day 301 00:33 in 4 hops
    day 301 00:03  c: delivered day 301 00:03 in 1 hop

    """
}

test "a stand with spare links sits out an outage, and loses nothing" with scenarios {
  var layout = "set days 3\nstation s"
  for i in 1..=10 { layout += "\nsensor n{i} 100000" }
  layout += "\nlink s n1 100%"
  for i in 2..=10 {
    for j in 1..i { layout += "\nlink n{i} n{j} 100%" }
  }

  layout += "\nseason storm 2\nlink s n1 0%\nseason clear 3\nlink s n1 100%"
  expect summary_of(layout) == """
    10 sensors over 3 days
    readings                  720
    delivered                 720
    queued                      0
    lost                        0
    parent switches            30
    route checks                1
    data tries per delivery  1.97

    Seasons
    season  first day  readings  delivered  queued  lost
    start           1       240        240       0     0
    storm           2       240        240       0     0
    clear           3       240        240       0     0

    Battery use, in transmissions
    sensor   start  data  replies  beacons  checks   left  state
    n1      100000   739      678      144       1  98438  98%
    n2      100000    72        0      144       1  99783  99%
    n3      100000    73        0      144       0  99783  99%
    n4      100000    74        0      144       1  99781  99%
    n5      100000    75        0      144       1  99780  99%
    n6      100000    75        0      144       1  99780  99%
    n7      100000    76        0      144       1  99779  99%
    n8      100000    77        0      144       1  99778  99%
    n9      100000    78        0      144       1  99777  99%
    n10     100000    78        0      144       1  99777  99%

    Routes at the end
    sensor  parent  hops  cost  learned link  true link
    n1      s          1  1.00          1.00       1.00
    n2      n1         2  2.00          1.00       1.00
    n3      n1         2  2.00          1.00       1.00
    n4      n1         2  2.00          1.00       1.00
    n5      n1         2  2.00          1.00       1.00
    n6      n1         2  2.00          1.00       1.00
    n7      n1         2  2.00          1.00       1.00
    n8      n1         2  2.00          1.00       1.00
    n9      n1         2  2.00          1.00       1.00
    n10     n1         2  2.00          1.00       1.00

    """
}
