// Whole runs in which the crew changes batteries.
import server/scenarios
import /src/main { report_of, run_layout, storm, summary_of }

test "a visit changes a battery once, and neighbors come back when they hear of it" with scenarios {
  layout = """
    set days 3
    set reading-every 720
    station s
    sensor a 1000 190
    sensor b 1000
    sensor c 1000
    sensor d 1000
    link s a 100%
    link s b 100%
    link a d 100%
    link b c 100%
    link c d 100%
    set margin 0.5
    visit 2 a a
    visit 2 a
    """
  expect report_of(layout) == """
    4 sensors over 3 days
    readings                   24
    delivered                  24
    queued                      0
    lost                        0
    parent switches             5
    route checks                0
    battery changes             1
    data tries per delivery  1.63

    Seasons
    season  first day  readings  delivered  queued  lost
    start           1        24         24       0     0

    Battery use, in transmissions
    sensor  start  added  data  replies  beacons  checks  left  state
    a         190    885     9        3      144       0   919  91%
    b        1000      0    15        9      144       0   832  83%
    c        1000      0     9        3      144       0   844  84%
    d        1000      0     6        0      144       0   850  85%

    Battery changes
    day 2 12:00  a: changed, 115 left, good for 2 days

    Routes at the end
    sensor  parent  hops  cost  learned link  true link
    a       s          1  1.00          1.00       1.00
    b       s          1  1.00          1.00       1.00
    c       b          2  2.00          1.00       1.00
    d       a          2  2.00          1.00       1.00

    Parent switches
    day 1 00:31  a: (none) -> s at cost 2.95, found a route
    day 1 00:32  b: (none) -> s at cost 2.95, found a route
    day 1 00:33  c: (none) -> b at cost 5.90, found a route
    day 1 00:34  d: (none) -> c at cost 8.85, found a route
    day 2 12:01  d: c -> a at cost 2.03, down from 3.03

    Route checks
    (none)

    Readings
    day 1 00:01  a: delivered day 1 00:31 in 1 hop
    day 1 00:02  b: delivered day 1 00:32 in 1 hop
    day 1 00:03  c: delivered day 1 00:34 in 2 hops
    day 1 00:04  d: delivered day 1 00:36 in 3 hops
    day 1 12:01  a: delivered day 1 12:01 in 1 hop
    day 1 12:02  b: delivered day 1 12:02 in 1 hop
    day 1 12:03  c: delivered day 1 12:04 in 2 hops
    day 1 12:04  d: delivered day 1 12:06 in 3 hops
    day 2 00:01  a: delivered day 2 00:01 in 1 hop
    day 2 00:02  b: delivered day 2 00:02 in 1 hop
    day 2 00:03  c: delivered day 2 00:04 in 2 hops
    day 2 00:04  d: delivered day 2 00:06 in 3 hops
    day 2 12:01  a: delivered day 2 12:01 in 1 hop
    day 2 12:02  b: delivered day 2 12:02 in 1 hop
    day 2 12:03  c: delivered day 2 12:04 in 2 hops
    day 2 12:04  d: delivered day 2 12:05 in 2 hops
    day 3 00:01  a: delivered day 3 00:01 in 1 hop
    day 3 00:02  b: delivered day 3 00:02 in 1 hop
    day 3 00:03  c: delivered day 3 00:04 in 2 hops
    day 3 00:04  d: delivered day 3 00:05 in 2 hops
    day 3 12:01  a: delivered day 3 12:01 in 1 hop
    day 3 12:02  b: delivered day 3 12:02 in 1 hop
    day 3 12:03  c: delivered day 3 12:04 in 2 hops
    day 3 12:04  d: delivered day 3 12:05 in 2 hops

    """
}

test "a visit restarts a drained relay, and the readings behind it come home" with scenarios {
  layout = """
    set days 4
    set reading-every 720
    station s
    sensor a 1000 60
    sensor b 1000
    link s a 100%
    link a b 100%
    visit 3 a
    """
  expect report_of(layout) == """
    2 sensors over 4 days
    readings                   16
    delivered                  14
    queued                      0
    lost                        2
      sensor already dead       2
    parent switches             6
    route checks                0
    battery changes             1
    data tries per delivery  1.57

    Seasons
    season  first day  readings  delivered  queued  lost
    start           1        16         14       0     2

    Battery use, in transmissions
    sensor  start  added  data  replies  beacons  checks  left  state
    a          60   1000    14        8      123       0   915  91%
    b        1000      0     8        0      192       0   800  80%

    Battery changes
    day 3 12:00  a: changed, drained day 2 01:01

    Routes at the end
    sensor  parent  hops  cost  learned link  true link
    a       s          1  1.01          1.01       1.00
    b       a          2  2.28          1.27       1.00

    Parent switches
    day 1 00:31  a: (none) -> s at cost 2.95, found a route
    day 1 00:32  b: (none) -> a at cost 15.90, found a route
    day 2 11:02  b: a -> (none), the link went down
    day 3 12:00  a: s -> (none), the sensor restarted
    day 3 12:31  a: (none) -> s at cost 2.95, found a route
    day 3 12:32  b: (none) -> a at cost 7.25, found a route

    Route checks
    (none)

    Readings
    day 1 00:01  a: delivered day 1 00:31 in 1 hop
    day 1 00:02  b: delivered day 1 00:33 in 2 hops
    day 1 12:01  a: delivered day 1 12:01 in 1 hop
    day 1 12:02  b: delivered day 1 12:03 in 2 hops
    day 2 00:01  a: delivered day 2 00:01 in 1 hop
    day 2 00:02  b: delivered day 2 00:03 in 2 hops
    day 2 12:01  a: lost day 2 12:01 at a, sensor already dead
    day 2 12:02  b: delivered day 3 12:33 in 2 hops
    day 3 00:01  a: lost day 3 00:01 at a, sensor already dead
    day 3 00:02  b: delivered day 3 12:33 in 2 hops
    day 3 12:01  a: delivered day 3 12:31 in 1 hop
    day 3 12:02  b: delivered day 3 12:33 in 2 hops
    day 4 00:01  a: delivered day 4 00:01 in 1 hop
    day 4 00:02  b: delivered day 4 00:03 in 2 hops
    day 4 12:01  a: delivered day 4 12:01 in 1 hop
    day 4 12:02  b: delivered day 4 12:03 in 2 hops

    """
}

test "a visit after the last day changes nothing in the report" with scenarios {
  expect run_layout(storm + "\nvisit 3 c") == run_layout(storm)
}

test "the report shows a battery with no forecast, and the latest time that one drained"
    with scenarios {
  layout = """
    set days 3
    set reading-every 2880
    set beacon-every 2880
    station s
    sensor a 1
    visit 1 a
    visit 2 a
    """
  expect summary_of(layout).contains("""
    a           1      1     0        0        2       0     0  drained day 3 00:01

    Battery changes
    day 1 12:00  a: changed, drained day 1 00:01
    day 2 12:00  a: changed, 1 left

    """)
}

test "a round's spares go to the neediest, and a visit uses none of them" with scenarios {
  layout = """
    set days 3
    station s
    sensor a 1000 400
    sensor b 1000 260
    sensor c 1000 300
    sensor d 1000 50
    sensor e 1000 150
    sensor f 1000 468
    sensor g 1000 467
    round 2 5 2
    visit 2 e
    link s a 100%
    link s b 100%
    link s c 100%
    link s d 100%
    link s e 100%
    link s f 100%
    link s g 100%
    """
  expect summary_of(layout) == """
    7 sensors over 3 days
    readings                  504
    delivered                 485
    queued                      0
    lost                       19
      sensor already dead      19
    parent switches             9
    route checks                0
    battery changes             3
    data tries per delivery  1.00

    Seasons
    season  first day  readings  delivered  queued  lost
    start           1       504        485       0    19

    Battery use, in transmissions
    sensor  start  added  data  replies  beacons  checks  left  state
    a         400      0    72        0      144       0   184  18%, nearly drained
    b         260    848    72        0      144       0   892  89%
    c         300      0    72        0      144       0    84  8%, nearly drained
    d          50   1000    53        0      105       0   892  89%
    e         150    958    72        0      144       0   892  89%
    f         468      0    72        0      144       0   252  25%
    g         467      0    72        0      144       0   251  25%

    Battery changes
    day 2 12:00  a: no spare, 292 left, good for 4 days
    day 2 12:00  b: changed, 152 left, good for 2 days
    day 2 12:00  c: no spare, 192 left, good for 2 days
    day 2 12:00  d: changed, drained day 1 16:04
    day 2 12:00  e: changed, 42 left, good for 0 days
    day 2 12:00  g: no spare, 359 left, good for 4 days

    Routes at the end
    sensor  parent  hops   cost  learned link  true link
    a       s          1  11.00          1.00       1.00
    b       s          1   1.00          1.00       1.00
    c       s          1  11.00          1.00       1.00
    d       s          1   1.01          1.01       1.00
    e       s          1   1.00          1.00       1.00
    f       s          1   1.00          1.00       1.00
    g       s          1   1.00          1.00       1.00

    """
}

test "rounds come in any order, and each forecast runs from the last change" with scenarios {
  layout = """
    set days 12
    station s
    sensor a 600
    sensor b 600 0
    link s a 100%
    link a b 100%
    round 9 4
    visit 3 b
    season summer 5
    round 5 4
    round 13 4
    """
  expect summary_of(layout) == """
    2 sensors over 12 days
    readings                  576
    delivered                 516
    queued                      0
    lost                       60
      sensor already dead      60
    parent switches             2
    route checks                0
    battery changes             4
    data tries per delivery  1.44

    Seasons
    season  first day  readings  delivered  queued  lost
    start           1       192        132       0    60
    summer          5       384        384       0     0

    Battery use, in transmissions
    sensor  start  added  data  replies  beacons  checks  left  state
    a         600    900   516      228      576       0   180  30%
    b           0   1032   228        0      456       0   348  58%

    Battery changes
    day 3 12:00  b: changed, drained day 1 00:00
    day 5 12:00  a: changed, 180 left, good for 1 day
    day 9 12:00  a: changed, 120 left, good for 1 day
    day 9 12:00  b: changed, 168 left, good for 2 days

    Routes at the end
    sensor  parent  hops  cost  learned link  true link
    a       s          1  1.00          1.00       1.00
    b       a          2  2.00          1.00       1.00

    """
}

test "a round that finds nothing due is still in the report" with scenarios {
  layout = """
    set days 2
    station s
    sensor a 1000000000
    link s a 100%
    round 2 30
    visit 3 a
    """
  expect summary_of(layout) == """
    1 sensor over 2 days
    readings                   48
    delivered                  48
    queued                      0
    lost                        0
    parent switches             1
    route checks                0
    battery changes             0
    data tries per delivery  1.00

    Seasons
    season  first day  readings  delivered  queued  lost
    start           1        48         48       0     0

    Battery use, in transmissions
    sensor       start  added  data  replies  beacons  checks       left  state
    a       1000000000      0    48        0       96       0  999999856  99%

    Battery changes
    (none)

    Routes at the end
    sensor  parent  hops  cost  learned link  true link
    a       s          1  1.00          1.00       1.00

    """
}
