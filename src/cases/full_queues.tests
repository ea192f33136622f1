// Whole runs in which a reading is due at a full queue.
import server/scenarios
import /src/main { report_of, summary_of }

test "a relay with a full queue makes room for its own readings" with scenarios {
  layout = """
    set days 1
    set reading-every 1
    set queue 2
    station s
    sensor a 100000
    sensor b 100000
    sensor c 100000
    link s a 100%
    link a b 100%
    link a c 100%
    """
  expect summary_of(layout) == """
    3 sensors over 1 day
    readings                 4320
    delivered                4225
    queued                      4
    lost                       91
      queue full               91
    parent switches             3
    route checks                0
    data tries per delivery  2.00

    Seasons
    season  first day  readings  delivered  queued  lost
    start           1      4320       4225       4    91

    Battery use, in transmissions
    sensor   start  data  replies  beacons  checks   left  state
    a       100000  4225     4224       48       0  91503  91%
    b       100000  1411        0       48       0  98541  98%
    c       100000  2813        0       48       0  97139  97%

    Routes at the end
    sensor  parent  hops  cost  learned link  true link
    a       s          1  1.00          1.00       1.00
    b       a          2  2.00          1.00       1.00
    c       a          2  2.00          1.00       1.00

    """
}

test "a sensor makes room by way of a parent that it has only just found" with scenarios {
  layout = """
    set days 1
    set reading-every 240
    set beacon-every 480
    set queue 2
    station s
    sensor a 100
    link s a 100%
    """
  expect report_of(layout) == """
    1 sensor over 1 day
    readings                    6
    delivered                   6
    queued                      0
    lost                        0
    parent switches             1
    route checks                0
    data tries per delivery  1.00

    Seasons
    season  first day  readings  delivered  queued  lost
    start           1         6          6       0     0

    Battery use, in transmissions
    sensor  start  data  replies  beacons  checks  left  state
    a         100     6        0        3       0    91  91%

    Routes at the end
    sensor  parent  hops  cost  learned link  true link
    a       s          1  1.23          1.23       1.00

    Parent switches
    day 1 08:01  a: (none) -> s at cost 2.95, found a route

    Route checks
    (none)

    Readings
    day 1 00:01  a: delivered day 1 08:01 in 1 hop
    day 1 04:01  a: delivered day 1 08:01 in 1 hop
    day 1 08:01  a: delivered day 1 08:01 in 1 hop
    day 1 12:01  a: delivered day 1 12:01 in 1 hop
    day 1 16:01  a: delivered day 1 16:01 in 1 hop
    day 1 20:01  a: delivered day 1 20:01 in 1 hop

    """
}

test "a reading that runs out of tries leaves room" with scenarios {
  layout = """
    set days 2
    set reading-every 720
    set beacon-every 1440
    set queue 1
    set tries 3
    station s
    sensor a 100
    link s a 100%
    season fade 2
    link s a 100% 0%
    """
  expect report_of(layout) == """
    1 sensor over 2 days
    readings         4
    delivered        0
    queued           0
    lost             4
      queue full     1
      out of tries   3
    parent switches  1
    route checks     0

    Seasons
    season  first day  readings  delivered  queued  lost
    start           1         2          0       0     2
    fade            2         2          0       0     2

    Battery use, in transmissions
    sensor  start  data  replies  beacons  checks  left  state
    a         100     9        0        2       0    89  89%

    Routes at the end
    sensor  parent  hops   cost  learned link  true link
    a       s          1  12.70         12.70       down

    Parent switches
    day 2 00:01  a: (none) -> s at cost 2.95, found a route

    Route checks
    (none)

    Readings
    day 1 00:01  a: lost day 2 00:01 at a, out of tries
    day 1 12:01  a: lost day 1 12:01 at a, queue full
    day 2 00:01  a: lost day 2 00:01 at a, out of tries
    day 2 12:01  a: lost day 2 12:01 at a, out of tries

    """
}

test "with no parent, a full queue still loses the new reading" with scenarios {
  layout = """
    set days 1
    set reading-every 360
    set beacon-every 360
    set queue 2
    station s
    sensor a 100
    """
  expect report_of(layout) == """
    1 sensor over 1 day
    readings         4
    delivered        0
    queued           2
    lost             2
      queue full     2
    parent switches  0
    route checks     0

    Seasons
    season  first day  readings  delivered  queued  lost
    start           1         4          0       2     2

    Battery use, in transmissions
    sensor  start  data  replies  beacons  checks  left  state
    a         100     0        0        4       0    96  96%

    Routes at the end
    sensor  parent  hops  cost  learned link  true link
    a       (none)

    Parent switches
    (none)

    Route checks
    (none)

    Readings
    day 1 00:01  a: queued at a
    day 1 06:01  a: queued at a
    day 1 12:01  a: lost day 1 12:01 at a, queue full
    day 1 18:01  a: lost day 1 18:01 at a, queue full

    """
}

test "a refusal ends the turn with no room made" with scenarios {
  layout = """
    set days 1
    set reading-every 480
    set beacon-every 480
    set queue 1
    station s
    sensor a 100
    sensor b 100
    sensor c 100
    link s a 100%
    link a b 100%
    link a c 100%
    """
  expect report_of(layout) == """
    3 sensors over 1 day
    readings                    9
    delivered                   8
    queued                      0
    lost                        1
      queue full                1
    parent switches             3
    route checks                0
    data tries per delivery  1.88

    Seasons
    season  first day  readings  delivered  queued  lost
    start           1         9          8       0     1

    Battery use, in transmissions
    sensor  start  data  replies  beacons  checks  left  state
    a         100     8        7        3       0    82  82%
    b         100     4        0        3       0    93  93%
    c         100     3        0        3       0    94  94%

    Routes at the end
    sensor  parent  hops  cost  learned link  true link
    a       s          1  1.18          1.18       1.00
    b       a          2  2.54          1.31       1.00
    c       a          2  2.58          1.38       1.00

    Parent switches
    day 1 08:01  a: (none) -> s at cost 2.95, found a route
    day 1 08:02  b: (none) -> a at cost 5.90, found a route
    day 1 08:03  c: (none) -> a at cost 5.90, found a route

    Route checks
    (none)

    Readings
    day 1 00:01  a: delivered day 1 08:01 in 1 hop
    day 1 00:02  b: delivered day 1 08:03 in 2 hops
    day 1 00:03  c: delivered day 1 08:05 in 2 hops
    day 1 08:01  a: delivered day 1 08:01 in 1 hop
    day 1 08:02  b: delivered day 1 08:04 in 2 hops
    day 1 08:03  c: lost day 1 08:03 at c, queue full
    day 1 16:01  a: delivered day 1 16:01 in 1 hop
    day 1 16:02  b: delivered day 1 16:03 in 2 hops
    day 1 16:03  c: delivered day 1 16:04 in 2 hops

    """
}

test "losing the parent ends the turn with no room made" with scenarios {
  layout = """
    set days 2
    set reading-every 720
    set beacon-every 1440
    set queue 1
    station s
    sensor a 100
    link s a 100%
    season fade 2
    link s a 100% 0%
    """
  expect report_of(layout) == """
    1 sensor over 2 days
    readings         4
    delivered        0
    queued           1
    lost             3
      queue full     3
    parent switches  2
    route checks     0

    Seasons
    season  first day  readings  delivered  queued  lost
    start           1         2          0       1     1
    fade            2         2          0       0     2

    Battery use, in transmissions
    sensor  start  data  replies  beacons  checks  left  state
    a         100    29        0        2       0    69  69%

    Routes at the end
    sensor  parent  hops  cost  learned link  true link
    a       (none)

    Parent switches
    day 2 00:01  a: (none) -> s at cost 2.95, found a route
    day 2 00:01  a: s -> (none), the link went down

    Route checks
    (none)

    Readings
    day 1 00:01  a: queued at a
    day 1 12:01  a: lost day 1 12:01 at a, queue full
    day 2 00:01  a: lost day 2 00:01 at a, queue full
    day 2 12:01  a: lost day 2 12:01 at a, queue full

    """
}

test "a sensor that drains before it has taken a reading was already dead" with scenarios {
  layout = """
    set days 1
    set reading-every 240
    set beacon-every 480
    set queue 2
    station s
    sensor a 100 3
    sensor b 100 4
    sensor c 100 2
    link s a 100%
    link s b 100%
    link s c 100%
    """
  expect report_of(layout) == """
    3 sensors over 1 day
    readings                   18
    delivered                   3
    queued                      0
    lost                       15
      battery drained           4
      sensor already dead      11
    parent switches             3
    route checks                0
    data tries per delivery  1.00

    Seasons
    season  first day  readings  delivered  queued  lost
    start           1        18          3       0    15

    Battery use, in transmissions
    sensor  start  data  replies  beacons  checks  left  state
    a           3     1        0        2       0     0  drained day 1 08:01
    b           4     2        0        2       0     0  drained day 1 08:02
    c           2     0        0        2       0     0  drained day 1 08:03

    Routes at the end
    sensor  parent     hops  cost  learned link  true link
    a       (drained)
    b       (drained)
    c       (drained)

    Parent switches
    day 1 08:01  a: (none) -> s at cost 2.95, found a route
    day 1 08:02  b: (none) -> s at cost 2.95, found a route
    day 1 08:03  c: (none) -> s at cost 2.95, found a route

    Route checks
    (none)

    Readings
    day 1 00:01  a: delivered day 1 08:01 in 1 hop
    day 1 00:02  b: delivered day 1 08:02 in 1 hop
    day 1 00:03  c: lost day 1 08:03 at c, battery drained
    day 1 04:01  a: lost day 1 08:01 at a, battery drained
    day 1 04:02  b: delivered day 1 08:02 in 1 hop
    day 1 04:03  c: lost day 1 08:03 at c, battery drained
    day 1 08:01  a: lost day 1 08:01 at a, sensor already dead
    day 1 08:02  b: lost day 1 08:02 at b, battery drained
    day 1 08:03  c: lost day 1 08:03 at c, sensor already dead
    day 1 12:01  a: lost day 1 12:01 at a, sensor already dead
    day 1 12:02  b: lost day 1 12:02 at b, sensor already dead
    day 1 12:03  c: lost day 1 12:03 at c, sensor already dead
    day 1 16:01  a: lost day 1 16:01 at a, sensor already dead
    day 1 16:02  b: lost day 1 16:02 at b, sensor already dead
    day 1 16:03  c: lost day 1 16:03 at c, sensor already dead
    day 1 20:01  a: lost day 1 20:01 at a, sensor already dead
    day 1 20:02  b: lost day 1 20:02 at b, sensor already dead
    day 1 20:03  c: lost day 1 20:03 at c, sensor already dead

    """
}

test "a route check costs a full queue two readings" with scenarios {
  layout = """
    set days 1
    set reading-every 1
    set queue 2
    station s
    sensor a 100000 22000
    sensor b 100000
    sensor c 100000
    link s a 100%
    link a b 100%
    link a c 100%
    """
  expect summary_of(layout) == """
    3 sensors over 1 day
    readings                 4320
    delivered                4219
    queued                      4
    lost                       97
      queue full               97
    parent switches             3
    route checks                1
    data tries per delivery  2.00

    Seasons
    season  first day  readings  delivered  queued  lost
    start           1      4320       4219       4    97

    Battery use, in transmissions
    sensor   start  data  replies  beacons  checks   left  state
    a        22000  4219     4223       48       1  13509  13%, nearly drained
    b       100000  1414        0       48       1  98537  98%
    c       100000  2809        0       48       1  97142  97%

    Routes at the end
    sensor  parent  hops   cost  learned link  true link
    a       s          1  11.00          1.00       1.00
    b       a          2  12.00          1.00       1.00
    c       a          2  12.00          1.00       1.00

    """
}
