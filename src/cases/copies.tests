// Whole runs in which a lost reply leaves two copies of a reading.
import server/scenarios
import /src/main { report_of }

test "a copy that outlasts its relay's comes home" with scenarios {
  layout = """
    set days 4
    set reading-every 2880
    set beacon-every 120
    set tries 15
    station s
    sensor c 9999
    sensor r 9999
    link c r 100%
    link r s 100%
    season gusts 2
    link c r 100% 0%
    season storm 3
    link r s 0%
    season clear 4
    link c r 100%
    link r s 100%
    """
  expect report_of(layout) == """
    2 sensors over 4 days
    readings                    4
    delivered                   4
    queued                      0
    lost                        0
    parent switches             6
    route checks                0
    data tries per delivery  8.25

    Seasons
    season  first day  readings  delivered  queued  lost
    start           1         2          2       0     0
    gusts           2         0          0       0     0
    storm           3         2          2       0     0
    clear           4         0          0       0     0

    Battery use, in transmissions
    sensor  start  data  replies  beacons  checks  left  state
    c        9999    10        0       48       0  9941  99%
    r        9999    23       10       48       0  9918  99%

    Routes at the end
    sensor  parent  hops  cost  learned link  true link
    c       r          2  4.22          2.26       1.00
    r       s          1  1.96          1.96       1.00

    Parent switches
    day 1 02:02  c: (none) -> r at cost 4.93, found a route
    day 1 02:02  r: (none) -> s at cost 2.95, found a route
    day 3 00:01  c: r -> (none), the link went down
    day 3 00:02  r: s -> (none), the link went down
    day 4 02:02  c: (none) -> r at cost 7.08, found a route
    day 4 02:02  r: (none) -> s at cost 2.92, found a route

    Route checks
    (none)

    Readings
    day 1 00:01  c: delivered day 1 02:03 in 2 hops
    day 1 00:02  r: delivered day 1 02:02 in 1 hop
    day 3 00:01  c: delivered day 4 02:03 in 2 hops
    day 3 00:02  r: delivered day 4 02:02 in 1 hop

    """
}

test "a copy that outlasts one that was lost beyond its relay comes home" with scenarios {
  layout = """
    set days 3
    set reading-every 720
    station s
    sensor c 9999
    sensor r 9999
    sensor q 9999 59
    link c r 100%
    link r q 100%
    link q s 100%
    season storm 2
    link c r 100% 0%
    visit 2 q
    season clear 3
    link c r 100%
    """
  expect report_of(layout) == """
    3 sensors over 3 days
    readings                   18
    delivered                  17
    queued                      0
    lost                        1
      sensor already dead       1
    parent switches             9
    route checks                0
    battery changes             1
    data tries per delivery  4.47

    Seasons
    season  first day  readings  delivered  queued  lost
    start           1         6          6       0     0
    storm           2         6          5       0     1
    clear           3         6          6       0     0

    Battery use, in transmissions
    sensor  start  added  data  replies  beacons  checks  left  state
    c        9999      0    26        0      144       0  9829  98%
    r        9999      0    33       26      144       0  9796  97%
    q          59   9999    17       13      120       0  9908  99%

    Battery changes
    day 2 12:00  q: changed, drained day 2 00:01

    Routes at the end
    sensor  parent  hops  cost  learned link  true link
    c       r          3  3.65          1.46       1.00
    r       q          2  2.19          1.18       1.00
    q       s          1  1.01          1.01       1.00

    Parent switches
    day 1 00:33  r: (none) -> q at cost 14.93, found a route
    day 1 00:33  q: (none) -> s at cost 2.95, found a route
    day 1 01:02  c: (none) -> r at cost 14.78, found a route
    day 2 00:01  c: r -> (none), the link went down
    day 2 00:02  r: q -> (none), the link went down
    day 2 12:00  q: s -> (none), the sensor restarted
    day 2 12:33  r: (none) -> q at cost 5.63, found a route
    day 2 12:33  q: (none) -> s at cost 2.95, found a route
    day 3 00:31  c: (none) -> r at cost 6.95, found a route

    Route checks
    (none)

    Readings
    day 1 00:01  c: delivered day 1 01:03 in 3 hops
    day 1 00:02  r: delivered day 1 00:34 in 2 hops
    day 1 00:03  q: delivered day 1 00:33 in 1 hop
    day 1 12:01  c: delivered day 1 12:01 in 3 hops
    day 1 12:02  r: delivered day 1 12:02 in 2 hops
    day 1 12:03  q: delivered day 1 12:03 in 1 hop
    day 2 00:01  c: delivered day 3 00:31 in 3 hops
    day 2 00:02  r: delivered day 2 12:34 in 2 hops
    day 2 00:03  q: lost day 2 00:03 at q, sensor already dead
    day 2 12:01  c: delivered day 3 00:31 in 3 hops
    day 2 12:02  r: delivered day 2 12:34 in 2 hops
    day 2 12:03  q: delivered day 2 12:33 in 1 hop
    day 3 00:01  c: delivered day 3 00:31 in 3 hops
    day 3 00:02  r: delivered day 3 00:02 in 2 hops
    day 3 00:03  q: delivered day 3 00:03 in 1 hop
    day 3 12:01  c: delivered day 3 12:01 in 3 hops
    day 3 12:02  r: delivered day 3 12:02 in 2 hops
    day 3 12:03  q: delivered day 3 12:03 in 1 hop

    """
}

test "of two copies that are lost in one minute, the later is listed" with scenarios {
  layout = """
    set days 2
    set tries 5
    set reading-every 1440
    station s
    sensor c 9999
    sensor r 9999 52
    link s r 100%
    link r c 100%
    season storm 2
    link c r 100% 0%
    """
  expect report_of(layout) == """
    2 sensors over 2 days
    readings                    4
    delivered                   2
    queued                      0
    lost                        2
      out of tries              1
      sensor already dead       1
    parent switches             3
    route checks                0
    data tries per delivery  4.00

    Seasons
    season  first day  readings  delivered  queued  lost
    start           1         2          2       0     0
    storm           2         2          0       0     2

    Battery use, in transmissions
    sensor  start  data  replies  beacons  checks  left  state
    c        9999     6        0       96       0  9897  98%
    r          52     2        2       48       0     0  drained day 2 00:01

    Routes at the end
    sensor  parent     hops  cost  learned link  true link
    c       (none)
    r       (drained)

    Parent switches
    day 1 00:32  c: (none) -> r at cost 14.93, found a route
    day 1 00:32  r: (none) -> s at cost 2.95, found a route
    day 2 07:31  c: r -> (none), the link went down

    Route checks
    (none)

    Readings
    day 1 00:01  c: delivered day 1 00:33 in 2 hops
    day 1 00:02  r: delivered day 1 00:32 in 1 hop
    day 2 00:01  c: lost day 2 00:01 at c, out of tries
    day 2 00:02  r: lost day 2 00:02 at r, sensor already dead

    """
}

test "of two holders, the later in the layout is named" with scenarios {
  layout = """
    set days 3
    set reading-every 2880
    set beacon-every 120
    station s
    sensor c 9999
    sensor r 9999
    link c r 100%
    link r s 100%
    season gusts 2
    link c r 100% 0%
    season storm 3
    link r s 0%
    """
  expect report_of(layout) == """
    2 sensors over 3 days
    readings                     4
    delivered                    2
    queued                       2
    lost                         0
    parent switches              4
    route checks                 0
    data tries per delivery  15.50

    Seasons
    season  first day  readings  delivered  queued  lost
    start           1         2          2       0     0
    gusts           2         0          0       0     0
    storm           3         2          0       2     0

    Battery use, in transmissions
    sensor  start  data  replies  beacons  checks  left  state
    c        9999     9        0       36       0  9954  99%
    r        9999    22        9       36       0  9932  99%

    Routes at the end
    sensor  parent  hops  cost  learned link  true link
    c       (none)
    r       (none)

    Parent switches
    day 1 02:02  c: (none) -> r at cost 4.93, found a route
    day 1 02:02  r: (none) -> s at cost 2.95, found a route
    day 3 00:01  c: r -> (none), the link went down
    day 3 00:01  r: s -> (none), the link went down

    Route checks
    (none)

    Readings
    day 1 00:01  c: delivered day 1 02:03 in 2 hops
    day 1 00:02  r: delivered day 1 02:02 in 1 hop
    day 3 00:01  c: queued at r
    day 3 00:02  r: queued at r

    """
}
