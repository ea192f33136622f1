// Layouts that the command accepts or refuses. src/layout_file.tests tries the parser alone.
import server/scenarios { CommandResult }
import /src/main { run_layout, summary_of }

fn expect_refused(layout: Str, message: Str) {
  expect run_layout(layout) == CommandResult { exit_code: 1, stderr: "forest: {message}\n" }
}

test "a missing node is reported with its line, and a missing station with none" with scenarios {
  expect_refused("station s\nlink s a 5%", "line 2: no node named a is declared above")
  expect_refused("", "there's no station")
}

test "a slip in a number, a name or the days is reported with its line" with scenarios {
  expect_refused(
    "set days 1\nstation s\nsensor z 50 0\nsensor a 50 000\nlink s a 100%\n",
    "line 4: expected a charge with no leading zero, not 000 (numbers have no spaces)",
  )

  expect_refused(
    "set days 1\r\nstation s\rsensor (none) 500\n",
    "line 3: a node can't be named (none), which the report uses for something else",
  )

  expect_refused(
    "station s\nsensor a 500\nset days 3661\n",
    "line 3: expected a whole number from 1 to 3660, not 3661",
  )
}

test "a mistake in a visit or a round is reported with its line" with scenarios {
  expect_refused(
    """
      set days 10
      station s
      sensor a 1000
      link s a 100%
      visit 5 a s
      """,
    "line 5: s is the station, and has no battery",
  )

  expect_refused(
    """
      set days 60
      station s
      sensor a 20000
      link s a 90%
      season summer 31
      round 31 30
      visit 30 a
      """,
    "line 7: day 30 is before season summer, which begins on day 31",
  )

  expect_refused(
    """
      station s
      sensor a 20000
      round 10 30
      visit 10 a
      round 10 60 2
      """,
    "line 5: there's already a round on day 10",
  )
}

test "a line for the whole run is refused below a season that begins after day 1" with scenarios {
  expect_refused(
    """
      set days 60
      station s
      sensor a 20000
      link s a 90%
      season summer 31
      set reading-every 15
      link s a 60%
      """,
    "line 6: a set line applies to the whole run and belongs above season summer",
  )

  expect_refused(
    """
      set days 60
      station s
      sensor a 20000
      season bare 1
      link s a 90%
      season summer 31

      sensor b 20000
      link s b 60%
      """,
    "line 8: a sensor line applies to the whole run and belongs above season summer",
  )

  expect_refused(
    """
      sensor a 20000
      season thaw 2
      station s
      link s a 90%
      """,
    "line 3: a station line applies to the whole run and belongs above season thaw",
  )

  expect_refused(
    """
      set days 10
      station s
      sensor a 20000
      link s a 90%
      season winter 300
      link s a 50%
      set margin 3
      """,
    "line 7: a set line applies to the whole run and belongs above season winter",
  )

  expect_refused(
    """
      station s
      season thaw 2
      season summer 9
      set margin 3
      """,
    "line 4: a set line applies to the whole run and belongs above season thaw",
  )

  expect_refused(
    """
      station s
      set margin 2
      season thaw 2
      set margin 3
      """,
    "line 4: a set line applies to the whole run and belongs above season thaw",
  )
}

test "a line for the whole run is accepted below a season that begins on day 1" with scenarios {
  layout = """
    station s
    season bare 1
    set days 8
    set reading-every 720
    sensor a 1000
    link s a 100%
    season summer 5
    link s a 100%
    """
  expect summary_of(layout) == """
    1 sensor over 8 days
    readings                   16
    delivered                  16
    queued                      0
    lost                        0
    parent switches             1
    route checks                0
    data tries per delivery  1.00

    Seasons
    season  first day  readings  delivered  queued  lost
    bare            1         8          8       0     0
    summer          5         8          8       0     0

    Battery use, in transmissions
    sensor  start  data  replies  beacons  checks  left  state
    a        1000    16        0      384       0   600  60%

    Routes at the end
    sensor  parent  hops  cost  learned link  true link
    a       s          1  1.00          1.00       1.00

    """
}

test "a lone carriage return ends a comment" with scenarios {
  layout = "set days 1\r\nstation s\nsensor a 500\r# the only link\rlink s a 100%\r"
  expect summary_of(layout) == """
    1 sensor over 1 day
    readings                   24
    delivered                  24
    queued                      0
    lost                        0
    parent switches             1
    route checks                0
    data tries per delivery  1.00

    Seasons
    season  first day  readings  delivered  queued  lost
    start           1        24         24       0     0

    Battery use, in transmissions
    sensor  start  data  replies  beacons  checks  left  state
    a         500    24        0       48       0   428  85%

    Routes at the end
    sensor  parent  hops  cost  learned link  true link
    a       s          1  1.02          1.02       1.00

    """
}
