// Whole runs that show how the report's tables and numbers are printed.
import server/scenarios
import /src/main { lossy, report_of, summary_of }

const readme: Str = embed "../../README.md"
const windfall: Str = embed "../../examples/windfall.txt"

test "the example in README.md runs as shown" with scenarios {
  unindented = readme.replace("\n    ", "\n")
  expect unindented.contains(windfall)
  expect report_of(windfall).starts_with("3 sensors") and unindented.contains(report_of(windfall))
}

test "the tables show a low battery and a learned route, and no season after the last day"
    with scenarios {
  layout = """
    set days 9
    station s
    sensor a 5000 1000
    link s a 100%
    season late 10
    """
  stdout = summary_of(layout)
  expect stdout.contains(
    "a        1000   216        0      432       0   352  7%, nearly drained\n"
  )
  expect stdout.ends_with("a       s          1  11.00          1.00       1.00\n")
  expect not stdout.contains("late")
}

test "the last column of a route is its link's true cost" with scenarios {
  expect summary_of(lossy).ends_with(" 4.00\n")
}

test "a forest with no sensors has an empty report" with scenarios {
  expect report_of("station s").ends_with("checks\n(none)\n\nReadings\n(none)\n")
}

test "the longest run has its days and its forecast without commas" with scenarios {
  layout = """
    set days 3660
    set reading-every 14400
    set beacon-every 1440
    station s
    sensor a 100000
    link s a 100%
    visit 100 a
    """
  expect summary_of(layout) == """
    1 sensor over 3660 days
    readings                  366
    delivered                 366
    queued                      0
    lost                        0
    parent switches             1
    route checks                0
    battery changes             1
    data tries per delivery  1.00

    Seasons
    season  first day  readings  delivered  queued  lost
    start           1       366        366       0     0

    Battery use, in transmissions
    sensor   start  added  data  replies  beacons  checks   left  state
    a       100000    110   366        0     3660       0  96084  96%

    Battery changes
    day 100 12:00  a: changed, 99890 left, good for 90355 days

    Routes at the end
    sensor  parent  hops  cost  learned link  true link
    a       s          1  1.00          1.00       1.00

    """
}

test "no number in a report has commas, however large the forest, the run or the costs"
    with scenarios {
  set_time_limit(120s)
  (size, days, beacon_every) = each((1000, 2, 5), (2, 1000, 720))
  var layout = "set days {days}\nset beacon-every {beacon_every}\nset reading-every 1440"
  layout += "\nset surcharge 5000\nstation n0\nsensor n1 1000000000 100000000\nlink n0 n1 100%"
  for i in 2..=size {
    layout += "\nsensor n{i} 1000000000\nlink n{i - 1} n{i} 100%"
  }

  layout += "\nvisit {days} n2"
  stdout = report_of(layout)
  expect stdout.words().filter(word => word.trim_suffix(",").has(',')).is_empty()
  expect stdout.contains(" in {size} hops\n") and stdout.contains("good for")
}
