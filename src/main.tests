// These tests run the real main on a simulated machine, to try its files, options and exit codes.
// The files in cases/ run it on the layouts for one topic each, with the helpers here.
import server/scenarios { CommandResult, run_command, start_command }

// The links are perfect or dead, so the report doesn't depend on the seed.
pub const storm = """
  set days 2
  set reading-every 480
  set queue 2
  station s
  sensor a 400
  sensor b 9999
  sensor c 30
  link s a 100%
  link a b 100%
  link s c 100%
  season storm 2
  link s a 0%
  """

const storm_summary = """
  3 sensors over 2 days
  readings                   18
  delivered                   8
  queued                      4
  lost                        6
    queue full                2
    sensor already dead       4
  parent switches             5
  route checks                1
  data tries per delivery  3.88

  Seasons
  season  first day  readings  delivered  queued  lost
  start           1         9          8       0     1
  storm           2         9          0       4     5

  Battery use, in transmissions
  sensor  start  data  replies  beacons  checks  left  state
  a         400    25        4       96       1   274  68%
  b        9999     4        0       96       1  9898  98%
  c          30     2        0       28       0     0  drained day 1 13:33

  Routes at the end
  sensor  parent     hops  cost  learned link  true link
  a       (none)
  b       (none)
  c       (drained)

  """

const storm_lists = """

  Parent switches
  day 1 00:31  a: (none) -> s at cost 2.95, found a route
  day 1 00:32  b: (none) -> a at cost 5.90, found a route
  day 1 00:33  c: (none) -> s at cost 2.95, found a route
  day 2 00:01  a: s -> (none), the link went down
  day 2 00:02  b: a -> (none), the parent lost its route

  Route checks
  day 2 00:02  a, with no route, got a packet from b at cost 2.08

  Readings
  day 1 00:01  a: delivered day 1 00:31 in 1 hop
  day 1 00:02  b: delivered day 1 00:33 in 2 hops
  day 1 00:03  c: delivered day 1 00:33 in 1 hop
  day 1 08:01  a: delivered day 1 08:01 in 1 hop
  day 1 08:02  b: delivered day 1 08:03 in 2 hops
  day 1 08:03  c: delivered day 1 08:03 in 1 hop
  day 1 16:01  a: delivered day 1 16:01 in 1 hop
  day 1 16:02  b: delivered day 1 16:03 in 2 hops
  day 1 16:03  c: lost day 1 16:03 at c, sensor already dead
  day 2 00:01  a: queued at a
  day 2 00:02  b: queued at a
  day 2 00:03  c: lost day 2 00:03 at c, sensor already dead
  day 2 08:01  a: lost day 2 08:01 at a, queue full
  day 2 08:02  b: queued at b
  day 2 08:03  c: lost day 2 08:03 at c, sensor already dead
  day 2 16:01  a: lost day 2 16:01 at a, queue full
  day 2 16:02  b: queued at b
  day 2 16:03  c: lost day 2 16:03 at c, sensor already dead

  """

pub const lossy = "set days 2\nstation s\nsensor a 9999\nlink s a 50%"

fn with_tool(scene: fn()) {
  scenarios.run(main, autostart: false, files: [("storm", storm), ("lossy", lossy)], scene)
}

// Runs the command with a layout on standard input.
pub fn run_layout(layout: Str, options: Str = "") -> CommandResult {
  var outcome: CommandResult? = none
  with_tool(() => { outcome = run_command(options, input: layout) })
  outcome else panic("the scene runs to its end")
}

pub fn report_of(layout: Str) -> Text { run_layout(layout).stdout }
pub fn summary_of(layout: Str) -> Text { run_layout(layout, "--summary").stdout }

test "the whole report, from a file or from standard input" with scenarios {
  with_tool(() => {
    expect run_command("storm") == CommandResult { stdout: storm_summary + storm_lists }
    expect run_command("storm --summary") == CommandResult { stdout: storm_summary }
    expect run_command("", input: storm) == run_command("storm")
  })
}

test "the seed decides the run" with scenarios {
  with_tool(() => {
    expect run_command("lossy") == run_command("lossy --seed 1")
    expect run_command("lossy --seed 7") == run_command("lossy --seed 7")
    expect run_command("lossy --seed 7").stdout != run_command("lossy --seed 8").stdout
  })
}

test "a layout in a file, with weak and lopsided links, runs on another seed" with scenarios {
  layout = """
    set days 20
    station lodge
    sensor fir 200000
    sensor oak 50000
    sensor yew 50000
    link lodge fir 25%
    link fir oak 90% 70%
    link fir yew 55%
    link oak yew 95%
    season leaf-out 11
    link lodge fir 20%
    """
  with_tool(() => {
    scenarios.write_file("stand.txt", layout)
    expect run_command("stand.txt --seed 2 --summary").stdout == """
      3 sensors over 20 days
      readings                  1440
      delivered                 1440
      queued                       0
      lost                         0
      parent switches              9
      route checks                 1
      data tries per delivery  17.11

      Seasons
      season    first day  readings  delivered  queued  lost
      start             1       720        720       0     0
      leaf-out         11       720        720       0     0

      Battery use, in transmissions
      sensor   start   data  replies  beacons  checks    left  state
      fir     200000  22510     1102      960       1  175427  87%
      oak      50000   1497      464      960       0   47079  94%
      yew      50000    625        7      960       1   48407  96%

      Routes at the end
      sensor  parent  hops   cost  learned link  true link
      fir     lodge      1  25.21         25.21      25.00
      oak     fir        2  26.65          1.44       1.59
      yew     oak        3  27.70          1.05       1.11

      """
  })
}

test "a bad file or option has its exit code" with scenarios {
  with_tool(() => {
    scenarios.write_file("binary", [u8(0xff)])
    expect run_command("binary")
      == CommandResult { exit_code: 1, stderr: "forest: the layout isn't UTF-8\n" }
    expect run_command("x")
      == CommandResult { exit_code: 2, stderr: "forest: \"x\": no such file or folder\n" }
    expect run_command("storm --seed many").exit_code == 2
  })
}

test "a reader that goes away ends the tool with 141" with scenarios {
  with_tool(() => {
    process = start_command("storm")
    process.close_output()
    expect process.wait_for_exit(1m) == 141
  })
}
