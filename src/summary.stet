// The top of the report: totals, readings by season, battery use, the crew's list and the final
// routes.
import unicode { Align }
import ./battery { Use }
import ./ledger { Entry }
import ./link { Cost }
import ./network { Network }
import ./queue { Cause }
import ./report { clock, counted }
import ./sensor { Sensor }

pub fn text(forest: Network, entries: [Entry]) -> Text {
  var output = [totals(forest, entries), seasons(forest, entries), battery_use(forest)].join("\n")
  if forest.layout.has_trip_in_run() { report.battery_changes(forest, line => output.add(line)) }
  "{output}\n{routes(forest)}"
}

fn totals(forest: Network, entries: [Entry]) -> Text {
  var rows: List<List<Text>> = []
  for (label, count) in tally(entries) { rows.push([label, "{count}"]) }
  for cause in Cause.all {
    count = entries.count(entry => entry.fate is :lost(_, loss) and loss.cause == cause)
    if count > 0 { rows.push(["  {cause.text}", "{count}"]) }
  }

  rows.push(["parent switches", "{forest.sensors.sum(sensor => sensor.router.switches.size)}"])
  rows.push(["route checks", "{forest.sensors.sum(sensor => sensor.checks.size)}"])
  if forest.layout.has_trip_in_run() {
    rows.push(["battery changes", "{forest.jobs.count(job => job.is_changed)}"])
  }

  tries = forest.sensors.sum(sensor => sensor.battery.spent_on(:data_try))
  delivered = forest.station.arrivals.size
  if delivered > 0 {
    rows.push(["data tries per delivery", show(Cost.from_ratio(tries, delivered, :half_up))])
  }

  sensors = counted(forest.sensors.size, "sensor")
  section("{sensors} over {counted(forest.layout.days, "day")}", rows, [:left, :right])
}

fn tally(entries: [Entry]) -> [(Str, Int); 4] {
  [
    ("readings", entries.size),
    ("delivered", entries.count(entry => entry.fate is :delivered(_))),
    ("queued", entries.count(entry => entry.fate is :queued(_))),
    ("lost", entries.count(entry => entry.fate is :lost(_, _))),
  ]
}

// A reading counts toward the season that it was due in.
fn seasons(forest: Network, entries: [Entry]) -> Text {
  var rows: List<List<Text>> = [["season", "first day", "readings", "delivered", "queued", "lost"]]
  layout = forest.layout
  for index, season in layout.seasons {
    if season.start() >= layout.end() { break }
    end = layout.seasons.get(index + 1)?.start() else layout.end()
    first = entries.partition_point(entry => entry.reading.taken_at < season.start())
    after = entries.partition_point(entry => entry.reading.taken_at < end)
    var row: List<Text> = [season.name, "{season.first_day}"]
    for (_, count) in tally(entries[first..after]) { row.push("{count}") }
    rows.push(row)
  }

  section("Seasons", rows, [:left, :right, :right, :right, :right, :right])
}

// The column `added` is left out if the crew never came.
fn battery_use(forest: Network) -> Text {
  var rows: List<List<Text>> = [
    ["sensor", "start", "added", "data", "replies", "beacons", "checks", "left", "state"],
  ]
  added_column = 2
  for sensor in forest.sensors {
    name = forest.layout.name(sensor.router.id)
    var row: List<Text> = [name, "{sensor.battery.initial}", "{sensor.battery.added}"]
    for use in Use.all { row.push("{sensor.battery.spent_on(use)}") }
    rows.push(row + ["{sensor.battery.left}", battery_state(sensor)])
  }

  if not forest.layout.has_trip_in_run() {
    for edit row in rows { row.remove(added_column) }
  }

  alignments =
    rows[0].map(title => if title is "sensor" | "state" { Align.left } else { Align.right })
  section("Battery use, in transmissions", rows, alignments)
}

fn battery_state(sensor: Sensor) -> Text {
  if sensor.drained_at is some(at) { return "drained {clock(at)}" }
  percent = sensor.battery.left * 100 / sensor.battery.capacity
  is_low = sensor.battery.is_at_most(sensor.router.policy.low_battery)
  if is_low { "{percent}%, nearly drained" } else { "{percent}%" }
}

fn routes(forest: Network) -> Text {
  var rows: List<List<Text>> = [["sensor", "parent", "hops", "cost", "learned link", "true link"]]
  for sensor in forest.sensors {
    router = sensor.router
    name = forest.layout.name(router.id)
    if sensor.battery.is_drained() {
      rows.push([name, "(drained)"])
    } else if router.parent is some(parent) and sensor.route() is some(route) {
      rows.push([
        name,
        forest.layout.name(parent),
        "{route.hops}",
        "{route.cost}",
        show(router.link_cost(parent)),
        show(forest.radio.true_cost(router.id, parent)),
      ])
    } else {
      rows.push([name, "(none)"])
    }
  }

  section("Routes at the end", rows, [:left, :left, :right, :right, :right, :right])
}

fn show(cost: Cost?) -> Text {
  if cost is some(known) { "{known}" } else { "down" }
}

fn section(title: Str, rows: [List<Text>], alignments: [Align]) -> Text {
  "{title}\n{unicode.format_table(rows, alignments)}"
}
