import ./forests { Forest }
import ./layout_file

// Returns the numbers in the first row that has this label, which is 0 if the row is left out.
fn numbers_in(tables: Str, label: Str) -> List<Int> {
  row = tables.lines().first_where(line => line.trim().starts_with("{label}  ")) else return [0]
  row.words().filter_map(word => word.to_int())
}

// Returns the charge that was left at each of the sensor's listed changes.
fn charges_replaced(tables: Str, name: Str) -> List<Int> {
  tables.lines().filter_map(line => {
    (word, _) = (try line.cut_text("  {name}: changed, ").1).cut(' ')
    if word == "drained" { 0 } else { word.to_int() }
  })
}

test "in any forest, no mark that the report puts in brackets can be a node's name" (
  sample: Forest,
) {
  forest = network.run(sample.layout(has_crew: true), sample.seed)
  var printed = text(forest, ledger.entries(forest))
  report.switches(forest, piece => printed.add(piece))
  report.checks(forest, piece => printed.add(piece))
  for mark in Set.of(printed.replace(",", "").words().filter(word => word.starts_with("("))) {
    for line in ["station {mark}", "sensor {mark} 9"] {
      expect layout_file.parse(line) fails layout_file.Invalid { line: 1, .. }
    }
  }
}

test "in any forest, the printed readings and tables agree" (sample: Forest) {
  forest = network.run(sample.layout(has_crew: each(false, true)), sample.seed)
  entries = ledger.entries(forest)
  tables = text(forest, entries)
  var listing = ""
  report.readings(entries, forest.layout, piece => listing.add(piece))
  lines = listing.lines().filter(line => line.starts_with("day "))

  // Each line begins with a time and a sensor, which no other line has.
  expect Set.of(lines.map(line => line.cut_text(": ").0)).size == 5 * 3 * 32
  expect numbers_in(tables, "readings") == [5 * 3 * 32] and lines.size == 5 * 3 * 32
  for fate in ["delivered", "queued", "lost"] {
    expect numbers_in(tables, fate) == [lines.count(line => line.contains(": {fate} "))]
  }

  for cause in ["queue full", "out of tries", "battery drained", "sensor already dead"] {
    expect numbers_in(tables, cause) == [lines.count(line => line.ends_with(", {cause}"))]
  }

  for day in 1..=3 {
    of_day = lines.filter(line => line.starts_with("day {day} "))
    expect numbers_in(tables, "s{day}") == [
      day,
      of_day.size,
      of_day.count(line => line.contains(": delivered ")),
      of_day.count(line => line.contains(": queued ")),
      of_day.count(line => line.contains(": lost ")),
    ]
  }

  // A battery's row has its start, what any crew added, each use, and what's left.
  for index, supply in sample.supplies {
    var row = numbers_in(tables, "n{index + 1}")
    added = if forest.layout.trips.is_empty() { 0 } else { row.remove(1) }
    expect row[0] == supply.charge and row[1..6].sum() == supply.charge + added
    expect added
      == charges_replaced(tables, "n{index + 1}").sum(left => max(supply.charge, 1) - left)
  }
}
