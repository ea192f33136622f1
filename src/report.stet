// The lists in the report, with a line for each thing that happened in a run.
import ./crew { Condition }
import ./layout { Layout }
import ./ledger { Entry, Fate }
import ./network { Network }
import ./policy { Minute, minutes_per_day }
import ./routing { Switch }

// Lists each of the crew's jobs.
pub fn battery_changes<E>(forest: Network, print: fn(Str) fails E) {
  print("\nBattery changes\n")
  if forest.jobs.is_empty() { print("(none)\n") }
  for job in forest.jobs {
    name = forest.layout.name(job.sensor)
    outcome = if job.is_changed { "changed" } else { "no spare" }
    print("{clock(job.at)}  {name}: {outcome}, {describe_battery(job.found)}\n")
  }
}

fn describe_battery(condition: Condition) -> Text {
  match condition {
    :drained(at) => "drained {clock(at)}"
    :charged(left, none) => "{left} left"
    :charged(left, some(days)) => "{left} left, good for {counted(days, "day")}"
  }
}

// Lists each change of parent.
pub fn switches<E>(forest: Network, print: fn(Str) fails E) {
  print("\nParent switches\n")
  var lines = List<(Minute, Text)>()
  for sensor in forest.sensors {
    name = forest.layout.name(sensor.router.id)
    for switch in sensor.router.switches {
      lines.push((switch.at, "{name}: {describe_switch(switch, forest.layout)}"))
    }
  }

  print_in_order(lines, print)
}

fn describe_switch(switch: Switch, layout: Layout) -> Text {
  from = if switch.from is some(id) { layout.name(id) } else { "(none)" }
  to: Text = if switch.to is some(choice) {
    "{layout.name(choice.parent)} at cost {choice.cost}"
  } else {
    "(none)"
  }

  reason: Text = match switch.reason {
    :found_route => "found a route"
    :cheaper(was) => "down from {was}"
    :link_down => "the link went down"
    :parent_has_no_route => "the parent lost its route"
    :loop_found => "the route was a loop"
    :too_many_hops => "the route had too many hops"
    :restarted => "the sensor restarted"
  }

  "{from} -> {to}, {reason}"
}

// Lists each packet that set off a route check.
pub fn checks<E>(forest: Network, print: fn(Str) fails E) {
  print("\nRoute checks\n")
  var lines = List<(Minute, Text)>()
  for sensor in forest.sensors {
    name = forest.layout.name(sensor.router.id)
    for check in sensor.checks {
      own: Text = if check.own_cost is some(cost) { "at cost {cost}" } else { "with no route" }
      role = if check.was_parent { "its parent " } else { "" }
      sender = "{role}{forest.layout.name(check.sender)}"
      lines.push(
        (check.at, "{name}, {own}, got a packet from {sender} at cost {check.sender_cost}")
      )
    }
  }

  print_in_order(lines, print)
}

fn print_in_order<E>(take lines: List<(Minute, Text)>, print: fn(Str) fails E) {
  if lines.is_empty() { print("(none)\n") }
  lines.sort_by_int(((at, _)) => at)
  for (at, line) in lines { print("{clock(at)}  {line}\n") }
}

// Lists each reading and its fate.
pub fn readings<E>(entries: [Entry], layout: Layout, print: fn(Str) fails E) {
  print("\nReadings\n")
  if entries.is_empty() { print("(none)\n") }
  for entry in entries {
    name = layout.name(entry.reading.origin)
    print("{clock(entry.reading.taken_at)}  {name}: {describe_fate(entry.fate, layout)}\n")
  }
}

fn describe_fate(fate: Fate, layout: Layout) -> Text {
  match fate {
    :delivered(arrival) => "delivered {clock(arrival.at)} in {counted(arrival.hops, "hop")}"
    :queued(holder) => "queued at {layout.name(holder)}"
    :lost(by, loss) => "lost {clock(loss.at.minute)} at {layout.name(by)}, {loss.cause.text}"
  }
}

// Formats a count with its noun. The library's `with_noun` would add commas.
pub fn counted(count: Int, noun: Str) -> Text {
  "{count} {noun}{if count == 1 { "" } else { "s" }}"
}

// Formats a time of the simulation, which begins on day 1 at midnight.
pub fn clock(minute: Minute) -> Text {
  in_day = minute % minutes_per_day
  "day {minute / minutes_per_day + 1} {(in_day / 60).zero_pad(2)}:{(in_day % 60).zero_pad(2)}"
}

expect clock(0) == "day 1 00:00" and clock(2879) == "day 2 23:59"
