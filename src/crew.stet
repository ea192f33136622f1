// Which batteries the crew changes on a trip.
import ./battery { Charge, Days }
import ./layout { Trip, sensor_id }
import ./policy { Minute }
import ./routing { NodeId }
import ./sensor { Sensor }

// The crew works at 12:00.
pub const minute_of_day = 12 * 60

// A battery as the crew finds it. `days` is how long it's good for, if it has a forecast.
pub type Condition = drained(at: Minute) | charged(left: Charge, days: Days?)

// A battery that was changed, or that was due and got no spare.
pub data Job { at: Minute, sensor: NodeId, found: Condition, is_changed: Bool }

// The charge that this job gave to a sensor whose battery has this capacity.
pub spec fn Job.charge_added(self, id: NodeId, capacity: Int) -> Int {
  if not @is_changed or @sensor != id { return 0 }
  if @found is :charged(left, _) { capacity - left } else { capacity }
}

pub fn inspect(sensor: Sensor, now: Minute) -> Condition {
  if sensor.drained_at is some(at) { return :drained(at) }
  :charged(left: sensor.battery.left, days: sensor.battery.days_left(now))
}

// Lists the trip's jobs, given each sensor's battery. Both are in the layout's order.
pub fn plan(trip: Trip, batteries: [Condition], now: Minute) -> List<Job> {
  claim every job in result {
    job.at == now and batteries.get(Int(job.sensor) - 1) == job.found
  }

  claim every later in 0..result.size {
    every earlier in 0..later { result[earlier].sensor < result[later].sensor }
  }

  // The jobs are just the batteries that were chosen, and the others that were due.
  claim every job in result {
    job.is_changed == choose(trip, batteries).get(Int(job.sensor) - 1)
      and (job.is_changed or needs_spare(trip, batteries, Int(job.sensor) - 1))
  }

  claim every index, is_chosen in choose(trip, batteries) {
    if is_chosen or needs_spare(trip, batteries, index) {
      any job in result { Int(job.sensor) == index + 1 }
    }
  }

  is_changed = choose(trip, batteries)
  var jobs = List<Job>()
  for index, found in batteries {
    invariant every job in jobs { Int(job.sensor) <= index }
    invariant every later in 0..jobs.size {
      every earlier in 0..later { jobs[earlier].sensor < jobs[later].sensor }
    }

    invariant every done in 0..index {
      if is_changed[done] or needs_spare(trip, batteries, done) {
        any job in jobs { Int(job.sensor) == done + 1 }
      }
    }

    if is_changed[index] or is_due_for_spare(trip, index, found) {
      jobs.push(Job { at: now, sensor: sensor_id(index), found, is_changed: is_changed[index] })
    }
  }

  jobs
}

// Says of each battery whether it's changed.
fn choose(trip: Trip, batteries: [Condition]) -> List<Bool> {
  claim is_fair_choice(trip, batteries, result)

  // A round uses all the spares that it needs, and no more than it has. A visit uses none.
  spec indexes = range_list(0, batteries.size)
  spec named = indexes.count(index => trip.visits.has(sensor_id(index)))
  spec needed = indexes.count(index => needs_spare(trip, batteries, index))
  claim result.count(is_chosen => is_chosen) == named + min(needed, trip.round?.spares else needed)

  var due = List<Int>()
  for index, found in batteries {
    invariant every other: Int {
      due.has(other) == (other < index and needs_spare(trip, batteries, other))
    }

    invariant due.size == indexes[..index].count(other => needs_spare(trip, batteries, other))
    invariant due.all_distinct(other => other)

    if is_due_for_spare(trip, index, found) { due.push(index) }
  }

  due.sort_by(index => (batteries[index].rank(), index))
  prove every other: Int { due.has(other) == needs_spare(trip, batteries, other) }
  prove every later in 0..due.size {
    every earlier in 0..later { not goes_before(batteries, due[later], due[earlier]) }
  }

  var is_changed = List.filled_by(batteries.size, index => trip.visits.has(sensor_id(index)))
  for place, index in due.first_items(trip.round?.spares else due.size) {
    invariant every other in 0..batteries.size {
      is_changed[other] == (trip.visits.has(sensor_id(other)) or due[..place].has(other))
    }

    invariant is_changed.count(is_chosen => is_chosen) == named + place

    is_changed[index] = true
  }

  is_changed
}

// Each battery that's named is changed, and no other unless it's due. One that's due goes without
// only if the spares are limited, and none went to a battery that it goes before.
spec fn is_fair_choice(trip: Trip, batteries: [Condition], is_changed: [Bool]) -> Bool {
  is_changed.size == batteries.size and every index in 0..batteries.size {
    if needs_spare(trip, batteries, index) {
      is_changed[index]
        or (trip.round?.spares is not none and every other in 0..batteries.size {
          if needs_spare(trip, batteries, other) and is_changed[other] {
            not goes_before(batteries, index, other)
          }
        })
    } else {
      is_changed[index] == trip.visits.has(sensor_id(index))
    }
  }
}

spec fn needs_spare(trip: Trip, batteries: [Condition], index: Int) -> Bool {
  batteries.get(index) is some(found)
    and trip.round is some(round)
    and not trip.visits.has(sensor_id(index))
    and (found is :drained(_) or (found is :charged(_, some(days)) and days < round.days))
}

spec fn goes_before(batteries: [Condition], index: Int, other: Int) -> Bool {
  match (batteries.get(index), batteries.get(other)) {
    (some(:drained(_)), some(:drained(_))) => index < other
    (some(:drained(_)), _) => true
    (some(:charged(_, some(days))), some(:charged(_, some(other_days)))) =>
      days < other_days or (days == other_days and index < other)
    else => false
  }
}

// A round leaves out the sensors that a visit names.
fn is_due_for_spare(trip: Trip, index: Int, found: Condition) -> Bool {
  round = trip.round else return false
  found.rank() < round.days and not trip.visits.has(sensor_id(index))
}

// The days that a battery is good for, with a drained one below them all, and one that has no
// forecast above.
fn Condition.rank(self) -> Int {
  match self {
    :drained(_) => -1
    :charged(_, days) => days else Int.max_value()
  }
}
