// Which batteries the crew changes on a trip.
import ./battery { Charge }
import ./layout { Trip, sensor_id }
import ./policy { Minute }
import ./routing { NodeId }
import ./sensor { Sensor }

// The crew works at 12:00.
pub const minute_of_day = 12 * 60

// A battery as the crew finds it. `days` is how long it's good for, if it has a forecast.
pub type Condition = drained(at: Minute) | charged(left: Charge, days: Int?)

// A battery that was changed, or that was due and got no spare.
pub data Job { at: Minute, sensor: NodeId, found: Condition, is_changed: Bool }

// The charge that this job gave to a sensor whose battery has this capacity.
pub spec fn Job.charge_added(self, id: NodeId, capacity: Int) -> Int {
  if not @is_changed or @sensor != id { return 0 }
  if @found is :charged(left, _) { capacity - left } else { capacity }
}

pub fn inspect(sensor: Sensor, now: Minute) -> Condition {
  if sensor.drained_at is some(at) { return :drained(at) }
  :charged(left: sensor.battery.left, days: sensor.battery.days_left(now))
}

// Lists the trip's jobs, given each sensor's battery. Both are in the layout's order.
pub fn plan(trip: Trip, batteries: [Condition], now: Minute) -> List<Job> {
  claim every job in result {
    job.at == now and batteries.get(Int(job.sensor) - 1) == job.found
  }

  claim every later in 0..result.size {
    every earlier in 0..later { result[earlier].sensor < result[later].sensor }
  }

  is_changed = choose(trip, batteries)
  var jobs = List<Job>()
  for index, found in batteries {
    if is_changed[index] or is_due(trip, index, found) {
      jobs.push(Job { at: now, sensor: sensor_id(index), found, is_changed: is_changed[index] })
    }
  }

  jobs
}

// Says of each battery whether it's changed.
fn choose(trip: Trip, batteries: [Condition]) -> List<Bool> {
  var due = List<Int>()
  for index, found in batteries {
    if is_due(trip, index, found) { due.push(index) }
  }

  due.sort_by(index => (batteries[index].rank(), index))
  var is_changed = List.filled_by(batteries.size, index => trip.visits.has(sensor_id(index)))
  for index in due.first_items(trip.round?.spares else due.size) { is_changed[index] = true }
  is_changed
}

// A round leaves out the sensors that a visit names.
fn is_due(trip: Trip, index: Int, found: Condition) -> Bool {
  round = trip.round else return false
  found.rank() < round.days and not trip.visits.has(sensor_id(index))
}

// The days that a battery is good for, with a drained one below them all, and one that has no
// forecast above.
fn Condition.rank(self) -> Int {
  match self {
    :drained(_) => -1
    :charged(_, days) => days else Int.max_value()
  }
}
