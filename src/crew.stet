// Which batteries the crew changes on a trip.
import ./battery { Charge }
import ./layout { Trip, sensor_id }
import ./policy { Minute }
import ./routing { NodeId }
import ./sensor { Sensor }

// The crew works at 12:00.
pub const minute_of_day = 12 * 60

// A battery as the crew finds it. `days` is how long it's good for, if it has a forecast.
pub type Condition = drained(at: Minute) | charged(left: Charge, days: Int?)

// A battery that was changed.
pub data Job { at: Minute, sensor: NodeId, found: Condition }

pub fn inspect(sensor: Sensor, now: Minute) -> Condition {
  if sensor.drained_at is some(at) { return :drained(at) }
  :charged(left: sensor.battery.left, days: sensor.battery.days_left(now))
}

// Lists the trip's jobs, given each sensor's battery. Both are in the layout's order.
pub fn plan(trip: Trip, batteries: [Condition], now: Minute) -> List<Job> {
  var jobs = List<Job>()
  for index, found in batteries {
    id = sensor_id(index)
    if trip.visits.has(id) { jobs.push(Job { at: now, sensor: id, found }) }
  }

  jobs
}
