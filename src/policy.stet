// The settings that all sensors in a forest share, and the units that they're in.
import ./link { Cost }

// These are far above any real forest's numbers. They only keep the arithmetic from overflowing,
// even for a route that has the highest surcharge at each of the most hops.
pub const max_number = 1_000_000_000
pub const max_extra_cost: Cost = 1_000_000

pub type Count = Int where 1 <= it <= max_number
pub type Percent = Int where 0 <= it <= 100
pub type ExtraCost = Cost where 0 <= it <= max_extra_cost

// A time, in minutes since the run began.
pub type Minute = Size
pub const minutes_per_day = 24 * 60

// A time that's exact enough to put losses in order, since two copies of a reading can be lost in
// one minute. `step` rises through the whole run.
pub data Instant { minute: Minute, step: Size }
Instant is Ordered

pub data Policy {
  margin: ExtraCost = 1.5,    // A new parent has to be cheaper by more than this.
  low_battery: Percent = 20,  // At or below this charge, a sensor is nearly drained.
  surcharge: ExtraCost = 10,  // A nearly drained sensor adds this to the cost that it advertises.
  reading_every: Count = 60,  // In minutes.
  beacon_every: Count = 30,   // In minutes.
  queue_size: Count = 32,
  max_tries: Count = 30,  // A reading is given up after this many unanswered tries in a row.
  max_hops: Size,         // A longer route is refused, which ends any loop.
}
