// A forest to simulate: its nodes, their batteries, their links in each season, and the crew's
// trips.
import ./battery { Battery }
import ./policy { Count, Minute, Percent, Policy, minutes_per_day }
import ./routing { NodeId }
import ./station

pub data Site { name: Text, battery: Battery } where battery.changed_at is none

// The chance that a transmission gets from a to b, and from b to a.
pub data Link { a: NodeId, b: NodeId, forward: Percent, back: Percent }

// A link keeps its chances until a later season sets it again.
pub data Season { name: Text, first_day: Count, links: List<Link> = [] }

// A battery is due if it's good for fewer than `days` days. At most `spares` of those are changed.
pub data Round { days: Count, spares: Count? = none }

// What the crew is to do on one day.
pub data Trip { visits: Set<NodeId> = Set(), round: Round? = none }

pub const max_days = 3660
pub type RunDays = Int where 1 <= it <= max_days

pub data Layout {
  days: RunDays,
  policy: Policy,
  station_name: Text,
  sites: List<Site>,                // One for each sensor.
  seasons: List<Season>,            // In order, with the first beginning on day 1.
  trips: Map<Count, Trip> = Map(),  // By day, which may be after the last.
}

// Sensors are numbered from 1, since the station is 0.
pub fn sensor_id(index: Int) -> NodeId { NodeId(index + 1) }
pub fn sensor_index(id: NodeId) -> Int { Int(id) - 1 }

pub fn Layout.name(self, id: NodeId) -> Str {
  if id == station.id { @station_name } else { @sites[sensor_index(id)].name }
}

// Returns the first minute after the run.
pub fn Layout.end(self) -> Minute { @days * minutes_per_day }

pub fn Layout.has_trip_in_run(self) -> Bool { @trips.any((day, _) => day <= @days) }

pub fn Season.start(self) -> Minute { (@first_day - 1) * minutes_per_day }
