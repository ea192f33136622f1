// How a sensor tells fresh news from stale. Once it has lost a route, its neighbors' routes may
// rest on that same one, and taking one of them would make a loop.

// How recent a route is. The station numbers its beacons from 1, and a sensor only repeats its
// parent's number, so no later edition can arise among sensors that are cut off.
pub type Edition = Size

pub type Freshness {
  pub readonly newest: Edition = 0,  // Of all the routes that the sensor has held.
  pub readonly stale: Edition = 0,   // What `newest` was when the sensor last lost a route.
}
  claim @stale <= @newest

pub fn Freshness.new() -> Freshness { Freshness {} }

pub fn Freshness.is_fresh(self, edition: Edition) -> Bool { edition > @stale }

pub fn Freshness.note_route_held(edit self, edition: Edition) { @newest = max(@newest, edition) }

pub fn Freshness.note_route_lost(edit self) { @stale = @newest }
