// Helpers that several modules' tests share.
import ./freshness { Edition }
import ./layout { Layout }
import ./layout_file
import ./link { Cost }
import ./policy { Instant, Minute }
import ./routing { Route }
import ./station

// Reads a layout in which a semicolon also ends a line, so that related lines can share one.
pub fn layout_of(lines: Str) -> Layout { layout_file.parse(lines.replace(";", "\n")) }

// The route of a sensor whose parent is the station.
pub fn costing(cost: Cost, edition: Edition = 1) -> Route {
  Route { cost, hops: 1, parent: station.id, edition }
}

// An instant in this minute, for a test in which its step doesn't matter.
pub fn during(minute: Minute) -> Instant { Instant { minute, step: 0 } }
