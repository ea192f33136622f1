// The rules that the station follows. It has mains power, and every route ends at it.
import ./messages { Broadcast, is_due }
import ./policy { Minute, Policy }
import ./routing { NodeId, Route }

pub const id = NodeId(0)
const route = Route { cost: 0, hops: 0, parent: none }

pub type Station {
  policy: Policy,
  heard: List<NodeId> = [],  // The nodes for the next beacon to echo.
}

pub fn Station.new(policy: Policy) -> Station { Station { policy } }

// Returns what the station broadcasts in this minute.
pub fn Station.broadcast(edit self, now: Minute) -> Broadcast? {
  if not is_due(id, @policy.beacon_every, now) { return none }
  Broadcast { from: id, route, beacon: replace(edit @heard, []) }
}

pub fn Station.hear(edit self, broadcast: Broadcast) {
  if broadcast.beacon is not none { @heard.push(broadcast.from) }
}

test "a beacon echoes each beacon that was heard, once" {
  var station = Station.new(Policy { max_hops: 9 })
  station.hear(Broadcast { from: NodeId(1), route: none, beacon: [] })
  station.hear(Broadcast { from: NodeId(2), route: none })
  expect station.broadcast(29) is none
  expect station.broadcast(30) == Broadcast { from: id, route, beacon: [NodeId(1)] }
  expect station.broadcast(60) == Broadcast { from: id, route, beacon: [] }
}
