// The rules that the station follows. It has mains power, and every route ends at it.
import ./freshness { Edition }
import ./messages { Broadcast, Packet, Reading, Reply, is_scheduled }
import ./policy { Minute, Policy }
import ./routing { NodeId, Route }

pub const id = NodeId(0)

pub data Arrival { at: Minute, hops: Size }

pub type Station {
  pub readonly arrivals: Map<Reading, Arrival> = Map(),
  policy: Policy,
  heard: List<NodeId> = [],  // The nodes for the next beacon to echo.
  owes_answer: Bool = false,
  edition: Edition = 0,  // The number of its latest beacon.
}
  claim every pub method except [receive] { @arrivals == old @arrivals }

pub fn Station.new(policy: Policy) -> Station { Station { policy } }

fn Station.route(self) -> Route { Route { cost: 0, hops: 0, parent: none, edition: @edition } }

// Returns what the station broadcasts in this minute.
pub fn Station.broadcast(edit self, now: Minute) -> Broadcast? {
  claim if old @owes_answer { result is not none }

  is_beacon = is_scheduled(id, @policy.beacon_every, now)
  if not (is_beacon or @owes_answer) { return none }
  @owes_answer = false
  if is_beacon { @edition += 1 }
  beacon: List<NodeId>? = if is_beacon { replace(edit @heard, []) } else { none }
  Broadcast { from: id, route: @route(), beacon }
}

pub fn Station.hear(edit self, broadcast: Broadcast) {
  claim @owes_answer == (old @owes_answer or broadcast.is_question)

  if broadcast.beacon is not none { @heard.push(broadcast.from) }
  if broadcast.is_question { @owes_answer = true }
}

// Takes in a reading. If several copies of it arrive, the first one counts.
pub fn Station.receive(edit self, packet: Packet, now: Minute) -> Reply {
  claim result.is_accepted and @arrivals.has(packet.parcel.reading)
  claim every reading, arrival in old @arrivals { @arrivals.get(reading) == arrival }

  // Nothing counts as delivered but this reading, with the time and the hops that it took.
  claim every reading, arrival in @arrivals {
    (old @arrivals).has(reading)
      or (reading == packet.parcel.reading
        and arrival == Arrival { at: now, hops: packet.parcel.hops + 1 })
  }

  parcel = packet.parcel
  if not @arrivals.has(parcel.reading) {
    @arrivals[parcel.reading] = Arrival { at: now, hops: parcel.hops + 1 }
  }

  Reply { route: @route(), is_accepted: true }
}
