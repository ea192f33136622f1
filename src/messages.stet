// What nodes say to each other. A node knows nothing of the forest except by these.
import ./policy { Count, Minute }
import ./routing { NodeId, Route }

// Goes to everyone in range, and isn't acknowledged.
pub data Broadcast {
  from: NodeId,
  route: Route?,

  // A beacon echoes the nodes whose beacons its sender has heard since its last one. A beacon and
  // its echo cross a link once in each direction, just as a packet and its reply do, so a sensor
  // learns the cost of links that it sends no data on.
  beacon: List<NodeId>? = none,

  // The sender is checking its route, and asks everyone to broadcast theirs.
  is_question: Bool = false,
}

pub data Reading { origin: NodeId, taken_at: Minute }

// A copy of a reading, with the number of hops that it has made. A lost reply can leave two copies
// of one reading in the forest.
pub data Parcel { reading: Reading, hops: Size }

// One try at passing a parcel to a parent. It carries its sender's route.
pub data Packet { from: NodeId, to: NodeId, route: Route, parcel: Parcel }

// Answers a packet. A parcel is refused if the queue is full, and then stays with its sender.
pub data Reply { route: Route?, is_accepted: Bool }

// Says whether it's time for something that a node does every `period` minutes. Nodes take turns,
// so that their traffic is spread out.
pub fn is_scheduled(id: NodeId, period: Count, now: Minute) -> Bool {
  claim if Int(id) >= 0 { result == (now % period == Int(id) % period) }

  // This runs three times for each sensor in each minute, so it divides only once.
  (now - Int(id)) % period == 0
}
