import ./helpers { costing, during }
import ./link { Cost }

const me = NodeId(1)
const parent = NodeId(2)
const child = NodeId(3)
const defaults = Policy { max_hops: 9, beacon_every: 30, queue_size: 2, max_tries: 3 }
const accepted = Reply { route: costing(2), is_accepted: true }

fn from_child(taken_at: Minute, hops: Size = 0, cost: Cost = 4) -> Packet {
  parcel = Parcel { reading: Reading { origin: child, taken_at }, hops }
  Packet { from: child, to: me, route: Route { cost, hops: 3, parent: me, edition: 1 }, parcel }
}

fn Sensor.losses(self) -> List<(Minute, queue.Cause)> {
  @queue.losses.map(loss => (loss.reading.taken_at, loss.cause))
}

// Has a perfect link to its parent, a route that costs 3, room for two readings, and this much
// charge out of 1,000.
fn routed_sensor(charge: battery.Charge = 1000) -> Sensor {
  var router = Router.new(me, defaults)
  router.hear(parent, costing(2), 0)
  for _ in 0..500 { router.record_try(parent, true, 0) }
  Sensor { router, battery: Battery.new(1000, charge), queue: Queue.new(2) }
}

test "a sensor takes a route only from a neighbor that echoes its beacon" {
  var sensor = Sensor.new(me, defaults, Battery.new(1000, 1000))
  sensor.hear(Broadcast { from: parent, route: costing(2), beacon: [NodeId(7)] }, 0)
  expect sensor.broadcast(during(1)) == Broadcast { from: me, route: none, beacon: [parent] }
  expect sensor.broadcast(during(2)) is none
  sensor.hear(Broadcast { from: parent, route: costing(2), beacon: [me] }, 30)
  expect sensor.broadcast(during(31))?.route == Route { cost: 4.95, hops: 2, parent, edition: 1 }
  expect sensor.battery.spent_on(:beacon) == 2
}

test "a parent that stops echoing is given up" {
  var sensor = routed_sensor()
  for period in 0..19 {
    expect sensor.broadcast(during(1 + 30 * period))?.route is not none
  }

  expect sensor.broadcast(during(1 + 30 * 19)) == Broadcast { from: me, route: none, beacon: [] }
}

test "the surcharge starts at the low-battery level" {
  expect routed_sensor(201).route()?.cost == 3
  expect routed_sensor(200).route()?.cost == 13
}

test "a drained sensor is silent and deaf" {
  var sensor = routed_sensor(1)
  expect sensor.broadcast(during(1)) is not none
  expect sensor.broadcast(during(31)) is none
  sensor.hear(Broadcast { from: parent, route: none }, 32)
  expect sensor.router.parent == parent
}

test "readings go to the parent oldest first, with the sender's cost" {
  var sensor = routed_sensor()
  sensor.take_reading(during(0))
  expect sensor.receive(from_child(1), during(1))
    == Reply { route: sensor.route(), is_accepted: true }
  expect sensor.next_packet(2) == Packet {
    from: me,
    to: parent,
    route: Route { cost: 3, hops: 2, parent, edition: 1 },
    parcel: Parcel { reading: Reading { origin: me, taken_at: 0 }, hops: 0 },
  }

  sensor.finish_try(accepted, during(2))
  expect sensor.next_packet(2)?.parcel == from_child(1, hops: 1).parcel
  sensor.finish_try(accepted, during(2))
  expect sensor.next_packet(2) is none and sensor.losses() == []
}

test "a reading waits while there's no route" {
  var sensor = routed_sensor()
  sensor.take_reading(during(0))
  sensor.hear(Broadcast { from: parent, route: none }, 1)
  expect sensor.next_packet(2) is none
  sensor.hear(Broadcast { from: parent, route: costing(2, edition: 2) }, 3)
  expect sensor.next_packet(4) is not none
}

test "each reading gets its own tries" {
  var sensor = routed_sensor()
  for now in 0..2 { sensor.take_reading(during(now)) }
  for _ in 0..5 { sensor.finish_try(none, during(2)) }
  expect sensor.losses() == [(0, :out_of_tries)]
  sensor.finish_try(none, during(2))
  expect sensor.losses() == [(0, :out_of_tries), (1, :out_of_tries)]
}

test "a repeated packet is queued once, but one that went around a loop is queued again" {
  var sensor = routed_sensor()
  for _ in 0..2 {
    expect sensor.receive(from_child(0), during(1))?.is_accepted == true
  }

  expect sensor.queue.parcels.size == 1
  _ = sensor.receive(from_child(0, hops: 3), during(2))
  expect sensor.queue.parcels.size == 2
}

test "a repeated packet is queued again once its first copy has left, or refused if there's no room" {
  var sensor = routed_sensor()
  _ = sensor.receive(from_child(0), during(1))
  reply: Reply? = each(accepted, none)
  while not sensor.queue.parcels.is_empty() { sensor.finish_try(reply, during(2)) }
  is_full = each(false, true)
  if is_full {
    for now in 3..5 { sensor.take_reading(during(now)) }
  }

  expect sensor.receive(from_child(0), during(5))?.is_accepted == not is_full
  expect sensor.queue.parcels.has(from_child(0, hops: 1).parcel) == not is_full
}

test "a full queue refuses a packet and loses a new reading" {
  var sensor = routed_sensor()
  for now in 0..3 { sensor.take_reading(during(now)) }
  for _ in 0..2 {
    expect sensor.receive(from_child(0), during(3))?.is_accepted == false
  }

  expect sensor.losses() == [(2, :queue_full)]
}

test "a refused reading is kept, and tried again in the next minute" {
  var sensor = routed_sensor()
  sensor.take_reading(during(0))
  sensor.finish_try(Reply { ..accepted, is_accepted: false }, during(10))
  expect sensor.next_packet(10) is none and sensor.next_packet(11) is not none
}

test "a reading isn't given up while its parent keeps answering that it's full" {
  var sensor = routed_sensor()
  sensor.take_reading(during(0))
  for round in 0..10 {
    sensor.finish_try(none, during(5 * round))
    sensor.finish_try(Reply { ..accepted, is_accepted: false }, during(5 * round))
  }

  expect sensor.losses() == []
}

test "the last of the charge can still pass a reading on, and the rest are lost" {
  var sensor = routed_sensor(1)
  for now in 0..2 { sensor.take_reading(during(now)) }
  sensor.finish_try(accepted, during(2))
  sensor.take_reading(during(3))
  expect sensor.losses() == [(1, :battery_drained), (3, :never_taken)]
  expect sensor.drained_at == 2 and sensor.receive(from_child(0), during(4)) is none
}

test "a packet from a node that's no dearer waits for a route check" {
  cost: Cost = each(2, 3)
  var sensor = routed_sensor()
  for _ in 0..2 {
    expect sensor.receive(from_child(0, cost: cost), during(10))?.is_accepted == true
  }

  expect sensor.checks
    == [Check { at: 10, sender: child, sender_cost: cost, own_cost: 3, was_parent: false }]
  expect sensor.next_packet(20) is none
  expect sensor.broadcast(during(20))
    == Broadcast { from: me, route: sensor.route(), is_question: true }
  expect sensor.next_packet(21) is none and sensor.broadcast(during(21)) is none
  expect sensor.next_packet(22)?.to == parent
  expect sensor.battery.spent_on(:route_check) == 1
}

test "a packet from a dearer node goes straight on" {
  var sensor = routed_sensor()
  _ = sensor.receive(from_child(0, cost: 3.01), during(10))
  expect sensor.checks == [] and sensor.next_packet(10) is not none
}

test "a sensor with no route checks, whatever the sender's cost" {
  var sensor = routed_sensor()
  sensor.hear(Broadcast { from: parent, route: none }, 9)
  expect sensor.receive(from_child(0, cost: 99), during(10))
    == Reply { route: none, is_accepted: true }
  expect sensor.broadcast(during(10))?.is_question == true
}

test "an answer that shows a loop keeps the packet out of it" {
  var sensor = routed_sensor()
  _ = sensor.receive(from_child(0, cost: 2), during(10))
  _ = sensor.broadcast(during(10))
  sensor.hear(
    Broadcast { from: parent, route: Route { cost: 4, hops: 3, parent: me, edition: 1 } },
    11,
  )
  expect sensor.next_packet(12) is none and sensor.queue.parcels.size == 1
}

test "a question is answered once, and a beacon can be the answer" {
  var sensor = routed_sensor()
  question = Broadcast { from: child, route: none, is_question: true }
  sensor.hear(question, 10)
  expect sensor.broadcast(during(10)) == Broadcast { from: me, route: sensor.route() }
  sensor.hear(question, 31)
  expect sensor.broadcast(during(31))?.beacon is not none
  expect sensor.broadcast(during(32)) is none
}

test "a nearly drained sensor puts its surcharge in every kind of message" {
  var sensor = routed_sensor(200)
  dear = Route { cost: 13, hops: 2, parent, edition: 1 }
  expect sensor.receive(from_child(0, cost: 14), during(0))?.route == dear
  expect sensor.next_packet(1)?.route == dear
  sensor.hear(Broadcast { from: parent, route: costing(2), beacon: [me] }, 1)
  expect sensor.broadcast(during(1))?.route == dear
}

test "a packet from the parent shows a loop by the route that it carries" {
  var sensor = routed_sensor()
  reply = sensor.receive(Packet { ..from_child(0), from: parent }, during(10))
  expect reply == Reply { route: none, is_accepted: true }
  expect sensor.router.switches.last()?.reason == :loop_found and sensor.next_packet(10) is none
}

test "a packet from the parent waits for a route check, though it claims a higher cost" {
  var sensor = routed_sensor()
  other = NodeId(4)
  sensor.hear(Broadcast { from: other, route: costing(9, edition: 2), beacon: [me] }, 0)
  _ = sensor.broadcast(during(1))

  // The only way on is dearer than the way that the packet came, and may be out of date too.
  _ = sensor.receive(Packet { ..from_child(0, cost: 4), from: parent }, during(10))
  expect sensor.router.parent == other
  expect sensor.next_packet(10) is none and sensor.checks.size == 1
  expect sensor.broadcast(during(10))?.is_question == true
  expect sensor.next_packet(12)?.to == other
}

test "a reply brings the parent's new cost" {
  var sensor = routed_sensor()
  sensor.take_reading(during(0))
  sensor.finish_try(Reply { route: costing(12), is_accepted: each(true, false) }, during(1))
  expect sensor.route()?.cost == 13
}

test "a change drops the surcharge, sends nothing, and keeps the parent and the readings" {
  var sensor = routed_sensor(200)
  sensor.take_reading(during(0))
  sensor.change_battery(10)
  expect sensor.broadcast(during(10)) is none
  expect sensor.next_packet(10)?.route == Route { cost: 3, hops: 2, parent, edition: 1 }
}

test "a change doesn't cut a route check short" {
  var sensor = routed_sensor()
  _ = sensor.receive(from_child(0, cost: 2), during(9))
  sensor.change_battery(10)
  expect sensor.broadcast(during(10))?.is_question == true
  sensor.change_battery(11)
  expect sensor.next_packet(11) is none and sensor.next_packet(12) is not none
}

test "a drained sensor restarts knowing and owing nothing, and keeps its history" {
  var sensor = routed_sensor(1)
  sensor.hear(Broadcast { from: parent, route: costing(2), beacon: [me], is_question: true }, 8)
  _ = sensor.receive(from_child(0, cost: 2), during(9))
  sensor.change_battery(10)
  expect sensor.router.switches[1..]
    == [routing.Switch { at: 10, from: parent, to: none, reason: :restarted }]
  expect sensor.losses() == [(0, :battery_drained)] and sensor.checks.size == 1
  expect sensor.drained_at is none and sensor.broadcast(during(10)) is none

  // The old parent's route is no use until the link has worked again.
  sensor.hear(Broadcast { from: parent, route: costing(2) }, 11)
  expect sensor.broadcast(during(31)) == Broadcast { from: me, route: none, beacon: [] }
}

test "a packet that was lost with the battery is queued afresh after a restart" {
  var sensor = routed_sensor(1)
  _ = sensor.receive(from_child(0), during(9))
  sensor.change_battery(10)
  expect sensor.receive(from_child(0), during(10))?.is_accepted == true
    and sensor.queue.parcels.size == 1
}

test "a sensor with no parent restarts with no switch, and can drain again" {
  var sensor = Sensor.new(me, defaults, Battery.new(1, 0))
  sensor.change_battery(10)
  expect sensor.broadcast(during(31)) is not none
  expect sensor.router.switches == [] and sensor.drained_at == 31
}
