import ./link { Cost }

const me = NodeId(1)
const parent = NodeId(2)
const defaults = Policy { max_hops: 9, beacon_every: 30 }

fn costing(cost: Cost) -> Route { Route { cost, hops: 1, parent: NodeId(0) } }

// Has a perfect link to its parent, a route that costs 3, and this much charge out of 1,000.
fn routed_sensor(charge: battery.Charge = 1000) -> Sensor {
  var router = Router.new(me, defaults)
  router.hear(parent, costing(2), 0)
  for _ in 0..500 { router.record_try(parent, true, 0) }
  Sensor { router, battery: Battery.new(1000, charge) }
}

test "a sensor takes a route only from a neighbor that echoes its beacon" {
  var sensor = Sensor.new(me, defaults, Battery.new(1000, 1000))
  sensor.hear(Broadcast { from: parent, route: costing(2), beacon: [NodeId(7)] }, 0)
  expect sensor.broadcast(1) == Broadcast { from: me, route: none, beacon: [parent] }
  expect sensor.broadcast(2) is none
  sensor.hear(Broadcast { from: parent, route: costing(2), beacon: [me] }, 30)
  expect sensor.broadcast(31)?.route == Route { cost: 4.95, hops: 2, parent }
  expect sensor.battery.spent_on(:beacon) == 2
}

test "a parent that stops echoing is given up" {
  var sensor = routed_sensor()
  for period in 0..19 { expect sensor.broadcast(1 + 30 * period)?.route is not none }
  expect sensor.broadcast(1 + 30 * 19) == Broadcast { from: me, route: none, beacon: [] }
}

test "the surcharge starts at the low-battery level" {
  expect routed_sensor(201).route()?.cost == 3
  expect routed_sensor(200).route()?.cost == 13
}

test "a drained sensor is silent and deaf" {
  var sensor = routed_sensor(1)
  expect sensor.broadcast(1) is not none
  expect sensor.broadcast(31) is none
  sensor.hear(Broadcast { from: parent, route: none }, 32)
  expect sensor.router.parent == parent
}
