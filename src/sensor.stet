// The rules that each sensor follows.
import ./battery { Battery }
import ./messages { Broadcast, is_due }
import ./policy { Minute, Policy }
import ./routing { NodeId, Route, Router }

pub type Sensor {
  pub readonly router: Router,
  pub readonly battery: Battery,
  heard: List<NodeId> = [],      // The nodes for the next beacon to echo.
  echoed_by: List<NodeId> = [],  // The nodes that have echoed the last beacon.
}

pub fn Sensor.new(id: NodeId, policy: Policy, battery: Battery) -> Sensor {
  Sensor { router: Router.new(id, policy), battery }
}

// Returns the route that this sensor advertises. A nearly drained one makes itself look dearer, so
// that its neighbors go around it if they can.
pub fn Sensor.route(self) -> Route? {
  claim if result is some(advertised) {
    @router.route() is some(route)
      and advertised.cost - route.cost
        == if @battery.left * 100 <= @battery.capacity * @router.policy.low_battery {
          @router.policy.surcharge
        } else {
          0
        }
  }

  var route = try @router.route()
  if @battery.is_at_most(@router.policy.low_battery) { route.cost += @router.policy.surcharge }
  route
}

// Returns what the sensor broadcasts in this minute.
pub fn Sensor.broadcast(edit self, now: Minute) -> Broadcast? {
  claim @battery.left == old @battery.left - if result is none { 0 } else { 1 }

  if @battery.is_drained() or not is_due(@router.id, @router.policy.beacon_every, now) {
    return none
  }

  @router.record_beacon(@echoed_by, now)
  @echoed_by.clear()
  broadcast = Broadcast { from: @router.id, route: @route(), beacon: replace(edit @heard, []) }
  @battery.spend(:beacon)
  broadcast
}

pub fn Sensor.hear(edit self, broadcast: Broadcast, now: Minute) {
  if @battery.is_drained() { return }
  @router.hear(broadcast.from, broadcast.route, now)
  if broadcast.beacon is some(echoes) {
    @heard.push(broadcast.from)
    if echoes.has(@router.id) { @echoed_by.push(broadcast.from) }
  }
}
