// Small forests, by topic. A helper that only one topic uses is under its heading. Large forests
// are in stands.tests.
import ./forests { Forest }
import ./helpers { costing, during, layout_of }
import ./layout { Link, Season }
import ./layout_file
import ./ledger
import ./policy { Policy }
import ./routing { NodeId }

// The nodes that most tests use. Each test adds its own links.
const nodes = "station s; sensor a 99999; sensor b 99999; sensor c 99999"
const a = NodeId(1)
const b = NodeId(2)
const c = NodeId(3)

// Runs a layout with each of five seeds.
fn forest(lines: Str) -> Network { run(layout_of(lines), each(0..5)) }

fn Network.sensor(self, id: NodeId) -> read Sensor { @sensors[sensor_index(id)] }
fn Network.parent_of(self, id: NodeId) -> NodeId? { @sensor(id).router.parent }

// Follows the parents from this node, and returns the node that has none, or none if they loop.
pub fn end_of_route(network: Network, start: NodeId) -> NodeId? {
  var id = start
  for _ in 0..=network.sensors.size {
    if id == station.id { return id }
    id = network.parent_of(id) else return id
  }

  none
}

// ---- Carrying messages ----

test "on perfect links, each reading takes one try for each hop" {
  network = forest("{nodes}; set days 2; link s a 100%; link a b 100%; link b c 100%")
  expect network.station.arrivals.size == 3 * 48
  expect network.station.arrivals.all((reading, arrival) => arrival.hops == Int(reading.origin))
  expect network.sensors.map(sensor => sensor.battery.spent_on(:data_try)) == [144, 96, 48]
  expect network.sensors.map(sensor => sensor.battery.spent_on(:reply)) == [96, 48, 0]
  expect network.sensors.all(sensor => sensor.battery.spent_on(:beacon) == 96)
}

test "a packet and its reply each get through by their own direction's chance" {
  var network = Network.new(layout_of("station s; sensor a 9; link a s 80% 50%"), each(0..5))
  network.run_minute()
  route = costing(1)
  var replies = 0
  for taken_at in 0..5000 {
    parcel = messages.Parcel { reading: Reading { origin: a, taken_at }, hops: 0 }
    if network.exchange(Packet { from: a, to: station.id, route, parcel }) is not none {
      replies += 1
    }
  }

  // Each range is over four standard deviations to either side.
  expect 3850 < network.station.arrivals.size < 4150 and 1850 < replies < 2150
}

test "a question reaches the station and the sensors in range, and each answers" {
  var network = Network.new(layout_of("{nodes}; link s a 100%; link a b 100%"), 1)
  for _ in 0..10 { network.run_minute() }
  network.spread(Broadcast { from: a, route: none, is_question: true })
  expect network.station.broadcast(10) is not none
  network.run_minute()
  expect network.sensors.map(sensor => sensor.battery.spent_on(:route_check)) == [0, 1, 0]
}

test "a link changes in the first minute of its season" {
  network = forest("""
    station s; sensor a 9999
    set days 2; set reading-every 1
    link s a 100%
    season cut 2; link s a 0%
    """)
  expect network.station.arrivals.keys().map(reading => reading.taken_at).max()
    == minutes_per_day - 1
}

// ---- Learning links and choosing parents ----

test "three good hops beat one bad one" {
  network = forest("{nodes}; set days 5; link s a 95%; link a b 95%; link b c 95%; link s c 30%")
  expect network.parent_of(c) == b
}

test "a link that's heard well but hears badly is avoided" {
  network = forest("{nodes}; set days 5; link s a 95%; link a b 95%; link s b 100% 10%")
  expect network.parent_of(b) == a
}

test "a link that works in only one direction is never used" {
  network = forest("{nodes}; set days 2; link s a 100% 0%; link s b 0% 100%")
  expect network.sensors.all(sensor => sensor.router.switches == [])
}

test "a sensor goes around the foliage, and comes back when it falls" {
  summer = """
    {nodes}
    link s a 95%; link a b 95%; link b c 95%; link s c 95%
    season summer 6; link s c 30%
    """
  expect forest("set days 5; {summer}").parent_of(c) == station.id
  expect forest("set days 10; {summer}").parent_of(c) == b
}

test "a link that recovers is noticed, though no data uses it" {
  network = forest("""
    {nodes}
    set days 12
    link s a 95%; link a b 95%; link b c 95%; link s c 20%
    season fall 6; link s c 100%
    """)
  expect network.parent_of(c) == station.id
}

test "a weak link that clears is taken within two days, whether or not it has carried data" {
  // If a is out of reach until day 10, b has to use the weak link until then.
  early = each(60, 0)
  layout = layout_of("""
    set days 12
    station s; sensor a 99999; sensor b 99999
    link s a 100%; link a b {early}%; link s b 20%
    season thinned 10; link a b 60%
    season bare 11; link s b 100%
    """)
  network = run(layout, each(1..=5))
  expect network.sensor(b).router.switches.any(switch => switch.to?.parent == a)
  expect network.parent_of(b) == station.id
}

test "the margin stops a sensor from flapping between equal parents" {
  diamond = "{nodes}; link s a 90%; link s b 90%; link a c 80%; link b c 80%"
  expect forest("{diamond}; set margin 0").sensor(c).router.switches.size > 20
  expect forest(diamond).sensor(c).router.switches.size <= 2
}

test "in any forest, the reported switches join up and respect the margin" (sample: Forest) {
  network = run(sample.layout(has_crew: each(false, true)), sample.seed)
  for sensor in network.sensors {
    var parent: NodeId? = none
    for switch in sensor.router.switches {
      expect switch.from == parent and switch.to?.parent != parent
      parent = switch.to?.parent
      if switch.reason is :cheaper(was) {
        expect switch.to is some(choice) and was - choice.cost > network.layout.policy.margin
      }
    }

    expect parent == sensor.router.parent
  }
}

// ---- Links that go down ----

test "a poor link that still works is seldom taken for a dead one" {
  network = forest("{nodes}; set days 30; link s a 45% 35%")
  expect network.sensor(a).router.switches.count(switch => switch.reason is :link_down) <= 2
}

test "a relay whose link is cut holds its readings, though its last beacon was echoed" {
  // b finds the cut with a's reading, a minute before it counts c's echo from before the cut.
  network = forest("""
    {nodes}
    set days 2
    link s c 100%; link c b 100%; link b a 100%
    season cut 2; link c b 0%
    """)
  expect network.sensor(b).router.switches.map(switch => switch.reason)
    == [:found_route, :link_down]
  expect network.sensors.all(sensor => sensor.queue.losses == [])
}

// Says whether a transmission could get from one node to another, as things stand.
fn Network.is_open(self, from: NodeId, to: NodeId) -> Bool {
  var chance = 0
  for season in @layout.seasons[..@seasons_begun] {
    for link in season.links {
      if (link.a, link.b) == (from, to) { chance = link.forward }
      if (link.b, link.a) == (from, to) { chance = link.back }
    }
  }

  chance > 0 and (from == station.id or not @sensor(from).battery.is_drained())
}

test "in any forest, a parent that was found dead isn't taken back until it works again" (
  sample: Forest,
) {
  var network = Network.new(sample.layout(), sample.seed)

  // Each link that was found dead, and whether a beacon could have gone out on it since. It works
  // again once an echo could come back, even if a new season has closed the way out by then.
  var found_dead = Map<(NodeId, NodeId), Bool>()
  while network.now < network.layout.end() {
    logged = network.sensors.map(sensor => sensor.router.switches.size)
    network.run_minute()
    for index, sensor in network.sensors {
      id = sensor.router.id
      for switch in sensor.router.switches[logged[index]..] {
        if switch.to is some(choice) { expect not found_dead.has((id, choice.parent)) }
        if switch.reason is :link_down and switch.from is some(left) {
          found_dead[(id, left)] = false
        }
      }
    }

    for (from, to), edit is_out in found_dead { is_out = is_out or network.is_open(from, to) }
    found_dead.retain(((from, to), is_out) => not (is_out and network.is_open(to, from)))
  }
}

// ---- Sparing nearly drained relays ----

// c's cheapest way is through a, whose battery can't last 20 days of relaying.
const weak_relay = """
  station s; sensor a 3500 2000; sensor b 99999; sensor c 99999
  set days 20; set low-battery 50%
  link s a 100%; link a c 100%
  """

test "a nearly drained relay is spared, and outlives one that isn't" {
  detour = "{weak_relay}; link s b 70%; link b c 70%"
  spared = forest(detour)
  expect spared.parent_of(c) == b and spared.sensor(a).drained_at is none
  expect forest("{detour}; set surcharge 0").sensor(a).drained_at is not none
}

test "a nearly drained relay is still used if it's the only way" {
  network = forest(weak_relay.replace("days 20", "days 10"))
  expect network.sensor(a).battery.is_at_most(50) and network.parent_of(c) == a
  expect network.station.arrivals.count((reading, _) => reading.origin == c) == 240
}

test "a nearly drained relay is spared just if the detour beats its surcharge by over the margin" {
  // By way of a, c's cost is 2, and then 12. By the detour it's one more than the relays on it.
  (relays, is_spared) = each((3, true), (9, true), (10, false))
  var lines = "station s; sensor a 100000 20700; sensor b 99999; sensor c 99999; set days 3"
  lines += "; set beacon-every 5; link s a 100%; link a c 100%; link c b 100%"
  var last = "b"
  for i in 1..relays {
    lines += "; sensor d{i} 99999; link {last} d{i} 100%"
    last = "d{i}"
  }

  network = forest("{lines}; link {last} s 100%")
  expect network.sensor(c).router.switches[0].to?.parent == a
  expect network.parent_of(c) == if is_spared { b } else { a }
}

// ---- Outages and loops ----

// Once a loses the station, each of the three still has another's stale route.
const cut_off_ring = """
  {nodes}
  link s a 100%; link a b 100%; link b c 100%; link c a 100%
  season storm 3; link s a 0%
  """

test "data exposes a lost route, and the sensors give it up without losing a reading" {
  network = forest("set days 3; set queue 99; set beacon-every 120; {cut_off_ring}")
  expect network.sensors.any(sensor => sensor.checks.any(check => check.at >= 2 * 1440))
  expect network.sensors.all(sensor => sensor.router.parent is none and sensor.queue.losses == [])
}

test "readings that were held through an outage all come home" {
  network = forest("set days 5; set queue 99; {cut_off_ring}; season calm 4; link s a 100%")
  expect network.station.arrivals.size == 3 * 5 * 24
}

// Runs to the end of this day, and returns for how many minutes there was a loop of parents.
fn Network.count_looping_minutes(edit self, last_day: Int) -> Int {
  var minutes = 0
  while @now < last_day * minutes_per_day {
    @run_minute()
    if @sensors.any(sensor => end_of_route(self, sensor.router.id) is none) { minutes += 1 }
  }

  minutes
}

// Sensors in a ring, in which each can reach the next two, so that stale routes abound. The first
// is nearly drained, and has the only link to the station, which is cut for day 2.
fn cut_off_band(size: Int, percent: Int) -> Layout {
  var text = "set days 3\nset queue 999\nset tries 999\nstation s\n"
  for i in 0..size {
    text += "sensor n{i} 999999 {if i == 0 { 199999 } else { 999999 }}\n"
  }

  for i in 0..size {
    for step in 1..=2 { text += "link n{i} n{(i + step) % size} {percent}%\n" }
  }

  text += "link s n0 100%\nseason cut 2\nlink s n0 0%\nseason back 3\nlink s n0 100%"
  layout_file.parse(text)
}

test "a band that's cut off while in a loop ends it, and later brings every reading home" {
  size = each(5, 8, 13, 21)
  var network = Network.new(cut_off_band(size, each(100, 70)), each(0..3))
  _ = network.count_looping_minutes(1)

  // A lost route doesn't start a loop, so three sensors are given old news of a cheap one.
  route = costing(1, edition: 48)
  for (index, next) in [(1, 2), (2, 3), (3, 1)] {
    network.sensors[index].hear(Broadcast { from: sensor_id(next), route }, network.now)
  }

  expect 0 < network.count_looping_minutes(2) < 12 * 60
  expect network.sensors.all(sensor => sensor.router.parent is none)

  _ = network.count_looping_minutes(3)
  expect network.sensors.all(sensor => end_of_route(network, sensor.router.id) == station.id)
  expect network.station.arrivals.count((reading, _) => reading.taken_at < 2 * minutes_per_day)
    == size * 48
}

// Adds two days in which each direction of a link always works, unless it was blocked. Beacons come
// often enough that weak batteries are gone by then, and that a dead link runs out of patience.
fn with_calm_ending(layout: Layout) -> Layout {
  var latest = Map<(NodeId, NodeId), Link>()
  for season in layout.seasons {
    for link in season.links { latest[(link.a, link.b)] = link }
  }

  links = latest.map((_, link) => Link {
    ..link,
    forward: min(100 * link.forward, 100),
    back: min(100 * link.back, 100),
  })

  Layout {
    ..layout,
    days: layout.days + 2,
    policy: Policy { ..layout.policy, beacon_every: 10 },
    seasons: layout.seasons + [Season { name: "calm", first_day: layout.days + 1, links }],
  }
}

// Returns the nodes that the last season's two-way links and living sensors join to the station.
fn Network.joined(self) -> Set<NodeId> {
  var joined = Set.of([station.id])
  for _ in @sensors {
    for link in @layout.seasons[@layout.seasons.size - 1].links {
      if link.forward == 0 or link.back == 0 { continue }
      for (from, to) in [(link.a, link.b), (link.b, link.a)] {
        if joined.has(from) and not joined.has(to) and not @sensor(to).battery.is_drained() {
          joined.add(to)
        }
      }
    }
  }

  joined
}

test "in any forest that calms down, each route leads home, and a cut-off sensor has none" (
  sample: Forest,
) {
  network = run(with_calm_ending(sample.layout()), sample.seed)
  joined = network.joined()
  for sensor in network.sensors {
    id = sensor.router.id
    if sensor.battery.is_drained() { continue }
    expect end_of_route(network, id) == if joined.has(id) { station.id } else { id }
  }
}

// ---- Route checks and making room ----

test "in any forest, no data leaves a sensor for two minutes after a check begins" (
  sample: Forest,
) {
  var network = Network.new(sample.layout(has_crew: each(false, true)), sample.seed)
  while network.now < network.layout.end() {
    now = network.now
    tries = network.sensors.map(sensor => sensor.battery.spent_on(:data_try))
    network.run_minute()
    for index, sensor in network.sensors {
      // A check that a later node's packet began in this minute came after this sensor's turn.
      is_checking = sensor.checks.last_items(2).any(check => {
        check.at == now - 1 or (check.at == now and check.sender < sensor.router.id)
      })

      if is_checking { expect sensor.battery.spent_on(:data_try) == tries[index] }
    }
  }
}

test "a sensor in a route check doesn't forward the packet to make room" {
  layout = layout_of("""
    station s; sensor a 9999; sensor b 9999
    set reading-every 1; set queue 1
    link s a 100%
    """)
  var network = Network.new(layout, 1)
  while network.now < 100 { network.run_minute() }
  suspect = Reading { origin: b, taken_at: 99 }
  route = routing.Route { cost: 0.5, hops: 2, parent: a, edition: 1 }
  packet = Packet { from: b, to: a, route, parcel: messages.Parcel { reading: suspect, hops: 0 } }
  expect network.sensors[0].receive(packet, during(99))?.is_accepted == true
  logged = network.sensor(a).queue.losses.size
  while network.now < 105 { network.run_minute() }

  expect network.sensor(a).queue.losses[logged..].map(loss => (loss.at.minute, loss.cause))
    == [(100, :queue_full), (101, :queue_full)]
  expect network.station.arrivals.get(suspect)?.at == 102
  expect network.station.arrivals.get(Reading { origin: a, taken_at: 102 })?.at == 102
}

// Says whether a route check held the sensor's data at its turn in this minute. One that a later
// node's packet began has its question a minute later.
fn was_checking(sensor: Sensor, now: Minute) -> Bool {
  sensor.checks.last_items(4).any(check => {
    asked_at = if check.sender < sensor.router.id { check.at } else { check.at + 1 }
    asked_at <= now < asked_at + 2
  })
}

test "in any crowded forest, a sensor tries to make room, unless it's checking its route" (
  sample: Forest,
) {
  layout = sample.layout(has_crew: true)
  policy = Policy { ..layout.policy, reading_every: 3, queue_size: each(1, 3) }
  var network = Network.new(Layout { ..layout, policy }, sample.seed)
  while network.now < network.layout.end() {
    now = network.now
    tries = network.sensors.map(sensor => sensor.battery.spent_on(:data_try))
    network.run_minute()
    for index, sensor in network.sensors {
      has_tried = sensor.battery.spent_on(:data_try) > tries[index]
      expect sensor.queue.parcels.size <= policy.queue_size
      if was_checking(sensor, now) {
        expect not has_tried
      } else if sensor.queue.losses.last() is some(loss)
          and loss.at.minute == now
          and loss.cause is :queue_full {
        // A later node's turn may have given it a parent.
        expect has_tried
          or sensor.router.parent is none
          or sensor.router.switches.last_items(5)
            .any(switch => switch.at == now and switch.from is none)
      }
    }
  }
}

// ---- The order of losses ----

test "of two copies that are lost in one minute, the one that's listed is the one that went last" {
  (sender, relay) = each((a, b), (b, a))
  tries = each(1..=4)
  replies = each(1..=2 * tries)

  // The relay has charge for this many replies, after any beacon, and the sender can't hear them.
  charge = replies + if relay == a { 1 } else { 0 }
  sites = ["sensor sender 99", "sensor relay {charge}"]
  layout = layout_of("""
    set reading-every 1; set tries {tries}
    station s; {sites[Int(sender) - 1]}; {sites[Int(relay) - 1]}
    link sender relay 100% 0%
    """)
  var network = Network.new(layout, 1)
  route = costing(1)
  network.sensors[sensor_index(sender)].hear(Broadcast { from: relay, route, beacon: [sender] }, 0)

  // At its first beacon, the sender finds that route, and tries two or three readings in a row.
  while network.now <= Int(sender) { network.run_minute() }
  first = ledger.entries(network).first_where(entry => entry.reading.origin == sender)
  expect first?.fate is some(:lost(by, loss))
    and loss.at.minute == Int(sender)
    and (by, loss.cause)
      == if replies > tries { (relay, :battery_drained) } else { (sender, :out_of_tries) }
}

// ---- The crew ----

test "the crew comes before any node's turn" {
  // a's readings are due at 00:01, 12:00 and 23:59.
  network =
    forest("station s; sensor a 99 0; set days 1; set reading-every 719; link s a 100%; visit 1 a")
  expect network.sensor(a).queue.losses.map(loss => loss.at.minute) == [1]
  expect network.station.arrivals.keys().map(reading => reading.taken_at) == [720, 1439]
}

test "in any forest, charge rises only at a listed change, and a dead sensor takes no reading" (
  sample: Forest,
) {
  var network = Network.new(sample.layout(has_crew: true), sample.seed)
  while network.now < network.layout.end() {
    (now, listed) = (network.now, network.jobs.size)
    charges = network.sensors.map(sensor => sensor.battery.left)
    replies = network.sensors.map(sensor => sensor.battery.spent_on(:reply))
    held = network.sensors.map(sensor => sensor.queue.parcels.size)
    network.run_minute()
    for index, sensor in network.sensors {
      id = sensor.router.id
      is_changed =
        network.jobs[listed..].any(job => job.sensor == id and job.is_changed and job.at == now)
      charge: Int = if is_changed { sensor.battery.capacity } else { charges[index] }
      expect sensor.battery.left <= charge
      if is_scheduled(id, network.layout.policy.reading_every, now) {
        if sensor.queue.losses.any(loss => loss.at.minute == now and loss.cause is :never_taken) {
          // Before its turn, a sensor can only have spent its charge on replies. In its turn, it
          // only sends first if its queue is full, and at most one reading leaves before it drains.
          replied = sensor.battery.spent_on(:reply) - replies[index]
          if replied != charge {
            expect sensor.drained_at == now and held[index] + replied >= sensor.queue.capacity
            expect sensor.queue.losses.count(
              loss => loss.at.minute == now and loss.cause is :battery_drained
            ) >= sensor.queue.capacity - 1
          }
        } else {
          expect charge > 0
        }
      }
    }
  }
}
