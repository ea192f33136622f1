// Runs a forest minute by minute. It only carries messages: every decision is a node's own.
import ./layout { Layout, sensor_id, sensor_index }
import ./messages { Broadcast, Packet, Reply, is_due }
import ./policy { Minute }
import ./radio { Radio }
import ./sensor { Sensor }
import ./station { Station }

pub type Network {
  pub readonly layout: Layout,
  pub readonly station: Station,
  pub readonly sensors: List<Sensor>,
  pub readonly radio: Radio,
  now: Minute = 0,
  seasons_begun: Size = 0,
}

// Returns the forest as it stands at the end of the layout's last day.
pub fn run(layout: Layout, seed: Int) -> Network {
  var network = Network.new(layout, seed)
  while network.now < layout.end() { network.run_minute() }
  network
}

fn Network.new(layout: Layout, seed: Int) -> Network {
  sites = layout.sites
  Network {
    layout,
    station: Station.new(layout.policy),
    sensors: List.filled_by(
      sites.size,
      i => Sensor.new(sensor_id(i), layout.policy, sites[i].battery),
    ),
    radio: Radio.new(sites.size + 1, seed),
  }
}

// The nodes take turns, so transmissions never collide.
fn Network.run_minute(edit self) {
  if @layout.seasons.get(@seasons_begun) is some(season) and season.start() == @now {
    for link in season.links { @radio.set_link(link) }
    @seasons_begun += 1
  }

  if @station.broadcast(@now) is some(broadcast) { @spread(broadcast) }
  for index in 0..@sensors.size { @run_turn(index) }
  @now += 1
}

fn Network.run_turn(edit self, index: Int) {
  if is_due(sensor_id(index), @layout.policy.reading_every, @now) {
    @sensors[index].take_reading(@now)
  }

  if @sensors[index].broadcast(@now) is some(broadcast) { @spread(broadcast) }

  // This ends, since each parcel has a limited number of tries, and none arrives during the turn.
  while @sensors[index].next_packet(@now) is some(packet) {
    reply = @exchange(packet)
    @sensors[index].finish_try(reply, @now)
  }
}

fn Network.spread(edit self, broadcast: Broadcast) {
  for id in @radio.listeners(broadcast.from) {
    if id == station.id {
      @station.hear(broadcast)
    } else {
      @sensors[sensor_index(id)].hear(broadcast, @now)
    }
  }
}

// Carries a packet out and its reply back. Either can be lost, and the sender can't tell which.
fn Network.exchange(edit self, packet: Packet) -> Reply? {
  if not @radio.carries(packet.from, packet.to) { return none }
  reply = if packet.to == station.id {
    @station.receive(packet, @now)
  } else {
    try @sensors[sensor_index(packet.to)].receive(packet, @now)
  }

  if @radio.carries(packet.to, packet.from) { reply } else { none }
}
