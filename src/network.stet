// Runs a forest minute by minute. It keeps the time, carries messages, sends the crew, and orders
// the steps of a sensor's turn, which decides when a reading waits for room. What a node does at
// each step is its own decision.
import ./crew { Job }
import ./layout { Layout, Trip, sensor_id, sensor_index }
import ./messages { Broadcast, Packet, Reading, Reply, is_scheduled }
import ./policy { Instant, Minute, minutes_per_day }
import ./radio { Radio }
import ./sensor { Sensor }
import ./station { Station }

pub type Network {
  pub readonly layout: Layout,
  pub readonly station: Station,
  pub readonly sensors: List<Sensor>,
  pub readonly radio: Radio,
  pub readonly now: Minute = 0,
  pub readonly jobs: List<Job> = [],  // By time, and then in the layout's order.
  steps: Size = 0,                    // The instants that have been handed out.
  seasons_begun: Size = 0,
}
  claim every index, sensor in @sensors { sensor.router.id == sensor_id(index) }

  // No reading that has been due is missing from the whole forest, whatever the radio did.
  claim every index in 0..@sensors.size {
    every taken_at in 0..@now { @accounts_for_any_due(index, taken_at) }
  }

  // All the charge that a battery has gained is what was missing from it at its listed changes.
  claim every sensor in @sensors {
    sensor.battery.added
      == @jobs.sum(job => job.charge_added(sensor.router.id, sensor.battery.capacity))
  }

// The reading is at the station or in a queue, or is logged as lost in the minute `since` or later.
pub spec fn Network.accounts_for(self, reading: Reading, since: Int) -> Bool {
  @station.arrivals.has(reading)
    or any sensor in @sensors { sensor.queue.accounts_for(reading, since) }
}

// This is what each queue's `keeps_track_of` adds up to, since a reading that's handed on turns up
// elsewhere. No loss in `before` is forgotten, and each reading that was in a queue then has
// arrived, is still in one, or was logged as lost no earlier.
spec fn Network.keeps_track_of(self, before: Network) -> Bool {
  every reading: Reading {
    every since: Int {
      if since <= before.now and before.accounts_for(reading, since) {
        @accounts_for(reading, since)
      }
    }
  }
}

// The same, within one minute of the same forest.
spec fn Network.carries_on_from(self, before: Network) -> Bool {
  @now == before.now
    and @layout == before.layout
    and @sensors.size == before.sensors.size
    and @keeps_track_of(before)
}

// If the sensor had a reading due at this time, it's accounted for.
pub spec fn Network.accounts_for_any_due(self, index: Int, taken_at: Minute) -> Bool {
  if 0 <= index < @sensors.size
      and is_scheduled(sensor_id(index), @layout.policy.reading_every, taken_at) {
    @accounts_for(Reading { origin: sensor_id(index), taken_at }, since: taken_at)
  }
}

spec fn Network.lists_change(self, index: Int, at: Minute) -> Bool {
  any job in @jobs {
    job.is_changed and Int(job.sensor) == index + 1 and job.at == at
  }
}

spec fn Network.has_gained_no_charge(self, before: Network) -> Bool {
  @jobs == before.jobs
    and @sensors.size == before.sensors.size
    and every index, sensor in @sensors {
      sensor.battery.left <= before.sensors[index].battery.left
    }
}

// Returns the forest as it stands at the end of the layout's last day.
pub fn run(layout: Layout, seed: Int) -> Network {
  claim terminates
  claim result.layout == layout
    and result.now == layout.days * 24 * 60
    and result.sensors.size == layout.sites.size

  var network = Network.new(layout, seed)
  while network.now < layout.end() {
    decreases layout.end() - network.now

    network.run_minute()
  }

  network
}

fn Network.new(layout: Layout, seed: Int) -> Network {
  sites = layout.sites
  Network {
    layout,
    station: Station.new(layout.policy),
    sensors: List.filled_by(
      sites.size,
      i => Sensor.new(sensor_id(i), layout.policy, sites[i].battery),
    ),
    radio: Radio.new(sites.size + 1, seed),
  }
}

// The nodes take turns, so transmissions never collide.
fn Network.run_minute(edit self) {
  claim @now == old @now + 1 and @layout == old @layout and @sensors.size == old @sensors.size
  claim @keeps_track_of(old self)

  // Charge only rises in a minute for which its change is listed.
  claim every index, sensor in @sensors {
    sensor.battery.left <= old @sensors[index].battery.left or @lists_change(index, old @now)
  }

  if @layout.seasons.get(@seasons_begun) is some(season) and season.start() == @now {
    for link in season.links { @radio.set_link(link) }
    @seasons_begun += 1
  }

  if @now % minutes_per_day == crew.minute_of_day
      and @layout.trips.get(@now / minutes_per_day + 1) is some(trip) {
    @send_crew(trip)
  }

  if @station.broadcast(@now) is some(broadcast) { @spread(broadcast) }
  for index in 0..@sensors.size {
    invariant every done in 0..index { @accounts_for_any_due(done, @now) }

    @run_turn(index)
  }

  @now += 1
}

fn Network.send_crew(edit self, trip: Trip) {
  claim @carries_on_from(old self)
  claim every index, sensor in @sensors {
    identical(sensor, old @sensors[index]) or @lists_change(index, @now)
  }

  batteries = @sensors.map(sensor => crew.inspect(sensor, @now))
  for job in crew.plan(trip, batteries, @now) {
    if job.is_changed { @sensors[sensor_index(job.sensor)].change_battery(@now) }
    @jobs.push(job)
  }
}

// A sensor takes any reading that's due, broadcasts, and sends its packets. If its queue is full,
// the reading waits until it has broadcast and tried to make room.
fn Network.run_turn(edit self, index: Int) {
  claim @carries_on_from(old self) and @accounts_for_any_due(index, @now)
  claim @has_gained_no_charge(old self)

  // Only what a sensor offers goes on the air, and each try is paid for.
  claim before Network.spread(_, sent) {
    last Sensor.broadcast returned some(offered) and offered == sent
  }

  claim before Network.exchange(_, sent) {
    last Sensor.next_packet returned some(offered) and offered == sent
  }

  claim Network.spread.calls.size <= 1
  claim Network.exchange.calls.size == Sensor.finish_try.calls.size

  // A reading that's due is taken or lost just once, and nothing is sent first if it has room.
  spec has_reading = is_scheduled(sensor_id(index), old @layout.policy.reading_every, old @now)
  claim Sensor.take_reading.calls.size == if has_reading { 1 } else { 0 }
  claim before Sensor.broadcast(sensor, _) {
    not has_reading or Sensor.take_reading called or sensor.queue.is_full()
  }

  claim before Sensor.next_packet(sensor, _) {
    Sensor.broadcast called
      and (not has_reading or Sensor.take_reading called or sensor.queue.is_full())
  }

  // A full queue only loses it after any beacon, and then only if the sensor has no parent, is in
  // a route check, or has just been refused.
  claim before Sensor.take_reading(sensor, _) {
    not sensor.queue.is_full()
      or (Sensor.broadcast called
        and (sensor.router.parent is none
          or sensor.is_checking(old @sensors[index], old @now)
          or (last Network.exchange returned some(reply) and not reply.is_accepted)))
  }

  // The sensor sends all that it can, including the new reading.
  claim @sensors[index].next_packet(@now) is none

  is_reading_due = is_scheduled(sensor_id(index), @layout.policy.reading_every, @now)
  needs_room = is_reading_due and @sensors[index].queue.is_full()
  if needs_room {
    @send_broadcast(index)
    @send_packets(index, until: :has_room)
  }

  if is_reading_due { @take_reading(index) }
  if not needs_room { @send_broadcast(index) }
  @send_packets(index, until: :has_sent_all)
}

fn Network.take_reading(edit self, index: Int) {
  claim @carries_on_from(old self) and @accounts_for_any_due(index, @now)
  claim @has_gained_no_charge(old self)

  @sensors[index].take_reading(@next_instant())
}

// Sends any beacon, question or answer that the sensor has in this minute.
fn Network.send_broadcast(edit self, index: Int) {
  claim @carries_on_from(old self)
  claim @has_gained_no_charge(old self)
  claim Network.spread.calls.size <= 1

  if @sensors[index].broadcast(@next_instant()) is some(broadcast) { @spread(broadcast) }
}

type Goal = has_room | has_sent_all

// Makes tries until the goal is met, or the sensor offers no packet. One that's in a route check
// offers none even to make room, since its queue may hold the packet that began the check.
fn Network.send_packets(edit self, index: Int, until: Goal) {
  proved require 0 <= index < @sensors.size
  claim @carries_on_from(old self)
  claim @has_gained_no_charge(old self)
  claim Network.exchange.calls.size == Sensor.finish_try.calls.size
  claim before Network.exchange(_, sent) {
    last Sensor.next_packet returned some(offered) and offered == sent
  }

  // It stops at its goal, and no sooner.
  claim before Sensor.next_packet(sensor, _) { until is :has_sent_all or sensor.queue.is_full() }
  claim @sensors[index].next_packet(@now) is none
    or (until is :has_room and not @sensors[index].queue.is_full())

  // This ends soon, since each parcel has a limited number of tries, and none arrives meanwhile.
  while (until is :has_sent_all or @sensors[index].queue.is_full())
      and @sensors[index].next_packet(@now) is some(packet) {
    // Only a refusal starts a wait here.
    invariant @sensors[index].wait_end() <= max(@now, old @sensors[index].wait_end())
      or (last Network.exchange returned some(reply) and not reply.is_accepted)
    decreases @sensors[index].battery.left

    @make_try(index, packet)
  }
}

// Sends a sensor's next packet, and tells the sensor what came of it.
fn Network.make_try(edit self, index: Int, packet: Packet) {
  proved require 0 <= index < @sensors.size
    and @sensors[index].queue.parcels.first() == packet.parcel
  require packet.to != sensor_id(index)
  claim @carries_on_from(old self)
  claim @has_gained_no_charge(old self)
  claim @sensors[index].battery.left < old @sensors[index].battery.left

  reply = @exchange(packet)
  @sensors[index].finish_try(reply, @next_instant())
}

// Returns a later instant at each call. Every step in which a sensor can lose a reading gets its
// own, so the sensors' logs show which of two copies went last.
fn Network.next_instant(edit self) -> Instant {
  @steps += 1
  Instant { minute: @now, step: @steps }
}

fn Network.spread(edit self, broadcast: Broadcast) {
  claim @carries_on_from(old self)
  claim @has_gained_no_charge(old self)

  for id in @radio.listeners(broadcast.from) {
    if id == station.id {
      @station.hear(broadcast)
    } else {
      @sensors[sensor_index(id)].hear(broadcast, @now)
    }
  }
}

// Carries a packet out and its reply back. Either can be lost, and the sender can't tell which.
fn Network.exchange(edit self, packet: Packet) -> Reply? {
  claim @carries_on_from(old self)
  claim every index, sensor in @sensors { sensor.keeps_first(old @sensors[index]) }
  claim every index, sensor in @sensors { sensor.battery.left <= old @sensors[index].battery.left }
  claim if result?.is_accepted == true {
    @station.arrivals.has(packet.parcel.reading)
      or @sensors[sensor_index(packet.to)].queue.accounts_for(packet.parcel.reading, since: @now)
  }

  if not @radio.carries(packet.from, packet.to) { return none }
  reply = if packet.to == station.id {
    @station.receive(packet, @now)
  } else {
    try @sensors[sensor_index(packet.to)].receive(packet, @next_instant())
  }

  if @radio.carries(packet.to, packet.from) { reply } else { none }
}
