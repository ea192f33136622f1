// The rules that each sensor follows.
import ./battery { Battery, Use }
import ./link { Cost }
import ./messages { Broadcast, Packet, Parcel, Reading, Reply, is_scheduled }
import ./policy { Instant, Minute, Policy }
import ./queue { Loss, Queue }
import ./routing { NodeId, Route, Router }

// How long a sensor waits after its parent has refused a parcel.
const refusal_wait_minutes = 1

// How long a sensor waits after its question. By then, every neighbor has had a turn to answer.
const answer_wait_minutes = 2

// A packet that set off a route check. `own_cost` is none if the sensor had no route.
pub data Check { at: Minute, sender: NodeId, sender_cost: Cost, own_cost: Cost?, was_parent: Bool }

pub type Sensor {
  pub readonly router: Router,
  pub readonly battery: Battery,
  pub readonly queue: Queue,
  pub readonly drained_at: Minute? = none,
  pub readonly checks: List<Check> = [],
  owes_question: Bool = false,
  owes_answer: Bool = false,
  paused_until: Minute = 0,
  last_accepted: Map<NodeId, Parcel> = Map(),  // From each sender, to recognize a repeat.
  heard: List<NodeId> = [],                    // The nodes for the next beacon to echo.
  echoed_by: List<NodeId> = [],                // The nodes that have echoed the last beacon.
}
  claim if @battery.is_drained() { @queue.parcels.is_empty() and @queue.misses == 0 }
  claim @queue.capacity == @router.policy.queue_size
  claim (@drained_at is not none) == @battery.is_drained()

  // A sensor keeps its name and settings. Only sending uses its charge, and only a change adds any.
  claim every pub method {
    @router.id == old @router.id and @router.policy == old @router.policy
  }
  claim every pub method except [broadcast, finish_try, receive, change_battery] {
    @battery == old @battery
  }

  // The rules for parents hold of each whole step, even one that updates the router twice.
  claim @router.is_settled()
  claim @router.has_noted_edition()
  claim every pub method { @router.keeps_margin(old @router) }

  // No reading vanishes. `finish_try` claims the same, and names the one that it hands on.
  claim every pub method except [finish_try] { @queue.keeps_track_of(old @queue, handed_on: none) }

  // Until a try passes it on, the oldest reading stays first.
  claim every pub method except [finish_try] { @keeps_first(old self) }

  // The reason that each new loss states is true.
  claim every pub method {
    every at in old @queue.losses.size..@queue.losses.size {
      @bears_out(@queue.losses[at], old self)
    }
  }

  // Only a try counts against a reading's tries.
  claim every pub method except [finish_try] {
    @queue.misses == old @queue.misses or @battery.is_drained()
  }

  // Nothing cuts a route check short: only `broadcast` settles a question, and a wait never
  // shrinks. `change_battery` has its own claims, since a drained sensor restarts, with no data.
  claim every pub method except [broadcast, change_battery] {
    if old @owes_question { @owes_question }
  }
  claim every pub method except [change_battery] { @paused_until >= old @paused_until }

  // A wait only follows the sensor's own question, or a refusal.
  claim every pub method except [broadcast, finish_try, change_battery] {
    @paused_until == old @paused_until
  }

  // Only a packet starts a route check, and only a broadcast settles an answer that's owed.
  claim every pub method except [receive] {
    @checks == old @checks and (old @owes_question or not @owes_question)
  }
  claim every pub method except [broadcast, change_battery] {
    if old @owes_answer { @owes_answer }
  }

pub fn Sensor.new(id: NodeId, policy: Policy, battery: Battery) -> Sensor {
  Sensor {
    router: Router.new(id, policy),
    battery,
    queue: Queue.new(policy.queue_size),
    drained_at: if battery.is_drained() { 0 } else { none },
  }
}

// Says that one transmission was paid for since `before`, and that the time was noted if it took
// the last of the charge.
spec fn Sensor.has_paid(self, before: Sensor, use: Use, now: Minute) -> Bool {
  @battery.has_paid(before.battery, use) and (@battery.left > 0 or @drained_at == now)
}

// Says that the first parcel hasn't been overtaken since `before`.
pub spec fn Sensor.keeps_first(self, before: Sensor) -> Bool {
  before.queue.parcels.is_empty()
    or @queue.parcels.is_empty()
    or @queue.parcels[0] == before.queue.parcels[0]
}

pub spec fn Sensor.wait_end(self) -> Minute { @paused_until }

// Says that a route check holds the sensor's data in the turn that it began as `before`. A wait
// that lasts into a turn follows a question, since a refusal's ends with its own minute.
pub spec fn Sensor.is_checking(self, before: Sensor, now: Minute) -> Bool {
  @owes_question or before.owes_question or now < before.paused_until
}

// Says that the loss's cause is what happened in the step from `before` to now.
spec fn Sensor.bears_out(self, loss: Loss, before: Sensor) -> Bool {
  is_new = loss.reading.origin == @router.id and loss.reading.taken_at == loss.at.minute
  match loss.cause {
    :never_taken => is_new and before.battery.left == 0
    :queue_full => is_new and before.queue.parcels.size == @router.policy.queue_size
    :battery_drained =>
      before.battery.left > 0 and @battery.left == 0 and @drained_at == loss.at.minute
    :out_of_tries => before.queue.parcels.first()?.reading == loss.reading
      and before.queue.misses + 1 >= @router.policy.max_tries
  }
}

// Says that this is the router's route, with the surcharge exactly if the battery is nearly
// drained. A message is written before it's paid for, so its claim passes the battery as it was.
spec fn Sensor.advertises(self, sent: Route?, battery: Battery) -> Bool {
  route = @router.route() else return sent is none
  is_low = battery.left * 100 <= battery.capacity * @router.policy.low_battery
  sent is some(advertised)
    and advertised.parent == route.parent
    and advertised.hops == route.hops
    and advertised.edition == route.edition
    and advertised.cost.units
      == route.cost.units + if is_low { @router.policy.surcharge.units } else { 0 }
}

// Returns the route that this sensor advertises. A nearly drained one makes itself look dearer, so
// that its neighbors go around it if they can.
pub fn Sensor.route(self) -> Route? {
  claim @advertises(result, @battery)

  var route = try @router.route()
  if @battery.is_at_most(@router.policy.low_battery) { route.cost += @router.policy.surcharge }
  route
}

// Returns what the sensor broadcasts in this minute. One broadcast can be a beacon, a question and
// an answer all at once.
pub fn Sensor.broadcast(edit self, now: Instant) -> Broadcast? {
  claim @queue.has_dated_losses(old @queue, now)
  claim if result is some(sent) {
    @has_paid(old self, if sent.beacon is none { :route_check } else { :beacon }, now.minute)
  } else {
    @battery == old @battery
  }

  claim if result is some(sent) {
    sent.from == @router.id and @advertises(sent.route, old @battery)
  }

  // A beacon counts as a try on every link, and its echoes are used just once.
  claim @router.has_dated_switches(old @router, now.minute)
  claim @router.has_news_of(old @router)
  claim if result?.beacon is some(echoes) {
    @router.has_scored_beacon(old @router, old @echoed_by)
      and @echoed_by == []
      and echoes == old @heard
      and @heard == []
  } else {
    @router.has_links_of(old @router)
  }

  // A sensor with charge asks or answers at its next turn, and an asker waits just two minutes.
  claim if old @owes_question and not (old @battery).is_drained() { result?.is_question == true }
  claim if old @owes_answer and not (old @battery).is_drained() { result is not none }
  claim if result is not none { not @owes_question and not @owes_answer }
  claim @paused_until
    == if result?.is_question == true {
      max(old @paused_until, now.minute + 2)
    } else {
      old @paused_until
    }

  claim if result is some(sent) { sent.is_question == old @owes_question }
  claim if old @owes_question and not @owes_question {
    result?.is_question == true and @paused_until >= now.minute + 2
  }

  is_beacon = is_scheduled(@router.id, @router.policy.beacon_every, now.minute)
  if @battery.is_drained() or not (is_beacon or @owes_question or @owes_answer) { return none }
  beacon: List<NodeId>? = if is_beacon { @end_beacon_period(now.minute) } else { none }
  broadcast = Broadcast { from: @router.id, route: @route(), beacon, is_question: @owes_question }
  if @owes_question { @pause_until(now.minute + answer_wait_minutes) }
  @owes_question = false
  @owes_answer = false
  @pay_for(if is_beacon { :beacon } else { :route_check }, now)
  broadcast
}

// Scores the last beacon by its echoes, and returns the nodes for the next one to echo.
fn Sensor.end_beacon_period(edit self, now: Minute) -> List<NodeId> {
  @router.record_beacon(@echoed_by, now)
  @echoed_by.clear()
  replace(edit @heard, [])
}

pub fn Sensor.hear(edit self, broadcast: Broadcast, now: Minute) {
  claim identical(@queue, old @queue)
  claim @router.has_dated_switches(old @router, now)
  claim @router.has_links_of(old @router)
  claim if not @battery.is_drained() {
    @router.has_heard(old @router, broadcast.from, broadcast.route)
  }

  claim if broadcast.is_question and not @battery.is_drained() { @owes_answer }

  // A link counts as working only if the neighbor's beacon says that it heard this sensor's.
  claim @heard
    == if not @battery.is_drained() and broadcast.beacon is not none {
      old @heard + [broadcast.from]
    } else {
      old @heard
    }

  claim @echoed_by
    == if not @battery.is_drained() and broadcast.beacon?.has(@router.id) == true {
      old @echoed_by + [broadcast.from]
    } else {
      old @echoed_by
    }

  if @battery.is_drained() { return }
  @router.hear(broadcast.from, broadcast.route, now)
  if broadcast.is_question { @owes_answer = true }
  if broadcast.beacon is some(echoes) {
    @heard.push(broadcast.from)
    if echoes.has(@router.id) { @echoed_by.push(broadcast.from) }
  }
}

pub fn Sensor.take_reading(edit self, now: Instant) {
  claim @queue.accounts_for(Reading { origin: @router.id, taken_at: now.minute }, since: now.minute)
  claim @queue.has_dated_losses(old @queue, now)
  claim identical(@router, old @router)

  // With charge and room, the reading joins the end of the queue.
  claim if @battery.left > 0 and old @queue.parcels.size < @router.policy.queue_size {
    @queue.losses == old @queue.losses
      and @queue.parcels.items()
        == (old @queue.parcels).items()
          + [Parcel { reading: Reading { origin: @router.id, taken_at: now.minute }, hops: 0 }]
  }

  reading = Reading { origin: @router.id, taken_at: now.minute }
  if @battery.is_drained() {
    @queue.log_loss(reading, :never_taken, now)
  } else if @queue.is_full() {
    @queue.log_loss(reading, :queue_full, now)
  } else {
    @queue.push(Parcel { reading, hops: 0 })
  }
}

// Returns the packet that the sensor would try now. Once it's sent, call `finish_try`.
pub fn Sensor.next_packet(self, now: Minute) -> Packet? {
  claim (result is none)
    == (@owes_question
      or now < @paused_until
      or @queue.parcels.is_empty()
      or @router.parent is none)
  claim if result is some(packet) {
    not @battery.is_drained()
      and packet.from == @router.id
      and packet.to == @router.parent
      and packet.route == @route()
      and packet.parcel == @queue.parcels.first()
  }

  if @owes_question or now < @paused_until { return none }
  parcel = try @queue.parcels.first()
  Packet { from: @router.id, to: try @router.parent, route: try @route(), parcel }
}

// Takes in the outcome of sending `next_packet`. The reply is none if it or the packet was lost.
pub fn Sensor.finish_try(edit self, reply: Reply?, now: Instant) {
  require not @queue.parcels.is_empty()
  claim @has_paid(old self, :data_try, now.minute)

  claim @paused_until
    == if reply?.is_accepted == false {
      max(old @paused_until, now.minute + 1)
    } else {
      old @paused_until
    }

  // The try counts on the parent's link, and a reply brings the parent's latest route.
  claim @router.has_dated_switches(old @router, now.minute)
  claim old @router.parent is some(to)
    and @router.has_tried(old @router, to, reply is not none)
    and if reply is some(answer) {
      @router.has_heard(old @router, to, answer.route)
    } else {
      @router.has_news_of(old @router)
    }

  // `misses` counts unanswered tries in a row, and the last one that's allowed loses the reading.
  claim if reply is none and old @queue.misses + 1 >= @router.policy.max_tries {
    @queue.misses == 0
      and @queue.losses.get(old @queue.losses.size)
        == Loss { reading: old @queue.parcels[0].reading, at: now, cause: :out_of_tries }
  } else {
    @battery.is_drained()
      or (@queue.losses == old @queue.losses
        and @queue.misses == if reply is none { old @queue.misses + 1 } else { 0 })
  }

  claim if reply is not none {
    every at in old @queue.losses.size..@queue.losses.size {
      @queue.losses[at].cause is :battery_drained
    }
  }

  // Only the reading that the parent accepted may go without a trace.
  claim @queue.keeps_track_of(
    old @queue,
    handed_on: if reply?.is_accepted == true { old @queue.parcels[0].reading } else { none },
  )
  claim @queue.has_dated_losses(old @queue, now)

  parent = @router.parent else panic("a packet is only sent to a parent")
  @router.record_try(parent, reply is not none, now.minute)
  if reply is some(answer) {
    @router.hear(parent, answer.route, now.minute)
    if answer.is_accepted {
      @queue.pass_on_first()
    } else {
      @queue.record_refusal()
      @pause_until(now.minute + refusal_wait_minutes)
    }
  } else {
    @queue.record_miss(@router.policy.max_tries, now)
  }

  @pay_for(:data_try, now)
}

// Takes in a packet, and returns the reply.
pub fn Sensor.receive(edit self, packet: Packet, now: Instant) -> Reply? {
  claim (result is none) == (old @battery).is_drained()
  claim if result is none {
    @battery == old @battery
  } else {
    @has_paid(old self, :reply, now.minute)
  }

  // A sender gives up its copy once it's accepted, so this sensor has to have one to go on with,
  // or lose that just now, with its battery.
  claim if result?.is_accepted == true {
    @queue.accounts_for(packet.parcel.reading, since: now.minute)
  }

  claim @queue.has_dated_losses(old @queue, now)

  // A sender's repeat of what's still here isn't queued twice, whoever else has sent in between.
  claim if old @last_accepted.get(packet.from) == packet.parcel
      and (old @queue).holds(packet.parcel.reading) {
    @queue.parcels.size <= old @queue.parcels.size
  }

  claim every sender: NodeId {
    @last_accepted.get(sender)
      == if sender == packet.from and result?.is_accepted == true {
        packet.parcel
      } else {
        old @last_accepted.get(sender)
      }
  }

  // A packet is refused only for want of room.
  claim if result?.is_accepted == false { old @queue.parcels.size == @router.policy.queue_size }

  // Data carries costs both ways: the sensor learns the sender's route, and replies with its own.
  claim @router.has_dated_switches(old @router, now.minute)
  claim @router.has_links_of(old @router)
  claim if result is some(reply) {
    @router.has_heard(old @router, packet.from, packet.route)
      and @advertises(reply.route, old @battery)
  }

  // A sender whose route comes through this sensor doesn't stay its parent, to get the packet back.
  claim if result is not none and packet.route.parent == @router.id {
    @router.parent != packet.from
  }

  // A packet from a supposedly cheaper node starts a route check, and no other packet does.
  claim if result is not none {
    if (old self).route() is some(own)
        and own.cost < packet.route.cost
        and own.parent != packet.from {
      @owes_question == old @owes_question
    } else {
      @owes_question
    }
  }

  // A packet only goes on unchecked if it's going downhill: the route that it would leave by is
  // cheaper than the one that it came with, and isn't one that it has just made the sensor take.
  claim if result is not none and not @owes_question {
    @router.route() is some(onward)
      and onward.cost < packet.route.cost
      and (packet.route.parent != @router.id or @router.parent == old @router.parent)
  }

  // Each check is logged once, with the two costs that set it off.
  claim @checks
    == if @owes_question and not old @owes_question {
      old @checks + [
        Check {
          at: now.minute,
          sender: packet.from,
          sender_cost: packet.route.cost,
          own_cost: (old self).route()?.cost,
          was_parent: old @router.parent == packet.from,
        },
      ]
    } else {
      old @checks
    }

  if @battery.is_drained() { return none }
  @check_sender(packet, now.minute)
  @router.hear(packet.from, packet.route, now.minute)
  is_accepted = @accept(packet)
  reply = Reply { route: @route(), is_accepted }
  @pay_for(:reply, now)
  reply
}

// Costs fall at every hop toward the station. If they don't, someone's news is stale, and the
// packet may be in a loop. The parent is supposed to be cheaper, whatever its packet says.
fn Sensor.check_sender(edit self, packet: Packet, now: Minute) {
  own_cost = @route()?.cost
  was_parent = @router.parent == packet.from
  is_downhill = not was_parent and own_cost is some(cost) and cost < packet.route.cost
  if is_downhill or @owes_question { return }
  @owes_question = true
  @checks.push(Check {
    at: now,
    sender: packet.from,
    sender_cost: packet.route.cost,
    own_cost,
    was_parent,
  })
}

fn Sensor.pause_until(edit self, end: Minute) { @paused_until = max(@paused_until, end) }

fn Sensor.accept(edit self, packet: Packet) -> Bool {
  proved require not @battery.is_drained()

  // A sender that missed the reply tries the same parcel again. One that comes back around a loop
  // has made more hops, so it isn't mistaken for a repeat and thrown away. Nor is a repeat
  // whose first copy has left, since that may have been lost, here or further on.
  is_repeat = @last_accepted.get(packet.from) == packet.parcel
  if is_repeat and @queue.has_copy_of(packet.parcel.reading) { return true }
  if @queue.is_full() { return false }
  @last_accepted[packet.from] = packet.parcel
  @queue.push(Parcel { ..packet.parcel, hops: packet.parcel.hops + 1 })
  true
}

fn Sensor.pay_for(edit self, use: Use, now: Instant) {
  proved require not @battery.is_drained()

  @battery.spend(use)
  if @battery.is_drained() {
    @drained_at = now.minute
    @queue.lose_all(:battery_drained, now)
  }
}

// Fills the battery, and restarts the sensor if it had drained.
pub fn Sensor.change_battery(edit self, now: Minute) {
  claim @battery.is_change_of(old @battery, now)
  claim identical(@queue, old @queue)

  // A sensor that still has charge keeps all that it knows, and a drained one is as on day 1.
  claim if old @battery.left > 0 {
    identical(self, Sensor { ..old self, battery: @battery })
  } else {
    @router.has_restarted(old @router, now)
      and not @owes_question
      and not @owes_answer
      and @paused_until == 0
      and @last_accepted.is_empty()
      and @heard == []
      and @echoed_by == []
  }

  if @battery.is_drained() {
    @router.restart(now)
    @drained_at = none
    @owes_question = false
    @owes_answer = false
    @paused_until = 0
    @last_accepted.clear()
    @heard.clear()
    @echoed_by.clear()
  }

  @battery.change(now)
}
