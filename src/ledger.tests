import ./battery { Battery }
import ./forests { Forest }
import ./helpers { layout_of }
import ./layout { Layout }
import ./messages { Packet, Parcel }
import ./policy { Instant, Policy }
import ./routing { Route }

fn fates(lines: Str) -> List<Fate> {
  entries(network.run(layout_of(lines), 1)).map(entry => entry.fate)
}

test "a stranded sensor queues what fits, and loses the rest" {
  reading = Reading { origin: NodeId(1), taken_at: 721 }
  expect fates("station s; sensor a 999; set days 1; set reading-every 720; set queue 1")
      is [:queued(holder), :lost(by, loss)]
    and (holder, by) == (NodeId(1), NodeId(1))
    and (loss.reading, loss.at.minute, loss.cause) == (reading, 721, :queue_full)
}

test "a drained battery loses what was queued and what was still to come" {
  causes = fates("station s; sensor a 5; set days 1; set reading-every 720")
    .map(fate => if fate is :lost(_, loss) { "{loss.cause.name} {loss.at.minute}" } else { "" })
  expect causes == ["battery_drained 121", "never_taken 721"]
}

test "a reading that its sender gave up on is still delivered if only the reply was lost" {
  layout = layout_of("station s; sensor a 9999; set days 3; set tries 1; link a s 100% 60%")
  forest = network.run(layout, 1)
  expect forest.sensors[0].queue.losses.size > 10
  expect entries(forest).all(entry => entry.fate is :delivered(_))
}

test "a reading with two lost copies is listed with the later loss, in either order" {
  reading = Reading { origin: NodeId(1), taken_at: 1 }
  earlier = Instant { minute: each(5, 9), step: 1 }
  later = Instant { minute: 9, step: 2 }
  (first, second, last_loser) = each((earlier, later, 2), (later, earlier, 1))
  expect undelivered_fates([loser(1, first), loser(2, second)]).get(reading)
      is some(:lost(by, loss))
    and by == NodeId(last_loser)
    and loss.at == later
}

test "a copy that outlasts its relay's by a few tries is the last one" {
  // r drains on its first reply, which c can't hear, and c tries four more times.
  listed = fates("""
    set days 2; set tries 5; set reading-every 1440
    station s; sensor c 9999; sensor r 9999 52
    link s r 100%; link r c 100%
    season storm 2; link c r 100% 0%
    """)
  expect listed[2] is :lost(by, loss) and by == NodeId(1) and loss.cause == :out_of_tries
}

// A sensor whose last unit of charge went on accepting the first sensor's first reading.
fn loser(id: Int, now: Instant) -> Sensor {
  var sensor = Sensor.new(NodeId(id), Policy { max_hops: 2 }, Battery.new(1, 1))
  parcel = Parcel { reading: Reading { origin: NodeId(1), taken_at: 1 }, hops: 1 }
  route = Route { cost: 9, hops: 2, parent: NodeId(id), edition: 1 }
  _ = sensor.receive(Packet { from: NodeId(3), to: NodeId(id), route, parcel }, now)
  sensor
}

test "in any forest, each reading is listed once, with a fate that the nodes bear out" (
  sample: Forest,
) {
  forest = network.run(sample.layout(has_crew: each(false, true)), sample.seed)
  listed = entries(forest)
  expect listed.size == 5 * 3 * 32
    and Set.of(listed.map(entry => entry.reading)).size == listed.size
  expect listed.count(entry => entry.fate is :delivered(_)) == forest.station.arrivals.size
  for entry in listed {
    reading = entry.reading
    holders = forest.sensors.filter_map(sensor => {
      if sensor.queue.parcels.any(parcel => parcel.reading == reading) {
        sensor.router.id
      } else {
        none
      }
    })

    match entry.fate {
      :delivered(arrival) => expect arrival.at >= reading.taken_at and arrival.hops >= 1
      :queued(holder) => expect holders.has(holder)
      :lost(by, loss) => {
        expect holders == [] and loss.reading == reading
        expect forest.sensors[Int(by) - 1].queue.losses.has(loss)

        // No other sensor's loss ties with it, so the layout's order never decides.
        for sensor in forest.sensors {
          for other in sensor.queue.losses {
            if other.reading != reading { continue }
            expect other.at < loss.at or (other.at == loss.at and sensor.router.id == by)
          }
        }
      }
    }
  }
}

test "with charge, room and tries to spare, no change in the links loses a reading" (
  sample: Forest,
) {
  layout = Forest { ..sample, supplies: [:ample; 5] }.layout()
  roomy = Layout { ..layout, policy: Policy { ..layout.policy, queue_size: 9999, max_tries: 9999 } }
  expect entries(network.run(roomy, sample.seed)).all(entry => entry.fate is not :lost(_, _))
}
