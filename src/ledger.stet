// Works out the fate of every reading, from what the nodes hold and have logged when a run ends.
import ./layout { sensor_id }
import ./messages { Reading, is_scheduled }
import ./network { Network }
import ./queue { Loss }
import ./routing { NodeId }
import ./sensor { Sensor }
import ./station { Arrival }

pub type Fate = delivered(Arrival) | queued(holder: NodeId) | lost(by: NodeId, loss: Loss)

pub data Entry { reading: Reading, fate: Fate }

// Lists every reading that was due, in order of time. It goes by the schedule and not by the nodes'
// records, so a reading that they had mislaid would be noticed.
pub fn entries(network: Network) -> List<Entry> {
  // Each reading that was due is listed once, and no other is.
  claim every reading: Reading {
    result.count(entry => entry.reading == reading) == if was_due(network, reading) { 1 } else { 0 }
  }

  claim every entry in result { is_fate_of(network, entry.reading, entry.fate) }

  undelivered = undelivered_fates(network.sensors)
  var listed = List<Entry>()
  for taken_at in 0..network.now {
    invariant every entry in listed { is_fate_of(network, entry.reading, entry.fate) }
    invariant every reading: Reading {
      listed.count(entry => entry.reading == reading)
        == if was_due(network, reading) and reading.taken_at < taken_at { 1 } else { 0 }
    }

    for index in 0..network.sensors.size {
      invariant every entry in listed { is_fate_of(network, entry.reading, entry.fate) }
      invariant every reading: Reading {
        listed.count(entry => entry.reading == reading)
          == if was_due(network, reading)
              and (reading.taken_at < taken_at
                or (reading.taken_at == taken_at and Int(reading.origin) <= index)) {
                  1
                } else {
                  0
                }
      }

      origin = sensor_id(index)
      if not is_scheduled(origin, network.layout.policy.reading_every, taken_at) { continue }
      reading = Reading { origin, taken_at }
      prove network.accounts_for_any_due(index, taken_at)
      listed.push(Entry { reading, fate: fate_of(network, undelivered, reading) })
    }
  }

  listed
}

// The nth sensor reads n minutes in, wrapped to the period, and once in each period after that.
spec fn was_due(network: Network, reading: Reading) -> Bool {
  period = network.layout.policy.reading_every
  1 <= Int(reading.origin) <= network.sensors.size
    and reading.taken_at < network.now
    and reading.taken_at % period == Int(reading.origin) % period
}

// A reading is delivered if any copy of it arrived.
spec fn is_fate_of(network: Network, reading: Reading, fate: Fate) -> Bool {
  if network.station.arrivals.get(reading) is some(first) {
    fate is :delivered(arrival) and arrival == first
  } else {
    is_undelivered_fate_of(network.sensors, reading, fate)
  }
}

// Otherwise it's queued if any copy is held, and else lost with the last copy.
spec fn is_undelivered_fate_of(sensors: [Sensor], reading: Reading, fate: Fate) -> Bool {
  match fate {
    :delivered(_) => false
    :queued(holder) => any sensor in sensors {
      sensor.router.id == holder and sensor.queue.holds(reading)
    }
    :lost(by, loss) => loss.reading == reading
      and is_logged(sensors, by, loss)
      and every sensor in sensors {
        not sensor.queue.holds(reading)
          and every other in sensor.queue.losses { other.reading != reading or other.at <= loss.at }
      }
  }
}

spec fn is_logged(sensors: [Sensor], by: NodeId, loss: Loss) -> Bool {
  any sensor in sensors { sensor.router.id == by and sensor.queue.losses.has(loss) }
}

fn fate_of(network: Network, undelivered: Map<Reading, Fate>, reading: Reading) -> Fate {
  proved require network.station.arrivals.has(reading) or undelivered.has(reading)

  if network.station.arrivals.get(reading) is some(arrival) { return :delivered(arrival) }
  undelivered.get(reading) else panic("a reading only leaves a queue by a reply or a logged loss")
}

// A reading can have several copies. It's queued if any of them is, and otherwise it was lost with
// the last one.
fn undelivered_fates(sensors: [Sensor]) -> Map<Reading, Fate> {
  claim every reading, fate in result { is_undelivered_fate_of(sensors, reading, fate) }
  claim every reading: Reading {
    every since: Int {
      if any sensor in sensors { sensor.queue.accounts_for(reading, since) } { result.has(reading) }
    }
  }

  var fates = last_losses(sensors)
  spec lost = fates
  for at, sensor in sensors {
    invariant every reading, _ in lost { fates.has(reading) }
    invariant every done in sensors[..at] {
      every parcel in done.queue.parcels { fates.get(parcel.reading) is some(:queued(_)) }
    }

    invariant every reading, fate in fates {
      if fate is :queued(_) {
        is_undelivered_fate_of(sensors, reading, fate)
      } else {
        lost.get(reading) == fate
      }
    }

    for place, parcel in sensor.queue.parcels {
      invariant every reading, _ in lost { fates.has(reading) }
      invariant every done in sensors[..at] {
        every held in done.queue.parcels { fates.get(held.reading) is some(:queued(_)) }
      }

      invariant every done in 0..place {
        fates.get(sensor.queue.parcels[done].reading) is some(:queued(_))
      }

      invariant every reading, fate in fates {
        if fate is :queued(_) {
          is_undelivered_fate_of(sensors, reading, fate)
        } else {
          lost.get(reading) == fate
        }
      }

      fates[parcel.reading] = :queued(sensor.router.id)
    }
  }

  fates
}

// Finds the latest loss of each reading that has one.
fn last_losses(sensors: [Sensor]) -> Map<Reading, Fate> {
  claim are_logged(sensors, result)
  claim every sensor in sensors { covers(result, sensor.queue.losses) }

  var fates = Map<Reading, Fate>()
  fates.reserve(sensors.sum(sensor => sensor.queue.losses.size + sensor.queue.parcels.size))
  for at, sensor in sensors {
    invariant are_logged(sensors, fates)
    invariant every done in sensors[..at] { covers(fates, done.queue.losses) }

    for place, loss in sensor.queue.losses {
      invariant are_logged(sensors, fates)
      invariant every done in sensors[..at] { covers(fates, done.queue.losses) }
      invariant covers(fates, sensor.queue.losses[..place])

      if fates.get(loss.reading) is some(:lost(_, other)) and other.at > loss.at { continue }
      fates[loss.reading] = :lost(sensor.router.id, loss)
    }
  }

  fates
}

spec fn are_logged(sensors: [Sensor], fates: Map<Reading, Fate>) -> Bool {
  every reading, fate in fates {
    fate is :lost(by, loss) and loss.reading == reading and is_logged(sensors, by, loss)
  }
}

// Each of these losses is listed, or one of the same reading that's at least as late.
spec fn covers(fates: Map<Reading, Fate>, losses: [Loss]) -> Bool {
  every loss in losses {
    fates.get(loss.reading) is some(:lost(_, last)) and last.at >= loss.at
  }
}
