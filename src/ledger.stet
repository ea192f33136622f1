// Works out the fate of every reading, from what the nodes hold and have logged when a run ends.
import ./layout { sensor_id }
import ./messages { Reading, is_due }
import ./network { Network }
import ./queue { Loss }
import ./routing { NodeId }
import ./sensor { Sensor }
import ./station { Arrival }

pub type Fate = delivered(Arrival) | queued(holder: NodeId) | lost(by: NodeId, loss: Loss)

pub data Entry { reading: Reading, fate: Fate }

// Lists every reading that was due, in order of time. It goes by the schedule and not by the nodes'
// records, so a reading that they had mislaid would be noticed.
pub fn entries(network: Network) -> List<Entry> {
  undelivered = undelivered_fates(network.sensors)
  var listed = List<Entry>()
  for taken_at in 0..network.layout.end() {
    for index in 0..network.sensors.size {
      origin = sensor_id(index)
      if not is_due(origin, network.layout.policy.reading_every, taken_at) { continue }
      reading = Reading { origin, taken_at }
      fate: Fate = if network.station.arrivals.get(reading) is some(arrival) {
        :delivered(arrival)
      } else {
        undelivered.get(reading)
          else panic("a reading only leaves a queue by a reply or a logged loss")
      }

      listed.push(Entry { reading, fate })
    }
  }

  listed
}

// A reading can have several copies. It's queued if any of them is, and otherwise it was lost with
// the last one.
fn undelivered_fates(sensors: [Sensor]) -> Map<Reading, Fate> {
  var fates = Map<Reading, Fate>()
  for sensor in sensors {
    for loss in sensor.queue.losses {
      if fates.get(loss.reading) is some(:lost(_, other)) and other.at > loss.at { continue }
      fates[loss.reading] = :lost(sensor.router.id, loss)
    }
  }

  for sensor in sensors {
    for parcel in sensor.queue.parcels { fates[parcel.reading] = :queued(sensor.router.id) }
  }

  fates
}
