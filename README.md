# Forest Readings Find Their Way

Simulates soil moisture sensors that pass their readings to a station over unreliable radio links. Each sensor learns how many tries its links take, adds its neighbors' advertised costs, and picks a parent. From a layout, batteries and seasonal link changes, the command reports parent switches, battery use and the fate of every reading.

    stet build -o tmp/forest
    tmp/forest examples/watershed.txt --summary    # just the tables
    tmp/forest examples/watershed.txt --seed 2     # and each switch, route check and reading

With no file, it reads the layout from standard input. It exits with 1 for a mistake in the layout, 2 for a wrong option or a file that can't be read, and 3 if the report couldn't be written. A year of 100 sensors takes about 2 seconds and 100 MB.

## The layout

    set days 90
    station lodge
    sensor fir 50000           # a battery that's good for 50,000 transmissions
    sensor oak 50000 15000     # the same, with 15,000 left in it
    link lodge fir 90%         # the chance that a transmission gets through
    link lodge oak 80% 60%     # from lodge to oak, and back
    link fir oak 95%
    season leaf-out 30         # the links below change on day 30
    link lodge oak 30%

Declare a node before you link it, and list the seasons in order. A link stays as it is until a later season sets it again, and `0%` cuts it.

| `set` | Default | Meaning |
|-|-|-|
| `days` | 30 | The length of the run |
| `reading-every` | 60 | Minutes between a sensor's readings |
| `beacon-every` | 30 | Minutes between a node's beacons |
| `margin` | 1.5 | A new parent has to save more tries than this |
| `low-battery` | 20% | At or below this share of its capacity, a sensor is nearly drained |
| `surcharge` | 10 | The tries that a nearly drained sensor adds to its advertised cost |
| `queue` | 32 | The readings that a sensor can hold |
| `tries` | 30 | Unanswered tries in a row before a reading is given up |
| `max-hops` | the number of sensors | A longer route is taken for a loop. Sensors that are cut off spend charge until they've counted up to it, so in a large forest, set it a little above the longest real route |

## What a sensor does

- **It learns its links.** A try counts only if the packet and its reply both get through. Beacons echo the beacons that their sender heard, so links that carry no data are measured too.
- **It picks the cheapest parent,** and leaves a working one only for an improvement greater than the margin.
- **It checks its route** when a packet comes from a node that claims a cost no higher than its own. It holds all data, asks its neighbors for their routes, and goes on two minutes later.
- **It holds readings** while it has no route, or its parent's queue is full.

A reading ends up delivered, queued, or lost because a queue was full, it ran out of tries, the battery holding it drained, or its sensor was already dead.

The nodes' rules are in src/sensor.stet, src/routing.stet, src/link.stet and src/station.stet. They know only the messages that src/network.stet carries between them.

## How sure it is

**Proved,** for one sensor and any messages that it could get:
- It leaves a working parent only for an improvement greater than the margin, by its own estimates, and it logs every change of parent.
- If any neighbor would work as a parent, it has a working one, and none beats that by more than the margin.
- After a packet from a supposedly cheaper node, it offers no data until it has asked for routes and waited two minutes.
- A reading that it takes or holds stays queued or is logged as lost, unless the parent replied that it accepted that reading.
- The cost that it advertises includes the surcharge exactly when it's nearly drained.
- Each broadcast, try and reply takes one unit of charge, and a drained sensor sends nothing.

**Checked on every run:** each reading that was due is at the station, in a queue or in a log of losses. If one weren't, the command would stop with an error.

**Only tested:** that the estimates approach the true costs, that routes take within 20% of the fewest possible tries on random grids, that loops end, that nearly drained relays are spared, that the simulation carries messages faithfully and repeats for a seed, and the reading of layouts and writing of reports.
