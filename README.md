# Forest Readings Find Their Way

Simulates soil moisture sensors that pass their readings to a station over unreliable radio links. Each sensor learns how many tries its links take, adds its neighbors' advertised costs, and picks a parent. From a layout, batteries and seasonal link changes, the command reports parent switches, battery use and the fate of every reading.

    stet build -o tmp/forest
    tmp/forest examples/watershed.txt --summary    # just the tables and any battery changes
    tmp/forest examples/watershed.txt --seed 2     # and each switch, route check and reading

With no file, it reads the layout from standard input. It exits with 1 for a mistake in the layout, 2 for a wrong option or a file that can't be read, and 3 if the report couldn't be written. A year of 100 sensors takes about 100 MB, and from 3 seconds if each has four neighbors to 25 if they all hear each other. A stand of 100 with good links, behind one weak link of 18% or better, has more switches and losses to list, and takes up to 200 MB.

## The layout

    set days 90
    station lodge
    sensor fir 50000           # a battery that's good for 50,000 transmissions
    sensor oak 50000 15000     # the same, with 15,000 left in it
    link lodge fir 90%         # the chance that a transmission gets through
    link lodge oak 80% 60%     # from lodge to oak, and back
    link fir oak 95%
    season leaf-out 30         # the links below change on day 30
    link lodge oak 30%
    visit 45 oak               # a crew changes oak's battery on day 45
    round 60 30 2              # and on day 60, up to 2 that are good for fewer than 30 days

Numbers have no spaces, so write `50000`: a charge with a leading zero, as in `50 000`, is refused. No node can be named `(none)` or `(drained)`. A line ends with a line feed, a carriage return, or the two as CR LF.

Declare a node before you link it, and list the seasons in order. A link stays as it is until a later season sets it again, and `0%` cuts it. `set`, `sensor` and `station` lines apply to the whole run, so they're refused below a season that begins after day 1.

**Links below about 18% go down by chance, and lose many readings.** A link counts as down after at most 200 misses in a row, and one that weak takes most of a day to come back. Twelve sensors whose only way out is a 15% link deliver just over half of their readings. **Links near 20%, and lopsided ones, also go down by chance,** since a try needs both directions. `60% 5%` is as weak as 17% each way, and the twelve deliver about three quarters behind it. Behind 20% they deliver nearly all, but about 87% with `reading-every 10`.

**An overloaded relay can shut out its last-declared children.** Sensors take turns in the layout's order, so the earlier ones fill the relay's queue first. A parent that refuses still counts as working, so the later ones stay with it, even beside an idle relay.

**Declare sensors nearest the station first.** Routes then spread outward in the order of the turns. Declared the other way, a long chain takes much longer to find its routes, and can lose readings meanwhile.

| `set` | Default | Meaning |
|-|-|-|
| `days` | 30 | The length of the run, up to 3660 |
| `reading-every` | 60 | Minutes between a sensor's readings |
| `beacon-every` | 30 | Minutes between a node's beacons |
| `margin` | 1.5 | A new parent has to save more tries than this |
| `low-battery` | 20% | At or below this share of its capacity, a sensor is nearly drained |
| `surcharge` | 10 | The tries that a nearly drained sensor adds to its advertised cost |
| `queue` | 32 | The readings that a sensor can hold |
| `tries` | 30 | Unanswered tries in a row before a reading is given up |
| `max-hops` | the number of sensors | A longer route is refused as having too many hops, which ends any loop |

## Changing batteries

- `visit DAY NAME...` changes the batteries of one or more sensors that are declared above.
- `round DAY DAYS [SPARES]` changes those that are due, meaning good for fewer than DAYS days. With SPARES it changes at most that many: drained ones first, then those good for the fewest days, with ties in the layout's order. It leaves out the sensors that a visit names that day, and they use none of its spares.

These lines may come in any order of days, but can't be dated before the season that they're under, and a day has at most one round. The crew works at 12:00, and changes a battery at most once a day.

A battery is good for its charge left divided by its average daily use since its last change, or since the run began, rounded down to whole days. A drained one is good for 0 days. One that has charge and has spent none has no forecast, and is never due.

A change brings the charge up to the sensor's capacity. A sensor that still had charge keeps its readings, its parent and all that it knows. A drained one restarts knowing nothing, as on day 1, and what it lost stays lost.

If a visit or a round falls within the run, the report counts the changes, shows the charge `added` to each sensor, and describes each old battery that was changed, or was due and got no spare:

    day 2 12:00  a: no spare, 292 left, good for 4 days
    day 2 12:00  b: changed, 90 left, good for 1 day
    day 2 12:00  c: changed, drained day 1 16:04

## What a sensor does

- **It learns its links.** A try counts only if the packet and its reply both get through. Beacons echo the beacons that their sender heard, so links that carry no data are measured too. A link's cost follows about its last 64 tries. On a weak link, one that keeps taking more than four, those hold too few answers, so its cost follows all the tries of about the last 64 beacon periods, until the recent ones show that it has changed.
- **It picks the cheapest parent,** and leaves a working one only for an improvement greater than the margin.
- **It waits for fresh news when it loses its route,** since its neighbors' routes may rest on the same one. The station numbers its beacons, and each route carries the number that it began with, its *edition*. From then on, the sensor only takes a parent whose edition is later than any that it had held. A real way around soon brings one, and a stand that's cut off can't.
- **It checks its route** when a packet comes from its own parent, or from a node that claims a cost no higher than its own. It holds all data, asks its neighbors for their routes, and goes on two minutes later.
- **It holds readings** while it has no route, or its parent's queue is full.
- **It makes room** when a reading is due and its queue is full. It sends any beacon that's due, passes on what it holds, oldest first, and takes the reading as soon as a try leaves room. The reading is lost to the full queue if the turn ends with no room made, and the sensor counts as already dead if it drains first. **A route check comes first:** a sensor that's in one sends no data, so it can't make room.

A reading ends up delivered, queued, or lost because a queue was full, it ran out of tries, the battery holding it drained, or its sensor was already dead.

The nodes' rules are in src/sensor.stet, src/routing.stet, src/link.stet and src/station.stet. They know only the messages that src/network.stet carries between them. That file also orders the steps of a sensor's turn. The crew's rules are in src/crew.stet.

## How sure it is

**Proved for one sensor,** whatever messages it gets. Costs here are its own estimates. A restart ends any route check, wait or answer that's owed, and the sensor then holds no data.
- It leaves a working parent only for an improvement greater than the margin. If any neighbor with fresh news would work as a parent, it has a working one, and no such neighbor beats that by more than the margin.
- Once a parent stops working, it takes no parent whose edition is as old as one that it had held by then, unless it restarts. No other news counts as stale.
- A new parent is the cheapest of those with fresh news, and of equally cheap ones, the first that was heard.
- Each change of parent is logged with its time and cost, and a reason that's true of what the sensor knew. The reason is a loop only if the parent's own parent was this sensor, and too many hops only if nothing else was wrong with the route.
- A link is down until a try is answered. It goes down again after a run of misses that's ten times its cost at the last answer, to within one, and from 20 to 200. An echo doesn't end a run of misses that came after its beacon.
- While it has charge, it learns the route in every broadcast, packet and reply that it gets.
- The route in every broadcast, packet and reply that it sends has the surcharge exactly when it was nearly drained before sending. That route has the edition of its parent's last news and one more hop, costs at least one try more, and is within `max-hops`.
- A packet from a supposedly cheaper node starts a logged route check, or joins one whose question is still to be asked. The sensor then offers no data until it has asked for routes and waited two minutes. It goes on after that even if no answer came. A sensor with charge that hears a question owes an answer until it has broadcast one.
- It only skips the check if, once it has learned the packet's news, its own route is cheaper than the cost in the packet. That's judged when the packet arrives, and not again when it's forwarded.
- The reason that it logs for losing a reading is true: its queue was full, the tries ran out, its battery drained just then, or it was already dead.
- Its queue never holds more than its size, and a full queue only ever loses the new reading.
- It refuses a packet only if its queue is full. It accepts one only if it then holds a copy, or loses that in the same minute.
- Each broadcast, try and reply takes one unit of charge and is booked to its use. Nothing else takes any, and a drained sensor sends nothing.
- Only a change adds charge, and it fills the battery exactly. The charge is never above capacity, and start plus added equals transmissions plus what's left.
- If it still has charge, a change alters only its battery. If it has drained, it forgets its links, routes and remembered packets, logs the loss of any parent, and keeps its logs.
- A battery's forecast is the one described above.

**Proved for one trip of the crew,** given each battery's charge and forecast: it picks each battery that's named, and as many of those that are due as it has spares for, in the order above, and no others. Its list has each of those once, in the layout's order, along with the due ones that got no spare.

**Proved for the whole forest,** whatever the radio loses:
- Each reading that was due is at the station, in a queue or in a log of losses, even after lost replies, repeats, loops and restarts.
- A reading that's in a queue as a minute begins has arrived by the end of any later one, or is still in a queue, or has a loss logged no earlier than that first minute. So no last copy goes without a loss of its own.
- The ledger that the report is written from has each of those readings once, and no others. A reading is delivered if a copy arrived, else queued at a sensor that holds it, and else lost with the latest loss that was logged for it.
- A sensor's charge only rises in a minute for which its change is listed, and its `added` is the sum of capacity less charge left over its listed changes.
- The station only records a reading when it's handed a packet that holds it, with that time and its hops.
- If there's room for a reading that's due, it's taken before anything is sent. If not, it's taken as soon as a try leaves room, unless the sensor has drained.
- A full queue only loses a new reading after the sensor's chance to broadcast, and only if the sensor has no parent, was just refused, or is holding its data, as in a route check. **In that last case it makes no try at all.**
- In its turn, a sensor sends only what its rules allow, pays for each try, and goes on until it has nothing that it may send.
- The simulation reaches the end of the last day without looping forever.

The proofs are about runs that finish: they don't rule out running out of memory, or a failed run-time check. Those above begin with a layout that has been read, and stop at the ledger, the sensors' logs and the crew's list.

**Proved for a layout:** a line below a season that begins after day 1 can't change the settings, the nodes, an earlier season or the crew's work before that season.

**Checked by the compiler:** nothing uses the clock or real randomness, and only src/main.stet does input and output, so a layout and a seed decide the report.

**Checked at run time:** that arithmetic doesn't overflow, that indexes are in range, that no sensor sends to itself, and that a sensor only finishes a try when it has a reading and a parent.

**Only tested:**
- That the estimates approach the true costs, and that routes take within 20% of the fewest possible tries on random grids.
- That spare links cost a stand little. In stands of up to 100 sensors with good links, a day's outage loses at most one reading for ten sensors, and behind a link of 18% or better, spare links add under 30% to the transmissions for each delivery. They can add more where that link is weaker still, where the stand's own links are below about 60%, or where dozens of sensors each have a weak link of their own.
- That a sensor which loses its route finds any real way around.
- That a weak link's cost holds steady and still follows the seasons, and that a good link that fades or is cut is judged by its last 64 tries.
- That beacons go out on time, and that the station echoes them, numbers its own and advertises a cost of 0.
- That a parent which was found dead isn't taken back until the link has really worked again, unless a restart makes the sensor forget that.
- That a sensor which holds its data, when it could be making room, is always in a route check that the report lists.
- That of two copies lost in the same minute, the one that's listed went last.
- That loops end. This is tried on rings of 5 to 21 sensors that are cut off while in a loop, and on generated forests of five whose links stop changing.
- That the surcharge makes a forest's traffic go around a nearly drained relay, and that the relay is still used if it's the only way.
- That each node gets the layout's settings and battery, and the right time, and that the radio carries each message to the right nodes, by the layout's chances and seasons.
- That the crew comes at 12:00 on the layout's days, before any node's turn, goes by each battery's own forecast, and carries out its whole list.
- The rest of the reading of layouts, and the report's wording and tables.
