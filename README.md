# Forest Readings Find Their Way

This program helps a forestry department plan a network of soil moisture sensors, in stands where foliage makes radio links unreliable. The sensors pass their readings from one to another until they reach a station. You describe the sensors, their batteries and how their links change with the seasons, in a text file called a *layout*. The program simulates that forest, and reports which routes the sensors chose, what they spent their batteries on, and what became of every reading.

## Words that the report uses

- A **node** is a sensor or the station, and a **link** joins two nodes that are in radio range.
- A **try** is one attempt to send a reading over a link, in a **packet**. It succeeds only if the packet and its **reply** both get through. A lost reply leaves two **copies** of the reading.
- A sensor's **parent** is the neighbor that it sends readings to. A sensor that passes on the readings of others, its **children**, is a **relay**.
- A **route** is the chain of parents from a sensor to the station, and each link in it is a **hop**.
- A link's **cost** is the number of tries that it takes on average, so a perfect link costs 1. A route's cost is that of the link to the parent, plus the cost that the parent advertises.
- A **beacon** is a message that each node broadcasts at regular times, to advertise its route and cost.
- The **margin** is the saving that a new parent has to beat before a sensor will leave one that works.
- The **surcharge** is what a nearly drained sensor adds to its advertised cost, so that others go around it.
- A **route check** is a pause in which a sensor asks its neighbors for their routes, because a packet suggests that readings may be going around in a loop.

## Running it

Here is a small layout, which is in examples/windfall.txt. A fallen tree cuts oak's link to the station on day 2, and yew's battery is almost empty.

    set days 2
    set reading-every 720   # minutes, so twice a day

    station lodge
    sensor fir 1000         # a battery that's good for 1000 transmissions
    sensor oak 1000
    sensor yew 1000 60      # the same, with only 60 left in it

    link lodge fir 100%     # the chance that a transmission gets through
    link lodge oak 90%
    link fir oak 95%
    link fir yew 100%

    season windfall 2       # the links below change on day 2
    link lodge oak 0%

Build the program, and run it on that file:

    stet build -o tmp/forest
    tmp/forest examples/windfall.txt

It prints this report, in which oak finds its way around by fir, and yew drains before its last reading.

    3 sensors over 2 days
    readings                   12
    delivered                  11
    queued                      0
    lost                        1
      sensor already dead       1
    parent switches             4
    route checks                0
    data tries per delivery  3.27

    Seasons
    season    first day  readings  delivered  queued  lost
    start             1         6          6       0     0
    windfall          2         6          5       0     1

    Battery use, in transmissions
    sensor  start  data  replies  beacons  checks  left  state
    fir      1000     9        5       96       0   890  89%
    oak      1000    24        0       96       0   880  88%
    yew        60     3        0       57       0     0  drained day 2 04:03

    Routes at the end
    sensor  parent     hops  cost  learned link  true link
    fir     lodge         1  1.01          1.01       1.00
    oak     fir           2  2.10          1.09       1.11
    yew     (drained)

    Parent switches
    day 1 00:31  fir: (none) -> lodge at cost 2.95, found a route
    day 1 00:32  oak: (none) -> lodge at cost 2.95, found a route
    day 1 00:33  yew: (none) -> fir at cost 5.90, found a route
    day 2 00:02  oak: lodge -> fir at cost 2.12, the link went down

    Route checks
    (none)

    Readings
    day 1 00:01  fir: delivered day 1 00:31 in 1 hop
    day 1 00:02  oak: delivered day 1 00:32 in 1 hop
    day 1 00:03  yew: delivered day 1 00:34 in 2 hops
    day 1 12:01  fir: delivered day 1 12:01 in 1 hop
    day 1 12:02  oak: delivered day 1 12:02 in 1 hop
    day 1 12:03  yew: delivered day 1 12:04 in 2 hops
    day 2 00:01  fir: delivered day 2 00:01 in 1 hop
    day 2 00:02  oak: delivered day 2 00:03 in 2 hops
    day 2 00:03  yew: delivered day 2 00:04 in 2 hops
    day 2 12:01  fir: delivered day 2 12:01 in 1 hop
    day 2 12:02  oak: delivered day 2 12:03 in 2 hops
    day 2 12:03  yew: lost day 2 12:03 at yew, sensor already dead

Add `--summary` to leave out the last three lists, which are long in a real forest. Add `--seed 2`, or any other number, to change which transmissions happen to get through. The seed is 1 unless you give one, and the same layout and seed always give the same report. With no file, the program reads the layout from standard input. There is a larger layout in examples/watershed.txt.

## Reading the report

**The totals** at the top count the readings that were due. Each was `delivered` to the station, is still `queued` at a sensor, or was `lost`. `data tries per delivery` is all the tries that sensors made, divided by the readings delivered. A reading can be lost for four reasons:

| Reason | What happened |
|-|-|
| `queue full` | Its sensor had no room for it. |
| `out of tries` | Too many tries in a row went unanswered. |
| `battery drained` | The sensor that held it ran out of charge. |
| `sensor already dead` | Its sensor had no charge left to take it. |

**Seasons** divides the same readings by the season in which they were due. The time before the first season is called `start`.

**Battery use** shows each sensor's charge at the `start`, and what is `left`. Each transmission takes one unit, and the columns in between say what for: tries at sending `data`, `replies` to packets, `beacons`, and the questions and answers of route `checks`. `state` gives the share of the battery's capacity that's left, or the time when it drained.

**Routes at the end** shows each sensor's `parent`, its `hops` to the station, and the `cost` that it advertises, with any surcharge. `learned link` is what the sensor believes the link to its parent costs. `true link` is what that link really costs, by the layout, or `down` if it's cut. A sensor with no route shows `(none)`, and one with no charge shows `(drained)`.

**Parent switches** lists each change of parent, with the new route's cost and the reason. **Route checks** lists the packet that began each check, with the sensor's cost and the sender's. **Readings** lists each reading by the time when it was due, and says what became of it.

## Writing a layout

A layout has one statement on each line, and `#` begins a comment.

| Line | Meaning |
|-|-|
| `station NAME` | Names the one station. |
| `sensor NAME CAPACITY [CHARGE]` | Adds a sensor whose battery holds CAPACITY transmissions. It starts full unless you give its CHARGE. |
| `link A B CHANCE [CHANCE_BACK]` | Gives the chance that a transmission gets through, such as `90%`. With two chances, the first is from A to B and the second is back. |
| `season NAME DAY` | Begins a season. The links below it change on that day. |
| `set SETTING VALUE` | Changes one of the settings below. |
| `visit …` and `round …` | Send a crew to change batteries, as described below. |

Declare a node before you link it, and list the seasons in order. A link stays as it is until a later season sets it again, and `0%` cuts it. `set`, `sensor` and `station` lines apply to the whole run, so they're refused below a season that begins after day 1.

Numbers have no spaces, so write `50000`: a charge with a leading zero, as in `50 000`, is refused. No node can be named `(none)` or `(drained)`. A line ends with a line feed, a carriage return, or the two as CR LF.

### Settings

| `set` | Default | Meaning |
|-|-|-|
| `days` | 30 | The length of the run, up to 3660 |
| `reading-every` | 60 | Minutes between a sensor's readings |
| `beacon-every` | 30 | Minutes between a node's beacons |
| `margin` | 1.5 | A new parent has to save more tries than this |
| `low-battery` | 20% | At or below this share of its capacity, a sensor is nearly drained |
| `surcharge` | 10 | The tries that a nearly drained sensor adds to its advertised cost |
| `queue` | 32 | The readings that a sensor can hold |
| `tries` | 30 | Unanswered tries in a row before a reading is given up |
| `max-hops` | the number of sensors | A longer route is refused as having too many hops, which ends any loop |

### Changing batteries

- `visit DAY NAME...` changes the batteries of one or more sensors that are declared above.
- `round DAY DAYS [SPARES]` changes those that are due, meaning good for fewer than DAYS days. With SPARES it changes at most that many: drained ones first, then those good for the fewest days, with ties in the layout's order. It leaves out the sensors that a visit names that day, and they use none of its spares.

These lines may come in any order of days, but can't be dated before the season that they're under, and a day has at most one round. The crew works at 12:00, and changes a battery at most once a day.

A battery is good for its charge left divided by its average daily use since its last change, or since the run began, rounded down to whole days. A drained one is good for 0 days. One that has charge and has spent none has no forecast, and is never due.

A change brings the charge up to the sensor's capacity. A sensor that still had charge keeps its readings, its parent and all that it knows. A drained one restarts knowing nothing, as on day 1, and what it lost stays lost.

If a visit or a round falls within the run, the report counts the changes, shows the charge `added` to each sensor, and describes each old battery that was changed, or was due and got no spare:

    day 2 12:00  a: no spare, 292 left, good for 4 days
    day 2 12:00  b: changed, 90 left, good for 1 day
    day 2 12:00  c: changed, drained day 1 16:04

## What a sensor does

Time moves in minutes. In each one, the station and then the sensors take turns, in the layout's order.

- **It learns its links.** A try counts only if the packet and its reply both get through. Beacons echo the beacons that their sender heard, so links that carry no data are measured too. A link's cost follows about its last 64 tries. On a weak link, one that keeps taking more than four, those hold too few answers, so its cost follows all the tries of about the last 64 beacon periods, until the recent ones show that it has changed.
- **It picks the cheapest parent,** and leaves a working one only for an improvement greater than the margin.
- **It waits for fresh news when it loses its route,** since its neighbors' routes may rest on the same one. The station numbers its beacons, and each route carries the number that it began with, its *edition*. From then on, the sensor only takes a parent whose edition is later than any that it had held. A real way around soon brings one, and a stand that's cut off can't.
- **It checks its route** when a packet comes from its own parent, or from a node that claims a cost no higher than its own. It holds all data, asks its neighbors for their routes, and goes on two minutes later.
- **It holds readings** while it has no route, or its parent's queue is full.
- **It makes room** when a reading is due and its queue is full. It sends any beacon that's due, passes on what it holds, oldest first, and takes the reading as soon as a try leaves room. The reading is lost to the full queue if the turn ends with no room made, and the sensor counts as already dead if it drains first. **A route check comes first:** a sensor that's in one sends no data, so it can't make room.

## Warnings

**Links below about 18% go down by chance, and lose many readings.** A link counts as down after at most 200 misses in a row, and one that weak takes most of a day to come back. Twelve sensors whose only way out is a 15% link deliver just over half of their readings. **Links near 20%, and lopsided ones, also go down by chance,** since a try needs both directions. `60% 5%` is as weak as 17% each way, and the twelve deliver about three quarters behind it. Behind 20% they deliver nearly all, but about 87% with `reading-every 10`.

**An overloaded relay can shut out its last-declared children.** Sensors take turns in the layout's order, so the earlier ones fill the relay's queue first. A parent that refuses still counts as working, so the later ones stay with it, even beside an idle relay.

**Declare sensors nearest the station first.** Routes then spread outward in the order of the turns. Declared the other way, a long chain takes much longer to find its routes, and can lose readings meanwhile.

## Exit codes, time and memory

The program exits with 1 for a mistake in the layout, 2 for a wrong option or a file that can't be read, and 3 if the report couldn't be written.

A year of 100 sensors takes about 110 MB, and from 3 seconds if each has four neighbors to 25 if they all hear each other. A stand of 100 with good links, behind one weak link of 18% or better, has more switches and losses to list, and takes up to 200 MB.

## What is proved

`stet prove` checks the statements below for every possible input, where a test only tries some. They are about runs that finish, so they don't rule out running out of memory, or a failed run-time check. Apart from the one about layouts, they begin with a layout that has been read, and stop at the records that the report is written from. Costs in them are a sensor's own estimates.

### No reading vanishes

These hold for the whole forest, even after lost replies, repeats, loops and restarts.

- Each reading that was due is at the station, in a queue or in a log of losses. The ledger that the report is written from has each of them once, and no others.
- The ledger calls a reading delivered if a copy arrived, and otherwise queued at a sensor that holds it. Failing both, it gives the latest loss that was logged for it.
- No last copy goes without a loss of its own. A reading that's queued as a minute begins goes on to arrive, stay queued, or have a loss logged no earlier than that minute.
- The station only records a reading when it's handed a packet that holds it, with that time and its hops.
- The reason that a sensor logs for a loss is true.

### A sensor chooses its parent by the rules

These hold for one sensor, whatever messages it gets.

- It leaves a working parent only for an improvement greater than the margin.
- If any neighbor with fresh news would work as a parent, it has a working one, and no such neighbor beats that by more than the margin.
- A new parent is the cheapest of those with fresh news. Of equally cheap ones, it's the first that was heard.
- Once a parent stops working, the sensor takes no parent whose edition is as old as one that it had held by then, unless it restarts. No other news counts as stale.
- Each change of parent is logged with its time and cost, and a reason that's true of what the sensor knew. The reason is a loop only if the parent's own parent was this sensor, and too many hops only if nothing else was wrong with the route.

### A sensor learns and advertises routes by the rules

- A link is down until a try is answered. It goes down again after a run of misses that's ten times its cost at the last answer, to within one, and from 20 to 200. An echo doesn't end a run of misses that came after its beacon.
- While a sensor has charge, it learns the route in every message that it gets.
- The route that it sends has the surcharge exactly when it was nearly drained before sending.
- That route has the edition of its parent's last news and one more hop, costs at least one try more, and is within `max-hops`.

### A suspect packet waits for a route check

A restart ends any check, wait or answer that's owed, and the sensor then holds no data.

- A packet from a supposedly cheaper node starts a logged route check, or joins one whose question is still to be asked.
- The sensor then offers no data until it has asked for routes and waited two minutes. It goes on after that even if no answer came.
- It only skips the check if, once it has learned the packet's news, its own route is cheaper than the cost in the packet. That's judged when the packet arrives, and not again when it's forwarded.
- A sensor with charge that hears a question owes an answer until it has broadcast one.

### A sensor makes room when it can

- A queue never holds more than its size, and a full one only ever loses the new reading.
- A sensor refuses a packet only if its queue is full. It accepts one only if it then holds a copy, or loses that in the same minute.
- If there's room for a reading that's due, it's taken before anything is sent. If not, it's taken as soon as a try leaves room, unless the sensor has drained.
- A full queue only loses a new reading after the sensor's chance to broadcast, and only if the sensor has no parent, was just refused, or is holding its data, as in a route check. **In that last case it makes no try at all.**
- In its turn, a sensor sends only what its rules allow, pays for each try, and goes on until it has nothing that it may send.

### Charge adds up

- Each broadcast, try and reply takes one unit of charge and is booked to its use. Nothing else takes any, and a drained sensor sends nothing.
- Only a battery change adds charge, and it fills the battery exactly. The charge is never above capacity, and start plus added equals transmissions plus what's left.
- A sensor's charge only rises in a minute for which its change is listed. Its `added` is the sum of what was missing at those changes.
- If a sensor still has charge, a change alters only its battery. If it has drained, it forgets its links, routes and remembered packets, logs the loss of any parent, and keeps its logs.

### The crew picks the right batteries

- A battery's forecast is the one described above.
- Given each battery's charge and forecast, the crew picks each one that's named, and as many of those that are due as it has spares for, in the order above. It picks no others.
- Its list has each of those once, in the layout's order, along with the due ones that got no spare.

### Layouts and runs

- A line below a season that begins after day 1 can't change the settings, the nodes, an earlier season or the crew's work before that season.
- The simulation reaches the end of the last day without looping forever.

## What is checked in other ways

The compiler checks that nothing uses the clock or real randomness, and that only src/main.stet does input and output. That's why a layout and a seed decide the report.

As it runs, the program checks that arithmetic doesn't overflow, that indexes are in range, that no sensor sends to itself, and that a sensor only finishes a try when it has a reading and a parent.

## What is only tested

`stet test --scripts` runs the tests.

**The limits on spare links are tested on certain seeds, and chance can exceed them on others.** A spare link is one that no sensor's best route uses. In the tested stands of up to 100 sensors with good links, a day's outage loses at most one reading for every ten sensors. Behind a link of 18% or better, spare links add under 30% to the transmissions for each delivery. They can add more where that link is weaker still, where the stand's own links are below about 60%, or where dozens of sensors each have a weak link of their own.

These are also tested, and not proved:

- A sensor's estimates approach the true costs, and routes on random grids take within 20% of the fewest possible tries.
- A weak link's cost holds steady and still follows the seasons. A good link that fades or is cut is judged by its last 64 tries.
- A sensor that loses its route finds any real way around.
- A parent that was found dead isn't taken back until the link has really worked again, unless a restart makes the sensor forget that.
- Loops end. This is tried on rings of 5 to 21 sensors that are cut off while in a loop, and on generated forests of five whose links stop changing.
- The surcharge makes traffic go around a nearly drained relay, and the relay is still used if it's the only way.
- A sensor that holds its data, when it could be making room, is always in a route check that the report lists.
- Losses within one minute are dated in the order that they happened, so the copy that's listed is the one that went last.
- Beacons go out on time. The station echoes them, numbers its own and advertises a cost of 0.
- Each node gets the layout's settings and battery, and the right time. The radio carries each message to the right nodes, by the layout's chances and seasons.
- The crew comes at 12:00 on the layout's days, before any node's turn, goes by each battery's own forecast, and carries out its whole list.
- Layouts are read as described here, and the report's wording and tables are right.

## Where the code is

The nodes' rules are in src/sensor.stet, src/routing.stet, src/freshness.stet, src/link.stet and src/station.stet. They know only the messages that src/network.stet carries between them. That file also orders the steps of a sensor's turn. The crew's rules are in src/crew.stet, and src/ledger.stet works out each reading's fate.

A module's tests are at its end or in the .tests file beside it. Whole runs of the command are in src/cases/, by topic, and large forests are in src/stands.tests and test/. NOTES.md has the rules that must always hold, and the finer points that this page leaves out.
