# Notes

## Rules that must always hold
1. A sensor leaves a working parent only for an improvement greater than the margin.
2. A sensor never stays on a dead route, or on one that's dearer by more than the margin, when it has fresh news of a better one.
3. A packet from a supposedly cheaper node is not forwarded until the route has been checked.
4. Every reading is listed once, as delivered, queued or lost for a stated reason, and that fate is true however often sensors drain and restart. A reading with several copies is delivered if any arrives, else queued if any is held, and else lost with the time, place and reason of its last copy's loss.
5. A nearly drained relay is spared when there's a reasonable way around it, and still used when there isn't. Rule 1 comes first, so a margin above the surcharge can keep a relay's children on it until it dies.
6. Every transmission is paid for, and a drained sensor sends nothing.
7. The same layout and seed give the same report.
8. The reason given for each switch is true. A route is "a loop" when the parent's own parent is this sensor, whatever the hops, and "had too many hops" when it's refused only for its hops. A sensor can't see a loop through three or more, so one that's ended by `max-hops` is reported as too many hops.
9. A sensor knows only what its own tries and the messages that it hears tell it.
10. Charge never comes from nowhere. It rises only at a listed change, never above capacity, and each sensor's start plus added equals its transmissions plus what's left.
11. A sensor with charge and a parent tries to send before it loses a reading to a full queue. A reading that has room is taken before anything is sent, and any other as soon as a try leaves room, even by running out of tries, unless that try drains the sensor. Rule 3 comes first, so in a route check a full queue loses the reading with no try.
12. A queue never holds more than its size, and no reading is thrown out just to make room. A full relay refuses a packet, and its sender tries again in the next minute, so "queue full" only ever loses a sensor's own new reading.
13. A sensor takes a new parent only on fresh news, and still finds any real way around. Fresh news is a route whose edition is later than any that the sensor had held when its parent last stopped working, for whatever reason. Even the old parent needs it to be taken back, so a sensor can show `(none)` for a beacon period or more beside a neighbor that has a route. A parent that works is never left for its edition.
14. Spare links don't cost a stand its readings. With default settings and 100 sensors, a day's outage loses none if they all hear each other at 100%, and at most 10, on seeds 1 to 10, if they do at 90% or form a grid of 80% links.
15. For up to 100 sensors whose own links are about 60% or better, behind a link of 18% or better, spare links add under 30% to the transmissions for each delivery.

## Other rules that a user would notice

### Time and charge
- Listening and measuring are free, and the station never runs down.
- A run begins on day 1 at 00:00. Transmissions never collide, and a sensor makes as many tries as it needs in its turn.
- The nth sensor first reads and beacons n minutes in, wrapped to the period, so that traffic is spread out.

### Links
- A link is unusable until it has worked in both directions. An idle link's recovery takes a day or two to show.
- A link is weak once it has seemed to take more than four tries at 20 answers in a row. A small change in it then takes days to show, and about a week if the link was busy and is now idle. It goes back to its last 64 tries when those look good, or are too far from its cost to be chance.
- A poor link takes more misses to go down than one reading's 30 tries, so when one is cut, up to six readings are lost before it counts as down.
- A beacon counts as a try when the next one is sent. If the link's latest data try in between went unanswered, an echo doesn't end that run of misses. So, short of a restart, a link that was found dead only comes back by a beacon that's sent afterward.
- With default settings, twelve sensors that hear each other at 90%, behind one link that's 20% in both directions, take at most 300,000 transmissions in 30 days. They deliver 95% of their readings on average over seeds, though one seed can give 92%. That doesn't apply with more frequent readings, more sensors or a lopsided link.
- With default settings, a 20% link that clears to 100% is taken within two days if it then saves well over the margin, as it does against a route of 3.8 tries. One that saves little more than the margin, as against 2.6 tries, can take four days.

### Parents and route checks
- A parent stops working when its link goes down, or it advertises no route, or its route comes back through the sensor or would have more than `max-hops` hops.
- A loop can form when a route gets dearer without being lost, as when a relay becomes nearly drained, since older news then looks cheaper.
- With `max-hops` set too low, a relay can take a cheaper but longer route that leaves its children with none.
- A sender is judged by the cost in its packet, and not by what it advertised earlier. Any sender is supposedly cheaper than a sensor that has no route.
- A route check needs no answer. After two minutes the sensor forwards by what it knows, even if the question or the answers were lost.
- Packets that arrive before a route check's question has been asked share that check, and only the first is listed.

### Readings and their copies
- A reading gets no fresh tries with a new parent. The 20 that it takes to find one link dead leave 10 for the next, so a sensor that loses two links at once loses a reading too.
- A relay accepts a packet with its last unit of charge, and loses that reading with the rest of its queue.
- A relay only passes over a repeated packet while it still holds that reading. After that it queues it afresh, even if the first copy went on to arrive, so a lost reply can cost a second trip.
- If two sensors hold copies of a reading, the report names the later one in the layout.
- Losses in one minute go by the order that they happened in, and in one try the relay's comes before the sender's.

### The crew
- The crew works before any node's turn, so a sensor that it restarts takes a reading that's due in that minute. A change sends nothing, and neighbors learn of it only from later messages.
- A visit changes even a full battery. That adds nothing, but is listed and counted, and starts the battery's average again.
- A round covers every sensor, even one that's declared below it. It compares forecasts in whole days, and takes drained batteries in the layout's order, whenever they drained.
- A restarted sensor's reading and beacon times stay the same, and the report keeps its history.
- A restarted sensor may use an echo of a beacon that it sent before it drained. So one that drained within a beacon period of its change can find a route at its first beacon, where on day 1 it takes two. If the link was cut in between, it has to find that out again.
- The parent that a sensor had when it drained stops working at the restart. That switch is listed as "the sensor restarted", in the layout's order among the other switches of its minute.

### The layout and the report
- A season that begins after the last day is ignored.
- A `set`, `sensor` or `station` line is refused even below a season that begins after the last day. The message names the first season that begins after day 1, and comes before any other mistake in that line's words.
- A `visit` or `round` dated after the last day is checked like any other, so two rounds on such a day are a mistake. It's then ignored.
- Whole numbers in a layout go up to a billion, except `days`, and the margin and surcharge up to a million. Only a charge is refused for a leading zero, even after a sign. So `sensor a 500 100` is a capacity and a charge.
- `battery changes` doesn't count the batteries that got no spare.
- No number in the report has commas.
