# Reviews

## 2027-01-07, at bf34203

Two bugs, and five things for the owner to decide. Settings are the defaults, and the seed is 1, unless they're given.

**What I tried**
- 6,000 drawn layouts of up to 10 sensors, with odd settings, small batteries, cut and one-way links, visits and rounds. I checked each report's schedule, totals, charge, chain of switches, margins, queue sizes and dead sensors against its other lines. None failed.
- Grids of up to 1,024 sensors with and without an outage, a chain of 300, a star of 3,000 and a hub of 1,000, each in under 5 seconds. A year of 100 that all hear each other took 14 seconds and 100 MB.
- Stands of 8 to 100 behind weak links, with and without spare links, over many seeds.
- Empty input, a byte-order mark, CR LF, tabs, names with combining marks, odd numbers, extreme seeds, a layout given twice, a link, a folder, and the report piped back in. Each was read rightly or refused with a message.

### Bug 1. A reading that survived an outage is thrown away, and listed as lost a day earlier

    set days 4
    station s
    sensor c 9999
    sensor r 9999
    sensor q 9999
    link c r 100%
    link r s 100%
    link r q 100%
    link q s 100%
    season storm 2
    link c r 100% 0%
    link r s 0%
    link r q 0%
    season clear 3
    link c r 100%
    link r s 100%
    link r q 100%

**Right answer:** c's reading of day 2 00:01 is delivered on day 3, like the ones behind it in c's queue. A lost reply left two copies, and only r's ran out of tries. c kept its own: with `set days 2`, the report says `day 2 00:01  c: queued at c`. From day 3 every link is perfect, and no battery drains. Rule 4 in NOTES.md says that a fate is true, and a reading with two copies is "lost with the last copy".

**What it did:** c's copy never arrives, and no loss is listed for it. The report gives the time, place and reason of the other copy's loss:

    day 2 00:01  c: lost day 2 00:01 at r, out of tries
    day 2 01:01  c: delivered day 3 00:33 in 2 hops

### Bug 2. Good spare links still drain a large stand behind a weak link

Take `station s`, sensors n1 to n100 of capacity 100000000, and `link s n1 20%`. Join every pair of sensors at 90%, in the order n2 n1, n3 n1, n3 n2, n4 n1, and so on. No link ever changes. Compare it with the same layout that keeps only the links that touch n1.

**Right answer:** about the same battery use and deliveries in both. NOTES.md says "Good spare links mustn't drain a stand behind a weak link", and README.md gives 100 sensors that all hear each other as an ordinary size.

**What it did,** of 72,000 readings:

| Link to s | Seed | Spare links | Transmissions | Delivered | Parent switches |
|-|-|-|-|-|-|
| 20% | 1 | without | 1,616,174 | 70,167 | 3,188 |
| | | with | 2,357,237 | 70,761 | 188,456 |
| 20% | 12 | without | 1,620,808 | 70,911 | 1,900 |
| | | with | 3,272,522 | 67,009 | 381,330 |
| 18% | 1 | without | 1,398,195 | 51,648 | 7,372 |
| | | with | 4,915,132 | 31,229 | 870,477 |

At 20%, each of seeds 1 to 12 adds 32% to 114% to the transmissions for each delivery. It shows inside README.md's tested range too: 30 sensors behind 18% add 30% or more on 13 of seeds 1 to 100, and 41% on seed 92. With `set max-hops 4`, the 100 sensors at 20% add at most 10%, but README.md advises that setting only for sensors that are cut off.

### For the owner to decide

1. **A route check loses readings that the last ticket says must get a try.** This is the open question in NOTES.md. Take `set days 1`, `set reading-every 1`, `set queue 2`, `station s`, `sensor a 4000`, sensors b and c of 100000, and links s-a, a-b and a-c at 100%. When a becomes nearly drained, b's packet starts a check. a then loses its readings of 09:23 and 09:24 as `queue full`, though it has charge and a perfect link to the station, so no loop is possible.
2. **A busy relay can shut out its last child for good.** Take the same three settings, a relay r on s, and three children a, b and c on r, declared in that order, with batteries of 1000000 and all links at 100%. a and b each get over 1,400 of their 1,440 readings home. c gets none, and pays for 1,406 refused tries. No rule promises children a fair share.
3. **Links above the README's 18% also go down by chance.** Twelve sensors behind 20%, as in bug 2, deliver 94.4% on seed 47, under the 95% in NOTES.md, though they average 99.6% over 100 seeds. With `reading-every 10` they average 88%. The warning is also silent on lopsided links: behind `60% 5%` they average 74%.
4. **NOTES.md promises more than the ticket did, in "A weak link that clears to 100% is taken within two days".** That depends on what it saves. With s-a at 100%, a-b at 78%, and s-b rising from 20% to 100% on day 11, b takes s on day 13 at 15:02, and on seed 5 on day 14 at 16:02.
5. **The other named gaps behave as they're described, and each costs readings or charge.**
   - Sixty sensors that each have a 20% link to the station take 1,501,454 transmissions with spare links at 90%, and 843,955 without. Twelve take 24% more.
   - Cutting a sensor's only link, of 20%, loses six readings as `out of tries`. Cutting eight perfect links at once loses four.
   - With `set margin 12`, a child stays on a nearly drained relay until it dies, beside a fresh one that's as near.
   - A relay accepts a packet with its last unit of charge, and loses that reading.

## 2027-01-07, a second look, at 3fd3a54

The code is the same as above, so bugs 1 and 2 stand, and the numbers go on from there. One new bug, a wider case of each old one, and four more things for the owner to decide.

**What I tried**
- 4,000 drawn forests of up to 14 sensors, each run for 3 rough days, and again with 22 perfect days added. A longer run never changed an earlier switch, check, delivery or loss, and renaming the nodes changed only the names. Every final route led home, within the margin. The only faults were 14 losses listed too early, as in bug 1, and 18 forests with `queue 1` that kept losing readings to full queues, as in item 2.
- 28 forests of 12 to 1,000 scattered sensors, with lopsided links that fade with distance. Tries per delivery were within 10% of the best routes' costs.
- Busy and idle links that fade beside a detour, outages in stands and grids, other periods and margins, and one stand inside a larger forest.
- The example cut short at every byte, names that look like keywords, odd options, a full disk, and closed input and output. None caused a panic.

### Bug 3. With spare links, a short outage loses readings that the queues have room for

    awk 'BEGIN {
      print "set days 4\nstation s"
      for (i = 1; i <= 100; i++) print "sensor n" i " 1000000"
      print "link s n1 100%"
      for (i = 2; i <= 100; i++) for (j = 1; j < i; j++) print "link n" i " n" j " 100%"
      print "season storm 2\nlink s n1 0%\nseason clear 3\nlink s n1 100%"
    }' | tmp/main

**Right answer:** no reading is lost, as happens with only the links that touch n1. Each sensor takes 24 readings during the outage, and can hold 32. README.md says that a sensor "holds readings while it has no route", and warns only that sensors which are cut off spend charge.

**What it did:** it lost 65 readings as `queue full`. n39 and n43 each lose 24 in a row, a whole day of their data, starting under two hours into the outage:

    day 2 01:39  n39: lost day 2 01:39 at n39, queue full

At the end of day 2, only 4 of the 100 queues are full. With the spare links at 90%, seeds 1 to 10 lose this many:

| Sensors | Without spare links | With them | With them, and `max-hops 4` |
|-|-|-|-|
| 12 | 0 | 0 to 4 | 0 |
| 30 | 0 | 7 to 29 | 0 |
| 100 | 0 | 217 to 273 | 0 to 4 |

A 10 by 10 grid of 80% links, with the station off one corner, loses 269 to a one-day outage. It still loses 40 with `max-hops 22`, which is what README.md advises.

### More on bugs 1 and 2

- **Bug 1 also happens when the other copy is lost beyond the relay.** Take `set days 4`, `station s`, sensors c and r of 9999, `sensor q 9999 169`, and links c-r, r-q and q-s at 100%. Add `season storm 2`, `link c r 100% 0%`, `visit 2 q`, `season clear 3` and `link c r 100%`. c still holds its reading of day 2 00:01 at the end of day 2, so it should arrive on day 3. It's listed as `lost day 2 00:01 at q, battery drained`.
- **Bug 2 reaches much better links than 20%.** Behind 45%, on seeds 1 to 4, spare links add 19% to 45% to the transmissions, and 10 to 75 readings are lost where at most one was. Behind 50% they add up to 27%.
- **Bug 2 also breaks README.md's "about 100 MB" for a year of 100 sensors.** With the full report, I measured 351 MB behind 45%, 679 MB behind 20%, and 1,838 MB behind 18%. Behind 95% it's 100 MB.

### For the owner to decide

6. **A sensor stays on a relay that always refuses it, beside an idle one.** This is item 2 with the default queue, and with a way out. Take `set days 2`, `set reading-every 5`, `station s`, relays r and q on s, and then n1 to n200, each linked to both. Batteries are 1000000, and all links are 100%. All 200 take r, and q relays nothing. n161 to n200 get no reading home, and 22,720 are lost, yet n200's route shows a perfect cost of 2.00. With half linked only to each relay, none is lost. It follows the rules, since a parent that refuses still counts as working.
7. **Unrelated sensors make a stand spend more, through the default `max-hops`.** Add 300 sensors that each have only a perfect link to the station to the twelve behind 20% in NOTES.md. The twelve then take 368,277 transmissions on seed 1, against 187,989 alone, and over the 300,000 that's promised. Likewise, one outage leaves six sensors with 82% to 91% of batteries of 20000, but with 18% to 33% beside 1,000 such sensors.
8. **The order of the `sensor` lines changes what's lost.** A chain of 8 on perfect links, with `beacon-every 1440`, loses nothing if the nearest is declared first, and 462 readings if the farthest is. With default settings, a chain of 100 loses 0 or 289. NOTES.md says that turns go by this order, but README.md doesn't say which order to use.
9. **Two slips in a layout pass without a message.** `sensor a 50 000` is read as a capacity of 50 with no charge. A statement that follows a comment and a lone carriage return is dropped with the comment.
