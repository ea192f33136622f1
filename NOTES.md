# Notes

## Open questions about the spec
- **When does a parent stop "working"?** Here, when a run of tries goes unanswered that's ten times the link's learned cost (at least 20 tries, at most 200), or it advertises no route, or its route comes back through the sensor or would have more than `max-hops` hops. A sensor leaves such a parent whatever the margin.
- **Is a sender of equal cost "supposedly cheaper"?** Here it is. Every hop costs at least one try, so a tie is also stale news. Any sender is cheaper than a sensor that has no route.
- **Does the margin outrank sparing a relay?** Here it does. A nearly drained relay adds a surcharge to its cost, so a margin above that surcharge can keep its children on it.

## Rules that must always hold
1. A sensor leaves a working parent only for an improvement greater than the margin.
2. A sensor never stays on a dead route, or on one that's dearer by more than the margin, when it knows a better one.
3. A packet from a supposedly cheaper node is not forwarded until the route has been checked.
4. Every reading is listed once, as delivered, queued or lost for a stated reason.
5. A nearly drained relay is spared when there's a reasonable way around it, and still used when there isn't.
6. Every transmission is paid for, and a drained sensor sends nothing.
7. The same layout and seed give the same report.
