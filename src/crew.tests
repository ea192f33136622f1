import ./layout { Round }

fn good_for(days: Int?) -> Condition { :charged(left: 50, days) }

// Returns each job's sensor, and whether its battery was changed.
fn outcomes(trip: Trip, batteries: [Condition]) -> List<(Int, Bool)> {
  plan(trip, batteries, 720).map(job => (Int(job.sensor), job.is_changed))
}

test "a battery is due only if it's good for fewer days than the round asks" {
  expect outcomes(Trip { round: Round { days: 5 } }, [good_for(5), good_for(4), good_for(none)])
    == [(2, true)]
}

test "drained batteries come first, in the layout's order, even before one that's good for 0 days" {
  trip = Trip { round: Round { days: 1, spares: 1 } }
  expect outcomes(trip, [good_for(0), :drained(600), :drained(5)])
    == [(1, false), (2, true), (3, false)]
}

type Few = Int where 1 <= it <= 4
data Stop { is_drained: Bool, days: Few?, is_named: Bool }

test "a trip matches a crew that walks the layout once for each level of need" (
  stops: List<Stop>,
  days: Few,
  spares: Few?,
) {
  var trip = Trip { round: Round { days, spares } }, expected = List<(Int, Bool)>()
  for index, stop in stops {
    if not stop.is_named { continue }
    trip.visits.add(NodeId(index + 1))
    expected.push((index + 1, true))
  }

  batteries = stops.map(stop => {
    if stop.is_drained { Condition.drained(0) } else { good_for(stop.days.map(count => count - 1)) }
  })

  var needs: List<Condition> = [:drained(0)], used = 0
  for count in 0..days { needs.push(good_for(count)) }
  for need in needs {
    for index, stop in stops {
      if stop.is_named or batteries[index] != need { continue }
      expected.push((index + 1, spares != used))
      if spares != used { used += 1 }
    }
  }

  expect outcomes(trip, batteries) == expected.sorted()
}
