import ./helpers { costing }

test "a reading that arrives twice is kept once" {
  var station = Station.new(Policy { max_hops: 9 })
  reading = Reading { origin: NodeId(3), taken_at: 3 }
  parcel = messages.Parcel { reading, hops: 1 }
  route = costing(1)
  for now in [4, 5] {
    expect station.receive(Packet { from: NodeId(1), to: id, route, parcel }, now).is_accepted
  }

  expect station.arrivals == Map.of_pairs([(reading, Arrival { at: 4, hops: 2 })])
}

test "a beacon has the next edition, and echoes each beacon that was heard, once" {
  var station = Station.new(Policy { max_hops: 9 })
  station.hear(Broadcast { from: NodeId(1), route: none, beacon: [] })
  station.hear(Broadcast { from: NodeId(2), route: none })
  expect station.broadcast(29) is none
  route = Route { cost: 0, hops: 0, parent: none, edition: 1 }
  expect station.broadcast(30) == Broadcast { from: id, route, beacon: [NodeId(1)] }
  expect station.broadcast(60)
    == Broadcast { from: id, route: Route { ..route, edition: 2 }, beacon: [] }
}

test "a question is answered once, with the latest beacon's route" {
  var station = Station.new(Policy { max_hops: 9 })
  route = station.broadcast(0)?.route
  station.hear(Broadcast { from: NodeId(1), route: none, is_question: true })
  expect station.broadcast(1) == Broadcast { from: id, route }
  expect station.broadcast(2) is none
}
