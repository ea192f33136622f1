import ./helpers { costing }

const me = NodeId(1)
const alder = NodeId(2)
const birch = NodeId(3)

// Has perfect links to both neighbors, and alder as its parent at a cost of 6.
fn settled_router() -> Router {
  var router = Router.new(me, Policy { max_hops: 3 })
  router.hear(alder, costing(5), 0)
  router.hear(birch, none, 0)
  for _ in 0..500 { router.record_beacon([alder, birch], 0) }
  router
}

test "a neighbor isn't a parent until the link has worked both ways" {
  var router = Router.new(me, Policy { max_hops: 3 })
  router.hear(alder, costing(5), 0)
  expect router.route() is none
  router.record_beacon([alder], 7)
  expect router.switches == [
    Switch { at: 7, from: none, to: Choice { parent: alder, cost: 6.98 }, reason: :found_route },
  ]
}

test "a route is the link's cost plus the advertised one" {
  expect settled_router().route() == Route { cost: 6, hops: 2, parent: alder, edition: 1 }
}

test "an improvement of exactly the margin isn't enough" {
  var router = settled_router()
  router.hear(birch, costing(3.5), 1)
  expect router.parent == alder
  router.hear(birch, costing(3.49), 2)
  expect router.switches.last()
    == Switch { at: 2, from: alder, to: Choice { parent: birch, cost: 4.49 }, reason: :cheaper(6) }
}

table Fault     | reason: Reason {
  silent        | :link_down
  no_route      | :parent_has_no_route
  routes_via_me | :loop_found
  too_many_hops | :too_many_hops
  long_loop     | :loop_found
}

test "a parent that stops working is left, even for a dearer one or for none" {
  fault = each(Fault.all)
  has_other = each(true, false)
  var router = settled_router()
  if has_other { router.hear(birch, costing(50, edition: 2), 1) }
  match fault {
    :silent => for _ in 0..20 { router.record_try(alder, false, 2) }
    :no_route => router.hear(alder, none, 2)
    :routes_via_me => router.hear(alder, Route { ..costing(5), parent: me }, 2)
    :too_many_hops => router.hear(alder, Route { ..costing(5), hops: 3 }, 2)
    :long_loop => router.hear(alder, Route { ..costing(5), hops: 3, parent: me }, 2)
  }

  to: Choice? = if has_other { Choice { parent: birch, cost: 51 } } else { none }
  expect router.switches.last() == Switch { at: 2, from: alder, to, reason: fault.reason }
}

test "a sensor that loses its route waits for a later edition than it has ever had" {
  var router = settled_router()
  router.hear(alder, costing(5, edition: 7), 1)
  router.hear(alder, costing(5, edition: 6), 2)
  router.hear(birch, costing(6, edition: 7), 3)
  router.hear(alder, none, 4)
  next = each(alder, birch)
  router.hear(next, costing(6, edition: 7), 5)
  expect router.parent is none
  router.hear(next, costing(6, edition: 8), 6)
  expect router.route() == Route { cost: 7, hops: 2, parent: next, edition: 8 }
}

test "stale news can't win a sensor over afterward, and is no reason to leave a parent" {
  var router = settled_router()
  router.hear(alder, none, 1)
  router.hear(alder, costing(9, edition: 2), 2)
  router.hear(birch, costing(1), 3)
  router.hear(alder, costing(8), 4)
  expect router.parent == alder
  router.hear(birch, costing(1, edition: 2), 5)
  expect router.parent == birch
}

test "while its parent works, a sensor takes a cheaper route whose news is slower to come" {
  var router = settled_router()
  router.hear(alder, costing(5, edition: 9), 1)
  router.hear(birch, costing(1, edition: 2), 2)
  expect router.parent == birch
}

test "a route may pass through every sensor" {
  var router = settled_router()
  router.hear(alder, Route { ..costing(5), hops: 2 }, 1)
  expect router.route()?.hops == 3
}

test "of equally cheap new parents, the one that was heard first is taken" {
  (first, second) = each((birch, NodeId(4)), (NodeId(4), birch))
  var router = Router.new(me, Policy { max_hops: 3 })
  router.hear(alder, costing(1), 0)
  for id in [first, second] { router.hear(id, costing(5, edition: 2), 0) }
  router.record_beacon([second, first, alder], 1)

  // Being heard again doesn't change a neighbor's place.
  again = each(first, second)
  router.hear(again, costing(5, edition: 2), 2)
  router.hear(alder, none, 3)
  expect router.parent == first
}
