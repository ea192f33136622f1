// How a sensor chooses its parent, from what its neighbors advertise and what its links cost.
import ./freshness { Edition, Freshness }
import ./link { Cost, Estimate }
import ./policy { Minute, Policy }

pub type NodeId = distinct Int

// A way to the station, as its owner advertises it. Only the station's own route has no parent.
pub data Route { cost: Cost, hops: Size, parent: NodeId?, edition: Edition }

// A parent, and the cost of reaching the station through it.
pub data Choice { parent: NodeId, cost: Cost }

pub type Reason =
  | found_route         // The sensor had no parent.
  | cheaper(was: Cost)  // The old parent still worked, at this cost.
  | link_down
  | parent_has_no_route
  | loop_found  // The parent's own parent is this sensor.
  | too_many_hops
  | restarted  // The sensor drained, and has forgotten its neighbors.

pub data Switch { at: Minute, from: NodeId?, to: Choice?, reason: Reason }

data Neighbor { link: Estimate, route: Route? }

pub type Router {
  pub readonly id: NodeId,
  pub readonly policy: Policy,
  pub readonly parent: NodeId? = none,
  pub readonly switches: List<Switch> = [],
  neighbors: Map<NodeId, Neighbor> = Map(),
  freshness: Freshness = Freshness.new(),
}
  // A working parent is left only for an improvement greater than the margin.
  claim every pub method { @keeps_margin(old self) }

  // A sensor is never left on a dead or needlessly dear route.
  claim every pub method { @is_settled() }

  // Every change of parent is logged with its true cost and reason, and nothing else is logged.
  claim every pub method {
    if @parent == old @parent {
      @switches == old @switches
    } else {
      @switches.last() is some(switch)
        and @switches == old @switches + [switch]
        and switch.from == old @parent
        and switch.to?.parent == @parent
        and @bears_out(switch)
    }
  }

  // A new parent is the cheapest with fresh news, and of equally cheap ones, the first heard.
  claim every pub method {
    if @parent != old @parent and @parent is some(chosen) { @is_first_choice(chosen) }
  }

  // News only goes stale when a parent stops working, and only if it's no later than a route that
  // the sensor has had. So a real way around, whose editions keep rising, is never shut out.
  claim every pub method except [restart] {
    @freshness.stale
        == if @has_lost_route(old self) { old @freshness.newest } else { old @freshness.stale }
      and @freshness.newest == max(old @freshness.newest, @parent_edition())
  }

  // A sensor that loses its route never replaces it, then or later, with one that was built on it.
  claim every pub method { @has_noted_edition() }
  claim every pub method {
    if @parent != old @parent and @parent is not none {
      @parent_edition() > old @freshness.stale
        and if @has_lost_route(old self) { @parent_edition() > old @freshness.newest }
    }
  }

  // Until a restart, no neighbor is forgotten or loses its place, so a newcomer comes after them
  // all.
  claim every pub method except [restart] {
    every id, _ in old @neighbors { @neighbors.position(id) == (old @neighbors).position(id) }
  }

pub fn Router.new(id: NodeId, policy: Policy) -> Router { Router { id, policy } }

// How many neighbors were heard before this one first was. For a node that's yet to be heard,
// that's all of them.
spec fn Router.rank(self, id: NodeId) -> Int { @neighbors.position(id) else @neighbors.size }

// The route that a node last advertised.
pub spec fn Router.news_of(self, id: NodeId) -> Route? { @neighbors.get(id)?.route }

// What has been learned of the link to a node.
pub spec fn Router.link_to(self, id: NodeId) -> Estimate {
  @neighbors.get(id)?.link else Estimate.new()
}

pub spec fn Router.has_news_of(self, before: Router) -> Bool {
  every id: NodeId { @news_of(id) == before.news_of(id) }
}

pub spec fn Router.has_links_of(self, before: Router) -> Bool {
  every id: NodeId { @link_to(id) == before.link_to(id) }
}

// Any switch since `before` was logged at this time.
pub spec fn Router.has_dated_switches(self, before: Router, now: Minute) -> Bool {
  every at in before.switches.size..@switches.size { @switches[at].at == now }
}

// Since `before`, the news of this node has become this route, and no other news has changed.
pub spec fn Router.has_heard(self, before: Router, from: NodeId, route: Route?) -> Bool {
  every id: NodeId {
    @news_of(id) == if id == from { route } else { before.news_of(id) }
  }
}

// Since `before`, the link to this node has had one try, and no other link has had any.
pub spec fn Router.has_tried(self, before: Router, to: NodeId, is_answered: Bool) -> Bool {
  @link_to(to).follows(before.link_to(to), is_answered)
    and @link_to(to).has_fresh_miss == not is_answered
    and every id: NodeId { id == to or @link_to(id) == before.link_to(id) }
}

// Since `before`, every link has had one beacon, which just these nodes echoed.
pub spec fn Router.has_scored_beacon(self, before: Router, echoed_by: [NodeId]) -> Bool {
  every id, _ in @neighbors {
    @link_to(id).follows_beacon(before.link_to(id), echoed_by.has(id))
  }
}

// The cost of reaching the station through a neighbor, in hundredths, or none if that neighbor
// wouldn't work as a parent.
spec fn Router.price(self, id: NodeId) -> Int? {
  neighbor = try @neighbors.get(id)
  route = try neighbor.route
  if route.parent != @id and route.hops < @policy.max_hops {
    (try neighbor.link.cost()).units + route.cost.units
  } else {
    none
  }
}

// The price of a neighbor that could become the parent, which takes fresh news too.
spec fn Router.fresh_price(self, id: NodeId) -> Int? {
  if (try @news_of(id)).edition > @freshness.stale { @price(id) } else { none }
}

// The edition of the parent's route, or 0 if there's none.
spec fn Router.parent_edition(self) -> Int {
  if @parent is some(parent) and @news_of(parent) is some(route) { route.edition } else { 0 }
}

// The parent's edition counts among those that the sensor has held.
pub spec fn Router.has_noted_edition(self) -> Bool { @parent_edition() <= @freshness.newest }

// The parent of `before` no longer works.
spec fn Router.has_lost_route(self, before: Router) -> Bool {
  before.parent is some(left) and @price(left) is none
}

// If the parent of `before` was left though it still works, the new one beats it by more than the
// margin.
pub spec fn Router.keeps_margin(self, before: Router) -> Bool {
  if before.parent is some(left) and @parent != left and @price(left) is some(was) {
    @parent is some(chosen) and @price(chosen) is some(price) and was - price > @policy.margin.units
  }
}

// The parent works, and no neighbor with fresh news beats it by more than the margin. There's no
// parent only if no such neighbor works.
pub spec fn Router.is_settled(self) -> Bool {
  (if @parent is some(parent) { @price(parent) is not none }) and every other, _ in @neighbors {
    if @fresh_price(other) is some(offered) {
      @parent is some(parent)
        and @price(parent) is some(price)
        and price - offered <= @policy.margin.units
    }
  }
}

// This neighbor works and has fresh news. Of those that do, none is cheaper, and none that was
// heard before it is as cheap.
spec fn Router.is_first_choice(self, chosen: NodeId) -> Bool {
  best = @fresh_price(chosen) else return false
  every other, _ in @neighbors {
    if @fresh_price(other) is some(price) {
      price > best or (price == best and @rank(chosen) <= @rank(other))
    }
  }
}

// What the switch says of the new parent's cost, and of why the old one was left, is true.
spec fn Router.bears_out(self, switch: Switch) -> Bool {
  if switch.to is some(choice) and @price(choice.parent) != choice.cost.units { return false }
  left = switch.from else return switch.reason is :found_route
  match switch.reason {
    :found_route => false
    :cheaper(was) => @price(left) == was.units
    :link_down => @link_to(left).patience == 0
    :parent_has_no_route => @news_of(left) is none
    :loop_found => @news_of(left) is some(route) and route.parent == @id
    :too_many_hops => @news_of(left) is some(route)
      and route.hops >= @policy.max_hops
      and route.parent != @id
      and @link_to(left).patience > 0
    :restarted => @neighbors.is_empty()
  }
}

// Takes in a neighbor's latest advertisement.
pub fn Router.hear(edit self, from: NodeId, route: Route?, now: Minute) {
  proved require @is_settled() and @has_noted_edition()
  claim @has_heard(old self, from, route) and @has_links_of(old self)
  claim @has_dated_switches(old self, now)

  // A sensor hears from every neighbor in each period, so it can't look through them all each time.
  claim if old @parent != from and @parent == old @parent {
    Router.cheapest_with_fresh_news never called
  }

  @neighbors.get_or_insert(from, Neighbor { link: Estimate.new(), route: none }).route = route
  if @could_change_parent(from) { @choose_parent(now) }
}

// Takes in the outcome of one try on the link to a neighbor that has been heard before.
pub fn Router.record_try(edit self, to: NodeId, is_answered: Bool, now: Minute) {
  claim @has_tried(old self, to, is_answered) and @has_news_of(old self)
  claim @has_dated_switches(old self, now)

  // An answer from the parent is never a reason to leave it.
  claim if is_answered and (old self).is_settled() and old @parent == to { @parent == to }

  edit neighbor = @neighbors.get(to) else panic("a sensor only sends to a node that it has heard")
  neighbor.link.record(is_answered)
  @choose_parent(now)
}

// Counts a beacon as one try on every link, answered by the neighbors that echoed it.
pub fn Router.record_beacon(edit self, echoed_by: [NodeId], now: Minute) {
  claim @has_scored_beacon(old self, echoed_by) and @has_news_of(old self)
  claim @has_dated_switches(old self, now)

  for id, edit neighbor in @neighbors { neighbor.link.record_beacon(echoed_by.has(id)) }
  @choose_parent(now)
}

// Says that nothing is left of `before` but its log, which now ends with the loss of any parent.
pub spec fn Router.has_restarted(self, before: Router, now: Minute) -> Bool {
  @neighbors.is_empty()
    and @parent is none
    and @freshness.newest == 0
    and @freshness.stale == 0
    and @switches
      == if before.parent is none {
        before.switches
      } else {
        before.switches + [Switch { at: now, from: before.parent, to: none, reason: :restarted }]
      }
}

// Forgets every link and route.
pub fn Router.restart(edit self, now: Minute) {
  claim @has_restarted(old self, now)

  if @parent is not none {
    @switches.push(Switch { at: now, from: @parent, to: none, reason: :restarted })
  }

  @parent = none
  @neighbors = Map()
  @freshness = Freshness.new()
}

pub fn Router.route(self) -> Route? {
  claim if result is some(route) {
    route.parent == @parent and @parent is some(parent) and @price(parent) == route.cost.units
  }

  claim if @is_settled() { (result is none) == (@parent is none) }

  // Hops and cost rise at each sensor, and hops have a limit, so news can't circle a loop forever.
  claim if result is some(route) {
    @parent is some(parent)
      and @news_of(parent) is some(onward)
      and route.edition == onward.edition
      and route.hops == onward.hops + 1
      and route.hops <= @policy.max_hops
      and route.cost.units >= onward.cost.units + 100
  }

  parent = try @parent
  neighbor = try @neighbors.get(parent)
  onward = try neighbor.route
  Route {
    cost: try @cost_through(neighbor),
    hops: onward.hops + 1,
    parent,
    edition: onward.edition,
  }
}

// Returns the cost of the link to a neighbor alone, or none if it's down.
pub fn Router.link_cost(self, id: NodeId) -> Cost? { (try @neighbors.get(id)).link.cost() }

// Returns the cost of reaching the station through a neighbor, or none if it wouldn't work as a
// parent. It makes no difference how old its news is.
fn Router.cost_through(self, neighbor: Neighbor) -> Cost? {
  route = try neighbor.route

  // Sensors in a loop keep raising each other's hops, until this ends it.
  if route.parent == @id or route.hops >= @policy.max_hops { return none }
  (try neighbor.link.cost()) + route.cost
}

// Returns the cost through the present parent, or none if there's none or it has stopped working.
fn Router.parent_cost(self) -> Cost? { @cost_through(try @neighbors.get(try @parent)) }

// Returns the cost through a neighbor that could become the new parent, or none if it couldn't.
// Unlike the present parent, it has to have fresh news.
fn Router.candidate_cost(self, neighbor: Neighbor) -> Cost? {
  if @freshness.is_fresh((try neighbor.route).edition) { @cost_through(neighbor) } else { none }
}

// Returns the cheapest neighbor that works, passing over any whose news is stale. A tie goes to the
// one that was heard first.
fn Router.cheapest_with_fresh_news(self) -> Choice? {
  claim if result is some(best) {
    @price(best.parent) == best.cost.units and @is_first_choice(best.parent)
  }

  claim every id, _ in @neighbors {
    if @fresh_price(id) is some(price) { result is some(best) and best.cost.units <= price }
  }

  var best: Choice? = none
  for id, neighbor in @neighbors {
    invariant if best is some(leader) {
      @fresh_price(leader.parent) == leader.cost.units and not _rest.has(leader.parent)
    }

    invariant every other, _ in @neighbors {
      if not _rest.has(other) and @fresh_price(other) is some(price) {
        best is some(leader)
          and (price > leader.cost.units
            or (price == leader.cost.units and @rank(leader.parent) <= @rank(other)))
      }
    }

    cost = @candidate_cost(neighbor) else continue
    if best is some(leader) and leader.cost <= cost { continue }
    best = Choice { parent: id, cost }
  }

  best
}

// Says whether news of this neighbor alone could change the parent.
fn Router.could_change_parent(self, id: NodeId) -> Bool {
  if @parent == id { return true }
  neighbor = @neighbors.get(id) else return false
  cost = @candidate_cost(neighbor) else return false
  @reason_to_switch(Choice { parent: id, cost }) is not none
}

fn Router.choose_parent(edit self, now: Minute) {
  // A loss is noted before choosing, or the new route could be one that rests on the lost one.
  if @parent is not none and @parent_cost() is none { @freshness.note_route_lost() }

  best = @cheapest_with_fresh_news()
  if @reason_to_switch(best) is some(reason) {
    @switches.push(Switch { at: now, from: @parent, to: best, reason })
    @parent = best?.parent
  }

  // The route is noted after choosing, since neighbors can only build on the one that's kept.
  if @route() is some(route) { @freshness.note_route_held(route.edition) }
}

fn Router.reason_to_switch(self, best: Choice?) -> Reason? {
  parent = @parent else return if best is none { none } else { :found_route }
  cost = @parent_cost() else return @fault_of(parent)
  if cost - (try best).cost > @policy.margin { :cheaper(was: cost) } else { none }
}

// Says why a parent no longer works.
fn Router.fault_of(self, parent: NodeId) -> Reason {
  if @link_cost(parent) is none { return :link_down }
  route = @neighbors.get(parent)?.route else return :parent_has_no_route
  if route.parent == @id { :loop_found } else { :too_many_hops }
}
