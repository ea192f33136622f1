// The air between the nodes. Only the simulation knows these chances: the sensors have to learn
// them.
import random
import ./layout { Link }
import ./link { Cost }
import ./policy { Percent }
import ./routing { NodeId }

pub type Radio {
  chances: List<Map<NodeId, Percent>>,  // By sender, and then by receiver.
  rng: random.Rng,
}

pub fn Radio.new(node_count: Size, seed: Int) -> Radio {
  Radio { chances: List.filled(node_count, Map<NodeId, Percent>()), rng: random.new(seed) }
}

pub fn Radio.set_link(edit self, link: Link) {
  @chances[Int(link.a)][link.b] = link.forward
  @chances[Int(link.b)][link.a] = link.back
}

fn Radio.chance(self, from: NodeId, to: NodeId) -> Percent {
  @chances[Int(from)].get(to) else 0  // Nodes with no link are out of range.
}

// Decides whether one transmission gets through.
pub fn Radio.carries(edit self, from: NodeId, to: NodeId) -> Bool {
  @rng.below(100) < @chance(from, to)
}

// Decides which nodes hear one broadcast.
pub fn Radio.listeners(edit self, from: NodeId) -> List<NodeId> {
  var listeners = List<NodeId>()
  for to, chance in @chances[Int(from)] {
    if @rng.below(100) < chance { listeners.push(to) }
  }

  listeners
}

// Returns the average number of tries until a packet and its reply both get through, or none if
// they never do.
pub fn Radio.true_cost(self, a: NodeId, b: NodeId) -> Cost? {
  round_trip = @chance(a, b) * @chance(b, a)
  if round_trip == 0 { none } else { Cost.from_ratio(100 * 100, round_trip, :half_up) }
}

test "each direction of a link has its own chance" {
  (a, b, c) = (NodeId(0), NodeId(1), NodeId(2))
  var radio = Radio.new(3, 1)
  radio.set_link(Link { a, b, forward: 100, back: 0 })
  radio.set_link(Link { a: b, b: c, forward: 0, back: 0 })
  for _ in 0..1000 {
    expect radio.carries(a, b) and not radio.carries(b, a) and not radio.carries(a, c)
    expect radio.listeners(a) == [b] and radio.listeners(b) == []
  }

  expect radio.true_cost(a, b) is none
  radio.set_link(Link { a, b, forward: 80, back: 50 })
  expect radio.true_cost(a, b) == 2.5
}
