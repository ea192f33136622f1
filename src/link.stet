// What a node has learned about the radio link to one neighbor.

// A number of transmissions, to two places. Links, routes and the margin are all measured in it.
pub type Cost = Decimal(2)

// A link is taken to be down after a run of unanswered tries that's ten times as long as it usually
// needs, within these limits. With one fixed length, a poor link that still works would often go
// down by chance, and its sensor would change parents whatever the margin.
const min_patience = 20
const max_patience = 200

// Each try makes the earlier ones fade by one part in this many, so that the estimate follows the
// seasons. A shorter memory would make it noisy enough to cross the margin by chance.
const memory = 64
const one_try = 4096

type Weight = Int where 0 <= it <= memory * one_try
type Patience = Int where 0 <= it <= max_patience

// Fading counts of the tries that were made and of those that were answered. A new link starts as
// down, with one miss on its record, so that a lucky first try doesn't make it look perfect.
pub type Estimate {
  tries: Weight,
  answers: Weight,
  pub readonly patience: Patience,  // How many more misses in a row take the link down.

  // The latest try went unanswered, and it came after the beacon that's still to be counted.
  pub readonly has_fresh_miss: Bool = false,
}
  claim @answers <= @tries
  claim if @patience > 0 { @answers > 0 }

pub fn Estimate.new() -> Estimate {
  claim result.patience == 0

  Estimate { tries: one_try, answers: 0, patience: 0 }
}

// Says that this estimate is what `before` may become by one try. After an answer, it takes ten
// times the link's cost in misses to bring it down, to within one, and from 20 to 200 of them.
pub spec fn Estimate.follows(self, before: Estimate, is_answered: Bool) -> Bool {
  if is_answered {
    @cost() is some(cost)
      and 20 <= @patience <= 200
      and (@patience == 200 or cost.units <= 10 * (@patience + 1))
      and (@patience == 20 or cost.units >= 10 * @patience)
  } else {
    @patience == max(before.patience - 1, 0)
  }
}

// Says that this estimate is what `before` may become by a beacon. That's like any try, except that
// an echo doesn't undo the misses that came after its beacon.
pub spec fn Estimate.follows_beacon(self, before: Estimate, is_echoed: Bool) -> Bool {
  not @has_fresh_miss
    and if is_echoed and before.has_fresh_miss {
      @patience == before.patience
    } else {
      @follows(before, is_echoed)
    }
}

// A try is a round trip, so it counts as answered only if the link worked in both directions.
pub fn Estimate.record(edit self, is_answered: Bool) {
  claim @follows(old self, is_answered) and @has_fresh_miss == not is_answered

  // An answer never makes a link look dearer, and a miss never makes it look cheaper.
  claim if (old self).cost() is some(was) and @cost() is some(cost) {
    if is_answered { cost <= was } else { cost >= was }
  }

  @has_fresh_miss = not is_answered
  @tries = faded(@tries) + one_try
  @answers = faded(@answers)
  if is_answered {
    @answers += one_try
    @patience = (10 * @tries / @answers).clamp(min_patience, max_patience)
  } else if @patience > 0 {
    @patience -= 1
  }
}

// Counts the last beacon as a try, now that its period is over. If the link has failed since the
// beacon was sent, its echo still counts toward the cost, but doesn't show that the link works now.
pub fn Estimate.record_beacon(edit self, is_echoed: Bool) {
  claim @follows_beacon(old self, is_echoed)

  (patience, is_old_news) = (@patience, is_echoed and @has_fresh_miss)
  @record(is_echoed)
  if is_old_news { @patience = patience }
  @has_fresh_miss = false
}

fn faded(weight: Weight) -> Weight { weight - weight / memory }

// Returns how many tries it takes to get a packet across, or none if the link is down.
pub fn Estimate.cost(self) -> Cost? {
  claim (result is none) == (@patience == 0)
  claim if result is some(cost) { cost >= 1 }

  if @patience == 0 { return none }
  Cost.units((100 * @tries + @answers / 2) / @answers)
}
