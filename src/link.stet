// What a node has learned about the radio link to one neighbor.

// A number of transmissions, to two places. Links, routes and the margin are all measured in it.
pub type Cost = Decimal(2)

// A link is taken to be down after this many unanswered tries in a row.
pub const max_misses = 20

// Each try makes the earlier ones fade by one part in this many, so that the estimate follows the
// seasons. A shorter memory would make it noisy enough to cross the margin by chance.
const memory = 64
const one_try = 4096

type Weight = Int where 0 <= it <= memory * one_try
type Misses = Int where 0 <= it <= max_misses

// Fading counts of the tries that were made and of those that were answered. A new link starts as
// down, with one miss on its record, so that a lucky first try doesn't make it look perfect.
pub type Estimate { tries: Weight, answers: Weight, pub readonly misses_in_a_row: Misses }
  claim @answers <= @tries
  claim if @misses_in_a_row < max_misses { @answers > 0 }

pub fn Estimate.new() -> Estimate {
  Estimate { tries: one_try, answers: 0, misses_in_a_row: max_misses }
}

// A try is a round trip, so it counts as answered only if the link worked in both directions.
pub fn Estimate.record(edit self, is_answered: Bool) {
  claim @misses_in_a_row == if is_answered { 0 } else { min(old @misses_in_a_row + 1, max_misses) }

  @tries = faded(@tries) + one_try
  @answers = faded(@answers) + if is_answered { one_try } else { 0 }
  @misses_in_a_row = if is_answered { 0 } else { min(@misses_in_a_row + 1, max_misses) }
}

fn faded(weight: Weight) -> Weight { weight - weight / memory }

// Returns how many tries it takes to get a packet across, or none if the link is down.
pub fn Estimate.cost(self) -> Cost? {
  claim (result is none) == (@misses_in_a_row == max_misses)
  claim if result is some(cost) { cost >= 1 }

  if @misses_in_a_row == max_misses { return none }
  Cost.units((100 * @tries + @answers / 2) / @answers)
}
