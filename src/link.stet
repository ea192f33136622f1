// What a node has learned about the radio link to one neighbor.

// A number of transmissions, to two places. Links, routes and the margin are all measured in it.
pub type Cost = Decimal(2)

// A link is taken to be down after a run of unanswered tries that's ten times as long as it usually
// needs, within these limits. With one fixed length, a poor link that still works would often go
// down by chance, and its sensor would change parents whatever the margin.
const min_patience = 20
const max_patience = 200

// Each try makes the earlier ones fade by one part in this many, so that the estimate follows the
// seasons. A shorter memory would make it noisy enough to cross the margin by chance.
const memory = 64
const one_try = 4096

// A link is weak once it has seemed to take more than this many tries at this many answers in a
// row. That's long enough for a link that has faded to show its new cost, and for one that was
// only cut for a while to look good again.
const max_good_tries = 4
const answers_to_be_weak = 20

type Patience = Int where 0 <= it <= max_patience

// Fading counts of the tries that were made and of those that were answered.
type Tally { tries: Size, answers: Size }
  claim @answers <= @tries

// A weak link's recent tries hold so few answers that its cost would swing by far more than the
// margin between two beacons. At each rise, the sensors behind it would take each other's older
// news for better routes. So it's costed by a steady tally, which only fades at beacons, and holds
// all the tries of their last periods. The busier the link, the less one try moves its cost.
type Standing = ordinary(weak_answers: Size) | weak(steady: Tally)

// A new link starts as down, with one miss on its record, so that a lucky first try doesn't make it
// look perfect.
pub type Estimate {
  recent: Tally,
  standing: Standing = :ordinary(0),
  pub readonly patience: Patience,  // How many more misses in a row take the link down.

  // The latest try went unanswered, and it came after the beacon that's still to be counted.
  pub readonly has_fresh_miss: Bool = false,
}
  claim @recent.tries <= memory * one_try
  claim if @patience > 0 { @recent.answers > 0 }
  claim if @standing is :weak(steady) { steady.answers > 0 and @recent.answers > 0 }

pub fn Estimate.new() -> Estimate {
  claim result.patience == 0

  Estimate { recent: Tally { tries: one_try, answers: 0 }, patience: 0 }
}

// Says that this estimate is what `before` may become by one try. After an answer, it takes ten
// times the link's cost in misses to bring it down, to within one, and from 20 to 200 of them.
pub spec fn Estimate.follows(self, before: Estimate, is_answered: Bool) -> Bool {
  if is_answered {
    @cost() is some(cost)
      and 20 <= @patience <= 200
      and (@patience == 200 or cost.units <= 10 * (@patience + 1))
      and (@patience == 20 or cost.units >= 10 * @patience)
  } else {
    @patience == max(before.patience - 1, 0)
  }
}

// Says that this estimate is what `before` may become by a beacon. That's like any try, except that
// an echo doesn't undo the misses that came after its beacon.
pub spec fn Estimate.follows_beacon(self, before: Estimate, is_echoed: Bool) -> Bool {
  not @has_fresh_miss
    and if is_echoed and before.has_fresh_miss {
      @patience == before.patience
    } else {
      @follows(before, is_echoed)
    }
}

// A try is a round trip, so it counts as answered only if the link worked in both directions.
pub fn Estimate.record(edit self, is_answered: Bool) {
  claim @follows(old self, is_answered) and @has_fresh_miss == not is_answered

  // An answer never makes a link look dearer, and a miss never makes it look cheaper.
  claim if (old self).cost() is some(was) and @cost() is some(cost) {
    if is_answered { cost <= was } else { cost >= was }
  }

  @has_fresh_miss = not is_answered
  @recent = @recent.after_try(is_answered)
  @standing = @standing.after_try(is_answered, @recent)
  if is_answered {
    tally = @standing.tally(@recent)
    @patience = (10 * tally.tries / tally.answers).clamp(min_patience, max_patience)
  } else if @patience > 0 {
    @patience -= 1
  }
}

// Counts the last beacon as a try, now that its period is over. If the link has failed since the
// beacon was sent, its echo still counts toward the cost, but doesn't show that the link works now.
pub fn Estimate.record_beacon(edit self, is_echoed: Bool) {
  claim @follows_beacon(old self, is_echoed)

  (patience, is_old_news) = (@patience, is_echoed and @has_fresh_miss)
  if @standing is :weak(steady) { @standing = :weak(steady.faded()) }
  @record(is_echoed)
  if is_old_news { @patience = patience }
  @has_fresh_miss = false
}

// Returns how many tries it takes to get a packet across, or none if the link is down.
pub fn Estimate.cost(self) -> Cost? {
  claim (result is none) == (@patience == 0)
  claim if result is some(cost) { cost >= 1 }

  if @patience == 0 { return none }
  @standing.tally(@recent).cost()
}

// Returns the tally that the link is costed by.
fn Standing.tally(self, recent: Tally) -> Tally {
  if self is :weak(steady) { steady } else { recent }
}

// Returns the standing after a try, which `recent` has already counted.
fn Standing.after_try(self, is_answered: Bool, recent: Tally) -> Standing {
  proved require if is_answered { recent.answers > 0 }
  proved require if self is :weak(steady) { steady.answers > 0 and recent.answers > 0 }
  claim if result is :weak(steady) { steady.answers > 0 and recent.answers > 0 }
  claim if self is :weak(before) {
    before.leads_to(result.tally(recent), is_answered)
  } else {
    result.tally(recent) == recent
  }

  match self {
    :ordinary(weak_answers) => {
      if not is_answered { return self }
      if recent.is_good() { return :ordinary(0) }
      if weak_answers + 1 < answers_to_be_weak {
        :ordinary(weak_answers + 1)
      } else {
        :weak(recent)
      }
    }
    :weak(before) => {
      steady = before.with_try(is_answered)
      has_changed = recent.is_good() or recent.contradicts(steady)

      // A drop in cost waits for an answer, and a rise for a miss.
      if has_changed and is_answered == (recent.cost() < steady.cost()) {
        :ordinary(0)
      } else {
        :weak(steady)
      }
    }
  }
}

// Says that the cost didn't rise from this tally to the next by an answer, or fall by a miss.
spec fn Tally.leads_to(self, next: Tally, is_answered: Bool) -> Bool {
  if @answers > 0 {
    next.answers > 0 and if is_answered { next.cost() <= @cost() } else { next.cost() >= @cost() }
  }
}

// Returns the recent tally after one more try.
fn Tally.after_try(self, is_answered: Bool) -> Tally {
  proved require @tries <= memory * one_try
  claim result.tries <= memory * one_try and @leads_to(result, is_answered)
  claim if is_answered { result.answers > 0 }

  @faded().with_try(is_answered)
}

fn Tally.faded(self) -> Tally {
  Tally { tries: @tries - @tries / memory, answers: @answers - @answers / memory }
}

fn Tally.with_try(self, is_answered: Bool) -> Tally {
  claim @leads_to(result, is_answered)

  Tally { tries: @tries + one_try, answers: @answers + if is_answered { one_try } else { 0 } }
}

fn Tally.cost(self) -> Cost { Cost.units((100 * @tries + @answers / 2) / @answers) }

fn Tally.is_good(self) -> Bool { @tries <= max_good_tries * @answers }

// Says whether these recent tries had too many answers, or too few, to come by chance from the link
// that `steady` describes. The limit is about four standard deviations.
fn Tally.contradicts(self, steady: Tally) -> Bool {
  expected = @tries * steady.answers / steady.tries
  (@answers - expected).pow(2) > 4 * one_try * (@answers + expected)
}
