import random

// Makes 600 tries, of which one in every `period` is answered.
fn Estimate.train(edit self, period: Int) {
  for attempt in 1..=600 { @record(attempt % period == 0) }
}

test "a link has no cost until a try is answered" {
  var estimate = Estimate.new()
  estimate.record(false)
  expect estimate.cost() is none
  estimate.record(true)
  expect estimate.cost() == 2.95
}

test "the estimate follows a link that gets worse and then better" {
  var estimate = Estimate.new()
  estimate.train(1)
  expect estimate.cost() == 1
  estimate.train(4)
  expect estimate.cost() is some(cost) and 3.9 <= cost <= 4.1
  estimate.train(1)
  expect estimate.cost() == 1
}

test "a link is down after a run of misses that suits its cost, and up again after one answer" {
  (period, misses) = each((1, 20), (2, 20), (6, 59), (100, 200))
  var estimate = Estimate.new()
  estimate.train(period)
  for _ in 1..misses { estimate.record(false) }
  expect estimate.cost() is not none
  estimate.record(false)
  expect estimate.cost() is none
  estimate.record(true)
  expect estimate.cost() is not none
}

test "an echo doesn't undo the misses that came after its beacon, and the next echo does" {
  (misses, is_echoed, patience) = each((1, true, 19), (1, false, 18), (20, true, 0))
  var estimate = Estimate.new()
  estimate.train(1)
  for _ in 0..misses { estimate.record(false) }
  estimate.record_beacon(is_echoed)
  expect estimate.patience == patience
  estimate.record_beacon(true)
  expect estimate.patience == 20
}

test "on a random link, the estimate averages within 5% of the true cost" {
  percent = each(30, 50, 70, 90)
  var rng = random.new(percent), estimate = Estimate.new(), costs = List<Cost>()
  for _ in 0..20_000 {
    estimate.record(rng.below(100) < percent)
    if estimate.cost() is some(cost) { costs.push(cost) }
  }

  mean = F64(costs.sum()) / F64(costs.size)
  expect (mean * F64(percent) / 100.0 - 1.0).abs() < 0.05
}

// Makes a beacon and 99 data tries, which is a period's work for a link with a stand behind it.
fn Estimate.run_period(edit self, percent: Int, edit rng: random.Rng) {
  @record_beacon(rng.below(100) < percent)
  for _ in 0..99 { @record(rng.below(100) < percent) }
}

fn busy_estimate(percent: Int, edit rng: random.Rng) -> Estimate {
  var estimate = Estimate.new()
  for _ in 0..200 { estimate.run_period(percent, edit rng) }
  estimate
}

test "a busy weak link's cost stays within 25% of the truth, and moves by under 1 in a period" {
  percent = each(5, 8, 12)
  var rng = random.new(each(0..5))
  var estimate = busy_estimate(percent, edit rng)
  for _ in 0..100 {
    was = estimate.cost() else panic("the link is up")
    estimate.run_period(percent, edit rng)
    expect estimate.cost() is some(cost)
      and (F64(cost) * F64(percent) / 100.0 - 1.0).abs() < 0.25
      and (cost - was).abs() < 1
  }
}

test "a busy weak link's cost follows a large change in hours, and a small one in days" {
  (before, after, periods) = each((4, 100, 4), (4, 50, 4), (16, 4, 4), (4, 6, 192), (6, 4, 192))
  var rng = random.new(each(0..5))
  var estimate = busy_estimate(before, edit rng)
  for _ in 0..periods { estimate.run_period(after, edit rng) }

  // The chance that the cost stands for has come over two thirds of the way.
  percent = 100.0 / F64(estimate.cost() else panic("the link is up"))
  expect (percent - F64(after)).abs() < F64((after - before).abs()) / 3.0
}

// A plain model of a link that's costed by just its recent tries.
data Recent { tries: F64 = 1.0, answers: F64 = 0.0 }

fn Recent.try_beside(edit self, edit estimate: Estimate, is_answered: Bool) {
  @tries = @tries * 63.0 / 64.0 + 1.0
  @answers = @answers * 63.0 / 64.0 + if is_answered { 1.0 } else { 0.0 }
  estimate.record(is_answered)
}

// A link that's down has no cost to compare.
fn Recent.agrees_with(self, estimate: Estimate) -> Bool {
  cost = estimate.cost() else return true
  (1.0 / F64(cost) - @answers / @tries).abs() < 0.006
}

test "a good link that fades is costed by its recent tries alone, even if it was once weak" {
  (first, good, faded) = (each(100, 4), each(100, 81, 50), each(30, 16, 9, 4))
  var rng = random.new(each(0..5)), model = Recent {}, answers = 0
  var estimate = busy_estimate(first, edit rng)
  for _ in 0..1000 { model.try_beside(edit estimate, rng.below(100) < good) }
  while answers < 20 {
    is_answered = rng.below(100) < faded
    model.try_beside(edit estimate, is_answered)
    expect model.agrees_with(estimate)
    if is_answered { answers += 1 }
  }
}

test "a perfect link that's cut and restored is costed by its recent tries alone" (cuts: List<u8>) {
  var estimate = Estimate.new(), model = Recent {}
  for cut in cuts {
    misses = Int(cut)
    for attempt in 0..misses + 24 {
      model.try_beside(edit estimate, attempt >= misses)
      expect model.agrees_with(estimate)
    }
  }
}
