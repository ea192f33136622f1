import random

// Makes 600 tries, of which one in every `period` is answered.
fn Estimate.train(edit self, period: Int) {
  for attempt in 1..=600 { @record(attempt % period == 0) }
}

test "a link has no cost until a try is answered" {
  var estimate = Estimate.new()
  estimate.record(false)
  expect estimate.cost() is none
  estimate.record(true)
  expect estimate.cost() == 2.95
}

test "the estimate follows a link that gets worse and then better" {
  var estimate = Estimate.new()
  estimate.train(1)
  expect estimate.cost() == 1
  estimate.train(4)
  expect estimate.cost() is some(cost) and 3.9 <= cost <= 4.1
  estimate.train(1)
  expect estimate.cost() == 1
}

test "a link is down after a run of misses that suits its cost, and up again after one answer" {
  (period, misses) = each((1, 20), (2, 20), (6, 57), (100, 200))
  var estimate = Estimate.new()
  estimate.train(period)
  for _ in 1..misses { estimate.record(false) }
  expect estimate.cost() is not none
  estimate.record(false)
  expect estimate.cost() is none
  estimate.record(true)
  expect estimate.cost() is not none
}

test "an echo doesn't undo the misses that came after its beacon, and the next echo does" {
  (misses, is_echoed, patience) = each((1, true, 19), (1, false, 18), (20, true, 0))
  var estimate = Estimate.new()
  estimate.train(1)
  for _ in 0..misses { estimate.record(false) }
  estimate.record_beacon(is_echoed)
  expect estimate.patience == patience
  estimate.record_beacon(true)
  expect estimate.patience == 20
}

test "on a random link, the estimate averages within 5% of the true cost" {
  percent = each(30, 50, 70, 90)
  var rng = random.new(percent), estimate = Estimate.new(), costs = List<Cost>()
  for _ in 0..20_000 {
    estimate.record(rng.below(100) < percent)
    if estimate.cost() is some(cost) { costs.push(cost) }
  }

  mean = F64(costs.sum()) / F64(costs.size)
  expect (mean * F64(percent) / 100.0 - 1.0).abs() < 0.05
}
