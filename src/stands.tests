// Grids and stands of up to 100 sensors, for tests of how well routing does on the whole. They're
// drawn from fixed seeds, since chance can exceed these limits on others.
import random
import ./helpers { layout_of }
import ./layout { Layout, Season }
import ./network { Network, end_of_route, run }
import ./station

fn transmissions(forest: Network) -> Int {
  forest.sensors.sum(sensor => sensor.battery.initial - sensor.battery.left)
}

fn losses(forest: Network) -> Int { forest.sensors.sum(sensor => sensor.queue.losses.size) }

// Puts the station and 24 sensors on a grid, with links of random quality to the eight around each.
fn random_grid(seed: Int) -> Layout {
  var rng = random.new(seed), text = "set days 10;station n0"
  for i in 1..25 { text += ";sensor n{i} 9999999" }
  for i in 0..25 {
    for j in 0..i {
      if (i / 5 - j / 5).abs() <= 1 and (i % 5 - j % 5).abs() <= 1 {
        text += ";link n{i} n{j} {rng.between(30, 100)}% {rng.between(30, 100)}%"
      }
    }
  }

  layout_of(text)
}

// A sensor is linked to each one in reach if a draw from `is_linked` says so.
table Density | is_linked: [Bool]         | worst_chance: Int {
  close       | [false, true, true, true] | 70
  loose       | [true, false]             | 80
}

// Draws the nodes and the good links of a stand that has no way out yet. Each sensor is linked to
// the one before it, and to some others of the `reach` before it.
fn draw_stand(edit rng: random.Rng, size: Int, reach: Int, density: Density) -> Text {
  var text = "station n0\n"
  worst = density.worst_chance
  for i in 1..=size {
    text += "sensor n{i} 100000000\n"
    for j in max(i - reach, 1)..i {
      if j == i - 1 or density.is_linked[rng.below(density.is_linked.size)] {
        text += "link n{i} n{j} {rng.between(worst, 100)}% {rng.between(worst, 100)}%\n"
      }
    }
  }

  text
}

// A close stand of 8 to 30 sensors, behind one to three weak links to the station.
fn close_stand(seed: Int) -> Layout {
  var rng = random.new(seed)
  size = rng.between(8, 30)
  var text = "set days 10\n{draw_stand(edit rng, size, size, :close)}"
  for i in 1..=1 + seed % 3 {
    text += "link n0 n{i} {rng.between(18, 35)}% {rng.between(18, 35)}%\n"
  }

  layout_of(text)
}

// A loose stand, whose reach may be short or span it all, with these lines for its ways out.
fn loose_stand(size: Int, seed: Int, days: Int, ways_out: Str) -> Layout {
  var rng = random.new(seed)
  reach = if seed % 2 == 0 { size } else { rng.between(5, 12) }
  layout_of("set days {days}\n{draw_stand(edit rng, size, reach, :loose)}{ways_out}")
}

// Returns each node's least true cost, as someone who knew every link would find it.
fn least_costs(layout: Layout) -> List<F64> {
  var costs = List.filled(layout.sites.size + 1, F64.infinity())
  costs[0] = 0.0
  for _ in layout.sites {
    for link in layout.seasons[0].links {
      tries = 10_000.0 / F64(link.forward * link.back)
      (i, j) = (Int(link.a), Int(link.b))
      costs[i] = min(costs[i], costs[j] + tries)
      costs[j] = min(costs[j], costs[i] + tries)
    }
  }

  costs
}

// Keeps only the links that are on some sensor's best route.
fn without_spare_links(layout: Layout) -> Layout {
  costs = least_costs(layout)
  links = layout.seasons[0].links.filter(link => {
    tries = 10_000.0 / F64(link.forward * link.back)
    (from, to) = (costs[Int(link.a)], costs[Int(link.b)])
    from + tries == to or to + tries == from
  })

  Layout { ..layout, seasons: [Season { ..layout.seasons[0], links }] }
}

// Says whether a delivery takes under 30% more transmissions in `whole` than in `bare`.
fn adds_under_30_percent(whole: Network, bare: Network) -> Bool {
  100 * transmissions(whole) * bare.station.arrivals.size
    < 130 * transmissions(bare) * whole.station.arrivals.size
}

test "readings take within 20% of the fewest tries that full knowledge allows" {
  forest = run(random_grid(each(0..4)), each(0..5))
  fewest = least_costs(forest.layout).sum() * 240.0
  tries = F64(forest.sensors.sum(sensor => sensor.battery.spent_on(:data_try)))
  expect forest.station.arrivals.size > 24 * 239
  expect 0.95 * fewest < tries < 1.2 * fewest
}

test "a stand behind a weak link doesn't waste its batteries" {
  set_time_limit(120s)
  var text = "set days 30\nstation s\n"
  for i in 1..=12 { text += "sensor n{i} 100000000\n" }
  text += "link s n1 20%\n"
  for i in 2..=12 {
    for j in 1..i { text += "link n{i} n{j} 90%\n" }
  }

  var delivered = 0
  for seed in 1..=5 {
    forest = run(layout_of(text), seed)
    expect transmissions(forest) <= 300_000
    delivered += forest.station.arrivals.size
  }

  expect 100 * delivered >= 95 * (5 * 12 * 30 * 24)
}

test "in stands behind weak links, spare links add under 30% to the cost of a delivery" {
  set_time_limit(120s)
  seed = each(0..24)
  layout = close_stand(seed)
  (whole, bare) = (run(layout, seed), run(without_spare_links(layout), seed))
  expect adds_under_30_percent(whole, bare)
  expect 100 * whole.station.arrivals.size >= 90 * bare.station.arrivals.size
}

test "in large stands behind one link of 18% or better, spare links add under 30% to a delivery" {
  set_time_limit(120s)
  (size, seed) = each((100, 0), (60, 1))
  way_out = "link n0 n1 {each(18, 20, 30, 45, 60)}%"
  layout = loose_stand(size, seed, days: 10, ways_out: way_out)
  (whole, bare) = (run(layout, seed), run(without_spare_links(layout), seed))
  expect adds_under_30_percent(whole, bare)
}

test "in stands of any shape, a day's outage loses at most one reading for ten sensors" {
  set_time_limit(120s)
  (size, seed) = (each(20, 50, 100), each(0..6))

  // The way out is cut in both directions, or in just one.
  cut = ["0%", "0% 100%", "100% 0%"][seed % 3]
  outage = "link n0 n1 100%\nseason storm 2\nlink n0 n1 {cut}\nseason clear 3\nlink n0 n1 100%"
  forest = run(loose_stand(size, seed, days: 4, ways_out: outage), seed)
  expect 10 * losses(forest) <= size
}

test "in stands of any shape, every sensor finds the way around, however far off and dear it is" {
  set_time_limit(120s)
  (size, seed) = (each(5, 20, 50), each(0..6))
  ways_out = "link n0 n1 100%\nlink n0 n{size} 50%\nseason storm 3\nlink n0 n1 0%"
  forest = run(loose_stand(size, seed, days: 4, ways_out: ways_out), seed)
  expect forest.sensors.all(sensor => end_of_route(forest, sensor.router.id) == station.id)
  expect 10 * losses(forest) <= size
}
