const sample = """
  # A comment, and then a blank line.

  set days 200
  set reading-every 15
  set beacon-every 10
  set margin 0.25
  set low-battery 5%
  set surcharge 4
  set queue 8
  set tries 6
  sensor x̱áay 900 450  # The station needn't come first.
  station lodge
  sensor fir 700
  link lodge x̱áay 90%
  link fir x̱áay 80% 60%
  season leaf-out 91
  link x̱áay fir 0%
  """

test "every kind of line is read" {
  expect parse(each(Text(sample), "\u{feff}" + sample.replace("\n", "\r\n"))) == Layout {
    days: 200,
    policy: Policy {
      margin: 0.25,
      low_battery: 5,
      surcharge: 4,
      reading_every: 15,
      beacon_every: 10,
      queue_size: 8,
      max_tries: 6,
      max_hops: 2,
    },
    station_name: "lodge",
    sites: [
      Site { name: "x̱áay", battery: Battery.new(900, 450) },
      Site { name: "fir", battery: Battery.new(700, 700) },
    ],
    seasons: [
      Season { name: "start", first_day: 1, links: [joining(0, 1, 90, 90), joining(2, 1, 80, 60)] },
      Season { name: "leaf-out", first_day: 91, links: [joining(1, 2, 0, 0)] },
    ],
  }
}

fn joining(a: Int, b: Int, forward: Percent, back: Percent) -> Link {
  Link { a: NodeId(a), b: NodeId(b), forward, back }
}

test "the defaults are those in README.md" {
  layout = parse("station s")
  expect layout.days == 30
  expect layout.policy == Policy {
    margin: 1.5,
    low_battery: 20,
    surcharge: 10,
    reading_every: 60,
    beacon_every: 30,
    queue_size: 32,
    max_tries: 30,
    max_hops: 0,
  }
}

test "a capacity may have a leading zero, even if it stands for the charge too" {
  expect parse("station s\nsensor a 050").sites[0].battery == Battery.new(50, 50)
}

test "a season on day 1 names the start, once" {
  expect parse("station a\nseason winter 1").seasons == [Season { name: "winter", first_day: 1 }]
  expect parse("station a\nseason winter 1\nseason thaw 1") fails Invalid { line: 3, .. }
}

test "the hop limit is the number of sensors, unless it's set" {
  expect parse("station s\nsensor a 1").policy.max_hops == 1
  expect parse("set max-hops 9\nstation s\nsensor a 1").policy.max_hops == 9
}

table Slip        | line: Str             | message: Str {
  keyword         | "tower a"             | "expected station, sensor, link, season, set, visit or round"
  words           | "sensor oak"          | "expected sensor NAME CAPACITY [CHARGE]"
  second_station  | "station hut"         | "there's already a station"
  same_name       | "sensor lodge 5"      | "there's already a node named lodge"
  control         | "sensor o\u{1b}k 5"   | "there's a control character"
  no_capacity     | "sensor oak 0"        | "expected a whole number from 1 to 1000000000, not 0"
  overcharged     | "sensor oak 5 6"      | "expected a whole number from 0 to 5, not 6"
  unknown_node    | "link fir oak 5%"     | "no node named oak is declared above"
  self_link       | "link fir fir 5%"     | "fir can't be linked to itself"
  same_link       | "link fir x̱áay 5%"    | "fir and x̱áay are already linked in this season"
  no_sign         | "link fir lodge 1"    | "expected a whole percentage from 0% to 100%, not 1"
  too_likely      | "link fir lodge 101%" | "expected a whole percentage from 0% to 100%, not 101%"
  same_setting    | "set days 3"          | "days is already set"
  unknown_setting | "set speed 3"         | "there's no setting named speed"
  nobody_visited  | "visit 5"             | "expected visit DAY NAME..."
  day_zero        | "visit 0 fir"         | "expected a whole number from 1 to 1000000000, not 0"
  station_visited | "visit 5 fir lodge"   | "lodge is the station, and has no battery"
  after_the_run   | "visit 201 oak"       | "no node named oak is declared above"
  no_days         | "round 5"             | "expected round DAY DAYS [SPARES]"
  too_many_days   | "round 5 1000000001"  | "expected a whole number from 1 to 1000000000, not 1000000001"
  no_spares       | "round 5 9 0"         | "expected a whole number from 1 to 1000000000, not 0"
}

test "a mistake is reported with its line" {
  slip = each(Slip.all)
  (start, _) = sample.cut_text("season")
  expect parse("{start}{slip.line}") fails Invalid(e)
    and e == Invalid { line: 16, message: slip.message }
}

test "a later season has its own first day and links" {
  expect parse("{sample}\nseason fall 91") fails Invalid(e)
    and e == Invalid { line: 18, message: "this season has to begin after day 91" }
  expect parse("{sample}\nlink fir x̱áay 5%") fails Invalid(again)
    and again == Invalid { line: 18, message: "fir and x̱áay are already linked in this season" }
}

test "visits come in any order, and those of one day are one trip" {
  expect parse("{sample}\nvisit 300 fir\nvisit 91 fir fir\nvisit 91 x̱áay fir").trips
    == Map.of_pairs([
      (Count(91), Trip { visits: Set.of([NodeId(1), NodeId(2)]) }),
      (Count(300), Trip { visits: Set.of([NodeId(2)]) }),
    ])
}

test "a trip can't be dated before the season that it's under" {
  expect parse("{sample}\n{each("visit 90 fir", "round 90 5")}") fails Invalid(e)
    and e
      == Invalid { line: 18, message: "day 90 is before season leaf-out, which begins on day 91" }
}

test "a day has at most one round, even after the run" {
  day = each(91, 201)
  expect parse("{sample}\nround {day} 30\nvisit {day} fir\nround {day} 60 2") fails Invalid(e)
    and e == Invalid { line: 20, message: "there's already a round on day {day}" }
}

test "any mix of line endings gives the same layout, and the same line numbers" (
  choices: [u8; 17],
) {
  var text = ""
  for index, line in sample.lines() {
    // A space keeps a blank line's LF from joining the CR before it.
    text += " {line}{["\n", "\r", "\r\n"][Int(choices[index]) % 3]}"
  }

  expect parse(text) == parse(sample)
  expect parse("{text}tower t") fails Invalid { line: 18, .. }
}

test "a charge is read only if it has no leading zero" {
  (sign, zeros, charge) = (each("", "+"), each(0..=3), each(0, 1, 10, 50, 100))
  text = "station s\nsensor a 100 {sign}{"0".repeat(zeros)}{charge}"
  if zeros == 0 {
    expect parse(text).sites[0].battery.left == charge
  } else {
    expect parse(text) fails Invalid { line: 2, .. }
  }
}

expect parse("") fails Invalid { line: none, message: "there's no station" }
expect parse("set margin {each("-1", "0.125", "1000000.01", "lots")}") fails Invalid { line: 1, .. }

test "damaged text is read or refused, and never panics" (position: u16, new_byte: u8?) {
  var bytes = copy sample.bytes
  index = Int(position) % bytes.size
  if new_byte is some(byte) { bytes[index] = byte } else { bytes.truncate(index) }
  _ = parse(bytes.utf8_lossy()) catch _ { return }
}
