// Reads a layout from its text. README.md describes the format.
import ./battery { Battery, Charge }
import ./layout { Layout, Link, Round, RunDays, Season, Site, Trip, max_days, sensor_id }
import ./link { Cost }
import ./policy { Count, ExtraCost, Percent, Policy, max_extra_cost, max_number }
import ./routing { NodeId }
import ./station

// `line` is none if the mistake is in the file as a whole.
pub data Invalid { line: Int?, message: Text }

data Mistake { message: Text }

type Draft {
  days: RunDays = 30,
  policy: Policy = Policy { max_hops: 0 },  // `parse` fills in max_hops at the end.
  max_hops: Count? = none,
  station_name: Text? = none,
  sites: List<Site> = [],
  seasons: List<Season> = [Season { name: "start", first_day: 1 }],
  trips: Map<Count, Trip> = Map(),
  has_named_season: Bool = false,
  ids: Map<Text, NodeId> = Map(),
  settings_given: Set<Text> = Set(),
  links_given: Set<(NodeId, NodeId)> = Set(),  // In the latest season.
}
  claim @has_named_season or @seasons.size == 1

pub fn parse(text: Str) -> Layout {
  var draft = Draft {}
  plain = text.trim_prefix("\u{feff}").replace("\r\n", "\n").replace("\r", "\n")
  for index, line in plain.lines() {
    (statement, _) = line.cut('#')
    draft.add(statement.words().list()) catch mistake {
      fail Invalid { line: index + 1, message: mistake.message }
    }
  }

  Layout {
    days: draft.days,
    policy: Policy { ..draft.policy, max_hops: draft.max_hops else draft.sites.size },
    station_name: draft.station_name
      else fail Invalid { line: none, message: "there's no station" },
    sites: draft.sites,
    seasons: draft.seasons,
    trips: draft.trips,
  }
}

fn Draft.add(edit self, words: [Str]) {
  // Nothing below a season that begins after day 1 changes the days before that season.
  claim if old @seasons.size > 1 {
    @days == old @days
      and @policy == old @policy
      and @max_hops == old @max_hops
      and @station_name == old @station_name
      and @sites == old @sites
      and every at in 0..old @seasons.size - 1 { @seasons.get(at) == old @seasons[at] }
      and every day: Count {
        if day < (old @seasons)[old @seasons.size - 1].first_day {
          identical(@trips.get(day), old @trips.get(day))
        }
      }
  }

  if words.any(word => word.char_list().any(c => c.is_unsafe_to_print())) {
    fail Mistake { message: "there's a control character" }
  }

  // The message names the first later season, since the line has to go above them all.
  if words is [keyword, ..] and is_for_whole_run(keyword) and @seasons.get(1) is some(season) {
    fail Mistake {
      message: "a {keyword} line applies to the whole run and belongs above season {season.name}",
    }
  }

  match words {
    [] => {}
    ["station", name] => @add_station(name)
    ["sensor", name, capacity] => @add_sensor(name, capacity, none)
    ["sensor", name, capacity, charge] => @add_sensor(name, capacity, charge)
    ["link", a, b, chance] => @add_link(a, b, chance, chance)
    ["link", a, b, forward, back] => @add_link(a, b, forward, back)
    ["season", name, day] => @add_season(name, parse_count(day))
    ["set", name, value] => @set(name, value)
    ["visit", day, _, ..] => @add_visit(@parse_trip_day(day), words[2..])
    ["round", day, days] => @add_round(@parse_trip_day(day), parse_count(days), none)
    ["round", day, days, spares] =>
      @add_round(@parse_trip_day(day), parse_count(days), parse_count(spares))
    [keyword, ..] => fail Mistake { message: "expected {usage(keyword)}" }
  }
}

fn is_for_whole_run(keyword: Str) -> Bool { keyword is "set" | "sensor" | "station" }

table usage(keyword: Str) -> Str {
  "station" => "station NAME"
  "sensor"  => "sensor NAME CAPACITY [CHARGE]"
  "link"    => "link NAME NAME CHANCE [CHANCE_BACK]"
  "season"  => "season NAME FIRST_DAY"
  "set"     => "set SETTING VALUE"
  "visit"   => "visit DAY NAME..."
  "round"   => "round DAY DAYS [SPARES]"
  else      => "station, sensor, link, season, set, visit or round"
}

fn Draft.add_station(edit self, name: Str) {
  if @station_name is not none { fail Mistake { message: "there's already a station" } }
  @add_name(name, station.id)
  @station_name = name
}

fn Draft.add_sensor(edit self, name: Str, capacity_word: Str, charge_word: Str?) {
  capacity = parse_count(capacity_word)
  charge = if charge_word is some(word) { parse_charge(word, capacity) } else { capacity }
  @add_name(name, sensor_id(@sites.size))
  @sites.push(Site { name, battery: Battery.new(capacity, charge) })
}

fn Draft.add_name(edit self, name: Str, id: NodeId) {
  if name is "(none)" | "(drained)" {
    fail Mistake {
      message: "a node can't be named {name}, which the report uses for something else",
    }
  }

  if @ids.has(name) {
    fail Mistake { message: "there's already a node named {name}" }
  }

  @ids[name] = id
}

fn Draft.add_link(edit self, a_name: Str, b_name: Str, forward: Str, back: Str) {
  (a, b) = (@find(a_name), @find(b_name))
  if a == b {
    fail Mistake { message: "{a_name} can't be linked to itself" }
  }

  pair = (min(a, b), max(a, b))
  if @links_given.has(pair) {
    fail Mistake { message: "{a_name} and {b_name} are already linked in this season" }
  }

  @links_given.add(pair)
  link = Link { a, b, forward: parse_percent(forward), back: parse_percent(back) }
  @seasons[@seasons.size - 1].links.push(link)
}

fn Draft.find(self, name: Str) -> NodeId {
  @ids.get(name) else fail Mistake { message: "no node named {name} is declared above" }
}

fn Draft.add_season(edit self, name: Str, first_day: Count) {
  previous_day = @seasons[@seasons.size - 1].first_day
  if first_day == 1 and not @has_named_season {
    @seasons[0].name = name
  } else if first_day > previous_day {
    @seasons.push(Season { name, first_day })
    @links_given.clear()
  } else {
    fail Mistake { message: "this season has to begin after day {previous_day}" }
  }

  @has_named_season = true
}

fn Draft.parse_trip_day(self, word: Str) -> Count {
  day = parse_count(word)
  season = @seasons[@seasons.size - 1]
  if day >= season.first_day { return day }
  fail Mistake {
    message: "day {day} is before season {season.name}, which begins on day {season.first_day}",
  }
}

fn Draft.add_visit(edit self, day: Count, names: [Str]) {
  for name in names {
    id = @find(name)
    if id == station.id {
      fail Mistake { message: "{name} is the station, and has no battery" }
    }

    @trips.get_or_insert(day, Trip {}).visits.add(id)
  }
}

fn Draft.add_round(edit self, day: Count, days: Count, spares: Count?) {
  edit trip = @trips.get_or_insert(day, Trip {})
  if trip.round is not none {
    fail Mistake { message: "there's already a round on day {day}" }
  }

  trip.round = Round { days, spares }
}

fn Draft.set(edit self, name: Str, value: Str) {
  if @settings_given.has(name) { fail Mistake { message: "{name} is already set" } }
  @settings_given.add(name)
  match name {
    "days" => @days = parse_number(value, 1, max_days)
    "reading-every" => @policy.reading_every = parse_count(value)
    "beacon-every" => @policy.beacon_every = parse_count(value)
    "margin" => @policy.margin = parse_cost(value)
    "low-battery" => @policy.low_battery = parse_percent(value)
    "surcharge" => @policy.surcharge = parse_cost(value)
    "queue" => @policy.queue_size = parse_count(value)
    "max-hops" => @max_hops = parse_count(value)
    "tries" => @policy.max_tries = parse_count(value)
    else => fail Mistake { message: "there's no setting named {name}" }
  }
}

fn parse_number(word: Str, low: Int, high: Int) -> Int {
  if word.to_int() is some(number) and low <= number <= high { return number }
  fail Mistake { message: "expected a whole number from {low} to {high}, not {word}" }
}

fn parse_count(word: Str) -> Count { parse_number(word, 1, max_number) }

// A leading zero is most likely the end of a capacity that was written with a space, as in 50 000.
fn parse_charge(word: Str, capacity: Count) -> Charge {
  digits = word.trim_prefix("+").trim_prefix("-")
  if digits.size > 1 and digits.starts_with("0") {
    fail Mistake {
      message: "expected a charge with no leading zero, not {word} (numbers have no spaces)",
    }
  }

  parse_number(word, 0, capacity)
}

fn parse_percent(word: Str) -> Percent {
  if word.strip_suffix("%")?.to_int() is some(number) and 0 <= number <= 100 { return number }
  fail Mistake { message: "expected a whole percentage from 0% to 100%, not {word}" }
}

fn parse_cost(word: Str) -> ExtraCost {
  if Cost.read(word) is some(cost) and 0 <= cost <= max_extra_cost { return cost }
  fail Mistake {
    message: "expected a cost from 0 to {max_extra_cost} with at most two decimals, not {word}",
  }
}
