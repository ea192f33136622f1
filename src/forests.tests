// Small generated forests, for tests of the rules that hold in any forest.
import ./layout { Layout }
import ./layout_file

type Node = Int where 0 <= it <= 5  // The station is 0.
type Day = Int where 1 <= it <= 3

table Chance | percent: Int {
  clear      | 100
  good       | 85
  poor       | 40
  blocked    | 0
}

pub table Supply | charge: Int {
  ample          | 99999
  short          | 300
  scant          | 40
  flat           | 0
}

data Change { day: Day, a: Node, b: Node, forward: Chance, back: Chance }

type Few = Int where 1 <= it <= 4
data Errand { is_visited: [Bool; 5], round_days: Few?, spares: Few? }

pub data Forest {
  changes: List<Change>,
  supplies: [Supply; 5],
  has_tight_limits: Bool,
  has_margin: Bool,
  seed: u8,
  errands: [Errand; 3],  // One for each day, if there's a crew.
}

// The nodes start as a ring of good links, so that most forests have traffic to disturb.
pub fn Forest.layout(self, has_crew: Bool = false) -> Layout {
  var text = "set days 3\nset reading-every 45\nstation n0\n"
  if @has_tight_limits { text += "set queue 2\nset tries 2\n" }
  if not @has_margin { text += "set margin 0\n" }
  for i, supply in @supplies {
    text += "sensor n{i + 1} {max(supply.charge, 1)} {supply.charge}\n"
  }

  for day in 1..=3 {
    var links = Map<(Int, Int), Text>()
    if day == 1 {
      for a in 0..5 { links[(a, a + 1)] = "85%" }
      links[(0, 5)] = "85%"
    }

    for change in @changes.filter(each => each.day == day and each.a != each.b) {
      pair = (min(change.a, change.b), max(change.a, change.b))
      links[pair] = "{change.forward.percent}% {change.back.percent}%"
    }

    text += "season s{day} {day}\n"
    for (a, b), chances in links { text += "link n{a} n{b} {chances}\n" }
    if has_crew { text += @errands[day - 1].lines(day) }
  }

  layout_file.parse(text) catch e { panic("a generated layout is valid: {e.message}") }
}

fn Errand.lines(self, day: Int) -> Text {
  var text = ""
  for i, is_visited in @is_visited {
    if is_visited { text += "visit {day} n{i + 1}\n" }
  }

  days = @round_days else return text
  text += "round {day} {days}"
  if @spares is some(spares) { text += " {spares}" }
  text + "\n"
}
