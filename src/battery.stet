// A sensor's battery. Its charge is counted in transmissions, and listening is free.
import ./policy { Count, Percent, max_number }

pub type Charge = Int where 0 <= it <= max_number

// What a transmission was for.
pub type Use = data_try | reply | beacon | route_check

pub type Battery {
  pub readonly capacity: Count,
  pub readonly initial: Charge,
  pub readonly left: Charge,
  spent: [Charge; 4] = [0; 4],  // Indexed by Use.
}
  claim @left + @spent[0] + @spent[1] + @spent[2] + @spent[3] == @initial

pub fn Battery.new(capacity: Count, charge: Charge) -> Battery {
  Battery { capacity, initial: charge, left: charge }
}

pub fn Battery.is_drained(self) -> Bool { @left == 0 }

pub fn Battery.is_at_most(self, percent: Percent) -> Bool { @left * 100 <= @capacity * percent }

pub fn Battery.spent_on(self, use: Use) -> Charge { @spent[Int(use)] }

// Says that this is `before` less one unit of charge, which is booked to this use and no other.
pub spec fn Battery.has_paid(self, before: Battery, use: Use) -> Bool {
  @capacity == before.capacity
    and @initial == before.initial
    and @left == before.left - 1
    and every other: Use {
      @spent_on(other) == before.spent_on(other) + if other == use { 1 } else { 0 }
    }
}

pub fn Battery.spend(edit self, use: Use) {
  proved require not @is_drained()
  claim @has_paid(old self, use)

  @left -= 1
  @spent[Int(use)] += 1
}

test "each transmission is booked to its use" {
  var battery = Battery.new(10, 3)
  battery.spend(:beacon)
  expect battery.is_at_most(20) and not battery.is_at_most(19)
  battery.spend(:reply)
  battery.spend(:beacon)
  expect Use.all.map(use => battery.spent_on(use)) == [0, 1, 2, 0]
  expect battery.is_drained()
}
