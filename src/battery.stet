// A sensor's battery. Its charge is counted in transmissions, and listening is free.
import ./policy { Count, Minute, Percent, max_number, minutes_per_day }

pub type Charge = Int where 0 <= it <= max_number
pub type Days = Int where it >= 0

// What a transmission was for.
pub type Use = data_try | reply | beacon | route_check

pub type Battery {
  pub readonly capacity: Count,
  pub readonly initial: Charge,
  pub readonly left: Charge,
  pub readonly added: Size = 0,  // By all of its changes.
  pub readonly changed_at: Minute? = none,
  spent: [Size; 4] = [0; 4],  // Indexed by Use.
}
  claim @left + @spent[0] + @spent[1] + @spent[2] + @spent[3] == @initial + @added
  claim @left <= @capacity
  claim if @changed_at is none { @added == 0 }

pub fn Battery.new(capacity: Count, charge: Charge) -> Battery {
  require charge <= capacity

  Battery { capacity, initial: charge, left: charge }
}

pub fn Battery.is_drained(self) -> Bool { @left == 0 }

pub fn Battery.is_at_most(self, percent: Percent) -> Bool { @left * 100 <= @capacity * percent }

pub fn Battery.spent_on(self, use: Use) -> Size { @spent[Int(use)] }

// Returns how many whole days the charge is good for, at its average use since the last change, or
// else since the run began. There's no forecast if nothing was spent in that time.
pub fn Battery.days_left(self, now: Minute) -> Days? {
  spec minutes = now - (@changed_at else 0)
  spec spent = (if @changed_at is none { @initial } else { @capacity }) - @left
  claim (result is none) == (spent == 0)
  claim if result is some(days) {
    days * spent * 24 * 60 <= @left * minutes < (days + 1) * spent * 24 * 60
  }

  (since, charge) = if @changed_at is some(at) { (at, @capacity) } else { (0, @initial) }
  used = charge - @left
  if used == 0 { return none }
  @left.mul_div(now - since, used * minutes_per_day, :floor)
    else panic("a whole run's days for each of a billion units of charge fit in an Int")
}

// Says that this is `before` less one unit of charge, which is booked to this use and no other.
pub spec fn Battery.has_paid(self, before: Battery, use: Use) -> Bool {
  @capacity == before.capacity
    and @initial == before.initial
    and @added == before.added
    and @changed_at == before.changed_at
    and @left == before.left - 1
    and every other: Use {
      @spent_on(other) == before.spent_on(other) + if other == use { 1 } else { 0 }
    }
}

pub fn Battery.spend(edit self, use: Use) {
  proved require not @is_drained()
  claim @has_paid(old self, use)

  @left -= 1
  @spent[Int(use)] += 1
}

// Says that this is `before` filled to its capacity just now, with the difference booked as added.
pub spec fn Battery.is_change_of(self, before: Battery, now: Minute) -> Bool {
  @capacity == before.capacity
    and @initial == before.initial
    and @added == before.added + before.capacity - before.left
    and @changed_at == now
    and @left == @capacity
    and @spent == before.spent
}

pub fn Battery.change(edit self, now: Minute) {
  claim @is_change_of(old self, now)

  @added += @capacity - @left
  @left = @capacity
  @changed_at = now
}

test "each transmission is booked to its use" {
  var battery = Battery.new(10, 3)
  battery.spend(:beacon)
  expect battery.is_at_most(20) and not battery.is_at_most(19)
  battery.spend(:reply)
  battery.spend(:beacon)
  expect Use.all.map(use => battery.spent_on(use)) == [0, 1, 2, 0]
  expect battery.is_drained()
}

test "a change fills the battery, and books just what was missing" {
  var battery = Battery.new(max_number, 0)
  battery.change(720)
  battery.spend(:beacon)
  for now in [2160, 3600] { battery.change(now) }
  expect battery.left == max_number and battery.added == max_number + 1
  expect battery.initial == 0 and battery.spent_on(:beacon) == 1
}

test "a forecast is rounded down, and goes by the minutes since the last change" {
  var battery = Battery.new(11, 4)
  expect battery.days_left(720) is none
  battery.spend(:beacon)
  expect battery.days_left(959) == 1 and battery.days_left(960) == 2
  battery.change(2160)
  expect battery.days_left(3600) is none
  battery.spend(:reply)
  expect battery.days_left(3600) == 10
}

test "the largest battery has a forecast on the last day of the longest run, and far beyond it" {
  var battery = Battery.new(max_number, max_number)
  battery.spend(:beacon)
  expect battery.days_left(3660 * minutes_per_day - 720) == 3_659_499_996_340
  expect battery.days_left(max_number * minutes_per_day - 720) == 999_999_998_500_000_000
}

test "over several batteries, a use can take more than the largest one holds" {
  var battery = Battery {
    ..Battery.new(max_number, max_number),
    left: 0,
    spent: [max_number, 0, 0, 0],
  }

  battery.change(720)
  battery.spend(:data_try)
  expect battery.spent_on(:data_try) == max_number + 1
}
