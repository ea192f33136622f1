// The readings that a sensor holds, and its log of the ones that it has lost.
import ./messages { Parcel, Reading }
import ./policy { Count, Instant }

pub table Cause   | text: Str {
  queue_full      | "queue full"
  out_of_tries    | "out of tries"
  battery_drained | "battery drained"
  never_taken     | "sensor already dead"
}

pub data Loss { reading: Reading, at: Instant, cause: Cause }

pub type Queue {
  pub readonly capacity: Count,
  pub readonly parcels: Deque<Parcel> = Deque(),  // The oldest is first.
  pub readonly losses: List<Loss> = [],
  pub readonly misses: Size = 0,  // The first parcel's unanswered tries in a row.
}
  claim @parcels.size <= @capacity
  claim every pub method except [pass_on_first] { @keeps_track_of(old self, handed_on: none) }

pub fn Queue.new(capacity: Count) -> Queue { Queue { capacity } }

pub spec fn Queue.holds(self, reading: Reading) -> Bool {
  any parcel in @parcels { parcel.reading == reading }
}

// The reading is either here, or logged as lost in the minute `since` or later.
pub spec fn Queue.accounts_for(self, reading: Reading, since: Int) -> Bool {
  @holds(reading) or any loss in @losses { loss.reading == reading and loss.at.minute >= since }
}

// This is the rule that no reading vanishes. The log only grows, and each reading that `before`
// held is still here or has a new loss of its own, unless it's the one that was handed on.
pub spec fn Queue.keeps_track_of(self, before: Queue, handed_on: Reading?) -> Bool {
  before.losses.is_prefix_of(@losses) and every reading: Reading {
    if before.holds(reading) and handed_on != reading {
      @holds(reading)
        or any at in before.losses.size..@losses.size { @losses[at].reading == reading }
    }
  }
}

// Any loss since `before` was logged at this time.
pub spec fn Queue.has_dated_losses(self, before: Queue, now: Instant) -> Bool {
  every at in before.losses.size..@losses.size { @losses[at].at == now }
}

pub fn Queue.is_full(self) -> Bool { @parcels.size == @capacity }

// Looks from the back, since a reading that's asked about has nearly always just come.
pub fn Queue.has_copy_of(self, reading: Reading) -> Bool {
  claim result == @holds(reading)

  for at in reverse 0..@parcels.size {
    if @parcels[at].reading == reading { return true }
  }

  false
}

pub fn Queue.push(edit self, parcel: Parcel) {
  proved require not @is_full()

  @parcels.push_back(parcel)
}

pub fn Queue.log_loss(edit self, reading: Reading, cause: Cause, now: Instant) {
  @losses.push(Loss { reading, at: now, cause })
}

// Drops the first parcel, which the parent has accepted.
pub fn Queue.pass_on_first(edit self) {
  require not @parcels.is_empty()
  claim @parcels.items() == (old @parcels).items()[1..] and @misses == 0
  claim @keeps_track_of(old self, handed_on: old @parcels[0].reading)

  @remove_first()
}

fn Queue.remove_first(edit self) -> ignorable Parcel {
  require not @parcels.is_empty()

  @misses = 0
  @parcels.pop_front() else panic("the queue isn't empty")
}

// Counts an unanswered try, and gives the first parcel up if that was its last.
pub fn Queue.record_miss(edit self, max_tries: Count, now: Instant) {
  require not @parcels.is_empty()
  claim @has_dated_losses(old self, now)
  claim if old @misses + 1 < max_tries {
    @misses == old @misses + 1 and @losses == old @losses
  } else {
    @misses == 0
      and @losses
        == old @losses + [Loss { reading: old @parcels[0].reading, at: now, cause: :out_of_tries }]
  }

  @misses += 1
  if @misses < max_tries { return }
  parcel = @remove_first()
  @log_loss(parcel.reading, :out_of_tries, now)
}

// A refusal shows that the link works, so the first parcel's tries start over.
pub fn Queue.record_refusal(edit self) { @misses = 0 }

pub fn Queue.lose_all(edit self, cause: Cause, now: Instant) {
  claim @has_dated_losses(old self, now)
  claim @losses.size == old @losses.size + old @parcels.size

  @losses.append(@parcels.map(parcel => Loss { reading: parcel.reading, at: now, cause }))
  @parcels.clear()
  @misses = 0
}
