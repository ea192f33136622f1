// The readings that a sensor holds, and its log of the ones that it has lost.
import ./messages { Parcel, Reading }
import ./policy { Count, Minute }

pub table Cause   | text: Str {
  queue_full      | "queue full"
  out_of_tries    | "out of tries"
  battery_drained | "battery drained"
  never_taken     | "sensor already dead"
}

pub data Loss { reading: Reading, at: Minute, cause: Cause }

pub type Queue {
  pub readonly capacity: Count,
  pub readonly parcels: Deque<Parcel> = Deque(),  // The oldest is first.
  pub readonly losses: List<Loss> = [],
  pub readonly misses: Size = 0,  // The first parcel's unanswered tries in a row.

  // Every parcel that a parent has accepted. Only proofs keep this, to follow a reading onward.
  pub readonly passed_on: ProofOnly<List<Parcel>> = proof_only([]),
}
  claim @parcels.size <= @capacity
  claim every pub method { @has_had_all_of(old self) }
  claim every pub method except [pass_on_first] {
    every reading: Reading {
      if (old self).accounts_for(reading) { @accounts_for(reading) }
    }
  }

pub fn Queue.new(capacity: Count) -> Queue { Queue { capacity } }

pub spec fn Queue.holds(self, reading: Reading) -> Bool {
  any parcel in @parcels { parcel.reading == reading }
}

// The reading is either here, or logged as lost.
pub spec fn Queue.accounts_for(self, reading: Reading) -> Bool {
  @holds(reading) or any loss in @losses { loss.reading == reading }
}

// The reading has been here after this many hops: that copy is still here or was passed on, or the
// reading is logged as lost.
pub spec fn Queue.has_had(self, reading: Reading, hops: Int) -> Bool {
  opaque

  (any parcel in @parcels { parcel.reading == reading and parcel.hops == hops })
    or (any parcel in @passed_on { parcel.reading == reading and parcel.hops == hops })
    or any loss in @losses { loss.reading == reading }
}

pub spec fn Queue.has_had_all_of(self, before: Queue) -> Bool {
  every reading: Reading {
    every hops: Int {
      if before.has_had(reading, hops) { @has_had(reading, hops) }
    }
  }
}

pub fn Queue.is_full(self) -> Bool { @parcels.size == @capacity }

pub fn Queue.push(edit self, parcel: Parcel) {
  proved require not @is_full()

  @parcels.push_back(parcel)
}

pub fn Queue.log_loss(edit self, reading: Reading, cause: Cause, now: Minute) {
  @losses.push(Loss { reading, at: now, cause })
}

// Drops the first parcel, which the parent has accepted.
pub fn Queue.pass_on_first(edit self) {
  require not @parcels.is_empty()
  claim @parcels.items() == (old @parcels).items()[1..] and @misses == 0
  claim every reading: Reading {
    if (old self).accounts_for(reading) and reading != old @parcels[0].reading {
      @accounts_for(reading)
    }
  }

  @passed_on = proof_only(@passed_on + [@parcels[0]])
  @remove_first()
}

fn Queue.remove_first(edit self) -> ignorable Parcel {
  require not @parcels.is_empty()

  @misses = 0
  @parcels.pop_front() else panic("the queue isn't empty")
}

// Counts an unanswered try, and gives the first parcel up if that was its last.
pub fn Queue.record_miss(edit self, max_tries: Count, now: Minute) {
  require not @parcels.is_empty()
  claim if old @misses + 1 < max_tries {
    @misses == old @misses + 1 and @losses == old @losses
  } else {
    @misses == 0
      and @losses
        == old @losses + [Loss { reading: old @parcels[0].reading, at: now, cause: :out_of_tries }]
  }

  @misses += 1
  if @misses < max_tries { return }
  parcel = @remove_first()
  @log_loss(parcel.reading, :out_of_tries, now)
}

// A refusal shows that the link works, so the first parcel's tries start over.
pub fn Queue.record_refusal(edit self) { @misses = 0 }

pub fn Queue.lose_all(edit self, cause: Cause, now: Minute) {
  claim @losses.size == old @losses.size + old @parcels.size
  claim every at, loss in old @losses { @losses[at] == loss }

  @losses.append(@parcels.map(parcel => Loss { reading: parcel.reading, at: now, cause }))
  @parcels.clear()
  @misses = 0
}
