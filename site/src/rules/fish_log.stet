// The record of every fish in a survey. It only grows, so a fish is known by its position.
import ./fish { Envelope, Fish }

pub type FishLog { pub readonly all: List<Fish> = [] }
  // A fish that's struck out keeps its envelope, which may already have an ear bone in it.
  claim has_no_shared_envelope(@all)
  claim every method { keeps_the_record(old @all, @all) }

pub spec fn has_no_shared_envelope(all: [Fish]) -> Bool {
  every later in 0..all.size {
    every earlier in 0..later {
      all[later].envelope() is none or all[later].envelope() != all[earlier].envelope()
    }
  }
}

// No fish is erased, and a confirmed odd measurement stays as it was entered, with its flag.
pub spec fn keeps_the_record(before: [Fish], after: [Fish]) -> Bool {
  before.size <= after.size
    and every at in 0..before.size { keeps_what_was_confirmed(before[at], after[at]) }
}

// A fish that was confirmed with no weight can gain one, which is then kept too.
spec fn keeps_what_was_confirmed(was: Fish, now: Fish) -> Bool {
  was.confirmed is none
    or (now.confirmed == was.confirmed
      and now.measurement.length == was.measurement.length
      and (was.measurement.weight is none or now.measurement.weight == was.measurement.weight))
}

// Whether this envelope belongs to a fish at any other position.
pub spec fn is_anothers(envelope: Envelope?, all: [Fish], position: Size) -> Bool {
  envelope is not none
    and any at in 0..all.size { at != position and all[at].envelope() == envelope }
}

pub type LogRefusal = envelope_taken(envelope: Envelope, owner: Size) | measurement_confirmed

pub fn FishLog.new() -> FishLog { FishLog {} }

pub fn FishLog.add(edit self, fish: Fish) {
  spec is_taken =
    fish.envelope() is not none and old @all.any(other => other.envelope() == fish.envelope())
  claim fails == is_taken
  claim @all == if succeeds { old @all + [fish] } else { old @all }

  @check_envelope(fish, @all.size)
  @all.push(fish)
}

pub fn FishLog.replace(edit self, position: Size, fish: Fish) {
  require position < @all.size

  spec was = old @all[position]
  spec is_taken = is_anothers(fish.envelope(), old @all, position)
  claim fails == (is_taken or not keeps_what_was_confirmed(was, fish))
  claim @all.size == old @all.size
  claim every at in 0..@all.size {
    @all[at] == if succeeds and at == position { fish } else { old @all[at] }
  }

  before = @all[position]
  is_reflagged = before.confirmed is not none and fish.confirmed != before.confirmed
  if is_reflagged or not before.may_become(fish.measurement) {
    fail LogRefusal.measurement_confirmed
  }

  @check_envelope(fish, position)
  @all[position] = fish
}

// Fails if this fish's envelope belongs to one at any other position.
fn FishLog.check_envelope(self, fish: Fish, position: Size) {
  envelope = fish.envelope() else return
  if @owner_of(envelope) is some(owner) and owner != position {
    fail LogRefusal.envelope_taken(envelope, owner)
  }
}

pub fn FishLog.owner_of(self, envelope: Envelope) -> Size? {
  @all.find_where(fish => fish.envelope() == envelope)
}

pub fn FishLog.positions_where(self, is_wanted: fn(Fish) -> Bool) -> List<Size> {
  claim result == range_list(0, @all.size).filter(at => is_wanted(@all[at]))

  var positions = List<Size>()
  for position, fish in @all {
    if is_wanted(fish) { positions.push(position) }
  }

  positions
}

// Envelopes come in numbered stacks, so this is the first free number after the latest fish's.
pub fn FishLog.next_envelope(self) -> Envelope? {
  claim result is none or @all.all(fish => fish.envelope() != result)

  var used = Set<Int>(), next = 1
  for position, fish in @all {
    invariant every at in 0..position {
      if @all[at].envelope() is some(number) { used.has(number) }
    }

    envelope = fish.envelope() else continue
    used.add(envelope)
    next = envelope + 1
  }

  while used.has(next) { next += 1 }

  Envelope.of(next)
}

// A log is saved as its list of fish. A list in which two fish share an envelope isn't loaded.
pub FishLog is StandIn {
  fn stand_in(self) -> List<Fish> { @all }

  fn from_stand_in(take all: List<Fish>) -> FishLog? {
    claim (result is not none) == has_no_shared_envelope(all)
    claim if result is some(log) { log.all == all }

    var used = Set<Envelope>()
    for position, fish in all {
      invariant every number: Envelope {
        used.has(number) == any at in 0..position { all[at].envelope() == number }
      }

      envelope = fish.envelope() else continue
      if used.has(envelope) { return none }
      used.add(envelope)
    }

    FishLog { all }
  }
}

// Saving loses nothing, not even a fish that's struck out.
pub proof fn a_saved_log_reads_back(log: FishLog) {
  claim FishLog.from_stand_in(log.stand_in()) == log
}
