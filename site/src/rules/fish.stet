import ./plausibility { Doubt }
import ./sheet { Grade, Sheet }
import ./units { Measurement }

pub type Envelope = Int where 1 <= it <= 999_999_999, "Enter a whole number from 1 to 999,999,999."

pub type EarBone =
  | not_needed
  // It has been asked for, and the technician has yet to answer.
  | due
  | collected(Envelope)
  // It was broken or lost, so it doesn't count toward the target.
  | missed
  // The fish was struck out, and its envelope has gone to another entry, with the ear bone in it.
  | moved
  // It's one of a pile, and whether its ear bone is wanted depends on the answers for those ahead.
  | in_line

pub type Excuse = | cannot_weigh

pub data Fish {
  sheet: Sheet,
  grade: Grade,
  measurement: Measurement,
  // The query that the technician answered by confirming the measurement.
  confirmed: Doubt? = none,
  ear_bone: EarBone = :not_needed,
  // A mistaken entry is struck out and never erased. It then counts toward nothing.
  is_struck: Bool = false,
  // Her answer if she gave no weight when it was asked for. A Bool would take room in every fish.
  excuse: Excuse? = none,
}

pub fn Fish.envelope(self) -> Envelope? {
  // The claims about envelopes all ask this, so it must hide none, even a struck or odd fish's.
  claim every number: Envelope { (result == number) == (@ear_bone == :collected(number)) }

  if @ear_bone is :collected(envelope) { envelope } else { none }
}

// Its weight is asked for before its ear bone, until she gives one or says that she can't.
pub fn Fish.is_weight_due(self) -> Bool {
  @ear_bone == :due and @measurement.weight is none and @excuse is none
}

// A confirmed measurement is fixed, except that one with no weight may be given one.
pub fn Fish.may_become(self, measurement: Measurement) -> Bool {
  @confirmed is none
    or measurement == @measurement
    or (@measurement.weight is none and measurement.length == @measurement.length)
}

pub fn Fish.counts_on(self, sheet: Sheet) -> Bool { @sheet == sheet and not @is_struck }

// What a reader of the record should know about this fish, such as "confirmed heavy, struck out".
pub fn Fish.notes(self) -> Text {
  var notes = List<Text>()
  if @confirmed is some(doubt) { notes.push("confirmed {doubt.label}") }
  if @ear_bone == :due and not @is_struck { notes.push("ear bone due") }
  if @ear_bone == :missed { notes.push("ear bone missed") }
  if @ear_bone == :moved { notes.push("envelope moved") }
  if @is_struck { notes.push("struck out") }
  notes.join(", ")
}
