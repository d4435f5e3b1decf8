// A body of fish, and what happens when two of them are mixed.
import json { Json }
import time { Date }

pub const pen_count = 8

pub type PenNumber = Int where 1 <= it <= pen_count
pub type Count = Int where it >= 0

pub const all_pens: List<PenNumber> = List.filled_by(pen_count, at => at + 1)

// One fish's weight in grams. The top is far above any farmed salmon, so that it catches a weight
// that was typed in grams where kilograms were asked for.
pub type Weight = Int where 10 <= it <= 20_000

pub table TreatmentKind | label: Str               | title: Str {
  lice_feed             | "in-feed lice treatment" | "In-feed lice treatment"
  lice_bath             | "lice bath"              | "Lice bath"
  antibiotic            | "antibiotic course"      | "Antibiotic course"
  unnamed               | "treatment"              | "Treatment"
}

// `until` is the first day on which the fish may be harvested. Nobody has said where an `unnamed`
// treatment was given, so its `treated_in` is only the pen where the fish were found.
pub data Hold { until: Date, treatment_kind: TreatmentKind, treated_in: PenNumber }

// It keeps the weight of all the fish together, so that mixing never rounds anything.
pub type Stock { pub readonly count: Count, pub readonly grams: Count, pub readonly hold: Hold? }
  claim if @count == 0 { @grams == 0 and @hold is none }

pub TreatmentKind is Json
pub Hold is Json { treatment_kind as "treatment" }
pub Stock is Json

pub const no_fish = Stock { count: 0, grams: 0, hold: none }

pub fn Stock.new(count: Count, average: Weight, hold: Hold? = none) -> Stock {
  claim result.count == count and result.grams == count * average
  claim if count > 0 { result.hold == hold }

  if count == 0 { return no_fish }
  Stock { count, grams: count * average, hold }
}

pub fn Stock.is_empty(self) -> Bool { @count == 0 }

// The average weight, in whole grams.
pub fn Stock.average(self) -> Int? {
  claim (result is none) == (@count == 0)
  claim if result is some(grams) { grams * @count <= @grams < (grams + 1) * @count }

  if @is_empty() { none } else { @grams / @count }
}

pub fn Stock.is_held_on(self, day: Date) -> Bool {
  // The other claims about holds call this, so it has its own. Fish are free only if they have no
  // hold, or the day that it names has come.
  claim if @hold is some(hold) { result != (day >= hold.until) } else { not result }

  @hold is some(hold) and day < hold.until
}

// The hold, unless it has run out by that day.
pub fn Stock.hold_on(self, day: Date) -> Hold? {
  claim (result is not none) == @is_held_on(day)
  claim result is none or result == @hold

  if @is_held_on(day) { @hold } else { none }
}

// Whether there are fish here that would have to wait longer under that hold.
pub fn Stock.is_delayed_by(self, hold: Hold) -> Bool {
  claim result == (@count > 0 and not outlasts(@hold, hold))

  own = @hold else return not @is_empty()
  hold.until > own.until
}

// The same fish under another hold.
pub fn Stock.with_hold(self, hold: Hold?) -> Stock {
  claim result.count == @count and result.grams == @grams
  claim if @count > 0 { result.hold == hold }

  if @is_empty() { no_fish } else { Stock { ..self, hold } }
}

pub fn mix(a: Stock, b: Stock) -> Stock {
  claim result.count == a.count + b.count and result.grams == a.grams + b.grams

  // The mix takes the latest hold date among its fish.
  claim result.hold == a.hold or result.hold == b.hold
  claim if a.hold is some(own) { result.hold is some(shared) and shared.until >= own.until }
  claim if b.hold is some(own) { result.hold is some(shared) and shared.until >= own.until }

  // Mixing never frees a held fish for harvest, and never holds a pen that has no held fish.
  claim every day: Date {
    result.is_held_on(day) == (a.is_held_on(day) or b.is_held_on(day))
  }

  Stock { count: a.count + b.count, grams: a.grams + b.grams, hold: later(a.hold, b.hold) }
}

// These are the fish of both, with all their weight and the later of their holds.
pub spec fn is_mix(pen: Stock, a: Stock, b: Stock) -> Bool {
  pen.count == a.count + b.count
    and pen.grams == a.grams + b.grams
    and is_later_of(pen.hold, a.hold, b.hold)
}

pub spec fn is_later_of(hold: Hold?, a: Hold?, b: Hold?) -> Bool {
  (hold == a or hold == b) and outlasts(hold, a) and outlasts(hold, b)
}

pub spec fn outlasts(shared: Hold?, own: Hold?) -> Bool {
  if own is some(hold) { shared is some(longer) and longer.until >= hold.until }
}

// If they end on the same day, it's `a`.
pub fn later(a: Hold?, b: Hold?) -> Hold? {
  first = a else return b
  second = b else return a
  if second.until > first.until { second } else { first }
}
