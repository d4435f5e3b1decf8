// A finished treatment, and the hold that follows it.
import json { Json }
import time { Date }
import ./doubt { Doubt }
import ./stock { Hold, PenNumber, TreatmentKind }
import ./transfer { Change }

pub const max_days_ago = 90
pub const max_days_after_first = 30

pub type DegreeDays = Int where 1 <= it <= 2000

// The sea's temperature in tenths of a degree Celsius, so that dividing by it is exact.
pub type Temperature = Int where 10 <= it <= 200

// `changes` has the pen that was treated, and then each other pen whose hold gets longer. The
// treated pen's figures are `as_of` its latest entry, which may be after the first day. Only an old
// book's records take the defaults, and old_books.stet lists the releases.
pub data Treatment {
  first_day: Date,
  pen: PenNumber,
  kind: TreatmentKind,
  last_day: Date,
  period: DegreeDays,
  sea: Temperature,
  until: Date,
  as_of: Date,
  changes: List<Change>,
  doubts: List<Doubt>,
  signed_by: Text,
  // Release 4 didn't save this, and asked and printed every hold as if it were still running.
  filed_on: Date? = none,
  // Releases 4 and 5 didn't save this.
  were_doubts_ticked: Bool = false,
}

pub Treatment is Json { kind as "treatment" }

pub fn Treatment.hold(self) -> Hold {
  Hold { until: @until, treatment_kind: @kind, treated_in: @pen }
}

// The part of a treatment that decides which fish it holds, and what she's asked about them. It's
// known before the rest of the record is. The treated pen is the hold's `treated_in`.
pub data Dosing { hold: Hold, first_day: Date, filed_on: Date? }

// Whether its hold had ended when it was filed. Its pens still take that hold, as she may yet write
// up a harvest or a move from before it ended.
pub fn Dosing.had_run_out(self) -> Bool { @filed_on is some(day) and @hold.until <= day }

pub fn Treatment.dosing(self) -> Dosing {
  Dosing { hold: @hold(), first_day: @first_day, filed_on: @filed_on }
}

pub fn Treatment.had_run_out(self) -> Bool { @dosing().had_run_out() }

// Who ticked for the harvests that it puts in doubt. That's nobody only if release 5 filed it after
// it had run out, as that release then asked for no ticks.
pub fn Treatment.doubts_acknowledged_by(self) -> Text? {
  if @had_run_out() and not @were_doubts_ticked { none } else { @signed_by }
}

// The pens that the record shows.
pub fn Treatment.shown(self) -> List<Change> {
  claim every it: Change {
    result.has(it) == (@changes.has(it) and if @had_run_out() { it.pen == @pen })
  }

  @changes.filter(it => it.pen == @pen or not @had_run_out())
}

// A pen that ends up without the hold, or a longer one, has none of the treated fish.
pub fn Treatment.has_left(self, change: Change) -> Bool {
  change.after.is_empty() or change.after.is_delayed_by(@hold())
}

// The day on which the record judges a pen's holds. Fish that have replaced the treated ones may
// have had a hold that ended before they came, and that never held this pen.
pub fn Treatment.day_for(self, change: Change) -> Date {
  if @had_run_out() and @filed_on is some(day) { return day }
  if @has_left(change) { @as_of } else { @first_day }
}

pub fn withdrawal_days(period: DegreeDays, sea: Temperature) -> Int {
  // They're the fewest whole days in which the fish have had all their degree-days.
  claim (result - 1) * sea < period * 10 <= result * sea

  (period * 10).ceil_div(sea)
}

// It's none if that's past the end of the calendar.
pub fn hold_ends(last_day: Date, period: DegreeDays, sea: Temperature) -> Date? {
  claim if result is some(until) {
    time.days_between(last_day, until) == withdrawal_days(period, sea)
  }

  last_day.plus_days(withdrawal_days(period, sea))
}

// In floating point, 84 / 5.6 comes to a little over 15.
test withdrawal_days {
  175, 80  => 22
  84, 56   => 15
  500, 75  => 67
  1, 200   => 1
  2000, 10 => 2000
}
