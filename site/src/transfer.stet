// A finished transfer, and the rules that it has to keep. A harvest is a transfer to no pen.
import json { Json }
import time { Date }
import ./doubt { Doubt, Harvest }
import ./stock { Count, Hold, PenNumber, Stock, is_later_of, is_mix, later, mix, no_fish, outlasts }

// Each number of size groups has grades of its own, since the smaller of two groups aren't the
// same fish as the smallest of four. `rank` counts up from the smallest.
pub table Grade | groups: Int | rank: Int | fish: Str {
  ungraded      | 1           | 1         | "fish"
  smaller       | 2           | 1         | "smaller fish"
  larger        | 2           | 2         | "larger fish"
  small         | 3           | 1         | "small fish"
  medium        | 3           | 2         | "medium fish"
  large         | 3           | 3         | "large fish"
  smallest      | 4           | 1         | "smallest fish"
  medium_small  | 4           | 2         | "medium-small fish"
  medium_large  | 4           | 3         | "medium-large fish"
  largest       | 4           | 4         | "largest fish"
}

// The form and its claims both list the groups from that table, so neither would notice a lost row.
claim every groups in 1..=4 { Grade.all.count(grade => grade.groups == groups) == groups }

pub table Reason | label: Str {
  counter_error  | "Counter error on the day"
  book_error     | "The book’s figure was wrong"
  unrecorded     | "An unrecorded move or harvest"
  escape         | "A suspected escape"
  unknown        | "Not known"
}

pub Grade is Json
pub Reason is Json

// `fish` is how many more were found than the book had, so it's negative when some are missing.
pub data Difference is Json { fish: Int, reason: Reason }

// One group's arrival in a receiving pen. `booked` is what the book had in that pen, and
// `residents` is what was really there.
pub data Delivery is Json {
  pen: PenNumber,
  grade: Grade,
  booked: Stock,
  residents: Stock,
  arrivals: Stock,
  difference: Difference?,
}

// A hold that ended because its fish weren't in their pen.
pub data WriteOff is Json { pen: PenNumber, fish: Count, hold: Hold }

// What she said of the fish that the source pen had beyond the book's, if she was asked.
pub data ExtraFish is Json { hold: Hold? }

// A pen that held fish may have reached, among the fish that an earlier `record` took out of the
// pen that they were moved into or found in, `through`. `booked` is what the pen would be left with
// otherwise. It's kept even if the pen was already held for as long.
pub data Exposure is Json {
  pen: PenNumber,
  booked: Stock,
  hold: Hold,
  through: PenNumber,
  record: Int,
  were_found: Bool = false,
}

// An old book's records lack some of the fields with defaults, and so print as they always did.
pub data Transfer is Json {
  date: Date,
  source: PenNumber,
  booked: Stock,
  groups: Int,
  deliveries: List<Delivery>,
  dead: Count,
  remaining: Stock,
  is_remainder_estimated: Bool,
  difference: Difference?,
  signed_by: Text,
  write_offs: List<WriteOff> = [],
  is_moved_weight_estimated: Bool = false,
  is_remainder_weight_estimated: Bool = false,
  extra_fish: ExtraFish? = none,
  exposures: List<Exposure> = [],
  harvested: Stock = no_fish,
  doubts: List<Doubt> = [],
  // Where her replies about order let the moved fish go, besides their own pens, in case a longer
  // hold comes to light. The top of order.stet says how these differ from `exposures` and `doubts`.
  pens_reached: List<PenNumber> = [],
  harvests_reached: List<Harvest> = [],
}

pub data Change is Json { key pen: PenNumber, before: Stock, after: Stock }

// What became of the fish that the book had in the source pen.
pub data Tally is Json {
  pen: PenNumber,
  booked: Int,
  moved: Int,
  remaining: Int,
  dead: Int,
  harvested: Int = 0,
}

pub fn Tally.found(self) -> Int { @moved + @harvested + @remaining + @dead }

// How many more fish were found than the book had.
pub fn Tally.difference(self) -> Int {
  claim @booked + result == @moved + @harvested + @remaining + @dead

  @found() - @booked
}

pub spec fn stated(difference: Difference?) -> Int { difference?.fish else 0 }

pub fn count_moved(deliveries: [Delivery]) -> Int {
  claim result == total_moved(deliveries)

  deliveries.sum(delivery => delivery.arrivals.count)
}

pub fn Delivery.after(self) -> Stock {
  claim is_mix(result, @residents, @arrivals)

  mix(@residents, @arrivals)
}

// The same delivery, with the arrivals under another hold.
pub fn Delivery.with_hold(self, hold: Hold?) -> Delivery {
  Delivery { ..self, arrivals: @arrivals.with_hold(hold) }
}

pub fn Exposure.is_delayed(self) -> Bool { @booked.is_delayed_by(@hold) }

// The latest of a pen's own hold and those that it's exposed to. If none is later, it's its own.
pub fn latest_hold(pen: PenNumber, own: Hold?, exposures: [Exposure]) -> Hold? {
  claim is_latest_hold(result, pen, own, exposures)

  var latest = own
  for it in exposures {
    if it.pen == pen { latest = later(latest, it.hold) }
  }

  latest
}

spec fn is_latest_hold(latest: Hold?, pen: PenNumber, own: Hold?, exposures: [Exposure]) -> Bool {
  is_brought =
    exposures.any(it => it.pen == pen and latest == it.hold and not outlasts(own, latest))
  (latest == own or is_brought) and exposures.all(it => it.pen != pen or outlasts(latest, it.hold))
}

// The fish that the move leaves in a pen, under the hold that they end up with.
pub fn Transfer.held_back(self, pen: PenNumber, fish: Stock) -> Stock {
  claim is_held_back(result, pen, fish, @exposures)

  fish.with_hold(latest_hold(pen, fish.hold, @exposures))
}

pub spec fn is_held_back(now: Stock, pen: PenNumber, fish: Stock, exposures: [Exposure]) -> Bool {
  now.count == fish.count
    and now.grams == fish.grams
    and outlasts(now.hold, fish.hold)
    and (fish.count == 0 or is_latest_hold(now.hold, pen, fish.hold, exposures))
}

// Each pen's longest exposure, if that lengthens its hold. No others are printed, or change a pen.
pub fn delays(exposures: [Exposure]) -> List<Exposure> {
  claim result.all(it => it.is_delayed() and exposures.has(it))
  claim are_all_outlasted(exposures, result)

  var longest = List<Exposure>()
  for it in exposures {
    invariant longest.all(other => other.is_delayed() and exposures.has(other))

    if not it.is_delayed() or is_exposed(it.pen, it.hold, longest) { continue }
    longest.retain(other => other.pen != it.pen)
    longest.push(it)
  }

  longest
}

spec fn are_all_outlasted(exposures: [Exposure], longest: [Exposure]) -> Bool {
  exposures.all(it => not it.is_delayed() or is_exposed(it.pen, it.hold, longest))
}

// Whether the pen is exposed to a hold that's at least as long as this one.
pub fn is_exposed(pen: PenNumber, hold: Hold, exposures: [Exposure]) -> Bool {
  exposures.any(it => it.pen == pen and it.hold.until >= hold.until)
}

pub fn Transfer.is_harvest(self) -> Bool { not @harvested.is_empty() }

pub fn Transfer.extra_hold(self) -> Hold? { @extra_fish?.hold }

// Each pen before and after, starting with the source. This is what the record prints.
pub fn Transfer.changes(self) -> List<Change> {
  spec others = delays(@exposures).filter(it => not names_pen(self, it.pen))
  claim result.size == 1 + @deliveries.size + others.size
  claim result[0]
    == Change { pen: @source, before: @booked, after: @held_back(@source, @remaining) }
  claim every at, it in @deliveries {
    result[at + 1]
      == Change { pen: it.pen, before: it.booked, after: @held_back(it.pen, it.after()) }
  }

  claim every at, it in others {
    result[1 + @deliveries.size + at]
      == Change { pen: it.pen, before: it.booked, after: @held_back(it.pen, it.booked) }
  }

  claim every change in result[1 + @deliveries.size..] {
    not names_pen(self, change.pen)
      and @exposures.any(it => change == @change(it.pen, it.booked, it.booked))
  }

  claim every it in @exposures {
    if it.is_delayed() { result.any(change => change.pen == it.pen) }
  }

  elsewhere = delays(@exposures).filter(it => not names_pen(self, it.pen))
  [@change(@source, @booked, @remaining)]
    + @deliveries.map(it => @change(it.pen, it.booked, it.after()))
    + elsewhere.map(it => @change(it.pen, it.booked, it.booked))
}

fn Transfer.change(self, pen: PenNumber, before: Stock, left: Stock) -> Change {
  Change { pen, before, after: @held_back(pen, left) }
}

pub fn Transfer.tally(self) -> Tally {
  claim is_tally_of(result, self)

  // The sum that the record prints leaves just the difference that it states.
  claim if is_balanced(self) {
    result.moved + result.harvested + result.remaining + result.dead
      == result.booked + stated(@difference)
  }

  moved = count_moved(@deliveries)
  Tally {
    pen: @source,
    booked: @booked.count,
    moved,
    remaining: @remaining.count,
    dead: @dead,
    harvested: @harvested.count,
  }
}

pub fn Transfer.as_harvest(self, number: Int) -> Harvest {
  Harvest { record: number, date: @date, fish: @harvested.count }
}

// Whether the transfer moves fish out of that pen or into it.
pub fn names_pen(transfer: Transfer, pen: Int) -> Bool {
  pen == transfer.source or transfer.deliveries.any(it => it.pen == pen)
}

// The claims' own sum, which can't overflow.
pub spec fn total_moved(deliveries: [Delivery]) -> Int { deliveries.sum(it => it.arrivals.count) }

pub spec fn is_tally_of(tally: Tally, transfer: Transfer) -> Bool {
  tally.pen == transfer.source
    and tally.booked == transfer.booked.count
    and tally.moved == total_moved(transfer.deliveries)
    and tally.remaining == transfer.remaining.count
    and tally.dead == transfer.dead
    and tally.harvested == transfer.harvested.count
}

// Every fish in the book has moved, is harvested, remains, is dead or is in a stated difference.
pub spec fn is_balanced(transfer: Transfer) -> Bool {
  gone = total_moved(transfer.deliveries) + transfer.harvested.count
  accounted = gone + transfer.remaining.count + transfer.dead
  transfer.booked.count + stated(transfer.difference) == accounted
    and every it in transfer.deliveries {
      it.booked.count + stated(it.difference) == it.residents.count
    }
}

// Every fish keeps the hold that the book had for it, whether it moved, stayed or was joined. But
// if extra fish in the source pen had a later one, all of that pen's fish take theirs.
pub spec fn carries_holds(transfer: Transfer) -> Bool {
  (booked, extra) = (transfer.booked.hold, transfer.extra_hold())
  (transfer.remaining.count == 0 or is_later_of(transfer.remaining.hold, booked, extra))
    and every it in transfer.deliveries {
      is_later_of(it.arrivals.hold, booked, extra)
        and if it.booked.count > 0 and it.residents.count > 0 { it.residents == it.booked }
    }
}
