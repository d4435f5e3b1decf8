// The form's questions in order, written as one conversation. It stops, by failing, at the first
// question that `replies` doesn't settle.
import time { Date }
import ./ask
import ./faithful {
  has_every_write_off, has_her_extra_fish, has_her_figures, has_her_remainder, is_faithful,
  is_faithful_delivery, is_faithful_treatment, is_placed,
}
import ./farm { Farm, is_sound, is_sound_treatment }
import ./filed { Filed }
import ./order { Spread, ask_order }
import ./order_claims { signing_leaves_holds_as_spread, spreads_holds_as_she_said }
import ./questions { Kind, Lot, Objection, Question, Remainder, Replies, Reply }
import ./reach { notes_where_fish_reached, reached_by }
import ./stock { Count, Hold, PenNumber, Stock, later, no_fish }
import ./transfer {
  Delivery, Difference, ExtraFish, Grade, Tally, Transfer, WriteOff, carries_holds, count_moved,
  stated, total_moved,
}
import ./treatment_claims { misses_no_treated_fish }
import ./treatment_script { ask_treatment }

// What the opening questions settle. Ungraded fish are one group.
data Opening { date: Date, source: PenNumber, is_whole: Bool, groups: Int }

// The fish that she took out of the source pen, which were either moved or harvested.
data Removal {
  opening: Opening,
  deliveries: List<Delivery> = [],
  harvested: Stock = no_fish,
  is_weight_estimated: Bool = false,
}

data Remaining { fish: Stock, is_count_estimated: Bool = false, is_weight_estimated: Bool = false }

// What became of the source pen's other fish.
data Recount { dead: Count, remaining: Remaining, difference: Difference? }

pub fn ask_record(
  kind: Kind,
  farm: Farm,
  records: [Filed],
  today: Date,
  filed_first_day: Date?,
  replies: Replies,
) -> Filed {
  claim if succeeds {
    is_right(result, farm, records, replies) and result.date() <= today
  }

  claim if succeeds and result is :treatment(treatment) { treatment.filed_on == today }

  match kind {
    :treatment => :treatment(ask_treatment(farm, records, today, filed_first_day, replies))
    :transfer | :harvest => :transfer(ask_transfer(kind == :harvest, farm, records, today, replies))
  }
}

// The record follows from the book and her replies.
pub spec fn is_right(record: Filed, farm: Farm, records: [Filed], replies: Replies) -> Bool {
  match record {
    :treatment(it) => is_sound_treatment(it, farm)
      and is_faithful_treatment(it, replies)
      and misses_no_treated_fish(it, farm, records, replies)
    :transfer(it) => is_sound(it, farm)
      and is_faithful(it, replies)
      and spreads_holds_as_she_said(it.exposures, it.doubts, it, farm, records, replies)
      and notes_where_fish_reached(it, records, replies)
  }
}

fn ask_transfer(
  is_harvest: Bool,
  farm: Farm,
  records: [Filed],
  today: Date,
  replies: Replies,
) -> Transfer {
  claim if succeeds { is_sound(result, farm) and result.date <= today }
  claim if succeeds { is_faithful(result, replies) }
  claim if succeeds {
    spreads_holds_as_she_said(result.exposures, result.doubts, result, farm, records, replies)
  }

  claim if succeeds { notes_where_fish_reached(result, records, replies) }

  counted = add_extra_fish(ask_figures(is_harvest, farm, today, replies), replies)
  Spread { exposures, doubts } = ask_order(counted, farm, records, replies)
  reached = reached_by(counted, records, replies)
  signed_by = ask.name(replies, :signature)
  spec unsigned = counted
  transfer = Transfer {
    ..counted,
    exposures,
    doubts,
    pens_reached: reached.pens,
    harvests_reached: reached.harvests,
    signed_by,
  }

  proof signing_leaves_holds_as_spread(unsigned, transfer, farm, records, replies)
  transfer
}

// The record as far as the count. A move and a harvest differ only in how the fish left.
fn ask_figures(is_harvest: Bool, farm: Farm, today: Date, replies: Replies) -> Transfer {
  claim if succeeds { is_sound(result, farm) and result.date <= today }
  claim if succeeds { has_her_figures(result, replies) }

  removal = if is_harvest {
    ask_harvest(farm, today, replies)
  } else {
    ask_move(farm, today, replies)
  }

  booked = farm.stock(removal.opening.source)
  count = ask_count(removal, booked, replies)
  transfer = write_up(removal, booked, count)

  prove has_her_remainder(transfer, replies) by { cases is_harvest }
  prove has_every_write_off(transfer)
  transfer
}

fn ask_move(farm: Farm, today: Date, replies: Replies) -> Removal {
  date = ask_date(:date, farm, today, replies)
  source = ask_source(farm, date, replies)
  is_whole = ask.whether(replies, :is_whole(source))
  is_graded = ask.whether(replies, :is_graded(source))
  groups: Int = if is_graded { ask.groups(replies, :groups(source)) } else { 1 }

  opening = Opening { date, source, is_whole, groups }
  deliveries = ask_deliveries(farm, opening, replies)
  is_weight_estimated =
    not is_graded and ask.is_estimated(replies, :weight(Lot { source, grade: :ungraded }))
  Removal { opening, deliveries, is_weight_estimated }
}

fn ask_harvest(farm: Farm, today: Date, replies: Replies) -> Removal {
  date = ask_date(:harvest_date, farm, today, replies)
  source = ask_source(farm, date, replies)
  if farm.stock(source).hold_on(date) is some(hold) { fail Objection.is_held(hold) }

  is_whole = ask.whether(replies, :is_whole(source))
  opening = Opening { date, source, is_whole, groups: 1 }
  Removal { opening, harvested: ask_harvested(source, replies) }
}

fn ask_date(question: Question, farm: Farm, today: Date, replies: Replies) -> Date {
  date = ask.date(replies, question)
  if date > today { fail Objection.in_the_future }
  if farm.pens.map(pen => pen.as_of).min() is some(earliest) and date < earliest {
    fail Objection.before_the_book(earliest)
  }

  date
}

fn ask_source(farm: Farm, date: Date, replies: Replies) -> PenNumber {
  source = ask.pen(replies, :source)
  check_order(farm, source, date)
  if farm.stock(source).is_empty() { fail Objection.empty_source }
  source
}

// The book only knows what's in a pen since its latest entry, so a transfer can't go before that.
fn check_order(farm: Farm, pen: PenNumber, date: Date) {
  if date < farm.as_of(pen) { fail Objection.has_later_entry(farm.as_of(pen)) }
}

fn ask_harvested(pen: PenNumber, replies: Replies) -> Stock {
  claim if succeeds { result.count > 0 }

  count = ask.count(replies, :harvest_count(pen))
  Stock(count, ask.weight(replies, :harvest_weight(pen)))
}

fn ask_deliveries(farm: Farm, opening: Opening, replies: Replies) -> List<Delivery> {
  proved require 1 <= opening.groups <= 4
  proved require opening.is_whole or replies.get(:is_whole(opening.source)) == :no
  claim if succeeds {
    are_sound(result, farm, opening, replies) and result.size > 0
  }

  claim if succeeds {
    every grade: Grade {
      if grade.groups == opening.groups { is_placed(grade, opening.source, result, replies) }
    }
  }

  grades = Grade.all.filter(grade => grade.groups == opening.groups)
  var deliveries = List<Delivery>()
  for at, grade in grades {
    // Each group adds a sound delivery to a new pen, or adds nothing.
    invariant are_sound(deliveries, farm, opening, replies)
    invariant every done in grades[..at] { is_placed(done, opening.source, deliveries, replies) }

    pen = ask.pen(replies, :destination(Lot { source: opening.source, grade }))

    // A group that's put back counts among the remaining fish, but at least one has to leave.
    if pen == opening.source {
      is_last_chance = deliveries.is_empty() and grades.last() == grade
      if opening.is_whole or is_last_chance { fail Objection.is_the_source }
      continue
    }

    if deliveries.any(other => other.pen == pen) { fail Objection.has_another_group }
    check_order(farm, pen, opening.date)
    deliveries.push(ask_delivery(farm, opening, grade, pen, replies))
  }

  deliveries
}

fn ask_delivery(
  farm: Farm,
  opening: Opening,
  grade: Grade,
  pen: PenNumber,
  replies: Replies,
) -> Delivery {
  proved require replies.get(:destination(Lot { source: opening.source, grade })) == Reply.pen(pen)
  claim if succeeds {
    result.pen == pen and is_sound_delivery(result, farm, opening, replies)
  }

  (booked, source) = (farm.stock(pen), farm.stock(opening.source))
  residents = ask_residents(booked, pen, opening.date, replies)
  surplus = residents.count - booked.count
  difference = ask.difference(replies, :pen_difference(pen, surplus), surplus)
  if write_off(pen, booked, residents, opening.date) is some(lost) {
    ask.acknowledgment(replies, :write_off(lost))
  }

  // The pen's average says nothing about one size group, so those have to be weighed.
  lot = Lot { source: opening.source, grade }
  estimate = if grade == :ungraded { source.average() } else { none }
  count = ask.count(replies, :count(lot))
  weight = ask.weight(replies, :weight(lot), estimate: estimate)

  arrivals = Stock(count, weight, hold: source.hold)
  delivery = Delivery { pen, grade, booked, residents, arrivals, difference }
  if delivery.after().is_held_on(opening.date) {
    ask.acknowledgment(replies, :held_pen(opening.source, delivery, opening.date))
  }

  delivery
}

fn write_off(pen: PenNumber, booked: Stock, found: Stock, date: Date) -> WriteOff? {
  if not found.is_empty() { return none }
  WriteOff { pen, fish: booked.count, hold: try booked.hold_on(date) }
}

fn ask_residents(booked: Stock, pen: PenNumber, date: Date, replies: Replies) -> Stock {
  if not ask.whether(replies, :is_stocked(pen)) { return no_fish }
  if not booked.is_empty() { return booked }

  // The book knows nothing of these fish, so she has to give their past.
  count = ask.count(replies, :resident_count(pen))
  weight = ask.weight(replies, :resident_weight(pen))
  if not ask.whether(replies, :are_residents_held(pen)) { return Stock(count, weight) }
  Stock(count, weight, hold: ask_found_hold(:resident_hold(pen), pen, date, replies))
}

fn ask_found_hold(question: Question, pen: PenNumber, date: Date, replies: Replies) -> Hold {
  until = ask.date(replies, question)
  if until <= date { fail Objection.hold_is_over }
  Hold { until, treatment_kind: :unnamed, treated_in: pen }
}

fn ask_count(removal: Removal, booked: Stock, replies: Replies) -> Recount {
  pen = removal.opening.source
  dead = ask.count_or_zero(replies, :dead(pen))
  remaining = ask_remaining(removal, booked, dead, replies)
  tally = Tally {
    pen,
    booked: booked.count,
    moved: count_moved(removal.deliveries),
    remaining: remaining.fish.count,
    dead,
    harvested: removal.harvested.count,
  }

  difference = ask.difference(replies, :source_difference(tally), tally.difference())
  Recount { dead, remaining, difference }
}

fn ask_remaining(removal: Removal, booked: Stock, dead: Int, replies: Replies) -> Remaining {
  (opening, deliveries) = (removal.opening, removal.deliveries)
  if opening.is_whole { return Remaining { fish: no_fish } }

  fish = Remainder { source: opening.source, moved: deliveries.map(it => it.grade) }
  left = booked.count - count_moved(deliveries) - (removal.harvested.count + dead)
  by_the_book: Int? = if left > 0 { left } else { none }
  count = ask.count(replies, :remainder_count(fish), estimate: by_the_book)

  estimate = if opening.groups == 1 { booked.average() } else { average_left(booked, deliveries) }
  weight = ask.weight(replies, :remainder_weight(fish), estimate: estimate)
  Remaining {
    fish: Stock(count, weight, hold: booked.hold),
    is_count_estimated: ask.is_estimated(replies, :remainder_count(fish)),
    is_weight_estimated: ask.is_estimated(replies, :remainder_weight(fish)),
  }
}

// What the fish that didn't move must weigh, if the pen's total weight is to add up. With only a
// few left, a small error in a sample makes that absurd, so it has to be near the pen's average.
fn average_left(booked: Stock, deliveries: [Delivery]) -> Int? {
  count = booked.count - count_moved(deliveries)
  if count <= 0 { return none }

  average = (booked.grams - deliveries.sum(it => it.arrivals.grams)) / count
  if deliveries.any(it => rules_out(it, average)) { return none }

  before = try booked.average()
  if before / 2 <= average <= before * 2 { average } else { none }
}

// The fish that stayed can't be lighter than the smallest group, or heavier than the largest.
fn rules_out(group: Delivery, average: Int) -> Bool {
  weighed = group.arrivals.average() else panic("a group has at least one fish")
  (group.grade.rank == 1 and average < weighed)
    or (group.grade.rank == group.grade.groups and average > weighed)
}

// It isn't signed yet, and has nothing about extra fish or the order of moves.
fn write_up(take removal: Removal, booked: Stock, count: Recount) -> Transfer {
  Opening { date, source, groups, .. } = removal.opening
  write_offs = removal.deliveries.filter_map(it => write_off(it.pen, it.booked, it.residents, date))
  Transfer {
    date,
    source,
    booked,
    groups,
    deliveries: removal.deliveries,
    harvested: removal.harvested,
    write_offs,
    is_moved_weight_estimated: removal.is_weight_estimated,
    dead: count.dead,
    remaining: count.remaining.fish,
    is_remainder_estimated: count.remaining.is_count_estimated,
    is_remainder_weight_estimated: count.remaining.is_weight_estimated,
    difference: count.difference,
    signed_by: "",
  }
}

// So far the fish have had the book's hold. Only the count could show that there's a later one.
fn add_extra_fish(counted: Transfer, replies: Replies) -> Transfer {
  proved require counted.extra_fish is none
    and counted.exposures.is_empty()
    and carries_holds(counted)
  proved require has_her_figures(counted, replies)
  claim if succeeds { result.date == counted.date }
  claim if succeeds {
    has_her_figures(result, replies) and has_her_extra_fish(result, replies)
  }

  claim if succeeds {
    every farm: Farm {
      if is_sound(counted, farm) { is_sound(result, farm) }
    }
  }

  extra = ask_extra_fish(counted, replies) else return counted
  for delivery in counted.deliveries {
    // A pen that was already held as long has been acknowledged with the right date.
    if extra.hold is some(theirs) and delivery.after().is_delayed_by(theirs) {
      ask.acknowledgment(replies, :held_by_extras(delivery, theirs, counted.date))
    }
  }

  hold = later(counted.booked.hold, extra.hold)
  deliveries = counted.deliveries.map(it => it.with_hold(hold))
  prove every at, it in deliveries { it.with_hold(counted.booked.hold) == counted.deliveries[at] }
  prove deliveries.map(it => it.grade) == counted.deliveries.map(it => it.grade)
  prove deliveries.sum(it => it.arrivals.grams) == counted.deliveries.sum(it => it.arrivals.grams)
  prove total_moved(deliveries) == total_moved(counted.deliveries)
  Transfer {
    ..counted,
    deliveries,
    remaining: counted.remaining.with_hold(hold),
    extra_fish: extra,
  }
}

// Only these two reasons leave room for fish that came from somewhere else.
fn ask_extra_fish(counted: Transfer, replies: Replies) -> ExtraFish? {
  Difference { fish, reason } = try counted.difference
  if fish <= 0 or reason is not :unrecorded | :unknown { return none }

  pen = counted.source
  if not ask.whether(replies, :are_extras_held(pen, fish)) { return ExtraFish { hold: none } }
  ExtraFish { hold: ask_found_hold(:extra_hold(pen, fish), pen, counted.date, replies) }
}

spec fn are_sound(deliveries: [Delivery], farm: Farm, opening: Opening, replies: Replies) -> Bool {
  every at, it in deliveries {
    is_sound_delivery(it, farm, opening, replies)
      and it.pen != opening.source
      and farm.as_of(it.pen) <= opening.date
      and it.grade.groups == opening.groups
      and every earlier in 0..at { deliveries[earlier].pen != it.pen }
  }
}

spec fn is_sound_delivery(it: Delivery, farm: Farm, opening: Opening, replies: Replies) -> Bool {
  it.booked == farm.stock(it.pen)
    and it.booked.count + stated(it.difference) == it.residents.count
    and (it.booked.count == 0 or it.residents.count == 0 or it.residents == it.booked)
    and it.arrivals.hold == farm.stock(opening.source).hold
    and is_faithful_delivery(it, opening.source, farm.stock(opening.source), opening.date, replies)
}
