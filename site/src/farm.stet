// What the book has in each pen, and how a record changes that.
import json { Json }
import time { Date }
import ./stock { PenNumber, Stock, is_later_of, is_mix, mix, no_fish, outlasts, pen_count }
import ./transfer {
  Delivery, Exposure, Transfer, carries_holds, is_balanced, is_held_back, names_pen, stated,
  total_moved,
}
import ./treatment { Treatment }

// `as_of` is the date of the pen's latest entry in the book.
pub data Pen is Json { stock: Stock, as_of: Date }
pub data Farm is Json { pens: List<Pen> } where pens.size == pen_count

pub fn Farm.stock(self, pen: PenNumber) -> Stock { @pens[pen - 1].stock }
pub fn Farm.as_of(self, pen: PenNumber) -> Date { @pens[pen - 1].as_of }
pub fn Farm.count(self) -> Int { @pens.sum(pen => pen.stock.count) }
pub fn Farm.grams(self) -> Int { @pens.sum(pen => pen.stock.grams) }

// What a pen would have once the fish had moved, if it weren't exposed to any other hold.
pub fn Farm.stock_after(self, transfer: Transfer, pen: PenNumber) -> Stock {
  claim is_left_in(pen, result, transfer, self)

  if pen == transfer.source { return transfer.remaining }
  delivery = transfer.deliveries.first_where(it => it.pen == pen) else return @stock(pen)
  delivery.after()
}

// The transfer starts from this farm's figures, and names no pen twice.
pub spec fn starts_from(transfer: Transfer, farm: Farm) -> Bool {
  transfer.booked == farm.stock(transfer.source) and every at, it in transfer.deliveries {
    it.booked == farm.stock(it.pen)
      and it.pen != transfer.source
      and every earlier in 0..at { transfer.deliveries[earlier].pen != it.pen }
  }
}

// So do its exposures, and a pen is only exposed again to a longer hold.
pub spec fn are_from_farm(exposures: [Exposure], transfer: Transfer, farm: Farm) -> Bool {
  every at, it in exposures {
    is_left_in(it.pen, it.booked, transfer, farm) and every earlier in 0..at {
      exposures[earlier].pen != it.pen or exposures[earlier].hold.until < it.hold.until
    }
  }
}

spec fn is_left_in(pen: PenNumber, fish: Stock, transfer: Transfer, farm: Farm) -> Bool {
  if not names_pen(transfer, pen) { return fish == farm.stock(pen) }
  if pen == transfer.source { return fish == transfer.remaining }
  transfer.deliveries.any(it => it.pen == pen and is_mix(fish, it.residents, it.arrivals))
}

// It isn't dated before the latest entry for any of its pens.
spec fn is_in_order(transfer: Transfer, farm: Farm) -> Bool {
  farm.as_of(transfer.source) <= transfer.date
    and every it in transfer.deliveries { farm.as_of(it.pen) <= transfer.date }
}

pub spec fn is_sound(transfer: Transfer, farm: Farm) -> Bool {
  starts_from(transfer, farm)
    and are_from_farm(transfer.exposures, transfer, farm)
    and is_in_order(transfer, farm)
    and transfer.deliveries.all(it => it.arrivals.count > 0)
    and is_balanced(transfer)
    and carries_holds(transfer)
    and not (transfer.is_harvest() and transfer.booked.is_held_on(transfer.date))
}

// Each pen on the record has its "before", with its count, weight and hold.
pub spec fn is_before(farm: Farm, transfer: Transfer) -> Bool {
  farm.stock(transfer.source) == transfer.booked
    and transfer.deliveries.all(it => farm.stock(it.pen) == it.booked)
    and transfer.exposures.all(it => names_pen(transfer, it.pen) or farm.stock(it.pen) == it.booked)
}

// The source has the fish that stayed, and each receiving pen has its own mixed with the arrivals.
// Any other pen has the same fish. Each is under the latest hold that it's exposed to.
pub spec fn is_after(farm: Farm, before: Farm, transfer: Transfer) -> Bool {
  exposures = transfer.exposures
  is_held_back(farm.stock(transfer.source), transfer.source, transfer.remaining, exposures)
    and transfer.deliveries.all(
      it => it.after() returns _ and is_held_back(farm.stock(it.pen), it.pen, it.after(), exposures)
    )
    and every pen: PenNumber {
      names_pen(transfer, pen) or is_held_back(farm.stock(pen), pen, before.stock(pen), exposures)
    }
}

// The pens that aren't on the record are the same in both farms, down to their dates.
pub spec fn agree_elsewhere(a: Farm, b: Farm, transfer: Transfer) -> Bool {
  every at in 0..pen_count {
    names_pen(transfer, at + 1)
      or transfer.exposures.any(it => it.pen == at + 1 and it.is_delayed())
      or a.pens[at] == b.pens[at]
  }
}

pub fn Farm.apply(edit self, transfer: Transfer) {
  proved require is_sound(transfer, self)

  // Each pen on the record goes from its "before" to its "after", and no other pen changes.
  claim every change in transfer.changes() {
    old @stock(change.pen) == change.before and @stock(change.pen) == change.after
  }

  claim every pen: PenNumber {
    transfer.changes().any(change => change.pen == pen) or @stock(pen) == old @stock(pen)
  }

  claim is_after(self, old self, transfer) and agree_elsewhere(self, old self, transfer)
  claim every pen: PenNumber {
    @as_of(pen) == if names_pen(transfer, pen) { transfer.date } else { old @as_of(pen) }
  }

  // The farm gains or loses no fish, but for the harvested, the dead and the stated differences.
  spec differences = stated(transfer.difference) + total_stated(transfer.deliveries)
  claim total_fish(self)
    == total_fish(old self) - transfer.harvested.count - transfer.dead + differences

  // On no day may a pen be harvested while a fish that's now in it would still have been held.
  spec source = old @stock(transfer.source)
  claim transfer.remaining.count == 0
    or is_held_as_all(self, transfer.source, source, no_fish, transfer)
  claim every it in transfer.deliveries {
    is_held_as_all(self, it.pen, source, it.residents, transfer)
  }

  @move_fish(transfer)
  @hold_back(transfer)
  proof leaves_other_pens(old self, self, transfer)
  prove every it in transfer.deliveries {
    is_held_as_all(self, it.pen, source, it.residents, transfer)
  } by {
    holds_as_all(self, it.pen, it.arrivals, it.residents, transfer)
  }
}

proof fn leaves_other_pens(before: Farm, after: Farm, transfer: Transfer) {
  require are_from_farm(transfer.exposures, transfer, before) and is_after(after, before, transfer)
  claim every pen: PenNumber {
    names_pen(transfer, pen)
      or transfer.exposures.any(it => it.pen == pen and it.is_delayed())
      or after.stock(pen) == before.stock(pen)
  }
}

// `own` are the fish from the source pen, and `others` any that they joined.
proof fn holds_as_all(farm: Farm, pen: PenNumber, own: Stock, others: Stock, transfer: Transfer) {
  claim if own.count > 0
      and is_later_of(own.hold, transfer.booked.hold, transfer.extra_hold())
      and is_held_back(farm.stock(pen), pen, mix(others, own), transfer.exposures) {
    is_held_as_all(farm, pen, transfer.booked, others, transfer)
  }
}

fn Farm.move_fish(edit self, transfer: Transfer) {
  proved require starts_from(transfer, self) and is_balanced(transfer)
  claim @pens[transfer.source - 1] == Pen { stock: transfer.remaining, as_of: transfer.date }
  claim every it in transfer.deliveries {
    it.after() returns _ and @stock(it.pen) == it.after() and @as_of(it.pen) == transfer.date
  }

  claim every at in 0..pen_count { names_pen(transfer, at + 1) or @pens[at] == old @pens[at] }

  spec differences = stated(transfer.difference) + total_stated(transfer.deliveries)
  claim total_fish(self)
    == total_fish(old self) - transfer.harvested.count - transfer.dead + differences

  @pens[transfer.source - 1] = Pen { stock: transfer.remaining, as_of: transfer.date }

  deliveries = transfer.deliveries
  spec start = total_fish(self)
  for at, delivery in deliveries {
    invariant every i in at..deliveries.size { @stock(deliveries[i].pen) == deliveries[i].booked }
    invariant total_fish(self) - start
      == total_moved(deliveries[..at]) + total_stated(deliveries[..at])

    // No pen is named twice, so one that has reached its "after" stays there.
    invariant every it in deliveries[..at] {
      it.after() returns _ and @stock(it.pen) == it.after() and @as_of(it.pen) == transfer.date
    }

    @pens[delivery.pen - 1] = Pen { stock: delivery.after(), as_of: transfer.date }
  }
}

fn Farm.hold_back(edit self, transfer: Transfer) {
  claim total_fish(self) == total_fish(old self)
  claim every pen: PenNumber {
    @stock(pen) == transfer.held_back(pen, old @stock(pen)) and @as_of(pen) == old @as_of(pen)
  }

  for pen in 1..=pen_count { @pens[pen - 1].stock = transfer.held_back(pen, @stock(pen)) }
}

spec fn total_fish(farm: Farm) -> Int { farm.pens.sum(pen => pen.stock.count) }
spec fn total_stated(deliveries: [Delivery]) -> Int { deliveries.sum(it => stated(it.difference)) }

// The pen is held just while `a` or `b` would be, or any extra fish, or any that may have reached
// it.
spec fn is_held_as_all(farm: Farm, pen: PenNumber, a: Stock, b: Stock, transfer: Transfer) -> Bool {
  every day: Date {
    are_others_held = (transfer.extra_hold() is some(hold) and day < hold.until)
      or transfer.exposures.any(it => it.pen == pen and day < it.hold.until)
    farm.stock(pen).is_held_on(day) == (a.is_held_on(day) or b.is_held_on(day) or are_others_held)
  }
}

// A treatment starts from this farm's figures, names no pen twice, and can only lengthen holds.
pub spec fn is_sound_treatment(treatment: Treatment, farm: Farm) -> Bool {
  hold = treatment.hold()
  treatment.changes.first()?.pen == treatment.pen and every at, it in treatment.changes {
    is_held_longer = it.before.is_delayed_by(hold) and it.after == it.before.with_hold(hold)
    it.before == farm.stock(it.pen)
      and (is_held_longer or it.after == it.before)
      and every earlier in 0..at { treatment.changes[earlier].pen != it.pen }
  }
}

pub fn Farm.treat(edit self, treatment: Treatment) {
  proved require is_sound_treatment(treatment, self)
  claim every it in treatment.changes { @stock(it.pen) == it.after }
  claim every at in 0..pen_count {
    treatment.changes.any(it => it.pen == at + 1) or @pens[at] == old @pens[at]
  }

  claim only_holds_back(old self, self)
  claim is_entered(treatment, old self, self)

  for it in treatment.changes { @pens[it.pen - 1].stock = it.after }
  if treatment.first_day > @as_of(treatment.pen) {
    @pens[treatment.pen - 1].as_of = treatment.first_day
  }
}

// Every pen keeps its count and weight, and no hold gets shorter.
pub spec fn only_holds_back(before: Farm, after: Farm) -> Bool {
  every pen: PenNumber {
    (was, now) = (before.stock(pen), after.stock(pen))
    now.count == was.count and now.grams == was.grams and outlasts(now.hold, was.hold)
  }
}

// Its first day is its pen's latest entry, unless that was later. Other pens keep theirs.
pub spec fn is_entered(treatment: Treatment, before: Farm, after: Farm) -> Bool {
  every pen: PenNumber {
    is_latest = pen == treatment.pen and treatment.first_day >= before.as_of(pen)
    after.as_of(pen) == if is_latest { treatment.first_day } else { before.as_of(pen) }
  }
}
