// What the book has in each pen, and how a transfer changes that.
import json { Json }
import time { Date }
import ./stock { Hold, PenNumber, Stock, is_later_of, is_mix, pen_count }
import ./transfer {
  Delivery, Exposure, Transfer, carries_holds, is_balanced, names_pen, stated, total_moved,
}

// `as_of` is the date of the pen's latest entry in the book.
pub data Pen is Json { stock: Stock, as_of: Date }
pub data Farm is Json { pens: List<Pen> } where pens.size == pen_count

pub fn Farm.stock(self, pen: PenNumber) -> Stock { @pens[pen - 1].stock }
pub fn Farm.as_of(self, pen: PenNumber) -> Date { @pens[pen - 1].as_of }
pub fn Farm.count(self) -> Int { @pens.sum(pen => pen.stock.count) }
pub fn Farm.grams(self) -> Int { @pens.sum(pen => pen.stock.grams) }

// The transfer starts from this farm's figures, and names no pen twice.
pub spec fn starts_from(transfer: Transfer, farm: Farm) -> Bool {
  transfer.booked == farm.stock(transfer.source) and every at, it in transfer.deliveries {
    it.booked == farm.stock(it.pen)
      and it.pen != transfer.source
      and every earlier in 0..at { transfer.deliveries[earlier].pen != it.pen }
  }
}

// So do its exposures, which are all of other pens.
pub spec fn are_elsewhere(exposures: [Exposure], transfer: Transfer, farm: Farm) -> Bool {
  are_of_different_pens(exposures, farm) and exposures.all(it => not names_pen(transfer, it.pen))
}

spec fn are_of_different_pens(exposures: [Exposure], farm: Farm) -> Bool {
  every at, it in exposures {
    it.booked == farm.stock(it.pen) and every earlier in 0..at { exposures[earlier].pen != it.pen }
  }
}

// It isn't dated before the latest entry for any of its pens.
spec fn is_in_order(transfer: Transfer, farm: Farm) -> Bool {
  farm.as_of(transfer.source) <= transfer.date
    and every it in transfer.deliveries { farm.as_of(it.pen) <= transfer.date }
}

pub spec fn is_sound(transfer: Transfer, farm: Farm) -> Bool {
  starts_from(transfer, farm)
    and are_elsewhere(transfer.exposures, transfer, farm)
    and is_in_order(transfer, farm)
    and is_balanced(transfer)
    and carries_holds(transfer)
}

// Each pen on the record has its "before", with its count, weight and hold.
pub spec fn is_before(farm: Farm, transfer: Transfer) -> Bool {
  farm.stock(transfer.source) == transfer.booked
    and transfer.deliveries.all(it => farm.stock(it.pen) == it.booked)
    and transfer.exposures.all(it => farm.stock(it.pen) == it.booked)
}

// The source has the fish that stayed, and each receiving pen has its own mixed with the arrivals.
// An exposed pen has the same fish, under the later of the two holds.
pub spec fn is_after(farm: Farm, transfer: Transfer) -> Bool {
  farm.stock(transfer.source) == transfer.remaining
    and every it in transfer.deliveries { is_mix(farm.stock(it.pen), it.residents, it.arrivals) }
    and every it in transfer.exposures {
      now = farm.stock(it.pen)
      now.count == it.booked.count
        and now.grams == it.booked.grams
        and (now.count == 0 or is_later_of(now.hold, it.booked.hold, it.hold))
    }
}

// The pens that aren't on the record are the same in both farms, down to their dates.
pub spec fn agree_elsewhere(a: Farm, b: Farm, transfer: Transfer) -> Bool {
  every at in 0..pen_count {
    names_pen(transfer, at + 1)
      or transfer.exposures.any(it => it.pen == at + 1 and it.is_delayed())
      or a.pens[at] == b.pens[at]
  }
}

pub fn Farm.apply(edit self, transfer: Transfer) {
  proved require is_sound(transfer, self)

  // Each pen on the record goes from its "before" to its "after", and no other pen changes.
  claim every change in transfer.changes() {
    old @stock(change.pen) == change.before and @stock(change.pen) == change.after
  }

  claim every pen: PenNumber {
    transfer.changes().any(change => change.pen == pen) or @stock(pen) == old @stock(pen)
  }

  claim is_after(self, transfer) and agree_elsewhere(self, old self, transfer)
  claim every pen: PenNumber {
    @as_of(pen) == if names_pen(transfer, pen) { transfer.date } else { old @as_of(pen) }
  }

  // The farm as a whole gains or loses no fish, but for the dead and the stated differences.
  spec differences = stated(transfer.difference) + total_stated(transfer.deliveries)
  claim total_fish(self) == total_fish(old self) - transfer.dead + differences

  // On no day may a pen be harvested while a fish that's now in it would still have been held.
  spec source = old @stock(transfer.source)
  spec extra = transfer.extra_hold()
  claim transfer.remaining.count == 0
    or is_later_of(@stock(transfer.source).hold, source.hold, extra)
  claim every it in transfer.deliveries {
    is_held_as_all(@stock(it.pen), source, it.residents, extra)
  }

  @hold_back(transfer.exposures)
  spec held_back = self
  @pens[transfer.source - 1] = Pen { stock: transfer.remaining, as_of: transfer.date }

  deliveries = transfer.deliveries
  spec start = total_fish(self)
  for at, delivery in deliveries {
    invariant every i in at..deliveries.size { @stock(deliveries[i].pen) == deliveries[i].booked }
    invariant total_fish(self) - start
      == total_moved(deliveries[..at]) + total_stated(deliveries[..at])
    invariant every i in 0..pen_count {
      names_pen(transfer, i + 1) or @pens[i] == held_back.pens[i]
    }

    // No pen is named twice, so one that has reached its "after" stays there.
    invariant every it in deliveries[..at] {
      @stock(it.pen) == it.after() and @as_of(it.pen) == transfer.date
    }

    @pens[delivery.pen - 1] = Pen { stock: delivery.after(), as_of: transfer.date }
  }

  // Each kind of pen on the record now has its "after".
  prove every pen: PenNumber { held_back.pens[pen - 1].as_of == old @pens[pen - 1].as_of }
  prove @pens[transfer.source - 1] == Pen { stock: transfer.remaining, as_of: transfer.date }
  prove every it in deliveries {
    @stock(it.pen) == it.after() and @as_of(it.pen) == transfer.date
  }

  prove every it in deliveries { is_mix(@stock(it.pen), it.residents, it.arrivals) }
  prove every it in transfer.exposures { @stock(it.pen) == it.after() }
}

fn Farm.hold_back(edit self, exposures: [Exposure]) {
  proved require are_of_different_pens(exposures, self)
  claim total_fish(self) == total_fish(old self)
  claim every it in exposures { @stock(it.pen) == it.after() }
  claim every at in 0..pen_count {
    @pens[at].as_of == old @pens[at].as_of
      and (exposures.any(it => it.pen == at + 1 and it.is_delayed()) or @pens[at] == old @pens[at])
  }

  for it in exposures { @pens[it.pen - 1].stock = it.after() }
}

spec fn total_fish(farm: Farm) -> Int { farm.pens.sum(pen => pen.stock.count) }
spec fn total_stated(deliveries: [Delivery]) -> Int { deliveries.sum(it => stated(it.difference)) }

spec fn is_held_as_all(pen: Stock, a: Stock, b: Stock, extra: Hold?) -> Bool {
  every day: Date {
    is_extra_held = extra is some(hold) and day < hold.until
    pen.is_held_on(day) == (a.is_held_on(day) or b.is_held_on(day) or is_extra_held)
  }
}
