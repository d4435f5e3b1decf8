// Follows some fish through the records, in the order that those were filed.
import time { Date }
import ./doubt { Harvest }
import ./farm { Farm }
import ./filed { Filed }
import ./lists { union }
import ./stock { PenNumber, all_pens }
import ./transfer { Transfer, names_pen }

// The pens that may still have some of the fish, and the harvests that may have included some.
pub data Trail { pens: List<PenNumber> = [], harvests: List<Harvest> = [] }

// The pens and harvests that the other trail lacks.
pub fn Trail.without(self, other: Trail) -> Trail {
  Trail {
    pens: @pens.filter(it => not other.pens.has(it)),
    harvests: @harvests.filter(it => not other.harvests.has(it)),
  }
}

// The trail of the fish that a record took from its pen.
pub fn taken_by(records: [Filed], at: Size) -> Trail {
  claim if records[at] is :transfer(first) {
    harvests_of(first, at).all(it => result.harvests.has(it)) and every pen: PenNumber {
      if reaches(first, pen) { misses_no_route(result, pen, records, at + 1) }
    }
  }

  :transfer(record) = records[at] else return Trail {}
  start = Trail {
    pens: all_pens.filter(pen => reaches(record, pen)),
    harvests: harvests_of(record, at),
  }

  follow(start, records, at + 1)
}

// The trails of all those records' fish together.
pub fn taken_by_any(records: [Filed], positions: [Size]) -> Trail {
  proved require positions.all(at => at < records.size)
  claim every at in positions {
    part = taken_by(records, at)
    part.pens.all(it => result.pens.has(it)) and part.harvests.all(it => result.harvests.has(it))
  }

  var all = Trail {}
  for at in positions {
    part = taken_by(records, at)
    all = Trail { pens: union(all.pens, part.pens), harvests: union(all.harvests, part.harvests) }
  }

  all
}

// The trail of the fish that the book leaves in a pen on that day, or none if it leaves it empty.
// A pen's transfers are filed in order of date, so they're the "before" of its first later one.
pub fn left_in(pen: PenNumber, day: Date, farm: Farm, records: [Filed]) -> Trail? {
  claim if result is some(trail) {
    every from in 0..=records.size {
      is_first = not records[..from].any(it => moves_later(it, pen, day))
      if is_first and (from == records.size or moves_later(records[from], pen, day)) {
        misses_no_route(trail, pen, records, from)
      }
    }
  }

  at = records.find_where(it => moves_later(it, pen, day)) else records.size
  was_stocked = match records.get(at) {
    some(next) => next.changes().any(it => it.pen == pen and not it.before.is_empty())
    none => not farm.stock(pen).is_empty()
  }

  if was_stocked { follow(Trail { pens: [pen] }, records, at) } else { none }
}

fn moves_later(record: Filed, pen: PenNumber, day: Date) -> Bool {
  record is :transfer(it) and it.date > day and names_pen(it, pen)
}

// Carries a trail on through the records from that position.
fn follow(start: Trail, records: [Filed], from: Size) -> Trail {
  claim every it in start.harvests { result.harvests.has(it) }
  claim every pen in start.pens { misses_no_route(result, pen, records, from) }

  var pens = start.pens, harvests = start.harvests
  for at in from..records.size {
    invariant start.harvests.all(it => harvests.has(it))
    invariant every route: List<PenNumber> {
      if is_route(route, records, from, at) and start.pens.has(route[from]) { pens.has(route[at]) }
    }

    invariant every route: List<PenNumber> {
      every i in from..at {
        if is_route(route, records, from, i)
            and start.pens.has(route[from])
            and records[i] is :transfer(earlier)
            and earlier.source == route[i] {
          harvests_of(earlier, i).all(it => harvests.has(it))
        }
      }
    }

    :transfer(record) = records[at] else continue
    were_taken = pens.has(record.source)
    if were_taken { harvests = union(harvests, harvests_of(record, at)) }
    pens = all_pens.filter(
      pen => (were_taken and reaches(record, pen)) or (pens.has(pen) and not empties(record, pen))
    )
  }

  Trail { pens, harvests }
}

// The pens that the fish which a record took may have gone straight into.
pub fn reaches(record: Transfer, pen: PenNumber) -> Bool {
  record.deliveries.any(it => it.pen == pen) or record.pens_reached.has(pen)
}

// The harvests that the fish which a record took may have gone straight into.
pub fn harvests_of(record: Transfer, at: Size) -> List<Harvest> {
  if record.is_harvest() { [record.as_harvest(at + 1)] } else { record.harvests_reached }
}

// None of the fish that the pen had before this record are still in it.
fn empties(record: Transfer, pen: PenNumber) -> Bool {
  (pen == record.source and record.remaining.is_empty())
    or record.deliveries.any(it => it.pen == pen and it.residents.is_empty())
}

// Whichever way a fish went from that pen, the trail has where it is, or the harvest that took it.
spec fn misses_no_route(trail: Trail, pen: PenNumber, records: [Filed], from: Int) -> Bool {
  every route: List<PenNumber> {
    every to in from..=records.size {
      if is_route(route, records, from, to) and route[from] == pen {
        match records.get(to) {
          none => trail.pens.has(route[to])
          some(:transfer(next)) if next.source == route[to] =>
            harvests_of(next, to).all(it => trail.harvests.has(it))
          else => true
        }
      }
    }
  }
}

// One fish could be in these pens before each record in turn. Each moves it on, or leaves it in a
// pen that's neither emptied nor found empty.
spec fn is_route(route: [PenNumber], records: [Filed], from: Int, to: Int) -> Bool {
  0 <= from <= to <= records.size and route.size == records.size + 1 and every at in from..to {
    (pen, next) = (route[at], route[at + 1])
    match records[at] {
      :treatment(_) => next == pen
      :transfer(it) =>
        (pen == it.source and reaches(it, next)) or (next == pen and not empties(it, pen))
    }
  }
}
