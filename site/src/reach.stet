// Where the fish that she moved may be by now, besides the pens that she moved them to. A transfer
// keeps that in `pens_reached` and `harvests_reached`, for trail.stet to follow if a hold on those
// fish comes to light later.
//
// This asks nothing. It goes by the replies that order.stet has asked for, or for an old book, by
// those that old_replies.stet reads back. The top of order.stet says how the two jobs differ.
import ./ask
import ./filed { Filed }
import ./questions { Lot, Replies }
import ./trail { Trail }
import ./transfer { Delivery, Transfer }

// Where her replies let the fish that she moved go, whatever their hold.
pub fn reached_by(transfer: Transfer, records: [Filed], replies: Replies) -> Trail {
  claim every group in transfer.deliveries {
    every at in 0..records.size {
      if may_have_left_with(group, at, transfer, records, replies) {
        gone = trail.taken_by(records, at)
        gone.harvests.all(it => result.harvests.has(it)) and every pen in gone.pens {
          result.pens.has(pen) or (pen == transfer.source and transfer.remaining.count == 0)
        }
      }
    }
  }

  var taken = List<Size>()
  for done, group in transfer.deliveries {
    invariant taken.all(at => at < records.size)
    invariant every it in transfer.deliveries[..done] {
      every at in 0..records.size {
        if may_have_left_with(it, at, transfer, records, replies) { taken.has(at) }
      }
    }

    taken.append(left_with(group, transfer, records, replies))
  }

  gone = trail.taken_by_any(records, taken)
  is_emptied = transfer.remaining.is_empty()
  Trail { ..gone, pens: gone.pens.filter(pen => not (is_emptied and pen == transfer.source)) }
}

// The positions of the records that may have taken some of a group on. Fish that were in a pen
// before one record's left were there for the next too, unless she was asked and said no.
fn left_with(
  group: Delivery,
  transfer: Transfer,
  records: [Filed],
  replies: Replies,
) -> List<Size> {
  claim every at: Size {
    result.has(at) == may_have_left_with(group, at, transfer, records, replies)
  }

  lot = Lot { source: transfer.source, grade: group.grade }
  var taken = List<Size>(), had_arrived = false
  for at, earlier in records {
    invariant every i: Size {
      taken.has(i) == (i < at and may_have_left_with(group, i, transfer, records, replies))
    }

    invariant had_arrived == any i in 0..at { came_first(group, i, transfer, records, replies) }

    if not earlier.took_from(group.pen, transfer.date) { continue }

    was_there = ask.recall(replies, :arrived_first(lot, group.pen, at + 1)) else had_arrived
    if not was_there { continue }

    had_arrived = true
    taken.push(at)
  }

  taken
}

// A hold that's later found on the fish that she moved goes wherever her replies let them.
pub spec fn notes_where_fish_reached(
  transfer: Transfer,
  records: [Filed],
  replies: Replies,
) -> Bool {
  every it in transfer.deliveries {
    every at in 0..records.size {
      if may_have_left_with(it, at, transfer, records, replies) {
        goes_on_to(trail.taken_by(records, at), transfer, records.size)
      }
    }
  }
}

// That record took fish from the group's pen that day. She said yes or not sure about it, or about
// an earlier one, and didn't say no about this one.
spec fn may_have_left_with(
  group: Delivery,
  at: Int,
  transfer: Transfer,
  records: [Filed],
  replies: Replies,
) -> Bool {
  lot = Lot { source: transfer.source, grade: group.grade }
  0 <= at < records.size
    and records[at].took_from(group.pen, transfer.date)
    and replies.get(:arrived_first(lot, group.pen, at + 1)) != :no
    and any first in 0..=at { came_first(group, first, transfer, records, replies) }
}

spec fn came_first(
  group: Delivery,
  at: Int,
  transfer: Transfer,
  records: [Filed],
  replies: Replies,
) -> Bool {
  lot = Lot { source: transfer.source, grade: group.grade }
  0 <= at < records.size
    and records[at].took_from(group.pen, transfer.date)
    and replies.get(:arrived_first(lot, group.pen, at + 1)) is some(:yes | :not_sure)
}

// The search follows this transfer's fish into all of that trail, but for a pen that it empties.
spec fn goes_on_to(gone: Trail, transfer: Transfer, at: Size) -> Bool {
  gone.harvests.all(it => trail.harvests_of(transfer, at).has(it)) and every pen in gone.pens {
    trail.reaches(transfer, pen) or (pen == transfer.source and transfer.remaining.count == 0)
  }
}
