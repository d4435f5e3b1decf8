// A book of version 1 or 2 doesn't have all that her replies about order let the moved fish reach.
// Those replies are read back here, from what each record did. old_books.stet has the versions.
import ./doubt { Doubt }
import ./filed { Filed }
import ./lists { union }
import ./order { HeldFish, moved_fish }
import ./questions { Replies }
import ./reach { reached_by }
import ./stock { Hold, PenNumber }
import ./trail { Trail }
import ./transfer { Transfer, is_exposed }

// The same records, with the pens and harvests that version 3 would have saved.
pub fn restore(saved: [Filed]) -> List<Filed> {
  claim never panics
  claim result.size == saved.size
  claim every at, record in saved { only_reaches_more(result[at], record) }

  // She was asked by the trails as they were then, which went by the exposures.
  as_followed = saved.map(record => match record {
    :treatment(_) => record
    :transfer(it) => Filed.transfer(Transfer { ..it, pens_reached: exposed_to_moved_fish(it) })
  })

  var restored = List<Filed>()
  for at, record in as_followed {
    restored.push(match record {
      :transfer(it) if not (it.pens_reached.is_empty() and it.harvests_reached.is_empty()) => {
        reached = reached_by(it, restored, her_replies(it, as_followed[..at]))
        Filed.transfer(Transfer {
          ..it,
          pens_reached: union(it.pens_reached, reached.pens),
          harvests_reached: union(it.harvests_reached, reached.harvests),
        })
      }
      else => record
    })
  }

  restored
}

fn exposed_to_moved_fish(transfer: Transfer) -> List<PenNumber> {
  transfer.exposures.filter(it => not it.were_found).map(it => it.pen)
}

// A yes left an exposure or a doubt, and a no left out one that a yes would have made. If a later
// yes made that up, the no can't be seen, which can only let her fish reach too much.
pub fn her_replies(transfer: Transfer, earlier: [Filed]) -> Replies {
  var replies = Replies()
  for fish in moved_fish(transfer, transfer.exposures) {
    for at, record in earlier {
      if not record.took_from(fish.pen, transfer.date) { continue }

      gone = trail.taken_by(earlier, at)
      if left_any_out(fish, gone, transfer, earlier) {
        replies[fish.question(at + 1)] = :no
      } else if left_a_sign(fish, gone, at + 1, transfer) {
        replies[fish.question(at + 1)] = :yes
      }
    }
  }

  replies
}

fn left_a_sign(fish: HeldFish, gone: Trail, record: Int, transfer: Transfer) -> Bool {
  transfer.exposures.any(it => it.through == fish.pen and it.record == record and not it.were_found)
    or gone.harvests.any(
      harvest => transfer.harvests_reached.has(harvest)
        and transfer.doubts.has(Doubt { harvest, hold: fish.hold })
    )
}

fn left_any_out(fish: HeldFish, gone: Trail, transfer: Transfer, earlier: [Filed]) -> Bool {
  gone.harvests.any(
    harvest => harvest.date < fish.hold.until
      and not transfer.doubts.any(it => it.harvest == harvest)
  )
    or gone.pens.any(
      pen => fish.would_reach(pen, gone.pens, transfer)
        and not is_exposed(pen, fish.hold, transfer.exposures)
        and is_delayed_after(earlier, pen, fish.hold)
    )
}

// Whether those records left fish in the pen that would have to wait longer under that hold. It
// doesn't use their `changes`, whose sums could overflow, as an upgrade mustn't panic.
fn is_delayed_after(records: [Filed], pen: PenNumber, hold: Hold) -> Bool {
  for record in reverse records {
    match record {
      :treatment(treatment) => {
        change = treatment.changes.first_where(it => it.pen == pen) else continue
        return change.after.is_delayed_by(hold)
      }
      :transfer(move) => {
        if is_exposed(pen, hold, move.exposures) { return false }
        if pen == move.source { return move.remaining.is_delayed_by(hold) }

        mixed = move.deliveries.first_where(it => it.pen == pen) else continue
        return mixed.arrivals.is_delayed_by(hold)
          and (mixed.residents.is_empty() or mixed.residents.is_delayed_by(hold))
      }
    }
  }

  false
}

// It reaches every pen and harvest that it did, and nothing else about it has changed.
spec fn only_reaches_more(now: Filed, was: Filed) -> Bool {
  match (now, was) {
    (:transfer(a), :transfer(b)) => a
        == Transfer { ..b, pens_reached: a.pens_reached, harvests_reached: a.harvests_reached }
      and b.exposures.all(it => it.were_found or a.pens_reached.has(it.pen))
      and b.harvests_reached.all(it => a.harvests_reached.has(it))
    else => now == was
  }
}
