// What it means for a treatment to find just its own fish, and to ask no more than it should, which
// treatment_script.stet has to prove.
import time { Date }
import ./doubt { Harvest }
import ./farm { Farm }
import ./filed { Filed }
import ./questions { Question, Replies }
import ./stock { Hold, PenNumber }
import ./trail { Trail }
import ./treatment { Dosing, Treatment, withdrawal_days }

// It holds every pen that may have its fish, and leaves no harvest clear that may have had some too
// soon. Only her no lets off the fish that left on the first day.
pub spec fn misses_no_treated_fish(
  treatment: Treatment,
  farm: Farm,
  records: [Filed],
  replies: Replies,
) -> Bool {
  (pen, day) = (treatment.pen, treatment.first_day)
  (if trail.left_in(pen, day, farm, records) is some(stayed) {
    holds_back(treatment, stayed, farm)
  })
    and every at in 0..records.size {
      if records[at].took_from(pen, day)
          and not is_let_off(at, treatment.dosing(), records, replies) {
        holds_back(treatment, trail.taken_by(records, at), farm)
      }
    }
}

// She said that the record's fish left first. Once the hold has run out, that only counts if they
// reached a harvest before it did.
pub spec fn is_let_off(at: Int, dosing: Dosing, records: [Filed], replies: Replies) -> Bool {
  0 <= at < records.size
    and replies.get(:treated_first(dosing.hold.treated_in, at + 1)) == :no
    and if dosing.had_run_out() {
      trail.taken_by(records, at).harvests.any(it => it.date < dosing.hold.until)
    }
}

// It gives its hold to each of their pens, and doubts each of their harvests, that needs it.
pub spec fn holds_back(treatment: Treatment, fish: Trail, farm: Farm) -> Bool {
  doubt.covers(treatment.doubts, fish.harvests, treatment.hold()) and every pen in fish.pens {
    if farm.stock(pen).is_delayed_by(treatment.hold()) {
      treatment.changes.any(it => it.pen == pen and it.after.hold == treatment.hold())
    }
  }
}

// It holds no other pen, and puts no other harvest in doubt.
pub spec fn holds_no_other_fish(
  treatment: Treatment,
  farm: Farm,
  records: [Filed],
  replies: Replies,
) -> Bool {
  (every it in treatment.changes {
    it.after == it.before or pen_may_have_some(it.pen, treatment.dosing(), farm, records, replies)
  })
    and every it in treatment.doubts {
      it.harvest.date < treatment.until
        and harvest_may_have_had_some(it.harvest, treatment.dosing(), farm, records, replies)
    }
}

// The trail has no pen, and no harvest from before the hold ended, that can't have treated fish.
pub spec fn has_only_treated_fish(
  found: Trail,
  dosing: Dosing,
  farm: Farm,
  records: [Filed],
  replies: Replies,
) -> Bool {
  found.pens.all(it => pen_may_have_some(it, dosing, farm, records, replies))
    and found.harvests.all(
      it => it.date >= dosing.hold.until
        or harvest_may_have_had_some(it, dosing, farm, records, replies)
    )
}

// The trail takes in the fish that stayed, and those that the first `done` records took that day,
// unless she let them off.
pub spec fn has_all_treated_fish(
  found: Trail,
  done: Int,
  dosing: Dosing,
  farm: Farm,
  records: [Filed],
  replies: Replies,
) -> Bool {
  (hold, pen, day) = (dosing.hold, dosing.hold.treated_in, dosing.first_day)
  (if trail.left_in(pen, day, farm, records) is some(stayed) {
    takes_in(found, stayed, hold, farm)
  })
    and done <= records.size
    and every at in 0..done {
      if records[at].took_from(pen, day) and not is_let_off(at, dosing, records, replies) {
        takes_in(found, trail.taken_by(records, at), hold, farm)
      }
    }
}

// That pen may have some of the treated fish.
spec fn pen_may_have_some(
  other: PenNumber,
  dosing: Dosing,
  farm: Farm,
  records: [Filed],
  replies: Replies,
) -> Bool {
  (pen, day) = (dosing.hold.treated_in, dosing.first_day)
  (trail.left_in(pen, day, farm, records) is some(stayed) and stayed.pens.has(other))
    or any at in 0..records.size {
      records[at].took_from(pen, day)
        and (dosing.had_run_out() or left_after(at + 1, pen, replies))
        and trail.taken_by(records, at).pens.has(other)
    }
}

// That harvest may have had some of the treated fish.
spec fn harvest_may_have_had_some(
  harvest: Harvest,
  dosing: Dosing,
  farm: Farm,
  records: [Filed],
  replies: Replies,
) -> Bool {
  (pen, day) = (dosing.hold.treated_in, dosing.first_day)
  (trail.left_in(pen, day, farm, records) is some(stayed) and stayed.harvests.has(harvest))
    or any at in 0..records.size {
      records[at].took_from(pen, day)
        and left_after(at + 1, pen, replies)
        and trail.taken_by(records, at).harvests.has(harvest)
    }
}

// She said that the record's fish did or may have left after the treatment began.
spec fn left_after(number: Int, pen: PenNumber, replies: Replies) -> Bool {
  replies.get(:treated_first(pen, number)) is some(:yes | :not_sure)
}

// The whole has each of the part's pens and harvests that the hold would make a difference to.
pub spec fn takes_in(whole: Trail, part: Trail, hold: Hold, farm: Farm) -> Bool {
  part.pens.all(it => whole.pens.has(it) or not farm.stock(it).is_delayed_by(hold))
    and part.harvests.all(it => whole.harvests.has(it) or it.date >= hold.until)
}

// It's any question but those for the treatment's figures and her name.
pub spec fn is_about_the_hold(question: Question) -> Bool {
  not (question is :first_day
    | :treated_pen
    | :treatment_kind
    | :last_day(_)
    | :period(_)
    | :temperature
    | :signature)
}

// It's the tick for a harvest from before the hold ended, or asks about fish that reached one.
pub spec fn is_about_a_harvest(question: Question, records: [Filed], replies: Replies) -> Bool {
  match question {
    :doubted_harvest(it) => is_running(replies, it.harvest.date)
    :treated_first(_, number) => 1 <= number <= records.size
      and trail.taken_by(records, number - 1).harvests.any(it => is_running(replies, it.date))
    else => false
  }
}

// By her replies, the withdrawal period isn't over on that day.
pub spec fn is_running(replies: Replies, day: Date) -> Bool {
  replies.get(:first_day) is some(:date(first_day))
    and replies.get(:treatment_kind) is some(:treatment_kind(kind))
    and replies.get(:last_day(first_day)) is some(:date(last_day))
    and replies.get(:period(kind)) is some(:period(period))
    and replies.get(:temperature) is some(:temperature(sea))
    and time.days_between(last_day, day) < withdrawal_days(period, sea)
}
