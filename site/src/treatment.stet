// A treatment's questions in order, as script.stet has a transfer's.
import time { Date }
import ./ask
import ./course { Course, hold_ends, max_days_after_first, max_days_ago }
import ./doubt
import ./faithful { is_faithful_course }
import ./farm { Farm, is_sound_course }
import ./filed { Filed }
import ./questions { Objection, Replies }
import ./stock { Hold, PenNumber, all_pens }
import ./trail { Trail }
import ./transfer { Change }

pub fn ask_treatment(farm: Farm, records: [Filed], today: Date, answers: Replies) -> Course {
  claim if succeeds {
    result.first_day <= today and time.days_between(result.first_day, today) <= 90
  }

  claim if succeeds {
    is_sound_course(result, farm) and is_faithful_course(result, answers)
  }

  claim if succeeds { reaches_its_fish(result, farm, records, answers) }
  claim if succeeds { reaches_no_others(result, farm, records, answers) }

  first_day = ask.date(answers, :first_day)
  if first_day > today { fail Objection.in_the_future }
  if time.days_between(first_day, today) > max_days_ago { fail Objection.too_long_ago }

  pen = ask.pen(answers, :treated_pen)
  have_any_left = records.any(it => it.took_from(pen, first_day))
  if not have_any_left and trail.left_in(pen, first_day, farm, records) is none {
    fail Objection.was_empty
  }

  treatment = ask.treatment(answers, :treatment)
  last_day = ask.date(answers, :last_day(first_day))
  if not (0 <= time.days_between(first_day, last_day) <= max_days_after_first) {
    fail Objection.wrong_length
  }

  period = ask.period(answers, :period(treatment))
  sea = ask.temperature(answers, :temperature)
  until = hold_ends(last_day, period, sea)

  hold = Hold { until, treatment, treated_in: pen }
  treated = ask_which_fish(hold, first_day, farm, records, answers)
  changes = hold_pens(hold, treated.pens, farm)
  for it in changes {
    if it.after != it.before {
      ask.acknowledgment(answers, :held_by_treatment(it, first_day))
    }
  }

  doubts = doubt.cast_by(hold, treated.harvests)
  for it in doubts { ask.acknowledgment(answers, :doubted_harvest(it)) }

  signed_by = ask.name(answers, :signature)
  as_of = if farm.as_of(pen) > first_day { farm.as_of(pen) } else { first_day }
  Course {
    first_day,
    pen,
    treatment,
    last_day,
    period,
    sea,
    until,
    as_of,
    changes,
    doubts,
    signed_by,
  }
}

// Fish that left on the first day were treated too, unless she says that they left first. She's
// only asked if that could change a hold or a harvest, or decide whether any fish were treated.
fn ask_which_fish(hold: Hold, day: Date, farm: Farm, records: [Filed], answers: Replies) -> Trail {
  pen = hold.treated_in
  stayed = trail.left_in(pen, day, farm, records)
  var treated = stayed else Trail {}
  var are_there_any = stayed is not none
  for at, earlier in records {
    if not earlier.took_from(pen, day) { continue }

    gone = trail.taken_by(records, at)
    pens = gone.pens.filter(it => not treated.pens.has(it))
    harvests = gone.harvests.filter(it => not treated.harvests.has(it))
    could_matter = not are_there_any
      or pens.any(it => farm.stock(it).is_delayed_by(hold))
      or harvests.any(it => it.date < hold.until)
    if could_matter and ask.perhaps(answers, :treated_first(pen, at + 1)) {
      treated.pens.append(pens)
      treated.harvests.append(harvests)
      are_there_any = true
    }
  }

  if not are_there_any { fail Objection.all_left_first }
  treated
}

// The pen that was treated is on the record even if it doesn't change.
fn hold_pens(hold: Hold, pens: [PenNumber], farm: Farm) -> List<Change> {
  delayed = all_pens.filter(pen => pens.has(pen) and farm.stock(pen).is_delayed_by(hold))
  listed = [hold.treated_in] + delayed.filter(pen => pen != hold.treated_in)
  listed.map(pen => {
    before = farm.stock(pen)
    Change { pen, before, after: if delayed.has(pen) { before.with_hold(hold) } else { before } }
  })
}

// It holds every pen that may have its fish, and leaves no harvest clear that may have had some too
// soon. Only her no lets off the fish that left on the first day.
pub spec fn reaches_its_fish(
  course: Course,
  farm: Farm,
  records: [Filed],
  replies: Replies,
) -> Bool {
  (pen, day) = (course.pen, course.first_day)
  (if trail.left_in(pen, day, farm, records) is some(stayed) { reaches(course, stayed, farm) })
    and every at in 0..records.size {
      if records[at].took_from(pen, day) and replies.get(:treated_first(pen, at + 1)) != :no {
        reaches(course, trail.taken_by(records, at), farm)
      }
    }
}

spec fn reaches(course: Course, fish: Trail, farm: Farm) -> Bool {
  doubt.covers(course.doubts, fish.harvests, course.hold()) and every pen in fish.pens {
    if farm.stock(pen).is_delayed_by(course.hold()) {
      course.changes.any(it => it.pen == pen and it.after.hold == course.hold())
    }
  }
}

// It holds no other pen, and puts no other harvest in doubt.
pub spec fn reaches_no_others(
  course: Course,
  farm: Farm,
  records: [Filed],
  replies: Replies,
) -> Bool {
  (pen, day) = (course.pen, course.first_day)
  (every it in course.changes {
    it.after == it.before or may_have_some(it.pen, pen, day, farm, records, replies)
  })
    and every it in course.doubts {
      it.harvest.date < course.until
        and may_have_had_some(it.harvest, pen, day, farm, records, replies)
    }
}

spec fn may_have_some(
  other: PenNumber,
  pen: PenNumber,
  day: Date,
  farm: Farm,
  records: [Filed],
  replies: Replies,
) -> Bool {
  (trail.left_in(pen, day, farm, records) is some(stayed) and stayed.pens.has(other))
    or any at in 0..records.size {
      left_after(records[at], at + 1, pen, day, replies)
        and trail.taken_by(records, at).pens.has(other)
    }
}

spec fn may_have_had_some(
  harvest: doubt.Harvest,
  pen: PenNumber,
  day: Date,
  farm: Farm,
  records: [Filed],
  replies: Replies,
) -> Bool {
  (trail.left_in(pen, day, farm, records) is some(stayed) and stayed.harvests.has(harvest))
    or any at in 0..records.size {
      left_after(records[at], at + 1, pen, day, replies)
        and trail.taken_by(records, at).harvests.has(harvest)
    }
}

// She said that the record's fish did or may have left after the treatment began.
spec fn left_after(
  record: Filed,
  number: Int,
  pen: PenNumber,
  day: Date,
  replies: Replies,
) -> Bool {
  record.took_from(pen, day) and replies.get(:treated_first(pen, number)) is some(:yes | :not_sure)
}
