// A treatment's questions in order, as script.stet has a transfer's.
import time { Date }
import ./ask
import ./course { Course, hold_ends, max_days_after_first, max_days_ago, withdrawal_days }
import ./doubt { Doubt, Harvest }
import ./faithful { are_doubts_acknowledged, is_faithful_course }
import ./farm { Farm, is_sound_course }
import ./filed { Filed }
import ./questions { Objection, Prompt, Question, Replies, Reply }
import ./stock { Hold, PenNumber, pen_count }
import ./trail { Trail }
import ./transfer { Change }

pub fn ask_treatment(
  farm: Farm,
  records: [Filed],
  today: Date,
  filed_first_day: Date?,
  answers: Replies,
) -> Course {
  claim if succeeds {
    result.first_day <= today
      and (time.days_between(result.first_day, today) <= 90 or filed_first_day == result.first_day)
  }

  claim if succeeds {
    is_sound_course(result, farm) and is_faithful_course(result, answers)
  }

  claim if succeeds { reaches_its_fish(result, farm, records, answers) }
  claim if succeeds { reaches_no_others(result, farm, records, answers) }
  claim if succeeds { result.filed_on == today }

  // Once the hold has run out, she's only asked about a harvest that it was still running for.
  claim if fails Prompt(asked) and is_about_the_hold(asked.question) {
    is_running(answers, today) or is_about_a_harvest(asked.question, records, answers)
  }

  first_day = ask_first_day(today, filed_first_day, answers)
  pen = ask.pen(answers, :treated_pen)
  have_any_left = records.any(it => it.took_from(pen, first_day))
  if not have_any_left and trail.left_in(pen, first_day, farm, records) is none {
    fail Objection.was_empty
  }

  treatment = ask.treatment(answers, :treatment)
  last_day = ask.date(answers, :last_day(first_day))
  if not (0 <= time.days_between(first_day, last_day) <= max_days_after_first) {
    fail Objection.wrong_length
  }

  period = ask.period(answers, :period(treatment))
  sea = ask.temperature(answers, :temperature)
  until = hold_ends(last_day, period, sea) else fail Objection.in_the_future

  hold = Hold { until, treatment, treated_in: pen }
  has_run_out = until <= today
  treated = ask_which_fish(hold, first_day, has_run_out, farm, records, answers)
  changes = hold_pens(hold, treated.pens, farm)
  doubts = doubt.cast_by(hold, treated.harvests)
  if not has_run_out { ask_to_hold_pens(changes, first_day, answers) }
  ask_to_doubt_harvests(doubts, answers)

  signed_by = ask.name(answers, :signature)
  as_of = if farm.as_of(pen) > first_day { farm.as_of(pen) } else { first_day }
  course = Course {
    first_day,
    pen,
    treatment,
    last_day,
    period,
    sea,
    until,
    as_of,
    changes,
    doubts,
    signed_by,
    filed_on: today,
    were_doubts_ticked: true,
  }

  prove every fish: Trail {
    if takes_in(treated, fish, hold, farm) { reaches(course, fish, farm) }
  }

  prove course.doubts.all(it => treated.harvests.has(it.harvest) and it.harvest.date < until)
  course
}

fn ask_first_day(today: Date, filed_first_day: Date?, answers: Replies) -> Date {
  // A correction takes the first day that it was filed with, however old that is.
  claim if filed_first_day is some(day)
      and day <= today
      and answers.get(:first_day) == Reply.date(day) {
    succeeds
  }

  day = ask.date(answers, :first_day)
  if day > today { fail Objection.in_the_future }
  if time.days_between(day, today) > max_days_ago and filed_first_day != day {
    fail Objection.too_long_ago
  }

  day
}

fn ask_to_hold_pens(changes: [Change], day: Date, answers: Replies) {
  claim if succeeds {
    changes.all(
      it => it.after == it.before or answers.get(:held_by_treatment(it, day)) == :acknowledged
    )
  }

  for it in changes.filter(change => change.after != change.before) {
    ask.acknowledgment(answers, :held_by_treatment(it, day))
  }
}

fn ask_to_doubt_harvests(doubts: [Doubt], answers: Replies) {
  claim if succeeds { are_doubts_acknowledged(doubts, answers) }
  claim if fails Prompt(asked) { asked.question is :doubted_harvest(it) and doubts.has(it) }

  for it in doubts { ask.acknowledgment(answers, :doubted_harvest(it)) }
}

// Fish that left on the first day were treated too, unless she says that they left first. She's
// only asked if that decides a harvest's warning or, while the hold is running, if it could change
// a hold or decide whether any fish were treated.
fn ask_which_fish(
  hold: Hold,
  day: Date,
  has_run_out: Bool,
  farm: Farm,
  records: [Filed],
  answers: Replies,
) -> Trail {
  spec source = hold.treated_in
  claim if fails Prompt(asked) and has_run_out {
    asked.question is :treated_first(_, number)
      and 1 <= number <= records.size
      and trail.taken_by(records, number - 1).harvests.any(it => it.date < hold.until)
  }

  claim if succeeds {
    result.pens.all(it => may_have_some(it, source, day, has_run_out, farm, records, answers))
  }

  claim if succeeds {
    result.harvests.all(
      it => it.date >= hold.until or may_have_had_some(it, source, day, farm, records, answers)
    )
  }

  claim if succeeds and trail.left_in(source, day, farm, records) is some(fish) {
    takes_in(result, fish, hold, farm)
  }

  claim if succeeds {
    every at in 0..records.size {
      if records[at].took_from(source, day)
          and not is_let_off(at, hold, has_run_out, records, answers) {
        takes_in(result, trail.taken_by(records, at), hold, farm)
      }
    }
  }

  pen = hold.treated_in
  stayed = trail.left_in(pen, day, farm, records)
  var treated = stayed else Trail {}
  var are_there_any = stayed is not none
  for at, earlier in records {
    invariant treated.pens.all(
      it => may_have_some(it, pen, day, has_run_out, farm, records, answers)
    )
    invariant treated.harvests.all(
      it => it.date >= hold.until or may_have_had_some(it, pen, day, farm, records, answers)
    )
    invariant if trail.left_in(pen, day, farm, records) is some(fish) {
      takes_in(treated, fish, hold, farm)
    }

    invariant every i in 0..at {
      if records[i].took_from(pen, day) and not is_let_off(i, hold, has_run_out, records, answers) {
        takes_in(treated, trail.taken_by(records, i), hold, farm)
      }
    }

    if not earlier.took_from(pen, day) { continue }

    gone = trail.taken_by(records, at)
    pens = gone.pens.filter(it => not treated.pens.has(it))
    harvests = gone.harvests.filter(it => not treated.harvests.has(it))
    decides_a_warning = harvests.any(it => it.date < hold.until)
    could_matter =
      decides_a_warning or not are_there_any or pens.any(it => farm.stock(it).is_delayed_by(hold))
    goes_unasked = has_run_out and not decides_a_warning
    if could_matter and (goes_unasked or ask.perhaps(answers, :treated_first(pen, at + 1))) {
      treated.pens.append(pens)
      treated.harvests.append(harvests)
      are_there_any = true
    }
  }

  if not are_there_any { fail Objection.all_left_first }
  treated
}

// The pen that was treated is on the record even if it doesn't change.
fn hold_pens(hold: Hold, pens: [PenNumber], farm: Farm) -> List<Change> {
  claim result.first()?.pen == hold.treated_in
  claim every at, it in result {
    every earlier in 0..at { result[earlier].pen != it.pen }
  }

  claim every it in result {
    is_delayed = pens.has(it.pen) and it.before.is_delayed_by(hold)
    it.before == farm.stock(it.pen)
      and it.after == if is_delayed { it.before.with_hold(hold) } else { it.before }
  }

  claim every pen in pens {
    if farm.stock(pen).is_delayed_by(hold) {
      result.any(it => it.pen == pen and it.after.hold == hold)
    }
  }

  var changes: List<Change> = [hold_pen(hold.treated_in, hold, pens, farm)]
  for pen in 1..=pen_count {
    invariant changes.size > 0 and changes[0].pen == hold.treated_in
    invariant changes.all(it => it.pen == hold.treated_in or it.pen < pen)

    change = hold_pen(pen, hold, pens, farm)
    if pen != hold.treated_in and change.after != change.before { changes.push(change) }
  }

  changes
}

fn hold_pen(pen: PenNumber, hold: Hold, pens: [PenNumber], farm: Farm) -> Change {
  before = farm.stock(pen)
  is_delayed = pens.has(pen) and before.is_delayed_by(hold)
  Change { pen, before, after: if is_delayed { before.with_hold(hold) } else { before } }
}

// It's any question but those for the treatment's figures and her name.
spec fn is_about_the_hold(question: Question) -> Bool {
  not (question is :first_day
    | :treated_pen
    | :treatment
    | :last_day(_)
    | :period(_)
    | :temperature
    | :signature)
}

// It's the tick for a harvest from before the hold ended, or asks about fish that reached one.
spec fn is_about_a_harvest(question: Question, records: [Filed], replies: Replies) -> Bool {
  match question {
    :doubted_harvest(it) => is_running(replies, it.harvest.date)
    :treated_first(_, number) => 1 <= number <= records.size
      and trail.taken_by(records, number - 1).harvests.any(it => is_running(replies, it.date))
    else => false
  }
}

// By her replies, the withdrawal period isn't over on that day.
spec fn is_running(replies: Replies, day: Date) -> Bool {
  replies.get(:first_day) is some(:date(first_day))
    and replies.get(:treatment) is some(:treatment(kind))
    and replies.get(:last_day(first_day)) is some(:date(last_day))
    and replies.get(:period(kind)) is some(:period(period))
    and replies.get(:temperature) is some(:temperature(sea))
    and time.days_between(last_day, day) < withdrawal_days(period, sea)
}

// It holds every pen that may have its fish, and leaves no harvest clear that may have had some too
// soon. Only her no lets off the fish that left on the first day.
pub spec fn reaches_its_fish(
  course: Course,
  farm: Farm,
  records: [Filed],
  replies: Replies,
) -> Bool {
  (pen, day) = (course.pen, course.first_day)
  (if trail.left_in(pen, day, farm, records) is some(stayed) { reaches(course, stayed, farm) })
    and every at in 0..records.size {
      if records[at].took_from(pen, day)
          and not is_let_off(at, course.hold(), course.had_run_out(), records, replies) {
        reaches(course, trail.taken_by(records, at), farm)
      }
    }
}

// She said that the record's fish left first. Once the hold has run out, that only counts if they
// reached a harvest before it did.
pub spec fn is_let_off(
  at: Int,
  hold: Hold,
  has_run_out: Bool,
  records: [Filed],
  replies: Replies,
) -> Bool {
  0 <= at < records.size
    and replies.get(:treated_first(hold.treated_in, at + 1)) == :no
    and if has_run_out {
      trail.taken_by(records, at).harvests.any(it => it.date < hold.until)
    }
}

spec fn reaches(course: Course, fish: Trail, farm: Farm) -> Bool {
  doubt.covers(course.doubts, fish.harvests, course.hold()) and every pen in fish.pens {
    if farm.stock(pen).is_delayed_by(course.hold()) {
      course.changes.any(it => it.pen == pen and it.after.hold == course.hold())
    }
  }
}

// It holds no other pen, and puts no other harvest in doubt.
pub spec fn reaches_no_others(
  course: Course,
  farm: Farm,
  records: [Filed],
  replies: Replies,
) -> Bool {
  (pen, day) = (course.pen, course.first_day)
  (every it in course.changes {
    it.after == it.before
      or may_have_some(it.pen, pen, day, course.had_run_out(), farm, records, replies)
  })
    and every it in course.doubts {
      it.harvest.date < course.until
        and may_have_had_some(it.harvest, pen, day, farm, records, replies)
    }
}

spec fn may_have_some(
  other: PenNumber,
  pen: PenNumber,
  day: Date,
  has_run_out: Bool,
  farm: Farm,
  records: [Filed],
  replies: Replies,
) -> Bool {
  (trail.left_in(pen, day, farm, records) is some(stayed) and stayed.pens.has(other))
    or any at in 0..records.size {
      records[at].took_from(pen, day)
        and (has_run_out or left_after(at + 1, pen, replies))
        and trail.taken_by(records, at).pens.has(other)
    }
}

spec fn may_have_had_some(
  harvest: Harvest,
  pen: PenNumber,
  day: Date,
  farm: Farm,
  records: [Filed],
  replies: Replies,
) -> Bool {
  (trail.left_in(pen, day, farm, records) is some(stayed) and stayed.harvests.has(harvest))
    or any at in 0..records.size {
      records[at].took_from(pen, day)
        and left_after(at + 1, pen, replies)
        and trail.taken_by(records, at).harvests.has(harvest)
    }
}

// She said that the record's fish did or may have left after the treatment began.
spec fn left_after(number: Int, pen: PenNumber, replies: Replies) -> Bool {
  replies.get(:treated_first(pen, number)) is some(:yes | :not_sure)
}

// The whole has each of the part's pens and harvests that the hold would make a difference to.
spec fn takes_in(whole: Trail, part: Trail, hold: Hold, farm: Farm) -> Bool {
  part.pens.all(it => whole.pens.has(it) or not farm.stock(it).is_delayed_by(hold))
    and part.harvests.all(it => whole.harvests.has(it) or it.date >= hold.until)
}
