// A treatment's questions in order, as script.stet has a transfer's.
import time { Date }
import ./ask
import ./doubt { Doubt }
import ./faithful { are_doubts_acknowledged, is_faithful_treatment }
import ./farm { Farm, is_sound_treatment }
import ./filed { Filed }
import ./questions { Objection, Prompt, Question, Replies, Reply }
import ./stock { Hold, PenNumber, pen_count }
import ./trail { Trail }
import ./transfer { Change }
import ./treatment { Dosing, Treatment, hold_ends, max_days_after_first, max_days_ago }
import ./treatment_claims {
  has_all_treated_fish, has_only_treated_fish, holds_back, holds_no_other_fish, is_about_a_harvest,
  is_about_the_hold, is_running, misses_no_treated_fish, takes_in,
}

pub fn ask_treatment(
  farm: Farm,
  records: [Filed],
  today: Date,
  filed_first_day: Date?,
  replies: Replies,
) -> Treatment {
  claim if succeeds {
    result.first_day <= today
      and (time.days_between(result.first_day, today) <= 90 or filed_first_day == result.first_day)
  }

  claim if succeeds {
    is_sound_treatment(result, farm) and is_faithful_treatment(result, replies)
  }

  claim if succeeds { misses_no_treated_fish(result, farm, records, replies) }
  claim if succeeds { holds_no_other_fish(result, farm, records, replies) }
  claim if succeeds { result.filed_on == today }

  // Once the hold has run out, she's only asked about a harvest that it was still running for.
  claim if fails Prompt(asked) and is_about_the_hold(asked.question) {
    is_running(replies, today) or is_about_a_harvest(asked.question, records, replies)
  }

  first_day = ask_first_day(today, filed_first_day, replies)
  pen = ask.pen(replies, :treated_pen)
  have_any_left = records.any(it => it.took_from(pen, first_day))
  if not have_any_left and trail.left_in(pen, first_day, farm, records) is none {
    fail Objection.was_empty
  }

  kind = ask.treatment_kind(replies, :treatment_kind)
  last_day = ask.date(replies, :last_day(first_day))
  if not (0 <= time.days_between(first_day, last_day) <= max_days_after_first) {
    fail Objection.wrong_length
  }

  period = ask.period(replies, :period(kind))
  sea = ask.temperature(replies, :temperature)
  until = hold_ends(last_day, period, sea) else fail Objection.in_the_future

  hold = Hold { until, treatment_kind: kind, treated_in: pen }
  dosing = Dosing { hold, first_day, filed_on: today }
  treated = ask_which_fish(dosing, farm, records, replies)
  changes = hold_pens(hold, treated.pens, farm)
  doubts = doubt.cast_by(hold, treated.harvests)
  if not dosing.had_run_out() { ask_to_hold_pens(changes, first_day, replies) }
  ask_to_doubt_harvests(doubts, replies)

  signed_by = ask.name(replies, :signature)
  as_of = if farm.as_of(pen) > first_day { farm.as_of(pen) } else { first_day }
  treatment = Treatment {
    first_day,
    pen,
    kind,
    last_day,
    period,
    sea,
    until,
    as_of,
    changes,
    doubts,
    signed_by,
    filed_on: today,
    were_doubts_ticked: true,
  }

  prove every fish: Trail {
    if takes_in(treated, fish, hold, farm) { holds_back(treatment, fish, farm) }
  }

  prove treatment.doubts.all(it => treated.harvests.has(it.harvest) and it.harvest.date < until)
  treatment
}

fn ask_first_day(today: Date, filed_first_day: Date?, replies: Replies) -> Date {
  // A correction takes the first day that it was filed with, however old that is.
  claim if filed_first_day is some(day)
      and day <= today
      and replies.get(:first_day) == Reply.date(day) {
    succeeds
  }

  day = ask.date(replies, :first_day)
  if day > today { fail Objection.in_the_future }
  if time.days_between(day, today) > max_days_ago and filed_first_day != day {
    fail Objection.too_long_ago
  }

  day
}

fn ask_to_hold_pens(changes: [Change], day: Date, replies: Replies) {
  claim if succeeds {
    changes.all(
      it => it.after == it.before or replies.get(:held_by_treatment(it, day)) == :acknowledged
    )
  }

  for it in changes.filter(change => change.after != change.before) {
    ask.acknowledgment(replies, :held_by_treatment(it, day))
  }
}

fn ask_to_doubt_harvests(doubts: [Doubt], replies: Replies) {
  claim if succeeds { are_doubts_acknowledged(doubts, replies) }
  claim if fails Prompt(asked) { asked.question is :doubted_harvest(it) and doubts.has(it) }

  for it in doubts { ask.acknowledgment(replies, :doubted_harvest(it)) }
}

// The treated fish are those that stayed in the pen on the first day, and any that left it after
// the treatment began.
fn ask_which_fish(dosing: Dosing, farm: Farm, records: [Filed], replies: Replies) -> Trail {
  spec hold = dosing.hold
  claim if fails Prompt(asked) and dosing.had_run_out() {
    asked.question is :treated_first(_, number)
      and 1 <= number <= records.size
      and trail.taken_by(records, number - 1).harvests.any(it => it.date < hold.until)
  }

  claim if succeeds {
    has_only_treated_fish(result, dosing, farm, records, replies)
  }

  claim if succeeds {
    has_all_treated_fish(result, records.size, dosing, farm, records, replies)
  }

  (pen, day) = (dosing.hold.treated_in, dosing.first_day)
  stayed = trail.left_in(pen, day, farm, records)
  var treated = stayed else Trail {}
  var are_there_any = stayed is not none
  for at, earlier in records {
    invariant has_only_treated_fish(treated, dosing, farm, records, replies)
    invariant has_all_treated_fish(treated, at, dosing, farm, records, replies)

    if not earlier.took_from(pen, day) { continue }

    more = trail.taken_by(records, at).without(treated)
    if not ask_whether_to_add(more, at + 1, are_there_any, dosing, farm, replies) { continue }

    treated.pens.append(more.pens)
    treated.harvests.append(more.harvests)
    are_there_any = true
  }

  if not are_there_any { fail Objection.all_left_first }
  treated
}

// That record's fish left on the first day, and `more` is what they'd add to the treated fish's
// trail. She's only asked whether they left first if something depends on it.
fn ask_whether_to_add(
  more: Trail,
  record: Int,
  are_others_treated: Bool,
  dosing: Dosing,
  farm: Farm,
  replies: Replies,
) -> Bool {
  hold = dosing.hold
  question = Question.treated_first(hold.treated_in, record)

  // A harvest's warning depends on it.
  if more.harvests.any(it => it.date < hold.until) { return ask.perhaps(replies, question) }

  // Nothing else is worth a question once the hold has run out, so they count as treated.
  if dosing.had_run_out() { return true }

  // While it's running, a pen's hold may depend on it, or whether any fish were treated at all.
  is_at_stake = not are_others_treated or more.pens.any(it => farm.stock(it).is_delayed_by(hold))
  is_at_stake and ask.perhaps(replies, question)
}

// The pen that was treated is on the record even if it doesn't change.
fn hold_pens(hold: Hold, pens: [PenNumber], farm: Farm) -> List<Change> {
  claim result.first()?.pen == hold.treated_in
  claim every at, it in result {
    every earlier in 0..at { result[earlier].pen != it.pen }
  }

  claim every it in result {
    is_delayed = pens.has(it.pen) and it.before.is_delayed_by(hold)
    it.before == farm.stock(it.pen)
      and it.after == if is_delayed { it.before.with_hold(hold) } else { it.before }
  }

  claim every pen in pens {
    if farm.stock(pen).is_delayed_by(hold) {
      result.any(it => it.pen == pen and it.after.hold == hold)
    }
  }

  var changes: List<Change> = [hold_pen(hold.treated_in, hold, pens, farm)]
  for pen in 1..=pen_count {
    invariant changes.size > 0 and changes[0].pen == hold.treated_in
    invariant changes.all(it => it.pen == hold.treated_in or it.pen < pen)

    change = hold_pen(pen, hold, pens, farm)
    if pen != hold.treated_in and change.after != change.before { changes.push(change) }
  }

  changes
}

fn hold_pen(pen: PenNumber, hold: Hold, pens: [PenNumber], farm: Farm) -> Change {
  before = farm.stock(pen)
  is_delayed = pens.has(pen) and before.is_delayed_by(hold)
  Change { pen, before, after: if is_delayed { before.with_hold(hold) } else { before } }
}
