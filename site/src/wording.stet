// The words for each question, and for each reason to refuse a reply.
import time { Date }
import ./doubt { Harvest }
import ./figures { fish, full_date, kilograms, long_date, short_date }
import ./questions { Kind, Objection, Prompt, Question, Reply }
import ./stock { Hold, PenNumber, TreatmentKind }
import ./transfer { Exposure, Reason, Transfer, count_moved }
import ./treatment { max_days_after_first, max_days_ago }

// Fish counters are usually right to within this.
const usual_error_percent = 2

pub table Stage | label: Str {
  move          | "The move"
  harvest       | "The harvest"
  treatment     | "The treatment"
  hold          | "The hold"
  receiving     | "Where they went"
  counting      | "The count"
  signing       | "Sign off"
}

pub fn stages(kind: Kind) -> List<Stage> {
  match kind {
    :transfer => [:move, :receiving, :counting, :signing]
    :harvest => [:harvest, :counting, :signing]
    :treatment => [:treatment, :hold, :signing]
  }
}

pub fn stage(question: Question, kind: Kind) -> Stage {
  match question {
    :harvest_date | :harvest_count(_) | :harvest_weight(_) => :harvest
    :source | :is_whole(_) if kind == :harvest => :harvest
    :date | :source | :is_whole(_) | :is_graded(_) | :groups(_) => :move
    :dead(_) | :remainder_count(_) | :remainder_weight(_) | :source_difference(_) => :counting
    :are_extras_held(_, _) | :extra_hold(_, _) | :held_by_extras(_, _, _) => :counting
    :arrived_first(_, _, _) | :found_first(_, _, _) | :exposed_pen(_, _, _) | :signature => :signing
    :first_day | :treated_pen | :treatment_kind | :last_day(_) => :treatment
    :period(_) | :temperature => :hold
    :treated_first(_, _) | :held_by_treatment(_, _) | :doubted_harvest(_) => :signing
    else => :receiving
  }
}

pub fn title(question: Question, kind: Kind) -> Text {
  match question {
    :harvest_date => "When did you harvest the fish?"
    :is_whole(pen) if kind == :harvest => "Was the whole of Pen {pen} harvested?"
    :harvest_count(_) => "How many fish did you harvest?"
    :harvest_weight(_) => "What did the fish you harvested weigh?"
    :date => "When did you move the fish?"
    :source => "Which pen did they come from?"
    :is_whole(pen) => "Did the whole of Pen {pen} move?"
    :is_graded(_) => "Were the fish graded by size?"
    :groups(_) => "Into how many groups?"
    :destination(lot) => "Where did the {lot.grade.fish} go?"
    :is_stocked(pen) => "Was Pen {pen} already stocked?"
    :resident_count(pen) => "How many fish were already in Pen {pen}?"
    :resident_weight(pen) => "What did the fish already in Pen {pen} weigh?"
    :are_residents_held(pen) => "Was Pen {pen} under a harvest hold?"
    :resident_hold(pen) => "When does Pen {pen}’s own hold end?"
    :pen_difference(pen, surplus) => "Why was the count in Pen {pen} out by {fish(surplus.abs())}?"
    :write_off(lost) => "The fish missing from Pen {lost.pen} were under a harvest hold."
    :count(lot) => "How many {lot.grade.fish} did you move?"
    :weight(lot) => "What did the {lot.grade.fish} you moved weigh?"
    :held_pen(_, delivery, _) if delivery.residents.is_empty() =>
      "Their harvest hold goes with them to Pen {delivery.pen}."
    :held_pen(_, delivery, _) => "Mixing these fish holds back all of Pen {delivery.pen}."
    :dead(_) => "How many fish died?"
    :remainder_count(left) => "How many fish are left in Pen {left.source}?"
    :remainder_weight(left) => "What do the fish left in Pen {left.source} weigh?"
    :source_difference(tally) => "Why is the count {short_or_over(tally.difference())}?"
    :are_extras_held(pen, _) => "Were the extra fish in Pen {pen} under a harvest hold?"
    :extra_hold(_, _) => "When does the hold on the extra fish end?"
    :held_by_extras(delivery, _, _) => "The extra fish hold back all of Pen {delivery.pen}."
    :arrived_first(lot, pen, record) =>
      "Did the {lot.grade.fish} reach Pen {pen} before those in record {record} left it?"
    :found_first(pen, _, record) =>
      "Were the extra fish in Pen {pen} before those in record {record} left it?"
    :exposed_pen(_, exposure, _) if exposure.were_found =>
      "The extra fish may have reached Pen {exposure.pen}, which holds it back too."
    :exposed_pen(_, exposure, _) =>
      "These fish may have reached Pen {exposure.pen}, which holds it back too."
    :doubted_harvest(it) => "The harvest in record {it.harvest.record} may have included held fish."
    :first_day => "When did the treatment begin?"
    :treated_pen => "Which pen was treated?"
    :treatment_kind => "What kind of treatment was it?"
    :last_day(_) => "When is the treatment’s last day?"
    :period(_) => "What is the medicine’s withdrawal period?"
    :temperature => "What was the sea temperature?"
    :treated_first(pen, record) =>
      "Did the treatment begin before the fish in record {record} left Pen {pen}?"
    :held_by_treatment(change, _) => "The treatment holds back all of Pen {change.pen}."
    :signature => "Who is making this record?"
    :retired(_) => panic("a retired question is never asked")
  }
}

pub fn hint(question: Question, kind: Kind) -> Text? {
  match question {
    :is_whole(_) if kind == :harvest => "If any stayed behind, answer no."
    :harvest_count(_) => "Leave out any that you found dead. They come later."
    :harvest_weight(_) => "Give the average for one fish. Harvested fish have to be weighed."
    :is_whole(_) => "If any stayed behind, or were graded and put back, answer no."
    :treated_pen =>
      "Choose the pen that the fish were in on the first day. The figures are the book’s latest."
    :last_day(_) =>
      "It can be up to {max_days_after_first} days after the first, and may be still to come."
    :period(_) => "Give it in degree-days, as on the label or the prescription."
    :temperature => "The colder the sea, the longer the fish are held."
    :groups(_) => "Sizes that went to the same pen count as one group."
    :is_stocked(_) => "Say what you found there, even if the book says otherwise."
    :resident_count(_) => "The book has this pen empty, so the record will state the difference."
    :resident_weight(_) | :weight(_) | :remainder_weight(_) => "Give the average for one fish."
    :are_extras_held(pen, extra) => "You found {fish(extra)} more than the book had. Their hold applies to every fish from Pen {pen}."
    :resident_hold(_) | :extra_hold(_, _) =>
      "Give the first day on which those fish may be harvested."
    :count(_) => "Count the ones that arrived alive. The dead come later."
    :dead(pen) => "Count those from Pen {pen} that you took out dead. If none, enter 0."
    :pen_difference(_, surplus) if surplus < 0 => "You found it empty, so the book’s fish, and any hold on them, will be written off. If they were there, go back."
    :source_difference(tally)
      if tally.difference().abs() * 100 > tally.booked * usual_error_percent => "That’s more than {usual_error_percent}% of the pen, so check your figures before you answer."
    :pen_difference(_, _) | :source_difference(_) =>
      "The record will state the difference, with your reason."
    else => none
  }
}

// What she ticks, if the question is an acknowledgment.
pub fn statement(question: Question) -> Text? {
  match question {
    :held_pen(_, delivery, _) => no_harvest(delivery.pen, try delivery.after().hold)
    :held_by_extras(delivery, hold, _) => no_harvest(delivery.pen, hold)
    :held_by_treatment(change, _) => no_harvest(change.pen, try change.after.hold)
    :exposed_pen(_, exposure, _) => no_harvest(exposure.pen, exposure.hold)
    :doubted_harvest(it) =>
      "I understand that the {harvest(it.harvest)} may have included held fish."
    :write_off(lost) => {
      until = long_date(lost.hold.until)
      "I understand that the hold until {until} on these {fish(lost.fish)} is written off."
    }
    else => none
  }
}

fn no_harvest(pen: PenNumber, hold: Hold) -> Text {
  "I understand that no fish in Pen {pen} may be harvested before {long_date(hold.until)}."
}

// A reply that's given with one press.
pub data Option { key label: Text, detail: Text? = none, reply: Reply }

pub fn options(prompt: Prompt, today: Date) -> List<Option> {
  match prompt.question {
    :date | :harvest_date | :first_day => recent_days(today)
    :last_day(first) => [
      Option { label: "The same day", detail: full_date(first), reply: :date(first) },
    ]
    :treatment_kind => TreatmentKind.all
      .filter(it => it != :unnamed)
      .map(it => Option { label: it.title, reply: :treatment_kind(it) })
    :is_whole(_)
      | :is_graded(_)
      | :is_stocked(_)
      | :are_residents_held(_)
      | :are_extras_held(_, _) => [
        Option { label: "Yes", reply: :yes },
        Option { label: "No", reply: :no },
      ]
    :arrived_first(_, _, _) | :found_first(_, _, _) | :treated_first(_, _) => [
      Option { label: "Yes", reply: :yes },
      Option { label: "No", reply: :no },
      Option { label: "Not sure", reply: :not_sure },
    ]
    :groups(_) => [
      Option { label: "Two", detail: "Smaller and larger", reply: :groups(2) },
      Option { label: "Three", detail: "Small, medium and large", reply: :groups(3) },
      Option { label: "Four", detail: "From smallest to largest", reply: :groups(4) },
    ]
    :remainder_count(_) if prompt.estimate is some(count) => {
      detail = "By the book, that leaves {fish(count)}."
      [Option { label: "We didn’t count them", detail, reply: :estimate }]
    }
    :weight(_) | :remainder_weight(_) if prompt.estimate is some(grams) => {
      detail = "By the book, they work out at {kilograms(grams)} kg."
      [Option { label: "We didn’t weigh them", detail, reply: :estimate }]
    }
    :pen_difference(_, _) | :source_difference(_) =>
      Reason.all.map(reason => Option { label: reason.label, reply: :reason(reason) })
    else => []
  }
}

fn recent_days(today: Date) -> List<Option> {
  [("Today", 0), ("Yesterday", -1)].filter_map(((label, offset)) => {
    day = try today.plus_days(offset)
    Option { label, detail: full_date(day), reply: :date(day) }
  })
}

// The pen whose book figures are worth seeing beside the question.
pub fn subject(question: Question) -> PenNumber? {
  match question {
    :is_whole(pen) | :is_graded(pen) | :groups(pen) | :is_stocked(pen) | :pen_difference(pen, _) =>
      pen
    :dead(pen) | :are_extras_held(pen, _) | :extra_hold(pen, _) => pen
    :harvest_count(pen) | :harvest_weight(pen) => pen
    :write_off(lost) => lost.pen
    :remainder_count(left) | :remainder_weight(left) => left.source
    :count(lot) | :weight(lot) => lot.source
    else => none
  }
}

pub fn refusal(objection: Objection, kind: Kind) -> Text {
  deed = if kind == :harvest { "harvest" } else { "move" }
  match objection {
    :wrong_kind => "That doesn’t answer this question."
    :in_the_future => "That day hasn’t come yet."
    :before_the_book(earliest) => "The book can’t take a {kind.name} before {long_date(earliest)}."
    :has_later_entry(date) => "It has a later record, of {short_date(date)}."
    :empty_source => "It has no fish to {deed}."
    :is_held(hold) => "It’s held until {long_date(hold.until)}, after {origin(hold)}."
    :is_the_source => "They came from here."
    :has_another_group => "Another group went here."
    :no_fish => "There has to be at least one fish."
    :no_estimate => "This figure can’t be worked out from the book."
    :hold_is_over => "A hold has to end after the day of the {deed}."
    :too_long_ago => "The first day can’t be more than {max_days_ago} days ago."
    :wrong_length => "The last day has to be 0 to {max_days_after_first} days after the first."
    :was_empty => "It had no fish that day."
    :all_left_first => "If those fish left first, no fish were treated, so this can’t be filed."
    :no_name => "Enter your name."
  }
}

pub fn short_or_over(surplus: Int) -> Text {
  if surplus < 0 { "{fish(-surplus)} short" } else { "{fish(surplus)} over" }
}

pub fn origin(hold: Hold) -> Text {
  place = if hold.treatment_kind == :unnamed { "of fish found in" } else { "in" }
  "the {hold.treatment_kind.label} {place} Pen {hold.treated_in}"
}

pub fn earlier_move(number: Int, record: Transfer) -> Text {
  if record.is_harvest() {
    return "Record {number} harvested {fish(record.harvested.count)} from Pen {record.source} that day."
  }

  moved = fish(count_moved(record.deliveries))
  pens = record.deliveries.map(it => "Pen {it.pen}").join(" and ")
  "Record {number} moved {moved} from Pen {record.source} to {pens} that day."
}

pub fn route(exposure: Exposure) -> Text {
  "Held fish may have reached it among those that left Pen {exposure.through} in record {exposure.record}."
}

pub fn harvest(it: Harvest) -> Text {
  "harvest of {fish(it.fish)} on {long_date(it.date)}, in record {it.record},"
}
