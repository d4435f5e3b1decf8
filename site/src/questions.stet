// The questions that the form can ask, and the replies that it can take.
import json { Json }
import time { Date }
import ./doubt { Doubt }
import ./stock { Hold, PenNumber, TreatmentKind, Weight }
import ./transfer { Change, Delivery, Exposure, Grade, Reason, Tally, WriteOff }
import ./treatment { DegreeDays, Temperature }

// A sea pen holds some 200,000 salmon at most, so a seventh digit is a slip of the finger.
pub type Counted = Int where 0 <= it <= 999_999
pub type Groups = Int where 2 <= it <= 4

// The fish of one grade from one pen.
pub data Lot is Json { source: PenNumber, grade: Grade }

// The fish that are left in a pen once those grades have moved out.
pub data Remainder is Json { source: PenNumber, moved: List<Grade> }

// A question holds whatever it's about. So once an earlier answer changes that, it's a different
// question, and the old reply doesn't answer it.
pub type Question =
  | date
  | source
  | is_whole(PenNumber)
  | is_graded(PenNumber)
  | groups(PenNumber)
  | destination(Lot)
  | is_stocked(PenNumber)
  | resident_count(PenNumber)
  | resident_weight(PenNumber)
  | are_residents_held(PenNumber)
  | resident_hold(PenNumber)
  | pen_difference(pen: PenNumber, fish: Int)
  | write_off(WriteOff)
  | count(Lot)
  | weight(Lot)
  | held_pen(source: PenNumber, delivery: Delivery, moved_on: Date)
  | dead(PenNumber)
  | remainder_count(Remainder)
  | remainder_weight(Remainder)
  | source_difference(Tally)
  | are_extras_held(pen: PenNumber, fish: Int)
  | extra_hold(pen: PenNumber, fish: Int)
  | held_by_extras(delivery: Delivery, hold: Hold, moved_on: Date)
  | arrived_first(lot: Lot, pen: PenNumber, record: Int)
  | found_first(pen: PenNumber, fish: Int, record: Int)
  | exposed_pen(source: PenNumber, exposure: Exposure, moved_on: Date)
  | harvest_date
  | harvest_count(PenNumber)
  | harvest_weight(PenNumber)
  | doubted_harvest(Doubt)
  | first_day
  | treated_pen
  | treatment_kind
  | last_day(first_day: Date)
  | period(TreatmentKind)
  | temperature
  | treated_first(pen: PenNumber, record: Int)
  | held_by_treatment(change: Change, first_day: Date)
  | signature
  | retired(json.Unknown)

// `estimate` accepts the figure that the form offered, and follows it if earlier replies change.
pub type Reply =
  | yes
  | no
  | not_sure
  | date(Date)
  | pen(PenNumber)
  | groups(Groups)
  | count(Counted)
  | weight(Weight)
  | estimate
  | acknowledged
  | reason(Reason)
  | name(Text)
  | treatment_kind(TreatmentKind)
  | period(DegreeDays)
  | temperature(Temperature)

// A form from release 1 (old_books.stet) may have replies to questions that didn't say which fish
// they meant. Those are read as `retired`, which is never asked.
pub Question is Json {
  removed = ["hold", "remaining_count", "remaining_weight"]
  treatment_kind as "treatment"
}

pub Reply is Json { treatment_kind as "treatment" }

// Her reply to each question. The page calls them her answers.
pub type Replies = Map<Question, Reply>

pub table Kind | label: Str {
  transfer     | "Transfer"
  harvest      | "Harvest"
  treatment    | "Treatment"
}

pub table first_question(kind: Kind) -> Question {
  :transfer  => :date
  :harvest   => :harvest_date
  :treatment => :first_day
}

// No two kinds of form begin alike, so her first reply settles which kind is open.
pub fn kind_of(replies: Replies) -> Kind {
  Kind.all.first_where(kind => replies.has(first_question(kind))) else :transfer
}

// A question as it's put. `estimate` is a count or a weight that the form can offer.
pub data Prompt { question: Question, estimate: Int? = none }

// Why a reply can't be taken.
pub type Objection =
  | wrong_kind
  | in_the_future
  | before_the_book(Date)
  | has_later_entry(Date)
  | empty_source
  | is_held(Hold)
  | is_the_source
  | has_another_group
  | no_fish
  | no_estimate
  | hold_is_over
  | too_long_ago
  | wrong_length
  | was_empty
  | all_left_first
  | no_name
