// What a record says. She sees the same figures before she files it and on the printed sheet.
import time { Date }
import ./account { Account }
import ./doubt { Doubt }
import ./figures { average_weight, degree_days, degrees, fish, long_date, tonnes }
import ./filed { Filed }
import ./pen_table { PenTable }
import ./transfer { Change, Difference, Transfer, delays }
import ./treatment { Treatment, withdrawal_days }
import ./wording { harvest, origin, route, short_or_over }

const unweighed = "Their weight is by the book, as they weren’t weighed."

// `doubted_by` has the numbers of any records that have put this one in doubt.
pub view Sheet(record: Filed, doubted_by: List<Int>) {
  <div class="sheet">
    <Warning doubted_by={doubted_by}/>
    match record {
      :treatment(treatment) => {
        <Working treatment={treatment}/>
        <PenTable filed={record}/>
        <TreatmentHolds treatment={treatment}/>
      }
      :transfer(transfer) => {
        <Movements transfer={transfer}/>
        <PenTable filed={record}/>
        <div class="pair">
          <section>
            <h2>"Every fish from Pen {transfer.source}"</h2>
            <Account tally={transfer.tally()}/>
          </section>
          <div class="sheet">
            <Holds transfer={transfer} is_doubted={not doubted_by.is_empty()}/>
            <Differences transfer={transfer}/>
          </div>
        </div>
      }
    }
  </div>
}

view Warning(doubted_by: List<Int>) {
  if doubted_by.is_empty() { return }

  records = doubted_by.map(number => "record {number}").join(" and ")

  <p class="doubted">
    <strong>"Warning: this harvest may have included held fish."</strong>
    " That came to light in {records}."
  </p>
}

view Movements(transfer: Transfer) {
  part = if transfer.remaining.is_empty() { "All" } else { "Part" }
  grading = if transfer.groups == 1 { "ungraded" } else { "graded into {transfer.groups} groups" }

  <section class="movements">
    if transfer.is_harvest() {
      <h2>"{part} of Pen {transfer.source} was harvested on {long_date(transfer.date)}"</h2>
      <p>
        "{fish(transfer.harvested.count)} at {average_weight(transfer.harvested)} were harvested, "
        "which is {tonnes(transfer.harvested.grams)} tonnes."
      </p>
    } else {
      <h2>"{part} of Pen {transfer.source} moved on {long_date(transfer.date)}, {grading}"</h2>
    }
    for delivery in transfer.deliveries key delivery.pen {
      <p>
        "{delivery.arrivals.count.with_commas()} {delivery.grade.fish} "
        "at {average_weight(delivery.arrivals)} went to Pen {delivery.pen}."
        if transfer.is_moved_weight_estimated { " {unweighed}" }
      </p>
    }
    if not transfer.remaining.is_empty() {
      <p>
        "{fish(transfer.remaining.count)} stayed in Pen {transfer.source}."
        if transfer.is_remainder_estimated { " That’s by the book, as they weren’t counted." }
        if transfer.is_remainder_weight_estimated { " {unweighed}" }
      </p>
    }
  </section>
}

view Holds(transfer: Transfer, is_doubted: Bool) {
  has_held_pen = transfer.changes().any(change => change.after.is_held_on(transfer.date))

  <section class="holds">
    <h2>"Harvest holds"</h2>
    for change in transfer.changes() {
      delay = delays(transfer.exposures).first_where(it => it.pen == change.pen)
      <HeldPen change={change} day={transfer.date}>
        if delay is some(exposure) { " {route(exposure)}" }
        if change.pen != transfer.source or delay is not none {
          " Acknowledged by {transfer.signed_by}."
        }
      </HeldPen>
    }
    for lost in transfer.write_offs key lost.pen {
      <p>
        <strong>
          "The hold until {long_date(lost.hold.until)} on {fish(lost.fish)} missing from "
          "Pen {lost.pen} was written off."
        </strong>
        " Acknowledged by {transfer.signed_by}."
      </p>
    }
    <Doubts doubts={transfer.doubts} acknowledged_by={transfer.signed_by}/>
    if not has_held_pen and transfer.write_offs.is_empty() and transfer.doubts.is_empty() {
      <p>
        if is_doubted {
          "See the warning above."
        } else if transfer.is_harvest() {
          "No hold was in force."
        } else {
          "None."
        }
      </p>
    }
  </section>
}

view Working(treatment: Treatment) {
  days = withdrawal_days(treatment.period, treatment.sea).with_noun("day", "days")

  <section class="working">
    <h2>
      "{treatment.kind.title} in Pen {treatment.pen} "
      if treatment.last_day == treatment.first_day {
        "on {long_date(treatment.first_day)}"
      } else {
        "from {long_date(treatment.first_day)} to {long_date(treatment.last_day)}"
      }
    </h2>
    <p>
      "The withdrawal period is {degree_days(treatment.period)} ÷ {degrees(treatment.sea)} °C = {days}, "
      "rounded up."
    </p>
    <p>"Its hold ends {days} after the last day, on {long_date(treatment.until)}."</p>
  </section>
}

view TreatmentHolds(treatment: Treatment) {
  is_running = not treatment.had_run_out()

  <section class="holds">
    <h2>"Harvest holds"</h2>
    if not is_running {
      <p>"This treatment’s hold ended on {long_date(treatment.until)}."</p>
    }
    for change in treatment.shown() {
      if is_running and treatment.has_left(change) {
        <p>"Pen {change.pen} no longer has any of the treated fish."</p>
      }
      <HeldPen change={change} day={treatment.day_for(change)}>
        if change.after != change.before { " Acknowledged by {treatment.signed_by}." }
      </HeldPen>
    }
    <Doubts doubts={treatment.doubts} acknowledged_by={treatment.doubts_acknowledged_by()}/>
  </section>
}

// It draws nothing unless the record leaves the pen held on that day.
view HeldPen(change: Change, day: Date, children: view()) {
  hold = change.after.hold_on(day) else return

  <p>
    <strong>"Pen {change.pen} is held until {long_date(hold.until)},"</strong>
    " after {origin(hold)}."
    children()
  </p>
}

view Doubts(doubts: List<Doubt>, acknowledged_by: Text?) {
  for it in doubts key it.harvest.record {
    <p>
      <strong>"The {harvest(it.harvest)} may have included held fish."</strong>
      if acknowledged_by is some(name) { " Acknowledged by {name}." }
    </p>
  }
}

view Differences(transfer: Transfer) {
  <section class="differences">
    <h2>"Counting differences"</h2>
    <Stated pen={transfer.source} difference={transfer.difference}/>
    if transfer.extra_fish is some(extra) {
      <p>
        "The extra fish were found in Pen {transfer.source}, and "
        if extra.hold is some(hold) {
          "were held until {long_date(hold.until)}."
        } else {
          "had no hold of their own."
        }
      </p>
    }
    for delivery in transfer.deliveries key delivery.pen {
      <Stated pen={delivery.pen} difference={delivery.difference}/>
    }
    if transfer.difference is none and transfer.deliveries.all(it => it.difference is none) {
      <p>"None."</p>
    }
  </section>
}

view Stated(pen: Int, difference: Difference?) {
  stated = difference else return

  <p>"Pen {pen}: {short_or_over(stated.fish)}. Reason: {stated.reason.label}."</p>
}
