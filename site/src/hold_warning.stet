// Shows what a record does to a pen's hold, and has her acknowledge it.
import time { Date }
import ./controls { Problem }
import ./figures { fish, long_date }
import ./filed { Filed }
import ./pen_picture { PenCard }
import ./questions { Question, Reply }
import ./stock { Hold, PenNumber, Stock }
import ./transfer { Change, Delivery }
import ./wording { earlier_move, origin, route }

pub view HoldWarning(question: Question) {
  match question {
    :held_pen(_, delivery, day) => <Mixing delivery={delivery} day={day}/>
    :held_by_extras(delivery, hold, day) => <LongerHold
      pen={delivery.pen}
      stock={delivery.after()}
      hold={hold}
      day={day}
    />
    :exposed_pen(_, it, day) => <LongerHold
      pen={it.pen}
      stock={it.booked}
      hold={it.hold}
      day={day}
      how={route(it)}
    />
    :write_off(lost) => <p class="lead">
      "The hold follows {origin(lost.hold)}. The book will no longer show it, but wherever those "
      "fish are, they mustn’t be harvested before {long_date(lost.hold.until)}."
    </p>
    :held_by_treatment(change, day) => <Treated change={change} day={day}/>
    :doubted_harvest(it) => <p class="lead">
      "Some of its fish may have been held until {long_date(it.hold.until)}, after "
      "{origin(it.hold)}. Its record will keep its figures, and carry a warning."
    </p>
    else => {}
  }
}

view Mixing(delivery: Delivery, day: Date) {
  after = delivery.after()
  hold = after.hold_on(day) else return

  <p class="lead">{explanation(delivery, hold, day)}</p>
  <div class="mixing">
    <PenCard title="Moved in" stock={delivery.arrivals} day={day}/>
    <span class="sign">"+"</span>
    <PenCard title="Already there" stock={delivery.residents} day={day}/>
    <span class="sign">"="</span>
    <PenCard title="Pen {delivery.pen} now" stock={after} day={day}/>
  </div>
}

view LongerHold(pen: PenNumber, stock: Stock, hold: Hold, day: Date, how: Text? = none) {
  <p class="lead">
    if how is some(sentence) { "{sentence} " }
    "The hold follows {origin(hold)}."
    if delay(stock, "in Pen {pen}", hold, day) is some(effect) { " {effect}" }
  </p>
  <WithAndWithout pen={pen} stock={stock} hold={hold} day={day}/>
}

// It doesn't say how long they must now wait, as a late treatment's hold may be nearly over.
view Treated(change: Change, day: Date) {
  hold = change.after.hold else return

  <p class="lead">
    if change.pen != hold.treated_in { "It may have some of the treated fish. " }
    "The hold follows {origin(hold)}, which began on {long_date(day)}."
  </p>
  <WithAndWithout pen={change.pen} stock={change.before} hold={hold} day={day}/>
}

view WithAndWithout(pen: PenNumber, stock: Stock, hold: Hold, day: Date) {
  <div class="mixing">
    <PenCard title="Without this hold" stock={stock} day={day}/>
    <span class="sign arrow">"→"</span>
    <PenCard title="Pen {pen} now" stock={stock.with_hold(hold)} day={day}/>
  </div>
}

pub view EarlierMove(number: Int, filed: Filed) {
  :transfer(record) = filed else return

  <p class="lead">
    "{earlier_move(number, record)} Unless you answer no, "
    if record.is_harvest() {
      "that harvest may have included held fish."
    } else {
      "the hold goes wherever they went."
    }
  </p>
}

pub view Tick(statement: Str, given: Reply?, on.reply: Reply) {
  var is_ticked = given == :acknowledged
  var has_tried = false

  <form on.submit={if @is_ticked { on.reply(:acknowledged) } else { @has_tried = true }}>
    <label><input type="checkbox" checked={edit @is_ticked}/>{statement}</label>
    if @has_tried and not @is_ticked { <Problem text="Tick the box to go on."/> }
    <button class="go">"Continue"</button>
  </form>
}

fn explanation(delivery: Delivery, hold: Hold, day: Date) -> Text {
  cause = "The hold follows {origin(hold)}."
  effect = delay(delivery.residents, "already in Pen {delivery.pen}", hold, day)
    else delay(delivery.arrivals, "you moved", hold, day)
    else "No fish has to wait any longer than it would have."
  "{cause} {effect}"
}

// Says how much longer these fish have to wait, if they do.
fn delay(stock: Stock, which: Str, hold: Hold, day: Date) -> Text? {
  days = time.days_between(stock.hold_on(day)?.until else day, hold.until)
  if stock.is_empty() or days <= 0 { return none }

  (subject, wait) = ("The {fish(stock.count)} {which}", days.with_noun("day", "days"))
  if stock.is_held_on(day) {
    "{subject} must now wait {wait} longer."
  } else {
    "{subject} could have been harvested at once, and must now wait {wait}."
  }
}
