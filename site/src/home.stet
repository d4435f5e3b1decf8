import icons { Icon }
import ./figures
import ./frame { Frame }
import ./office
import ./pen_picture { PenCard }
import ./record_list { RecordList }
import ./stock { pen_count }

pub view Home() at "/" in Frame {
  <title>"Salmon Pen Transfer Record"</title>
  <section class="welcome">
    <h1>"What went where?"</h1>
    <p class="lead">
      "Write up a fish transfer, one question at a time. The numbers, weights and harvest holds "
      "travel with the fish."
    </p>
    <p class="actions">
      <a class="go" href="/transfer/{office.first_open}">
        if office.draft.size == 0 { "Record a transfer" } else { "Carry on with your transfer" }
        <Icon name={icons.arrow_right}/>
      </a>
    </p>
  </section>
  <Pens/>
  <Records/>
}

view Pens() {
  <section>
    <header>
      <h2>"The pens today"</h2>
      <p class="site-total">
        "{figures.fish(office.farm.count())}, {figures.tonnes(office.farm.grams())} tonnes"
      </p>
    </header>
    <div class="pen-grid">
      for pen in 1..=pen_count {
        <PenCard title="Pen {pen}" stock={office.farm.stock(pen)} day={office.today}/>
      }
    </div>
  </section>
}

view Records() {
  <section>
    <header><h2>"Filed records"</h2></header>
    if office.records.is_empty() {
      <p>"There are none yet. Each transfer that you file is kept here, ready to print."</p>
    } else {
      <RecordList records={office.records}/>
    }
  </section>
}
