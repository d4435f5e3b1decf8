import icons { Icon }
import router
import widgets/dialog
import ./calendar
import ./controls { Problem }
import ./figures
import ./office
import ./pen_picture { PenCard }
import ./record_list { RecordList }
import ./saving
import ./stock { pen_count }

pub view Home() {
  <title>"Salmon Pen Transfer Record"</title>
  <section class="welcome">
    <h1>"What went where?"</h1>
    <p class="lead">
      "Write up a fish transfer, one question at a time. The numbers, weights and harvest holds "
      "travel with the fish."
    </p>
    <p class="actions">
      <a class="go" href="/?question={office.first_open}">
        if office.replies.size == 0 {
          "Record a transfer"
        } else {
          "Carry on with your {office.form_kind.name}"
        }
        <Icon name={icons.arrow_right}/>
      </a>
      if office.replies.size > 0 {
        <button class="link" on.click={ask_to_discard()}>"Discard it"</button>
      } else {
        <a href="/?question=1&kind=treatment">"Record a treatment"</a>
        <a href="/?question=1&kind=harvest">"Record a harvest"</a>
      }
    </p>
  </section>
  <Pens/>
  <Records/>
  <footer>
    "This is an invented farm, and its book is kept only in this browser. "
    <button class="link" on.click={ask_to_reset()}>"Reset the farm"</button>
  </footer>
}

// This takes the place of every screen, since the opening farm's holds would pass for hers.
pub view Unreadable() {
  <title>"The book won’t open"</title>
  <h1>"The book won’t open."</h1>
  <div class="lead"><Problem text="The saved book couldn’t be read."/></div>
  <p class="lead">
    "It has been left as it was. A newer version of this page may have saved it, so try "
    "reloading. Until it opens, go by your printed records for the harvest holds."
  </p>
  <p class="actions"><button class="link" on.click={ask_to_reset()}>"Reset the farm"</button></p>
}

action ask_to_discard() {
  skip if running

  seen = copy saving.shown
  kind = office.form_kind
  detail = "Your answers will be lost, and the book will have no record of this {kind.name}."
  if await dialog.confirm("Discard this {kind.name}?", detail: detail, accept: "Discard") {
    office.discard_form(seen)
  }
}

action ask_to_reset() {
  skip if running

  detail = "Every record and answer will be erased, and the pens restocked."
  if await dialog.confirm(
    "Reset the farm?",
    detail: detail,
    accept: "Erase and reset",
    is_destructive: true,
  ) {
    office.start_new_book()
    router.replace("/")
  }
}

view Pens() {
  <section>
    <header>
      <h2>"The pens today"</h2>
      <p class="site-total">
        "{figures.fish(office.farm.count())}, {figures.tonnes(office.farm.grams())} tonnes"
      </p>
    </header>
    if office.replies.size > 0 {
      <p class="unfiled">
        "These figures and holds leave out the {office.form_kind.name} that you haven’t filed."
      </p>
    }
    <div class="pen-grid">
      for pen in 1..=pen_count {
        <PenCard title="Pen {pen}" stock={office.farm.stock(pen)} day={calendar.today}/>
      }
    </div>
  </section>
}

view Records() {
  <section>
    <header><h2>"Filed records"</h2></header>
    if office.records.is_empty() {
      <p>"There are none yet. Each record that you file is kept here, ready to print."</p>
    } else {
      <RecordList records={office.records}/>
    }
  </section>
}
