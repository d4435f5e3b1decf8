// A filed record, laid out to print on A4.
import icons { Icon }
import router
import widgets/dialog
import ./doubt { doubted_by }
import ./office
import ./saving
import ./sheet { Sheet }
import ./skarra { company_name, site_name }

pub view Record(number: Size) {
  live revision = saving.shown.revision(number)

  if office.records.get(number - 1) is some(record) {
    <title>"{site_name} {record.kind().name} record {number}"</title>
    <article>
      <header>
        <hgroup>
          <h1 tabindex="-1" autofocus>"{record.kind().label} record {number}"</h1>
          <p>"{site_name}, {company_name}"</p>
          if @revision > 1 {
            <p class="revision">
              <strong>"Revision {@revision}."</strong>
              " This replaces all earlier printouts of record {number}."
            </p>
          }
        </hgroup>
        <button class="go screen-only" on.click={print()}>
          <Icon name={icons.printer}/>"Print"
        </button>
      </header>
      <Sheet record={record} doubted_by={doubted_by(office.records, number)}/>
      <footer>
        <p>"Recorded by " <strong>{record.signed_by()}</strong></p>
        <p class="blank">"Signature"</p>
        <p class="blank">"Date"</p>
      </footer>
    </article>
  } else {
    <title>"{site_name} record {number}"</title>
    <h1>"There’s no record {number} in this browser."</h1>
  }
  <p class="actions screen-only">
    <a href="/">"Back to the pens"</a>
    if saving.shown.can_withdraw(number) {
      <button class="link" on.click={ask_to_withdraw(number)}>"Correct this record"</button>
    }
  </p>
}

// An unsaved record may call a pen clear that another tab has held since.
fn print() {
  saving.warn_if_outdated()
  if not saving.is_outdated() { Window.print() }
}

action ask_to_withdraw(number: Int) {
  skip if running

  seen = copy saving.shown
  detail =
    "The pens go back to how they were, until you’ve changed your answers and filed it again."
  is_sure = await dialog.confirm("Withdraw record {number}?", detail: detail, accept: "Withdraw")
  if is_sure and office.withdraw(seen, number) { router.push("/?question={office.first_open}") }
}
