// A filed record, laid out to print on one sheet.
import icons { Icon }
import ./frame { Frame }
import ./office
import ./sheet { Sheet }
import ./skarra { company_name, site_name }

pub view Record(number: Size) at "/records/{number}" in Frame {
  <title>"{site_name} transfer record {number}"</title>
  if office.records.get(number - 1) is some(transfer) {
    <article>
      <header>
        <hgroup>
          <h1>"Transfer record {number}"</h1>
          <p>"{site_name}, {company_name}"</p>
        </hgroup>
        <button class="go screen-only" on.click={Window.print()}>
          <Icon name={icons.printer}/>"Print"
        </button>
      </header>
      <Sheet transfer={transfer}/>
      <footer>
        <p>"Recorded by " <strong>{transfer.signed_by}</strong></p>
        <p class="blank">"Signature"</p>
        <p class="blank">"Date"</p>
      </footer>
    </article>
  } else {
    <h1>"There’s no record {number} in this browser."</h1>
  }
  <p class="actions screen-only">
    <a href="/">"Back to the pens"</a>
  </p>
}
