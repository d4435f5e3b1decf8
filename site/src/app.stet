import widgets/dialog
import ./form
import ./frame { Frame }
import ./home
import ./office
import ./record

// Her work is only thrown away once she has said yes to that.
claim before office.discard_draft() { dialog.confirm returned true }
claim before office.withdraw(_) { dialog.confirm returned true }
claim before office.start_new_book() { dialog.confirm returned true }

view NotFound() at else in Frame {
  <title>"Not found"</title>
  <h1>"There's nothing here."</h1>
  <p class="actions"><a href="/">"Back to the pens"</a></p>
}
