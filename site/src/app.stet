import widgets/dialog
import ./book { Book }
import ./calendar
import ./form { Form }
import ./frame { Frame }
import ./home { Home, Unreadable }
import ./office
import ./questions { Kind }
import ./record { Record }
import ./saving

// Her work is only thrown away once she has said yes to that.
claim before office.discard_form(_) { dialog.confirm returned true }
claim before office.withdraw(_, _) { dialog.confirm returned true }
claim before office.start_new_book() { dialog.confirm returned true }
claim before saving.overwrite(_) { dialog.confirm returned true }

// Nothing else saves over her book.
claim never uses Storage.set except [
  office.answer,
  office.file,
  office.withdraw,
  office.discard_form,
  office.start_new_book,
]

claim never uses Storage.set except [saving.change, saving.overwrite]

// A record is filed on the day that the clock gave at that very press.
claim before Book.file(_, day) { calendar.read_date() returned day }

// The screens differ only in their query, so a reload works on a host that just serves files.
view Screen(
  question: Size?,
  record: Size?,
  resume: Bool = false,
  kind: Kind = :transfer,
) at "/" in Frame {
  if saving.is_unreadable {
    <Unreadable/>
  } else if question is some(number) {
    <Form key={number} number={number} resume={resume} wanted={kind}/>
  } else if record is some(number) {
    <Record key={number} number={number}/>
  } else {
    <Home/>
  }
}

view NotFound() at else in Frame {
  <title>"Not found"</title>
  <h1>"There's nothing here."</h1>
  <p class="actions"><a href="/">"Back to the pens"</a></p>
}
