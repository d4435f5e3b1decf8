// The form's last screen. Nothing in the pens changes until she files the record here.
import router
import ./doubt { doubted_by }
import ./filed { Filed }
import ./office
import ./reply_list { ReplyList }
import ./sheet { Sheet }

pub view LastCheck(record: Filed) {
  <title>"Is this what happened?"</title>
  <h1 tabindex="-1" autofocus>"Is this what happened?"</h1>
  <Sheet
    record={record}
    doubted_by={doubted_by(office.records + [record], office.records.size + 1)}
  />
  <p class="actions">
    <button class="go" on.click={file()}>"Yes, file the record"</button>
    <a href="#answers">"No, change an answer"</a>
  </p>
  <h2 id="answers">"Your answers"</h2>
  <ReplyList steps={office.steps} kind={office.form_kind}/>
}

fn file() {
  number = office.file() else return
  router.push("/?record={number}")
}
