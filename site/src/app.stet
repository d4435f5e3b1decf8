import calls { CallError }
import ./form
import ./frame { Frame }
import ./home
import ./record

view NotFound(error: CallError) at else in Frame {
  <title>"Not found"</title>
  <h1>"There's nothing here."</h1>
  <p class="actions"><a href="/">"Back to the pens"</a></p>
}
