// The sum that accounts for every fish from the source pen.
import ./transfer { Tally }
import ./wording { short_or_over }

pub view Account(tally: Tally) {
  <dl class="account">
    if tally.harvested > 0 {
      <div><dt>"Harvested"</dt><dd>{tally.harvested.with_commas()}</dd></div>
    } else {
      <div><dt>"Moved"</dt><dd>{tally.moved.with_commas()}</dd></div>
    }
    <div><dt>"Remaining"</dt><dd>{tally.remaining.with_commas()}</dd></div>
    <div><dt>"Dead"</dt><dd>{tally.dead.with_commas()}</dd></div>
    <div class="total"><dt>"Together"</dt><dd>{tally.found().with_commas()}</dd></div>
    <div><dt>"In the book"</dt><dd>{tally.booked.with_commas()}</dd></div>
    <div class="total">
      <dt>"Difference"</dt>
      <dd>
        if tally.difference() == 0 { "None" } else { {short_or_over(tally.difference())} }
      </dd>
    </div>
  </dl>
}
