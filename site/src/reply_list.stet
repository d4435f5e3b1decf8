// The replies that apply, each with a link to change it.
import ./figures { degree_days, degrees, fish, kilograms, long_date }
import ./interview { Step }
import ./questions { Kind }
import ./wording

pub view ReplyList(steps: List<Step>, kind: Kind) {
  <dl class="answers">
    for index, step in steps key index {
      title = wording.title(step.prompt.question, kind)
      <div>
        <dt>{title}</dt>
        <dd class="reply">{reply_text(step)}</dd>
        <dd>
          <a href="/?question={index + 1}&resume=true" aria-label="Change: {title}">"Change"</a>
        </dd>
      </div>
    }
  </dl>
}

fn reply_text(step: Step) -> Text {
  match step.reply {
    :yes => "Yes"
    :no => "No"
    :not_sure => "Not sure"
    :date(day) => long_date(day)
    :pen(number) => "Pen {number}"
    :groups(number) => "{number} groups"
    :count(count) => fish(count)
    :weight(grams) => "{kilograms(grams)} kg"
    :estimate => {
      figure = step.prompt.estimate else panic("an estimate is only taken if one was offered")
      is_count = step.prompt.question is :remainder_count(_)
      if is_count { "{fish(figure)}, by the book" } else { "{kilograms(figure)} kg, by the book" }
    }
    :acknowledged => "Acknowledged"
    :reason(reason) => reason.label
    :name(name) => name
    :treatment_kind(kind) => kind.title
    :period(period) => degree_days(period)
    :temperature(sea) => "{degrees(sea)} °C"
  }
}
