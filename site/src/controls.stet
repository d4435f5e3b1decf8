// The controls that take a reply. `given` is the reply that the question already has, if any.
import icons { Icon }
import time { Date }
import ./calendar
import ./entries { read_count, read_period, read_temperature, read_weight }
import ./figures
import ./interview { Interview }
import ./office
import ./pen_picture { PenCard }
import ./questions { Prompt, Reply }
import ./stock { pen_count }
import ./wording

pub view Choices(prompt: Prompt, given: Reply?, on.reply: Reply) {
  // "Today" may have become another day since it was drawn.
  fn choose(label: Str) {
    calendar.catch_up()
    options = wording.options(prompt, calendar.today)
    option = options.first_where(it => it.label == label) else panic("no label depends on the day")
    on.reply(option.reply)
  }

  for option in wording.options(prompt, calendar.today) {
    is_chosen = given == option.reply
    <button
      type="button"
      class="plain choice"
      aria-pressed={is_chosen}
      on.click={choose(option.label)}
    >
      <span>
        <strong>{option.label}</strong>
        if option.detail is some(detail) { <small>{detail}</small> }
      </span>
      <Icon name={if is_chosen { icons.check } else { icons.arrow_right }}/>
    </button>
  }
}

pub view PenChoice(interview: Interview, given: Reply?, on.reply: Reply) {
  <div class="pen-grid pen-choices" role="group" aria-labelledby="question">
    for pen in 1..=pen_count {
      objection = interview.objection_to(:pen(pen))
      <button
        type="button"
        class="plain pen-choice"
        disabled={objection is not none}
        aria-pressed={given == Reply.pen(pen)}
        on.click={on.reply(:pen(pen))}
      >
        <PenCard title="Pen {pen}" stock={interview.farm.stock(pen)} day={interview.date()}/>
        if objection is some(reason) {
          <small>{wording.refusal(reason, interview.kind)}</small>
        } else if interview.replies.get(:source) == Reply.pen(pen) {
          <small>"They were put back."</small>
        }
      </button>
    }
  </div>
}

pub table Entry | label: Str          | unit: Str     | keys: Literal | advice: Str {
  count         | "Number of fish"    | "fish"        | "numeric"     | "Enter a whole number below a million, such as 12,400."
  weight        | "Average weight"    | "kg"          | "decimal"     | "Enter 0.01 to 20 kg, to two decimals at most, such as 3.25."
  period        | "Withdrawal period" | "degree-days" | "numeric"     | "Enter a whole number from 1 to 2,000, such as 175."
  temperature   | "Sea temperature"   | "°C"          | "decimal"     | "Enter 1.0 to 20.0 °C, to one decimal at most, such as 8.5."
  person        | "Your name"         | ""            | "text"        | "Enter your name."
}

fn Entry.read(self, text: Str) -> Reply? {
  match self {
    :count => Reply.count(try read_count(text))
    :weight => Reply.weight(try read_weight(text))
    :period => Reply.period(try read_period(text))
    :temperature => Reply.temperature(try read_temperature(text))
    :person => Reply.name(text.trim())
  }
}

fn as_typed(reply: Reply?) -> Text {
  match reply {
    some(:count(fish)) => fish.with_commas()
    some(:weight(grams)) => figures.kilograms(grams)
    some(:period(degree_days)) => degree_days.with_commas()
    some(:temperature(tenths)) => figures.degrees(tenths)
    some(:name(name)) => name
    else => ""
  }
}

pub view TypedReply(entry: Entry, interview: Interview, given: Reply?, on.reply: Reply) {
  var text = as_typed(given)
  var problem: Text? = none

  fn submit() {
    reply = entry.read(@text) else {
      @problem = entry.advice
      return
    }

    @problem = interview.objection_to(reply).map(it => wording.refusal(it, interview.kind))
    if @problem is none { on.reply(reply) }
  }

  <form on.submit={submit()}>
    <div class="entry" class.roomy={entry == :person}>
      <input
        autofocus
        autocomplete={if entry == :person { "name" } else { "off" }}
        inputmode={entry.keys}
        aria-label={entry.label}
        aria-describedby="question"
        aria-invalid={@problem is not none}
        value={edit @text}
        on.input={@problem = none}
      />
      {entry.unit}
    </div>
    <Problem text={@problem}/>
    <button class="go">"Continue"</button>
  </form>
}

pub view DateReply(label: Str, interview: Interview, given: Reply?, on.reply: Reply) {
  var date: Date? = if given is some(:date(day)) { day } else { none }
  var problem: Text? = none

  fn submit() {
    day = @date else {
      @problem = "Enter a day, a month and a year."
      return
    }

    // `interview` has the day on which this was drawn, which may be over. So her date is judged by
    // the same question as it stands at this press.
    calendar.catch_up()
    at_the_press = office.interview_after(interview.steps.size, interview.kind)
    @problem = at_the_press.objection_to(:date(day)).map(it => wording.refusal(it, interview.kind))
    if @problem is none { on.reply(:date(day)) }
  }

  <form on.submit={submit()}>
    <label>{label} <input type="date" value={edit @date} on.input={@problem = none}/></label>
    <Problem text={@problem}/>
    <button class="go">"Continue"</button>
  </form>
}

pub view Problem(text: Text?) {
  if text is some(problem) {
    <p class="problem" role="alert"><Icon name={icons.circle_alert}/>{problem}</p>
  }
}
