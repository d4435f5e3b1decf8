// Picks the controls that answer a question.
import ./controls { Choices, DateReply, Entry, PenChoice, Problem, TypedReply }
import ./hold_warning { EarlierMove, HoldWarning, Tick }
import ./interview { Interview }
import ./office
import ./questions { Prompt, Question, Reply, first_question }
import ./wording

pub view ReplyControls(interview: Interview, prompt: Prompt, on.reply: Reply) {
  live given = office.replies.get(prompt.question)

  if @given is some(reply) and interview.objection_to(reply) is some(objection) {
    <Problem text="The answer you gave doesn’t fit. {wording.refusal(objection, interview.kind)}"/>
  }

  // The likeliest dates go above the field. Elsewhere the field comes first.
  if prompt.question == first_question(interview.kind) or prompt.question is :last_day(_) {
    <Choices prompt={prompt} given={@given} on.reply={on.reply(value)}/>
    <DateReply
      label={if prompt.question is :last_day(_) { "Or a later day" } else { "Or an earlier day" }}
      interview={interview}
      given={@given}
      on.reply={on.reply(value)}
    />
  } else {
    <Field
      question={prompt.question}
      interview={interview}
      given={@given}
      on.reply={on.reply(value)}
    />
    <Choices prompt={prompt} given={@given} on.reply={on.reply(value)}/>
  }
}

view Field(question: Question, interview: Interview, given: Reply?, on.reply: Reply) {
  if entry_for(question) is some(entry) {
    <TypedReply entry={entry} interview={interview} given={given} on.reply={on.reply(value)}/>
  } else if question is :source | :destination(_) | :treated_pen {
    <PenChoice interview={interview} given={given} on.reply={on.reply(value)}/>
  } else if question is :resident_hold(_) | :extra_hold(_, _) {
    <DateReply label="Date" interview={interview} given={given} on.reply={on.reply(value)}/>
  } else if question is :arrived_first(_, _, number)
      | :found_first(_, _, number)
      | :treated_first(_, number) {
    <EarlierMove number={number} filed={interview.records.value[number - 1]}/>
  } else if wording.statement(question) is some(statement) {
    <HoldWarning question={question}/>
    <Tick statement={statement} given={given} on.reply={on.reply(value)}/>
  }
}

fn entry_for(question: Question) -> Entry? {
  match question {
    :count(_) | :resident_count(_) | :dead(_) | :remainder_count(_) | :harvest_count(_) => :count
    :weight(_) | :resident_weight(_) | :remainder_weight(_) | :harvest_weight(_) => :weight
    :period(_) => :period
    :temperature => :temperature
    :signature => :person
    else => none
  }
}
