// The form, with one question to a screen.
import icons { Icon }
import router
import ./account { Account }
import ./interview { Interview }
import ./last_check { LastCheck }
import ./office
import ./pen_picture { PenCard }
import ./questions { Kind, Prompt, Reply }
import ./reply_controls { ReplyControls }
import ./reply_list { ReplyList }
import ./wording { Stage }

// Each question has an address, so the browser's Back and Forward work. A number that's past her
// replies gets the first open question. With `resume`, she has come to change one answer, and
// isn't taken through the others again.
pub view Form(number: Size, resume: Bool, wanted: Kind) {
  live interview = office.interview_after(number - 1, wanted)
  live kind = @interview.kind
  live answered = @interview.steps.size

  fn answer(prompt: Prompt, reply: Reply) {
    next = @answered + 2
    if not office.answer(prompt.question, reply) { return }
    router.push(
      if resume { "/?question={office.first_open}&resume=true" } else { "/?question={next}" }
    )
  }

  match @interview.next {
    :asking(prompt) => {
      <Progress answered={@answered} kind={@kind} stage={wording.stage(prompt.question, @kind)}/>
      <Ask
        key={prompt.question}
        interview={@interview}
        prompt={prompt}
        on.reply={answer(prompt, value)}
      />
      if not office.steps.is_empty() {
        <details>
          <summary>"Your answers so far"</summary><ReplyList steps={office.steps} kind={@kind}/>
        </details>
      }
    }
    :finished(record) => {
      <Progress answered={@answered} kind={@kind} stage={:signing}/>
      <LastCheck record={record}/>
    }
  }
}

view Progress(answered: Int, kind: Kind, stage: Stage) {
  <nav aria-label="Progress">
    <a href={if answered == 0 { "/" } else { "/?question={answered}" }}>
      <Icon name={icons.arrow_left}/>"Back"
    </a>
    <ol>
      for other in wording.stages(kind) {
        <li class.reached={Int(other) <= Int(stage)} aria-current={if other == stage { "step" }}>
          <span>{other.label}</span>
        </li>
      }
    </ol>
  </nav>
}

view Ask(interview: Interview, prompt: Prompt, on.reply: Reply) {
  <title>{wording.title(prompt.question, interview.kind)}</title>
  <div class="ask">
    <div class="question">
      <h1 id="question" tabindex="-1" autofocus>
        {wording.title(prompt.question, interview.kind)}
      </h1>
      if wording.hint(prompt.question, interview.kind) is some(hint) { <p class="lead">{hint}</p> }
      <div class="replies">
        <ReplyControls interview={interview} prompt={prompt} on.reply={on.reply(value)}/>
      </div>
    </div>
    if wording.subject(prompt.question) is some(pen) {
      <aside>
        <PenCard
          title="Pen {pen} in the book"
          stock={interview.farm.stock(pen)}
          day={interview.date()}
        />
      </aside>
    } else if prompt.question is :source_difference(tally) {
      <aside class="sum"><Account tally={tally}/></aside>
    }
  </div>
}
