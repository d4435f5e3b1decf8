// The form, with one question to a screen.
import icons { Icon }
import router
import ./account { Account }
import ./answers { Answers }
import ./interview { Interview }
import ./last_check { LastCheck }
import ./office
import ./pen_picture { PenCard }
import ./questions { Prompt, Reply }
import ./replies { Replies }
import ./wording { Stage }

// Each question has an address, so the browser's Back and Forward work. A number that's past her
// answers gets the first open question. With `resume`, she has come to change one answer, and
// isn't taken through the others again.
pub view Form(number: Size, resume: Bool) {
  live interview = office.interview_after(number - 1)
  live answered = @interview.steps.size

  fn answer(prompt: Prompt, reply: Reply) {
    next = @answered + 2
    if not office.answer(prompt.question, reply) { return }
    router.push(
      if resume { "/?question={office.first_open}&resume=true" } else { "/?question={next}" }
    )
  }

  match @interview.next {
    :asking(prompt) => {
      <Progress answered={@answered} stage={wording.stage(prompt.question)}/>
      <Ask
        key={prompt.question}
        interview={@interview}
        prompt={prompt}
        on.reply={answer(prompt, value)}
      />
      if not office.steps.is_empty() {
        <details><summary>"Your answers so far"</summary><Answers steps={office.steps}/></details>
      }
    }
    :finished(transfer) => {
      <Progress answered={@answered} stage={:signing}/>
      <LastCheck transfer={transfer}/>
    }
  }
}

view Progress(answered: Int, stage: Stage) {
  <nav aria-label="Progress">
    <a href={if answered == 0 { "/" } else { "/?question={answered}" }}>
      <Icon name={icons.arrow_left}/>"Back"
    </a>
    <ol>
      for other in Stage.all {
        <li class.reached={Int(other) <= Int(stage)} aria-current={if other == stage { "step" }}>
          <span>{other.label}</span>
        </li>
      }
    </ol>
  </nav>
}

view Ask(interview: Interview, prompt: Prompt, on.reply: Reply) {
  <title>{wording.title(prompt.question)}</title>
  <div class="ask">
    <div class="question">
      <h1 id="question" tabindex="-1" autofocus>{wording.title(prompt.question)}</h1>
      if wording.hint(prompt.question) is some(hint) { <p class="lead">{hint}</p> }
      <div class="replies">
        <Replies interview={interview} prompt={prompt} on.reply={on.reply(value)}/>
      </div>
    </div>
    if wording.subject(prompt.question) is some(pen) {
      <aside>
        <PenCard
          title="Pen {pen} in the book"
          stock={interview.farm.stock(pen)}
          day={interview.moved_on()}
        />
      </aside>
    } else if prompt.question is :source_difference(tally) {
      <aside class="sum"><Account tally={tally}/></aside>
    }
  </div>
}
