// The first screen, which asks what the learner expects.
import ../parts/announcer { OutsideChanges, ReadAloudSwitch, announce, announce_question }
import ../parts/asking { Choices, ReplyField, out_of_date, prompt, reply_for_key }
import ../parts/figure { Figure }
import ../parts/screen { Screen }
import ../rules/presets { Preset }
import ../rules/question { Question, Side }
import ../rules/reply { Reply }
import ../rules/survey { Progress }
import ../saved

live step = survey.next_step(saved.plan, saved.learner)
live question: Question? = if @step is :ask(question, _) { question } else { none }
live progress = survey.progress(saved.table, saved.learner.answers)
live round_progress = survey.round_progress(saved.plan, saved.learner.answers)
live shown_progress = if @step is :ask(_, :round) | :stop { @round_progress } else { @progress }
live undoable = survey.undoable_question(saved.table, saved.learner)
live is_final = not saved.learner.answers.is_empty() and not saved.learner.can_undo()

const why_final =
  "Your answers so far are final, since Ranking or Drill may have given the table away."

live heading = match @step {
  :ask(_, :round) => "Short round: question {place_in(@round_progress)}"
  :ask(_, _) => "Question {place_in(@progress)}"
  :stop => "That’s the short round"
  :finish => "That’s every question"
}

fn place_in(progress: Progress) -> Text {
  "{(progress.answered + 1).with_commas()} of {progress.total.with_commas()}"
}

live spoken = prompt(@heading, @question)

fn handle(reply: Reply) {
  match reply {
    :choose(side) => choose(side)
    :repeat => announce_question(@spoken)
    :undo => undo()
  }
}

fn choose(side: Side?) {
  :ask(asked, stage) = @step else return
  is_counted = saved.record(asked, side, stage)
  announce_question(@spoken, preface: if is_counted { "" } else { out_of_date })
  if @question is none { Window.focus("question-heading") }
}

// The button goes away. The focus never goes to a choice, where a second Enter would answer.
fn keep_going() {
  saved.keep_going()
  announce_question(@spoken)
  Window.focus("question-heading")
}

fn undo() {
  if @undoable is not none and saved.take_back_answer() {
    return announce_question(@spoken, preface: "Taken back.")
  }

  announce(if @is_final { why_final } else { "There’s no answer to take back." })
}

pub view SurveyScreen() {
  <OutsideChanges spoken={@spoken}/>
  <Screen
    title="Which part is worked out first?"
    lead="These are the operators of {saved.table.language}. Say what you’d expect, and the page will piece together the order you believe in. Nothing is timed or marked."
    on.keydown={if reply_for_key(event) is some(reply) { handle(reply) }}
  >
    <section class="card question" aria-labelledby="question-heading">
      <header>
        <h2 id="question-heading" tabindex="-1">{@heading}</h2>
        <progress
          aria-hidden="true"
          value={@shown_progress.answered}
          max={@shown_progress.total}
        ></progress>
        <ReadAloudSwitch opening={@spoken}/>
      </header>
      if @question is some(question) {
        <Figure question={question}/>
        <Choices question={question} on.reply={handle(value)}/>
        <ReplyField
          question={question}
          hint="Type 1, 2 or 3 and press Enter. R repeats the question, and U undoes an answer."
          on.reply={handle(value)}
        />
      } else if @step == :stop {
        <p class="finish">
          "That’s what the designers most need. You can send your answers now, or keep going."
        </p>
      } else {
        <p class="finish">
          "Now find out what order you believe in, and whether it has any circles."
        </p>
      }
    </section>
    <div class="row">
      // It isn't `disabled`, since that would drop the focus when the last answer is taken back.
      <button aria-disabled={@undoable is none} on.click={undo()}>"Undo last answer"</button>
      if @question is none {
        <a class="button" href="?screen=learners">"Send my answers"</a>
      }
      <a class="button end" class.primary={@question is none} href="?screen=ranking">
        if @question is none { "Show my ranking" } else { "Show my ranking so far" }
      </a>
      if @step == :stop {
        <div class="row">
          <button aria-describedby="left" on.click={keep_going()}>"Keep going"</button>
          <span id="left" class="hint">
            "{(@progress.total - @progress.answered).with_noun("question", "questions")} left"
          </span>
        </div>
      }
    </div>
    if @is_final { <p class="hint">{why_final}</p> }
    if saved.table_source == Preset.sprout.text {
      <p class="hint">
        "Sprout is a made-up language. If you’re designing a real one, "
        <a href="?screen=table">"enter your own table"</a>
        "."
      </p>
    }
  </Screen>
}
