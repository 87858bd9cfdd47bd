// The drill. Feedback on an answer stays until the learner moves on.
import icons { Icon }
import ../parts/announcer { OutsideChanges, ReadAloudSwitch, announce, announce_question }
import ../parts/asking { Choices, ReplyField, out_of_date, prompt, reply_for_key }
import ../parts/figure { Figure }
import ../parts/screen { Screen }
import ../rules/drill
import ../rules/question { Question, Side }
import ../rules/reply { Reply }
import ../rules/survey
import ../saved

data Feedback { question: Question, chosen: Side?, was_typed: Bool }

fn Feedback.is_right(self) -> Bool { @chosen == @question.correct() }

fn Feedback.verdict(self) -> Text {
  opening = if @is_right() { "Correct: " } else if @chosen is none { "" } else { "No: " }
  "{opening}{@question.part(@question.correct())} is first."
}

fn Feedback.spoken(self) -> Text { "{@verdict()} {drill.explain(@question)}" }

live question = drill.next_question(saved.table, saved.learner.answers)
live due_count = drill.due_pairs(saved.table, saved.learner.answers).size

live heading = if @due_count == 0 {
  "Nothing left to drill"
} else {
  "{@due_count.with_noun("pair", "pairs")} to go"
}

pub view DrillScreen() {
  var feedback: Feedback? = none
  live spoken = @feedback?.spoken() else prompt(@heading, @question)

  // Another tab may switch to another learner, and the screen then starts over.
  task forget_feedback {
    restart on saved.learner.id

    @feedback = none
  }

  fn handle(reply: Reply, was_typed: Bool = false) {
    match reply {
      :choose(side) => choose(side, was_typed)
      :repeat => announce_question(@spoken)
      :undo => announce("Answers in the drill can’t be taken back.")
    }
  }

  fn choose(side: Side?, was_typed: Bool) {
    if @feedback is not none { return }
    asked = @question else return
    if not saved.record(asked, side, :drill) {
      return announce_question(@spoken, preface: out_of_date)
    }

    @feedback = Feedback { question: asked, chosen: side, was_typed }
    announce_question(@spoken)
  }

  // The focus never goes to a choice, where a second Enter would answer.
  fn move_on(given: Feedback) {
    @feedback = none
    announce_question(@spoken)
    Window.focus(if given.was_typed and @question is not none { "reply" } else { "drill-heading" })
  }

  <OutsideChanges spoken={@spoken}/>
  <Screen
    key={saved.learner.id}
    title="Drill the pairs that differ"
    lead="These are the pairs that you had differently from the table, or weren’t sure of. A question that you missed is settled once you get it right twice in a row."
    ends_undo={true}
    on.keydown={if reply_for_key(event) is some(reply) { handle(reply) }}
  >
    <section class="card question" aria-labelledby="drill-heading">
      <header>
        <h2 id="drill-heading" tabindex="-1">{@heading}</h2>
        <ReadAloudSwitch opening={@spoken}/>
      </header>
      if @feedback is some(given) {
        <Figure question={given.question} marked={given.question.correct()}/>
        <Verdict feedback={given} on.next={move_on(given)}/>
      } else if @question is some(question) {
        <Figure question={question}/>
        <Choices question={question} on.reply={handle(value)}/>
        <ReplyField
          question={question}
          hint="Type 1, 2 or 3 and press Enter. R repeats the question."
          on.reply={handle(value, was_typed: true)}
        />
      } else {
        <NothingDue/>
      }
    </section>
  </Screen>
}

view Verdict(feedback: Feedback, on.next) {
  <div class="verdict" class.right={feedback.is_right()}>
    <Icon name={if feedback.is_right() { icons.circle_check } else { icons.lightbulb }}/>
    <div>
      <p><strong>{feedback.verdict()}</strong></p>
      <p>{drill.explain(feedback.question)}</p>
    </div>
    // An Enter that gave the answer, and is still held, mustn't skip its feedback too.
    <button
      class="primary"
      autofocus
      on.click={on.next()}
      on.keydown.enter={if event.repeat { event.prevent_default() }}
    >
      "Next"
    </button>
  </div>
}

view NothingDue() {
  live progress = survey.progress(saved.table, saved.learner.answers)
  live unasked = @progress.total - @progress.answered

  <p class="finish">
    if @progress.answered == 0 {
      "The drill is made from your answers, and you haven’t given any yet."
    } else if @unasked > 0 {
      "Your latest answers agree with the table, with {@unasked.with_noun("question", "questions")} still to ask."
    } else {
      "You now group every pair as {saved.table.language} does."
    }
  </p>
  if @unasked > 0 {
    <a class="button primary onward" href="?screen=questions">"Go to the questions"</a>
  } else {
    <a class="button primary onward" href="?screen=ranking">"Show my ranking"</a>
  }
}
