// Who's answering, and everyone else whose answers this browser holds.
import widgets/dialog
import ../parts/announcer { announce }
import ../parts/screen { Screen }
import ../rules/roster { Learner }
import ../rules/survey
import ../saved
import ./exchange { CollectAnswers, SendAnswers }

pub view LearnersScreen() {
  <Screen
    title="Learners"
    lead="Each learner has their own answers and ranking. They’re all kept in this browser, and nothing is sent anywhere."
  >
    <section aria-labelledby="roster-heading">
      <h2 id="roster-heading" tabindex="-1">"Answering now: {saved.learner.name}"</h2>
      <ul class="roster card" role="list">
        for learner in saved.learners { <LearnerRow learner={learner}/> }
      </ul>
      <div class="columns">
        <NameForm
          id="rename"
          label="New name for {saved.learner.name}"
          verb="Rename"
          on.name={rename(value)}
        />
        <NameForm
          id="newcomer"
          label="Name of another learner"
          verb="Add learner"
          on.name={add(value)}
        />
      </div>
    </section>
    <SendAnswers/>
    <CollectAnswers/>
  </Screen>
}

fn rename(name: Str) {
  saved.rename_learner(saved.learner.id, name)
  announce("Renamed to {saved.learner.name}.")
}

fn add(name: Str) {
  saved.add_learner(name)
  announce("Added {saved.learner.name}, who is answering now.")
}

// The button that was pressed goes away, so the focus moves to the heading that names the learner.
fn select(id: Int) {
  saved.select_learner(id)
  Window.focus("roster-heading")
}

action remove(learner: Learner) {
  skip if running

  answers = learner.answers.size.with_noun("answer", "answers")
  question = "Delete {learner.name} and their {answers}?"
  if not await dialog.confirm(question, accept: "Delete", is_destructive: true) { return }
  saved.remove_learner(learner.id)
  announce("Deleted {learner.name}.")
  await next_draw()
  Window.focus("roster-heading")
}

view LearnerRow(learner: Learner) {
  live progress = survey.progress(saved.table, learner.answers)
  live round = survey.round_progress(saved.plan, learner.answers)

  <li>
    <p>
      <b>"{learner.name} "</b>
      <small>
        "{@progress.answered.with_commas()} of {@progress.total.with_noun("question", "questions")} answered"
        if saved.plan.has_round() {
          ", and {@round.answered.with_commas()} of {@round.total.with_commas()} in the short round"
        }
      </small>
    </p>
    if learner.id == saved.learner.id {
      <span class="badge primary">"Answering now"</span>
    } else {
      <button aria-label="Switch to {learner.name}" on.click={select(learner.id)}>"Switch"</button>
    }
    <button class="ghost" aria-label="Delete {learner.name}" on.click={remove(learner)}>
      "Delete"
    </button>
  </li>
}

view NameForm(id: HtmlName, label: Str, verb: Str, on.name: Text) {
  var name = ""

  fn submit() {
    on.name(@name)
    @name = ""
  }

  <form on.submit={submit()}>
    <label for={id}>{label}</label>
    <div class="field-row">
      <input
        id={id}
        required
        pattern=".*\\S.*"
        title="Type a name."
        autocomplete="off"
        value={edit @name}
      />
      <button>{verb}</button>
    </div>
  </form>
}
