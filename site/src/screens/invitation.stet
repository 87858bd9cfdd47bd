// A link that carries a table to a learner. The table is in the address's fragment, which browsers
// don't send to the host.
import browser
import router
import ../parts/copying { CopyButton }
import ../parts/screen { Screen }
import ../rules/presets { Preset }
import ../rules/question { questions_in }
import ../rules/round { Plan }
import ../rules/table_link
import ../rules/table_text
import ../saved

const marker = "table="

pub live offered: Text? = router.fragment().strip_prefix(marker).map(text => "{text}")

pub view InviteLearners() {
  var page_address = "{window.location.origin}{window.location.pathname}"
  live link = "{@page_address}#{marker}{table_link.pack(saved.table_source)}"

  <section aria-labelledby="invite-heading">
    <h2 id="invite-heading">"Invite learners"</h2>
    <p>
      "The link has the saved table in it, and goes to the questions without showing it. Learners can then send you their answers from the Learners screen."
    </p>
    <div class="row"><CopyButton label="Copy the link for learners" text={@link}/></div>
  </section>
}

// Following a link changes nothing until the person agrees.
pub view InvitationScreen(packed: Str) {
  live text = table_link.unpack(packed) else ""
  live plan: Plan? = table_text.reopen(@text) catch _ { none }

  if @plan is some(plan) {
    <Screen
      title="Try the operators of {plan.table.language}"
      lead="Its designers want to know how you’d expect its expressions to group."
    >
      <Offer plan={plan} text={@text}/>
    </Screen>
  } else {
    <Screen
      title="That link is damaged"
      lead="Its table can’t be read. Ask the designers to send it again."
    >
      <div class="row"><a class="button" href="?screen=questions">"Go on without it"</a></div>
    </Screen>
  }
}

fn length_of(plan: Plan) -> Text {
  total = questions_in(plan.table).size
  first = if plan.has_round() { plan.round_questions().size } else { total }
  length = "It takes {first.with_noun("short question", "short questions")}, with no time limit, and you can stop whenever you like."
  if first == total { length } else { "{length} More questions after those are optional." }
}

view Offer(plan: Plan, text: Str) {
  live would_replace_work =
    saved.table_source != text and not Preset.all.any(it => it.text == saved.table_source)
  live would_start_afresh =
    not plan.table.is_same_language(saved.table) and not saved.learner.answers.is_empty()

  // The Tab key skips the notices, so a screen reader has to say them at the button.
  live notice_ids: Literal? = match (@would_start_afresh, @would_replace_work) {
    (true, true) => "afresh replacing"
    (true, false) => "afresh"
    (false, true) => "replacing"
    (false, false) => none
  }

  fn accept() {
    saved.accept_table(text) catch _ { panic("only a table that can be read is offered") }
    router.replace("?screen=questions")
  }

  <div class="card stack">
    <p id="offer">{length_of(plan)}</p>
    if @would_start_afresh {
      <p id="afresh">
        "This is a different language from {saved.table.language}, so you’ll start afresh, as a new learner with no answers. {saved.learner.name} stays listed at Learners, with every answer."
      </p>
    }
    if @would_replace_work {
      <p id="replacing" class="alert warning">
        "This replaces the table for {saved.table.language} that’s saved in this browser. Answers are kept."
      </p>
    }
    <div class="row">
      <button class="primary" aria-describedby={@notice_ids} on.click={accept()}>
        "Start the questions"
      </button>
      if @would_replace_work { <a class="button" href="?screen=table">"Keep my table"</a> }
    </div>
  </div>
}
