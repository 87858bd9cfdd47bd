// Where designers enter their table, hear it read back, and try expressions under it.
import storage
import widgets/dialog
import ../parts/announcer { announce }
import ../parts/screen { Screen }
import ../rules/operators { Entry, Kind }
import ../rules/presets { Preset }
import ../rules/question { questions_in }
import ../rules/table_text
import ../saved
import ./invitation { InviteLearners }
import ./try_expression { TryExpression }

// What's been typed and not yet saved outlasts a reload, and a visit to another screen.
live draft = storage.slot<Text?>("table draft", none)
live text = @draft.value else saved.table_source
live is_changed = @text != saved.table_source

pub view TableScreen() {
  <Screen
    title="The table of operators"
    lead="This is for the language’s designers. If you’re a learner, answer the questions before you read it."
  >
    <div class="workbench">
      <Editor/>
      <Levels/>
    </div>
    <ShortRound/>
    <TryExpression/>
    <InviteLearners/>
  </Screen>
}

view Editor() {
  var complaint = ""

  // The draft only goes once the browser has the same text as its table.
  fn type_in(typed: Str) {
    @draft.set(if typed == saved.table_source and saved.is_table_stored { none } else { typed })
    @complaint = ""
  }

  fn save() {
    saved.set_table(@text) catch problem { return complain(problem) }
    type_in(saved.table_source)
    if saved.is_table_stored {
      return announce("Saved. {saved.table.language} has {summary()}.")
    }

    announce(
      "Not saved. This browser couldn’t store the table. It’s in use until the page is closed, so keep a copy."
    )
  }

  // The caret goes to the line that's wrong, which a listener can't find at a glance.
  fn complain(problem: table_text.Problem) {
    @complaint = problem.message()
    announce("Not saved. {@complaint}")
    earlier_lines = @text.split_inclusive('\n').first_items((problem.line else 1) - 1)
    Window.focus("table-text")
    Window.place_caret("table-text", earlier_lines.map(line => "{line}").join(""))
  }

  fn discard() {
    type_in(saved.table_source)
    announce("The field has the saved table again.")
    Window.focus("table-text")
  }

  action start_from(preset: Preset) {
    skip if running

    is_own_work = not Preset.all.any(other => other.text == @text)
    (question, detail) = if @is_changed {
      ("Replace what you’ve typed?", "")
    } else {
      (
        "Replace your table?",
        "Only one table is kept, so yours will be gone once you save this one.",
      )
    }

    if is_own_work and not await dialog.confirm(question, detail: detail, accept: "Replace") {
      return
    }

    type_in(preset.text)
    announce("The field now has {preset.label}. Save the table to use it.")
  }

  <section aria-labelledby="editor-heading">
    <h2 id="editor-heading">"Enter a table"</h2>
    <form on.submit={save()}>
      <label for="table-text">"One line for each level, from the one that goes first"</label>
      <textarea
        id="table-text"
        spellcheck="false"
        autocapitalize="none"
        aria-describedby="table-problem table-hint"
        aria-invalid={not @complaint.is_empty()}
        value={@text}
        on.input={type_in(value)}
      ></textarea>
      <p id="table-problem" class="danger">{@complaint}</p>
      <p id="table-hint" class="hint">
        "Begin a line with left, right, prefix or postfix, and a colon. Then give its operators’ spoken names, with commas between them. A symbol may follow a name, as in “left: times *, divided by /”."
      </p>
      <div class="row">
        <button class="primary">"Save table"</button>
        if @is_changed {
          <button type="button" on.click={discard()}>"Discard changes"</button>
        }
        if @is_changed or not saved.is_table_stored {
          <span class="badge warning">"Not saved"</span>
        }
      </div>
    </form>
    <div class="row" role="group" aria-labelledby="presets-label">
      <span id="presets-label" class="hint">"Or start from"</span>
      for preset in Preset.all {
        <button class="small" on.click={start_from(preset)}>{preset.label}</button>
      }
    </div>
  </section>
}

fn summary() -> Text {
  operator_count = saved.table.entries.size.with_noun("operator", "operators")
  level_count = saved.table.levels().size.with_noun("level", "levels")
  question_count = questions_in(saved.table).size.with_noun("question", "questions")
  whole = "{operator_count} on {level_count}, for {question_count}"
  if not saved.plan.has_round() { return whole }
  "{whole}, with {saved.plan.round_questions().size.with_commas()} in the short round"
}

view Levels() {
  <section aria-labelledby="levels-heading">
    <h2 id="levels-heading">"In use: {saved.table.language}"</h2>
    <p id="summary">"{summary()}."</p>
    <ol class="levels card">
      for at, level in saved.table.levels() key at {
        <li>
          <b>"{level.map(with_symbol).join(", ")} "</b><small>{describe(level[0].kind)}</small>
        </li>
      }
    </ol>
    <p class="hint">"Answers are kept when the table changes, and are judged by the new one."</p>
  </section>
}

view ShortRound() {
  live question_count = saved.plan.round_questions().size.with_noun("question", "questions")
  live suggested_size = table_text.suggested_round_size(saved.table_source)

  <section aria-labelledby="round-heading">
    <h2 id="round-heading">"A short round"</h2>
    if saved.plan.has_round() {
      <p id="round-size">"Learners are first asked {@question_count}, about:"</p>
      <ul class="round-pairs card">
        for at, pair in saved.plan.round key at { <li>{pair.spoken()}</li> }
      </ul>
    }
    if @suggested_size is some(size) {
      <p id="suggestion" class="alert">
        "This table has a lot of questions. Add the line “round: levels” for a short round of {size.with_noun("question", "questions")}."
      </p>
    }
    <p>
      "Everyone answers the round first, and the other questions are optional. To set it, put either of these lines anywhere in the table, or several of them."
    </p>
    <ul id="round-help">
      <li>
        "“round: levels” pairs the first operator of each level with that of the nearest earlier level that it can meet, and of the nearest later one. A right level also gets a run of its first operator."
      </li>
      <li>
        "“ask: equals, bit and, and” takes every two of the named operators that can meet. With just one name, it takes a run of that operator."
      </li>
    </ul>
    <p class="hint">"Two prefix operators never meet, nor do two postfix ones."</p>
  </section>
}

fn with_symbol(entry: Entry) -> Text {
  if entry.symbol is some(symbol) { "{entry.name} {symbol}" } else { entry.name }
}

table describe(kind: Kind) -> Str {
  :left    => "between two values, left to right"
  :right   => "between two values, right to left"
  :prefix  => "before its value"
  :postfix => "after its value"
}
