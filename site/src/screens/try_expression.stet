// Says how the saved table groups an expression of any length.
import ../parts/announcer { announce }
import ../rules/expression { Expression }
import ../saved

type Outcome = grouped(Expression) | refused(message: Text)

fn outcome_of(text: Str) -> Outcome {
  found = expression.read(saved.table, text) catch mistake { return :refused(mistake.message()) }
  if found.operators.is_empty() {
    return :refused("That’s a single value, with nothing to work out.")
  }

  :grouped(found)
}

fn sentences_for(found: Expression) -> List<Text> {
  steps = found.steps()
  List.filled_by(steps.size, at => "Result {at + 1} is {steps[at]}.")
}

fn spoken(outcome: Outcome) -> Text {
  match outcome {
    :refused(message) => message
    :grouped(found) => sentences_for(found).join(" ")
  }
}

pub view TryExpression() {
  var typed = ""
  var submitted: Text? = none

  // This follows the table, so a grouping never outlives the table that it came from.
  live outcome = @submitted.map(text => outcome_of(text))

  fn submit() {
    @submitted = @typed
    announce(spoken(outcome_of(@typed)))
  }

  <section aria-labelledby="try-heading">
    <h2 id="try-heading">"Try an expression"</h2>
    <form on.submit={submit()}>
      <label for="try">"An expression, in names or symbols. Any other word is a value."</label>
      <div class="field-row">
        <input
          id="try"
          autocomplete="off"
          autocapitalize="none"
          spellcheck="false"
          value={edit @typed}
        />
        <button>"Group it"</button>
      </div>
    </form>
    match @outcome {
      some(:refused(message)) => <p id="grouping" class="danger">{message}</p>
      some(:grouped(found)) => <Steps found={found}/>
      none => {}
    }
  </section>
}

view Steps(found: Expression) {
  <div class="card stack">
    <p id="grouping" class="grouped">{found.bracketed()}</p>
    <ul id="steps">
      for at, sentence in sentences_for(found) key at { <li>{sentence}</li> }
    </ul>
  </div>
}
