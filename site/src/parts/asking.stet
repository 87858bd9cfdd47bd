// The controls that answer a question. There are three ways, and all give the same Reply: a button,
// a single key, or a line that's typed. The field is there because a screen reader keeps single
// keys for itself everywhere else.
import widgets/shortcuts { Command }
import ../rules/question { Question }
import ../rules/reply { Reply }
import ./announcer { announce }

// A screen's heading and its question, if it has one, as they're announced.
pub fn prompt(heading: Str, question: Question?) -> Text {
  asked = question else return "{heading}."
  "{heading}. {asked.spoken()}. Which is first? 1: {asked.part(:left)}. 2: {asked.part(:right)}."
}

pub const out_of_date = "Another tab has changed these answers, so that one wasn’t counted."

var listener = shortcuts.Listener()

// A key that's held down counts once, or it would answer questions that haven't been heard.
pub fn reply_for_key(event: KeyEvent) -> Reply? {
  if event.repeat { return none }
  @listener.press(event, [
    Command { id: Reply.choose(:left), label: "The first part", keys: "1" },
    Command { id: Reply.choose(:right), label: "The second part", keys: "2" },
    Command { id: Reply.choose(none), label: "Not sure", keys: "3" },
    Command { id: Reply.repeat, label: "Repeat the question", keys: "r" },
    Command { id: Reply.undo, label: "Undo", keys: "u" },
  ])
}

pub view Choices(question: Question, on.reply: Reply) {
  <div class="choices" role="group" aria-label="Which part is worked out first?">
    <Choice
      class="on-left"
      number="1"
      label={question.part(:left)}
      on.pick={on.reply(:choose(:left))}
    />
    <Choice
      class="on-right"
      number="2"
      label={question.part(:right)}
      on.pick={on.reply(:choose(:right))}
    />
    <Choice class="unsure" number="3" label="Not sure" on.pick={on.reply(:choose(none))}/>
  </div>
}

// The button stays for the next question, so a double click or a held Enter only counts once.
view Choice(number: Str, label: Str, on.pick, ...button) {
  <button
    on.click={if event.click_count < 2 { on.pick() }}
    on.keydown.enter={if event.repeat { event.prevent_default() }}
    ...
  >
    <kbd>{number}</kbd>
    " {label}"
  </button>
}

pub view ReplyField(question: Question, hint: Str, on.reply: Reply) {
  var typed = ""
  var complaint = ""

  // The field stays, to keep the focus. What was typed for one question mustn't answer the next.
  task start_afresh {
    restart on question

    @typed = ""
    @complaint = ""
  }

  fn submit() {
    understood = reply.read(question, @typed)
    @complaint = if understood is none {
      "“{@typed.trim()}” isn’t an answer. Type 1, 2 or 3."
    } else {
      ""
    }

    @typed = ""
    if understood is some(given) { on.reply(given) } else { announce(@complaint) }
  }

  <form class="reply" on.submit={submit()}>
    <label for="reply">"Or type your answer"</label>
    <input
      id="reply"
      autocomplete="off"
      autocapitalize="none"
      spellcheck="false"
      aria-describedby="reply-hint"
      value={edit @typed}
    />
    <small id="reply-hint" class.danger={not @complaint.is_empty()}>
      if @complaint.is_empty() { {hint} } else { {@complaint} }
    </small>
  </form>
}
