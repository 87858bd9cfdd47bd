// Tells a screen reader what has just changed, without moving its focus, and says it aloud if
// asked.
import router
import tab
import ./voice { Voice }

var message = ""
var message_count = 0
var is_aloud = false

pub fn announce(text: Str) {
  @message = text
  @message_count += 1
  if @is_aloud { Voice.say(text) }
}

// A message stays until the next one. The key has it read again even if its words are the same.
pub view Announcer() {
  task forget_the_last_screen {
    restart on router.url

    @message = ""
    if @is_aloud { Voice.hush() }
  }

  <div id="announcer" class="sr-only" role="status"><p key={@message_count}>{@message}</p></div>
}

// Announces `spoken`, which is what R would now say. OutsideChanges knows this tab's own changes by
// a message that ends with those words, so any other words go in the `preface`.
pub fn announce_question(spoken: Str, preface: Str = "") {
  announce(if preface.is_empty() { spoken } else { "{preface} {spoken}" })
}

// Puts down to another tab any change to `spoken` that hasn't had its `announce_question`.
pub view OutsideChanges(spoken: Str) {
  // What it was when the learner was last here.
  var known: Text = spoken

  task announce_changes {
    run while tab.visible
    restart on spoken

    if spoken != @known and not @message.ends_with(spoken) {
      announce_question(spoken, preface: "Another tab has changed this question.")
    }

    @known = spoken
  }
}

// `opening` is what to say when it's turned on.
pub view ReadAloudSwitch(opening: Str) {
  var has_voice = Voice.is_available()

  fn set_aloud(is_on: Bool) {
    @is_aloud = is_on
    if is_on { Voice.say(opening) } else { Voice.hush() }
  }

  if @has_voice {
    <label>
      <input type="checkbox" role="switch" checked={@is_aloud} on.change={set_aloud(checked)}/>
      "Read aloud"
    </label>
  }
}
