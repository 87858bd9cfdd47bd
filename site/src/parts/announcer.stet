// Tells a screen reader what has just changed, without moving its focus.

var message = ""
var message_count = 0

pub fn announce(text: Str) {
  @message = text
  @message_count += 1
}

// A message stays until the next one. The key has it read again even if its words are the same.
pub view Announcer() {
  <div id="announcer" class="sr-only" role="status"><p key={@message_count}>{@message}</p></div>
}
