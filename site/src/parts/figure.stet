// A question's expression in large type, with a numbered bracket on each of its two parts.
import ../rules/question { Question, Side }

// A screen reader gets the expression as one line, and not as the pieces that are drawn.
pub view Figure(question: Question, marked: Side? = none) {
  live values = question.expression().values

  <p id="expression" class="sr-only">{question.spoken()}</p>
  <div class="figure" class.is-marked={marked is not none} aria-hidden="true">
    <span class="bracket over" class.marked={marked == some(:left)}><b>"1"</b></span>
    <var>{@values[0]}</var>
    <span class="operator on-left">{question.left.name}</span>
    <var>{@values[1]}</var>
    <span class="operator on-right">{question.right.name}</span>
    <var>{@values[2]}</var>
    <span class="bracket under" class.marked={marked == some(:right)}><b>"2"</b></span>
  </div>
  if question.left.symbol is not none or question.right.symbol is not none {
    <p class="in-code">"In code: " <code>{question.expression().in_code()}</code></p>
  }
}
