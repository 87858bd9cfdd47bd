import tab
import ../saved

// The heading takes the focus when a screen opens, so a screen reader starts there. A screen that
// `ends_undo` tells a learner how their answers compare with the table.
pub view Screen(title: Str, lead: Str, ends_undo: Bool = false, children: view(), ...main) {
  // While it shows, another tab may add an answer or switch to another learner.
  task make_answers_final {
    run while ends_undo and tab.visible
    restart on saved.learner.id, saved.learner.can_undo()

    saved.make_answers_final()
  }

  <title>"{title} · Which Operator Goes First"</title>
  <main tabindex="-1" ...>
    <hgroup>
      <h1 id="heading" tabindex="-1" autofocus>{title}</h1>
      <p>{lead}</p>
    </hgroup>
    children()
  </main>
}
