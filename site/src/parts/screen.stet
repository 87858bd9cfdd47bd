// The heading takes the focus when a screen opens, so a screen reader starts there.
pub view Screen(title: Str, lead: Str, children: view(), ...main) {
  <title>"{title} · Which Operator Goes First"</title>
  <main tabindex="-1" ...>
    <hgroup>
      <h1 id="heading" tabindex="-1" autofocus>{title}</h1>
      <p>{lead}</p>
    </hgroup>
    children()
  </main>
}
