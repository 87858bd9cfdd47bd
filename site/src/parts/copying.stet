import ./announcer { announce }

// Where the browser won't copy, the text is shown in a field to copy by hand.
pub view CopyButton(label: Str, text: Str) {
  var copied: Text? = none
  var is_refused = false

  action copy_text() {
    skip if running

    wanted: Text = text
    is_copied = await Clipboard.write(wanted)
    @copied = if is_copied { wanted } else { none }
    @is_refused = not is_copied
    announce(
      if is_copied { "Copied." } else { "This browser wouldn’t copy it. Copy it from this field." }
    )
  }

  <button on.click={copy_text()}>{label}</button>
  if @copied == text { <span class="badge success">"Copied"</span> }
  if @is_refused {
    <textarea aria-label="Text to copy by hand" readonly autofocus value={text}></textarea>
  }
}
