// With no server, answers travel from a learner to the designers as plain text.
import browser
import uploads
import widgets/dialog
import ../parts/announcer { announce }
import ../parts/copying { CopyButton }
import ../rules/roster { Learner }
import ../rules/sent_copy { Contents, SentCopy }
import ../saved

const not_stored = "Not saved. This browser couldn’t store these answers, so keep the copy. They only count until the page is closed."

// Part of an outcome. One that `needs_storage` is only true if the answers are then stored.
data Remark { text: Text, needs_storage: Bool = false }

fn outcome_of(remarks: [Remark]) -> Text {
  if saved.are_answers_stored or not remarks.any(it => it.needs_storage) {
    return remarks.map(it => it.text).join(" ")
  }

  (["{not_stored}"] + remarks.filter(it => not it.needs_storage).map(it => it.text)).join(" ")
}

pub view SendAnswers() {
  live text = sent_copy.write(saved.learner)

  <section aria-labelledby="send-heading">
    <h2 id="send-heading">"Send your answers to the designers"</h2>
    if saved.learner.answers.is_empty() {
      <p class="muted">"{saved.learner.name} has no answers to send yet."</p>
    } else {
      <p>
        "They’re plain text, with your name and a line for each answer, to paste into a message or attach."
      </p>
      <div class="row">
        <button on.click={Files.download(File([@text], "operator-answers.txt"))}>
          "Download my answers"
        </button>
        <CopyButton label="Copy my answers" text={@text}/>
      </div>
    }
  </section>
}

pub view CollectAnswers() {
  var pasted = ""
  var outcome = ""
  var waiting = Deque<List<File>>()

  fn tell(message: Str) {
    @outcome = message
    announce(message)
  }

  action collect_pasted() {
    skip if running

    is_retry = not saved.are_answers_stored
    contents = sent_copy.read(@pasted) catch problem {
      return tell("Nothing was added. {problem.message()}")
    }

    var remarks = await collect(contents, source: "The pasted copy", is_retry)
    if contents.warning() is some(warning) {
      remarks.push(Remark { text: warning })
    } else if saved.are_answers_stored {
      @pasted = ""
    }

    tell(outcome_of(remarks))
  }

  // It's a task, since a dialog that the file button's own event leads to is declined from the
  // button's second use, as if the page had moved on.
  task collect_waiting_files {
    run while not @waiting.is_empty()

    while @waiting.first() is some(files) {
      await collect_files(copy files)
      _ = @waiting.pop_front()
    }
  }

  fn collect_files(files: List<File>) {
    is_retry = not saved.are_answers_stored
    var remarks = List<Remark>(), warnings = List<Remark>()
    for file in files {
      text = await text_in(file)
      name = Files.name(file)
      contents = sent_copy.read(text) catch problem {
        remarks.push(Remark { text: "{name}: {problem.message()}" })
        continue
      }

      remarks += await collect(contents, source: "The copy in {name}", is_retry)
      if contents.warning() is some(warning) { warnings.push(Remark { text: "{name}: {warning}" }) }
    }

    tell(outcome_of(remarks + warnings))
  }

  <section aria-labelledby="collect-heading">
    <h2 id="collect-heading">"Add answers that were sent to you"</h2>
    <uploads.DropZone on.files={@waiting.push_back(value)}>
      <form on.submit={collect_pasted()}>
        <label for="mails">"Paste one learner’s answers, or several"</label>
        <textarea
          id="mails"
          rows="3"
          spellcheck="false"
          aria-describedby="mails-hint"
          value={edit @pasted}
        ></textarea>
        <p id="mails-hint" class="hint">"You can paste a whole mail, or several."</p>
        <div class="row">
          <button>"Add these answers"</button>
          <uploads.FileButton accept=".txt,text/plain" on.files={@waiting.push_back(value)}>
            "Open files"
          </uploads.FileButton>
        </div>
      </form>
    </uploads.DropZone>
    if not @outcome.is_empty() { <p id="collected" class="alert">{@outcome}</p> }
  </section>
}

// A file that can't be read has no answers in it.
fn text_in(file: File) -> Text {
  if await Files.read_text(file) is some(text) { return text }
  bytes = (await Files.read_bytes(file)) else return ""
  sent_copy.salvage(bytes) else ""
}

// Returns a remark for each copy in the text. In a retry after a save that failed, the page may
// have their answers already.
fn collect(contents: Contents, source: Str, is_retry: Bool) -> List<Remark> {
  var sentences = List<Text?>()
  for found in contents.copies {
    if contents.has_corrected(found) {
      sentences.push(none)
    } else {
      sentences.push(await take_in(found, contents, source, is_retry))
    }
  }

  // A passed-over copy's learner is only looked up now, since a later copy may have listed them.
  List.filled_by(sentences.size, at => match sentences[at] {
    some(text) => Remark { text, needs_storage: true }
    none => Remark {
      text: "Passed over a quoted copy from {listed_name(contents.copies[at].learner)}.",
    }
  })
}

// They may be listed under another name than their copy's, which may be someone else's. They're
// not listed at all if another tab has deleted them while a dialog was open.
fn listed_name(sent: Learner) -> Text {
  saved.learners.first_where(it => it.id == sent.id)?.name else sent.name
}

fn take_in(found: SentCopy, contents: Contents, source: Str, is_retry: Bool) -> Text {
  // A copy gets no chance to replace one that has corrected it.
  proved require not any other in contents.copies { sent_copy.corrects(other, found) }

  sent = found.learner
  outcome = saved.merge_learner(sent)
  name = listed_name(sent)
  answers = sent.answers.size.with_noun("answer", "answers")
  match outcome {
    :added => "Added {name}, with {answers}."
    :updated => "Updated {name}."
    :unchanged if is_retry => "Saved the answers from {name}."
    :unchanged => "There’s nothing new from {name}."
    :conflicting => {
      is_one_of_several = contents.copies_from(sent.id) > 1
      place = if is_one_of_several { " begins at line {found.first_line}," } else { "" }
      is_wanted = await dialog.confirm(
        "Replace the answers from {name}?",
        detail: "{source} has {answers},{place} and disagrees with the one that’s here. That happens if an answer was undone in between. Only one can be kept, so choose the one that was sent last.",
        accept: "Replace",
        decline: "Keep what’s here",
        is_destructive: true,
      )
      if not is_wanted { return "Kept the answers from {name} that were here." }
      saved.replace_answers(sent)
      "Replaced the answers from {name}."
    }
  }
}
