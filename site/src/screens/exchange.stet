// With no server, answers travel from a learner to the designers as plain text.
import browser
import uploads
import widgets/dialog
import ../parts/announcer { announce }
import ../parts/copying { CopyButton }
import ../rules/outcome { Fate, Outcome, Source }
import ../rules/sent_copy { Contents, SentCopy }
import ../saved

pub view SendAnswers() {
  live text = sent_copy.write(saved.learner)

  <section aria-labelledby="send-heading">
    <h2 id="send-heading">"Send your answers to the designers"</h2>
    if saved.learner.answers.is_empty() {
      <p class="muted">"{saved.learner.name} has no answers to send yet."</p>
    } else {
      <p>
        "They’re plain text, with your name and a line for each answer, to paste into a message or attach."
      </p>
      <div class="row">
        <button on.click={Files.download(File([@text], "operator-answers.txt"))}>
          "Download my answers"
        </button>
        <CopyButton label="Copy my answers" text={@text}/>
      </div>
    }
  </section>
}

pub view CollectAnswers() {
  var pasted = ""
  var told = ""
  var waiting = Deque<List<File>>()

  fn tell(outcome: Outcome) {
    @told = outcome.text(is_stored: saved.are_answers_stored)
    announce(@told)
  }

  action collect_pasted() {
    skip if running

    outcome = await collect([:pasted(@pasted)])
    if saved.are_answers_stored and not outcome.may_lack_answers() { @pasted = "" }
    tell(outcome)
  }

  // It's a task, since a dialog that the file button's own event leads to is declined from the
  // button's second use, as if the page had moved on.
  task collect_waiting_files {
    run while not @waiting.is_empty()

    while @waiting.first() is some(files) {
      tell(await collect(files.map(file => Input.file(file))))
      _ = @waiting.pop_front()
    }
  }

  <section aria-labelledby="collect-heading">
    <h2 id="collect-heading">"Add answers that were sent to you"</h2>
    <uploads.DropZone on.files={@waiting.push_back(value)}>
      <form on.submit={collect_pasted()}>
        <label for="mails">"Paste one learner’s answers, or several"</label>
        <textarea
          id="mails"
          rows="3"
          spellcheck="false"
          aria-describedby="mails-hint"
          value={edit @pasted}
        ></textarea>
        <p id="mails-hint" class="hint">"You can paste a whole mail, or several."</p>
        <div class="row">
          <button>"Add these answers"</button>
          <uploads.FileButton accept=".txt,text/plain" on.files={@waiting.push_back(value)}>
            "Open files"
          </uploads.FileButton>
        </div>
      </form>
    </uploads.DropZone>
    if not @told.is_empty() { <p id="collected" class="alert">{@told}</p> }
  </section>
}

type Input = pasted(Text) | file(File)

fn collect(inputs: List<Input>) -> Outcome {
  var outcome = Outcome(is_retry: not saved.are_answers_stored)
  for input in inputs {
    (source, text) = match input {
      :pasted(text) => (Source.pasted, text)
      :file(file) => (Source.file(Files.name(file)), await text_in(file))
    }

    contents = sent_copy.read(text) catch problem {
      outcome.add_refusal(source, problem)
      continue
    }

    for receipt in await receive(contents, source) { outcome.add_fate(receipt.name, receipt.fate) }
    outcome.add_any_warning(source, contents)
  }

  outcome
}

// A file that can't be read has no answers in it.
fn text_in(file: File) -> Text {
  if await Files.read_text(file) is some(text) { return text }
  bytes = (await Files.read_bytes(file)) else return ""
  sent_copy.salvage(bytes) else ""
}

// What became of a copy from the learner with this id, and what the outcome calls them.
data Receipt { id: Int, name: Text, fate: Fate }

fn receive(contents: Contents, source: Source) -> List<Receipt> {
  var receipts = List<Receipt>()
  for found in contents.copies {
    if contents.has_corrected(found) {
      receipts.push(Receipt { id: found.learner.id, name: found.learner.name, fate: :passed_over })
    } else {
      receipts.push(await take_in(found, contents, source))
    }
  }

  // A passed-over copy's learner is only looked up now, since a later copy may have listed them.
  for edit it in receipts {
    if it.fate == :passed_over { it.name = listed_name(it.id, sent_as: it.name) }
  }

  receipts
}

// They may be listed under another name than their copy's, which may be someone else's. They're
// not listed at all if another tab has deleted them while a dialog was open.
fn listed_name(id: Int, sent_as: Str) -> Text {
  saved.learners.first_where(it => it.id == id)?.name else sent_as
}

fn take_in(found: SentCopy, contents: Contents, source: Source) -> Receipt {
  // A copy gets no chance to replace one that has corrected it.
  proved require not any other in contents.copies { sent_copy.corrects(other, found) }

  sent = found.learner
  merge = saved.merge_learner(sent)
  name = listed_name(sent.id, sent_as: sent.name)
  fate: Fate = match merge {
    :added => :added(sent.answers.size)
    :updated => :updated
    :unchanged => :unchanged
    :conflicting => if await confirm_replacing(name, found, contents, source) {
      saved.replace_answers(sent)
      :replaced
    } else {
      :kept
    }
  }

  Receipt { id: sent.id, name, fate }
}

fn confirm_replacing(name: Str, found: SentCopy, contents: Contents, source: Source) -> Bool {
  subject = if source is :file(file_name) { "The copy in {file_name}" } else { "The pasted copy" }
  answers = found.learner.answers.size.with_noun("answer", "answers")
  is_one_of_several = contents.copies_from(found.learner.id) > 1
  place = if is_one_of_several { " begins at line {found.first_line}," } else { "" }
  await dialog.confirm(
    "Replace the answers from {name}?",
    detail: "{subject} has {answers},{place} and disagrees with the one that’s here. That happens if an answer was undone in between. Only one can be kept, so choose the one that was sent last.",
    accept: "Replace",
    decline: "Keep what’s here",
    is_destructive: true,
  )
}
