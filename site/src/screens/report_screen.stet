// The pairs that surprise learners most, for the designers.
import fields
import extra/data_table
import ../parts/copying { CopyButton }
import ../parts/screen { Screen }
import ../rules/report { Finding }
import ../rules/survey
import ../saved

// The rest are in the table below them.
const most_listed = 10

live findings = report.findings(saved.table, saved.learners).filter(finding => finding.asked > 0)
live surprises = @findings.filter(finding => finding.surprised > 0)

pub view ReportScreen() {
  live learner_count =
    saved.learners.count(it => survey.progress(saved.table, it.answers).answered > 0)

  <Screen
    title="What surprises newcomers"
    lead="This is for the designers of {saved.table.language}. It counts only the first answer to each question, and none that came after a drill of its pair."
  >
    if @findings.is_empty() {
      <div class="card empty">
        <p>"Nobody has answered a question about this table yet."</p>
        <a class="button primary" href="?screen=questions">"Answer some yourself"</a>
      </div>
    } else {
      <dl class="stats">
        <div><dt>"Learners"</dt><dd>"{@learner_count}"</dd></div>
        <div><dt>"Pairs asked"</dt><dd>"{@findings.size}"</dd></div>
        <div><dt>"Pairs that surprised someone"</dt><dd>"{@surprises.size}"</dd></div>
      </dl>
      <Surprises/>
    }
    if saved.plan.has_round() { <ShortRound/> }
    if not @findings.is_empty() { <EveryPair/> }
  </Screen>
}

view Surprises() {
  live listed = @surprises.first_items(most_listed).list()

  <section aria-labelledby="surprises-heading">
    <h2 id="surprises-heading">"The most surprising pairs"</h2>
    if @listed.is_empty() {
      <p>"So far, nobody has expected anything but what the table does."</p>
    } else {
      <ol class="surprises card">
        for at, finding in @listed key at { <Surprise finding={finding}/> }
      </ol>
      <div class="row">
        <CopyButton
          label="Copy this list as text"
          text={report.as_text(saved.table.language, @listed)}
        />
      </div>
    }
  </section>
}

view Surprise(finding: Finding) {
  <li>
    <h3>"In the table, {finding.rule()}."</h3>
    <div class="tally">
      <div class="bar" aria-hidden="true">
        <span class="surprised" style.width="{finding.surprised * 100 / finding.asked}%"></span>
        <span class="unsure" style.width="{finding.unsure * 100 / finding.asked}%"></span>
      </div>
      <p>{finding.tally()}</p>
    </div>
    for at, misreading in finding.misreadings key at { <p class="muted">{misreading.spoken()}</p> }
  </li>
}

view ShortRound() {
  live round = report.round_findings(saved.plan, saved.learners)
  live finished_count = survey.count_finished(saved.plan, saved.learners)
  live finished = "{@finished_count.with_noun("learner has", "learners have")} finished the round."

  <section id="round" aria-labelledby="round-heading">
    <h2 id="round-heading">"The short round"</h2>
    <p id="finished">{@finished}</p>
    <PairTable findings={@round} label="Learners’ first answers in the short round, by pair"/>
    <div class="row">
      <CopyButton
        label="Copy the short round as text"
        text={report.round_as_text(saved.table.language, @finished, @round)}
      />
    </div>
  </section>
}

view EveryPair() {
  <section aria-labelledby="pairs-heading">
    <h2 id="pairs-heading">"Every pair that’s been asked"</h2>
    <PairTable findings={@findings} label="Learners’ first answers, by pair"/>
  </section>
}

data PairRow { rule: Text, surprised: Int, unsure: Int, agreed: Int }
pub PairRow is fields.Fields

view PairTable(findings: [Finding], label: Str) {
  live rows = findings.map(it => PairRow {
    rule: it.rule(),
    surprised: it.surprised,
    unsure: it.unsure,
    agreed: it.agreed(),
  })

  live columns = [
    data_table.column("rule", "In the table"),
    data_table.column("surprised", "Surprised", numeric: true),
    data_table.column("unsure", "Not sure", numeric: true),
    data_table.column("agreed", "Agreed", numeric: true),
  ]

  // It's in pages, since a screen reader can't reach the rows that a long list leaves undrawn.
  live table = data_table.table(@rows, row => row.rule, @columns)

  // The footer then stays, since its own "Rows per page" can leave just one page.
  var has_had_pages = false
  task notice_pages {
    run while @table.page_count > 1

    @has_had_pages = true
  }

  <div class="card"><data_table.Table table={@table} label={label}/></div>
  if @has_had_pages { <data_table.Footer table={@table}/> }
}
