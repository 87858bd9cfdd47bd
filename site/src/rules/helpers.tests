import ./answer { Answer }
import ./operators { Table }
import ./question { Question, Side, questions_in }
import ./round { Plan }
import ./table_text

pub fn plan_of(text: Str) -> Plan {
  table_text.read(text) catch problem { panic("{problem.message()}") }
}

pub fn table_of(text: Str) -> Table { plan_of(text).table }

pub fn question_in(table: Table, spoken: Str) -> Question {
  questions_in(table).first_where(it => it.spoken() == spoken) else panic("no question is {spoken}")
}

// Makes answers from lines such as "(x plus y) times z", where no brackets means "not sure".
pub fn answers_of(table: Table, lines: [Text]) -> List<Answer> {
  lines.map(line => {
    question = question_in(table, line.replace("(", "").replace(")", ""))
    chosen: Side? = if line.starts_with("(") {
      :left
    } else if line.ends_with(")") {
      :right
    } else {
      none
    }

    Answer.to(question, chosen)
  })
}

// Makes answers from generated numbers.
pub fn generated_answers(table: Table, picks: [(u8, Side?)]) -> List<Answer> {
  questions = questions_in(table)
  picks.map(((pick, chosen)) => Answer.to(questions[Int(pick) % questions.size], chosen))
}
