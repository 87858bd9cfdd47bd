import icons { Icon }
import router
import ../saved

// The screen is in the address's query, as in "?screen=ranking", so Back and reloads work.
pub table Place | label: Str  | icon: icons.Drawing {
  questions     | "Questions" | icons.message_circle_question_mark
  ranking       | "Ranking"   | icons.list_ordered
  drill         | "Drill"     | icons.repeat
  table         | "Table"     | icons.rows_3
  surprises     | "Surprises" | icons.zap
  learners      | "Learners"  | icons.users
}

pub live place = Place.from_name(router.query("screen") else "") else Place.questions

pub view Masthead() {
  <header class="masthead">
    <p class="name">"Which Operator Goes First"</p>
    <p class="who">"{saved.table.language} · {saved.learner.name}"</p>
    <nav aria-label="Screens">
      for other in Place.all {
        <a href="?screen={other.name}" aria-current={if other == @place { "page" }}>
          <Icon name={other.icon}/>
          {other.label}
        </a>
      }
    </nav>
  </header>
}
