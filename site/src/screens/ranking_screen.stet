// The order that the learner believes in, its circles, and where it differs from the table.
import ../parts/ring { Ring }
import ../parts/screen { Screen }
import ../rules/belief { beliefs_in, describe, table_order }
import ../rules/chain { Circle, circles_in, links_in }
import ../rules/drill
import ../rules/operators { Operator }
import ../rules/question { pairs_in }
import ../rules/ranking { Tier, rank, standing_of }
import ../saved

// Answers that are close to random make many circles, so the longer ones are folded away.
const circles_in_view = 2

live beliefs = beliefs_in(saved.learner.answers, saved.table)
live links = links_in(@beliefs)

pub view RankingScreen() {
  live pair_count = pairs_in(saved.table).size

  <Screen
    title="The order you believe in"
    lead="Your latest answers show what you believe about {@beliefs.size.with_commas()} of {@pair_count.with_noun("pair", "pairs")} of operators."
    ends_undo={true}
  >
    if @beliefs.is_empty() {
      <div class="card empty">
        <p>"There’s nothing to rank yet. Most pairs take two answers, one for each way round."</p>
        <a class="button primary" href="?screen=questions">"Answer some questions"</a>
      </div>
    } else {
      <Tiers/>
      <Circles/>
      <Differences/>
    }
  </Screen>
}

view Tiers() {
  live ranking = rank(saved.table.operators(), @links)

  <section aria-labelledby="tiers-heading">
    <h2 id="tiers-heading">"From first to last"</h2>
    <p class="muted">
      "Each operator lists just the ones that you compared it with. Their places here say nothing about two that you haven’t compared."
    </p>
    if not @ranking.tiers.is_empty() {
      <ol class="tiers card" role="list">
        for at, tier in @ranking.tiers key at { <TierRow tier={tier}/> }
      </ol>
    }
    if not @ranking.unplaced.is_empty() {
      <p id="unplaced">"Not placed yet: {@ranking.unplaced.map(it => it.name).join(", ")}."</p>
    }
  </section>
}

view TierRow(tier: Tier) {
  <li class.circular={tier.is_circular}>
    if tier.is_circular {
      <p class="note">"These go round in a circle, so they share one place."</p>
    }
    for operator in tier.operators key operator.name { <Standing operator={operator}/> }
  </li>
}

view Standing(operator: Operator) {
  <p class="standing">
    <b>"{operator.name} "</b>
    <span>{standing_of(operator, @links).spoken()}</span>
  </p>
}

view Circles() {
  live circles = circles_in(@links)
  live folded = @circles[min(circles_in_view, @circles.size)..].list()

  <section id="circles" aria-labelledby="circles-heading">
    <h2 id="circles-heading">"Circular beliefs"</h2>
    if @circles.is_empty() { <p>"Your answers so far have none."</p> }
    for at, circle in @circles.first_items(circles_in_view) key at { <CircleCard circle={circle}/> }
    if not @folded.is_empty() {
      <details>
        <summary>{@folded.size.with_noun("more circle", "more circles")}</summary>
        <div class="stack">
          for at, circle in @folded key at { <CircleCard circle={circle}/> }
        </div>
      </details>
    }
  </section>
}

view CircleCard(circle: Circle) {
  <div class="card circle">
    <Ring circle={circle}/>
    <div>
      <p>"You believe that:"</p>
      <ul>
        for at, link in circle.links key at { <li>{link.spoken()}</li> }
      </ul>
      <p class="muted">"That comes back to where it began, so no table could agree with it all."</p>
    </div>
  </div>
}

view Differences() {
  live differences = @beliefs.filter(belief => belief.differs_from_table())
  live due_count = drill.due_pairs(saved.table, saved.learner.answers).size

  <section id="differences" aria-labelledby="differences-heading">
    <h2 id="differences-heading">"Where you and the table differ"</h2>
    if @differences.is_empty() {
      <p>"Each of these beliefs agrees with the table."</p>
    } else {
      <ul class="differences card" role="list">
        for at, belief in @differences key at {
          <li>
            <p><b>"You: "</b> "{describe(belief.pair, belief.order)}."</p>
            <p><b>"Table: "</b> "{describe(belief.pair, table_order(belief.pair))}."</p>
          </li>
        }
      </ul>
    }
    if @due_count > 0 {
      <p class="row">
        <a class="button primary" href="?screen=drill">
          "Drill {@due_count.with_noun("pair", "pairs")}"
        </a>
        if @due_count > @differences.size {
          <span class="muted">
            "That includes any pair with an answer that you missed or weren’t sure of."
          </span>
        }
      </p>
    }
  </section>
}
