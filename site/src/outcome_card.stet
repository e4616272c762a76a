// One member's favorite and weights. If their favorite loses, it shows why they preferred it.
import avatar { Avatar }
import locale
import ../../share/sheet { Sheet }
import ../../src/results { Disagreement, Outcome }
import ./charts { Swatch, WeightsBar, percent }

pub view OutcomeCard(sheet: Sheet, outcome: Outcome, is_tie: Bool) {
  live ballot = outcome.ballot
  live favorites = locale.list(sheet.candidate_names(outcome.favorites))

  <li class="card stack outcome">
    <header>
      <Avatar name={@ballot.name}/>
      <div>
        <small class="muted">
          {@ballot.name} if @ballot.is_me { " (you)" }
        </small>
        <h3>
          {@favorites} if outcome.favorites.size > 1 { " (tied)" }
        </h3>
      </div>
      if not outcome.disagreements.is_empty() {
        <span class="badge warning">"Loses"</span>
      } else {
        <span class="badge success">
          if is_tie {
            "Ties for first"
          } else if outcome.favorites.size > 1 {
            "One wins"
          } else {
            "Wins"
          }
        </span>
      }
    </header>
    <WeightsBar criteria={sheet.criteria} weights={@ballot.weights}/>
    <p class="points">
      for at, criterion in sheet.criteria {
        <span><Swatch criterion={at}/>"{criterion.name} {@ballot.weights[at]}"</span>
      }
    </p>
    for at, disagreement in outcome.disagreements key at {
      <Explanation sheet={sheet} disagreement={disagreement}/>
    }
  </li>
}

view Explanation(sheet: Sheet, disagreement: Disagreement) {
  Disagreement { favorite, winner, leads, main_reasons } = disagreement
  reasons = locale.list(main_reasons.map(at => Text(sheet.criteria[at].name)))
  widest = leads.map(lead => lead.abs()).max() else return

  <div class="explanation">
    <p>
      "Prefers {sheet.candidates[favorite].name} to {sheet.candidates[winner].name} by {leads.sum().with_commas()}, "
      if main_reasons.size > 1 { "equally for " } else { "mostly for " }
      <strong>{reasons}</strong>
      "."
    </p>
    for at, criterion in sheet.criteria {
      <div class="lead criterion-{at}" class.main={main_reasons.has(at)}>
        <span>{criterion.name}</span>
        <span class="axis">
          <span
            class.against={leads[at] < 0}
            style.width="{percent(leads[at].abs(), 2 * widest)}%"
          ></span>
        </span>
        <b>{signed(leads[at])}</b>
      </div>
    }
  </div>
}

fn signed(lead: Int) -> Text {
  sign = if lead > 0 { "+" } else if lead < 0 { "−" } else { "" }
  "{sign}{lead.abs().with_commas()}"
}
