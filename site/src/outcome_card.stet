// One member's favorite and weights. If their favorite loses, it shows why they preferred it.
import avatar { Avatar }
import locale
import ../../share/sheet { Candidate, Criterion, Sheet }
import ../../share/visible
import ../../src/results { Disagreement, Outcome }
import ./charts { Swatch, WeightsBar, percent }
import ./standings { Costs }

pub view OutcomeCard(sheet: Sheet, name: Text, outcome: Outcome, is_tie: Bool, is_any_out: Bool) {
  live weights = outcome.ballot.weights

  <li class="card outcome">
    <div class="stack person">
      <Favorite sheet={sheet} name={name} outcome={outcome} is_tie={is_tie}/>
      <WeightsBar criteria={sheet.criteria} weights={@weights}/>
      <p class="points">
        for at, criterion in sheet.criteria {
          <span><Swatch criterion={at}/>"{criterion.name} "<b>"{@weights[at]}"</b></span>
        }
      </p>
    </div>
    <div class="stack why">
      <Costs sheet={sheet} costs={outcome.costs}/>
      if outcome.disagreements.is_empty() {
        <p class="muted">
          "These weights and the team's put the same candidate first"
          if is_any_out { ", of those in the running." } else { "." }
        </p>
      }
      for at, disagreement in outcome.disagreements key at {
        <Explanation sheet={sheet} disagreement={disagreement}/>
      }
    </div>
  </li>
}

view Favorite(sheet: Sheet, name: Text, outcome: Outcome, is_tie: Bool) {
  (ballot, has_several) = (outcome.ballot, outcome.favorites.size > 1)

  <header>
    <Avatar name={ballot.name}/>
    <div>
      <small class="muted">
        if ballot.is_me { "Your favorite" } else { "{name}'s favorite" }
      </small>
      <h3>
        {locale.list(sheet.candidate_names(outcome.favorites))} if has_several { " (tied)" }
      </h3>
    </div>
    if not outcome.disagreements.is_empty() {
      <span class="badge warning">"Loses"</span>
    } else {
      <span class="badge success">
        if is_tie { "Ties for first" } else if has_several { "One wins" } else { "Wins" }
      </span>
    }
  </header>
}

view Explanation(sheet: Sheet, disagreement: Disagreement) {
  favorite = sheet.candidates[disagreement.favorite]
  winner = sheet.candidates[disagreement.winner]
  reasons = disagreement.main_reasons

  <div class="explanation">
    <div>
      <p>
        "Prefers {favorite.name} to {winner.name} by {disagreement.leads.sum().with_commas()}, "
        if reasons.size > 1 { "equally for " } else { "mostly for " }
        <strong>{locale.list(reasons.map(at => Text(sheet.criteria[at].name)))}</strong>
        "."
      </p>
      for at in reasons {
        <div class="facts">
          "{sheet.criteria[at].name}: {fact(favorite, at)} against {fact(winner, at)}"
        </div>
      }
    </div>
    <Leads criteria={sheet.criteria} leads={disagreement.leads} main_reasons={reasons}/>
  </div>
}

fn fact(candidate: Candidate, criterion: Int) -> Text {
  rating = candidate.ratings[criterion]
  score = rating.score else panic("weighting opens only when every score is in")
  if visible.has_ink(rating.evidence) { "{score} ({rating.evidence})" } else { "{score}" }
}

view Leads(criteria: List<Criterion>, leads: List<Int>, main_reasons: List<Int>) {
  widest = leads.map(lead => lead.abs()).max() else return

  <div class="leads">
    for at, criterion in criteria {
      <div class="lead criterion-{at}" class.main={main_reasons.has(at)}>
        <span>{criterion.name}</span>
        <span class="axis">
          <span
            class.against={leads[at] < 0}
            style.width="{percent(leads[at].abs(), 2 * widest)}%"
          ></span>
        </span>
        <b>{signed(leads[at])}</b>
      </div>
    }
  </div>
}

fn signed(lead: Int) -> Text {
  sign = if lead > 0 { "+" } else if lead < 0 { "−" } else { "" }
  "{sign}{lead.abs().with_commas()}"
}
