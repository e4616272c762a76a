// The drawings. A criterion has the same color in all of them, which goes by its position.
import ../../share/points { budget }
import ../../share/running { Standing }
import ../../share/sheet { Criterion, Sheet, top_score }
import ../../share/tally
import ./standings { why_out }

pub view Swatch(criterion: Int) {
  <span class="swatch criterion-{criterion}" aria-hidden="true"></span>
}

pub fn percent(part: Int, whole: Int) -> F64 { 100.0 * F64(part) / F64(whole) }

// One criterion's part of a bar.
view Segment(criterion: Int, part: Int, whole: Int, tip: Text) {
  if part > 0 {
    <span
      class="segment criterion-{criterion}"
      style.width="{percent(part, whole)}%"
      role="img"
      aria-label={tip}
      data-tip={tip}
    ></span>
  }
}

// Shows how some points are spread. Any that are still to be spent leave a gap at the end.
pub view WeightsBar(criteria: List<Criterion>, weights: List<Int>) {
  <div class="bar weights-bar">
    for at, criterion in criteria {
      <Segment
        criterion={at}
        part={weights[at]}
        whole={max(budget, weights.sum())}
        tip="{criterion.name}: {weights[at]}"
      />
    }
  </div>
}

// Lists the candidates from the highest total down, with those that are out last. A full bar would
// be all tens.
pub view Ranking(sheet: Sheet, standings: List<Standing>, weights: List<Int>) {
  live scores = sheet.scores()
  live totals = tally.totals(@scores, weights)
  live order = List
    .filled_by(@totals.size, at => at)
    .sorted_by(at => (standings[at] is not :running, -@totals[at]))
  live ranked_totals = @order.filter(at => standings[at] is :running).map(at => @totals[at])

  <ol class="ranking">
    for candidate in @order {
      total = @totals[candidate]
      is_out = standings[candidate] is not :running
      place = tally.place(@ranked_totals, total)
      <li class.first={not is_out and place == 1} class.out={is_out}>
        <span class="place">
          if is_out { "Out" } else { "{place}" }
        </span>
        <span class="name">
          {sheet.candidates[candidate].name}
          if not is_out and @ranked_totals.count(other => other == total) > 1 {
            " " <span class="badge">"Tied"</span>
          }
        </span>
        <b class="total">{total.with_commas()}</b>
        <TotalBar criteria={sheet.criteria} scores={@scores[candidate]} weights={weights}/>
        if why_out(sheet, sheet.candidates[candidate], standings[candidate]) is some(why) {
          <small class="why-out">{why}</small>
        }
      </li>
    }
  </ol>
}

view TotalBar(criteria: List<Criterion>, scores: List<Int>, weights: List<Int>) {
  live parts = List.filled_by(criteria.size, at => scores[at] * weights[at])
  live tips: List<Text> = List.filled_by(criteria.size, at => {
    "{criteria[at].name}: {scores[at]} × {weights[at]} = {@parts[at].with_commas()}"
  })

  // The keyboard stops once at each bar, and is shown all of its parts.
  live whole_tip = @tips.join("; ")

  <div class="bar" role="img" tabindex="0" aria-label={@whole_tip} data-tip={@whole_tip}>
    for at, tip in @tips key at {
      <Segment criterion={at} part={@parts[at]} whole={top_score * weights.sum()} tip={tip}/>
    }
  </div>
}
