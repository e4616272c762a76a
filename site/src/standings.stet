// How the page says that a candidate is out of the running, and what that cost.
import ../../share/running { Standing }
import ../../share/sheet { Candidate, Sheet }
import ../../src/results { Cost }

pub view OutBadge(standing: Standing) {
  match standing {
    :running => {}
    :ruled_out(_) => <span class="badge">"Ruled out"</span>
    :dropped(_) => <span class="badge">"Dropped"</span>
  }
}

pub view Costs(sheet: Sheet, costs: List<Cost>) {
  if not costs.is_empty() {
    <ul class="costs">
      for cost in costs.sorted_by(it => -it.lead) {
        <li>
          "{sheet.candidates[cost.candidate].name} would have "
          if cost.lead == 0 { "tied." } else { "led by {cost.lead.with_commas()}." }
        </li>
      }
    </ul>
  }
}

// Returns none for a candidate that's in the running.
pub fn why_out(sheet: Sheet, candidate: Candidate, standing: Standing) -> Text? {
  match standing {
    :running => none
    :ruled_out(missed) =>
      "Ruled out: {missed.map(at => shortfall(sheet, candidate, at)).join("; ")}"
    :dropped(reason) => "Dropped: {reason}"
  }
}

fn shortfall(sheet: Sheet, candidate: Candidate, at: Int) -> Text {
  score = candidate.ratings[at].score else panic("a missing score misses no minimum")
  minimum = sheet.criteria[at].minimum else panic("it missed this minimum")
  "{sheet.criteria[at].name} {score}, needs {minimum}"
}
