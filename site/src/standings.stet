// How the page says that a candidate is out of the running.
import ../../share/running { Standing }
import ../../share/sheet { Candidate, Sheet }

pub view OutBadge(standing: Standing) {
  match standing {
    :running => {}
    :ruled_out(_) => <span class="badge">"Ruled out"</span>
  }
}

// Returns none for a candidate that's in the running.
pub fn why_out(sheet: Sheet, candidate: Candidate, standing: Standing) -> Text? {
  match standing {
    :running => none
    :ruled_out(missed) => "Ruled out: {missed.map(at => shortfall(sheet, candidate, at)).join("; ")}"
  }
}

fn shortfall(sheet: Sheet, candidate: Candidate, at: Int) -> Text {
  score = candidate.ratings[at].score else panic("a missing score misses no minimum")
  minimum = sheet.criteria[at].minimum else panic("it missed this minimum")
  "{sheet.criteria[at].name} {score}, needs {minimum}"
}
