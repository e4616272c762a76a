// Which candidates are still in the running, and why the others aren't.
import json { Json }
import ./sheet { Candidate, Sheet }

// `missed` has the position of each criterion whose minimum the candidate is below.
pub type Standing = running | ruled_out(missed: List<Int>)

pub Standing is Json

pub fn standings(sheet: Sheet) -> List<Standing> {
  claim are_true_standings(result, sheet)

  sheet.candidates.map(candidate => standing(sheet, candidate))
}

pub fn standing(sheet: Sheet, candidate: Candidate) -> Standing {
  claim is_true_standing(result, sheet, candidate)

  missed = sheet.missed_minimums(candidate)
  if missed.is_empty() { :running } else { :ruled_out(missed) }
}

// Says whether each candidate is in the running, as tally.stet takes that.
pub fn mask(all: [Standing]) -> List<Bool> { all.map(it => it is :running) }

// ## What the claims mean

pub spec fn is_in(sheet: Sheet, candidate: Candidate) -> Bool { sheet.meets_minimums(candidate) }

pub spec fn true_mask(sheet: Sheet) -> [Bool] { sheet.candidates.map(it => is_in(sheet, it)) }

pub spec fn are_true_standings(found: [Standing], sheet: Sheet) -> Bool {
  found.size == sheet.candidates.size
    and (every at in 0..found.size { is_true_standing(found[at], sheet, sheet.candidates[at]) })
}

spec fn is_true_standing(found: Standing, sheet: Sheet, candidate: Candidate) -> Bool {
  match found {
    :running => is_in(sheet, candidate)
    :ruled_out(missed) => not is_in(sheet, candidate)
      and (every at: Int { missed.has(at) == sheet.is_below_minimum(candidate, at) })
  }
}
