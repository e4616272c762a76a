// Most tests work their answers out from this sheet.
pub fn courier_sheet() -> Sheet {
  Sheet {
    criteria: criterion_names.map(name => Criterion { id: name, name }),
    candidates: [scored("Acme", [9, 4, 5]), scored("Bolt", [5, 6, 9]), scored("Cedar", [6, 9, 6])],
  }
}

const criterion_names: List<Text> = ["Price", "Support", "Speed"]

fn scored(name: Str, scores: [Int]) -> Candidate {
  ratings = List.filled_by(3, at => Rating { criterion_id: criterion_names[at], score: scores[at] })
  Candidate { id: name, name, ratings }
}

expect courier_sheet().scores() == [[9, 4, 5], [5, 6, 9], [6, 9, 6]]

test "a sheet says what it's missing, and a score of 0 isn't missing" {
  var sheet = courier_sheet()
  sheet.candidates[0].ratings[0].score = 0
  expect sheet.what_is_missing() is none
  sheet.candidates[2].ratings[1].score = none
  expect sheet.what_is_missing() == "Fill in 1 missing score."
  sheet.candidates[0].ratings[2].score = none
  expect sheet.what_is_missing() == "Fill in 2 missing scores."
  sheet.candidates = [scored("Acme", [1, 2, 3])]
  expect sheet.what_is_missing() == "Add at least two candidates."
  sheet.criteria.truncate(1)
  expect sheet.what_is_missing() == "Add at least two criteria."
}
