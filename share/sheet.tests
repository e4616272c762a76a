// Most tests work their answers out from this sheet.
pub fn courier_sheet() -> Sheet {
  Sheet {
    criteria: criterion_names.map(name => Criterion { id: name, name }),
    candidates: [scored("Acme", [9, 4, 5]), scored("Bolt", [5, 6, 9]), scored("Cedar", [6, 9, 6])],
  }
}

const criterion_names: List<Text> = ["Price", "Support", "Speed"]

fn scored(name: Str, scores: [Int]) -> Candidate {
  ratings = List.filled_by(3, at => Rating { criterion_id: criterion_names[at], score: scores[at] })
  Candidate { id: name, name, ratings }
}

expect courier_sheet().scores() == [[9, 4, 5], [5, 6, 9], [6, 9, 6]]

test "a sheet says what it's missing, and a score of 0 isn't missing" {
  var sheet = courier_sheet()
  sheet.candidates[0].ratings[0].score = 0
  expect sheet.what_is_missing() is none
  sheet.candidates[2].ratings[1].score = none
  expect sheet.what_is_missing() == "Fill in 1 missing score."
  sheet.candidates[0].ratings[2].score = none
  expect sheet.what_is_missing() == "Fill in 2 missing scores."
  sheet.candidates = [scored("Acme", [1, 2, 3])]
  expect sheet.what_is_missing() == "Add at least two candidates."
  sheet.criteria.truncate(1)
  expect sheet.what_is_missing() == "Add at least two criteria."
}

pub fn with_minimums(minimums: [Minimum?]) -> Sheet {
  var sheet = courier_sheet()
  for at, minimum in minimums { sheet.criteria[at].minimum = minimum }
  sheet
}

fn misses(sheet: Sheet) -> List<List<Int>> { sheet.candidates.map(it => sheet.missed_minimums(it)) }

test "a score below a minimum misses it, and an equal or a missing one doesn't" {
  var sheet = with_minimums([6, 5, 6])
  expect misses(sheet) == [[1, 2], [0], []]
  sheet.candidates[0].ratings[2].score = none
  sheet.candidates[2].ratings[0].score = 0
  expect misses(sheet) == [[1], [0], [0]]
  expect misses(with_minimums([none, 4, none])) == [[], [], []]
}

test "weighting needs two candidates that meet the minimums" {
  expect with_minimums([none, 6, none]).what_is_missing() is none
  expect with_minimums([none, 7, none]).what_is_missing()
    == "Only one candidate meets the minimums, and weighting needs two in the running."
  expect with_minimums([none, 10, none]).what_is_missing()
    == "No candidate meets the minimums, and weighting needs two in the running."
}
