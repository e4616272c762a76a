// The facts that a team shares: the criteria, the candidates and their scores.
import json { Json }
import unicode
import ./direction
import ./text_length

pub const top_score = 10
pub const max_criteria = 8
pub const max_candidates = 12

pub type Score = Int where 0 <= it <= top_score, "Give a whole score from 0 to 10."

pub type Minimum = Int
  where 1 <= it <= top_score, "Give a whole number from 1 to 10, or leave it blank."

pub type Name = Text
  where not unicode.trim(it).is_empty() and text_length.fits(it, 40),
    "Enter a name of up to 40 characters."

pub type Note = Text where text_length.fits(it, 200), "Keep this to 200 characters."

pub data Criterion { key id: Text = "", name: Name, hint: Note = "", minimum: Minimum? = none }

// `evidence` is the fact behind the score, such as a quoted price.
pub data Rating { key criterion_id: Text, score: Score? = none, evidence: Note = "" }

pub data Candidate { key id: Text = "", name: Name, note: Note = "", ratings: List<Rating> }

// Each candidate's ratings are in the order of the criteria.
pub data Sheet { criteria: List<Criterion> = [], candidates: List<Candidate> = [] }

// The team sees all of a sheet.
pub Sheet is Json

// Returns the sheet as people are shown it, with no direction controls in any of its texts.
pub fn Sheet.undirected(self) -> Sheet {
  claim @has_same_facts(result)

  // The rest follow from that. They're steps, which spare each caller's proof from finding them.
  claim if @is_lined_up() { result.is_lined_up() }
  claim result.is_complete() == @is_complete()
  claim if @is_complete() { result.scores() == @scores() }
  claim every at in 0..@candidates.size {
    result.meets_minimums(result.candidates[at]) == @meets_minimums(@candidates[at])
  }

  Sheet {
    criteria: @criteria.map(it => it.undirected()),
    candidates: @candidates.map(it => it.undirected()),
  }
}

fn Criterion.undirected(self) -> Criterion {
  claim result.id == @id and result.minimum == @minimum

  Criterion { ..self, name: undirected_name(@name), hint: direction.undirected(@hint) }
}

fn Candidate.undirected(self) -> Candidate {
  claim @has_same_facts(result)

  ratings = @ratings.map(it => Rating { ..it, evidence: direction.undirected(it.evidence) })
  Candidate { ..self, name: undirected_name(@name), note: direction.undirected(@note), ratings }
}

fn undirected_name(name: Name) -> Name {
  Name.of(direction.undirected(name)) else direction.blank_name
}

// Each id, minimum and score is the same in both, and in the same place.
pub spec fn Sheet.has_same_facts(self, other: Sheet) -> Bool {
  other.criteria.size == @criteria.size
    and (every at in 0..@criteria.size {
      other.criteria[at].id == @criteria[at].id
        and other.criteria[at].minimum == @criteria[at].minimum
    })
    and other.candidates.size == @candidates.size
    and (every at in 0..@candidates.size { @candidates[at].has_same_facts(other.candidates[at]) })
}

spec fn Candidate.has_same_facts(self, other: Candidate) -> Bool {
  other.id == @id
    and other.ratings.size == @ratings.size
    and (every at in 0..@ratings.size {
      other.ratings[at].criterion_id == @ratings[at].criterion_id
        and other.ratings[at].score == @ratings[at].score
    })
}

pub fn Sheet.is_lined_up(self) -> Bool {
  claim result == (every candidate in @candidates {
    candidate.ratings.size == @criteria.size
      and (every at in 0..@criteria.size { candidate.ratings[at].criterion_id == @criteria[at].id })
  })

  criterion_ids = @criteria.map(it => copy it.id)
  @candidates.all(candidate => candidate.ratings.map(it => copy it.criterion_id) == criterion_ids)
}

pub fn Sheet.add_criterion(edit self, criterion: Criterion) {
  claim if (old self).is_lined_up() { @is_lined_up() }
  claim @criteria.size == old @criteria.size + 1 and @candidates.size == old @candidates.size

  @criteria.push(criterion)
  for edit candidate in @candidates {
    candidate.ratings.push(Rating { criterion_id: criterion.id })
  }
}

// The criterion keeps its id, which is what ties its scores to it.
pub fn Sheet.reword_criterion(edit self, at: Int, reworded: Criterion) {
  claim if (old self).is_lined_up() { @is_lined_up() }
  claim @criteria.size == old @criteria.size

  // So setting a minimum never changes a score.
  claim identical(@candidates, old @candidates)

  @criteria[at] = Criterion { ..reworded, id: @criteria[at].id }
}

pub fn Sheet.remove_criterion(edit self, at: Int) {
  claim if (old self).is_lined_up() { @is_lined_up() }
  claim @criteria.size == old @criteria.size - 1 and @candidates.size == old @candidates.size

  _ = @criteria.remove(at)
  for edit candidate in @candidates { _ = candidate.ratings.remove(at) }
}

pub fn Sheet.blank_ratings(self) -> List<Rating> {
  @criteria.map(criterion => Rating { criterion_id: criterion.id })
}

pub fn Sheet.candidate_names(self, positions: [Int]) -> List<Text> {
  positions.map(at => Text(@candidates[at].name))
}

pub fn Sheet.is_complete(self) -> Bool {
  // Both the mutation that locks the scores and its rule ask this, so a slip would get past both.
  claim if result {
    every candidate in @candidates {
      every at in 0..@criteria.size { candidate.ratings.get(at)?.score is not none }
    }
  }

  @criteria.size >= 2 and @candidates.size >= 2 and @candidates.all(candidate => {
    candidate.ratings.size == @criteria.size
      and candidate.ratings.all(rating => rating.score is not none)
  })
}

pub fn Criterion.rules_out(self, score: Score?) -> Bool {
  @minimum is some(minimum) and score is some(given) and given < minimum
}

// Returns the position of each criterion whose minimum rules the candidate out.
pub fn Sheet.missed_minimums(self, candidate: Candidate) -> List<Int> {
  claim result.is_empty() == @meets_minimums(candidate)
  claim every at: Int { result.has(at) == @is_below_minimum(candidate, at) }

  List
    .filled_by(@criteria.size, at => at)
    .filter(at => @criteria[at].rules_out(candidate.ratings.get(at)?.score))
}

pub spec fn Sheet.meets_minimums(self, candidate: Candidate) -> Bool {
  every at in 0..@criteria.size { not @is_below_minimum(candidate, at) }
}

// An equal score passes, and a missing one rules nobody out.
pub spec fn Sheet.is_below_minimum(self, candidate: Candidate, criterion: Int) -> Bool {
  minimum = @criteria.get(criterion)?.minimum else return false
  score = candidate.ratings.get(criterion)?.score else return false
  not (score >= minimum)
}

// Says what the researcher has to do next before weighting can open.
pub fn Sheet.what_is_missing(self) -> Text? {
  claim (result is none) == (@is_complete() and @candidates.count(it => @meets_minimums(it)) >= 2)

  if @is_complete() {
    left = @candidates.count(it => @missed_minimums(it).is_empty())
    if left >= 2 { return none }
    who = if left == 0 { "No candidate" } else { "Only one candidate" }
    return "{who} meets the minimums, and weighting needs two in the running."
  }

  if @criteria.size < 2 { return "Add at least two criteria." }
  if @candidates.size < 2 { return "Add at least two candidates." }
  blanks = @candidates.sum(candidate => candidate.ratings.count(rating => rating.score is none))
  "Fill in {blanks.with_noun("missing score", "missing scores")}."
}

// Returns each candidate's scores, as tally.stet takes them.
pub fn Sheet.scores(self) -> List<List<Int>> {
  require @is_complete()
  claim @has_scores(result)

  @candidates.map(candidate => {
    candidate.ratings.map(rating => Int(rating.score else panic("the sheet is complete")))
  })
}

// `scores` has a row for each candidate, with each of its scores in place.
pub spec fn Sheet.has_scores(self, scores: [List<Int>]) -> Bool {
  scores.size == @candidates.size
    and (every row in 0..scores.size {
      scores[row].size == @criteria.size
        and @candidates[row].ratings.size == @criteria.size
        and (every at in 0..@criteria.size {
          @candidates[row].ratings[at].score is some(score) and score == scores[row][at]
        })
    })
}
