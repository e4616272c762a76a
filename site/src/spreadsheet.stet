// The rows of the file that a team downloads. They're made from the board alone, so they can't tell
// anyone more than the server lets them see.
import ../../share/running { Standing }
import ../../share/sheet { Candidate, Score, Sheet }
import ../../share/tally
import ../../share/visible
import ../../src/board { Board }
import ../../src/results { Results }
import ./csv_file { Row }
import ./headings { candidate_heading, criterion_heading }
import ./stage_marks
import ./standings { why_out }
import ./totals { TotalsRow, own_row, totals_rows }

const empty_row: Row = []

pub fn rows(shown: Board) -> List<Row> {
  facts = summary_block(shown) + [empty_row] + scores_block(shown)
  listed = listed_weights(shown)
  if listed.is_empty() { facts } else { facts + [empty_row] + weights_block(shown, listed) }
}

fn summary_block(shown: Board) -> List<Row> {
  var block: List<Row> = [
    ["Shortlist", shown.details.title],
    ["Stage", stage_marks.label(shown.stage)],
  ]

  if shown.choice is some(choice) {
    var row: Row = ["Choice", choice.candidate]
    if visible.has_ink(choice.reason) { row.push(choice.reason) }
    block.push(row)
  }

  block
}

fn scores_block(shown: Board) -> List<Row> {
  claim result.size == 1 + shown.sheet.candidates.size
  claim every at in 0..shown.sheet.candidates.size {
    has_scores(result[1 + at], shown.sheet.candidates[at])
  }

  sheet = shown.sheet
  heading: Row = ["Candidate"] + sheet.criteria.map(criterion_heading) + ["Standing"]
  [heading] + List.filled_by(sheet.candidates.size, at => {
    candidate_row(sheet, sheet.candidates[at], shown.standings[at])
  })
}

fn candidate_row(sheet: Sheet, candidate: Candidate, standing: Standing) -> Row {
  scores = candidate.ratings.map(rating => score_cell(rating.score))
  [Text(candidate.name)] + scores + [why_out(sheet, candidate, standing) else "In the running"]
}

fn score_cell(score: Score?) -> Text {
  if score is some(given) { "{given}" } else { "" }
}

// Until the reveal a member has only their own weights, and calling off hides even those.
fn listed_weights(shown: Board) -> List<TotalsRow> {
  claim if shown.results is some(results) {
    are_the_results(result, results, shown.sheet)
  } else {
    result.size == (if shown.stage is :weighting and has_own_weights(shown) { 1 } else { 0 })
      and (every own in result { is_own(own, shown) })
  }

  if shown.results is some(results) { return totals_rows(shown, results) }
  if shown.stage is not :weighting { return [] }
  me = shown.members.first_where(it => it.is_me and it.weights.is_counted()) else return []
  [own_row(shown, me.id)]
}

fn weights_block(shown: Board, listed: [TotalsRow]) -> List<Row> {
  claim result.size == 1 + listed.size
  claim every at in 0..listed.size { spells_out(result[1 + at], listed[at], shown.sheet) }

  sheet = shown.sheet
  criteria = sheet.criteria.map(it => Text(it.name))
  candidates = List.filled_by(sheet.candidates.size, at => candidate_heading(shown, at))
  heading: Row = ["Weights"] + criteria + candidates + ["Favorite"]
  [heading] + listed.map(it => weights_row(sheet, it))
}

fn weights_row(sheet: Sheet, whose: TotalsRow) -> Row {
  numbers: Row = (whose.weights + whose.totals).map(number => "{number}")
  [whose.name] + numbers + [sheet.candidate_names(whose.favorites).join(" / ")]
}

// ## What the claims mean

spec fn has_scores(row: Row, candidate: Candidate) -> Bool {
  row.size == candidate.ratings.size + 2
    and row[0] == candidate.name
    and (every at in 0..candidate.ratings.size {
      if candidate.ratings[at].score is some(score) {
        row[1 + at] == "{score}"
      } else {
        row[1 + at].is_empty()
      }
    })
}

// Each person who's counted has a row, in the same order, and the team's comes last.
spec fn are_the_results(listed: [TotalsRow], results: Results, sheet: Sheet) -> Bool {
  people = results.outcomes
  listed.size == people.size + 1
    and (every at in 0..people.size {
      listed[at].weights == people[at].ballot.weights
        and listed[at].totals == people[at].totals
        and listed[at].favorites == people[at].favorites
    })
    and listed[people.size].weights == results.combined
    and listed[people.size].favorites == results.winners
    and has_true_totals(listed[people.size], sheet)
}

spec fn has_own_weights(shown: Board) -> Bool {
  any member in shown.members {
    member.is_me and member.weights is :carried_over | :saved_this_round
  }
}

spec fn is_own(whose: TotalsRow, shown: Board) -> Bool {
  totals = whose.totals
  whose.weights == shown.my_points.map(given => Int(given))
    and has_true_totals(whose, shown.sheet)
    and shown.standings.size == totals.size
    and (every at in 0..totals.size {
      whose.favorites.has(at)
        == (shown.standings[at] is :running
          and (every rival in 0..totals.size {
            shown.standings[rival] is not :running or totals[rival] <= totals[at]
          }))
    })
}

spec fn has_true_totals(whose: TotalsRow, sheet: Sheet) -> Bool {
  if not sheet.is_complete() { return false }
  scores = sheet.scores()
  whose.totals.size == scores.size
    and (every at in 0..scores.size {
      scores[at].size == whose.weights.size
        and whose.totals[at] == tally.weighted_sum(scores[at], whose.weights)
    })
}

spec fn spells_out(row: Row, whose: TotalsRow, sheet: Sheet) -> Bool {
  (weights, totals) = (whose.weights, whose.totals)
  row.size == weights.size + totals.size + 2
    and row[0] == whose.name
    and (every at in 0..weights.size { row[1 + at] == "{weights[at]}" })
    and (every at in 0..totals.size { row[1 + weights.size + at] == "{totals[at]}" })
    and whose.favorites.all(at => 0 <= at < sheet.candidates.size)
    and row[row.size - 1] == whose.favorites.map(at => Text(sheet.candidates[at].name)).join(" / ")
}
