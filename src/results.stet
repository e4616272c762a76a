// Whose favorite wins, and why the others preferred theirs. Candidates and criteria are given by
// their positions in the sheet.
import ../share/tally

// One member's weights, once they've been revealed.
pub data Ballot { member_id: Text, name: Text, is_me: Bool, weights: List<Int> }

// Why someone prefers `favorite` to `winner`.
pub data Disagreement { favorite: Int, winner: Int, leads: List<Int>, main_reasons: List<Int> }

pub data Outcome {
  ballot: Ballot,
  totals: List<Int>,
  favorites: List<Int>,
  disagreements: List<Disagreement>,  // none if one of their favorites wins
}

pub data Results { combined: List<Int>, winners: List<Int>, outcomes: List<Outcome> }

pub fn work_out(scores: [List<Int>], criterion_count: Size, ballots: [Ballot]) -> Results {
  combined = tally.combined(ballots.map(ballot => copy ballot.weights), criterion_count)
  winners = tally.highest(tally.totals(scores, combined))
  outcomes = ballots.map(ballot => outcome(scores, winners, ballot))
  Results { combined, winners, outcomes }
}

fn outcome(scores: [List<Int>], winners: [Int], ballot: Ballot) -> Outcome {
  totals = tally.totals(scores, ballot.weights)
  favorites = tally.highest(totals)
  var disagreements = List<Disagreement>()
  if tally.has_lost(favorites, winners) {
    for favorite in favorites {
      for winner in winners {
        disagreements.push(explain(scores, favorite, winner, ballot.weights))
      }
    }
  }

  Outcome { ballot, totals, favorites, disagreements }
}

fn explain(scores: [List<Int>], favorite: Int, winner: Int, weights: [Int]) -> Disagreement {
  Disagreement {
    favorite,
    winner,
    leads: tally.leads(scores[favorite], scores[winner], weights),
    main_reasons: tally.main_reasons(scores[favorite], scores[winner], weights),
  }
}
