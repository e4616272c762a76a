// Whose favorite wins, and why the others preferred theirs. Candidates and criteria are given by
// their positions in the sheet.
import ../share/tally

// One member's weights, once they've been revealed.
pub data Ballot { member_id: Text, name: Text, is_me: Bool, weights: List<Int> }

// Why someone prefers `favorite` to `winner`.
pub data Disagreement { favorite: Int, winner: Int, leads: List<Int>, main_reasons: List<Int> }

pub data Outcome {
  ballot: Ballot,
  totals: List<Int>,
  favorites: List<Int>,
  disagreements: List<Disagreement>,  // none if one of their favorites wins
}

pub data Results { combined: List<Int>, winners: List<Int>, outcomes: List<Outcome> }

pub fn work_out(scores: [List<Int>], criterion_count: Size, ballots: [Ballot]) -> Results {
  combined = tally.combined(ballots.map(ballot => copy ballot.weights), criterion_count)
  winners = tally.highest(tally.totals(scores, combined))
  outcomes = ballots.map(ballot => outcome(scores, winners, ballot))
  Results { combined, winners, outcomes }
}

fn outcome(scores: [List<Int>], winners: [Int], ballot: Ballot) -> Outcome {
  require winners.all(winner => 0 <= winner < scores.size)

  // Someone is told why exactly when none of their favorites wins.
  claim if not scores.is_empty() and not winners.is_empty() {
    result.disagreements.is_empty() == result.favorites.any(favorite => winners.has(favorite))
  }

  claim every found in result.disagreements { rings_true(found, scores, ballot.weights) }

  totals = tally.totals(scores, ballot.weights)
  favorites = tally.highest(totals)
  var disagreements = List<Disagreement>()
  if tally.has_lost(favorites, winners) {
    for favorite in favorites {
      for winner in winners {
        disagreements.push(explain(scores, favorite, winner, ballot.weights))
      }
    }
  }

  Outcome { ballot, totals, favorites, disagreements }
}

fn explain(scores: [List<Int>], favorite: Int, winner: Int, weights: [Int]) -> Disagreement {
  require 0 <= favorite < scores.size and scores[favorite].size == weights.size
  require 0 <= winner < scores.size and scores[winner].size == weights.size
  proved require tally.weighted_sum(scores[favorite], weights)
    > tally.weighted_sum(scores[winner], weights)
  claim rings_true(result, scores, weights)

  Disagreement {
    favorite,
    winner,
    leads: tally.leads(scores[favorite], scores[winner], weights),
    main_reasons: tally.main_reasons(scores[favorite], scores[winner], weights),
  }
}

// A criterion is named, and it's one that they care about, and that their favorite does better.
spec fn rings_true(found: Disagreement, scores: [List<Int>], weights: [Int]) -> Bool {
  scores.get(found.favorite) is some(favorite)
    and scores.get(found.winner) is some(winner)
    and favorite.size == weights.size
    and winner.size == weights.size
    and not found.main_reasons.is_empty()
    and (every at in found.main_reasons {
      0 <= at < weights.size and weights[at] > 0 and favorite[at] > winner[at]
    })
}
