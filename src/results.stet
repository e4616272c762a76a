// Whose favorite wins, and why the others preferred theirs. Candidates and criteria are given by
// their positions in the sheet. Every candidate has a total, but only those in the running compete.
import ../share/tally

// One member's weights, once they've been revealed.
pub data Ballot { member_id: Text, name: Text, is_me: Bool, weights: List<Int> }

// Why someone prefers `favorite` to `winner`.
pub data Disagreement { favorite: Int, winner: Int, leads: List<Int>, main_reasons: List<Int> }

// A candidate that's out, and would have led those in the running by `lead`, or tied if that's 0.
pub data Cost { key candidate: Int, lead: Int }

pub data Outcome {
  ballot: Ballot,
  totals: List<Int>,
  favorites: List<Int>,
  disagreements: List<Disagreement>,  // none if one of their favorites wins
  costs: List<Cost>,
}

pub data Results {
  combined: List<Int>,
  winners: List<Int>,
  costs: List<Cost>,
  outcomes: List<Outcome>,
}

pub fn work_out(
  scores: [List<Int>],
  is_running: [Bool],
  criterion_count: Size,
  ballots: [Ballot],
) -> Results {
  require is_running.size == scores.size
  require scores.all(row => row.size == criterion_count)
  require ballots.all(ballot => ballot.weights.size == criterion_count)
  claim result.outcomes.map(person => person.ballot) == ballots
  claim result.combined.size == criterion_count
  claim follows_from(result, scores, is_running)

  // The team is never left with no winner while a candidate is in the running.
  claim result.winners.is_empty() == not is_running.has(true)

  // A candidate never wins if the whole team would rather have the same other one in the running.
  claim if not ballots.is_empty() {
    every winner in result.winners {
      every rival in 0..scores.size {
        not is_running[rival]
          or any person in result.outcomes { person.totals[winner] >= person.totals[rival] }
      }
    }
  }

  everyones = ballots.map(ballot => copy ballot.weights)
  combined = tally.combined(everyones, criterion_count)
  totals = tally.totals(scores, combined)
  winners = tally.leaders(totals, is_running)
  outcomes = ballots.map(ballot => outcome(scores, is_running, winners, ballot))
  prove every winner in winners {
    every rival in 0..scores.size {
      ballots.is_empty()
        or not is_running[rival]
        or everyones.any(
          weights => tally.weighted_sum(scores[winner], weights)
            >= tally.weighted_sum(scores[rival], weights)
        )
    }
  } by {
    tally.unanimity_carries(scores[rival], scores[winner], everyones, combined)
  }

  Results { combined, winners, costs: costs(totals, is_running, winners), outcomes }
}

fn outcome(scores: [List<Int>], is_running: [Bool], winners: [Int], ballot: Ballot) -> Outcome {
  require is_running.size == scores.size
  require winners.all(winner => 0 <= winner < scores.size and is_running[winner])

  // Someone is told why exactly when none of their favorites wins.
  claim if not scores.is_empty() and not winners.is_empty() {
    result.disagreements.is_empty() == result.favorites.any(favorite => winners.has(favorite))
  }

  claim every found in result.disagreements { rings_true(found, scores, ballot.weights) }
  claim result.ballot == ballot
  claim has_true_favorites(result, scores, is_running)
  claim are_true_costs(result.costs, result.favorites, result.totals, is_running)
  claim explains_each_pair(result, winners)
  claim every found in result.disagreements { names_largest_leads(found, scores, ballot.weights) }

  totals = tally.totals(scores, ballot.weights)
  favorites = tally.leaders(totals, is_running)
  var disagreements = List<Disagreement>()
  if tally.has_lost(favorites, winners) {
    for favorite in favorites {
      for winner in winners {
        disagreements.push(explain(scores, favorite, winner, ballot.weights))
      }
    }
  }

  Outcome { ballot, totals, costs: costs(totals, is_running, favorites), favorites, disagreements }
}

fn costs(totals: [Int], is_running: [Bool], leaders: [Int]) -> List<Cost> {
  require is_running.size == totals.size
  require leaders.all(at => 0 <= at < totals.size and totals[at] == totals[leaders[0]])
  claim are_true_costs(result, leaders, totals, is_running)

  leader = leaders.first() else return []
  List
    .filled_by(totals.size, at => at)
    .filter(at => not is_running[at] and totals[at] >= totals[leader])
    .map(at => Cost { candidate: at, lead: totals[at] - totals[leader] })
}

fn explain(scores: [List<Int>], favorite: Int, winner: Int, weights: [Int]) -> Disagreement {
  require 0 <= favorite < scores.size and scores[favorite].size == weights.size
  require 0 <= winner < scores.size and scores[winner].size == weights.size
  proved require tally.weighted_sum(scores[favorite], weights)
    > tally.weighted_sum(scores[winner], weights)
  claim result.favorite == favorite and result.winner == winner
  claim names_largest_leads(result, scores, weights)
  claim rings_true(result, scores, weights)

  Disagreement {
    favorite,
    winner,
    leads: tally.leads(scores[favorite], scores[winner], weights),
    main_reasons: tally.main_reasons(scores[favorite], scores[winner], weights),
  }
}

// ## What the claims mean

// All of the results are right for these scores, and for the ballots that they show.
pub spec fn follows_from(found: Results, scores: [List<Int>], is_running: [Bool]) -> Bool {
  (every person in found.outcomes { person.ballot.weights.size == found.combined.size })
    and (every at in 0..found.combined.size {
      found.combined[at] == found.outcomes.sum(person => person.ballot.weights[at])
    })
    and are_best(found.winners, scores, is_running, found.combined)
    and are_true_costs(
      found.costs,
      found.winners,
      scores.map(row => tally.weighted_sum(row, found.combined)),
      is_running,
    )
    and (every person in found.outcomes {
      has_true_favorites(person, scores, is_running)
        and are_true_costs(person.costs, person.favorites, person.totals, is_running)
        and explains_each_pair(person, found.winners)
        and (every disagreement in person.disagreements {
          names_largest_leads(disagreement, scores, person.ballot.weights)
            and rings_true(disagreement, scores, person.ballot.weights)
        })
    })
}

// `found` lists each candidate in the running that no other there beats under these weights, once,
// and nothing else.
spec fn are_best(found: [Int], scores: [List<Int>], is_running: [Bool], weights: [Int]) -> Bool {
  scores.all(row => row.size == weights.size)
    and is_running.size == scores.size
    and tally.is_ascending(found)
    and (every at in found { 0 <= at < scores.size })
    and (every at in 0..scores.size {
      found.has(at)
        == (is_running[at]
          and (every rival in 0..scores.size {
            not is_running[rival]
              or tally.weighted_sum(scores[rival], weights)
                <= tally.weighted_sum(scores[at], weights)
          }))
    })
}

spec fn has_true_favorites(person: Outcome, scores: [List<Int>], is_running: [Bool]) -> Bool {
  are_best(person.favorites, scores, is_running, person.ballot.weights)
    and person.totals.size == scores.size
    and (every at in 0..scores.size {
      person.totals[at] == tally.weighted_sum(scores[at], person.ballot.weights)
    })
}

// Each candidate that's out and does at least as well as the best is named once, with the gap. No
// other is.
spec fn are_true_costs(found: [Cost], best: [Int], totals: [Int], is_running: [Bool]) -> Bool {
  is_running.size == totals.size
    and found.all_distinct(cost => cost.candidate)
    and (every cost in found { 0 <= cost.candidate < totals.size })
    and (every leader in best {
      0 <= leader < totals.size
        and (every cost in found { cost.lead == totals[cost.candidate] - totals[leader] })
        and (every at in 0..totals.size {
          found.any(cost => cost.candidate == at)
            == (not is_running[at] and totals[at] >= totals[leader])
        })
    })
}

// If none of their favorites wins, each is set against each winner. No other pair ever is.
spec fn explains_each_pair(person: Outcome, winners: [Int]) -> Bool {
  if person.favorites.any(favorite => winners.has(favorite)) {
    return person.disagreements.is_empty()
  }

  (every found in person.disagreements {
    person.favorites.has(found.favorite) and winners.has(found.winner)
  })
    and (every favorite in person.favorites {
      every winner in winners {
        any found in person.disagreements { found.favorite == favorite and found.winner == winner }
      }
    })
    and person.disagreements.size == person.favorites.size * winners.size
}

// A lead is the weight times the gap in scores. All of the largest are named, and no others.
spec fn names_largest_leads(found: Disagreement, scores: [List<Int>], weights: [Int]) -> Bool {
  scores.get(found.favorite) is some(favorite)
    and scores.get(found.winner) is some(winner)
    and favorite.size == weights.size
    and winner.size == weights.size
    and found.leads.size == weights.size
    and (every at in 0..weights.size {
      found.leads[at] == weights[at] * (favorite[at] - winner[at])
    })
    and tally.is_ascending(found.main_reasons)
    and (every at in found.main_reasons { 0 <= at < weights.size })
    and (every at in 0..weights.size {
      found.main_reasons.has(at) == found.leads.all(lead => lead <= found.leads[at])
    })
}

// A criterion is named, and it's one that they care about, and that their favorite does better.
spec fn rings_true(found: Disagreement, scores: [List<Int>], weights: [Int]) -> Bool {
  scores.get(found.favorite) is some(favorite)
    and scores.get(found.winner) is some(winner)
    and favorite.size == weights.size
    and winner.size == weights.size
    and not found.main_reasons.is_empty()
    and (every at in found.main_reasons {
      0 <= at < weights.size and weights[at] > 0 and favorite[at] > winner[at]
    })
}
