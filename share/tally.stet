// The arithmetic of a shortlist. Candidates and criteria are known by their positions, and each
// list of scores or weights has a number for every criterion. It's all in whole numbers, so
// rounding can't make or break a tie.

pub fn total(scores: [Int], weights: [Int]) -> Int {
  require scores.size == weights.size
  claim result == weighted_sum(scores, weights)

  var sum = 0
  for at in 0..weights.size { sum += scores[at] * weights[at] }
  sum
}

pub spec fn weighted_sum(scores: [Int], weights: [Int]) -> Int {
  require scores.size == weights.size

  range_list(0, weights.size).sum(at => scores[at] * weights[at])
}

// Returns each candidate's total, given each one's scores.
pub fn totals(candidates: [List<Int>], weights: [Int]) -> List<Int> {
  require candidates.all(scores => scores.size == weights.size)
  claim result.size == candidates.size
  claim every at in 0..result.size { result[at] == weighted_sum(candidates[at], weights) }

  candidates.map(scores => total(scores, weights))
}

// Returns the position of the highest value, or all of their positions if there's a tie.
pub fn highest(values: [Int]) -> List<Int> {
  claim every at in result { 0 <= at < values.size }
  claim every at in 0..values.size { result.has(at) == values.all(other => other <= values[at]) }
  claim result.is_empty() == values.is_empty()
  claim is_ascending(result)

  top = values.max() else return []
  var positions = List<Int>()
  for at, value in values {
    if value == top { positions.push(at) }
  }

  positions
}

// Returns the position of the highest total that's in the running, or all of theirs if they tie.
pub fn leaders(all_totals: [Int], is_running: [Bool]) -> List<Int> {
  require is_running.size == all_totals.size
  claim every at in result { 0 <= at < all_totals.size }
  claim every at in 0..all_totals.size {
    result.has(at)
      == (is_running[at]
        and (every rival in 0..all_totals.size {
          not is_running[rival] or all_totals[rival] <= all_totals[at]
        }))
  }

  claim result.is_empty() == not is_running.has(true)
  claim is_ascending(result)

  runners = List.filled_by(all_totals.size, at => at).filter(at => is_running[at])
  top = runners.map(at => all_totals[at]).max() else return []
  runners.filter(at => all_totals[at] == top)
}

// So no position comes twice, which would be shown as a tie with itself.
pub spec fn is_ascending(positions: [Int]) -> Bool {
  every at in 1..positions.size { positions[at - 1] < positions[at] }
}

// Equal totals share a place, so they might go 1, 2, 2, 4.
pub fn place(all_totals: [Int], own_total: Int) -> Int {
  claim (result == 1) == all_totals.all(other => other <= own_total)

  1 + all_totals.count(other => other > own_total)
}

// Adds up everyone's points for each criterion.
pub fn combined(everyones: [List<Int>], criterion_count: Size) -> List<Int> {
  require everyones.all(weights => weights.size == criterion_count)
  claim result.size == criterion_count
  claim every at in 0..criterion_count { result[at] == everyones.sum(weights => weights[at]) }

  List.filled_by(criterion_count, at => everyones.sum(weights => weights[at]))
}

// A total under the combined weights is the sum of everyone's own totals.
pub proof fn totals_add_up(scores: [Int], everyones: [List<Int>], together: [Int]) {
  require together.size == scores.size and everyones.all(weights => weights.size == scores.size)
  require every at in 0..scores.size { together[at] == everyones.sum(weights => weights[at]) }
  claim weighted_sum(scores, together) == everyones.sum(weights => weighted_sum(scores, weights))

  prove every at in 0..scores.size {
    scores[at] * together[at] == everyones.sum(weights => scores[at] * weights[at])
  }

  sums_swap(scores, everyones)
}

// Adding up by person gives the same as adding up by criterion.
proof fn sums_swap(scores: [Int], everyones: [List<Int>]) {
  require everyones.all(weights => weights.size == scores.size)
  claim everyones.sum(weights => weighted_sum(scores, weights))
    == range_list(0, scores.size).sum(at => everyones.sum(weights => scores[at] * weights[at]))

  if not everyones.is_empty() { sums_swap(scores, everyones[..everyones.size - 1]) }
}

// If everyone prefers one candidate to another, so do their combined weights.
pub proof fn unanimity_carries(
  better: [Int],
  worse: [Int],
  everyones: [List<Int>],
  together: [Int],
) {
  require better.size == together.size and worse.size == together.size
  require everyones.all(weights => weights.size == together.size)
  require every at in 0..together.size { together[at] == everyones.sum(weights => weights[at]) }
  claim if not everyones.is_empty()
      and everyones.all(weights => weighted_sum(better, weights) > weighted_sum(worse, weights)) {
    weighted_sum(better, together) > weighted_sum(worse, together)
  }

  totals_add_up(better, everyones, together)
  totals_add_up(worse, everyones, together)
}

// Returns how far each criterion puts someone's favorite ahead of the winner, by their weights.
pub fn leads(favorite: [Int], winner: [Int], weights: [Int]) -> List<Int> {
  require favorite.size == weights.size and winner.size == weights.size
  claim result.size == weights.size
  claim every at in 0..weights.size { result[at] == (favorite[at] - winner[at]) * weights[at] }

  // Between them, the criteria account for all of the preference.
  claim result.sum() == weighted_sum(favorite, weights) - weighted_sum(winner, weights)

  var found = List<Int>()
  for at in 0..weights.size { found.push((favorite[at] - winner[at]) * weights[at]) }
  found
}

// Returns the criterion that accounts for most of someone's preference, or several if they tie.
pub fn main_reasons(favorite: [Int], winner: [Int], weights: [Int]) -> List<Int> {
  require favorite.size == weights.size and winner.size == weights.size
  require weights.all(points => points >= 0)
  claim result.is_empty() == weights.is_empty()
  claim is_ascending(result)
  claim every at in result { 0 <= at < weights.size }
  claim every at in 0..weights.size {
    result.has(at) == (every other in 0..weights.size {
      (favorite[other] - winner[other]) * weights[other]
        <= (favorite[at] - winner[at]) * weights[at]
    })
  }

  // Nobody is told that they prefer a candidate for something that they gave no points to, or at
  // which the winner is just as good.
  claim if weighted_sum(favorite, weights) > weighted_sum(winner, weights) {
    every at in result { weights[at] > 0 and favorite[at] > winner[at] }
  }

  highest(leads(favorite, winner, weights))
}

// Someone whose favorites are tied is content if any of them wins.
pub fn has_lost(favorites: [Int], winners: [Int]) -> Bool {
  not favorites.any(favorite => winners.has(favorite))
}
