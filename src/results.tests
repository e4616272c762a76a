// So few scores and weights are possible that many teams have ties.
type Level = Int where 0 <= it <= 2

// Each half of their points goes to one criterion.
fn ballot(halves: (Level, Level)) -> Ballot {
  var weights = List.filled(3, 0)
  weights[halves.0] += 50
  weights[halves.1] += 50
  Ballot { member_id: "", name: "", is_me: false, weights }
}

test "everyone who would rather have had another candidate is told why, and nobody else is" (
  sheet: [[Level; 3]; 4],
  team: [(Level, Level); 3],
) {
  scores = sheet.map(row => row.map(level => 5 * level))
  found = work_out(scores, 3, team.map(halves => ballot(halves)))
  together = List.filled_by(4, at => found.outcomes.sum(person => person.totals[at]))
  for at in 0..4 {
    expect found.winners.has(at) == (together[at] == together.max())
  }

  for person in found.outcomes {
    is_content = found.winners.any(winner => person.totals[winner] == person.totals.max())
    pairs = person.favorites.size * found.winners.size
    expect person.disagreements.size == if is_content { 0 } else { pairs }
    for Disagreement { favorite, winner, leads, main_reasons } in person.disagreements {
      expect leads.sum() == person.totals[favorite] - person.totals[winner] and leads.sum() > 0
      expect not main_reasons.is_empty()
      expect main_reasons.all(at => scores[favorite][at] > scores[winner][at])
    }
  }
}
