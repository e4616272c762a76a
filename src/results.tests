// So few scores and weights are possible that many teams have ties.
type Level = Int where 0 <= it <= 2

// Each half of their points goes to one criterion.
fn ballot(halves: (Level, Level)) -> Ballot {
  var weights = List.filled(3, 0)
  weights[halves.0] += 50
  weights[halves.1] += 50
  Ballot { member_id: "", name: "", is_me: false, weights }
}

fn expect_costs(found: [Cost], totals: [Int], runners: [Int]) {
  var expected = List<Cost>()
  for at, total in totals {
    lead = runners.map(runner => total - totals[runner]).min() else panic("one is in the running")
    if not runners.has(at) and lead >= 0 { expected.push(Cost { candidate: at, lead }) }
  }

  expect found == expected
}

test "everyone who would rather have had another candidate is told why, and nobody else is" (
  sheet: [[Level; 3]; 4],
  team: [(Level, Level); 3],
  are_out: [Bool; 4],
) {
  // With all four out, which can't happen, this tries all four in.
  is_running = are_out.map(is_out => not is_out or not are_out.has(false))
  runners = [0, 1, 2, 3].filter(at => is_running[at])
  scores = sheet.map(row => row.map(level => 5 * level))
  found = work_out(scores, is_running, 3, team.map(halves => ballot(halves)))
  together = List.filled_by(4, at => found.outcomes.sum(person => person.totals[at]))
  for at in 0..4 {
    expect found.winners.has(at)
      == (is_running[at] and together[at] == runners.map(it => together[it]).max())
  }

  expect_costs(found.costs, together, runners)
  for person in found.outcomes {
    expect_costs(person.costs, person.totals, runners)
    best = runners.map(at => person.totals[at]).max()
    expect person.favorites == runners.filter(at => person.totals[at] == best)
    is_content = found.winners.any(winner => person.totals[winner] == best)
    pairs = person.favorites.size * found.winners.size
    expect person.disagreements.size == if is_content { 0 } else { pairs }
    for Disagreement { favorite, winner, leads, main_reasons } in person.disagreements {
      expect leads.sum() == person.totals[favorite] - person.totals[winner] and leads.sum() > 0
      expect not main_reasons.is_empty()
      expect main_reasons.all(at => scores[favorite][at] > scores[winner][at])
    }
  }
}
