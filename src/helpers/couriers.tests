// The shortlist that most scenes start from, at each of its stages.
import server/scenarios { TestClient }
import ../../share/points { Points }
import ../../share/sheet { Minimum }
import ../account { joined }
import ../shortlists { Details }
import ./moves { add_scored, lock_scores, reopen_now, reveal_now, seated, set_minimums, weigh }

// Starts a shortlist with these scores, which most scenes work their answers out from.
//
//            Price  Support  Speed
//     Acme     9       4       5
//     Bolt     5       6       9
//     Cedar    6       9       6
pub fn scored_shortlist(researcher: TestClient, title: Str = "Couriers") -> Text {
  id = researcher.send(Server.shortlists.start(Details { title }))
  add_scored(researcher, id, "Acme", [9, 4, 5])
  add_scored(researcher, id, "Bolt", [5, 6, 9])
  add_scored(researcher, id, "Cedar", [6, 9, 6])
  id
}

pub data Team { id: Text, rita: TestClient, ann: TestClient, bo: TestClient, cy: TestClient }

// Rita has scored the couriers and opened weighting, and nobody has weighed yet.
pub fn weighting_team(support_minimum: Minimum? = none) -> Team {
  rita = joined("Rita")
  id = scored_shortlist(rita)
  if support_minimum is not none { set_minimums(rita, id, [none, support_minimum]) }
  (ann, bo, cy) = (seated(rita, id, "Ann"), seated(rita, id, "Bo"), seated(rita, id, "Cy"))
  lock_scores(rita, id)
  Team { id, rita, ann, bo, cy }
}

//               Price  Support  Speed       Acme   Bolt  Cedar
//     Ann         70      10      20         770    590    630
//     Bo          10      30      60         510    770    690
//     Cy          20      70      10         510    610    810
//     Together   100     110      90       1,790  1,970  2,130
pub fn weighed_team(support_minimum: Minimum? = none) -> Team {
  team = weighting_team(support_minimum)
  weigh(team.ann, team.id, [70, 10, 20])
  weigh(team.bo, team.id, [10, 30, 60])
  weigh(team.cy, team.id, [20, 70, 10])
  team
}

pub fn comparing_team(support_minimum: Minimum? = none) -> Team {
  team = weighed_team(support_minimum)
  reveal_now(team.rita, team.id)
  team
}

pub fn second_round_team() -> Team {
  team = comparing_team()
  reopen_now(team.rita, team.id)
  team
}

// Has each of these, given as the start of an address and a name, join and weigh as Ann, Bo and Cy
// do above.
pub fn weigh_and_reveal(rita: TestClient, id: Str, people: [(Text, Text)]) {
  lock_scores(rita, id)
  spreads: List<List<Points>> = [[70, 10, 20], [10, 30, 60], [20, 70, 10]]
  for at, (mailbox, name) in people {
    weigh(seated(rita, id, mailbox, called: name), id, spreads[at])
  }

  reveal_now(rita, id)
}
