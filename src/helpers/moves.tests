// What people do to a shortlist, each from a screen that's up to date. A helper that returns a call
// leaves it to the test to send, which can be later, or as someone else.
import calls { Edit, Seen }
import server/scenarios { TestClient }
import ../../share/points { Points }
import ../../share/running { DropReason }
import ../../share/sheet { Candidate, Criterion, Minimum, Sheet }
import ../account { joined }
import ../board { ChoiceBasis, Progress }
import ../drops
import ../scoring
import ../stages
import ../team
import ../weighing

// ## Scoring

pub fn sheet_of(client: TestClient, id: Str) -> Sheet { client.send(Server.board.get(id)).sheet }

pub fn add_scored(researcher: TestClient, id: Str, name: Str, scores: [Int]) {
  var ratings = sheet_of(researcher, id).blank_ratings()
  for at, score in scores {
    ratings[at].score = score
    ratings[at].evidence = "{name} fact {at + 1}"
  }

  researcher.send(Server.scoring.add_candidate(id, Candidate { name, ratings }))
}

pub fn change_candidate(researcher: TestClient, id: Str, at: Int, change: fn(edit Candidate)) {
  saved = copy sheet_of(researcher, id).candidates[at]
  var changed = copy saved
  change(edit changed)
  _ = researcher.send(Server.scoring.edit_candidate(id, saved.id, Edit.of(saved, changed)))
}

pub fn setting_minimum(
  client: TestClient,
  id: Str,
  at: Int,
  minimum: Minimum?,
) -> calls.ExportCall<Criterion> {
  saved = copy sheet_of(client, id).criteria[at]
  Server.scoring.edit_criterion(id, saved.id, Edit.of(saved, Criterion { ..saved, minimum }))
}

pub fn set_minimums(researcher: TestClient, id: Str, minimums: [Minimum?]) {
  for at, minimum in minimums {
    _ = researcher.send(setting_minimum(researcher, id, at, minimum))
  }
}

// ## The team

// Has someone make an account, and accept an invitation to this shortlist. The address is made
// from `name`, as in `joined`.
pub fn seated(researcher: TestClient, id: Str, name: Str, called: Str? = none) -> TestClient {
  member = joined(name, called: called)
  researcher.send(Server.team.invite(id, ["{name}@example.com"]))
  member.send(Server.team.accept(id))
  member
}

pub fn member_id_of(client: TestClient, id: Str, name: Str) -> Text {
  members = client.send(Server.board.get(id)).members
  members.first_where(member => member.name == name)?.id else panic("not on the team")
}

// ## Weights

pub fn points_of(member: TestClient, id: Str) -> List<Points> {
  member.send(Server.board.get(id)).my_points
}

pub fn weigh(member: TestClient, id: Str, given: List<Points>) {
  _ = member.send(Server.weighing.save(id, Edit.of(points_of(member, id), given)))
}

pub fn first_save(id: Str, given: List<Points>) -> calls.ExportCall<List<Points>> {
  Server.weighing.save(id, Edit.of(given.map(_ => Points(0)), given))
}

// ## Stages

pub fn seen_now(client: TestClient, id: Str) -> Seen<Progress> {
  Seen.of(client.send(Server.board.get(id)).progress)
}

pub fn basis_now(client: TestClient, id: Str) -> Seen<ChoiceBasis> {
  shown = client.send(Server.board.get(id))
  Seen.of(ChoiceBasis { progress: shown.progress, drop_log_size: shown.drop_log.size })
}

pub fn lock_scores(researcher: TestClient, id: Str) {
  researcher.send(Server.stages.open_weighting(id, Seen.of(sheet_of(researcher, id))))
}

pub fn reveal_now(researcher: TestClient, id: Str) {
  researcher.send(Server.stages.reveal_weights(id, seen_now(researcher, id)))
}

pub fn reopen_now(researcher: TestClient, id: Str) {
  researcher.send(Server.stages.reopen_weighting(id, seen_now(researcher, id)))
}

pub fn choosing(
  client: TestClient,
  id: Str,
  position: Int,
  reason: Str = "",
) -> calls.ExportCall<()> {
  candidate_id = copy sheet_of(client, id).candidates[position].id
  Server.stages.record_choice(id, basis_now(client, id), candidate_id, reason)
}

// ## Drops and returns

pub fn dropping(
  client: TestClient,
  id: Str,
  position: Int,
  reason: DropReason = "Withdrew its bid",
) -> calls.ExportCall<()> {
  Server.drops.drop(id, sheet_of(client, id).candidates[position].id, reason)
}

pub fn returning(client: TestClient, id: Str, position: Int) -> calls.ExportCall<()> {
  Server.drops.bring_back(id, sheet_of(client, id).candidates[position].id)
}
