// What's saved, as claims speak of it. None of this is built, so it can't give away a private row.
import server/private_rows
import ../share/points { Weights }
import ../share/running
import ../share/sheet { Sheet }
import ../share/tally
import ../share/weights_status { WeightsStatus }
import ./state { State }

pub spec fn sheet_of(db: State, id: Str) -> Sheet? {
  stored = try db.sheets.row(id)
  stored.read(private_rows.read_as(id))
}

pub spec fn weights_of(db: State, id: Str, member_id: Str) -> Weights? {
  stored = try db.weights.row((id, member_id))
  stored.read(private_rows.read_as(member_id))
}

pub spec fn weights_status(db: State, id: Str, member_id: Str) -> WeightsStatus {
  match (db.weights.row((id, member_id)), db.carried_over.row((id, member_id))) {
    (none, _) => :missing
    (some(_), some(_)) => :carried_over
    (some(_), none) => :saved_this_round
  }
}

pub spec fn member_ids(db: State, id: Str) -> [Text] {
  claim result.all_distinct(member_id => member_id)
  claim every member_id: Text {
    result.has(member_id) == (db.seats.row((id, member_id)) is not none)
  }

  db.seats.entries().filter(((key, _)) => key.0 == id).map(((key, _)) => key.1)
}

// The order of a list of members is all that can vary, so any such list gives the same sums.
pub proof fn same_members(db: State, id: Str, listed: [Text]) {
  require listed.all_distinct(member_id => member_id)
  require every member_id: Text {
    listed.has(member_id) == (db.seats.row((id, member_id)) is not none)
  }

  claim is_permutation(listed, member_ids(db, id))
}

// A member who has saved no weights gives no points.
pub spec fn points_from(db: State, id: Str, member_id: Str, criterion: Int) -> Int {
  weights_of(db, id, member_id)?.get(criterion) else 0
}

pub spec fn team_points(db: State, id: Str, criterion: Int) -> Int {
  member_ids(db, id).sum(member_id => points_from(db, id, member_id, criterion))
}

pub spec fn combined(db: State, id: Str, criterion_count: Size) -> [Int] {
  range_list(0, criterion_count).map(at => team_points(db, id, at))
}

// It's in the running, where no other candidate has a higher total under the whole team's points.
pub spec fn is_favorite(db: State, id: Str, candidate_id: Str) -> Bool {
  shortlist = db.shortlists.row(id) else return false
  sheet = sheet_of(db, id) else return false
  if not sheet.is_complete() { return false }
  scores = sheet.scores()
  together = combined(db, id, sheet.criteria.size)
  is_running = running.true_mask(sheet, shortlist.drop_log)
  any at in 0..scores.size {
    sheet.candidates[at].id == candidate_id
      and is_running[at]
      and (every rival in 0..scores.size {
        not is_running[rival]
          or tally.weighted_sum(scores[rival], together) <= tally.weighted_sum(scores[at], together)
      })
  }
}
