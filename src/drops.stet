// How the researcher takes a candidate out of the running after the lock, and brings it back. That
// could steer the outcome, so it's done only by adding to a log that the whole team sees.
import calls
import server/backend { Tx, User }
import ../share/running { DropReason, Event, LogEntry }
import ../share/sheet { Candidate, Sheet }
import ../share/visible
import ./access { Viewer }
import ./state { State }

const max_drops = 24

export mutation drop(
  user: User,
  edit db: State,
  edit tx: Tx,
  id: Text,
  candidate_id: Text,
  reason: DropReason,
) {
  viewer = access.viewer(db, user, id, :drop_or_return)
  (sheet, log) = (viewer.sheet(db), viewer.shortlist.drop_log)
  candidate = find_candidate(sheet, candidate_id)
  if running.standing(sheet, log, candidate) is not :running {
    fail calls.invalid("{candidate.name} is already out of the running.")
  }

  if not sheet.candidates.any(
    it => it.id != candidate_id and running.standing(sheet, log, it) is :running
  ) {
    fail calls.invalid(
      "{candidate.name} is the last one in the running. If it won't do, call the shortlist off."
    )
  }

  if log.count(it => it.event is :drop(_)) >= max_drops {
    fail calls.invalid("A shortlist allows {max_drops} drops in all, and they've been used.")
  }

  if not visible.has_ink(reason) { fail calls.invalid("Tell the team why.", field: "reason") }
  add_to_log(edit db, viewer, candidate_id, :drop(reason), tx.now)
}

export mutation bring_back(user: User, edit db: State, edit tx: Tx, id: Text, candidate_id: Text) {
  viewer = access.viewer(db, user, id, :drop_or_return)
  sheet = viewer.sheet(db)
  candidate = find_candidate(sheet, candidate_id)
  match running.standing(sheet, viewer.shortlist.drop_log, candidate) {
    :running => fail calls.invalid("{candidate.name} is already in the running.")
    :ruled_out(_) =>
      fail calls.invalid("{candidate.name} is ruled out by a minimum, which is locked.")
    :dropped(_) => add_to_log(edit db, viewer, candidate_id, :bring_back, tx.now)
  }
}

fn find_candidate(sheet: Sheet, id: Str) -> Candidate {
  sheet.candidates.first_where(it => it.id == id)
    else fail calls.not_found("That isn't one of the candidates.")
}

fn add_to_log(edit db: State, viewer: Viewer, candidate_id: Str, event: Event, made_at: Moment) {
  var shortlist = viewer.shortlist

  // Every round after the first follows a reveal.
  is_after_reveal = shortlist.stage is :comparing or shortlist.round > 1
  shortlist.drop_log.push(LogEntry {
    candidate_id,
    event,
    made_at,
    round: shortlist.round,
    is_after_reveal,
  })

  db.shortlists.put(viewer.shortlist_id, shortlist)
}
