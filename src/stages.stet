// How the researcher moves a shortlist on. Each move takes what they were looking at, and is
// refused if that has changed.
import calls { Seen }
import server/backend { Tx, User }
import ../share/running
import ../share/sheet { Sheet }
import ../share/visible
import ./access { Viewer }
import ./board { ChoiceBasis, Progress }
import ./state { Choice, Shortlist, State }

pub type Reason = state.Reason

// allow(mass-assignment): The sheet that was seen is only compared.
export mutation open_weighting(user: User, edit db: State, id: Text, seen: Seen<Sheet>) {
  viewer = access.viewer(db, user, id, :prepare)
  sheet = viewer.sheet(db)
  seen.check_unchanged(sheet)
  if sheet.what_is_missing() is some(missing) { fail calls.invalid(missing) }
  start_round(edit db, viewer)
}

export mutation reveal_weights(user: User, edit db: State, id: Text, seen: Seen<Progress>) {
  viewer = access.viewer(db, user, id, :reveal_weights)
  progress = board.progress(db, viewer)
  seen.check_unchanged(progress, "Who has weighed in has just changed. Check it, and try again.")
  if progress.counted.is_empty() { fail calls.invalid("Nobody's weights are in yet.") }
  db.shortlists.put(id, Shortlist { ..viewer.shortlist, stage: :comparing })
}

export mutation reopen_weighting(user: User, edit db: State, id: Text, seen: Seen<Progress>) {
  viewer = access.viewer(db, user, id, :conclude)
  seen.check_unchanged(board.progress(db, viewer))
  start_round(edit db, viewer)
}

export mutation record_choice(
  user: User,
  edit db: State,
  edit tx: Tx,
  id: Text,
  seen: Seen<ChoiceBasis>,
  candidate_id: Text,
  reason: Reason,
) {
  viewer = access.viewer(db, user, id, :conclude)
  log = viewer.shortlist.drop_log
  seen.check_unchanged(ChoiceBasis {
    progress: board.progress(db, viewer),
    drop_log_size: log.size,
  })

  sheet = viewer.sheet(db)
  candidate = sheet.candidates.first_where(it => it.id == candidate_id)
    else fail calls.invalid("Choose one of the candidates.")
  if running.standing(sheet, log, candidate) is not :running {
    fail calls.invalid("{candidate.name} is out of the running, so it can't be chosen.")
  }

  if not visible.has_ink(reason) and not board.is_winner(db, viewer, candidate_id) {
    fail calls.invalid("That isn't the team's favorite, so tell them why.", field: "reason")
  }

  choice = Choice { candidate_id, reason, made_at: tx.now }
  db.shortlists.put(id, Shortlist { ..viewer.shortlist, stage: :decided, choice })
}

export mutation call_off(user: User, edit db: State, id: Text, seen: Seen<Progress>) {
  viewer = access.viewer(db, user, id, :call_off)
  seen.check_unchanged(board.progress(db, viewer))
  db.shortlists.put(id, Shortlist { ..viewer.shortlist, stage: :called_off })
}

fn start_round(edit db: State, viewer: Viewer) {
  round = viewer.shortlist.round + 1
  db.shortlists.put(viewer.shortlist_id, Shortlist { ..viewer.shortlist, stage: :weighting, round })
  weighed = db.weights.all().under(viewer.shortlist_id).keys()
  for at, key in weighed {
    invariant every other: (Text, Text) {
      (db.carried_over.row(other) is not none)
        == (weighed[..at].has(other) or (old db).carried_over.row(other) is not none)
    }

    db.carried_over.put(key, ())
  }
}
