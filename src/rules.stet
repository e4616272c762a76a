// The tests behind `State.rules`, in the same groups. Each compares the saved data before and after
// one change. Some read any team's scores or any member's weights, so the claim in main.stet lets
// only `State.rules` reach those.
import server/members { Members }
import server/private_rows
import ../share/running
import ../share/sheet { Sheet }
import ../share/tally
import ../share/visible
import ./account
import ./saved
import ./state { Departure, Shortlist, Stage, State }

// ## What several groups ask

fn opens_first_round(old_stage: Stage?, new_stage: Stage?) -> Bool {
  old_stage == :scoring and new_stage == :weighting
}

fn opens_any_round(old_stage: Stage?, new_stage: Stage?) -> Bool {
  old_stage != :weighting and new_stage == :weighting
}

fn sheet_of(db: State, id: Str) -> Sheet? {
  stored = try db.sheets.get(id)
  stored.read(private_rows.read_as(id))
}

// ## The shortlist and its stages

pub fn only_researcher_changes_shortlist(before: State, after: State, user_id: Str) -> Bool {
  after.shortlists.all_old_rows(before.shortlists, row => row.researcher_id == user_id)
    and after.shortlists.all_new_values(
      before.shortlists,
      row => row.researcher_id,
      id => id == user_id,
    )
}

// A sheet and a team are limited too, so this bounds the rows that one account can bring about.
pub fn starts_within_quota(before: State, after: State) -> Bool {
  after.shortlists.all_new_values(
    before.shortlists,
    row => row.researcher_id,
    id => after.shortlists.count_by(it => it.researcher, id) <= 200,
  )
}

pub fn stages_go_in_order(before: State, after: State) -> Bool {
  after.shortlists.all_changes(before.shortlists, (_, old_row, new_row) => {
    may_follow(old_row?.stage, new_row?.stage)
  })
}

// A shortlist has no stage before it's started, or after it's deleted.
table may_follow(old_stage: Stage?, new_stage: Stage?) -> Bool {
  none             | some(:scoring) => true
  some(:scoring)   | none or some(:scoring) or some(:weighting) => true
  some(:weighting) | some(:weighting) or some(:comparing) or some(:called_off) => true
  some(:comparing) | some(:weighting) or some(:comparing) or some(:decided) or some(:called_off) => true
  _                | _              => false
}

// A move is refused if the round isn't the one that was seen. If a round could come twice, the
// researcher could choose by results that no longer stand.
pub fn rounds_count_openings(before: State, after: State) -> Bool {
  after.shortlists.all_changes(before.shortlists, (_, old_row, new_row) => {
    now = new_row else return true
    was = old_row else return now.round == 0
    now.round == if opens_any_round(was.stage, now.stage) { was.round + 1 } else { was.round }
  })
}

pub fn reveals_some_weights(before: State, after: State) -> Bool {
  after.shortlists.all_changes(before.shortlists, (id, old_row, new_row) => {
    is_reveal = old_row?.stage != :comparing and new_row?.stage == :comparing
    not is_reveal or after.weights.count_under(id) > 0
  })
}

pub fn details_lock(before: State, after: State) -> Bool {
  after.shortlists.all_changes(before.shortlists, (_, old_row, new_row) => {
    was = old_row else return true
    was.stage is :scoring or new_row?.details == was.details
  })
}

// ## The scores

pub fn scores_lock(before: State, after: State, user_id: Str) -> Bool {
  after.sheets.all_changes(before.sheets, (id, _, _) => {
    if before.shortlists.get(id) is some(shortlist) {
      shortlist.researcher_id == user_id and shortlist.stage is :scoring
    } else {
      after.shortlists.get(id) is some(started) and started.researcher_id == user_id
    }
  })
}

// The arithmetic goes by position, so a score that slid along its row would be given another
// criterion's weight. A proof starts from any rows at all, so this asks nothing of an edit to a
// sheet that was already out of shape.
pub fn sheets_stay_in_shape(before: State, after: State) -> Bool {
  after.sheets.all_changes(before.sheets, (id, _, new_row) => {
    was = sheet_of(before, id) else return true
    if new_row is none or not is_in_shape(was) { return true }
    sheet_of(after, id) is some(now) and is_in_shape(now)
  })
}

fn is_in_shape(sheet: Sheet) -> Bool {
  sheet.criteria.size <= 8 and sheet.candidates.size <= 12 and sheet.is_lined_up()
}

pub fn first_opens_complete(before: State, after: State) -> Bool {
  after.shortlists.all_changes(before.shortlists, (id, old_row, new_row) => {
    if not opens_first_round(old_row?.stage, new_row?.stage) { return true }
    sheet_of(after, id) is some(sheet) and sheet.is_complete()
  })
}

pub fn first_opens_with_two_running(before: State, after: State) -> Bool {
  after.shortlists.all_changes(before.shortlists, (id, old_row, new_row) => {
    if not opens_first_round(old_row?.stage, new_row?.stage) { return true }
    sheet = sheet_of(after, id) else return false
    sheet.candidates.count(it => sheet.missed_minimums(it).is_empty()) >= 2
  })
}

// ## The running

// The sheet is locked, so this log is all that can change who is in the running.
pub fn drop_log_only_grows(before: State, after: State, time: Moment) -> Bool {
  after.shortlists.all_changes(before.shortlists, (_, old_row, new_row) => {
    (some(was), some(now)) = (old_row, new_row) else return true
    if now.drop_log == was.drop_log { return true }
    entry = now.drop_log.last() else return false
    was.stage is :weighting | :comparing
      and now == Shortlist { ..was, drop_log: was.drop_log + [entry] }
      and entry.made_at == time
      and entry.round == was.round
      and entry.is_after_reveal == not (was.stage is :weighting and was.round <= 1)
  })
}

pub fn drops_and_returns_fit(before: State, after: State) -> Bool {
  after.shortlists.all_changes(before.shortlists, (id, old_row, new_row) => {
    (some(was), some(now)) = (old_row, new_row) else return true
    if now.drop_log == was.drop_log { return true }
    entry = now.drop_log.last() else return false
    sheet = sheet_of(before, id) else return false
    candidate = sheet.candidates.first_where(it => it.id == entry.candidate_id) else return false
    match (running.standing(sheet, was.drop_log, candidate), entry.event) {
      (:running, :drop(reason)) =>
        visible.has_ink(reason) and now.drop_log.count(it => it.event is :drop(_)) <= 24
      (:dropped(_), :bring_back) => true
      else => false
    }
  })
}

// A proof starts from any rows at all, so this asks nothing where there was already nobody.
pub fn someone_is_running(before: State, after: State) -> Bool {
  after.shortlists.all_changes(before.shortlists, (id, _, _) => {
    lacks_runner(before, id) or not lacks_runner(after, id)
  })
}

fn lacks_runner(db: State, id: Str) -> Bool {
  shortlist = db.shortlists.get(id) else return false
  if shortlist.stage is :scoring { return false }
  sheet = sheet_of(db, id) else return true
  not sheet.candidates.any(it => running.standing(sheet, shortlist.drop_log, it) is :running)
}

// ## The choice

pub fn choice_is_in_the_running(before: State, after: State) -> Bool {
  after.shortlists.all_changes(before.shortlists, (id, _, new_row) => {
    now = new_row else return true
    choice = now.choice else return true
    sheet = sheet_of(after, id) else return false
    sheet.candidates.any(
      it => it.id == choice.candidate_id and running.standing(sheet, now.drop_log, it) is :running
    )
  })
}

pub fn upsets_have_reasons(before: State, after: State) -> Bool {
  after.shortlists.all_changes(before.shortlists, (id, _, new_row) => {
    choice = new_row?.choice else return true
    visible.has_ink(choice.reason) or is_favorite(before, id, choice.candidate_id)
  })
}

// This goes by the saved rows, and not by the board's results, which are what it has to check.
fn is_favorite(db: State, id: Str, candidate_id: Str) -> Bool {
  claim result == saved.is_favorite(db, id, candidate_id)

  shortlist = db.shortlists.get(id) else return false
  sheet = sheet_of(db, id) else return false
  if not sheet.is_complete() { return false }
  together = List.filled_by(sheet.criteria.size, at => team_points(db, id, at))
  prove identical(together, saved.combined(db, id, sheet.criteria.size))
  is_running = running.mask(sheet, shortlist.drop_log)
  winners = tally.leaders(tally.totals(sheet.scores(), together), is_running)
  winners.any(at => sheet.candidates[at].id == candidate_id)
}

fn team_points(db: State, id: Str, criterion: Int) -> Int {
  claim result == saved.team_points(db, id, criterion)

  member_ids = db.seats.all().under(id).keys().map(key => copy key.1)
  proof saved.same_members(db, id, member_ids)
  member_ids.sum(member_id => points_from(db, id, member_id, criterion))
}

fn points_from(db: State, id: Str, member_id: Str, criterion: Int) -> Int {
  stored = db.weights.get((id, member_id)) else return 0
  stored.read(private_rows.read_as(member_id))?.get(criterion) else 0
}

// ## The team

// `address` is the user's own.
pub fn joins_by_invitation(before: State, after: State, user_id: Str, address: Str) -> Bool {
  researcher_invites = after.invitations.all_changes(before.invitations, (key, _, new_row) => {
    is_researcher(before, key.0, user_id)
      or is_researcher(after, key.0, user_id)
      or (new_row is none and key.1 == address)
  })

  invited_join = after.seats.all_changes(before.seats, (key, _, new_row) => {
    new_row is none or (key.1 == user_id and before.invitations.has((key.0, address)))
  })

  researcher_invites and invited_join
}

fn is_researcher(db: State, id: Str, user_id: Str) -> Bool {
  db.shortlists.get(id) is some(shortlist) and shortlist.researcher_id == user_id
}

pub fn addresses_are_true(before: State, after: State, accounts: Members) -> Bool {
  are_own = after.addresses.all_changes(before.addresses, (user_id, _, new_row) => {
    new_row == account.address_of(accounts, user_id)
  })

  members_have_one = after.seats.all_changes(before.seats, (key, _, new_row) => {
    new_row is none or after.addresses.has(key.1)
  })

  researchers_have_one = after.shortlists.all_new_values(
    before.shortlists,
    row => row.researcher_id,
    user_id => after.addresses.has(user_id),
  )

  are_own and members_have_one and researchers_have_one
}

pub fn seats_are_kept(before: State, after: State, user_id: Str) -> Bool {
  after.seats.all_changes(before.seats, (key, _, new_row) => {
    may_remove = key.1 == user_id or is_researcher(before, key.0, user_id)
    new_row is not none or (may_remove and not after.weights.has(key))
  })
}

pub fn departures_are_listed(before: State, after: State, user_id: Str) -> Bool {
  follows_seats = after.seats.all_changes(before.seats, (key, _, new_row) => {
    if new_row is not none { return not after.departures.has(key) }
    shortlist = before.shortlists.get(key.0) else return true
    exit: state.Exit = if key.1 == user_id { :left } else { :removed }
    shortlist.stage is :scoring
      or after.departures.get(key) == Departure { exit, round: shortlist.round }
  })

  changes_no_other_way = after.departures.all_changes(before.departures, (key, _, new_row) => {
    if new_row is none { return after.seats.has(key) }
    before.seats.has(key) and not after.seats.has(key) and has_opened(before, key.0)
  })

  follows_seats and changes_no_other_way
}

fn has_opened(db: State, id: Str) -> Bool {
  db.shortlists.get(id) is some(shortlist) and shortlist.stage is not :scoring
}

pub fn closed_teams_are_fixed(before: State, after: State) -> Bool {
  after.seats.all_changes(before.seats, (key, _, _) => not is_closed(before, key.0))
    and after.invitations.all_changes(
      before.invitations,
      (key, _, _) => not is_closed(before, key.0),
    )
}

fn is_closed(db: State, id: Str) -> Bool {
  db.shortlists.get(id)?.stage is some(:decided | :called_off)
}

// ## Weights

pub fn only_own_weights(before: State, after: State, user_id: Str) -> Bool {
  after.weights.all_changes(before.weights, (key, _, _) => {
    key.1 == user_id
      and before.seats.has(key)
      and before.shortlists.get(key.0) is some(shortlist)
      and shortlist.stage is :weighting
      and shortlist.researcher_id != user_id
  })
}

pub fn weights_carry_over(before: State, after: State, user_id: Str) -> Bool {
  all_are_marked = after.shortlists.all_changes(before.shortlists, (id, old_row, new_row) => {
    not opens_any_round(old_row?.stage, new_row?.stage)
      or after.weights.all().under(id).keys().all(key => after.carried_over.has(key))
  })

  marks_change_no_other_way = after.carried_over.all_changes(
    before.carried_over,
    (key, _, new_row) => {
      old_stage = before.shortlists.get(key.0)?.stage
      if new_row is none {
        key.1 == user_id and old_stage == :weighting
      } else {
        opens_any_round(old_stage, after.shortlists.get(key.0)?.stage) and after.weights.has(key)
      }
    },
  )

  changes_leave_no_mark =
    after.weights.all_changes(before.weights, (key, _, _) => not after.carried_over.has(key))

  all_are_marked and marks_change_no_other_way and changes_leave_no_mark
}

pub fn weights_add_up(before: State, after: State) -> Bool {
  after.weights.all_changes(before.weights, (key, _, new_row) => {
    stored = new_row else return true
    stored.read(private_rows.read_as(key.1)) is some(weights)
      and weights.sum(points => points) == 100
      and sheet_of(after, key.0)?.criteria.size == weights.size
  })
}
