// The researcher's edits to the criteria, the candidates and their scores.
import calls { Edit, Seen }
import unicode
import server/backend { Tx, User }
import server/private_rows { Private }
import ../share/direction
import ../share/sheet { Candidate, Criterion, Sheet, max_candidates, max_criteria }
import ../share/visible
import ./access
import ./saved
import ./state { State }

export mutation add_criterion(user: User, edit db: State, edit tx: Tx, id: Text, typed: Criterion) {
  var sheet = unlocked_sheet(db, user, id)
  if sheet.criteria.size >= max_criteria {
    fail calls.invalid("A shortlist can have up to {max_criteria} criteria.")
  }

  sheet.add_criterion(Criterion { ..typed, id: tx.new_id() })
  check_criterion_name(sheet, typed.name)
  save(edit db, id, sheet)
}

export mutation edit_criterion(
  user: User,
  edit db: State,
  id: Text,
  criterion_id: Text,
  change: Edit<Criterion>,
) -> Criterion {
  claim if succeeds { keeps_shape(old db, db, id) }

  var sheet = unlocked_sheet(db, user, id)
  at = find_criterion(sheet, criterion_id)
  old_name = sheet.criteria[at].name
  sheet.reword_criterion(at, change.over(sheet.criteria[at]))
  criterion = sheet.criteria[at]
  if criterion.name != old_name { check_criterion_name(sheet, criterion.name) }
  save(edit db, id, sheet)
  criterion
}

export mutation remove_criterion(user: User, edit db: State, id: Text, seen: Seen<Criterion>) {
  var sheet = unlocked_sheet(db, user, id)
  at = find_criterion(sheet, seen.value.id)
  seen.check_unchanged(sheet.criteria[at])
  sheet.remove_criterion(at)
  save(edit db, id, sheet)
}

export mutation add_candidate(user: User, edit db: State, edit tx: Tx, id: Text, typed: Candidate) {
  var sheet = unlocked_sheet(db, user, id)
  if sheet.candidates.size >= max_candidates {
    fail calls.invalid("A shortlist can have up to {max_candidates} candidates.")
  }

  sheet.candidates.push(fitted(sheet, tx.new_id(), typed))
  check_candidate_name(sheet, typed.name)
  save(edit db, id, sheet)
}

export mutation edit_candidate(
  user: User,
  edit db: State,
  id: Text,
  candidate_id: Text,
  change: Edit<Candidate>,
) -> Candidate {
  claim if succeeds { keeps_shape(old db, db, id) }

  var sheet = unlocked_sheet(db, user, id)
  at = find_candidate(sheet, candidate_id)
  candidate = change.over(sheet.candidates[at])
  if candidate != fitted(sheet, candidate_id, candidate) {
    fail calls.invalid("The criteria have changed. Close this form, and open it again.")
  }

  old_name = sheet.candidates[at].name
  sheet.candidates[at] = candidate
  if candidate.name != old_name { check_candidate_name(sheet, candidate.name) }
  save(edit db, id, sheet)
  candidate
}

export mutation remove_candidate(user: User, edit db: State, id: Text, seen: Seen<Candidate>) {
  var sheet = unlocked_sheet(db, user, id)
  at = find_candidate(sheet, seen.value.id)
  seen.check_unchanged(sheet.candidates.remove(at))
  save(edit db, id, sheet)
}

fn unlocked_sheet(db: State, user: User, id: Str) -> Sheet {
  access.viewer(db, user, id, :prepare).sheet(db)
}

fn find_criterion(sheet: Sheet, id: Str) -> Int {
  sheet.criteria.find_where(it => it.id == id)
    else fail calls.not_found("That criterion has been removed.")
}

fn find_candidate(sheet: Sheet, id: Str) -> Int {
  sheet.candidates.find_where(it => it.id == id)
    else fail calls.not_found("That candidate has been removed.")
}

// The criteria may have changed since the form was opened, so its ratings are matched by id.
fn fitted(sheet: Sheet, id: Str, typed: Candidate) -> Candidate {
  claim result.ratings.size == sheet.criteria.size
  claim every at in 0..sheet.criteria.size {
    result.ratings[at].criterion_id == sheet.criteria[at].id
  }

  ratings = sheet.blank_ratings().map(blank => {
    copy (typed.ratings.first_where(it => it.criterion_id == blank.criterion_id) else blank)
  })

  Candidate { ..typed, id, ratings }
}

fn save(edit db: State, id: Str, sheet: Sheet) { db.sheets.put(id, Private(id, sheet)) }

fn check_criterion_name(edited: Sheet, name: Str) {
  check_name(name, edited.criteria.map(it => Text(it.name)), "criterion")
}

fn check_candidate_name(edited: Sheet, name: Str) {
  check_name(name, edited.candidates.map(it => Text(it.name)), "candidate")
}

// The results speak of candidates and criteria by name, so two that looked alike would be confused.
// Only a new name is tested, so that a clash that an earlier release saved holds nothing up.
fn check_name(name: Str, all_names: [Text], kind: Str) {
  if not visible.has_ink(name) { fail calls.invalid("Enter a name.", field: "name") }
  key = visible.name_key(name)
  if all_names.count(other => visible.name_key(other) == key) > 1 {
    shown = direction.undirected(name)
    fail calls.invalid("There's already a {kind} called {unicode.trim(shown)}.", field: "name")
  }
}

// This is a step toward `rules.sheets_stay_in_shape`, for the two edits that need one.
spec fn keeps_shape(before: State, after: State, id: Str) -> Bool {
  saved.sheet_of(before, id) is some(was)
    and saved.sheet_of(after, id) is some(now)
    and now.criteria.size == was.criteria.size
    and now.candidates.size == was.candidates.size
    and (not was.is_lined_up() or now.is_lined_up())
}
