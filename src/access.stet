// Who may see and do what. Queries and mutations get their rows from these functions, and don't
// test the user themselves.
import calls
import server/backend { User }
import server/private_rows
import ../share/sheet { Sheet }
import ./state { Shortlist, Stage, State }

pub type Action = see | prepare

// Says why someone on a team may not do something. The first row that matches wins.
table refusal(action: Action, is_researcher: Bool, stage: Stage) -> Str? {
  :see     | _     | _        => none
  _        | false | _        => "Only the researcher can do that."
  :prepare | _     | :scoring => none
  :prepare | _     | _        => "Weighting has opened, so the shortlist and its scores are locked."
}

// Someone on a shortlist's team. Only this module can make one, so an export can't skip the test.
pub check Viewer {
  pub readonly shortlist_id: Text,
  pub readonly shortlist: Shortlist,
  pub readonly user_id: Text,
}

// Refuses the call unless the user may do `action`. A stranger can't tell that the shortlist
// exists.
pub fn viewer(db: State, user: User, id: Str, action: Action) -> Viewer {
  claim if succeeds {
    result.shortlist_id == id
      and result.user_id == user.id
      and db.shortlists.row(id) == result.shortlist
      and (result.shortlist.researcher_id == user.id or db.seats.row((id, user.id)) is not none)
  }

  shortlist = db.shortlists.get(id) else fail calls.not_found(not_on_team)
  is_researcher = shortlist.researcher_id == user.id
  if not is_researcher and not db.seats.has((id, user.id)) { fail calls.not_found(not_on_team) }
  if refusal(action, is_researcher, shortlist.stage) is some(reason) {
    fail calls.forbidden(reason)
  }

  Viewer { shortlist_id: id, shortlist, user_id: user.id }
}

const not_on_team = "That shortlist is gone, or you aren't on its team."

pub fn Viewer.is_researcher(self) -> Bool { @shortlist.researcher_id == @user_id }

// The page offers just these, so it can't disagree with the server.
pub fn Viewer.allowed(self) -> List<Action> {
  Action.all.filter(action => refusal(action, @is_researcher(), @shortlist.stage) is none)
}

// Returns a Viewer for each shortlist that the user is on, newest first.
pub fn shortlists_of(db: State, user: User) -> List<Viewer> {
  researching = db.shortlists.all_with_key(it => it.researcher, user.id).keys()
  seated = db.seats.all_with_key(it => it.member, user.id).keys().map(key => copy key.0)
  (researching + seated).sorted().reversed().map(id => viewer(db, user, id, :see))
}

pub fn Viewer.sheet(self, db: State) -> Sheet {
  stored = db.sheets.get(@shortlist_id) else panic("every shortlist has a sheet")
  stored.read(private_rows.read_as(@shortlist_id)) else panic("a shortlist owns its sheet")
}
