// Who may see and do what. Queries and mutations get their rows from these functions, and don't
// test the user themselves.
import calls
import server/backend { Tx, User }
import server/private_rows
import ../share/points { Points, Weights }
import ../share/running { LogEntry }
import ../share/sheet { Sheet }
import ../share/weights_status { WeightsStatus }
import ./account
import ./saved
import ./state { Choice, Departure, Details, Shortlist, Stage, State }

pub type Action =
  | see
  | weigh
  | leave
  | manage_team
  | prepare
  | drop_or_return
  | reveal_weights
  | conclude
  | call_off
  | start_again

// Says why someone on a team may not do something. The first row that matches wins.
table refusal(action: Action, is_researcher: Bool, stage: Stage) -> Str? {
  :see            | _     | _                                    => none
  :weigh          | true  | _                                    => "The researcher scores the candidates, and doesn't weigh the criteria."
  :weigh          | _     | :weighting                           => none
  :weigh          | _     | :scoring                             => "Weighting hasn't opened yet."
  :weigh          | _     | _                                    => "Weighting has closed, so your weights can't change."
  :leave          | false | :decided                             => choice_is_final
  :leave          | false | :called_off                          => is_called_off
  :leave          | false | _                                    => none
  :leave          | true  | _                                    => "A researcher can't leave their own shortlist."
  _               | false | _                                    => "Only the researcher can do that."
  :manage_team    | _     | :scoring or :weighting or :comparing => none
  :prepare        | _     | :scoring                             => none
  :prepare        | _     | _                                    => "Weighting has opened, so the shortlist and its scores are locked."
  :drop_or_return | _     | :weighting or :comparing             => none
  :reveal_weights | _     | :weighting                           => none
  :conclude       | _     | :comparing                           => none  // They record the choice, or else reopen weighting.
  :call_off       | _     | :weighting or :comparing             => none
  :start_again    | _     | _                                    => none
  _               | _     | :scoring                             => "Weighting hasn't opened yet."
  _               | _     | :weighting                           => "Weighting is still open."
  _               | _     | :comparing                           => "The weights have already been revealed."
  _               | _     | :decided                             => choice_is_final
  _               | _     | :called_off                          => is_called_off
}

const choice_is_final = "The choice has been recorded, and is final."
const is_called_off = "This shortlist has been called off."

// Someone on a shortlist's team. Only this module can make one, so an export can't skip the test.
pub check Viewer {
  pub readonly shortlist_id: Text,

  // As it's saved, so that a mutation can put it back. To show its texts, use the methods below.
  pub readonly shortlist: Shortlist,

  pub readonly user_id: Text,
}

// Refuses the call unless the user may do `action`. A stranger can't tell that the shortlist
// exists.
pub fn viewer(db: State, user: User, id: Str, action: Action) -> Viewer {
  claim if succeeds {
    result.shortlist_id == id
      and result.user_id == user.id
      and db.shortlists.row(id) == result.shortlist
      and (result.shortlist.researcher_id == user.id or db.seats.row((id, user.id)) is not none)
  }

  claim succeeds
    == (is_on_team(db, user.id, id)
      and db.shortlists.row(id) is some(row)
      and may(user.id, action, row))
  claim if not is_on_team(db, user.id, id) {
    fails error and identical(error, calls.not_found(not_on_team))
  }

  // Once a shortlist is closed, nothing is allowed that could change how it ended, or who was
  // there.
  claim if succeeds and result.shortlist.stage is :decided | :called_off {
    action is :see | :start_again
  }

  shortlist = db.shortlists.get(id) else fail calls.not_found(not_on_team)
  is_researcher = shortlist.researcher_id == user.id
  if not is_researcher and not db.seats.has((id, user.id)) { fail calls.not_found(not_on_team) }
  if refusal(action, is_researcher, shortlist.stage) is some(reason) {
    fail calls.forbidden(reason)
  }

  Viewer { shortlist_id: id, shortlist, user_id: user.id }
}

spec fn is_on_team(db: State, user_id: Str, id: Str) -> Bool {
  db.shortlists.row(id) is some(shortlist)
    and (shortlist.researcher_id == user_id or db.seats.row((id, user_id)) is not none)
}

// What NOTES.md lets someone on the team do. If this called `refusal`, one slip would change both.
spec fn may(user_id: Str, action: Action, shortlist: Shortlist) -> Bool {
  is_researcher = shortlist.researcher_id == user_id
  match action {
    :see => true
    :weigh => not is_researcher and shortlist.stage is :weighting
    :leave => not is_researcher and shortlist.stage is :scoring | :weighting | :comparing
    :manage_team => is_researcher and shortlist.stage is :scoring | :weighting | :comparing
    :start_again => is_researcher
    :prepare => is_researcher and shortlist.stage is :scoring
    :reveal_weights => is_researcher and shortlist.stage is :weighting
    :conclude => is_researcher and shortlist.stage is :comparing
    :drop_or_return | :call_off => is_researcher and shortlist.stage is :weighting | :comparing
  }
}

const not_on_team = "That shortlist is gone, or you aren't on its team."

pub fn Viewer.is_researcher(self) -> Bool { @shortlist.researcher_id == @user_id }

// The page offers just these, so it can't disagree with the server.
pub fn Viewer.allowed(self) -> List<Action> {
  claim every action: Action { result.has(action) == may(@user_id, action, @shortlist) }

  Action.all.filter(action => refusal(action, @is_researcher(), @shortlist.stage) is none)
}

// Returns a Viewer for each shortlist that the user is on, newest first.
pub fn shortlists_of(db: State, user: User) -> List<Viewer> {
  researching = db.shortlists.all_with_key(it => it.researcher, user.id).keys()
  seated = db.seats.all_with_key(it => it.member, user.id).keys().map(key => copy key.0)
  (researching + seated).sorted().reversed().map(id => viewer(db, user, id, :see))
}

// ## Texts that are safe to show

// Texts are saved as they came, and lose their direction controls as they're read. That covers what
// earlier releases saved too. A shortlist's all come through here, and people's names through
// `account.name_of`.
pub fn Viewer.details(self) -> Details { @shortlist.details.undirected() }

pub fn Viewer.drop_log(self) -> List<LogEntry> { @shortlist.drop_log.map(it => it.undirected()) }

pub fn Viewer.choice(self) -> Choice? { @shortlist.choice?.undirected() }

pub fn Viewer.sheet(self, db: State) -> Sheet {
  claim saved.sheet_of(db, @shortlist_id)?.undirected() == result

  stored = db.sheets.get(@shortlist_id) else panic("every shortlist has a sheet")
  sheet = stored.read(private_rows.read_as(@shortlist_id)) else panic("a shortlist owns its sheet")
  sheet.undirected()
}

// All that someone sees of a shortlist before they accept.
pub data Offer { key shortlist_id: Text, title: Text, researcher: Text }

pub fn offers_to(db: State, address: Str) -> List<Offer> {
  shortlists_inviting(db, address).map(((id, shortlist)) => Offer {
    shortlist_id: id,
    title: shortlist.details.undirected().title,
    researcher: account.name_of(db, shortlist.researcher_id),
  })
}

// ## Weights

pub fn Viewer.weights_status(self, db: State, member_id: Str) -> WeightsStatus {
  claim result == saved.weights_status(db, @shortlist_id, member_id)

  if not db.weights.has((@shortlist_id, member_id)) { return :missing }
  if db.carried_over.has((@shortlist_id, member_id)) { :carried_over } else { :saved_this_round }
}

// Returns none if that member has no weights, or if they're sealed from the viewer.
pub fn Viewer.weights_of(self, db: State, member_id: Str) -> Weights? {
  claim if result is not none {
    member_id == @user_id or @shortlist.stage is :comparing | :decided
  }

  if member_id != @user_id and not @shortlist.stage.shows_weights() { return none }
  stored = try db.weights.get((@shortlist_id, member_id))
  stored.read(private_rows.read_as(member_id))
}

// Returns the viewer's weights, or a 0 for each criterion if they've saved none.
pub fn Viewer.own_points(self, db: State) -> List<Points> {
  if @weights_of(db, @user_id) is some(weights) { return weights }
  List.filled(@sheet(db).criteria.size, Points(0))
}

// ## The team

// Returns the members' ids, in the order that they joined.
pub fn Viewer.member_ids(self, db: State) -> List<Text> {
  claim is_permutation(result, saved.member_ids(db, @shortlist_id))

  seats = db.seats.all().under(@shortlist_id).to_list()
  ids = seats.sorted_by(((_, seat)) => seat.joined_at).map(((key, _)) => copy key.1)
  proof saved.same_members(db, @shortlist_id, ids)
  ids
}

// Returns those who have gone, with their ids, in the order of the rounds.
pub fn Viewer.departures(self, db: State) -> List<(Text, Departure)> {
  claim result.all_distinct(((id, _)) => id)
  claim every (id, departure) in result { db.departures.row((@shortlist_id, id)) == departure }
  claim every id: Text {
    if db.departures.row((@shortlist_id, id)) is not none { result.any(it => it.0 == id) }
  }

  rows = db.departures.all().under(@shortlist_id).to_list()
  rows
    .sorted_by(((_, departure)) => departure.round)
    .map(((key, departure)) => (copy key.1, departure))
}

// Only the researcher, who typed them, sees the addresses that are just invited.
pub fn Viewer.invited(self, db: State) -> List<Text> {
  if not @is_researcher() { return [] }
  db.invitations.all().under(@shortlist_id).keys().map(key => copy key.1)
}

// An invitation lapses when its shortlist closes. Its row stays, for the researcher and for a copy.
fn shortlists_inviting(db: State, address: Str) -> List<(Text, Shortlist)> {
  claim every (_, shortlist) in result { shortlist.stage is :scoring | :weighting | :comparing }

  keys = db.invitations.all_with_key(it => it.address, address).keys()
  db.shortlists.get_all(keys.map(key => copy key.0)).filter(((_, it)) => not it.stage.is_closed())
}

// Returns the key of the caller's invitation to this shortlist.
pub fn own_invitation(db: State, tx: Tx, id: Str) -> (Text, Text) {
  key = (Text(id), account.address_of(tx.members, tx.user_id))
  if not db.invitations.has(key) { fail calls.not_found("That invitation is no longer open.") }
  if db.shortlists.get(id) is some(shortlist) and shortlist.stage.is_closed() {
    fail calls.forbidden("That shortlist has closed, so your invitation has lapsed.")
  }

  key
}
