// What the server saves, and the rules that it follows. Rows are held in memory, and each change is
// synced to a log on disk before the reply is sent.
import server/members
import server/private_rows { Private }
import server/saved_state
import server/store
import ../share/direction
import ../share/points { Weights }
import ../share/running { LogEntry }
import ../share/sheet { Sheet }
import ../share/text_length
import ./account
import ./roles { Role }
import ./rules

// A form shows the message that follows each `where`.
pub type UserName = Text
  where not it.is_blank() and text_length.fits(it, 100), "Enter a name of up to 100 characters."

pub type Title = Text
  where not it.is_blank() and text_length.fits(it, 80),
    "Say what you're choosing, in up to 80 characters."

pub type Brief = Text where text_length.fits(it, 500), "Keep the background to 500 characters."

pub data Details { title: Title, brief: Brief = "" }

pub fn Details.undirected(self) -> Details {
  Details {
    title: Title.of(direction.undirected(@title)) else direction.blank_name,
    brief: direction.undirected(@brief),
  }
}

pub type Stage = scoring | weighting | comparing | decided | called_off

pub fn Stage.shows_weights(self) -> Bool { self is :comparing | :decided }

pub fn Stage.is_closed(self) -> Bool { self is :decided | :called_off }

pub type Reason = Text where text_length.fits(it, 1_000), "Keep the reason to 1,000 characters."

pub data Choice { candidate_id: Text, reason: Reason, made_at: Moment }

pub fn Choice.undirected(self) -> Choice {
  Choice { ..self, reason: direction.undirected(@reason) }
}

pub data Shortlist {
  researcher_id: Text,
  details: Details,
  stage: Stage = :scoring,
  round: Int = 0,  // how many times weighting has opened
  choice: Choice? = none,
  drop_log: List<LogEntry> = [],  // oldest first
}
  where (stage is :decided) == (choice is not none)
    and (stage is not :scoring or drop_log.is_empty())

pub data ShortlistIndexes { researcher: store.Index<Text> }

pub ShortlistIndexes is store.Indexes<Text, Shortlist> {
  fn add_keys(edit self, _id: Text, shortlist: Shortlist) {
    @researcher.add(shortlist.researcher_id)
  }
}

pub data Invitation { sent_at: Moment }
pub data InvitationIndexes { address: store.Index<Text> }

pub InvitationIndexes is store.Indexes<(Text, Text), Invitation> {
  fn add_keys(edit self, key: (Text, Text), _invitation: Invitation) { @address.add(key.1) }
}

// A member's place on a team. The researcher doesn't have one.
pub data Seat { joined_at: Moment }
pub data SeatIndexes { member: store.Index<Text> }

pub SeatIndexes is store.Indexes<(Text, Text), Seat> {
  fn add_keys(edit self, key: (Text, Text), _seat: Seat) { @member.add(key.1) }
}

pub type Exit = left | removed

// How someone went from a team once weighting had opened.
pub data Departure { exit: Exit, round: Int }

pub type State {
  // These two are by user id. Show an address only to that person's teams.
  pub names: store.Table<Text, UserName> = store.Table(),
  pub addresses: store.Table<Text, Text> = store.Table(),

  pub shortlists: store.Table<Text, Shortlist, store.InMemory, ShortlistIndexes> = store.Table(),

  // A sheet's key and its owner are both its shortlist's id.
  pub sheets: store.Table<Text, Private<Sheet>> = store.Table(),

  // By shortlist and email address.
  pub invitations: store.Table<(Text, Text), Invitation, store.InMemory, InvitationIndexes> =
    store.Table(),

  // These four are by shortlist and member. Each member owns their weights.
  pub seats: store.Table<(Text, Text), Seat, store.InMemory, SeatIndexes> = store.Table(),
  pub departures: store.Table<(Text, Text), Departure> = store.Table(),
  pub weights: store.Table<(Text, Text), Private<Weights>> = store.Table(),

  // Marks the weights that their member hasn't saved since the round opened.
  pub carried_over: store.Table<(Text, Text), ()> = store.Table(),
}

pub State is store.Tables

pub const database = saved_state.Database<State>.new()

// Users sign in with an email address that they've shown is theirs. Their session is in a cookie.
pub const store_options: saved_state.Options = saved_state.Options {
  members: members.Options {
    token_transport: :cookie,
    names: :confirmed_emails,
    // So that an admin who leaves can be removed by another. Any admin can then demote or disable
    // the rest.
    top_role: Role.admin.rank(),
  },
}

pub State is saved_state.Stored {
  keeps_members = true
  keeps_jobs = true
  staff_role = Role.staff.rank()  // The lowest rank for an export that takes `Staff`.

  // This runs after every change, whichever mutation, job or sign-up made it. If a rule is broken,
  // nothing is saved. Each `proved require` also shows that no mutation can break its rule.
  fn rules(before: State, after: State, edit tx: saved_state.Tx) {
    // A new table won't compile until it's listed here. Give it a rule in rules.stet.
    State {
      names,
      addresses: _,
      shortlists: _,
      sheets: _,
      invitations: _,
      seats: _,
      departures: _,
      weights: _,
      carried_over: _,
    } = after

    // ## Accounts

    only_own_name = names.all_changes(before.names, (member_id, _, _) => member_id == tx.user_id)
    tx.guard_rule(
      "only staff can set someone else's name",
      only_own_name or tx.role >= Role.staff.rank(),
    )

    // ## The shortlist and its stages

    kept_researcher = tx.keeps_rule(
      "only its researcher changes a shortlist",
      rules.only_researcher_changes_shortlist(before, after, tx.user_id),
    )
    proved require kept_researcher

    kept_quota = tx.keeps_rule(
      "nobody starts more than 200 shortlists",
      rules.starts_within_quota(before, after),
    )
    proved require kept_quota

    kept_order = tx.keeps_rule(
      "the stages go in order, and a choice is final",
      rules.stages_go_in_order(before, after),
    )
    proved require kept_order

    kept_rounds = tx.keeps_rule(
      "the round goes up by one just when weighting opens",
      rules.rounds_count_openings(before, after),
    )
    proved require kept_rounds

    kept_reveal = tx.keeps_rule(
      "someone's weights are in at the reveal",
      rules.reveals_some_weights(before, after),
    )
    proved require kept_reveal

    kept_details =
      tx.keeps_rule("a shortlist is renamed only during scoring", rules.details_lock(before, after))
    proved require kept_details

    // ## The scores

    kept_scores = tx.keeps_rule(
      "only the researcher changes scores, and only before weighting opens",
      rules.scores_lock(before, after, tx.user_id),
    )
    proved require kept_scores

    kept_shape = tx.keeps_rule(
      "an edit keeps each score under its criterion, and the sheet within its limits",
      rules.sheets_stay_in_shape(before, after),
    )
    proved require kept_shape

    kept_complete = tx.keeps_rule(
      "weighting opens only when every score is in",
      rules.first_opens_complete(before, after),
    )
    proved require kept_complete

    kept_two = tx.keeps_rule(
      "weighting first opens only with two candidates in the running",
      rules.first_opens_with_two_running(before, after),
    )
    proved require kept_two

    // ## The running

    kept_log = tx.keeps_rule(
      "each drop and return is logged for good, while weighting or comparing, and does nothing else",
      rules.drop_log_only_grows(before, after, tx.now),
    )
    proved require kept_log

    kept_drops = tx.keeps_rule(
      "up to 24 drops, each with a reason, take from the running, and a return undoes one",
      rules.drops_and_returns_fit(before, after),
    )
    proved require kept_drops

    kept_runner = tx.keeps_rule(
      "from the opening of weighting, at least one candidate is in the running",
      rules.someone_is_running(before, after),
    )
    proved require kept_runner

    // ## The choice

    kept_choice = tx.keeps_rule(
      "the choice is a candidate that's in the running",
      rules.choice_is_in_the_running(before, after),
    )
    proved require kept_choice

    kept_reason = tx.keeps_rule(
      "a choice against the weights has a reason",
      rules.upsets_have_reasons(before, after),
    )
    proved require kept_reason

    // ## The team

    address = account.address_of(tx.members, tx.user_id)
    kept_invitations = tx.keeps_rule(
      "only the researcher invites, and only the invited join",
      rules.joins_by_invitation(before, after, tx.user_id, address),
    )
    proved require kept_invitations

    kept_addresses = tx.keeps_rule(
      "whoever starts or joins a team has their own account's address saved",
      rules.addresses_are_true(before, after, tx.members),
    )
    proved require kept_addresses

    kept_seats = tx.keeps_rule(
      "a seat is only given up or taken away while it has no weights",
      rules.seats_are_kept(before, after, tx.user_id),
    )
    proved require kept_seats

    kept_departures = tx.keeps_rule(
      "from the opening of weighting, just those who have gone are listed, until they rejoin",
      rules.departures_are_listed(before, after, tx.user_id),
    )
    proved require kept_departures

    kept_closed_team = tx.keeps_rule(
      "a decided or called-off shortlist's team never changes",
      rules.closed_teams_are_fixed(before, after),
    )
    proved require kept_closed_team

    // ## Weights

    kept_own_weights = tx.keeps_rule(
      "members control only their own weights, and only while weighting is open",
      rules.only_own_weights(before, after, tx.user_id),
    )
    proved require kept_own_weights

    kept_carried = tx.keeps_rule(
      "a new round carries all weights over, each until its member saves or takes them back",
      rules.weights_carry_over(before, after, tx.user_id),
    )
    proved require kept_carried

    kept_hundred = tx.keeps_rule(
      "weights cover every criterion, and add up to one hundred",
      rules.weights_add_up(before, after),
    )
    proved require kept_hundred
  }
}
