// All that someone sees of one shortlist. It's a single query, so a screen never mixes two stages.
import server/backend { User }
import ../share/direction
import ../share/labels
import ../share/points { Points }
import ../share/running { LogEntry, Standing }
import ../share/sheet { Sheet }
import ../share/weights_status { WeightsStatus }
import ./access { Action, Viewer }
import ./account
import ./address_book
import ./results { Ballot, Results }
import ./saved
import ./state { Details, State }

pub type Stage = state.Stage
pub type Exit = state.Exit

pub data Member { key id: Text, name: Text, address: Text, is_me: Bool, weights: WeightsStatus }

pub data FormerMember { key id: Text, name: Text, address: Text, exit: Exit, round: Int }

// What the researcher's later moves depend on. While the weights are revealed they can't change,
// so the round stands for them too.
pub data Progress {
  stage: Stage,
  round: Int,

  // By member id. It leaves out those with no weights, who can join and go without spoiling a move.
  counted: List<(Text, WeightsStatus)>,
}

// The choice also depends on who is in the running. The log only grows, so its size stands for
// that.
pub data ChoiceBasis { progress: Progress, drop_log_size: Int }

pub data RecordedChoice { candidate: Text, reason: Text, made_at: Moment, follows_weights: Bool }

pub data Board {
  id: Text,
  details: Details,
  stage: Stage,
  researcher: Text,
  researcher_address: Text,
  is_researcher: Bool,
  allowed: List<Action>,
  sheet: Sheet,
  standings: List<Standing>,  // one for each candidate
  drop_log: List<LogEntry>,
  members: List<Member>,
  gone: List<FormerMember>,

  // The results give an address beside each of these, which is like another name or like a label.
  ambiguous_names: List<Text>,

  invited: List<Text>,
  my_points: List<Points>,
  progress: Progress,
  results: Results?,
  choice: RecordedChoice?,
}

export query get(user: User, db: State, id: Text) -> Board {
  claim if succeeds { saved.sheet_of(db, id)?.undirected() == result.sheet }
  claim if succeeds {
    db.shortlists.row(id) is some(row)
      and result.drop_log == row.drop_log.map(it => it.undirected())
  }

  claim if succeeds {
    running.are_true_standings(result.standings, result.sheet, result.drop_log)
  }

  claim if succeeds {
    if saved.weights_of(db, id, user.id) is some(own) {
      result.my_points == own
    } else {
      result.my_points.all(given => given == 0)
    }
  }

  claim if succeeds {
    (result.results is not none) == (db.shortlists.row(id)?.stage is some(:comparing | :decided))
  }

  claim if succeeds and result.results is some(found) { are_true_results(found, db, id) }
  claim if succeeds {
    db.shortlists.row(id) is some(row)
      and result.stage == row.stage
      and result.progress.round == row.round
      and (result.choice is none) == (row.choice is none)
  }

  claim if succeeds and result.choice is some(shown) {
    db.shortlists.row(id)?.choice is some(choice)
      and shown.reason == direction.undirected(choice.reason)
      and shown.follows_weights == saved.is_favorite(db, id, choice.candidate_id)
      and result.sheet.candidates.any(
        it => it.id == choice.candidate_id and it.name == shown.candidate
      )
  }

  claim if succeeds and db.shortlists.row(id) is some(row) {
    is_true_identity(result.researcher, result.researcher_address, db, row.researcher_id)
  }

  claim if succeeds { are_all_members(result.members, db, id) }
  claim if succeeds { are_all_who_went(result.gone, db, id) }

  viewer = access.viewer(db, user, id, :see)
  shortlist = viewer.shortlist
  sheet = viewer.sheet(db)
  drop_log = viewer.drop_log()
  researcher = account.name_of(db, shortlist.researcher_id)
  (present, former) = (members(db, viewer), gone(db, viewer))
  Board {
    id,
    details: viewer.details(),
    stage: shortlist.stage,
    researcher,
    researcher_address: address_book.of(db, shortlist.researcher_id),
    is_researcher: viewer.is_researcher(),
    allowed: viewer.allowed(),
    standings: running.standings(sheet, drop_log),
    sheet,
    drop_log,
    members: present,
    gone: former,
    ambiguous_names: labels.ambiguous_names(all_names(researcher, present, former)),
    invited: viewer.invited(db),
    my_points: viewer.own_points(db),
    progress: progress(db, viewer),
    results: revealed_results(db, viewer),
    choice: recorded_choice(db, viewer),
  }
}

fn members(db: State, viewer: Viewer) -> List<Member> {
  claim are_all_members(result, db, viewer.shortlist_id)

  viewer.member_ids(db).map(member_id => member(db, viewer, member_id))
}

fn member(db: State, viewer: Viewer, id: Str) -> Member {
  Member {
    id,
    name: account.name_of(db, id),
    address: address_book.of(db, id),
    is_me: id == viewer.user_id,
    weights: viewer.weights_status(db, id),
  }
}

fn gone(db: State, viewer: Viewer) -> List<FormerMember> {
  claim are_all_who_went(result, db, viewer.shortlist_id)

  viewer.departures(db).map(((id, departure)) => FormerMember {
    id,
    name: account.name_of(db, id),
    address: address_book.of(db, id),
    exit: departure.exit,
    round: departure.round,
  })
}

fn all_names(researcher: Text, present: [Member], former: [FormerMember]) -> List<Text> {
  present.map(it => copy it.name) + former.map(it => copy it.name) + [researcher]
}

pub fn progress(db: State, viewer: Viewer) -> Progress {
  statuses = viewer.member_ids(db).map(id => (copy id, viewer.weights_status(db, id)))
  Progress {
    stage: viewer.shortlist.stage,
    round: viewer.shortlist.round,
    counted: statuses.filter(((_, status)) => status.is_counted()),
  }
}

fn revealed_results(db: State, viewer: Viewer) -> Results? {
  proved require db.shortlists.row(viewer.shortlist_id) == viewer.shortlist
  claim (result is not none) == (viewer.shortlist.stage is :comparing | :decided)
  claim if result is some(found) { are_true_results(found, db, viewer.shortlist_id) }

  if not viewer.shortlist.stage.shows_weights() { return none }
  sheet = viewer.sheet(db)
  counted = ballots(db, viewer)
  is_running = running.mask(sheet, viewer.shortlist.drop_log)
  found = results.work_out(sheet.scores(), is_running, sheet.criteria.size, counted)
  prove every at in 0..sheet.criteria.size {
    found.combined[at] == counted.sum(it => it.weights.get(at) else 0)
  }

  found
}

fn ballots(db: State, viewer: Viewer) -> List<Ballot> {
  proved require viewer.shortlist.stage.shows_weights()
  claim are_saved_ballots(result, db, viewer.shortlist_id)
  claim every at: Int {
    result.sum(it => it.weights.get(at) else 0) == saved.team_points(db, viewer.shortlist_id, at)
  }

  member_ids = viewer.member_ids(db)
  found = member_ids.filter_map(member_id => ballot(db, viewer, member_id))
  prove every at: Int {
    found.sum(it => it.weights.get(at) else 0)
      == member_ids.sum(member_id => saved.points_from(db, viewer.shortlist_id, member_id, at))
  }

  found
}

fn ballot(db: State, viewer: Viewer, member_id: Str) -> Ballot? {
  Ballot {
    member_id,
    name: account.name_of(db, member_id),
    is_me: member_id == viewer.user_id,
    weights: points.as_numbers(try viewer.weights_of(db, member_id)),
  }
}

pub fn is_winner(db: State, viewer: Viewer, candidate_id: Str) -> Bool {
  proved require db.shortlists.row(viewer.shortlist_id) == viewer.shortlist
  claim result
    == (viewer.shortlist.stage.shows_weights()
      and saved.is_favorite(db, viewer.shortlist_id, candidate_id))

  found = revealed_results(db, viewer) else return false
  sheet = viewer.sheet(db)
  found.winners.any(at => sheet.candidates[at].id == candidate_id)
}

pub fn chosen_name(db: State, viewer: Viewer) -> Text? {
  choice = try viewer.shortlist.choice
  viewer.sheet(db).candidates.first_where(it => it.id == choice.candidate_id)?.name
    else panic("the choice is one of the candidates")
}

fn recorded_choice(db: State, viewer: Viewer) -> RecordedChoice? {
  proved require db.shortlists.row(viewer.shortlist_id) == viewer.shortlist

  choice = try viewer.choice()
  RecordedChoice {
    candidate: try chosen_name(db, viewer),
    reason: choice.reason,
    made_at: choice.made_at,
    follows_weights: is_winner(db, viewer, choice.candidate_id),
  }
}

// ## What the claims mean

spec fn are_true_results(found: Results, db: State, id: Str) -> Bool {
  db.shortlists.row(id) is some(shortlist)
    and saved.sheet_of(db, id) is some(sheet)
    and sheet.is_complete()
    and results.follows_from(found, sheet.scores(), running.true_mask(sheet, shortlist.drop_log))
    and found.combined == saved.combined(db, id, sheet.criteria.size)
    and are_saved_ballots(found.outcomes.map(person => person.ballot), db, id)
}

// Each member who has saved weights is counted once, with those and their own name. Nobody else is.
spec fn are_saved_ballots(counted: [Ballot], db: State, id: Str) -> Bool {
  counted.all_distinct(it => it.member_id)
    and (every member_id: Text {
      counted.any(it => it.member_id == member_id)
        == (db.seats.row((id, member_id)) is not none
          and saved.weights_of(db, id, member_id) is not none)
    })
    and (every it in counted {
      saved.weights_of(db, id, it.member_id) is some(weights)
        and it.weights == weights.map(given => Int(given))
        and it.name == direction.undirected(db.names.row(it.member_id) else "")
    })
}

spec fn are_all_members(listed: [Member], db: State, id: Str) -> Bool {
  is_permutation(listed.map(it => it.id), saved.member_ids(db, id))
    and (every it in listed {
      is_true_identity(it.name, it.address, db, it.id)
        and it.weights == saved.weights_status(db, id, it.id)
    })
}

// Everyone who has gone has one line, which says who they are, and how and when they went.
spec fn are_all_who_went(listed: [FormerMember], db: State, id: Str) -> Bool {
  listed.all_distinct(it => it.id)
    and (every member_id: Text {
      listed.any(it => it.id == member_id) == (db.departures.row((id, member_id)) is not none)
    })
    and (every it in listed {
      db.departures.row((id, it.id)) is some(departure)
        and it.exit == departure.exit
        and it.round == departure.round
        and is_true_identity(it.name, it.address, db, it.id)
    })
}

spec fn is_true_identity(name: Str, address: Str, db: State, user_id: Str) -> Bool {
  name == direction.undirected(db.names.row(user_id) else "")
    and db.addresses.row(user_id) == address
}
