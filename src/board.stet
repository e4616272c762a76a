// All that someone sees of one shortlist. It's a single query, so a screen never mixes two stages.
import server/backend { User }
import ../share/points { Points }
import ../share/sheet { Sheet }
import ./access { Action, Viewer }
import ./account
import ./state { Details, State }

pub type Stage = state.Stage

pub data Member { key id: Text, name: Text, is_me: Bool, has_weighed: Bool }

pub data Board {
  id: Text,
  details: Details,
  stage: Stage,
  researcher: Text,
  is_researcher: Bool,
  allowed: List<Action>,
  sheet: Sheet,
  members: List<Member>,
  invited: List<Text>,
  my_points: List<Points>,
}

export query get(user: User, db: State, id: Text) -> Board {
  viewer = access.viewer(db, user, id, :see)
  shortlist = viewer.shortlist
  Board {
    id,
    details: shortlist.details,
    stage: shortlist.stage,
    researcher: account.name_of(db, shortlist.researcher_id),
    is_researcher: viewer.is_researcher(),
    allowed: viewer.allowed(),
    sheet: viewer.sheet(db),
    members: viewer.member_ids(db).map(member_id => member(db, viewer, member_id)),
    invited: viewer.invited(db),
    my_points: viewer.own_points(db),
  }
}

fn member(db: State, viewer: Viewer, id: Str) -> Member {
  Member {
    id,
    name: account.name_of(db, id),
    is_me: id == viewer.user_id,
    has_weighed: db.weights.has((viewer.shortlist_id, id)),
  }
}
