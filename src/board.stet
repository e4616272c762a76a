// All that someone sees of one shortlist. It's a single query, so a screen never mixes two stages.
import server/backend { User }
import ../share/sheet { Sheet }
import ./access { Action }
import ./account
import ./state { Details, State }

pub type Stage = state.Stage

pub data Board {
  id: Text,
  details: Details,
  stage: Stage,
  researcher: Text,
  is_researcher: Bool,
  allowed: List<Action>,
  sheet: Sheet,
}

export query get(user: User, db: State, id: Text) -> Board {
  viewer = access.viewer(db, user, id, :see)
  shortlist = viewer.shortlist
  Board {
    id,
    details: shortlist.details,
    stage: shortlist.stage,
    researcher: account.name_of(db, shortlist.researcher_id),
    is_researcher: viewer.is_researcher(),
    allowed: viewer.allowed(),
    sheet: viewer.sheet(db),
  }
}
