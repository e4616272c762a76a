// Starting a shortlist, and listing the ones that someone is on.
import server/backend { Tx, User }
import ./access
import ./state { Shortlist, State }

pub type Details = state.Details

pub data Summary { key id: Text, details: Details }

export query mine(user: User, db: State) -> List<Summary> {
  access.shortlists_of(db, user)
    .map(((id, shortlist)) => Summary { id, details: shortlist.details })
}

// Returns the new shortlist's id.
export mutation start(user: User, edit db: State, edit tx: Tx, details: Details) -> Text {
  id = tx.new_id()
  db.shortlists.insert(id, Shortlist { researcher_id: user.id, details })
  id
}
