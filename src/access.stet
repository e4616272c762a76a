// Who may see and do what. Queries and mutations get their rows from these functions, and don't
// test the user themselves.
import server/backend { User }
import ./state { Shortlist, State }

// Returns the shortlists that the user is on, each with its id, newest first.
pub fn shortlists_of(db: State, user: User) -> List<(Text, Shortlist)> {
  db.shortlists.all_with_key(it => it.researcher, user.id).reversed().to_list()
}
