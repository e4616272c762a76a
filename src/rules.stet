// The tests behind `State.rules`. Each compares the saved data before and after one change.
import ./state { State }

pub fn only_researcher_changes_shortlist(before: State, after: State, user_id: Str) -> Bool {
  after.shortlists.all_old_rows(before.shortlists, row => row.researcher_id == user_id)
    and after.shortlists.all_new_values(
      before.shortlists,
      row => row.researcher_id,
      id => id == user_id,
    )
}
