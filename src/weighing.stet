// A member's own weights. Neither mutation takes a member's id, so they can't reach anyone else's.
import calls { Edit, Seen }
import server/backend { User }
import server/private_rows { Private }
import ../share/points { Points, Weights, spent }
import ./access
import ./state { State }

export mutation save(
  user: User,
  edit db: State,
  id: Text,
  change: Edit<List<Points>>,
) -> List<Points> {
  viewer = access.viewer(db, user, id, :weigh)
  given = change.over(viewer.own_points(db))
  if given.size != viewer.sheet(db).criteria.size {
    fail calls.invalid("Give a number for each criterion.")
  }

  weights = Weights.of(given)
    else fail calls.invalid("Your points add up to {spent(given)}, and they have to add up to 100.")
  db.weights.put((id, user.id), Private(user.id, weights))
  given
}

export mutation take_back(user: User, edit db: State, id: Text, seen: Seen<List<Points>>) {
  seen.check_unchanged(access.viewer(db, user, id, :weigh).own_points(db))
  db.weights.remove((id, user.id))
}
