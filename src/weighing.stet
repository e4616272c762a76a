// A member's own weights. Neither mutation takes a member's id, so they can't reach anyone else's.
import calls { Edit, Seen }
import server/backend { User }
import server/private_rows { Private }
import ../share/points { Points, Weights, spent }
import ./access
import ./state { State }

export mutation save(
  user: User,
  edit db: State,
  id: Text,
  change: Edit<List<Points>>,
) -> List<Points> {
  // If the same points didn't count as weighing in, the team could tell whose had changed.
  claim if succeeds { db.carried_over.row((id, user.id)) is none }

  viewer = access.viewer(db, user, id, :weigh)
  given = change.over(viewer.own_points(db))
  if given.size != viewer.sheet(db).criteria.size {
    fail calls.invalid("Give a number for each criterion.")
  }

  weights = Weights.of(given)
    else fail calls.invalid("Your points add up to {spent(given)}, and they have to add up to 100.")
  db.weights.put((id, user.id), Private(user.id, weights))
  db.carried_over.remove((id, user.id))
  given
}

export mutation take_back(user: User, edit db: State, id: Text, seen: Seen<List<Points>>) {
  seen.check_unchanged(access.viewer(db, user, id, :weigh).own_points(db))
  db.weights.remove((id, user.id))
  db.carried_over.remove((id, user.id))
}
