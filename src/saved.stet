// What's saved, as claims speak of it. None of this is built, so it can't give away a private row.
import server/private_rows
import ../share/points { Weights }
import ../share/sheet { Sheet }
import ./state { State }

pub spec fn sheet_of(db: State, id: Str) -> Sheet? {
  stored = try db.sheets.row(id)
  stored.read(private_rows.read_as(id))
}

pub spec fn weights_of(db: State, id: Str, member_id: Str) -> Weights? {
  stored = try db.weights.row((id, member_id))
  stored.read(private_rows.read_as(member_id))
}
