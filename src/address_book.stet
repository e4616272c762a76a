// A copy of the address of everyone who has been on a team. A query can't read both the State and
// the accounts unless it's polled, and a board has to follow changes at once. Nothing in the app
// changes an account's address, so a copy stays true.
import server/backend { Tx }
import server/rules
import ./account
import ./state { State, database }

pub fn of(db: State, user_id: Str) -> Text {
  db.addresses.get(user_id) else panic("everyone who has been on a team has an address")
}

pub fn remember(edit db: State, tx: Tx, user_id: Str) {
  db.addresses.put(user_id, account.address_of(tx.members, user_id))
}

// Earlier releases saved teams without their addresses.
pub fn fill_in() {
  for user_ids in missing(database.state()).chunks(1_000) {
    database.change(rules.no_caller(), (db, tx) => remember_all(edit db, tx, user_ids))
  }
}

fn remember_all(edit db: State, tx: Tx, user_ids: [Text]) {
  for user_id in user_ids {
    invariant every id: Text {
      db.addresses.row(id) == (old db).addresses.row(id)
        or db.addresses.row(id) == account.address_of(tx.members, id)
    }

    remember(edit db, tx, user_id)
  }
}

fn missing(db: State) -> List<Text> {
  researchers = db.shortlists.all().map(row => row.value().researcher_id)
  members = db.seats.all().keys().map(key => copy key.1)
  (researchers + members).filter(user_id => not db.addresses.has(user_id))
}
