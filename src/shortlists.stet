// Starting, listing, renaming and deleting shortlists.
import calls { Edit, Seen }
import server/backend { Tx, User }
import server/private_rows { Private }
import ../share/sheet { Criterion, Sheet }
import ../share/visible
import ./access
import ./account
import ./address_book
import ./board
import ./state { Invitation, Shortlist, Stage, State }

// Anyone can join, and rows are held in memory, where a full sheet takes about 100 KB.
const max_shortlists = 200

pub type Details = state.Details

pub data Summary {
  key id: Text,
  details: Details,
  stage: Stage,
  researcher: Text,
  is_researcher: Bool,
  needs_my_weights: Bool,
  chosen: Text?,
}

export query mine(user: User, db: State) -> List<Summary> {
  access.shortlists_of(db, user).map(viewer => Summary {
    id: viewer.shortlist_id,
    details: viewer.details(),
    stage: viewer.shortlist.stage,
    researcher: account.name_of(db, viewer.shortlist.researcher_id),
    is_researcher: viewer.is_researcher(),
    needs_my_weights: viewer.allowed().has(:weigh)
      and viewer.weights_status(db, user.id) is not :saved_this_round,
    chosen: board.chosen_name(db, viewer),
  })
}

// Returns the new shortlist's id. It begins with the usual criteria, which can be changed.
export mutation start(edit db: State, edit tx: Tx, details: Details) -> Text {
  check_title(details.title)
  criteria: List<Criterion> = [
    Criterion { id: tx.new_id(), name: "Price", hint: "The cheaper, the higher the score." },
    Criterion {
      id: tx.new_id(),
      name: "Support",
      hint: "How well they help when something goes wrong.",
    },
    Criterion { id: tx.new_id(), name: "Speed", hint: "How soon they deliver." },
  ]

  add_shortlist(edit db, edit tx, details, Sheet { criteria })
}

// This is how a locked score is corrected. Members weighed the old facts, so they're invited
// afresh, and their weights aren't copied. Returns the copy's id.
export mutation start_again(user: User, edit db: State, edit tx: Tx, id: Text) -> Text {
  viewer = access.viewer(db, user, id, :start_again)
  seated = viewer.member_ids(db).map(member_id => account.address_of(tx.members, member_id))
  (addresses, sheet) = (seated + viewer.invited(db), viewer.sheet(db))
  copy_id = add_shortlist(edit db, edit tx, viewer.shortlist.details, sheet)
  for address in addresses {
    db.invitations.put((copy_id, address), Invitation { sent_at: tx.now })
  }

  copy_id
}

fn add_shortlist(edit db: State, edit tx: Tx, details: Details, sheet: Sheet) -> Text {
  if db.shortlists.count_by(it => it.researcher, tx.user_id) >= max_shortlists {
    fail calls.invalid("You can be the researcher of up to {max_shortlists} shortlists.")
  }

  id = tx.new_id()
  db.shortlists.insert(id, Shortlist { researcher_id: tx.user_id, details })
  db.sheets.insert(id, Private(id, sheet))
  address_book.remember(edit db, tx, tx.user_id)
  id
}

export mutation rename(user: User, edit db: State, id: Text, change: Edit<Details>) -> Details {
  viewer = access.viewer(db, user, id, :prepare)
  details = change.over(viewer.details())
  if details.title != viewer.details().title { check_title(details.title) }
  db.shortlists.put(id, Shortlist { ..viewer.shortlist, details })
  details
}

// The type can't ask this much, since it has to read the titles that earlier releases took.
fn check_title(title: Str) {
  if not visible.has_ink(title) {
    fail calls.invalid("Say what you're choosing.", field: "title")
  }
}

// allow(mass-assignment): The sheet that was seen is only compared.
export mutation delete(user: User, edit db: State, id: Text, seen: Seen<Sheet>) {
  seen.check_unchanged(access.viewer(db, user, id, :prepare).sheet(db))
  for key in db.invitations.all().under(id).keys() {
    invariant every other: (Text, Text) {
      other.0 == id or db.invitations.row(other) == (old db).invitations.row(other)
    }

    db.invitations.remove(key)
  }

  for key in db.seats.all().under(id).keys() {
    invariant every other: (Text, Text) {
      other.0 == id or db.seats.row(other) == (old db).seats.row(other)
    }

    if db.weights.has(key) { panic("nobody has weights before weighting opens") }
    db.seats.remove(key)
  }

  db.sheets.remove(id)
  db.shortlists.remove(id)
}
