// Who is on a shortlist's team. An invitation goes by email address, and works the same whether or
// not that has an account, so it can't be used to find out who does.
import calls
import server/account as sign_in
import server/backend { Tx, User }
import ../share/direction
import ../share/joining { max_members }
import ./access { Offer, Viewer }
import ./account
import ./address_book
import ./state { Departure, Exit, Invitation, Seat, State, database }

// Every other change waits while these are saved, so a longer list is refused as it's read.
pub type Addresses = List<Text> where it.size <= max_members, "A team can have up to 20 members."

export query my_invitations(user: User) -> List<Offer> {
  access.offers_to(database.state(), account.address_of(database.members(), user.id))
}

export mutation invite(user: User, edit db: State, edit tx: Tx, id: Text, addresses: Addresses) {
  _ = access.viewer(db, user, id, :manage_team)
  if addresses.is_empty() {
    fail calls.invalid("Enter the email address of someone to invite.")
  }

  team_ids = db.seats.all().under(id).keys().map(key => copy key.1) + [user.id]
  on_team = team_ids.map(user_id => account.address_of(tx.members, user_id))
  for typed in addresses.map(it => direction.undirected(it)) {
    if not sign_in.is_email(typed.trim()) {
      fail calls.invalid("“{typed}” isn't an email address.")
    }

    address = account.plain_address(typed.trim())
    if on_team.has(address) { fail calls.invalid("{address} is already on the team.") }
    db.invitations.put((id, address), Invitation { sent_at: tx.now })
    if db.seats.count_under(id) + db.invitations.count_under(id) > max_members {
      fail calls.invalid("A team can have up to {max_members} members, counting those invited.")
    }
  }
}

export mutation withdraw_invitation(user: User, edit db: State, id: Text, address: Text) {
  _ = access.viewer(db, user, id, :manage_team)
  if not db.invitations.has((id, address)) {
    fail calls.not_found("That invitation has already been answered or withdrawn.")
  }

  db.invitations.remove((id, address))
}

export mutation accept(edit db: State, edit tx: Tx, id: Text) {
  db.invitations.remove(access.own_invitation(db, tx, id))
  db.seats.put((id, tx.user_id), Seat { joined_at: tx.now })
  db.departures.remove((id, tx.user_id))
  address_book.remember(edit db, tx, tx.user_id)
}

export mutation decline(edit db: State, edit tx: Tx, id: Text) {
  db.invitations.remove(access.own_invitation(db, tx, id))
}

export mutation remove(user: User, edit db: State, id: Text, member_id: Text) {
  viewer = access.viewer(db, user, id, :manage_team)
  if db.weights.has((id, member_id)) {
    fail calls.forbidden("Their weights are in, so they stay on the team.")
  }

  unseat(edit db, viewer, member_id)
}

export mutation leave(user: User, edit db: State, id: Text) {
  viewer = access.viewer(db, user, id, :leave)
  if db.weights.has((id, user.id)) {
    fail calls.forbidden("You can't leave while your weights are in.")
  }

  unseat(edit db, viewer, user.id)
}

fn unseat(edit db: State, viewer: Viewer, member_id: Str) {
  key = (viewer.shortlist_id, Text(member_id))
  if not db.seats.has(key) { return }  // They may have just left, or never have been on the team.
  db.seats.remove(key)
  if viewer.shortlist.stage is :scoring { return }
  exit: Exit = if member_id == viewer.user_id { :left } else { :removed }
  db.departures.put(key, Departure { exit, round: viewer.shortlist.round })
}
