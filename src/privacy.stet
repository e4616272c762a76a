// Proves that the board doesn't depend on what's hidden from whoever asks for it. Each function
// asks twice, and changes the secret in between. Nothing calls them.
import calls { CallError }
import error
import server/backend { User }
import server/private_rows { Private }
import ../share/points { Weights }
import ../share/sheet { Sheet }
import ./board { Board }
import ./saved
import ./state { Invitation, State }

type Answer = shown(Board) | refused(CallError) | failed(error.Error)

fn ask(user: User, db: State, id: Str) -> Answer {
  shown = board.get(user, db, id) catch failure {
    return match failure {
      CallError(refusal) => :refused(refusal)
      error.Error(fault) => :failed(fault)
    }
  }

  :shown(shown)
}

// The team can see that a member's weights are in, so this swaps them for others. It asks for
// the same shortlist, since the claims of `board.get` say that another's results use only its own.
pub fn board_hides_sealed_weights(
  edit db: State,
  user: User,
  id: Str,
  member_id: Str,
  others: Weights,
) -> ProofOnly<Bool> fails nothing {
  claim result

  if member_id == user.id or not db.weights.has((id, member_id)) { return proof_only(true) }
  is_revealed = db.shortlists.get(id)?.stage is some(:comparing | :decided)
  if is_revealed and is_on_team(db, user.id, id) { return proof_only(true) }

  before = ask(user, db, id)
  spec earlier = db
  db.weights.put((id, member_id), Private(member_id, others))
  prove every anyone: Text {
    saved.weights_status(db, id, anyone) == saved.weights_status(earlier, id, anyone)
  }

  after = ask(user, db, id)
  prove match_member_by_member(before, after)
  prove list_same_people(before, after)
  proof_only(identical(before, after))
}

pub fn board_hides_scores_from_strangers(
  edit db: State,
  user: User,
  asked_id: Str,
  id: Str,
  other: Sheet,
) -> ProofOnly<Bool> fails nothing {
  claim result

  if is_on_team(db, user.id, id) { return proof_only(true) }

  before = ask(user, db, asked_id)
  db.sheets.put(id, Private(id, other))
  after = ask(user, db, asked_id)
  prove list_same_people(before, after)
  proof_only(identical(before, after))
}

// An address shows only to a current team, and only if its owner is on that team or has gone from
// it.
pub fn board_hides_addresses(
  edit db: State,
  user: User,
  id: Str,
  owner_id: Str,
  other: Text,
) -> ProofOnly<Bool> fails nothing {
  claim result

  is_listed = is_on_team(db, owner_id, id) or db.departures.has((id, owner_id))
  if is_listed and is_on_team(db, user.id, id) { return proof_only(true) }

  before = ask(user, db, id)
  db.addresses.put(owner_id, other)
  after = ask(user, db, id)
  prove list_same_people(before, after)
  proof_only(identical(before, after))
}

pub fn board_hides_invitations(
  edit db: State,
  user: User,
  id: Str,
  address: Str,
  invitation: Invitation,
) -> ProofOnly<Bool> fails nothing {
  claim result

  if db.shortlists.get(id)?.researcher_id == user.id { return proof_only(true) }

  before = ask(user, db, id)
  db.invitations.put((id, address), invitation)
  after = ask(user, db, id)
  proof_only(identical(before, after))
}

spec fn match_member_by_member(first: Answer, second: Answer) -> Bool {
  (:shown(one), :shown(other)) = (first, second) else return true
  one.members.size == other.members.size
    and (every at in 0..one.members.size { one.members[at].id == other.members[at].id })
    and (every at in 0..one.members.size { identical(one.members[at], other.members[at]) })
}

spec fn list_same_people(first: Answer, second: Answer) -> Bool {
  if first is :shown(one) and second is :shown(other) {
    identical(one.members, other.members) and identical(one.gone, other.gone)
  } else {
    true
  }
}

// This doesn't ask access.stet, or a slip there would change what's proved too.
fn is_on_team(db: State, user_id: Str, id: Str) -> Bool {
  db.shortlists.get(id)?.researcher_id == user_id or db.seats.has((id, user_id))
}
