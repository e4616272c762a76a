// Joining, signing in, and a user's own account.
import calls
import unicode
import server/backend { Password, Session, User }
import server/members { Members }
import ../share/direction
import ../share/joining { anyone_may_join }
import ../share/text_length
import ../share/visible
import ./account_mail
import ./roles { Role }
import ./state { database, State }

// A name as it's typed. The saved `state.UserName` can't ask this much, since it has to read the
// names that earlier releases took.
pub type NewUserName = Text
  where visible.has_ink(it) and text_length.fits(it, 100), "Enter a name of up to 100 characters."

pub fn name_of(db: State, user_id: Str) -> Text {
  direction.undirected(db.names.get(user_id) else "")
}

// Returns the user's confirmed address as an invitation spells it, or "" if there's no such user.
pub fn address_of(accounts: Members, user_id: Str) -> Text {
  member = accounts.get(user_id) else return ""
  plain_address(member.name)
}

// Two addresses have the same plain spelling just when sign-in takes them for the same. Its library
// only compares with accounts that exist, so its rule is repeated here, and team.tests checks that.
pub fn plain_address(address: Str) -> Text {
  // Folding would turn these into ASCII, and so give ſam@ the invitations that are meant for sam@.
  passes_for_ascii = address.chars.any(char => char is 'ſ' | '\u{37e}' | '\u{1fef}' | '\u{212a}')
  if passes_for_ascii { return address.lower_ascii() }
  unicode.nfc(unicode.fold_simple(unicode.nfc(address)))
}

export query my_name(user: User, db: State) -> Text { name_of(db, user.id) }

export query is_staff(user: User) -> Bool { user.role >= Role.staff.rank() }
export query is_admin(user: User) -> Bool { user.role >= Role.admin.rank() }

// The page calls this twice: the first call mails a code, and the second brings it. Without that, a
// stranger could take someone's address, and be given their records by staff who go by it. The
// function that's passed last runs in the transaction that adds the user. It can refuse them or
// save rows.
export mutation join(
  edit session: Session,
  name: NewUserName,
  email: Text,
  password: Password,
  code: Text?,
) by anyone {
  safe to repeat

  if not anyone_may_join { fail calls.forbidden("You need an invitation to join.") }
  account_mail.check_can_send()
  backend.sign_up_with_code(edit session, email.trim(), password, code, database, (draft, user) => {
    draft.state.names.insert(user.id, name)
  })
}

export mutation sign_in(edit session: Session, email: Text, password: Password) by anyone {
  safe to repeat

  backend.sign_in(edit session, email, password, database)
}

export mutation change_password(
  edit session: Session,
  user: User,
  old_password: Password,
  new_password: Password,
) {
  backend.change_password(edit session, user, old_password, new_password, database, (_, _) => {})
}
