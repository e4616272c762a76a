// What the server saves, and the rules that it follows. Rows are held in memory, and each change is
// synced to a log on disk before the reply is sent.
import server/members
import server/saved_state
import server/store
import ./roles { Role }
import ./rules

// A form shows the message that follows each `where`.
pub type UserName = Text
  where not it.is_blank() and it.char_count() <= 100, "Enter a name of up to 100 characters."

pub type Title = Text
  where not it.is_blank() and it.char_count() <= 80,
    "Say what you're choosing, in up to 80 characters."

pub type Brief = Text where it.char_count() <= 500, "Keep the background to 500 characters."

pub data Details { title: Title, brief: Brief = "" }

pub data Shortlist { researcher_id: Text, details: Details }

pub data ShortlistIndexes { researcher: store.Index<Text> }

pub ShortlistIndexes is store.Indexes<Text, Shortlist> {
  fn add_keys(edit self, _id: Text, shortlist: Shortlist) {
    @researcher.add(shortlist.researcher_id)
  }
}

pub type State {
  // By user id. Show these to others, and not email addresses.
  pub names: store.Table<Text, UserName> = store.Table(),
  pub shortlists: store.Table<Text, Shortlist, store.InMemory, ShortlistIndexes> = store.Table(),
}

pub State is store.Tables

pub const database = saved_state.Database<State>.new()

// Users sign in with an email address that they've shown is theirs. Their session is in a cookie.
pub const store_options: saved_state.Options = saved_state.Options {
  members: members.Options {
    token_transport: :cookie,
    names: :confirmed_emails,
    // So that an admin who leaves can be removed by another. Any admin can then demote or disable
    // the rest.
    top_role: Role.admin.rank(),
  },
}

pub State is saved_state.Stored {
  keeps_members = true
  keeps_jobs = true
  staff_role = Role.staff.rank()  // The lowest rank for an export that takes `Staff`.

  // This runs after every change, whichever mutation, job or sign-up made it. If a rule is broken,
  // nothing is saved. Each `proved require` also shows that no mutation can break its rule.
  fn rules(before: State, after: State, edit tx: saved_state.Tx) {
    // A new table won't compile until it's listed here. Give it a rule in rules.stet.
    State { names, shortlists: _ } = after

    only_own_name = names.all_changes(before.names, (member_id, _, _) => member_id == tx.user_id)
    tx.guard_rule(
      "only staff can set someone else's name",
      only_own_name or tx.role >= Role.staff.rank(),
    )

    kept_researcher = tx.keeps_rule(
      "only its researcher changes a shortlist",
      rules.only_researcher_changes_shortlist(before, after, tx.user_id),
    )
    proved require kept_researcher
  }
}
