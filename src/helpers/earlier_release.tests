// Starts today's server on data that an earlier release saved.
import server/members
import server/private_rows { Private }
import server/rules
import server/saved_state
import server/store
import ../../share/points { Weights }
import ../../share/sheet { Sheet, courier_sheet }
import ../main
import ../state { Details, Invitation, Seat, Shortlist, store_options }

// The tables that a release had before there were addresses, departures or carried-over weights.
type EarlierState {
  names: store.Table<Text, Text> = store.Table(),
  shortlists: store.Table<Text, Shortlist> = store.Table(),
  sheets: store.Table<Text, Private<Sheet>> = store.Table(),
  invitations: store.Table<(Text, Text), Invitation> = store.Table(),
  seats: store.Table<(Text, Text), Seat> = store.Table(),
  weights: store.Table<(Text, Text), Private<Weights>> = store.Table(),
}

EarlierState is store.Tables

EarlierState is saved_state.Stored {
  keeps_members = true

  fn rules(_before: EarlierState, _after: EarlierState, edit _tx: saved_state.Tx) {}
}

// Rita's shortlist "s", whose one member is at ann@example.com. Ed has an account too.
pub data EarlierData {
  shortlist: Shortlist,
  sheet: Sheet = courier_sheet(),
  member_name: Text = "Ann",
  member_weights: Weights? = none,
  is_ed_invited: Bool = false,
}

// The researcher's id is filled in once Rita has an account.
pub fn titled(title: Str) -> Shortlist {
  Shortlist { researcher_id: "", details: Details { title } }
}

// A scene runs this in place of main.
pub fn upgrade_from(saved: EarlierData) -> u8 {
  save_earlier_data(saved) catch e { panic("the earlier data wasn't saved: {e}") }
  main.main()
}

fn save_earlier_data(saved: EarlierData) {
  earlier = saved_state.Database<EarlierState>.new()
  with saved_state.Store = earlier.open(store_options) {
    password = members.hash_password("a-password", earlier)
    earlier.change(rules.no_caller(), (db, tx) => {
      rita = members.add_account(edit tx, "Rita@example.com", password, earlier).id
      ann = members.add_account(edit tx, "Ann@example.com", password, earlier).id
      ed = members.add_account(edit tx, "Ed@example.com", password, earlier).id
      db.names.insert(rita, "Rita")
      db.names.insert(ann, saved.member_name)
      db.names.insert(ed, "Ed")

      db.shortlists.insert("s", Shortlist { ..saved.shortlist, researcher_id: rita })
      db.sheets.insert("s", Private("s", saved.sheet))
      db.seats.insert(("s", ann), Seat { joined_at: tx.now })
      if saved.member_weights is some(weights) {
        db.weights.insert(("s", ann), Private(ann, weights))
      }

      if saved.is_ed_invited {
        db.invitations.insert(("s", "ed@example.com"), Invitation { sent_at: tx.now })
      }
    })

    earlier.close()
  }
}
