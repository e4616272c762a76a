import test_tabs { css }
import server/members
import server/private_rows { Private }
import server/saved_state
import server/scenarios
import server/store
import ../share/sheet { Sheet, courier_sheet }
import ./account { signed_in }
import ./main
import ./state { Details, Invitation, Seat, Shortlist, store_options }
import ./team

// The tables that a release had before there were addresses or departures, apart from the weights.
type EarlierState {
  names: store.Table<Text, Text> = store.Table(),
  shortlists: store.Table<Text, Shortlist> = store.Table(),
  sheets: store.Table<Text, Private<Sheet>> = store.Table(),
  invitations: store.Table<(Text, Text), Invitation> = store.Table(),
  seats: store.Table<(Text, Text), Seat> = store.Table(),
}

EarlierState is store.Tables

EarlierState is saved_state.Stored {
  keeps_members = true

  fn rules(_before: EarlierState, _after: EarlierState, edit _tx: saved_state.Tx) {}
}

// Rita has called off the shortlist "s". Ann is on its team, and Ed never answered.
fn save_earlier_data() {
  earlier = saved_state.Database<EarlierState>.new()
  with saved_state.Store = earlier.open(store_options) {
    password = members.hash_password("a-password", earlier)
    earlier.change(rules.no_caller(), (db, tx) => {
      var ids = List<Text>()
      for name in ["Rita", "Ann", "Ed"] {
        id = members.add_account(edit tx, "{name}@example.com", password, earlier).id
        db.names.insert(id, name)
        ids.push(id)
      }

      details = Details { title: "Couriers" }
      db.shortlists.insert("s", Shortlist { researcher_id: ids[0], details, stage: :called_off })
      db.sheets.insert("s", Private("s", courier_sheet()))
      db.seats.insert(("s", ids[1]), Seat { joined_at: tx.now })
      db.invitations.insert(("s", "ed@example.com"), Invitation { sent_at: tx.now })
    })

    earlier.close()
  }
}

fn upgrade() -> u8 {
  save_earlier_data() catch e { panic("the earlier data wasn't saved: {e}") }
  main.main()
}

test "an earlier release's team gets its addresses, and is fixed if it has closed"
    with scenarios, test_tabs {
  scenarios.run(upgrade, () => {
    expect signed_in("Rita").open_tab("/shortlists/s?tab=team").texts(css(".team small"))
      == ["Researcher · rita@example.com", "Member · ann@example.com", "Invitation lapsed"]
    ed = signed_in("Ed")
    expect ed.send(Server.team.my_invitations()).is_empty()
    expect ed.send(Server.team.accept("s")) fails e and e.kind is :forbidden
  })
}
