import test_tabs { css }
import server/scenarios
import ./account { signed_in }
import ./helpers/earlier_release { EarlierData, titled, upgrade_from }
import ./state { Shortlist }
import ./team

fn called_off() -> u8 {
  shortlist = Shortlist { ..titled("Couriers"), stage: :called_off }
  upgrade_from(EarlierData { shortlist, is_ed_invited: true })
}

test "an earlier release's team gets its addresses, and is fixed if it has closed"
    with scenarios, test_tabs {
  scenarios.run(called_off, () => {
    expect signed_in("Rita").open_tab("/shortlists/s?tab=team").texts(css(".team small"))
      == ["Researcher · rita@example.com", "Member · ann@example.com", "Invitation lapsed"]
    ed = signed_in("Ed")
    expect ed.send(Server.team.my_invitations()).is_empty()
    expect ed.send(Server.team.accept("s")) fails e and e.kind is :forbidden
  })
}
