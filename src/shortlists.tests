import tasks
import test_tabs { BrowserTab, css, open_tab }
import server/scenarios
import ./account { join_by_form, joined, sign_in_by_form }
import ./helpers/couriers { Team, comparing_team, scored_shortlist, weighting_team }
import ./helpers/moves { choosing, seen_now, sheet_of }
import ./main { play }
import ./stages
import ./team

with scenarios

test "someone joins and starts two shortlists, which are listed newest first" with test_tabs {
  play(() => {
    tab = open_tab("/")
    join_by_form(tab, "Rita")
    expect tab.is_visible("No shortlists yet")
    for title in ["Couriers", "Caterers"] {
      tab.click("New shortlist")
      tab.type("What are you choosing?", title)
      tab.click("Start")
      tab.visit("/")
    }

    expect tab.texts(css(".shortlists h2")) == ["Caterers", "Couriers"]
    open_tab("/").click("Sign out")
    expect tab.is_visible("Sign in") and not tab.is_visible("Couriers")
  })
}

test "the home screen gives each shortlist's stage and researcher" with test_tabs {
  play(() => {
    Team { ann, .. } = comparing_team()
    _ = ann.send(Server.shortlists.start(Details { title: "Caterers" }))
    tab = ann.open_tab("/")
    expect tab.texts(css(".shortlists .badge")) == ["Scoring", "Comparing"]
    expect tab.texts(css(".shortlists small")) == ["You're the researcher", "Researched by Rita"]
  })
}

test "a shortlist is started once, whatever the network does" with test_tabs {
  play(() => {
    rita = joined("Rita")
    tab = rita.open_tab("/")
    tab.click("New shortlist")
    tab.type("What are you choosing?", "Couriers")
    tab.set_network(each(:lost_request(1), :lost_reply(1), :repeat(5s)))
    tab.click("Start")
    test_tabs.wait(45s)
    expect rita.send(Server.shortlists.mine()).size == 1
  })
}

test "the researcher renames a shortlist, and then deletes it" with test_tabs {
  play(() => {
    rita = joined("Rita")
    _ = rita.send(Server.shortlists.start(Details { title: "Couriers" }))
    tab = rita.open_tab("/")
    tab.click("Couriers")
    expect tab.texts(css(".stepper [aria-current] b")) == ["Scoring"]
    tab.click("More")
    tab.click("Edit title and background")
    tab.type("What are you choosing?", " ")
    tab.click("Save")
    expect tab.is_visible("Say what you're choosing, in up to 80 characters.")
    tab.type("What are you choosing?", "Vans")
    tab.click("Save")
    expect tab.texts(css("h1")) == ["Vans"]

    tab.click("More")
    tab.click("Delete")
    tab.click("Delete it")
    expect tab.address() == "/" and tab.is_visible("No shortlists yet")
  })
}

test "to correct a score, the researcher calls a shortlist off and starts again" with test_tabs {
  play(() => {
    Team { id, rita, ann, .. } = comparing_team()
    expect ann.send(Server.stages.call_off(id, seen_now(ann, id))) fails e and e.kind is :forbidden
    expect ann.send(Server.shortlists.start_again(id)) fails e and e.kind is :forbidden
    tab = rita.open_tab("/shortlists/{id}")
    for label in ["More", "Call off", "Call it off"] { tab.click(label) }
    expect tab.is_visible("Rita called this off. No choice was made.")
    expect ann.send(Server.board.get(id)).results is none
    expect rita.send(choosing(rita, id, 2)) fails e and e.message.contains("called off")

    for label in ["More", "Start again from a copy", "Make the copy"] { tab.click(label) }
    expect tab.texts(css(".score")).join(" ") == "9 4 5 5 6 9 6 9 6" and tab.is_visible("Edit Acme")
    copy_id = copy ann.send(Server.team.my_invitations())[0].shortlist_id
    ann.send(Server.team.accept(copy_id))
    expect copy_id != id and ann.send(Server.board.get(copy_id)).my_points == [0, 0, 0]

    // Deleting the copy takes it off its members' home screens too.
    for label in ["More", "Delete", "Delete it"] { tab.click(label) }
    expect ann.send(Server.shortlists.mine()).map(it => it.stage) == [:called_off]
  })
}

test "an account stops at 200 shortlists, even if it asks for more at once" {
  set_time_limit(2m)
  play(() => {
    (rita, ann, details) = (joined("Rita"), joined("Ann"), Details { title: "Vans" })
    id = scored_shortlist(rita)
    for _ in 2..200 { _ = rita.send(Server.shortlists.start_again(id)) }
    ways = [Server.shortlists.start(details), Server.shortlists.start_again(id)]
    replies = tasks.map_index(2, at => rita.post_call(ways[at]))
    expect replies.count(reply => reply.status() == 200) == 1
    for call in ways {
      expect rita.send(call) fails e and e.message.contains("up to 200 shortlists")
    }

    // She can still join a team, and deleting one of her own makes room.
    anns = ann.send(Server.shortlists.start(details))
    ann.send(Server.team.invite(anns, ["rita@example.com"]))
    rita.send(Server.team.accept(anns))
    rita.send(Server.shortlists.delete(id, Seen.of(sheet_of(rita, id))))
    _ = rita.send(Server.shortlists.start(details))
    expect rita.send(Server.shortlists.mine()).size == 201
  })
}

// ## Unsaved typing

fn expect_typing_kept(tab: BrowserTab, to_open: [Str], field: Str) {
  for label in to_open { tab.click(label) }
  at_first = tab.value(field)
  tab.type(field, "Half a thought")
  for is_reloaded in [false, true] {
    if is_reloaded { tab.reload() } else { tab.press("escape") }
    for label in to_open { tab.click(label) }
    expect tab.value(field) == "Half a thought"
  }

  tab.click("Cancel")
  for label in to_open { tab.click(label) }
  expect tab.value(field) == at_first
  tab.click("Cancel")
}

test "each dialog keeps what was typed until it's saved or canceled" with test_tabs {
  set_time_limit(2m)
  play(() => {
    Team { id, rita, .. } = comparing_team()
    tab = rita.open_tab("/")
    expect_typing_kept(tab, ["New shortlist"], "Background (optional)")
    tab.visit("/shortlists/{id}")
    expect_typing_kept(tab, ["Record the choice"], "Reason (optional)")
    tab.visit("/shortlists/{id}?tab=scores")
    expect_typing_kept(tab, ["Drop Bolt"], "Why is it out of the running?")
    tab.visit("/shortlists/{scored_shortlist(rita)}")
    expect_typing_kept(tab, ["More", "Edit title and background"], "Background (optional)")
    for label in ["Add candidate", "Edit Acme", "Add criterion", "Edit Price"] {
      expect_typing_kept(tab, [label], "Name")
    }
  })
}

test "unsaved points last until a sign-out, and addresses outlast a change of tab" with test_tabs {
  play(() => {
    Team { id, rita, ann, .. } = weighting_team()
    phone = ann.open_tab("/shortlists/{id}")
    phone.click("Spread evenly")
    phone.type("Price slider", "55")
    phone.reload()
    expect phone.value("Price points") == "55" and phone.value("Speed points") == "33"
    phone.set_allowed(:dialogs, true)
    phone.click("Sign out")
    sign_in_by_form(phone, "Ann", "a-password")
    phone.visit("/shortlists/{id}")
    expect phone.value("Price points") == "0"

    desk = rita.open_tab("/shortlists/{id}")
    desk.paste("Email addresses", "di@example.com, ed@example.com,")
    for label in ["Scores", "Team", "Invite"] { desk.click(label) }
    expect rita.send(Server.board.get(id)).invited == ["di@example.com", "ed@example.com"]
  })
}
