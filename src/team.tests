import tasks
import test_tabs { becomes_true, css, open_tab }
import server/scenarios { TestClient, anonymous }
import ./account { join_by_form, joined }
import ./board
import ./helpers/couriers { Team, scored_shortlist, weighting_team }
import ./helpers/moves {
  choosing, lock_scores, member_id_of, reopen_now, reveal_now, seated, seen_now, weigh,
}
import ./main { play }
import ./people { invited }
import ./shortlists
import ./stages

with scenarios

test "an invitation works once, and only for its own address" {
  play(() => {
    (rita, mal) = (joined("Rita"), joined("Mal"))
    id = scored_shortlist(rita)
    rita.send(Server.team.invite(id, ["bo@example.com"]))
    expect mal.send(Server.team.accept(id)) fails e and e.kind is :not_found

    ann = seated(rita, id, "Ann")
    expect ann.send(Server.board.get(id)).invited.is_empty()
    rita.send(Server.team.remove(id, member_id_of(rita, id, "Ann")))
    expect ann.send(Server.team.accept(id)) fails e
      and e.message == "That invitation is no longer open."
    expect ann.send(Server.board.get(id)) fails e and e.kind is :not_found
  })
}

test "only the researcher manages the team, and they can't leave it or be a member too" {
  play(() => {
    rita = joined("Rita")
    id = scored_shortlist(rita)
    (ann, _) = (seated(rita, id, "Ann"), seated(rita, id, "Bo"))
    for call in [
      Server.team.invite(id, ["cy@example.com"]),
      Server.team.withdraw_invitation(id, "cy@example.com"),
      Server.team.remove(id, member_id_of(ann, id, "Bo")),
    ] {
      expect ann.send(call) fails e and e.message == "Only the researcher can do that."
    }

    expect rita.send(Server.team.leave(id)) fails e and e.kind is :forbidden
    for name in ["Rita", "Ann"] {
      expect rita.send(Server.team.invite(id, ["{name}@EXAMPLE.com"])) fails e
        and e.message.ends_with("is already on the team.")
    }
  })
}

test "a team stops at twenty members, counting those who are invited" {
  play(() => {
    rita = joined("Rita")
    id = scored_shortlist(rita)
    _ = seated(rita, id, "Ann")
    rita.send(Server.team.invite(id, List.filled_by(19, n => "{n}@example.com")))
    expect rita.send(Server.team.invite(id, ["bo@example.com"])) fails e
      and e.message.contains("up to 20 members")
  })
}

test "one call invites up to twenty addresses, even if they're all the same" {
  play(() => {
    rita = joined("Rita")
    id = scored_shortlist(rita)
    var too_long = Server.team.invite(id, List.filled(20, "0@example.com"))
    too_long.body = too_long.body.replace("[", `["0@example.com",`)
    expect rita.send(too_long) fails e and e.message.contains("up to 20 members")
    rita.send(Server.team.invite(id, List.filled_by(20, n => "{n}@example.com")))
  })
}

// ## Addresses

// Each row's spellings could be taken for one another. Sign-in tells some of them apart.
const look_alikes: List<List<Text>> = [
  ["é", "É", "e\u{301}", "e"],
  ["s", "S", "ſ", "ś"],
  ["k", "K", "\u{212a}", "к"],
  ["ß", "ẞ", "ss", "SS"],
  ["σ", "ς", "Σ", "ϲ"],
  ["i", "İ", "ı", "I\u{307}"],
  ["ǰ", "J\u{30c}", "j\u{30c}", "j"],
  ["`", "\u{1fef}", "\u{37e}", "?"],
  ["a.b", "a..b", "a/b", "a+b"],
]

type Letter = Int where 0 <= it < 9
type Spelling = Int where 0 <= it < 4
type Letters = List<(Letter, Spelling, Spelling)> where 1 <= it.size <= 3

// The first spelling has an account. Sign-in says whether the second is the same address.
fn expect_same_as_sign_in(own: Str, other: Str) {
  (rita, owner) = (joined("Rita"), joined(own))
  signing_in = Server.account.sign_in("{other}@example.com", "a-password")
  is_same = anonymous().post_call(signing_in).status() == 200

  id = rita.send(Server.shortlists.start(shortlists.Details { title: "Couriers" }))
  rita.send(Server.team.invite(id, ["{other}@example.com"]))
  expect owner.send(Server.team.my_invitations()).size == if is_same { 1 } else { 0 }
  rita.send(Server.team.invite(id, ["{own}@example.com"]))
  expect rita.send(Server.board.get(id)).invited.size == if is_same { 1 } else { 2 }
  owner.send(Server.team.accept(id))
  owner.send(Server.team.accept(rita.send(Server.shortlists.start_again(id))))
}

test "any account can be invited, by just the spellings that sign in to it" (letters: Letters) {
  set_time_limit(2m)
  own = letters.map(((letter, spelling, _)) => copy look_alikes[letter][spelling]).join("")
  other = letters.map(((letter, _, spelling)) => copy look_alikes[letter][spelling]).join("")
  play(() => expect_same_as_sign_in(own, other))
}

test "an account with odd punctuation in its address can be invited" {
  own = each("a..b", "a/b", "a?b")
  play(() => expect_same_as_sign_in(own, "a.b"))
}

test "an address that only passes for another doesn't get its invitations" {
  (odd, plain) = each(("ſ", "s"), ("\u{212a}", "k"), ("\u{1fef}", "`"), ("\u{37e}", "?"))
  (own, other) = each(("{odd}a", "{plain}a"), ("{odd}a", "{odd}A"), ("{odd}é", "{odd}É"))
  play(() => expect_same_as_sign_in(own, other))
}

// ## Through the page

test "someone is invited before they have an account, accepts, and later leaves" with test_tabs {
  play(() => {
    rita = joined("Rita")
    desk = rita.open_tab("/shortlists/{scored_shortlist(rita)}?tab=team")
    desk.paste("Email addresses", "ANN@example.com, bo@example.com,")
    desk.click("Invite")
    desk.click("Withdraw bo@example.com")
    expect desk.texts(css(".team small")) == ["Researcher · rita@example.com", "Invited"]

    phone = open_tab("/", browser: "phone")
    join_by_form(phone, "Ann")
    expect phone.is_visible("Rita invites you to weigh in on Couriers")
    phone.click("Accept Couriers")
    expect phone.count(css(".score")) == 9 and not phone.is_visible("Add candidate")
    expect becomes_true(
      3s,
      () => desk.texts(css(".team small"))
        == ["Researcher · rita@example.com", "Member · ann@example.com"],
    )

    phone.click("Team")
    phone.click("Leave")
    phone.click("Leave it")
    expect phone.is_visible("No shortlists yet")
  })
}

test "an address with an accent is invited once, accepts, and is carried into a copy"
    with test_tabs {
  play(() => {
    Team { id, rita, ann, .. } = weighting_team()
    desk = rita.open_tab("/shortlists/{id}")
    for typed in ["JOSÉ@example.com", "josé@example.com", "josé"] {
      desk.type("Email addresses", typed)
      desk.click("Invite")
    }

    expect rita.send(Server.board.get(id)).invited == ["josé@example.com"]
    expect desk.is_visible("“josé” isn't an email address.")
    expect joined("jose").send(Server.team.my_invitations()).is_empty()

    phone = open_tab("/", browser: "phone")
    join_by_form(phone, "josé")
    for label in ["Accept Couriers", "Spread evenly", "Save my weights"] { phone.click(label) }
    expect rita.send(Server.board.get(id)).progress.counted
      == [(member_id_of(rita, id, "josé"), :saved_this_round)]
    expect ann.open_tab("/shortlists/{id}?tab=team").is_visible("Member · josé@example.com")
    copy_id = rita.send(Server.shortlists.start_again(id))
    expect rita.send(Server.board.get(copy_id)).invited.has("josé@example.com")
  })
}

test "the team sees an address once its owner has been told so, and has accepted" with test_tabs {
  play(() => {
    (Team { id, rita, ann, .. }, ed) = (weighting_team(), joined("Ed"))
    rita.send(Server.team.invite(id, ["ed@example.com"]))
    expect rita.open_tab("/shortlists/{id}").is_visible("ed@example.com")
    expect not ann.post_call(Server.board.get(id)).contains("ed@example.com")
    expect ed.send(Server.team.my_invitations())
      == [Offer { shortlist_id: id, title: "Couriers", researcher: "Rita" }]

    (desk, phone) = (ann.open_tab("/shortlists/{id}?tab=team"), ed.open_tab("/"))
    expect phone.texts(css(".offer > *")) == [
      "Rita invites you to weigh in on Couriers",
      "If you accept, the team will see your email address.",
    ]
    phone.click("Accept Couriers")
    expect becomes_true(1s, () => desk.is_visible("Member · ed@example.com"))
  })
}

test "a mistyped address is pointed out, and nobody is invited" with test_tabs {
  play(() => {
    rita = joined("Rita")
    desk = rita.open_tab("/shortlists/{scored_shortlist(rita)}?tab=team")
    desk.paste("Email addresses", "ann@example.com,")
    desk.type("Email addresses", "bo")
    desk.click("Invite")
    expect desk.is_visible("“bo” isn't an email address.") and desk.count(css(".team li")) == 1
  })
}

test "someone who pastes too many addresses is told the limit" with test_tabs {
  play(() => {
    rita = joined("Rita")
    desk = rita.open_tab("/shortlists/{scored_shortlist(rita)}?tab=team")
    desk.paste("Email addresses", List.filled_by(21, n => "{n}@example.com,").join(" "))
    desk.click("Invite")
    expect desk.screen().contains("A team can have up to 20 members.")
  })
}

test "an invitation can be declined" with test_tabs {
  play(() => {
    rita = joined("Rita")
    id = scored_shortlist(rita)
    rita.send(Server.team.invite(id, ["ann@example.com"]))
    joined("Ann").open_tab("/").click("Decline Couriers")
    shown = rita.send(Server.board.get(id))
    expect shown.invited.is_empty() and shown.members.is_empty()
  })
}

test "a member who is removed loses the shortlist from their open screen" with test_tabs {
  play(() => {
    rita = joined("Rita")
    id = scored_shortlist(rita)
    phone = seated(rita, id, "Ann").open_tab("/shortlists/{id}")
    desk = rita.open_tab("/shortlists/{id}?tab=team")
    desk.click("Remove Ann")
    desk.click("Remove them")
    expect becomes_true(
      5s,
      () => phone.is_visible("That shortlist is gone, or you aren't on its team."),
    )
    expect not phone.is_visible("Acme")
  })
}

// ## Those who have gone

fn gone_lines(client: TestClient, id: Str) -> List<Text> {
  client.open_tab("/shortlists/{id}?tab=team").texts(css(".gone li > div"))
}

test "from the opening of weighting, whoever goes has one line, until they rejoin" with test_tabs {
  play(() => {
    rita = joined("Rita")
    id = scored_shortlist(rita)
    (ann, _, cy) = (seated(rita, id, "Ann"), seated(rita, id, "Bo"), seated(rita, id, "Cy"))
    _ = seated(rita, id, "Di")
    rita.send(Server.team.remove(id, member_id_of(rita, id, "Di")))
    lock_scores(rita, id)
    expect gone_lines(ann, id).is_empty()

    weigh(ann, id, [70, 10, 20])
    reveal_now(rita, id)
    reopen_now(rita, id)
    cy.send(Server.team.leave(id))
    expect gone_lines(ann, id) == ["Cy Left in round 2 · cy@example.com"]
    rita.send(Server.team.invite(id, ["cy@example.com"]))
    expect gone_lines(ann, id) == ["Cy Left in round 2 · cy@example.com"]
    cy.send(Server.team.accept(id))
    expect gone_lines(ann, id).is_empty()
    rita.send(Server.team.remove(id, member_id_of(rita, id, "Cy")))
    expect gone_lines(ann, id) == ["Cy Removed in round 2 · cy@example.com"]
    expect cy.send(Server.shortlists.mine()).is_empty()

    copied = rita.send(Server.board.get(rita.send(Server.shortlists.start_again(id))))
    expect copied.invited == ["ann@example.com", "bo@example.com"] and copied.gone.is_empty()
  })
}

test "removing someone who isn't a member adds no line, and changes none" {
  play(() => {
    Team { id, rita, cy, .. } = weighting_team()
    (cy_id, (_, stranger_id)) = (member_id_of(rita, id, "Cy"), invited("mal"))
    cy.send(Server.team.leave(id))
    for member_id in [cy_id, stranger_id] { rita.send(Server.team.remove(id, member_id)) }
    expect rita.send(Server.board.get(id)).gone is [only]
      and only.id == cy_id
      and only.exit is :left
  })
}

test "someone who has gone doesn't use up a place" {
  play(() => {
    Team { id, rita, cy, .. } = weighting_team()
    cy.send(Server.team.leave(id))
    rita.send(Server.team.invite(id, List.filled_by(18, n => "{n}@example.com")))
  })
}

// ## Once a shortlist has closed

// Ed was invited before it closed, and Cy has no weights in.
fn expect_team_is_fixed(team: Team, ed: TestClient, why: Str) {
  Team { id, rita, cy, .. } = team
  earlier = rita.send(Server.board.get(id))
  for call in [
    Server.team.invite(id, ["di@example.com"]),
    Server.team.remove(id, member_id_of(rita, id, "Cy")),
    Server.team.withdraw_invitation(id, "ed@example.com"),
  ] {
    expect rita.send(call) fails e and e.message == why
  }

  expect cy.send(Server.team.leave(id)) fails e and e.message == why
  for call in [Server.team.accept(id), Server.team.decline(id)] {
    expect ed.send(call) fails e and e.message == lapsed
  }

  expect rita.send(Server.board.get(id)) == earlier
  expect ed.open_tab("/").is_visible("No shortlists yet")
  desk = rita.open_tab("/shortlists/{id}?tab=team")
  expect desk.has_text(css(".team li", showing: "ed@example.com"), "Invitation lapsed")
  expect desk.has_text(css(".team li", showing: "Cy"), "No weights")
  expect desk.count(css(".team button")) == 0 and not desk.is_visible("Invite")
  expect cy.open_tab("/shortlists/{id}?tab=team").count(css(".team button")) == 0
}

const lapsed = "That shortlist has closed, so your invitation has lapsed."

test "once the choice is recorded, nobody is invited, joins, leaves or is removed" with test_tabs {
  play(() => {
    (team, ed) = (weighting_team(), joined("Ed"))
    Team { id, rita, ann, bo, .. } = team
    rita.send(Server.team.invite(id, ["ed@example.com"]))
    weigh(ann, id, [70, 10, 20])
    weigh(bo, id, [10, 30, 60])
    reveal_now(rita, id)
    rita.send(choosing(rita, id, 1))
    expect_team_is_fixed(team, ed, "The choice has been recorded, and is final.")
  })
}

test "someone who accepts between the reveal and the choice sees the same totals" with test_tabs {
  play(() => {
    (Team { id, rita, ann, bo, .. }, ed) = (weighting_team(), joined("Ed"))
    rita.send(Server.team.invite(id, ["ed@example.com"]))
    weigh(ann, id, [70, 10, 20])
    weigh(bo, id, [10, 30, 60])
    reveal_now(rita, id)
    ed.send(Server.team.accept(id))
    for client in [rita, ed] {
      tab = client.open_tab("/shortlists/{id}")
      expect tab.texts(css(".ranking .name")) == ["Bolt", "Cedar", "Acme"]
      expect tab.texts(css(".ranking .total")) == ["1,360", "1,320", "1,280"]
    }
  })
}

test "calling off fixes the team too, and a copy invites the lapsed addresses" with test_tabs {
  play(() => {
    (team, ed) = (weighting_team(), joined("Ed"))
    Team { id, rita, .. } = team
    rita.send(Server.team.invite(id, ["ed@example.com"]))
    rita.send(Server.stages.call_off(id, seen_now(rita, id)))
    expect_team_is_fixed(team, ed, "This shortlist has been called off.")

    copy_id = rita.send(Server.shortlists.start_again(id))
    expect rita.send(Server.board.get(copy_id)).invited
      == ["ann@example.com", "bo@example.com", "cy@example.com", "ed@example.com"]
    ed.send(Server.team.accept(copy_id))
  })
}

test "a screen that still offers a change to the team is told why not" with test_tabs {
  (who, labels) = each<(Int, List<Text>)>(
    (0, ["Invite"]),
    (0, ["Withdraw ed@example.com"]),
    (0, ["Remove Cy", "Remove them"]),
    (1, ["Leave", "Leave it"]),
    (2, ["Accept Couriers"]),
  )
  play(() => {
    (Team { id, rita, cy, .. }, ed) = (weighting_team(), joined("Ed"))
    rita.send(Server.team.invite(id, ["ed@example.com"]))
    tab = [copy rita, cy, ed][who].open_tab(
      if who == 2 { "/" } else { "/shortlists/{id}?tab=team" }
    )
    if labels == ["Invite"] { tab.paste("Email addresses", "di@example.com,") }
    tab.set_network(:offline)
    rita.send(Server.stages.call_off(id, seen_now(rita, id)))
    for label in labels { tab.click(label) }
    why = if who == 2 { lapsed } else { "This shortlist has been called off." }
    tab.set_network(:ok)
    test_tabs.wait(10s)
    expect tab.screen().contains(why)
  })
}

test "if changes to the team race calling off, those that come after it are refused" {
  play(() => {
    (Team { id, rita, cy, .. }, ed) = (weighting_team(), joined("Ed"))
    rita.send(Server.team.invite(id, ["ed@example.com"]))
    racing = [
      (copy rita, Server.stages.call_off(id, seen_now(rita, id))),
      (ed, Server.team.accept(id)),
      (cy, Server.team.leave(id)),
    ]

    simulate(only: [], () => {
      ends = tasks.map_index(3, at => {
        (racing[at].0.post_call(racing[at].1).status(), rita.send(Server.board.get(id)))
      })

      at_closing = ends[0].1
      expect ends[0].0 == 200 and rita.send(Server.board.get(id)) == at_closing
      expect ends[1].0 == if at_closing.members.any(it => it.name == "Ed") { 200 } else { 403 }
      expect ends[2].0 == if at_closing.members.any(it => it.name == "Cy") { 403 } else { 200 }
    })
  })
}
