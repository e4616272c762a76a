// These read the results back from the page. The sums are worked out beside `weighed_team`.
import test_tabs { becomes_true, css }
import server/scenarios { kill, start }
import ./account { joined, signed_in }
import ./helpers/couriers { Team, comparing_team, weighed_team, weighting_team }
import ./helpers/moves {
  add_scored, choosing, lock_scores, member_id_of, reveal_now, seated, weigh,
}
import ./main { play }
import ./people
import ./shortlists
import ./team

with scenarios

test "the team sees each favorite, the winner, and what's behind each that loses" with test_tabs {
  play(() => {
    Team { id, bo, .. } = comparing_team()
    tab = bo.open_tab("/shortlists/{id}")
    expect tab.is_visible("Cedar is the team's favorite")
    expect tab.is_visible("Totals under the combined weights, out of 3,000.")
    expect tab.texts(css(".ranking .name")) == ["Cedar", "Bolt", "Acme"]
    expect tab.texts(css(".ranking .total")) == ["2,130", "1,970", "1,790"]
    expect tab.attribute(css(`[data-tip="Support: 9 × 110 = 990"]`), "style") == "width: 33%;"
    expect tab.is_visible("300 points from 3 people.")
    expect tab.texts(css(".combined li")) == ["Price 100", "Support 110", "Speed 90"]
    expect tab.attribute(css(`.combined [data-tip="Speed: 90"]`), "style") == "width: 30%;"

    expect tab.texts(css(".outcome small")) == ["Ann's favorite", "Your favorite", "Cy's favorite"]
    expect tab.texts(css(".outcome h3")) == ["Acme", "Bolt", "Cedar"]
    expect tab.texts(css(".outcome .badge")) == ["Loses", "Loses", "Wins"]
    expect tab.texts(css(".points > span"))[3..6] == ["Price 10", "Support 30", "Speed 60"]
    expect tab.texts(css(".explanation p")) == [
      "Prefers Acme to Cedar by 140, mostly for Price.",
      "Prefers Bolt to Cedar by 80, mostly for Speed.",
    ]
    expect tab.texts(css(".facts")) == [
      "Price: 9 (Acme fact 1) against 6 (Cedar fact 1)",
      "Speed: 9 (Bolt fact 3) against 6 (Cedar fact 3)",
    ]
    expect tab.texts(css(".lead b")) == ["+210", "−50", "−20", "−10", "−90", "+180"]
    expect tab.texts(css(".lead.main b")) == ["+210", "+180"]
    expect tab.attribute(css(".outcome:nth-child(2) .criterion-1 .against"), "style")
      == "width: 25%;"

    expect tab.texts(css(".totals thead th")) == ["Weights", "Acme", "Bolt", "Cedar"]
    expect tab.texts(css(".totals tbody tr > *")).join(" ")
      == "Ann 770 590 630 Bo 510 770 690 Cy 510 610 810 Combined 1,790 1,970 2,130"
    expect tab.texts(css(".totals mark")) == ["770", "770", "810", "2,130"]
    expect not tab.is_visible("Another round")
  })
}

test "the keyboard can bring up the sum behind each total" with test_tabs {
  play(() => {
    Team { id, bo, .. } = comparing_team()
    tab = bo.open_tab("/shortlists/{id}")
    tab.focus(test_tabs.role(:tab, "Results"))
    var tips = List<Text>()
    for _ in 0..5 {
      tab.press("tab")
      test_tabs.wait(1s)
      tips.append(tab.texts(css("[role=tooltip]")))
    }

    expect tips == [
      "Price: 6 × 100 = 600; Support: 9 × 110 = 990; Speed: 6 × 90 = 540",
      "Price: 5 × 100 = 500; Support: 6 × 110 = 660; Speed: 9 × 90 = 810",
      "Price: 9 × 100 = 900; Support: 4 × 110 = 440; Speed: 5 × 90 = 450",
    ]
  })
}

// The combined weights are 90, 90 and 120, which give Acme 1,770, and Bolt and Cedar 2,070.
test "winners that tie are shown so, and a loser is compared with each" with test_tabs {
  play(() => {
    Team { id, rita, ann, bo, cy } = weighting_team()
    weigh(ann, id, [90, 0, 10])  // 860, 540 and 600
    weigh(bo, id, [0, 50, 50])   // 450, 750 and 750
    weigh(cy, id, [0, 40, 60])   // 460, 780 and 720
    reveal_now(rita, id)
    tab = rita.open_tab("/shortlists/{id}")
    expect tab.is_visible("Bolt and Cedar tie as the team's favorite")
    expect tab.texts(css(".ranking .name")) == ["Bolt Tied", "Cedar Tied", "Acme"]
    expect tab.texts(css(".outcome h3")) == ["Acme", "Bolt and Cedar (tied)", "Bolt"]
    expect tab.texts(css(".outcome .badge")) == ["Loses", "Ties for first", "Ties for first"]
    expect tab.texts(css(".totals mark")) == ["860", "750", "750", "780", "2,070", "2,070"]
    expect tab.texts(css(".explanation p")) == [
      "Prefers Acme to Bolt by 320, mostly for Price.",
      "Prefers Acme to Cedar by 260, mostly for Price.",
    ]

    // The researcher breaks the tie, and needs no reason for either.
    tab.click("Record the choice")
    expect not tab.is_checked("Bolt") and not tab.is_checked("Cedar")
    tab.click("Cedar")
    tab.click("Record it")
    expect tab.is_visible("Cedar was chosen")
      and tab.has_text(css(".choice"), "It follows the combined weights.")
  })
}

test "someone whose favorites tie hasn't lost if one of them wins" with test_tabs {
  play(() => {
    Team { id, rita, ann, bo, .. } = weighting_team()
    weigh(ann, id, [0, 50, 50])
    weigh(bo, id, [0, 100, 0])
    reveal_now(rita, id)
    tab = rita.open_tab("/shortlists/{id}")
    expect tab.texts(css(".outcome .badge")) == ["One wins", "Wins"]
      and tab.count(css(".explanation")) == 0
  })
}

// For Ann, Acme leads by 4 × 20 on price and 2 × 40 on support, and trails by 2 × 40 on speed.
test "criteria that count equally are both named" with test_tabs {
  play(() => {
    rita = joined("Rita")
    id = rita.send(Server.shortlists.start(Details { title: "Couriers" }))
    add_scored(rita, id, "Acme", [8, 6, 1])
    add_scored(rita, id, "Bolt", [4, 4, 3])
    (ann, bo) = (seated(rita, id, "Ann"), seated(rita, id, "Bo"))
    lock_scores(rita, id)
    weigh(ann, id, [20, 40, 40])
    weigh(bo, id, [0, 0, 100])
    reveal_now(rita, id)
    expect ann.open_tab("/shortlists/{id}").texts(css(".explanation p"))
      == ["Prefers Acme to Bolt by 80, equally for Price and Support."]
  })
}

test "a member's screen follows as the researcher reveals without them, and reopens"
    with test_tabs {
  play(() => {
    Team { id, rita, ann, bo, .. } = weighting_team()
    (desk, phone) = (rita.open_tab("/shortlists/{id}"), bo.open_tab("/shortlists/{id}"))
    expect desk.is_disabled("Reveal the weights")
    weigh(ann, id, [70, 10, 20])
    test_tabs.wait(2s)
    expect desk.texts(css(".team .badge")) == ["Weights in", "No weights", "No weights"]
    desk.click("Scores")
    desk.click("Reveal the weights")
    expect desk.is_visible("This closes weighting without Bo and Cy.")
    desk.click("Reveal them")
    expect desk.is_visible("Acme is the team's favorite")
    expect becomes_true(3s, () => phone.is_visible("Not counted, with no weights: Bo and Cy."))

    desk.click("Another round")
    desk.click("Reopen weighting")
    expect becomes_true(3s, () => phone.is_visible("100 points left"))
    expect phone.has_text(
      css(".callout"),
      "Round 2. Weights are in from 0 of 3, with 1 carried over.",
    )
  })
}

// Without Cy, Bolt would win.
test "the weights of someone whose account is disabled still count" with test_tabs {
  is_before_reveal = each(true, false)
  play(() => {
    Team { id, rita, bo, cy, .. } = weighting_team()
    weigh(bo, id, [10, 30, 60])
    weigh(cy, id, [20, 70, 10])
    cy_id = member_id_of(rita, id, "Cy")
    if not is_before_reveal { reveal_now(rita, id) }
    signed_in("admin").send(Server.people.set_disabled(cy_id, true))
    expect cy.send(Server.board.get(id)) fails e and e.kind is :signed_out
    expect rita.send(Server.team.remove(id, cy_id)) fails e and e.kind is :forbidden
    if is_before_reveal { reveal_now(rita, id) }

    kill()
    start([])
    expect rita.send(choosing(rita, id, 1)) fails e and e.field == "reason"
    rita.send(choosing(rita, id, 2))
    tab = bo.open_tab("/shortlists/{id}")
    expect tab.texts(css(".combined li")) == ["Price 30", "Support 100", "Speed 70"]
    expect tab.texts(css(".outcome small")) == ["Your favorite", "Cy's favorite"]
    expect tab.is_visible("Cedar is the team's favorite")
    expect tab.has_text(css(".choice"), "It follows the combined weights.")
  })
}

test "someone who joins after the reveal sees the results, and can't change them" with test_tabs {
  play(() => {
    Team { id, rita, .. } = comparing_team()
    earlier = rita.send(Server.board.get(id))
    di = seated(rita, id, "Di")
    expect weigh(di, id, [100, 0, 0]) fails e and e.message.starts_with("Weighting has closed")
    for client in [copy rita, copy di] {
      later = client.send(Server.board.get(id))
      expect later.results == earlier.results and later.choice == earlier.choice
      expect later.progress == earlier.progress and later.sheet == earlier.sheet
    }

    tab = di.open_tab("/shortlists/{id}")
    expect tab.texts(css(".totals tbody tr > *")).join(" ")
      == "Ann 770 590 630 Bo 510 770 690 Cy 510 610 810 Combined 1,790 1,970 2,130"
    expect tab.texts(css(".explanation strong")) == ["Price", "Speed"]
    expect tab.is_visible("300 points from 3 people.")
    expect tab.is_visible("Not counted, with no weights: Di.")

    di.send(Server.team.leave(id))
    at_last = rita.send(Server.board.get(id))
    expect at_last.gone.map(it => copy it.name) == ["Di"]
      and Board { ..at_last, gone: [] } == earlier
  })
}

// ## Candidates that are ruled out

test "a candidate that's ruled out comes last, keeps its totals and is nobody's favorite"
    with test_tabs {
  play(() => {
    Team { id, rita, ann, .. } = weighed_team(support_minimum: 5)
    tab = ann.open_tab("/shortlists/{id}")
    expect tab.texts(css(".ranking li"))
      == ["1 Cedar 630", "2 Bolt 590", "Out Acme 770 Ruled out: Support 4, needs 5"]
    expect tab.texts(css(".ranking .first .name")) == ["Cedar"]

    reveal_now(rita, id)
    expect becomes_true(3s, () => tab.is_visible("Cedar is the team's favorite"))
    expect tab.texts(css(".ranking li"))
      == ["1 Cedar 2,130", "2 Bolt 1,970", "Out Acme 1,790 Ruled out: Support 4, needs 5"]
    expect tab.texts(css(".outcome h3")) == ["Cedar", "Bolt", "Cedar"]
    expect tab.texts(css(".outcome .badge")) == ["Wins", "Loses", "Wins"]
    expect tab.texts(css(".explanation p")) == ["Prefers Bolt to Cedar by 80, mostly for Speed."]
    expect tab.texts(css(".costs")) == ["Acme would have led by 140."]
      and tab.count(css(".outcome:first-child .costs")) == 1
    expect tab.texts(css(".totals thead th")) == ["Weights", "Acme (out)", "Bolt", "Cedar"]
    expect tab.texts(css(".totals tbody tr > *")).join(" ")
      == "Ann 770 590 630 Bo 510 770 690 Cy 510 610 810 Combined 1,790 1,970 2,130"
    expect tab.texts(css(".totals mark")) == ["630", "770", "810", "2,130"]

    desk = rita.open_tab("/shortlists/{id}")
    desk.click("Record the choice")
    expect desk.is_disabled(css("fieldset .row:first-child input")) and desk.is_checked("Cedar")
    expect desk.texts(css("fieldset .badge")) == ["Ruled out", "Team's favorite"]
  })
}

test "a score that equals its minimum changes nothing" with test_tabs {
  play(() => {
    Team { id, ann, .. } = comparing_team(support_minimum: 4)
    tab = ann.open_tab("/shortlists/{id}")
    expect tab.texts(css(".ranking li")) == ["1 Cedar 2,130", "2 Bolt 1,970", "3 Acme 1,790"]
    expect tab.texts(css(".explanation p"))[0] == "Prefers Acme to Cedar by 140, mostly for Price."
  })
}

test "what a minimum cost is shown beside winners that tie" with test_tabs {
  play(() => {
    Team { id, rita, ann, .. } = weighting_team(support_minimum: 5)
    weigh(ann, id, [60, 10, 30])
    reveal_now(rita, id)
    tab = ann.open_tab("/shortlists/{id}")
    expect tab.texts(css(".ranking li"))
      == ["1 Bolt Tied 630", "1 Cedar Tied 630", "Out Acme 730 Ruled out: Support 4, needs 5"]
    expect tab.texts(css(".overview .costs li")) == ["Acme would have led by 100."]
    expect tab.texts(css(".outcome .badge")) == ["Ties for first"]
  })
}

test "a candidate that's out doesn't make a tie" with test_tabs {
  play(() => {
    Team { id, ann, .. } = weighting_team(support_minimum: 5)
    tab = ann.open_tab("/shortlists/{id}")
    tab.type("Price points", "50")
    tab.type("Support points", "30")
    expect tab.texts(css(".ranking .total")) == ["570", "430", "570"]
    expect tab.texts(css(".ranking .name")) == ["Cedar", "Bolt", "Acme"]
  })
}

// ## Who is on the team

test "the team can see that Bo was removed, and that another Bo weighed" with test_tabs {
  play(() => {
    Team { id, rita, ann, bo, .. } = weighting_team()
    weigh(ann, id, [70, 10, 20])
    rita.send(Server.team.remove(id, member_id_of(rita, id, "Bo")))
    rita.send(Server.team.invite(id, ["rita2@example.com"]))
    stand_in = joined("rita2", called: "Bo")
    stand_in.send(Server.team.accept(id))
    weigh(stand_in, id, [100, 0, 0])
    reveal_now(rita, id)
    if each(false, true) {
      kill()
      start([])
    }

    tab = ann.open_tab("/shortlists/{id}")
    expect tab.texts(css(".outcome small"))
      == ["Your favorite", "Bo (rita2@example.com)'s favorite"]
    expect tab.texts(css(".totals tbody tr > *")).join(" ")
      == "Ann 770 590 630 Bo (rita2@example.com) 900 500 600 Combined 1,670 1,090 1,230"
    expect tab.is_visible("Removed from the team after weighting opened: Bo (bo@example.com).")

    tab.click("Team")
    expect tab.texts(css(".team small")) == [
      "Researcher · rita@example.com",
      "You · ann@example.com",
      "Member · cy@example.com",
      "Member · rita2@example.com",
    ]
    expect tab.texts(css(".gone li > div")) == ["Bo Removed in round 1 · bo@example.com"]

    refusals = [bo, joined("Mal")].map(client => client.post_call(Server.board.get(id)))
    expect refusals.all(it => it.status() == 404) and refusals[0].body == refusals[1].body
  })
}

test "the results give an address beside just the names that are shared" with test_tabs {
  (called, is_shared) = each(
    ("Di", false),
    ("Ánn", false),
    ("aNN\u{200b}", true),
    ("BO", true),
    ("cy", true),
    ("Ri\u{ad}ta", true),
  )
  play(() => {
    Team { id, rita, ann, cy, .. } = weighting_team()
    rita.send(Server.team.invite(id, ["di@example.com"]))
    di = joined("Di", called: called)
    di.send(Server.team.accept(id))
    for member in [ann, di] { weigh(member, id, [70, 10, 20]) }
    cy.send(Server.team.leave(id))
    reveal_now(rita, id)
    rita.send(choosing(rita, id, 0))

    tab = rita.open_tab("/shortlists/{id}")
    names: List<Text> = [
      if called == "aNN\u{200b}" { "Ann (ann@example.com)" } else { "Ann" },
      if is_shared { "{called} (di@example.com)" } else { called },
    ]
    expect tab.texts(css(".outcome small")) == names.map(name => Text("{name}'s favorite"))
    expect tab.texts(css(".totals tbody tr > :first-child"))[..2] == names
    absent = if called == "BO" { "Bo (bo@example.com)" } else { "Bo" }
    expect tab.is_visible("Not counted, with no weights: {absent}.")
    recorder = if called == "Ri\u{ad}ta" { "Rita (rita@example.com)" } else { "Rita" }
    expect tab.has_text(css(".choice"), "Recorded by {recorder} on")
    expect not tab.screen().contains("Removed")
  })
}

test "the results say that someone was removed, until they rejoin" with test_tabs {
  play(() => {
    Team { id, rita, ann, bo, .. } = weighting_team()
    weigh(ann, id, [70, 10, 20])
    reveal_now(rita, id)
    rita.send(Server.team.remove(id, member_id_of(rita, id, "Bo")))
    rita.send(Server.team.invite(id, ["bo@example.com"]))
    tab = ann.open_tab("/shortlists/{id}")
    expect tab.is_visible("Removed from the team after weighting opened: Bo.")
    bo.send(Server.team.accept(id))
    expect becomes_true(1s, () => not tab.screen().contains("Removed"))
  })
}
