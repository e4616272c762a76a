// The totals are worked out beside `weighed_team`.
import tasks
import test_tabs { BrowserTab, becomes_true, css, role }
import server/scenarios { TestClient, kill, start }
import ./account { joined }
import ./board { Board }
import ./helpers/couriers { Team, comparing_team, scored_shortlist, weighed_team, weighting_team }
import ./helpers/moves {
  choosing, dropping, returning, reveal_now, seen_now, set_minimums, sheet_of, weigh,
}
import ./main { play }
import ./shortlists
import ./stages

with scenarios

const acme = 0
const bolt = 1
const cedar = 2

test "nothing is dropped during scoring" {
  play(() => {
    rita = joined("Rita")
    id = scored_shortlist(rita)
    expect rita.send(dropping(rita, id, bolt)) fails e
      and e.message == "Weighting hasn't opened yet."
  })
}

test "only the researcher drops, with a reason, one that's in the running and isn't the last" {
  play(() => {
    Team { id, rita, ann, .. } = weighed_team(support_minimum: 5)
    before = ann.send(Server.board.get(id))
    var too_long = dropping(rita, id, bolt, "é".repeat(200))
    too_long.body = too_long.body.replace(`é"`, `éé"`)
    for (call, message) in [
      (dropping(rita, id, acme), "Acme is already out of the running."),
      (returning(rita, id, acme), "Acme is ruled out by a minimum, which is locked."),
      (returning(rita, id, bolt), "Bolt is already in the running."),
      (dropping(rita, id, bolt, "   "), "Tell the team why."),
      (dropping(rita, id, bolt, "\u{200b}"), "Tell the team why."),
      (too_long, "Keep the reason to 200 characters."),
      (Server.drops.drop(id, "Zed", "Who?"), "That isn't one of the candidates."),
    ] {
      expect rita.send(call) fails e and e.message == message
    }

    expect ann.send(dropping(ann, id, bolt)) fails e and e.kind is :forbidden
    expect ann.send(Server.board.get(id)) == before

    rita.send(dropping(rita, id, bolt, "é".repeat(200)))
    expect ann.send(returning(ann, id, bolt)) fails e and e.kind is :forbidden
    expect rita.send(dropping(rita, id, cedar)) fails e
      and e.message
        == "Cedar is the last one in the running. If it won't do, call the shortlist off."
    after = ann.send(Server.board.get(id))
    expect after.standings == [:ruled_out([1]), :dropped("é".repeat(200)), :running]
    expect Board { ..after, standings: before.standings, drop_log: [] } == before
  })
}

test "a shortlist allows 24 drops, and returns don't count" {
  play(() => {
    Team { id, rita, ann, .. } = weighting_team(support_minimum: 5)
    (out, back) = (dropping(rita, id, bolt), returning(rita, id, bolt))
    for _ in 0..24 {
      rita.send(out)
      rita.send(back)
    }

    for position in [bolt, cedar] {
      expect rita.send(dropping(rita, id, position)) fails e and e.message.contains("24 drops")
    }

    expect ann.send(Server.board.get(id)).drop_log.size == 48
  })
}

test "a copy keeps the minimums and every candidate, and has no drops" {
  play(() => {
    Team { id, rita, ann, .. } = weighting_team(support_minimum: 5)
    rita.send(dropping(rita, id, bolt))
    rita.send(Server.stages.call_off(id, seen_now(rita, id)))
    expect rita.send(returning(rita, id, bolt)) fails e and e.message.contains("called off")

    copy_id = rita.send(Server.shortlists.start_again(id))
    copied = rita.send(Server.board.get(copy_id))
    expect copied.sheet == sheet_of(rita, id) and copied.drop_log.is_empty()
    expect copied.standings == [:ruled_out([1]), :running, :running]
    set_minimums(rita, copy_id, [none, none])
    expect rita.send(Server.board.get(copy_id)).standings == [:running, :running, :running]

    original = ann.send(Server.board.get(id))
    expect original.standings == [:ruled_out([1]), :dropped("Withdrew its bid"), :running]
    expect original.drop_log.size == 1
  })
}

test "if the last two are dropped at once, one stays in the running" {
  play(() => {
    Team { id, rita, .. } = weighting_team(support_minimum: 5)
    racing = [dropping(rita, id, bolt), dropping(rita, id, cedar)]
    simulate(only: [], () => {
      is_saved = tasks.map_index(2, at => rita.post_call(racing[at]).status() == 200)
      standings = rita.send(Server.board.get(id)).standings
      expect is_saved[0] != is_saved[1]
      expect standings[1..].map(it => it is not :running) == is_saved
    })
  })
}

test "a choice from before a drop is out of date, even once the drop is undone" {
  play(() => {
    Team { id, rita, .. } = comparing_team()
    earlier = choosing(rita, id, cedar, "It's local.")
    rita.send(dropping(rita, id, acme))
    expect rita.send(earlier) fails e and e.code == "changed_elsewhere"
    rita.send(returning(rita, id, acme))
    expect rita.send(earlier) fails e and e.code == "changed_elsewhere"
  })
}

test "with one left, a screen that missed the drops can still reveal, reopen and call off" {
  play(() => {
    Team { id, rita, .. } = weighed_team(support_minimum: 5)
    revealing = Server.stages.reveal_weights(id, seen_now(rita, id))
    rita.send(dropping(rita, id, bolt))
    rita.send(revealing)

    reopening = Server.stages.reopen_weighting(id, seen_now(rita, id))
    rita.send(returning(rita, id, bolt))
    rita.send(dropping(rita, id, cedar))
    rita.send(reopening)

    calling_off = Server.stages.call_off(id, seen_now(rita, id))
    rita.send(returning(rita, id, cedar))
    rita.send(calling_off)
    shown = rita.send(Server.board.get(id))
    expect shown.stage is :called_off and shown.progress.round == 2
  })
}

test "if the choice races a drop of that candidate, just one of them is saved" {
  play(() => {
    Team { id, rita, .. } = comparing_team()
    racing = [choosing(rita, id, cedar), dropping(rita, id, cedar)]
    simulate(only: [], () => {
      is_saved = tasks.map_index(2, at => rita.post_call(racing[at]).status() == 200)
      shown = rita.send(Server.board.get(id))
      expect is_saved[0] != is_saved[1]
      expect (shown.choice is not none) == is_saved[0] and shown.drop_log.is_empty() == is_saved[0]
    })
  })
}

// ## Through the page

fn drop_by_form(tab: BrowserTab, name: Str, reason: Str) {
  tab.click(role(:tab, "Scores"))
  tab.click("Drop {name}")
  tab.type("Why is it out of the running?", reason)
  tab.click("Drop it")
}

fn return_by_button(tab: BrowserTab, name: Str) {
  tab.click(role(:tab, "Scores"))
  tab.click("Bring back {name}")
  tab.click("Bring it back")
}

test "the team sees every drop and return, and which came after a reveal" with test_tabs {
  play(() => {
    Team { id, rita, ann, .. } = weighed_team()
    (desk, phone) = (rita.open_tab("/shortlists/{id}"), ann.open_tab("/shortlists/{id}"))
    drop_by_form(desk, "Cedar", "Withdrew its bid")
    expect becomes_true(
      3s,
      () => phone.texts(css(".ranking li"))
        == ["1 Acme 770", "2 Bolt 590", "Out Cedar 630 Dropped: Withdrew its bid"],
    )
    for label in ["Reveal the weights", "Reveal them"] { desk.click(label) }
    test_tabs.wait(1m)
    return_by_button(desk, "Cedar")
    for label in ["Another round", "Reopen weighting"] { desk.click(label) }
    test_tabs.wait(1m)
    drop_by_form(desk, "Acme", "Failed the audit")
    if each(false, true) {
      for label in ["More", "Call off", "Call it off"] { desk.click(label) }
      expect not desk.is_visible("Bring back Acme")
    }

    phone.visit("/shortlists/{id}?tab=scores")
    expect phone.texts(css(".drop-log p"))
      == ["Cedar dropped: Withdrew its bid", "Cedar brought back", "Acme dropped: Failed the audit"]
    expect phone.texts(css(".drop-log small")) == [
      "Round 1 · Mar 1, 2027, 9:00 AM",
      "Round 1 · Mar 1, 2027, 9:01 AM",
      "Round 2 · Mar 1, 2027, 9:02 AM",
    ]
    expect phone.texts(css(".drop-log li")).map(it => it.ends_with("After a reveal"))
      == [false, true, true]
    expect phone.texts(css(".scores .why-out")) == ["Dropped: Failed the audit"]
    expect phone.count(css(".scores tbody button")) == 0
  })
}

test "if only one is left, the results say so, and nobody loses" with test_tabs {
  play(() => {
    Team { id, rita, .. } = weighed_team(support_minimum: 5)
    tab = rita.open_tab("/shortlists/{id}")
    drop_by_form(tab, "Bolt", "\u{200b}")
    expect tab.is_visible("Tell the team why.")
    tab.click("Cancel")
    drop_by_form(tab, "Bolt", "Withdrew its bid")
    expect tab.texts(css(".scores tbody button")) == ["Bring back", "Drop"]
    drop_by_form(tab, "Cedar", "Too dear")
    expect tab.has_text(css("dialog form"), "call the shortlist off")
    tab.click("Cancel")
    expect tab.has_text(css(".callout"), "Weights are in from 3 of 3.")

    for label in ["Reveal the weights", "Reveal them"] { tab.click(label) }
    expect tab.is_visible("Cedar is the only one left in the running")
    expect tab.texts(css(".outcome .badge")) == ["Wins", "Wins", "Wins"]
    expect [1, 2, 3].map(n => tab.texts(css(".outcome:nth-child({n}) .costs li")).join(" "))
      == ["Acme would have led by 140.", "Bolt would have led by 80.", ""]
  })
}

test "dropping one of two winners leaves the other alone, and says that it would have tied"
    with test_tabs {
  play(() => {
    Team { id, rita, ann, .. } = weighting_team(support_minimum: 5)
    weigh(ann, id, [60, 10, 30])
    reveal_now(rita, id)
    tab = ann.open_tab("/shortlists/{id}")
    rita.send(dropping(rita, id, bolt))
    expect becomes_true(
      3s,
      () => tab.texts(css(".ranking li")) == [
        "1 Cedar 630",
        "Out Acme 730 Ruled out: Support 4, needs 5",
        "Out Bolt 630 Dropped: Withdrew its bid",
      ],
    )
    for part in [".overview", ".outcome"] {
      expect tab.texts(css("{part} .costs li"))
        == ["Acme would have led by 100.", "Bolt would have tied."]
    }

    expect tab.texts(css(".outcome .badge")) == ["Wins"] and tab.count(css(".totals mark")) == 2
  })
}

test "when the winner pulls out, the next one is chosen with no reason and no new round"
    with test_tabs {
  play(() => {
    Team { id, rita, ann, .. } = comparing_team()
    desk = rita.open_tab("/shortlists/{id}")
    drop_by_form(desk, "Cedar", "Withdrew its bid")
    shown = ann.send(Server.board.get(id))
    expect shown.stage is :comparing and shown.progress.round == 1
    expect rita.send(choosing(rita, id, cedar, "We insist.")) fails e
      and e.message == "Cedar is out of the running, so it can't be chosen."
    expect rita.send(choosing(rita, id, acme)) fails e and e.field == "reason"
    desk.click("Record the choice")
    expect desk.is_checked("Bolt")
      and desk.texts(css("fieldset .badge")) == ["Team's favorite", "Dropped"]
    desk.click("Record it")
    if each(false, true) {
      kill()
      start([])
    }

    tab = ann.open_tab("/shortlists/{id}")
    expect tab.is_visible("Bolt was chosen")
      and tab.has_text(css(".choice"), "It follows the combined weights.")
    expect tab.texts(css(".choice .dropped")) == ["Cedar was dropped: Withdrew its bid"]
    expect tab.texts(css(".ranking li"))
      == ["1 Bolt 1,970", "2 Acme 1,790", "Out Cedar 2,130 Dropped: Withdrew its bid"]
    expect tab.texts(css(".overview .costs li")) == ["Cedar would have led by 160."]
    expect tab.texts(css(".outcome h3")) == ["Acme", "Bolt", "Bolt"]
    expect tab.texts(css(".outcome .badge")) == ["Loses", "Wins", "Wins"]
    expect tab.texts(css(".explanation p")) == ["Prefers Acme to Bolt by 180, mostly for Price."]
    expect tab.texts(css(".lead.main b")) == ["+280"]
    expect [1, 2, 3].map(n => tab.texts(css(".outcome:nth-child({n}) .costs li")).join(" "))
      == ["", "", "Cedar would have led by 200."]
    expect tab.texts(css(".totals mark")) == ["770", "770", "610", "1,970"]
    for call in [dropping(rita, id, acme), returning(rita, id, cedar)] {
      expect rita.send(call) fails e and e.message == "The choice has been recorded, and is final."
    }
  })
}

test "a choice from a dialog that was opened before a return is refused" with test_tabs {
  has_heard = each(false, true)
  play(() => {
    Team { id, rita, .. } = weighed_team()
    first = rita.open_tab("/shortlists/{id}")
    drop_by_form(first, "Cedar", "Withdrew its bid")
    for label in ["Reveal the weights", "Reveal them", "Record the choice"] { first.click(label) }
    first.type("Reason (optional)", "It's the best that's left.")
    return_by_button(rita.open_tab("/shortlists/{id}"), "Cedar")
    if has_heard { test_tabs.wait(5s) }
    expect first.is_visible("Cedar is the team's favorite") == has_heard
    first.click("Record it")
    expect first.has_text(css("dialog form"), "changed")
    expect rita.send(Server.board.get(id)).choice is none
    expect becomes_true(30s, () => first.texts(css(".ranking li"))[0] == "1 Cedar 2,130")

    // Having been told, she can choose, and the record doesn't name a drop that was undone.
    for label in ["Cedar", "Record it"] { first.click(label) }
    expect first.is_visible("Cedar was chosen") and first.count(css(".choice .dropped")) == 0
  })
}
