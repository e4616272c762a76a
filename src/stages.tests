import calls { Edit }
import tasks
import test_tabs { becomes_true, css }
import server/scenarios { TestClient, kill, start }
import ../share/sheet { Candidate, Criterion }
import ./account { joined }
import ./helpers/couriers { Team, comparing_team, scored_shortlist, weighting_team }
import ./helpers/moves {
  add_scored, basis_now, choosing, first_save, lock_scores, reopen_now, reveal_now, seated,
  seen_now, sheet_of, weigh,
}
import ./main { play }
import ./scoring
import ./shortlists { Details }
import ./state { Stage }

with scenarios

fn expect_no_edits(client: TestClient, id: Str, message: Str) {
  sheet = sheet_of(client, id)
  (price, acme, details) = (sheet.criteria[0], sheet.candidates[0], Details { title: "Couriers" })
  replies = [
    client.post_call(Server.scoring.add_criterion(id, Criterion { name: "Reach" })),
    client.post_call(Server.scoring.edit_criterion(id, price.id, Edit.of(price, price))),
    client.post_call(Server.scoring.remove_criterion(id, Seen.of(price))),
    client.post_call(Server.scoring.add_candidate(id, Candidate { ..acme, name: "Dart" })),
    client.post_call(Server.scoring.edit_candidate(id, acme.id, Edit.of(acme, acme))),
    client.post_call(Server.scoring.remove_candidate(id, Seen.of(acme))),
    client.post_call(Server.shortlists.rename(id, Edit.of(details, details))),
    client.post_call(Server.shortlists.delete(id, Seen.of(sheet))),
    client.post_call(Server.stages.open_weighting(id, Seen.of(sheet))),
  ]

  for reply in replies { expect reply.status() == 403 and reply.contains(message) }
}

test "a member can never change the scores, and the researcher can't once weighting has opened" {
  play(() => {
    rita = joined("Rita")
    id = scored_shortlist(rita)
    expect_no_edits(seated(rita, id, "Ann"), id, "Only the researcher can do that.")
    lock_scores(rita, id)
    expect_no_edits(rita, id, "Weighting has opened")
  })
}

test "weighting doesn't open while a score is missing" {
  play(() => {
    rita = joined("Rita")
    id = scored_shortlist(rita)
    add_scored(rita, id, "Dart", [5])
    expect lock_scores(rita, id) fails e and e.message == "Fill in 2 missing scores."
  })
}

test "if an edit races the lock, just one of them is saved" {
  play(() => {
    rita = joined("Rita")
    id = scored_shortlist(rita)
    sheet = sheet_of(rita, id)
    racing = [
      Server.stages.open_weighting(id, Seen.of(sheet)),
      Server.scoring.remove_candidate(id, Seen.of(sheet.candidates[0])),
    ]

    simulate(only: [], () => {
      replies = tasks.map_index(2, at => rita.post_call(racing[at]))
      expect replies.count(reply => reply.status() == 200) == 1
    })
  })
}

test "only the researcher reveals the weights, which are then fixed until another round" {
  play(() => {
    Team { id, rita, ann, bo, .. } = weighting_team()
    expect reveal_now(rita, id) fails e and e.message == "Nobody's weights are in yet."
    weigh(ann, id, [70, 10, 20])
    expect reveal_now(ann, id) fails e and e.kind is :forbidden
    reveal_now(rita, id)
    expect weigh(bo, id, [0, 0, 100]) fails e and e.message.starts_with("Weighting has closed")

    reopening = Server.stages.reopen_weighting(id, seen_now(rita, id))
    expect ann.send(reopening) fails e and e.kind is :forbidden
    rita.send(reopening)
    expect bo.send(Server.board.get(id)).results is none
    expect_no_edits(rita, id, "Weighting has opened")
    weigh(bo, id, [0, 0, 100])
    reveal_now(rita, id)
    expect bo.send(Server.board.get(id)).results?.combined == some([70, 10, 120])
    expect rita.send(reopening) fails e and e.code == "changed_elsewhere"
  })
}

test "if a late member races the reveal, either they or the researcher is told" {
  play(() => {
    Team { id, rita, ann, bo, .. } = weighting_team()
    weigh(ann, id, [70, 10, 20])
    revealing = Server.stages.reveal_weights(id, seen_now(rita, id))
    simulate(only: [], () => {
      replies = tasks.map_index(2, at => {
        if at == 0 { rita.post_call(revealing) } else { bo.post_call(first_save(id, [0, 0, 100])) }
      })

      expect replies.count(reply => reply.status() == 200) == 1
    })
  })
}

test "the choice is the researcher's, comes after the results that they saw, and is final" {
  play(() => {
    Team { id, rita, ann, .. } = comparing_team()
    first_round = choosing(rita, id, 2)
    expect ann.send(first_round) fails e and e.message == "Only the researcher can do that."
    expect rita.send(
      Server.stages.record_choice(id, basis_now(rita, id), "Zed", "Why not?")
    ) fails e and e.message == "Choose one of the candidates."
    reopen_now(rita, id)
    expect rita.send(choosing(rita, id, 2)) fails e and e.message == "Weighting is still open."
    reveal_now(rita, id)
    expect rita.send(first_round) fails e and e.code == "changed_elsewhere"

    rita.send(choosing(rita, id, 2))
    kill()
    start([])
    for call in [
      choosing(rita, id, 0, "Cheaper"),
      Server.stages.reopen_weighting(id, seen_now(rita, id)),
    ] {
      expect rita.send(call) fails e and e.message == "The choice has been recorded, and is final."
    }

    expect weigh(ann, id, [0, 0, 100]) fails e and e.kind is :forbidden
    expect ann.send(Server.board.get(id)).choice is some(choice)
      and choice.candidate == "Cedar"
      and choice.follows_weights
  })
}

test "a candidate that's ruled out can't be chosen, even with a reason" {
  play(() => {
    Team { id, rita, .. } = comparing_team(support_minimum: 5)
    expect rita.send(choosing(rita, id, 0, each("", "It's the cheapest."))) fails e
      and e.message == "Acme is out of the running, so it can't be chosen."
  })
}

test "the best in the running needs no reason, though one that's ruled out has a higher total" {
  play(() => {
    Team { id, rita, ann, .. } = weighting_team(support_minimum: 5)
    weigh(ann, id, [70, 10, 20])
    reveal_now(rita, id)
    expect rita.send(choosing(rita, id, 1)) fails e and e.field == "reason"
    rita.send(choosing(rita, id, 2))
    shown = ann.send(Server.board.get(id))
    expect shown.choice?.follows_weights == true and shown.results?.winners == some([2])
    expect shown.standings == [:ruled_out([1]), :running, :running]
  })
}

test "a zero-width space isn't a reason to go against the weights" {
  play(() => {
    Team { id, rita, .. } = comparing_team()
    expect rita.send(choosing(rita, id, 1, "\u{200b}")) fails e and e.field == "reason"
  })
}

test "if the choice races another round and calling off, just one of them is saved" {
  play(() => {
    Team { id, rita, .. } = comparing_team()
    seen = seen_now(rita, id)
    racing = [
      (choosing(rita, id, 2), Stage.decided),
      (Server.stages.reopen_weighting(id, seen), Stage.weighting),
      (Server.stages.call_off(id, seen), Stage.called_off),
    ]

    simulate(only: [], () => {
      is_saved = tasks.map_index(3, at => rita.post_call(racing[at].0).status() == 200)
      stage = rita.send(Server.board.get(id)).stage
      expect stage is not :comparing
      for at in 0..3 { expect is_saved[at] == (stage == racing[at].1) }
    })
  })
}

// ## Through the page

test "the researcher is told what's missing, and then locks the scores" with test_tabs {
  play(() => {
    rita = joined("Rita")
    id = rita.send(Server.shortlists.start(Details { title: "Couriers" }))
    add_scored(rita, id, "Acme", [1, 2, 3])
    tab = rita.open_tab("/shortlists/{id}")
    expect tab.is_disabled("Open weighting")
      and tab.has_text(css(".callout"), "Add at least two candidates.")
    tab.click("Add candidate")
    tab.type("Name", "Bolt")
    for name in ["Price", "Support", "Speed"] { tab.type("{name} score", "5") }
    tab.click("Add")
    tab.click("Open weighting")
    tab.click("Lock the scores")
    expect tab.texts(css(".stepper [aria-current] b")) == ["Weighting"]
    tab.click(test_tabs.role(:tab, "Scores"))
    expect tab.count(css(".score")) == 6 and not tab.is_visible("Edit Acme")
  })
}

test "a choice against the weights needs a reason, and the team is shown both" with test_tabs {
  play(() => {
    Team { id, rita, ann, .. } = comparing_team()
    (desk, phone) = (rita.open_tab("/shortlists/{id}"), ann.open_tab("/"))
    desk.click("Record the choice")
    expect desk.is_checked("Cedar")
    desk.click("Bolt")
    desk.click("Record it")
    expect desk.is_visible("That isn't the team's favorite, so tell them why.")
    desk.type("Why go against the weights?", "Cedar withdrew its quote.")
    desk.press("escape")
    desk.click("Record the choice")
    desk.click("Record it")
    desk.reload()
    expect desk.screen().split_text("Cedar withdrew").list().size == 2  // No draft is left over.

    expect becomes_true(3s, () => phone.is_visible("Bolt was chosen"))
    phone.visit("/shortlists/{id}")
    expect phone.is_visible("Bolt was chosen") and phone.is_visible("Cedar withdrew its quote.")
    expect phone.is_visible("It goes against the combined weights.")
    expect phone.is_visible("Cedar is the team's favorite")
  })
}
