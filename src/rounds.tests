// Weights that are carried over from one round to the next. The totals are worked out beside
// `weighed_team`.
import calls { Edit, Seen }
import tasks
import test_tabs { BrowserTab, css }
import server/scenarios { TestClient, kill, start }
import ./account { joined, signed_in }
import ./helpers/couriers { Team, scored_shortlist, second_round_team, weigh_and_reveal }
import ./helpers/moves {
  dropping, lock_scores, member_id_of, points_of, reopen_now, seen_now, weigh,
}
import ./helpers/screens { count_shown, file_of, marks_shown, press_download, question_before }
import ./main { play }
import ./shortlists
import ./stages
import ./team
import ./weighing

with scenarios
with test_tabs

fn are_reminded(members: [TestClient]) -> List<Bool> {
  members.map(member => {
    tab = member.open_tab("/")
    is_reminded = tab.is_visible("Waiting for your weights")
    tab.close()
    is_reminded
  })
}

const saving_keeps_them = "Your points are carried over from an earlier round. Saving keeps the points shown here, and counts you as having weighed in."

test "a new round waits for everyone again, and their earlier weights are still in" {
  set_time_limit(2m)
  play(() => {
    Team { id, rita, ann, bo, cy } = second_round_team()
    members: List<TestClient> = [copy ann, copy bo, copy cy]
    for client in members + [copy rita] {
      tab = client.open_tab("/shortlists/{id}?tab=team")
      expect count_shown(tab) == "Round 2. Weights are in from 0 of 3, with 3 carried over."
      expect marks_shown(tab) == ["Carried over", "Carried over", "Carried over"]
      expect tab.count(css(".team button")) == 0
      tab.close()
    }

    expect are_reminded(members) == [true, true, true]

    phone = ann.open_tab("/shortlists/{id}")
    expect phone.is_visible(saving_keeps_them) and phone.is_visible("All 100 carried over")
    phone.click("Save my weights")
    expect not phone.is_visible(saving_keeps_them) and phone.is_visible("All 100 saved")
    expect count_shown(phone) == "Round 2. Weights are in from 1 of 3, with 2 carried over."
    expect points_of(ann, id) == [70, 10, 20]
    phone.close()

    kill()
    start([])
    expect are_reminded(members) == [false, true, true]
    expect rita.send(Server.team.remove(id, member_id_of(rita, id, "Bo"))) fails e
      and e.message == "Their weights are in, so they stay on the team."
    expect file_of(bo, id).ends_with("Favorite\r\nBo,10,30,60,510,770,690,Bolt\r\n")

    desk = rita.open_tab("/shortlists/{id}")
    expect count_shown(desk) == "Round 2. Weights are in from 1 of 3, with 2 carried over."
    expect question_before(desk, "Reveal the weights")
      == "Weights are carried over for Bo and Cy, so their earlier weights will count."
    desk.click("Reveal them")
    expect desk.texts(css(".ranking li"))[0] == "1 Cedar 2,130"
    expect desk.is_visible("300 points from 3 people.")

    desk.click("Team")
    expect marks_shown(desk) == ["Weights in", "Carried over", "Carried over"]
    expect are_reminded(members) == [false, false, false]
  })
}

test "any save counts in its own round, and in no later one" {
  set_time_limit(2m)
  play(() => {
    Team { id, rita, ann, bo, cy } = second_round_team()
    weigh(ann, id, [70, 10, 20])
    weigh(bo, id, [0, 0, 100])
    cy.send(Server.weighing.take_back(id, Seen.of(points_of(cy, id))))
    desk = rita.open_tab("/shortlists/{id}")
    expect count_shown(desk) == "Round 2. Weights are in from 2 of 3."
    expect marks_shown(desk) == ["Weights in", "Weights in", "No weights"]
    expect question_before(desk, "Reveal the weights") == "This closes weighting without Cy."
    desk.click("Cancel")

    weigh(cy, id, [20, 70, 10])
    test_tabs.wait(2s)
    expect question_before(desk, "Reveal the weights")
      == "Everyone has weighed in. The whole team will see the results."
    desk.click("Reveal them")
    ranking: List<Text> = ["1 Bolt 2,100", "2 Cedar 2,040", "3 Acme 1,780"]
    expect desk.texts(css(".ranking li")) == ranking

    for label in ["Another round", "Reopen weighting"] { desk.click(label) }
    expect count_shown(desk) == "Round 3. Weights are in from 0 of 3, with 3 carried over."
    for label in ["Reveal the weights", "Reveal them"] { desk.click(label) }
    expect desk.texts(css(".ranking li")) == ranking
  })
}

test "the question names both those with no weights and those who are carried over" {
  play(() => {
    Team { id, rita, cy, .. } = second_round_team()
    cy.send(Server.weighing.take_back(id, Seen.of(points_of(cy, id))))
    expect question_before(rita.open_tab("/shortlists/{id}"), "Reveal the weights")
      == "This closes weighting without Cy. Weights are carried over for Ann and Bo, so their earlier weights will count."
  })
}

test "if a member who is carried over races the reveal, either they or the researcher is told" {
  play(() => {
    Team { id, rita, bo, .. } = second_round_team()
    revealing = Server.stages.reveal_weights(id, seen_now(rita, id))
    saving = Server.weighing.save(id, Edit.of(points_of(bo, id), [0, 0, 100]))
    simulate(only: [], () => {
      replies = tasks.map_index(2, at => {
        if at == 0 { rita.post_call(revealing) } else { bo.post_call(saving) }
      })

      expect replies.count(reply => reply.status() == 200) == 1
    })
  })
}

test "a member who is carried over takes their weights back to leave, and isn't counted" {
  play(() => {
    Team { id, rita, cy, .. } = second_round_team()
    expect cy.send(Server.team.leave(id)) fails e
      and e.message == "You can't leave while your weights are in."
    cy.open_tab("/shortlists/{id}").click("Take back")
    cy.send(Server.team.leave(id))

    desk = rita.open_tab("/shortlists/{id}")
    expect count_shown(desk) == "Round 2. Weights are in from 0 of 2, with 2 carried over."
    expect desk.texts(css(".gone li > div")) == ["Cy Left in round 2 · cy@example.com"]
    for label in ["Reveal the weights", "Reveal them"] { desk.click(label) }
    expect desk.texts(css(".ranking li")) == ["1 Bolt 1,360", "2 Cedar 1,320", "3 Acme 1,280"]
    expect desk.texts(css(".explanation p")) == ["Prefers Acme to Bolt by 180, mostly for Price."]
  })
}

test "calling off is out of date after a member's first save of the round, but not their second" {
  play(() => {
    Team { id, rita, ann, bo, .. } = second_round_team()
    before_first = Server.stages.call_off(id, seen_now(rita, id))
    weigh(ann, id, [70, 10, 20])
    expect rita.send(before_first) fails e and e.code == "changed_elsewhere"
    before_second = Server.stages.call_off(id, seen_now(rita, id))
    weigh(ann, id, [0, 0, 100])
    rita.send(before_second)

    expect marks_shown(rita.open_tab("/shortlists/{id}?tab=team"))
      == ["Weights in", "Carried over", "Carried over"]
    expect are_reminded([copy bo]) == [false]
    expect file_of(bo, id).ends_with("Cedar,6,9,6,In the running\r\n")
  })
}

test "a copy starts from its first round, with nothing carried over" {
  play(() => {
    Team { id, rita, bo, .. } = second_round_team()
    rita.send(Server.stages.call_off(id, seen_now(rita, id)))
    copy_id = rita.send(Server.shortlists.start_again(id))
    bo.send(Server.team.accept(copy_id))
    lock_scores(rita, copy_id)
    desk = rita.open_tab("/shortlists/{copy_id}")
    expect count_shown(desk) == "Weights are in from 0 of 1."
    expect marks_shown(desk) == ["No weights"]
  })
}

test "the question and the record give an address beside a name that could be mistaken" {
  play(() => {
    rita = joined("Rita", called: "Combined")
    id = scored_shortlist(rita)
    weigh_and_reveal(rita, id, [("ann", "Ann"), ("bo", "Ann"), ("cy", "Cy")])
    reopen_now(rita, id)
    weigh(signed_in("cy"), id, [20, 70, 10])
    rita.send(Server.team.invite(id, ["di@example.com"]))

    desk = rita.open_tab("/shortlists/{id}")
    expect question_before(desk, "Reveal the weights")
      == "This closes weighting without di@example.com. Weights are carried over for Ann (ann@example.com) and Ann (bo@example.com), so their earlier weights will count."
    for label in ["Reveal them", "Record the choice", "Record it"] { desk.click(label) }
    expect desk.is_visible("Cedar was chosen")
    expect desk.has_text(css(".choice"), "Recorded by Combined (rita@example.com) on")
    expect desk.texts(css(".totals .who"))
      == ["Ann (ann@example.com)", "Ann (bo@example.com)", "Cy", "Combined"]
    expect desk.texts(css(".totals .team-row")) == ["Combined"]
  })
}

test "a drop leaves weights carried over, and so does typing that isn't saved" {
  play(() => {
    Team { id, rita, cy, .. } = second_round_team()
    rita.send(dropping(rita, id, 2, "Withdrew\u{202e}"))
    phone = cy.open_tab("/shortlists/{id}")
    expect count_shown(phone) == "Round 2. Weights are in from 0 of 3, with 3 carried over."
    expect phone.is_visible("All 100 carried over")
    expect phone.texts(css(".ranking li"))
      == ["1 Bolt 610", "2 Acme 510", "Out Cedar 810 Dropped: Withdrew"]

    phone.type("Price points", "30")
    phone.type("Support points", "60")
    expect phone.is_visible("All 100 spent, not saved yet")
    expect press_download(phone).ends_with("\r\nCy,20,70,10,510,610,810,Bolt\r\n")
  })
}
