import tasks
import test_tabs { css }
import server/scenarios { TestClient }
import ./helpers/couriers { Team, weighting_team }
import ./helpers/moves { first_save, member_id_of, points_of, reveal_now, weigh }
import ./main { play }
import ./team

with scenarios

test "weights have to cover every criterion, and add up to one hundred" {
  play(() => {
    Team { id, ann, .. } = weighting_team()
    expect weigh(ann, id, [50, 30, 19]) fails e
      and e.message == "Your points add up to 99, and they have to add up to 100."
    expect weigh(ann, id, [50, 30, 21]) fails e and e.message.contains("add up to 101")
    expect weigh(ann, id, [50, 50]) fails e and e.message == "Give a number for each criterion."
    expect weigh(ann, id, [25, 25, 25, 25]) fails e and e.kind is :invalid

    var negative = first_save(id, [100, 55, 77])
    negative.body = negative.body.replace(",77]", ",-55]")
    expect ann.send(negative) fails e and e.message == "Give a whole number from 0 to 100."
    expect points_of(ann, id) == [0, 0, 0]
  })
}

test "the researcher has no weights, and can't get rid of a member's" {
  play(() => {
    Team { id, rita, ann, .. } = weighting_team()
    expect weigh(rita, id, [50, 30, 20]) fails e and e.kind is :forbidden
    weigh(ann, id, [70, 10, 20])
    removal = Server.team.remove(id, member_id_of(rita, id, "Ann"))
    expect rita.send(removal) fails e
      and e.message == "Their weights are in, so they stay on the team."
    expect ann.send(Server.team.leave(id)) fails e and e.kind is :forbidden
    ann.send(Server.weighing.take_back(id, Seen.of(points_of(ann, id))))
    rita.send(removal)
  })
}

test "members who save at once each keep their own, and one of a member's two devices is refused" {
  play(() => {
    Team { id, ann, bo, .. } = weighting_team()
    senders = [copy bo, copy ann, copy ann]
    sent: List<List<Points>> = [[100, 0, 0], [0, 100, 0], [0, 0, 100]]
    simulate(only: [], () => {
      is_saved =
        tasks.map_index(3, at => senders[at].post_call(first_save(id, sent[at])).status() == 200)
      expect is_saved[0] and is_saved[1] != is_saved[2]
      expect points_of(bo, id) == sent[0]
        and points_of(ann, id) == sent[if is_saved[1] { 1 } else { 2 }]
    })
  })
}

test "weights are saved when they're sent again, even if the server crashed or its disk failed" {
  play(() => {
    Team { id, ann, .. } = weighting_team()
    same_call = ann.with_header("idempotency-key", "first-save")
    _ = simulate(() => same_call.post_call(first_save(id, [70, 10, 20])))
    _ = same_call.send(first_save(id, [70, 10, 20]))
    expect points_of(ann, id) == [70, 10, 20]
  })
}

// ## Through the page

test "a member sees their balance and their ranking as they spread their points" with test_tabs {
  play(() => {
    Team { id, ann, .. } = weighting_team()
    tab = ann.open_tab("/shortlists/{id}")
    expect tab.is_visible("100 points left") and tab.count(css(".ranking")) == 0
    tab.type("Price slider", "70")
    tab.type("Support points", "10")
    expect tab.value("Price points") == "70" and tab.value("Support slider") == "10"
    expect tab.is_visible("20 points left") and tab.is_disabled("Save my weights")
    tab.type("Speed points", "21")
    expect tab.is_visible("1 point too many") and tab.is_disabled("Save my weights")
    tab.type("Speed points", "20")
    expect tab.texts(css(".ranking .name")) == ["Acme", "Cedar", "Bolt"]
    expect tab.texts(css(".ranking .total")) == ["770", "630", "590"]
    expect tab.attribute(css(`[data-tip="Price: 9 × 70 = 630"]`), "style") == "width: 63%;"
    expect tab.attribute(css(`[data-tip="Speed: 20"]`), "style") == "width: 20%;"

    // They look at the facts again before they save.
    tab.click("Scores")
    tab.click("Your weights")
    expect tab.is_visible("All 100 spent, not saved yet")
    tab.click("Save my weights")
    expect tab.is_visible("All 100 saved") and tab.has_text(css(".callout"), "from 1 of 3.")
    expect points_of(ann, id) == [70, 10, 20]
    tab.click("Take back")
    expect tab.is_visible("100 points left") and tab.has_text(css(".callout"), "from 0 of 3.")
  })
}

test "points can be spread evenly or scaled, and are saved even if the reply is lost"
    with test_tabs {
  play(() => {
    Team { id, ann, .. } = weighting_team()
    tab = ann.open_tab("/shortlists/{id}")
    tab.click("Spread evenly")
    expect tab.value("Price points") == "34" and tab.value("Speed points") == "33"
    for (name, typed) in [("Price", "0"), ("Support", "80"), ("Speed", "80")] {
      tab.type("{name} points", typed)
    }

    tab.click("Scale to 100")
    expect tab.texts(css(".ranking .name")) == ["Bolt Tied", "Cedar Tied", "Acme"]
    expect tab.texts(css(".ranking .place")) == ["1", "1", "3"]

    tab.set_network(:lost_reply(1))
    tab.click("Save my weights")
    test_tabs.wait(45s)
    expect tab.is_visible("All 100 saved") and points_of(ann, id) == [0, 50, 50]
  })
}

test "the home screen reminds just the members whose weights aren't in" with test_tabs {
  play(() => {
    Team { id, rita, ann, bo, .. } = weighting_team()
    weigh(ann, id, [70, 10, 20])
    is_reminded = [rita, ann, bo].map(it => it.open_tab("/").is_visible("Waiting for your weights"))
    expect is_reminded == [false, false, true]
  })
}

test "a cleared field counts as 0, and a fraction is pointed out" with test_tabs {
  play(() => {
    Team { id, ann, .. } = weighting_team()
    tab = ann.open_tab("/shortlists/{id}")
    tab.type("Price points", "")
    tab.type("Support points", "0.5")
    tab.type("Speed points", "100")
    tab.click("Save my weights")
    expect tab.count(css(".field-error")) == 1 and points_of(ann, id) == [0, 0, 0]
    tab.type("Support points", "0")
    tab.click("Save my weights")
    expect points_of(ann, id) == [0, 0, 100]
  })
}

test "scaling doesn't turn 150 points into none" with test_tabs {
  play(() => {
    Team { id, ann, .. } = weighting_team()
    tab = ann.open_tab("/shortlists/{id}")
    for (name, typed) in [("Price", "150"), ("Support", "30"), ("Speed", "20")] {
      tab.type("{name} points", typed)
    }

    expect not tab.is_visible("Scale to 100") and not tab.is_visible("50 points left")
    tab.type("Price points", "75")
    tab.click("Scale to 100")
    expect tab.value("Price points") == "60"
  })
}

test "an entry that isn't a number of points is pointed out, and nothing is worked out from it"
    with test_tabs {
  play(() => {
    Team { id, ann, .. } = weighting_team()
    weigh(ann, id, [0, 0, 100])
    tab = ann.open_tab("/shortlists/{id}")
    for typed in ["101", "33.3", "-5", "40%", "ten"] {
      for others in ["0", "60", "100"] {
        tab.type("Price points", typed)
        tab.type("Speed points", others)
        expect tab.texts(css(".balance")) == ["Price needs a whole number from 0 to 100"]
        expect tab.texts(css(".weighing footer button")) == ["Take back", "Save my weights"]
        expect tab.count(css(".ranking")) == 0
      }
    }
  })
}

test "a member whose save arrives after the reveal is told that it didn't count" with test_tabs {
  play(() => {
    Team { id, rita, ann, bo, .. } = weighting_team()
    weigh(ann, id, [70, 10, 20])
    tab = bo.open_tab("/shortlists/{id}")
    tab.click("Spread evenly")
    tab.set_network(:late_request(5s))
    tab.click("Save my weights")
    reveal_now(rita, id)
    expect test_tabs.becomes_true(20s, () => tab.screen().contains("Weighting has closed"))
    tab.set_network(:ok)
    test_tabs.wait(30s)  // so that every try at the save has arrived
    expect points_of(bo, id) == [0, 0, 0]
  })
}
