import tasks
import test_tabs { css }
import server/scenarios { TestClient }
import ../share/sheet { Name }
import ../share/visible { Gap, Unseen }
import ./account { joined }
import ./helpers/couriers { scored_shortlist }
import ./helpers/moves { add_scored, lock_scores, seated, set_minimums, setting_minimum, sheet_of }
import ./main { play }
import ./shortlists
import ./state { Details }

with scenarios

test "scores stay with their criteria, even from a form that was opened before those changed" {
  play(() => {
    rita = joined("Rita")
    id = scored_shortlist(rita)
    earlier = sheet_of(rita, id)
    rita.send(Server.scoring.remove_criterion(id, Seen.of(earlier.criteria[1])))
    expect sheet_of(rita, id).scores() == [[9, 5], [5, 9], [6, 6]]

    rita.send(Server.scoring.add_criterion(id, Criterion { name: "Reach" }))
    rita.send(Server.scoring.add_candidate(id, Candidate { ..earlier.candidates[0], name: "Dart" }))
    dart = copy sheet_of(rita, id).candidates[3]
    expect dart.ratings.map(it => it.score) == [some(9), some(5), none]
    expect dart.id != earlier.candidates[0].id
  })
}

test "a screen that's out of date can't overwrite or remove a candidate" {
  play(() => {
    rita = joined("Rita")
    id = scored_shortlist(rita)
    acme = copy sheet_of(rita, id).candidates[0]
    _ = rita.send(Server.scoring.edit_candidate(id, acme.id, Edit.of(acme, Candidate {
      ..acme,
      note: "New",
    })))

    late = Edit.of(acme, Candidate { ..acme, note: "Old" })
    expect rita.send(Server.scoring.edit_candidate(id, acme.id, late)) fails e
      and e.code == "changed_elsewhere"
    expect rita.send(Server.scoring.remove_candidate(id, Seen.of(acme))) fails e
      and e.code == "changed_elsewhere"
  })
}

test "an edit can't change a candidate's id, or move its scores to other criteria" {
  play(() => {
    rita = joined("Rita")
    id = scored_shortlist(rita)
    acme = copy sheet_of(rita, id).candidates[0]
    for forged in [
      Candidate { ..acme, id: "other" },
      Candidate { ..acme, ratings: acme.ratings.reversed() },
    ] {
      expect rita.send(Server.scoring.edit_candidate(id, acme.id, Edit.of(acme, forged))) fails e
        and e.kind is :invalid
    }
  })
}

test "names are distinct, whatever their case" {
  play(() => {
    rita = joined("Rita")
    id = scored_shortlist(rita)
    expect add_scored(rita, id, " ACME", []) fails e
      and e.message == "There's already a candidate called ACME."
    expect rita.send(Server.scoring.add_criterion(id, Criterion { name: "price" })) fails e
      and e.message == "There's already a criterion called price."
  })
}

test "a doubled space doesn't make a new name, and a zero-width space isn't one" {
  play(() => {
    rita = joined("Rita")
    id = scored_shortlist(rita)
    add_scored(rita, id, "Dart Ltd", [])
    expect add_scored(rita, id, each("Dart  Ltd", "\u{200b}"), []) fails e and e.field == "name"
  })
}

type Naming = add_criterion | edit_criterion | add_candidate | edit_candidate

fn give_name(researcher: TestClient, id: Str, how: Naming, name: Name) {
  sheet = sheet_of(researcher, id)
  (price, acme) = (sheet.criteria[0], sheet.candidates[0])
  match how {
    :add_criterion => researcher.send(Server.scoring.add_criterion(id, Criterion { name }))
    :add_candidate => add_scored(researcher, id, name, [])
    :edit_criterion => {
      change = Edit.of(price, Criterion { ..price, name })
      _ = researcher.send(Server.scoring.edit_criterion(id, price.id, change))
    }
    :edit_candidate => {
      change = Edit.of(acme, Candidate { ..acme, name })
      _ = researcher.send(Server.scoring.edit_candidate(id, acme.id, change))
    }
  }
}

test "every name can be seen, and told from the others" (how: Naming, unseen: Unseen, gap: Gap) {
  set_time_limit(2m)
  play(() => {
    rita = joined("Rita")
    id = scored_shortlist(rita)
    give_name(rita, id, :add_criterion, "Café Sol")
    give_name(rita, id, :add_candidate, "Café Sol")
    for name in [
      "Café {gap.text}Sol",
      "CAFE{unseen.text}\u{301}{gap.text}SOL",
      "{unseen.text}{gap.text}Café Sol",
      "\u{200b}{gap.text}{unseen.text}",
    ] {
      expect give_name(rita, id, how, name) fails e and e.field == "name"
    }

    give_name(rita, id, how, "Café{gap.text}Sol{unseen.text} 2")
  })
}

test "a sheet stops at 8 criteria and 12 candidates, even if they're added at once" {
  play(() => {
    rita = joined("Rita")
    id = scored_shortlist(rita)
    _ = tasks.map_index(6, n => rita.post_call(Server.scoring.add_criterion(id, Criterion {
      name: "{n}",
    })))

    for n in 4..=12 { add_scored(rita, id, "{n}", []) }
    expect sheet_of(rita, id).criteria.size == 8
    expect add_scored(rita, id, "13", []) fails e
      and e.message == "A shortlist can have up to 12 candidates."
  })
}

test "only the researcher sets minimums, from 1 to 10, and they lock with the scores" {
  play(() => {
    rita = joined("Rita")
    id = scored_shortlist(rita)
    ann = seated(rita, id, "Ann")
    set_minimums(rita, id, [6, 5, 6])
    expect lock_scores(rita, id) fails e and e.message.starts_with("Only one candidate meets")
    for typed in ["0", "11", "5.5"] {
      var call = setting_minimum(rita, id, 1, 7)
      call.body = call.body.replace(`"minimum":7`, `"minimum":` + typed)

      // The page never sends a fraction, so the server takes that for another release's page.
      reply = rita.post_call(call)
      expect reply.status() == 400
        and reply.contains(if typed == "5.5" { "out_of_date" } else { "from 1 to 10" })
    }

    expect ann.send(setting_minimum(ann, id, 1, 7)) fails e and e.kind is :forbidden

    _ = rita.send(setting_minimum(rita, id, 0, none))
    acme = copy sheet_of(rita, id).candidates[0]
    var unscored = copy acme
    unscored.ratings[2].score = none
    _ = rita.send(Server.scoring.edit_candidate(id, acme.id, Edit.of(acme, unscored)))
    expect sheet_of(ann, id).missed_minimums(unscored) == [1]
    expect lock_scores(rita, id) fails e and e.message == "Fill in 1 missing score."
    _ = rita.send(Server.scoring.edit_candidate(id, acme.id, Edit.of(unscored, acme)))
    lock_scores(rita, id)

    for (at, minimum) in [(1, some(4)), (0, some(4)), (1, none)] {
      expect rita.send(setting_minimum(rita, id, at, minimum)) fails e
        and e.message.starts_with("Weighting has opened")
    }

    expect sheet_of(ann, id).criteria.map(it => it.minimum) == [none, some(5), some(6)]
    expect sheet_of(ann, id).scores() == [[9, 4, 5], [5, 6, 9], [6, 9, 6]]
  })
}

// ## Through the page

test "the team sees the minimums, and each score that misses one" with test_tabs {
  play(() => {
    rita = joined("Rita")
    id = scored_shortlist(rita)
    ann = seated(rita, id, "Ann")
    desk = rita.open_tab("/shortlists/{id}")
    for (name, minimum) in [("Price", "6"), ("Support", "5"), ("Speed", "6")] {
      desk.click("Edit {name}")
      for typed in ["0", "11", "5.5", minimum] {
        desk.type("Minimum score (optional)", typed)
        desk.click("Save")
        expect desk.count(css(".field-error")) == if typed == minimum { 0 } else { 1 }
      }
    }

    phone = ann.open_tab("/shortlists/{id}")
    expect phone.texts(css(".scores thead th"))
      == ["Candidate", "Price (minimum 6)", "Support (minimum 5)", "Speed (minimum 6)"]
    expect phone.texts(css(".scores .cell:has(.danger)")) == [
      "4 Below minimum Acme fact 2",
      "5 Below minimum Acme fact 3",
      "5 Below minimum Bolt fact 1",
    ]
    expect phone.texts(css(".scores .why-out"))
      == ["Ruled out: Support 4, needs 5; Speed 5, needs 6", "Ruled out: Price 5, needs 6"]
    expect desk.is_disabled("Open weighting") and desk.has_text(css(".callout"), "Only one")

    desk.click("Edit Price")
    desk.type("Minimum score (optional)", "")
    for label in ["Save", "Open weighting", "Lock the scores"] { desk.click(label) }
    phone.reload()
    expect phone.texts(css(".slider .minimum"))
      == ["Minimum 5, missed by Acme (4)", "Minimum 6, missed by Acme (5)"]
  })
}

test "removing a criterion puts those that it ruled out back in the running" with test_tabs {
  play(() => {
    rita = joined("Rita")
    id = scored_shortlist(rita)
    set_minimums(rita, id, [6, none, 6])
    tab = rita.open_tab("/shortlists/{id}")
    for label in ["Edit Price", "Remove", "Remove it"] { tab.click(label) }
    expect tab.texts(css(".scores .why-out")) == ["Ruled out: Speed 5, needs 6"]
    for label in ["Edit Speed", "Remove", "Remove it"] { tab.click(label) }
    expect tab.count(css(".scores .why-out")) == 0 and tab.texts(css(".score")) == ["4", "6", "9"]
  })
}

test "the researcher adds a candidate, mends a bad score and fills in a blank one" with test_tabs {
  play(() => {
    rita = joined("Rita")
    tab = rita.open_tab(
      "/shortlists/{rita.send(Server.shortlists.start(Details { title: "Vans" }))}"
    )
    expect tab.is_visible("No candidates yet.")
    tab.click("Add candidate")
    tab.type("Name", "Acme")
    tab.type("Price score", "11")
    tab.type("Price evidence", "$4 a parcel")
    tab.type("Speed score", "0")
    tab.click("Add")
    expect tab.is_visible("Give a whole score from 0 to 10.")
    tab.type("Price score", "9")
    tab.click("Add")
    expect tab.texts(css(".score")) == ["9", "No score", "0"] and tab.is_visible("$4 a parcel")
    expect tab.attribute(css(".criterion-0 .gauge span"), "style") == "width: 90%;"

    tab.click("Edit Acme")
    tab.type("Support score", "4")
    tab.click("Save")
    expect tab.texts(css(".score")) == ["9", "4", "0"]
  })
}

test "the table follows as criteria and candidates come and go" with test_tabs {
  play(() => {
    rita = joined("Rita")
    tab = rita.open_tab("/shortlists/{scored_shortlist(rita)}")
    expect tab.texts(css(".score")).join(" ") == "9 4 5 5 6 9 6 9 6"
    for name in ["Support", "Bolt"] {
      tab.click("Edit {name}")
      tab.click("Remove")
      tab.click("Remove it")
    }

    tab.click("Edit Price")
    tab.type("Name", "Cost")
    tab.click("Save")
    tab.click("Add criterion")
    tab.type("Name", "cost")
    tab.click("Add")
    expect tab.is_visible("There's already a criterion called cost.")
    tab.type("Name", "Reach")
    tab.click("Add")
    expect tab.texts(css(".scores thead th")) == ["Candidate", "Cost", "Speed", "Reach", "Edit"]
    expect tab.texts(css(".scores strong")) == ["Acme", "Cedar"]
    expect tab.texts(css(".score")) == ["9", "5", "No score", "6", "6", "No score"]
  })
}

test "a candidate's scores are still there if its dialog was closed by a slip" with test_tabs {
  play(() => {
    rita = joined("Rita")
    tab = rita.open_tab("/shortlists/{scored_shortlist(rita)}")
    tab.click("Add candidate")
    tab.type("Name", "Dart")
    tab.type("Support score", "7")
    tab.type("Support evidence", "Open all night")
    tab.press("escape")
    tab.click("Add candidate")
    expect tab.value("Support evidence") == "Open all night"
    tab.click("Add")
    expect tab.texts(css(".score"))[9..] == ["No score", "7", "No score"]
    tab.click("Add candidate")
    expect tab.value("Name") == ""
  })
}
