// The file that site/src/download.stet saves. The totals are worked out beside `weighed_team`.
import calls { Edit, Seen }
import csv
import test_tabs { BrowserTab, css }
import server/scenarios { TestClient }
import ../share/labels { matching_names }
import ../share/points { Points }
import ../share/sheet { Candidate, Criterion, max_candidates, max_criteria }
import ../share/visible { Gap, Unseen }
import ./account { joined, signed_in }
import ./board
import ./helpers/couriers {
  Team, comparing_team, scored_shortlist, weigh_and_reveal, weighed_team, weighting_team,
}
import ./helpers/moves {
  add_scored, change_candidate, choosing, dropping, lock_scores, member_id_of, points_of,
  reopen_now, reveal_now, seated, seen_now, sheet_of, weigh,
}
import ./helpers/screens { file_of, press_download }
import ./main { play }
import ./scoring
import ./shortlists { Details }
import ./stages
import ./team
import ./weighing

with scenarios
with test_tabs

fn as_file(lines: Str) -> Text { "{lines}\n".replace("\n", "\r\n") }

fn weights_lines(file: Str) -> List<Text> {
  block = file.cut_text("\r\n\r\nWeights,").1 else return []
  block.lines()[1..].map(line => Text(line))
}

test "after the reveal, the researcher and a member get the same file, and nothing changes" {
  play(() => {
    Team { id, rita, bo, .. } = comparing_team()
    before = rita.send(Server.board.get(id))
    for client in [copy rita, bo] {
      expect file_of(client, id) == as_file("""
        Shortlist,Couriers
        Stage,Comparing

        Candidate,Price,Support,Speed,Standing
        Acme,9,4,5,In the running
        Bolt,5,6,9,In the running
        Cedar,6,9,6,In the running

        Weights,Price,Support,Speed,Acme,Bolt,Cedar,Favorite
        Ann,70,10,20,770,590,630,Acme
        Bo,10,30,60,510,770,690,Bolt
        Cy,20,70,10,510,610,810,Cedar
        Combined,100,110,90,1790,1970,2130,Cedar
        """)
    }

    expect rita.send(Server.board.get(id)) == before
  })
}

test "a decided shortlist's file has the choice, and says who is out and why" {
  play(() => {
    Team { id, rita, ann, .. } = comparing_team(support_minimum: 5)
    rita.send(dropping(rita, id, 2, "Withdrew its bid"))
    rita.send(choosing(rita, id, 1, `Fast, and "good enough"`))
    expect file_of(ann, id) == as_file("""
      Shortlist,Couriers
      Stage,Decided
      Choice,Bolt,"Fast, and \"\"good enough\"\"\"

      Candidate,Price,Support (minimum 5),Speed,Standing
      Acme,9,4,5,"Ruled out: Support 4, needs 5"
      Bolt,5,6,9,In the running
      Cedar,6,9,6,Dropped: Withdrew its bid

      Weights,Price,Support,Speed,Acme (out),Bolt,Cedar (out),Favorite
      Ann,70,10,20,770,590,630,Bolt
      Bo,10,30,60,510,770,690,Bolt
      Cy,20,70,10,510,610,810,Bolt
      Combined,100,110,90,1790,1970,2130,Bolt
      """)
  })
}

test "a choice with no reason has no cell for one" {
  play(() => {
    Team { id, rita, .. } = comparing_team()
    rita.send(choosing(rita, id, 2, " "))
    expect file_of(rita, id).lines()[2] == "Choice,Cedar"
  })
}

test "tied favorites share a cell, and a member with no weights has no row" {
  play(() => {
    Team { id, rita, ann, bo, .. } = weighting_team(support_minimum: 5)
    weigh(ann, id, [60, 10, 30])
    reveal_now(rita, id)
    expect weights_lines(file_of(bo, id))
      == ["Ann,60,10,30,730,630,630,Bolt / Cedar", "Combined,60,10,30,730,630,630,Bolt / Cedar"]
  })
}

test "formulas are text wherever they come, and commas, accents and line breaks survive" {
  play(() => {
    rita = joined("Rita")
    id = scored_shortlist(rita)
    change_candidate(rita, id, 0, (edit acme) => { acme.name = "=1+1" })
    change_candidate(rita, id, 1, (edit bolt) => { bolt.name = "Müller, Söhne" })
    weigh_and_reveal(rita, id, [("ann", "Ann"), ("bo", "Bo"), ("cy", "@Cy")])
    rita.send(choosing(rita, id, 2, "Best support.\nGood enough otherwise."))
    expect csv.rows(file_of(rita, id), ',')[2..] == [
      ["Choice", "Cedar", "Best support.\nGood enough otherwise."],
      ["Candidate", "Price", "Support", "Speed", "Standing"],
      ["'=1+1", "9", "4", "5", "In the running"],
      ["Müller, Söhne", "5", "6", "9", "In the running"],
      ["Cedar", "6", "9", "6", "In the running"],
      ["Weights", "Price", "Support", "Speed", "'=1+1", "Müller, Söhne", "Cedar", "Favorite"],
      ["Ann", "70", "10", "20", "770", "590", "630", "'=1+1"],
      ["Bo", "10", "30", "60", "510", "770", "690", "Müller, Söhne"],
      ["'@Cy", "20", "70", "10", "510", "610", "810", "Cedar"],
      ["Combined", "100", "110", "90", "1790", "1970", "2130", "Cedar"],
    ]
  })
}

test "members who share a name have their addresses, and an invitee and an admin get no file" {
  play(() => {
    rita = joined("Rita")
    id = scored_shortlist(rita)
    weigh_and_reveal(rita, id, [("ann", "Ann"), ("bo", "Ann"), ("cy", "Cy")])
    expect csv.rows(file_of(rita, id), ',')[7..].map(row => copy row[0])
      == ["Ann (ann@example.com)", "Ann (bo@example.com)", "Cy", "Combined"]

    rita.send(Server.team.invite(id, ["di@example.com"]))
    for outsider in [joined("Di"), signed_in("admin")] {
      tab = outsider.open_tab("/shortlists/{id}")
      expect tab.is_visible("That shortlist is gone, or you aren't on its team.")
      expect not tab.is_visible("Download")
      expect outsider.send(Server.board.get(id)) fails e and e.kind is :not_found
    }
  })
}

test "a missing score is an empty cell, and a file has no weights until someone has weighed" {
  play(() => {
    rita = joined("Rita")
    id = scored_shortlist(rita)
    change_candidate(rita, id, 1, (edit bolt) => {
      bolt.ratings[1].score = none
      bolt.note = "A note, which the file leaves out with the evidence"
    })

    tab = seated(rita, id, "Ann").open_tab("/shortlists/{id}")
    expect press_download(tab) == as_file("""
      Shortlist,Couriers
      Stage,Scoring

      Candidate,Price,Support,Speed,Standing
      Acme,9,4,5,In the running
      Bolt,5,,9,In the running
      Cedar,6,9,6,In the running
      """)

    // Ann's screen hasn't heard of these yet.
    change_candidate(rita, id, 1, (edit bolt) => { bolt.ratings[1].score = 6 })
    lock_scores(rita, id)
    expect tab.is_visible("No score")
    expect press_download(tab) == as_file("""
      Shortlist,Couriers
      Stage,Weighting

      Candidate,Price,Support,Speed,Standing
      Acme,9,4,5,In the running
      Bolt,5,6,9,In the running
      Cedar,6,9,6,In the running
      """)
    expect tab.downloads().map(it => copy it.name) == ["Couriers.csv", "Couriers.csv"]
  })
}

test "while weighting is open, in any round, a file has nobody's weights but the downloader's" {
  is_second_round = each(false, true)
  play(() => {
    Team { id, rita, ann, bo, cy } = weighed_team(support_minimum: 5)
    if is_second_round {
      reveal_now(rita, id)
      reopen_now(rita, id)
    }

    cy.send(Server.weighing.take_back(id, Seen.of(points_of(cy, id))))
    facts = as_file("""
      Shortlist,Couriers
      Stage,Weighting

      Candidate,Price,Support (minimum 5),Speed,Standing
      Acme,9,4,5,"Ruled out: Support 4, needs 5"
      Bolt,5,6,9,In the running
      Cedar,6,9,6,In the running
      """)
    heading = as_file("\nWeights,Price,Support,Speed,Acme (out),Bolt,Cedar,Favorite")
    expect file_of(rita, id) == facts and file_of(cy, id) == facts
    expect file_of(ann, id) == facts + heading + as_file("Ann,70,10,20,770,590,630,Cedar")
    expect file_of(bo, id) == facts + heading + as_file("Bo,10,30,60,510,770,690,Bolt")
  })
}

test "points that aren't saved stay on the screen, and out of the file" {
  play(() => {
    Team { id, ann, .. } = weighting_team()
    tab = ann.open_tab("/shortlists/{id}")
    for (name, given) in [("Price", "0"), ("Support", "50"), ("Speed", "50")] {
      tab.type("{name} points", given)
    }

    expect weights_lines(press_download(tab)).is_empty()
    tab.click("Save my weights")
    tab.type("Price points", "50")
    tab.type("Speed points", "0")
    expect weights_lines(press_download(tab)) == ["Ann,0,50,50,450,750,750,Bolt / Cedar"]
    expect tab.value("Price points") == "50" and points_of(ann, id) == [0, 50, 50]
  })
}

test "once a shortlist is called off, its file has no weights, even if they had been revealed" {
  was_revealed = each(false, true)
  play(() => {
    Team { id, rita, ann, .. } = weighed_team()
    if was_revealed { reveal_now(rita, id) }
    rita.send(Server.stages.call_off(id, seen_now(rita, id)))
    for client in [rita, ann] {
      expect file_of(client, id) == as_file("""
        Shortlist,Couriers
        Stage,Called off

        Candidate,Price,Support,Speed,Standing
        Acme,9,4,5,In the running
        Bolt,5,6,9,In the running
        Cedar,6,9,6,In the running
        """)
    }
  })
}

test "a shortlist with no candidates or criteria still has its headings" {
  play(() => {
    rita = joined("Rita")
    id = rita.send(Server.shortlists.start(Details { title: "Couriers", brief: "For next year" }))
    for criterion in sheet_of(rita, id).criteria {
      rita.send(Server.scoring.remove_criterion(id, Seen.of(criterion)))
    }

    expect file_of(rita, id) == as_file("Shortlist,Couriers\nStage,Scoring\n\nCandidate,Standing")
  })
}

test "the file is named for the title, as far as a device can save that" {
  play(() => {
    rita = joined("Rita")
    for (title, name) in [
      ("Müller v2.0", "Müller v2.0.csv"),
      ("😀".repeat(80), "{"😀".repeat(57)}.csv"),
      ("...", "Shortlist.csv"),
    ] {
      id = rita.send(Server.shortlists.start(Details { title }))
      tab = rita.open_tab("/shortlists/{id}")
      expect csv.rows(press_download(tab), ',')[0] == ["Shortlist", title]
      expect tab.downloads().last()?.name == name
    }
  })
}

test "a name is kept from running as a formula, or turning into a number" {
  play(() => {
    rita = joined("Rita")
    id = rita.send(Server.shortlists.start(Details { title: "=A1" }))
    names_and_cells = [
      ("+A1", "'+A1"),
      ("-A1", "'-A1"),
      ("@SUM(A1)", "'@SUM(A1)"),
      ("\0=A2", "'=A2"),
      (" \t\u{a0}=A3", "'=A3"),
      ("x;=A1", "x;'=A1"),
      (`",=A1`, `",'=A1`),
      ("007", "'007"),
      ("3-4", "'3-4"),
      ("3M", "3M"),
      ("1&1", "1&1"),
      ("O'Neil", "O'Neil"),
    ]

    for (name, _) in names_and_cells { add_scored(rita, id, name, [0, 10, 5]) }
    rows = csv.rows(file_of(rita, id), ',')
    expect rows[0] == ["Shortlist", "'=A1"]
    expect rows[3..].map(row => copy row[0]) == names_and_cells.map(it => Text(it.1))
    for row in rows[3..] { expect row[1..] == ["0", "10", "5", "In the running"] }
  })
}

test "someone who has just been removed gets no file from the screen that they still have" {
  play(() => {
    Team { id, rita, bo, .. } = weighting_team()
    tab = bo.open_tab("/shortlists/{id}")
    rita.send(Server.team.remove(id, member_id_of(rita, id, "Bo")))
    tab.click("Download")
    expect tab.downloads().is_empty()
    expect tab.screen().contains("That shortlist is gone, or you aren't on its team.")
  })
}

test "a member and the researcher can download on a phone" {
  play(() => {
    Team { id, rita, ann, .. } = weighting_team()
    for client in [rita, ann] {
      tab = client.open_tab("/shortlists/{id}")
      tab.resize(340, 700)
      expect press_download(tab).starts_with("Shortlist,Couriers\r\n")
    }
  })
}

test "the largest shortlist's file is whole, and has the totals that the page shows" {
  set_time_limit(5m)
  play(() => {
    rita = joined("Rita")
    id = rita.send(Server.shortlists.start(Details { title: "語".repeat(80) }))
    for n in 3..max_criteria {
      rita.send(Server.scoring.add_criterion(id, Criterion { name: "{n}{"語".repeat(39)}" }))
    }

    for n in 0..max_candidates {
      scores = List.filled_by(max_criteria, at => (n * n + n * at + at) % 11)
      add_scored(rita, id, "{n.zero_pad(2)}{"語".repeat(38)}", scores)
    }

    lock_scores(rita, id)
    for n in 0..20 {
      var given = List.filled(max_criteria, Points(5))
      given[n % max_criteria] = 65
      weigh(seated(rita, id, "member{n}", called: "語".repeat(100)), id, given)
    }

    reveal_now(rita, id)
    rita.send(dropping(rita, id, 0, "語".repeat(200)))
    rita.send(choosing(rita, id, 1, "語\n".repeat(499) + "語語"))
    tab = rita.open_tab("/shortlists/{id}")
    rows = csv.rows(press_download(tab), ',')
    expect rows.map(row => Int(row.size)) == [2, 2, 3] + List.filled(13, 10) + List.filled(22, 22)
    expect rows[2][2].char_count() == 1_000 and rows[4][9] == "Dropped: {"語".repeat(200)}"
    expect rows[37][..9] == ["Combined", "280", "280", "280", "280", "220", "220", "220", "220"]

    on_page = tab.texts(css(".totals tbody :is(td, th)")).map(cell => cell.replace(",", ""))
    expect on_page == rows[17..].flat_map(row => [copy row[0]] + row[9..21])
  })
}

// ## Labels

// Returns the file's rows of weights, once their labels have been compared with the table of
// totals. These are the names of ann@, bo@ and cy@example.com.
fn rows_for_names(names: [Text]) -> List<List<Text>> {
  rita = joined("Rita")
  id = scored_shortlist(rita)
  weigh_and_reveal(rita, id, [("ann", names[0]), ("bo", names[1]), ("cy", names[2])])
  tab = rita.open_tab("/shortlists/{id}")
  rows = csv.rows(press_download(tab), ',')[7..]
  expect tab.texts(css(".totals .who")) == rows.map(row => Text(csv.unescape_formula(row[0])))
  rows
}

test "a member who is named Combined has their address beside that" {
  play(() => {
    rows = rows_for_names(["Ann", "Combined", "Cy"]).map(row => row.join(","))
    expect rows[1] == "Combined (bo@example.com),10,30,60,510,770,690,Bolt"
    expect rows[3..] == ["Combined,100,110,90,1790,1970,2130,Cedar"]
  })
}

test "a name gets an address if it could pass for a label, and not if it's only near one" {
  (names, labels) = each<(List<Text>, List<Text>)>(
    (["combined", "Combined Ops", "@Cy"], ["combined (ann@example.com)", "Combined Ops", "'@Cy"]),
    (["Ann (Ops)", "Bo (@home)", "Cy"], ["Ann (Ops)", "Bo (@home) (bo@example.com)", "Cy"]),
    (
      ["Ann", "Ann", "Ann (ann@example.com)"],
      ["Ann (ann@example.com)", "Ann (bo@example.com)", "Ann (ann@example.com) (cy@example.com)"],
    ),
  )
  play(() => {
    expect rows_for_names(names).map(row => copy row[0]) == labels + ["Combined"]
  })
}

type Disguise = as_it_is | in_capitals | after_gap(Gap) | before_unseen(Unseen)

fn Disguise.of(self, label: Str) -> Text {
  match self {
    :as_it_is => label
    :in_capitals => label.upper_ascii()
    :after_gap(gap) => "{gap.text}{label}"
    :before_unseen(unseen) => "{label}{unseen.text}"
  }
}

// In each round, a new member takes each label of the round before as their name.
test "no two rows of weights have the same label, whichever labels are copied" (
  disguise: Disguise,
) {
  set_time_limit(5m)
  play(() => {
    rita = joined("Rita")
    id = scored_shortlist(rita)
    weigh_and_reveal(rita, id, [("ann", "Ann")])
    var labels = weights_labels(rita, id)
    for round in 2..=3 {
      reopen_now(rita, id)
      for at, label in labels {
        weigh(seated(rita, id, "copy{round}{at}", called: disguise.of(label)), id, [10, 30, 60])
      }

      reveal_now(rita, id)
      labels = weights_labels(rita, id)
      expect matching_names(labels) == []
    }

    expect labels.size == 8
  })
}

fn weights_labels(client: TestClient, id: Str) -> List<Text> {
  csv.rows(file_of(client, id), ',')[7..].map(row => copy row[0])
}
