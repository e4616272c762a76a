// The file that site/src/spreadsheet.stet makes. The totals are worked out beside `weighed_team`.
import calls { Edit }
import csv
import test_tabs { BrowserTab, css }
import server/scenarios { TestClient }
import ../share/sheet { Candidate }
import ./account { joined }
import ./main { play }
import ./scoring { add_scored, scored_shortlist, sheet_of }
import ./shortlists { Details }
import ./stages { Team, lock_scores, weighting_team }
import ./team { member_id_of, seated }

with scenarios
with test_tabs

// Presses Download, and returns the file's text after the mark that tells Excel it's UTF-8.
pub fn press_download(tab: BrowserTab) -> Text {
  earlier = tab.downloads().size
  tab.click("Download")
  files = tab.downloads()
  expect files.size == earlier + 1
  files[earlier].body.utf8()?.strip_prefix("\u{feff}") else panic("the file has no byte-order mark")
}

pub fn file_of(client: TestClient, id: Str) -> Text {
  tab = client.open_tab("/shortlists/{id}")
  text = press_download(tab)
  tab.close()
  text
}

fn as_file(lines: Str) -> Text { "{lines}\n".replace("\n", "\r\n") }

fn change_candidate(researcher: TestClient, id: Str, at: Int, change: fn(edit Candidate)) {
  saved = copy sheet_of(researcher, id).candidates[at]
  var changed = copy saved
  change(edit changed)
  _ = researcher.send(Server.scoring.edit_candidate(id, saved.id, Edit.of(saved, changed)))
}

test "a missing score is an empty cell, and a file has no weights until someone has weighed" {
  play(() => {
    rita = joined("Rita")
    id = scored_shortlist(rita)
    change_candidate(rita, id, 1, (edit bolt) => {
      bolt.ratings[1].score = none
      bolt.note = "A note, which the file leaves out with the evidence"
    })

    tab = seated(rita, id, "Ann").open_tab("/shortlists/{id}")
    expect press_download(tab) == as_file("""
      Shortlist,Couriers
      Stage,Scoring

      Candidate,Price,Support,Speed,Standing
      Acme,9,4,5,In the running
      Bolt,5,,9,In the running
      Cedar,6,9,6,In the running
      """)

    // Ann's screen hasn't heard of these yet.
    change_candidate(rita, id, 1, (edit bolt) => { bolt.ratings[1].score = 6 })
    lock_scores(rita, id)
    expect tab.is_visible("No score")
    expect press_download(tab) == as_file("""
      Shortlist,Couriers
      Stage,Weighting

      Candidate,Price,Support,Speed,Standing
      Acme,9,4,5,In the running
      Bolt,5,6,9,In the running
      Cedar,6,9,6,In the running
      """)
    expect tab.downloads().map(it => copy it.name) == ["Couriers.csv", "Couriers.csv"]
  })
}

test "a shortlist with no candidates or criteria still has its headings" {
  play(() => {
    rita = joined("Rita")
    id = rita.send(Server.shortlists.start(Details { title: "Couriers", brief: "For next year" }))
    for criterion in sheet_of(rita, id).criteria {
      rita.send(Server.scoring.remove_criterion(id, calls.Seen.of(criterion)))
    }

    expect file_of(rita, id) == as_file("Shortlist,Couriers\nStage,Scoring\n\nCandidate,Standing")
  })
}

test "a name is kept from running as a formula, or turning into a number" {
  play(() => {
    rita = joined("Rita")
    id = rita.send(Server.shortlists.start(Details { title: "=A1" }))
    names_and_cells = [
      ("+A1", "'+A1"),
      ("-A1", "'-A1"),
      ("@SUM(A1)", "'@SUM(A1)"),
      ("\0=A2", "'=A2"),
      (" \t\u{a0}=A3", "'=A3"),
      ("x;=A1", "x;'=A1"),
      (`",=A1`, `",'=A1`),
      ("007", "'007"),
      ("3-4", "'3-4"),
      ("3M", "3M"),
      ("1&1", "1&1"),
      ("O'Neil", "O'Neil"),
    ]

    for (name, _) in names_and_cells { add_scored(rita, id, name, [0, 10, 5]) }
    rows = csv.rows(file_of(rita, id), ',')
    expect rows[0] == ["Shortlist", "'=A1"]
    expect rows[3..].map(row => copy row[0]) == names_and_cells.map(it => Text(it.1))
    for row in rows[3..] { expect row[1..] == ["0", "10", "5", "In the running"] }
  })
}

test "someone who has just been removed gets no file from the screen that they still have" {
  play(() => {
    Team { id, rita, bo, .. } = weighting_team()
    tab = bo.open_tab("/shortlists/{id}")
    rita.send(Server.team.remove(id, member_id_of(rita, id, "Bo")))
    tab.click("Download")
    expect tab.downloads().is_empty()
    expect tab.screen().contains("That shortlist is gone, or you aren't on its team.")
  })
}

test "a member and the researcher can download on a phone" {
  play(() => {
    Team { id, rita, ann, .. } = weighting_team()
    for client in [rita, ann] {
      tab = client.open_tab("/shortlists/{id}")
      tab.resize(340, 700)
      expect press_download(tab).starts_with("Shortlist,Couriers\r\n")
    }
  })
}
