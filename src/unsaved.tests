// What the question before the lock says about typing that was never saved.
import test_tabs { BrowserTab }
import server/scenarios
import ./account { joined }
import ./main { play }
import ./rounds { question_before }
import ./scoring { scored_shortlist, sheet_of }
import ./board

with scenarios
with test_tabs

const usual = "This locks the criteria, their minimums, the candidates and their scores for good."

fn warning_of(names: Str) -> Text {
  "{usual} You have unsaved changes to {names} on this device, and they won't count."
}

fn ask_and_cancel(tab: BrowserTab) -> Text {
  question = question_before(tab, "Open weighting")
  tab.click("Cancel")
  question
}

test "the question before the lock names what's unsaved, and she can still lock" {
  set_time_limit(2m)
  play(() => {
    rita = joined("Rita")
    (id, other) = (scored_shortlist(rita), scored_shortlist(rita, "Vans"))
    tab = rita.open_tab("/shortlists/{id}")
    tab.click("Edit Acme")
    tab.type("Price score", "2")
    tab.press("escape")
    tab.click("Edit Support")
    tab.type("Minimum score (optional)", "5")
    tab.press("escape")
    expect ask_and_cancel(tab) == warning_of("Acme and Support")
    tab.reload()
    expect ask_and_cancel(tab) == warning_of("Acme and Support")
    tab.visit("/shortlists/{other}")
    expect ask_and_cancel(tab) == usual

    tab.visit("/shortlists/{id}")
    tab.click("Edit Acme")
    expect tab.value("Price score") == "2"
    tab.click("Save")
    expect question_before(tab, "Open weighting") == warning_of("Support")
    tab.click("Lock the scores")
    shown = rita.send(Server.board.get(id))
    expect shown.stage is :weighting and shown.sheet.scores()[0] == [2, 4, 5]
    expect shown.sheet.criteria[1].minimum is none
  })
}
