// What the question before the lock says about typing that was never saved.
import test_tabs { BrowserTab }
import server/scenarios
import ./account { joined }
import ./board
import ./helpers/couriers { scored_shortlist }
import ./helpers/screens { question_before }
import ./main { play }

with scenarios
with test_tabs

const usual = "This locks the criteria, their minimums, the candidates and their scores for good."

fn warning_of(names: Str) -> Text {
  "{usual} You have unsaved changes to {names} on this device, and they won't count."
}

fn ask_and_cancel(tab: BrowserTab) -> Text {
  question = question_before(tab, "Open weighting")
  tab.click("Cancel")
  question
}

test "the question before the lock names what's unsaved, and she can still lock" {
  set_time_limit(2m)
  play(() => {
    rita = joined("Rita")
    (id, other) = (scored_shortlist(rita), scored_shortlist(rita, "Vans"))
    tab = rita.open_tab("/shortlists/{id}")
    tab.click("Edit Acme")
    tab.type("Price score", "2")
    tab.press("escape")
    tab.click("Edit Support")
    tab.type("Minimum score (optional)", "5")
    tab.press("escape")
    expect ask_and_cancel(tab) == warning_of("Acme and Support")
    tab.reload()
    expect ask_and_cancel(tab) == warning_of("Acme and Support")
    tab.visit("/shortlists/{other}")
    expect ask_and_cancel(tab) == usual

    tab.visit("/shortlists/{id}")
    tab.click("Edit Acme")
    expect tab.value("Price score") == "2"
    tab.click("Save")
    expect question_before(tab, "Open weighting") == warning_of("Support")
    tab.click("Lock the scores")
    shown = rita.send(Server.board.get(id))
    expect shown.stage is :weighting and shown.sheet.scores()[0] == [2, 4, 5]
    expect shown.sheet.criteria[1].minimum is none
  })
}

// Each dialog whose values the lock makes final, in the order that the question names them.
table Form      | field: Str                            | called: Str {
  acme          | "Price evidence"                      | "Acme"
  cedar         | "Note (optional)"                     | "Cedar"
  speed         | "What earns a high score? (optional)" | "Speed"
  new_candidate | "Name"                                | "a new candidate"
  new_criterion | "Name"                                | "a new criterion"
  details       | "Background (optional)"               | "the title or background"
}

fn Form.open(self, tab: BrowserTab) {
  match self {
    :acme | :cedar | :speed => tab.click("Edit {@called}")
    :new_candidate => tab.click("Add candidate")
    :new_criterion => tab.click("Add criterion")
    :details => for label in ["More", "Edit title and background"] { tab.click(label) }
  }
}

type Ending = only_looked | escaped | canceled | saved | undone
type Visits = List<(Form, Ending)> where it.size <= 6

type Asking =
  | at_once
  | after_reload
  | from_team_tab
  | in_second_tab
  | after_closing
  | on_other_shortlist

// Returns the forms that are left with unsaved typing.
fn make_visits(tab: BrowserTab, visits: Visits) -> List<Form> {
  var unsaved = Set<Form>()
  for at, (form, ending) in visits {
    form.open(tab)
    at_first = tab.value(form.field)
    if ending is not :only_looked { tab.type(form.field, "Typed {at}") }
    if ending is :undone { tab.type(form.field, at_first) }

    // Adding either would leave scores to fill in before the lock.
    if ending is :saved and form is not :new_candidate | :new_criterion {
      tab.click("Save")
      _ = unsaved.swap_remove(form)
    } else if ending is :saved | :canceled {
      tab.click("Cancel")
      _ = unsaved.swap_remove(form)
    } else {
      tab.press("escape")
      if ending is :escaped { _ = unsaved.add(form) }
    }
  }

  Form.all.filter(form => unsaved.has(form))
}

fn expect_just_the_unsaved(visits: Visits, asking: Asking) {
  rita = joined("Rita")
  (id, other) = (scored_shortlist(rita), scored_shortlist(rita, "Vans"))
  var tab = rita.open_tab("/shortlists/{id}")
  unsaved = make_visits(tab, visits)
  if asking is :after_closing { tab.close() }
  match asking {
    :at_once => {}
    :after_reload => tab.reload()
    :from_team_tab => tab.visit("/shortlists/{id}?tab=team")
    :in_second_tab | :after_closing => tab = rita.open_tab("/shortlists/{id}")
    :on_other_shortlist => tab.visit("/shortlists/{other}")
  }

  question = ask_and_cancel(tab)
  expected = if asking is :on_other_shortlist { [] } else { unsaved }
  expect Form.all.filter(form => question.contains(form.called)) == expected
  expect (question == usual) == expected.is_empty()
}

test "after any typing, the question before the lock names just what's unsaved" (
  visits: Visits,
  asking: Asking,
) {
  set_time_limit(5m)
  play(() => expect_just_the_unsaved(visits, asking))
}

test "every dialog's typing is named, however she comes back to the lock" {
  set_time_limit(5m)
  asking = each(Asking.all)
  play(() => expect_just_the_unsaved(Form.all.map(form => (form, Ending.escaped)), asking))
}

test "a dialog that was only looked at, or whose typing was dealt with, isn't named" {
  set_time_limit(5m)
  ending = each(Ending.only_looked, Ending.canceled, Ending.saved, Ending.undone)
  play(() => expect_just_the_unsaved(Form.all.map(form => (form, ending)), :after_reload))
}

test "typing is named if it's still open in another tab, was refused, or no longer fits its form" {
  set_time_limit(2m)
  play(() => {
    rita = joined("Rita")
    id = scored_shortlist(rita)
    (tab, second) = (rita.open_tab("/shortlists/{id}"), rita.open_tab("/shortlists/{id}"))
    second.click("Edit Bolt")
    second.type("Speed score", "1")
    test_tabs.wait(2s)
    expect ask_and_cancel(tab) == warning_of("Bolt")

    tab.click("Edit Cedar")
    tab.type("Name", "Acme")
    tab.click("Save")
    tab.press("escape")
    expect ask_and_cancel(tab) == warning_of("Bolt and Cedar")

    second.close()
    for label in ["Edit Speed", "Remove", "Remove it"] { tab.click(label) }
    expect ask_and_cancel(tab) == warning_of("Bolt and Cedar")

    // What was typed for a candidate that has gone can't be locked out.
    for label in ["Edit Cedar", "Remove", "Remove it"] { tab.click(label) }
    expect ask_and_cancel(tab) == warning_of("Bolt")
  })
}
