// Follows the example in README.md, step by step, in one tab.
import test_tabs { BrowserTab, css, open_tab }
import server/scenarios
import ./account { join_by_form, sign_in_by_form }
import ./main { play }

fn type_numbers(tab: BrowserTab, kind: Str, numbers: [Int]) {
  for at, criterion in ["Price", "Support", "Speed"] {
    tab.type("{criterion} {kind}", "{numbers[at]}")
  }
}

test "the README's example runs as shown" with scenarios, test_tabs {
  set_time_limit(2m)
  play(() => {
    tab = open_tab("/")
    join_by_form(tab, "Rita")
    tab.click("New shortlist")
    tab.type("What are you choosing?", "Couriers")
    tab.click("Start")

    for (name, scores) in [("Acme", [9, 4, 5]), ("Bolt", [5, 6, 9]), ("Cedar", [6, 9, 6])] {
      tab.click("Add candidate")
      tab.type("Name", name)
      type_numbers(tab, "score", scores)
      tab.click("Add")
    }

    tab.click("Team")
    tab.type("Email addresses", "ann@example.com, bo@example.com, cy@example.com")
    for label in ["Invite", "Open weighting", "Lock the scores", "Sign out"] { tab.click(label) }

    for (name, given) in [("Ann", [70, 10, 20]), ("Bo", [10, 30, 60]), ("Cy", [20, 70, 10])] {
      join_by_form(tab, name)
      tab.click("Accept Couriers")
      type_numbers(tab, "points", given)
      for label in ["Save my weights", "Sign out"] { tab.click(label) }
    }

    sign_in_by_form(tab, "rita", "a-password")
    for label in ["Couriers", "Reveal the weights", "Reveal them"] { tab.click(label) }
    expect tab.is_visible("Cedar is the team's favorite")
    expect tab.texts(css(".ranking li")) == ["1 Cedar 2,130", "2 Bolt 1,970", "3 Acme 1,790"]
    expect tab.texts(css(".outcome .badge")) == ["Loses", "Loses", "Wins"]
    expect tab.texts(css(".explanation p")) == [
      "Prefers Acme to Cedar by 140, mostly for Price.",
      "Prefers Bolt to Cedar by 80, mostly for Speed.",
    ]

    for label in ["Record the choice", "Record it"] { tab.click(label) }
    expect tab.is_visible("Cedar was chosen")
  })
}
