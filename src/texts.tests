// Characters that can't be seen, in the texts that people save.
import csv
import test_tabs { css }
import server/scenarios
import ./account { joined }
import ./download { file_of, weigh_and_reveal }
import ./drops { dropping }
import ./main { play }
import ./scoring { add_scored, scored_shortlist }
import ./stages { Team, choosing, comparing_team }
import ./board

with scenarios
with test_tabs

// ## Blanks

test "a Braille blank isn't a reason, though real Braille is" {
  play(() => {
    Team { id, rita, .. } = comparing_team()
    before = rita.send(Server.board.get(id))
    for blank in ["\u{2800}", "\u{2800} \u{2800}"] {
      expect rita.send(dropping(rita, id, 1, blank)) fails e and e.field == "reason"
      expect rita.send(choosing(rita, id, 0, blank)) fails e and e.field == "reason"
    }

    expect rita.send(Server.board.get(id)) == before
    rita.send(dropping(rita, id, 1, "\u{2801}\u{2803}"))
    expect rita.send(Server.board.get(id)).standings[1] == :dropped("\u{2801}\u{2803}")
  })
}

test "a Braille blank doesn't make a new name" {
  play(() => {
    rita = joined("Rita")
    id = scored_shortlist(rita)
    add_scored(rita, id, "Big Co", [1, 1, 1])
    for taken in ["Acme\u{2800}", "Big\u{2800}Co"] {
      expect add_scored(rita, id, taken, []) fails e
        and e.message.starts_with("There's already a candidate called")
    }

    expect add_scored(rita, id, "\u{2800}", []) fails e and e.message == "Enter a name."

    weigh_and_reveal(rita, id, [("ann", "Ann"), ("bo", "Ann\u{2800}"), ("cy", "Cy")])
    labels: List<Text> = ["Ann (ann@example.com)", "Ann\u{2800} (bo@example.com)", "Cy", "Combined"]
    expect rita.open_tab("/shortlists/{id}").texts(css(".totals .who")) == labels
    expect csv.rows(file_of(rita, id), ',')[8..].map(row => copy row[0]) == labels
  })
}
