// Characters that can't be seen, in the texts that people save.
import calls { Edit }
import csv
import json
import test_tabs { BrowserTab, css }
import server/scenarios { TestClient, anonymous }
import ../share/direction { direction_controls }
import ../share/sheet { Candidate, Criterion }
import ../share/visible { Gap, Unseen, filler }
import ./account { joined, signed_in }
import ./board
import ./helpers/couriers {
  Team, comparing_team, scored_shortlist, weigh_and_reveal, weighting_team,
}
import ./helpers/moves {
  add_scored, change_candidate, choosing, dropping, returning, reveal_now, sheet_of, weigh,
}
import ./helpers/screens { file_of, press_download }
import ./main { play }
import ./people
import ./scoring
import ./shortlists { Details }
import ./team

with scenarios
with test_tabs

// ## Blanks

test "a Braille blank isn't a reason, though real Braille is" {
  play(() => {
    Team { id, rita, .. } = comparing_team()
    before = rita.send(Server.board.get(id))
    for blank in ["\u{2800}", "\u{2800} \u{2800}"] {
      expect rita.send(dropping(rita, id, 1, blank)) fails e and e.field == "reason"
      expect rita.send(choosing(rita, id, 0, blank)) fails e and e.field == "reason"
    }

    expect rita.send(Server.board.get(id)) == before
    rita.send(dropping(rita, id, 1, "\u{2801}\u{2803}"))
    expect rita.send(Server.board.get(id)).standings[1] == :dropped("\u{2801}\u{2803}")
  })
}

test "a Braille blank doesn't make a new name" {
  play(() => {
    rita = joined("Rita")
    id = scored_shortlist(rita)
    add_scored(rita, id, "Big Co", [1, 1, 1])
    for taken in ["Acme\u{2800}", "Big\u{2800}Co"] {
      expect add_scored(rita, id, taken, []) fails e
        and e.message.starts_with("There's already a candidate called")
    }

    expect add_scored(rita, id, "\u{2800}", []) fails e and e.message == "Enter a name."

    weigh_and_reveal(rita, id, [("ann", "Ann"), ("bo", "Ann\u{2800}"), ("cy", "Cy")])
    labels: List<Text> = ["Ann (ann@example.com)", "Ann\u{2800} (bo@example.com)", "Cy", "Combined"]
    expect rita.open_tab("/shortlists/{id}").texts(css(".totals .who")) == labels
    expect csv.rows(file_of(rita, id), ',')[8..].map(row => copy row[0]) == labels
  })
}

type Filler = List<(Unseen, Gap?)> where it.size <= 3

// Puts the text where the call has "TEXT", whether or not it fits that parameter's type.
fn with_text<T: Owned>(take call: calls.ExportCall<T>, text: Str) -> calls.ExportCall<T> {
  call.body = call.body.replace(`"TEXT"`, json.encode(Text(text)))
  call
}

test "nothing that shows as blank will do wherever a text is needed" (gap: Gap, parts: Filler) {
  set_time_limit(2m)
  blank = gap.text + filler(parts)
  play(() => {
    Team { id: compared, rita, .. } = comparing_team()
    id = scored_shortlist(rita)
    (price, acme) = (copy sheet_of(rita, id).criteria[0], copy sheet_of(rita, id).candidates[0])
    (details, admin) = (Details { title: "TEXT" }, signed_in("admin"))
    (criterion, candidate) =
      (Criterion { ..price, name: "TEXT" }, Candidate { ..acme, name: "TEXT" })
    renaming = Server.shortlists.rename(id, Edit.of(Details { title: "Couriers" }, details))
    joining = Server.account.join("TEXT", "di@example.com", "a-password", none)
    replies = [
      rita.post_call(with_text(Server.shortlists.start(details), blank)),
      rita.post_call(with_text(renaming, blank)),
      rita.post_call(with_text(Server.scoring.add_criterion(id, criterion), blank)),
      rita.post_call(
        with_text(Server.scoring.edit_criterion(id, price.id, Edit.of(price, criterion)), blank)
      ),
      rita.post_call(with_text(Server.scoring.add_candidate(id, candidate), blank)),
      rita.post_call(
        with_text(Server.scoring.edit_candidate(id, acme.id, Edit.of(acme, candidate)), blank)
      ),
      rita.post_call(dropping(rita, compared, 1, blank)),
      rita.post_call(choosing(rita, compared, 0, blank)),
      anonymous().post_call(with_text(joining, blank)),
      admin.post_call(with_text(Server.people.invite("TEXT", "ed@example.com", :member), blank)),
    ]

    requests = ["Say what you're choosing", "Enter a name", "Tell the team why", "tell them why"]
    expect replies.map(reply => requests.any(it => reply.contains(it))) == List.filled(10, true)
  })
}

test "an optional text that shows as blank is left out" (gap: Gap, parts: Filler) {
  set_time_limit(2m)
  blank = gap.text + filler(parts)
  play(() => {
    rita = joined("Rita")
    id = scored_shortlist(rita)
    details = Details { title: "..{blank}", brief: blank }
    _ = rita.send(Server.shortlists.rename(id, Edit.of(Details { title: "Couriers" }, details)))
    change_candidate(rita, id, 0, (edit acme) => { acme.ratings[0].evidence = blank })
    weigh_and_reveal(rita, id, [("ann", "Ann"), ("bo", "Bo"), ("cy", "Cy")])
    rita.send(choosing(rita, id, 2, blank))

    tab = rita.open_tab("/shortlists/{id}")
    expect tab.texts(css(".facts"))[0] == "Price: 9 against 6 (Cedar fact 1)"
    expect tab.count(css(".prose-text")) == 0
    expect csv.rows(press_download(tab), ',')[2] == ["Choice", "Cedar"]
    expect tab.downloads()[0].name == "Shortlist.csv"
  })
}

test "a field of points that shows as blank counts as 0" {
  play(() => {
    Team { id, ann, .. } = weighting_team()
    tab = ann.open_tab("/shortlists/{id}")
    for gap in Gap.all.filter(it => it is not :line) {  // The field has just one line.
      tab.type("Price points", gap.text)
      expect tab.is_visible("100 points left")
    }
  })
}

// ## Direction controls

// The simulated browser doesn't draw, so these tests expect the very text that reads properly.
test "a direction control in a name turns nothing around" {
  play(() => {
    rita = joined("Rita")
    id = scored_shortlist(rita)
    tab = rita.open_tab("/shortlists/{id}")
    tab.click("Edit Acme")
    tab.type("Name", "Acme\u{202e}")
    tab.click("Save")
    expect tab.count(css("dialog")) == 0
    add_scored(rita, id, "\u{202e}tloB\u{202c}", [1, 1, 1])
    weigh_and_reveal(rita, id, [("ann", "Ann"), ("bo", "Bo\u{202b}"), ("cy", "Cy")])

    tab.reload()
    expect tab.texts(css(".explanation p"))[0] == "Prefers Acme to Cedar by 140, mostly for Price."
    expect tab.texts(css(".outcome small"))[1] == "Bo's favorite"
    expect tab.texts(css(".ranking .name")) == ["Cedar", "Bolt", "Acme", "tloB"]
    expect not press_download(tab).chars.any(char => char is '\u{202a}'..='\u{202e}')

    _ = joined("u9", called: "\u{202e}Ann")
    expect signed_in("admin").open_tab("/people").screen().contains("\nAnn (u9@example.com)")
  })
}

test "direction controls don't make a new name, and a copy has none" {
  play(() => {
    rita = joined("Rita")
    id = scored_shortlist(rita)
    change_candidate(rita, id, 0, (edit acme) => { acme.name = "Acme\u{202e}" })
    expect add_scored(rita, id, "\u{2066}acme\u{2069}", []) fails e
      and e.message == "There's already a candidate called acme."
    expect add_scored(rita, id, "\u{202e}", []) fails e and e.message == "Enter a name."

    copy_id = rita.send(Server.shortlists.start_again(id))
    expect file_of(rita, copy_id).lines()[4] == "Acme,9,4,5,In the running"
  })
}

fn pasted(size: Int) -> Text { "\u{202a}{"a".repeat(size)}\u{202c}" }

test "a text of the greatest length isn't refused for the direction controls that came with it" {
  play(() => {
    Team { id: compared, rita, .. } = comparing_team()
    rita.send(dropping(rita, compared, 1, pasted(200)))
    rita.send(choosing(rita, compared, 0, pasted(1_000)))
    di = joined("Di", called: pasted(100))
    id = di.send(Server.shortlists.start(Details { title: pasted(80), brief: pasted(500) }))
    di.send(Server.scoring.add_criterion(id, Criterion { name: pasted(40), hint: pasted(200) }))
    expect sheet_of(di, id).criteria[3].name == "a".repeat(40)
  })
}

// The first line is the address, which has an id.
fn look_at(tab: BrowserTab) -> Text { "{tab.title()}\n{tab.screen().cut('\n').1 else ""}" }

fn refusal_of(client: TestClient, call: calls.ExportCall<()>) -> Text {
  _ = client.send(call) catch error { return error.message }
  panic("the call was accepted")
}

// Takes a shortlist from its start to its choice, with the same marks around every text that anyone
// saves, and keeps each screen, refusal and file on the way.
type Tour { marks: Text, shown: List<Text> = [] }

fn Tour.marked(self, text: Str) -> Text { "{@marks}{text}{@marks}" }

fn tour(marks: Str) -> List<Text> {
  var taken = Tour { marks }
  play(() => {
    (rita, ann) =
      (joined("Rita", called: taken.marked("Rita")), joined("Ann", called: taken.marked("Ann")))
    id = taken.score(rita)
    taken.invite(rita, ann, id)
    taken.decide(rita, ann, id)
  })

  taken.shown
}

fn Tour.score(edit self, rita: TestClient) -> Text {
  details = Details { title: @marked("Couriers"), brief: @marked("For May") }
  id = rita.send(Server.shortlists.start(details))
  reach = Criterion { name: @marked("Reach"), hint: @marked("How far"), minimum: 2 }
  rita.send(Server.scoring.add_criterion(id, reach))
  for name in ["Acme", "Bolt"] { add_scored(rita, id, @marked(name), [9, 4, 5, 5]) }
  add_scored(rita, id, @marked("Cedar"), [6, 9, 6, 5])
  add_scored(rita, id, @marked("Dart"), [9, 9, 9, 1])
  change_candidate(rita, id, 3, (edit dart) => { dart.note = @marked("Local") })
  @shown.push(refusal_of(rita, Server.scoring.add_criterion(id, reach)))

  desk = rita.open_tab("/shortlists/{id}")
  for label in ["More", "Edit title and background"] { desk.click(label) }
  @shown.push(look_at(desk))
  desk.type("What are you choosing?", @marked("Vans"))
  desk.click("Save")
  for (pencil, name) in [(".criteria li:last-child", "Range"), (".scores tr:last-child", "Dash")] {
    desk.click(css("{pencil} button"))
    @shown.push(look_at(desk))
    desk.type("Name", @marked(name))
    desk.click("Save")
  }

  @shown.push(look_at(desk))
  for label in ["Open weighting", "Lock the scores"] { desk.click(label) }
  desk.close()
  id
}

fn Tour.invite(edit self, rita: TestClient, ann: TestClient, id: Str) {
  admin = signed_in("admin")
  admin.send(Server.people.invite(@marked("Ed"), "ed@example.com", :member))
  @shown.push(look_at(admin.open_tab("/people")))

  @shown.push(refusal_of(rita, Server.team.invite(id, [@marked("ann")])))
  rita.send(Server.team.invite(id, [@marked("ann@example.com")]))
  @shown.push(look_at(ann.open_tab("/")))
  ann.send(Server.team.accept(id))
}

fn Tour.decide(edit self, rita: TestClient, ann: TestClient, id: Str) {
  weigh(ann, id, [70, 10, 20, 0])
  rita.send(dropping(rita, id, 0, @marked("Withdrew")))
  phone = ann.open_tab("/shortlists/{id}")
  @shown += [look_at(phone), press_download(phone)]

  reveal_now(rita, id)
  for call in [
    dropping(rita, id, 0),
    returning(rita, id, 1),
    returning(rita, id, 3),
    choosing(rita, id, 3),
  ] {
    @shown.push(refusal_of(rita, call))
  }

  rita.send(choosing(rita, id, 2, @marked("Best support")))
  for path in [
    "/",
    "/shortlists/{id}",
    "/shortlists/{id}?tab=scores",
    "/shortlists/{id}?tab=team",
  ] {
    phone.visit(path)
    @shown.push(look_at(phone))
  }

  @shown += [press_download(phone), phone.downloads()[1].name]
}

test "with direction controls in every text, all that's shown is as it is without them" {
  set_time_limit(5m)
  (plain, marked) = (tour(""), tour(direction_controls.join("")))
  for at, text in plain { expect marked[at] == text }
}
