// These tests break each rule in `State.rules` on purpose. The mutations never do, so nothing else
// would notice if a rule were weakened or removed.
import ../share/running { Event }
import ../share/sheet { courier_sheet, with_minimums }

fn couriers(stage: Stage, chosen: Str = "Cedar", reason: Str = "It's local.") -> Shortlist {
  choice = Choice { candidate_id: chosen, reason, made_at: Moment.epoch() }
  Shortlist {
    researcher_id: "rita",
    details: Details { title: "Couriers" },
    stage,
    choice: if stage is :decided { some(choice) } else { none },
  }
}

// The sample's shortlist as it should be once weighting has opened, or reopened.
fn opened() -> Shortlist { Shortlist { ..couriers(:weighting), round: 1 } }

const seat = Seat { joined_at: Moment.epoch() }
const invitation = Invitation { sent_at: Moment.epoch() }

// These tests have no accounts, so this is everyone's address.
const own_address = ""

// Rita is the researcher of the shortlist "s". Ann has weighed it, Bo hasn't, and Cy is invited.
fn sample_state(stage: Stage) -> State {
  var db = State {}
  db.shortlists.insert("s", couriers(stage))
  db.sheets.insert("s", Private("s", courier_sheet()))
  for member_id in ["ann", "bo"] { db.seats.insert(("s", member_id), seat) }
  db.invitations.insert(("s", "cy@example.com"), invitation)
  for user_id in ["rita", "ann", "bo", "di"] { db.addresses.insert(user_id, own_address) }
  put_weights(edit db, "ann", [70, 10, 20])
  db
}

fn put_weights(edit db: State, member_id: Str, weights: Weights) {
  db.weights.put(("s", member_id), Private(member_id, weights))
}

// Returns whether the rules let `user_id` make this edit to the sample.
fn is_allowed(user_id: Str, stage: Stage, role: Int = 0, make_edit: fn(edit State)) -> Bool {
  broken_rule(user_id, sample_state(stage), role, make_edit) is none
}

fn broken_rule(user_id: Str, before: State, role: Int = 0, make_edit: fn(edit State)) -> Text? {
  var after = copy before, tx = saved_state.fake_tx(user_id, Moment.epoch(), role)
  make_edit(edit after)
  saved_state.run_rules(before, after, edit tx)
  "{try tx.broken_rule}"
}

test "only staff can set someone else's name" {
  expect is_allowed("ann", :scoring, db => db.names.put("ann", "Ann"))
  expect not is_allowed("bo", :scoring, db => db.names.put("ann", "Ann"))
  expect is_allowed("bo", :scoring, Role.staff.rank(), db => db.names.put("ann", "Ann"))
}

test "only its researcher changes a shortlist" {
  renamed = Shortlist { ..couriers(:scoring), details: Details { title: "Vans" } }
  expect is_allowed("rita", :scoring, db => db.shortlists.put("s", renamed))
  expect not is_allowed("ann", :scoring, db => db.shortlists.put(each("s", "new"), renamed))
  expect not is_allowed("ann", :scoring, db => db.shortlists.remove("s"))

  handed_over = Shortlist { ..couriers(:scoring), researcher_id: "ann" }
  expect not is_allowed(each("rita", "ann"), :scoring, db => db.shortlists.put("s", handed_over))
}

test "nobody starts more than 200 shortlists, though any that they have can still change" {
  var before = sample_state(:scoring)
  for owned in 1..=201 {
    starting = broken_rule("rita", before, db => db.shortlists.put("new", couriers(:scoring)))
    expect (starting is none) == (owned < 200)
    before.shortlists.put("{owned}", couriers(:scoring))
  }

  expect broken_rule("rita", before, db => move_on(edit db, "s", opened())) is none
}

// Puts the row, and if that opens a round, carries the sample's weights over as it should.
fn move_on(edit db: State, id: Str, moved: Shortlist) {
  if db.shortlists.get(id)?.stage != :weighting and moved.stage is :weighting {
    db.carried_over.put((id, "ann"), ())
  }

  db.shortlists.put(id, moved)
}

fn stages_after(stage: Stage) -> List<Stage> {
  Stage.all.filter(next => {
    moved = if next is :weighting { opened() } else { couriers(next) }
    next != stage and is_allowed("rita", stage, db => move_on(edit db, "s", moved))
  })
}

test "the stages go in order, and a choice is final" {
  expect stages_after(:scoring) == [:weighting]
  expect stages_after(:weighting) == [:comparing, :called_off]
  expect stages_after(:comparing) == [:weighting, :decided, :called_off]
  expect stages_after(:decided).is_empty() and stages_after(:called_off).is_empty()
  expect not is_allowed("rita", :decided, db => db.shortlists.put("s", couriers(:decided, "Acme")))
}

fn rounds_allowed(id: Str, stage: Stage, next: Stage) -> List<Int> {
  [-1, 0, 1, 2].filter(round => {
    is_allowed("rita", stage, db => move_on(edit db, id, Shortlist { ..couriers(next), round }))
  })
}

test "the round goes up by one just when weighting opens" {
  expect rounds_allowed("s", each(:scoring, :comparing), :weighting) == [1]
  expect rounds_allowed(each("s", "new"), :scoring, :scoring) == [0]
  expect rounds_allowed("s", :weighting, each(:weighting, :comparing, :called_off)) == [0]
  expect rounds_allowed("s", :comparing, :decided) == [0]
}

test "someone's weights are in at the reveal, and another shortlist's won't do" {
  var before = sample_state(:weighting)
  before.weights.remove(("s", "ann"))
  before.weights.put(("s2", "ann"), Private<Weights>("ann", [70, 10, 20]))
  expect broken_rule("rita", before, db => db.shortlists.put("s", couriers(:comparing)))
    == "someone's weights are in at the reveal"
}

test "a shortlist is renamed only during scoring" (stage: Stage) {
  details = each(Details { title: "Vans" }, Details { title: "Couriers", brief: "Urgent" })
  renamed = Shortlist { ..couriers(stage), details }
  expect is_allowed("rita", stage, db => db.shortlists.put("s", renamed)) == (stage is :scoring)
}

test "a shortlist is deleted only during scoring" (stage: Stage) {
  expect is_allowed("rita", stage, db => db.shortlists.remove("s")) == (stage is :scoring)
}

test "only the researcher changes scores, and only before weighting opens" (stage: Stage) {
  var rescored = courier_sheet()
  rescored.candidates[0].ratings[0].score = 1
  for user_id in ["rita", "ann"] {
    may = user_id == "rita" and stage is :scoring
    expect is_allowed(user_id, stage, db => db.sheets.put("s", Private("s", rescored))) == may
    expect is_allowed(user_id, stage, db => db.sheets.remove("s")) == may
  }
}

test "an edit keeps each score under its criterion, and the sheet within its limits" {
  var slid = courier_sheet(), short = courier_sheet()
  slid.candidates[2].ratings.swap(0, 1)
  short.criteria.truncate(2)
  wide = Sheet { criteria: List.filled(9, short.criteria[0]) }
  long = Sheet { ..courier_sheet(), candidates: List.filled(13, short.candidates[0]) }
  for bad in [slid, short, wide, long] {
    expect not is_allowed("rita", :scoring, db => db.sheets.put("s", Private("s", bad)))
  }
}

test "weighting opens only when every score is in" {
  var unfinished = courier_sheet()
  unfinished.candidates[1].ratings[2].score = none
  expect not is_allowed("rita", :scoring, db => {
    db.sheets.put("s", Private("s", unfinished))
    move_on(edit db, "s", opened())
  })
}

test "weighting first opens only with two candidates in the running" {
  (minimum, may) = each((6, true), (7, false), (10, false))
  var before = sample_state(:scoring)
  before.sheets.put("s", Private("s", with_minimums([none, minimum, none])))
  expect (broken_rule("rita", before, db => move_on(edit db, "s", opened())) is none) == may
}

test "the choice is one of the candidates" {
  expect not is_allowed("rita", :comparing, db => db.shortlists.put("s", couriers(:decided, "Zed")))
}

fn choices_allowed(before: State, reason: Str) -> List<Text> {
  was = before.shortlists.get("s") else panic("the sample has it")
  courier_sheet().candidates.map(it => copy it.id).filter(chosen => {
    decided = Shortlist {
      ..couriers(:decided, chosen, reason),
      round: was.round,
      drop_log: was.drop_log,
    }

    broken_rule("rita", before, db => db.shortlists.put("s", decided)) is none
  })
}

test "a choice against the weights has a reason, and one that ties for first needs none" {
  var db = sample_state(:comparing)
  expect choices_allowed(db, each("", " \n", "\u{a0}\u{3000}")) == ["Acme"]
  expect choices_allowed(db, "It's local.") == ["Acme", "Bolt", "Cedar"]

  // Together these give Acme 1,180, and Bolt and Cedar 1,380.
  put_weights(edit db, "ann", [60, 0, 40])
  put_weights(edit db, "bo", [0, 60, 40])
  expect choices_allowed(db, "") == ["Bolt", "Cedar"]
}

test "a candidate that's ruled out can't be chosen, and the best of the rest needs no reason" {
  var db = sample_state(:comparing)
  db.sheets.put("s", Private("s", with_minimums([none, 5, none])))
  expect choices_allowed(db, "It's local.") == ["Bolt", "Cedar"]
  expect choices_allowed(db, "") == ["Cedar"]
}

// ## Drops and returns

fn entry(candidate_id: Str, event: Event = :drop("Withdrew")) -> LogEntry {
  LogEntry { candidate_id, event, made_at: Moment.epoch(), round: 1, is_after_reveal: false }
}

// The sample in its first round, with this log.
fn logged(log: List<LogEntry>, stage: Stage = :weighting) -> State {
  var db = sample_state(stage)
  db.shortlists.put("s", Shortlist { ..couriers(stage), round: 1, drop_log: log })
  db
}

fn may_log(before: State, added: LogEntry, user_id: Str = "rita") -> Bool {
  var row = before.shortlists.get("s") else panic("the sample has it")
  row.drop_log.push(added)
  broken_rule(user_id, before, db => db.shortlists.put("s", row)) is none
}

test "only the researcher drops and returns, and never once the shortlist has closed" {
  stage = each(Stage.weighting, Stage.comparing, Stage.decided, Stage.called_off)
  added = LogEntry {
    ..each(entry("Bolt"), entry("Acme", :bring_back)),
    is_after_reveal: stage is not :weighting,
  }

  expect may_log(logged([entry("Acme")], stage), added) == (stage is :weighting | :comparing)
  expect not may_log(logged([entry("Acme")], stage), added, "ann")
}

test "the log gives the true time and round, and whether any weights had been revealed" {
  expect not may_log(logged([]), LogEntry { ..entry("Bolt"), made_at: Moment.epoch() + 1s })
  expect not may_log(logged([]), LogEntry { ..entry("Bolt"), round: 2 })
  expect not may_log(logged([]), LogEntry { ..entry("Bolt"), is_after_reveal: true })
  expect not may_log(logged([], :comparing), entry("Bolt"))

  var reopened = logged([])
  reopened.shortlists.put("s", Shortlist { ..opened(), round: 2 })
  is_after_reveal = each(false, true)
  expect may_log(reopened, LogEntry { ..entry("Bolt"), round: 2, is_after_reveal })
    == is_after_reveal
}

test "no line of the log is edited or removed, and adding one does nothing else" {
  (out, back) = (entry("Acme"), entry("Acme", :bring_back))
  for changed in [
    Shortlist { ..opened(), drop_log: [] },
    Shortlist { ..opened(), drop_log: [back] },
    Shortlist { ..opened(), drop_log: [entry("Acme", :drop("Too slow")), back] },
    Shortlist { ..opened(), drop_log: [out, back], stage: :comparing },
  ] {
    expect broken_rule("rita", logged([out]), db => db.shortlists.put("s", changed)) is not none
  }
}

test "a drop has a reason and takes from the running, and a return undoes one" {
  var db = logged([entry("Cedar"), entry("Cedar", :bring_back)])
  db.sheets.put("s", Private("s", with_minimums([none, 5, none])))
  expect may_log(db, entry(each("Bolt", "Cedar")))
  expect not may_log(db, entry("Bolt", :drop(each("", " \u{200b}"))))
  for id in ["Acme", "Zed"] { expect not may_log(db, entry(id)) }
  for id in ["Acme", "Bolt", "Cedar"] { expect not may_log(db, entry(id, :bring_back)) }
  expect not may_log(logged([entry("Acme")]), entry("Acme"))
}

test "a shortlist has up to 24 drops" {
  var log = List<LogEntry>()
  for made in 0..=24 {
    expect may_log(logged(log), entry("Bolt")) == (made < 24)
    expect may_log(logged(log + [entry("Bolt")]), entry("Bolt", :bring_back))
    log += [entry("Bolt"), entry("Bolt", :bring_back)]
  }
}

test "the last candidate in the running stays in it" {
  expect not may_log(logged([entry("Acme"), entry("Bolt")]), entry("Cedar"))
}

test "a dropped candidate can't be chosen, and the best of the rest needs no reason" {
  before = logged([entry("Acme")], :comparing)
  (reason, allowed) = each(("It's local.", "Bolt Cedar"), ("", "Cedar"))
  expect choices_allowed(before, reason).join(" ") == allowed
}

// ## The team

test "only the researcher invites, and only the invited join" {
  expect is_allowed("rita", :scoring, db => db.invitations.put(("s", "di@example.com"), invitation))
  expect not is_allowed(
    "ann",
    :scoring,
    db => db.invitations.put(("s", "di@example.com"), invitation),
  )
  expect not is_allowed("ann", :scoring, db => db.invitations.remove(("s", "cy@example.com")))
  expect not is_allowed(each("di", "rita"), :scoring, db => db.seats.put(("s", "di"), seat))
}

test "whoever starts or joins a team has their own account's address saved" {
  expect not is_allowed("bo", :scoring, db => db.addresses.put("bo", "ann@example.com"))
  expect not is_allowed("bo", :scoring, db => db.addresses.remove("bo"))

  var before = sample_state(:scoring)
  before.invitations.put(("s", own_address), invitation)
  (is_joining, is_saved) = (each(false, true), each(false, true))
  broken = broken_rule("ed", before, db => {
    if is_joining {
      db.seats.put(("s", "ed"), seat)
    } else {
      db.shortlists.put("new", Shortlist { ..couriers(:scoring), researcher_id: "ed" })
    }

    if is_saved { db.addresses.put("ed", own_address) }
  })

  expect (broken is none) == is_saved
}

test "a seat is only given up or taken away while it has no weights" {
  expect is_allowed("rita", :weighting, db => unseat(edit db, "bo", :removed))
  expect is_allowed("bo", :weighting, db => unseat(edit db, "bo", :left))
  expect not is_allowed("ann", :weighting, db => unseat(edit db, "bo", :removed))
  expect not is_allowed("rita", :weighting, db => unseat(edit db, "ann", :removed))
  expect not is_allowed("ann", :weighting, db => unseat(edit db, "ann", :left))
}

fn unseat(edit db: State, member_id: Str, exit: Exit, round: Int = 0) {
  db.seats.remove(("s", member_id))
  db.departures.put(("s", member_id), Departure { exit, round })
}

test "from the opening of weighting, whoever goes is listed, with how and when" {
  expect is_allowed(each("rita", "bo"), :scoring, db => db.seats.remove(("s", "bo")))
  expect not is_allowed("rita", :scoring, db => unseat(edit db, "bo", :removed))

  stage = each(Stage.weighting, Stage.comparing)
  expect not is_allowed(each("rita", "bo"), stage, db => db.seats.remove(("s", "bo")))
  expect not is_allowed("rita", stage, db => unseat(edit db, "bo", :left))
  expect not is_allowed("bo", stage, db => unseat(edit db, "bo", :removed))
  expect not is_allowed("rita", stage, db => unseat(edit db, "bo", :removed, round: 1))
  expect not is_allowed("rita", stage, db => unseat(edit db, "stranger", :removed))
}

test "a departure stays as it is until that same account rejoins" {
  var before = sample_state(:weighting)
  unseat(edit before, "bo", :removed)
  before.invitations.put(("s", own_address), invitation)
  expect broken_rule(each("rita", "bo"), before, db => db.departures.remove(("s", "bo")))
    is not none
  expect broken_rule("bo", before, db => unseat(edit db, "bo", :left)) is not none
  expect broken_rule("bo", before, db => db.seats.put(("s", "bo"), seat)) is not none
  for joiner in ["bo", "di"] {
    broken = broken_rule(joiner, before, db => {
      db.seats.put(("s", joiner), seat)
      db.departures.remove(("s", "bo"))
    })

    expect (broken is none) == (joiner == "bo")
  }
}

test "a decided or called-off shortlist's team never changes" (stage: Stage) {
  is_open = stage is :scoring | :weighting | :comparing
  expect is_allowed("rita", stage, db => db.seats.remove(("s", "bo"))) == (stage is :scoring)
  (user_id, exit) = each(("rita", Exit.removed), ("bo", Exit.left))
  expect is_allowed(user_id, stage, db => unseat(edit db, "bo", exit))
    == (stage is :weighting | :comparing)
  expect is_allowed("rita", stage, db => db.invitations.remove(("s", "cy@example.com"))) == is_open
  expect is_allowed("rita", stage, db => db.invitations.put(("s", "di@example.com"), invitation))
    == is_open

  var before = sample_state(stage)
  before.invitations.put(("s", own_address), invitation)
  expect (broken_rule("di", before, db => db.seats.put(("s", "di"), seat)) is none) == is_open
}

test "members control only their own weights, and only while weighting is open" (stage: Stage) {
  expect is_allowed("ann", stage, db => put_weights(edit db, "ann", [0, 0, 100]))
    == (stage is :weighting)
  expect is_allowed("ann", stage, db => db.weights.remove(("s", "ann"))) == (stage is :weighting)
  for other in ["rita", "bo"] {
    expect not is_allowed(other, stage, db => put_weights(edit db, "ann", [0, 0, 100]))
    expect not is_allowed(other, stage, db => db.weights.remove(("s", "ann")))
  }

  for seatless in ["rita", "cy"] {
    expect not is_allowed(seatless, stage, db => put_weights(edit db, seatless, [0, 0, 100]))
  }
}

test "a new round carries all weights over, and nothing else carries any" {
  expect is_allowed("rita", :comparing, db => move_on(edit db, "s", opened()))
  expect not is_allowed("rita", :comparing, db => db.shortlists.put("s", opened()))
  expect not is_allowed("rita", :comparing, db => {
    move_on(edit db, "s", opened())
    db.carried_over.put(("s", "bo"), ())
  })

  expect not is_allowed(
    each("rita", "ann"),
    :weighting,
    db => db.carried_over.put(("s", "ann"), ()),
  )
}

test "weights are carried over until their own member acts, while weighting is open" (
  stage: Stage,
) {
  var before = sample_state(stage)
  before.carried_over.put(("s", "ann"), ())
  for user_id in ["rita", "ann", "bo"] {
    expect (broken_rule(user_id, before, db => db.carried_over.remove(("s", "ann"))) is none)
      == (user_id == "ann" and stage is :weighting)
  }

  expect broken_rule("ann", before, db => put_weights(edit db, "ann", [0, 0, 100])) is not none
  expect broken_rule("ann", before, db => db.weights.remove(("s", "ann"))) is not none
}

test "the researcher has no weights, even if they've somehow got a seat" {
  var before = sample_state(:weighting)
  before.seats.put(("s", "rita"), seat)
  expect broken_rule("rita", before, db => put_weights(edit db, "rita", [0, 0, 100]))
    == "members control only their own weights, and only while weighting is open"
}

// The board couldn't read them, so they'd show as in and yet not be counted.
test "weights can't be saved under another owner" {
  misfiled = Private<Weights>("ann", [0, 0, 100])
  expect not is_allowed("bo", :weighting, db => db.weights.put(("s", "bo"), misfiled))
}

test "weights cover every criterion, and add up to one hundred" {
  expect not is_allowed("bo", :weighting, db => put_weights(edit db, "bo", [50, 50]))
  expect Weights.of([50, 30, each(19, 21)]) is none
}
