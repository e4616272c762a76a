// These tests break each rule in `State.rules` on purpose. The mutations never do, so nothing else
// would notice if a rule were weakened or removed. The same works for a rule that you add.

fn couriers() -> Shortlist {
  Shortlist { researcher_id: "rita", details: Details { title: "Couriers" } }
}

// Returns whether the rules let `user_id` make this edit, starting from a State in which Rita has
// one shortlist.
fn is_allowed(user_id: Str, role: Int = 0, make_edit: fn(edit State)) -> Bool {
  var before = State {}
  before.shortlists.insert("s", couriers())
  var after = copy before, tx = saved_state.fake_tx(user_id, Moment.epoch(), role)
  make_edit(edit after)
  saved_state.run_rules(before, after, edit tx)
  tx.broken_rule is none  // It's an Error, whose text() is the rule's message, or else its name.
}

test "only staff can set someone else's name" {
  expect is_allowed("ann", current => current.names.put("ann", "Ann"))
  expect not is_allowed("bo", current => current.names.put("ann", "Ann"))
  expect is_allowed("bo", Role.staff.rank(), current => current.names.put("ann", "Ann"))
}

test "only its researcher changes a shortlist" {
  renamed = Shortlist { ..couriers(), details: Details { title: "Vans" } }
  expect is_allowed("rita", db => db.shortlists.put("s", renamed))
  expect not is_allowed("ann", db => db.shortlists.put(each("s", "new"), renamed))
  expect not is_allowed("ann", db => db.shortlists.remove("s"))

  handed_over = Shortlist { ..couriers(), researcher_id: "ann" }
  expect not is_allowed(each("rita", "ann"), db => db.shortlists.put("s", handed_over))
}
