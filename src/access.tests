import calls { Edit, Seen }
import server/access_test { Customer }
import server/scenarios { TestClient, anonymous }
import server/two_worlds
import ../share/sheet { Candidate, Criterion, Sheet }
import ./account { joined, signed_in }
import ./helpers/couriers { Team, scored_shortlist, weighting_team }
import ./helpers/moves {
  choosing, dropping, first_save, lock_scores, member_id_of, points_of, reopen_now, returning,
  reveal_now, seated, seen_now, sheet_of, weigh,
}
import ./main { play }
import ./people { invited }
import ./scoring
import ./stages
import ./team
import ./weighing

// This fails if a user can see or change what's another's, or use what's only for staff. It finds
// each export by itself.
test "each route keeps users apart" with scenarios {
  set_time_limit(5m)
  access_test.run(play, set_up_users, [
    :shared("/_calls/account/join"),
    :shared("/_calls/reset/*"),
  ])
}

// Each of the next tests plays a scene twice, changing only a secret, and fails if any route then
// sends an outsider something different.
test "only staff can tell the address of someone who is on no team" with scenarios {
  set_time_limit(5m)
  two_worlds.run(play, worlds => {
    (admin, (bo, _)) = (signed_in("admin"), invited("bo"))
    _ = worlds.secretly_either(
      owner: admin,
      outsiders: [copy bo, anonymous()],
      () => admin.post_call(Server.people.invite("Ann", "ann@example.com", :member)),
      () => admin.post_call(Server.people.invite("Ann", "amy@example.com", :member)),
    )

    id = scored_shortlist(bo)
    try_edits([bo, anonymous()], id, sheet_of(bo, id))
  })
}

test "while weighting is open, nobody else can tell what a member's weights are" with scenarios {
  set_time_limit(5m)
  two_worlds.run(
    play,
    worlds => {
      Team { id, rita, ann, bo, .. } = weighting_team()
      weigh(bo, id, [10, 30, 60])
      outsiders = [copy rita, bo, signed_in("admin")]
      _ = worlds.secretly_either(
        owner: ann,
        outsiders: outsiders,
        () => ann.post_call(first_save(id, [100, 0, 0])),
        () => ann.post_call(first_save(id, [0, 0, 100])),
      )

      // If this asked for a reason in just one world, it would tell Rita who is winning.
      _ = rita.post_call(choosing(rita, id, 0))

      // Nor may dropping one of Ann's two possible favorites, or the last one in the running.
      for position in 0..3 { _ = rita.post_call(dropping(rita, id, position)) }
      rita.send(returning(rita, id, 1))
      try_edits(outsiders, id, sheet_of(rita, id))
    },
    except: ["POST /_calls/stages/reveal_weights"],
  )
}

test "in a new round, nobody else can tell whether a member's points changed" with scenarios {
  set_time_limit(5m)
  two_worlds.run(
    play,
    worlds => {
      (id, rita, ann) = weighting_pair()
      weigh(ann, id, [70, 10, 20])
      reveal_now(rita, id)
      reopen_now(rita, id)
      earlier = points_of(ann, id)
      _ = worlds.secretly_either(
        owner: ann,
        outsiders: [copy rita],
        () => ann.post_call(Server.weighing.save(id, Edit.of(earlier, earlier))),
        () => ann.post_call(Server.weighing.save(id, Edit.of(earlier, [0, 0, 100]))),
      )

      try_edits([copy rita], id, sheet_of(rita, id))
    },
    except: ["POST /_calls/stages/reveal_weights"],
  )
}

test "a stranger, an admin and an invitee can't tell what's on a score sheet" with scenarios {
  set_time_limit(5m)
  two_worlds.run(play, worlds => {
    (rita, ann, mal) = (joined("Rita"), joined("Ann"), joined("Mal"))
    id = scored_shortlist(rita)
    rita.send(Server.team.invite(id, ["ann@example.com"]))
    sheet = sheet_of(rita, id)
    candidates = sheet.candidates
    outsiders = [ann, mal, signed_in("admin"), anonymous()]
    _ = worlds.secretly_either(
      owner: rita,
      outsiders: outsiders,
      () => rita.post_call(Server.scoring.remove_candidate(id, Seen.of(candidates[0]))),
      () => rita.post_call(Server.scoring.remove_candidate(id, Seen.of(candidates[1]))),
    )

    // Trying to edit a candidate mustn't tell them whether it's there.
    try_edits(outsiders, id, sheet)
  })
}

test "weights that were never revealed stay hidden once a shortlist is called off" with scenarios {
  set_time_limit(5m)
  two_worlds.run(play, worlds => {
    (id, rita, ann) = weighting_pair()
    _ = worlds.secretly_either(
      owner: ann,
      outsiders: [copy rita],
      () => ann.post_call(first_save(id, [100, 0, 0])),
      () => ann.post_call(first_save(id, [0, 0, 100])),
    )

    rita.send(Server.stages.call_off(id, seen_now(rita, id)))
    try_edits([copy rita], id, sheet_of(rita, id))
  })
}

test "after the reveal, an admin and an invitee still can't tell anyone's weights" with scenarios {
  set_time_limit(5m)
  two_worlds.run(play, worlds => {
    (id, rita, ann) = weighting_pair()
    outsiders = [joined("Bo"), signed_in("admin")]
    rita.send(Server.team.invite(id, ["bo@example.com"]))
    _ = worlds.secretly_either(
      owner: ann,
      outsiders: outsiders,
      () => ann.post_call(first_save(id, [100, 0, 0])),
      () => ann.post_call(first_save(id, [0, 0, 100])),
    )

    reveal_now(rita, id)
    try_edits(outsiders, id, sheet_of(rita, id))
  })
}

test "a stranger, an admin and an invitee can't tell what was dropped, or why" with scenarios {
  set_time_limit(5m)
  two_worlds.run(play, worlds => {
    (id, rita, _) = weighting_pair()
    outsiders = [joined("Mal"), joined("Bo"), signed_in("admin")]
    rita.send(Server.team.invite(id, ["bo@example.com"]))
    (one, other) = (dropping(rita, id, 0, "Went bust"), dropping(rita, id, 1, "Too slow"))
    _ = worlds.secretly_either(
      owner: rita,
      outsiders: outsiders,
      () => rita.post_call(one),
      () => rita.post_call(other),
    )

    for call in [one, returning(rita, id, 0)] {
      for outsider in outsiders { _ = outsider.post_call(call) }
    }

    try_edits(outsiders, id, sheet_of(rita, id))
  })
}

test "a member can't tell which addresses are invited" with scenarios {
  set_time_limit(5m)
  two_worlds.run(play, worlds => {
    (id, rita, ann) = weighting_pair()
    _ = worlds.secretly(
      owner: rita,
      outsiders: [copy ann],
      () => rita.post_call(Server.team.invite(id, ["bo@example.com"])),
    )

    _ = ann.post_call(Server.team.withdraw_invitation(id, "bo@example.com"))
    try_edits([copy ann], id, sheet_of(ann, id))
    weigh(ann, id, [70, 10, 20])
    ann.send(Server.weighing.take_back(id, Seen.of(points_of(ann, id))))
  })
}

test "a stranger, an invitee and a former member can't tell a team's addresses" with scenarios {
  set_time_limit(5m)
  two_worlds.run(
    play,
    worlds => {
      (id, rita, ann) = weighting_pair()
      (bo, other_bo) = (joined("Bo"), joined("bo2", called: "Bo"))
      rita.send(Server.team.invite(id, ["bo@example.com", "bo2@example.com", "ed@example.com"]))
      ann.send(Server.team.leave(id))
      outsiders = [joined("Mal"), joined("Ed"), ann]
      _ = worlds.secretly_either(
        owner: rita,
        outsiders: outsiders,
        () => bo.post_call(Server.team.accept(id)),
        () => other_bo.post_call(Server.team.accept(id)),
      )

      try_edits(outsiders, id, sheet_of(rita, id))
    },
    except: ["POST /_calls/team/accept"],
  )
}

test "inviting an address doesn't tell the researcher whether it has an account" with scenarios {
  set_time_limit(5m)
  two_worlds.run(play, worlds => {
    (rita, admin) = (joined("Rita"), signed_in("admin"))
    id = scored_shortlist(rita)
    _ = worlds.secretly_either(
      owner: admin,
      outsiders: [copy rita],
      () => admin.post_call(Server.people.invite("José", "josÉ@example.com", :member)),
      () => admin.post_call(Server.people.invite("José", "rené@example.com", :member)),
    )

    rita.send(Server.team.invite(id, ["JOSé@example.com"]))
    try_edits([copy rita], id, sheet_of(rita, id))
  })
}

// Weighting is open, and Ann is Rita's only member.
fn weighting_pair() -> (Text, TestClient, TestClient) {
  rita = joined("Rita")
  id = scored_shortlist(rita)
  ann = seated(rita, id, "Ann")
  lock_scores(rita, id)
  (id, rita, ann)
}

// `two_worlds` can't make up these calls by itself.
fn try_edits(outsiders: [TestClient], id: Str, sheet: Sheet) {
  (price, acme) = (sheet.criteria[0], sheet.candidates[0])
  for outsider in outsiders {
    _ = outsider.post_call(Server.stages.open_weighting(id, Seen.of(sheet)))
    _ = outsider.post_call(Server.scoring.add_criterion(id, price))
    _ = outsider.post_call(Server.scoring.edit_criterion(id, price.id, Edit.of(price, price)))
    _ = outsider.post_call(Server.scoring.edit_candidate(id, acme.id, Edit.of(acme, acme)))
  }
}

// List what a lower role may use after `except`, so that a route that's added later is refused too.
const only_for_admins = """
  /_calls/people/* except /_calls/people/list /_calls/people/invite /_calls/people/withdraw
  /_calls/people/set_disabled
  """

// This is called for each of two users, on one server. If the test can't make an export work, it
// prints a line to add here, and a release waits for that.
fn set_up_users(name: Str) -> Customer {
  (user, signed_out, admin) = (joined(name), joined("old-{name}"), signed_in("admin"))
  expect signed_out.post("/_calls/sign_out", "").status() == 204
  ((clerk, _), (leaver, leaver_id)) =
    (invited("clerk-{name}", :staff), invited("left-{name}", :staff))
  id = scored_shortlist(user, "{name} scoring")
  (member, spare) = (seated(user, id, "member-{name}"), seated(user, id, "spare-{name}"))
  removal = user.new_call(Server.team.remove(id, member_id_of(user, id, "spare-{name}")))
  edit_sheet(user, id, name)
  add_later_stages(user, member, name)
  Customer {
    people: [user, member, copy spare],
    staff: [copy admin, copy clerk],  // They may see every user's data.
    staff_only: ["/_calls/people/*"],
    refused: [(signed_out, "/_calls/account/my_name"), (clerk, only_for_admins)],
    leavers: [
      (leaver, admin.new_call(Server.people.set_disabled(leaver_id, true))),
      (spare, removal),
    ],
  }
}

fn edit_sheet(researcher: TestClient, id: Str, name: Str) {
  sheet = sheet_of(researcher, id)
  (price, acme) = (sheet.criteria[0], sheet.candidates[0])
  _ = researcher.send(Server.scoring.edit_criterion(id, price.id, Edit.of(price, Criterion {
    ..price,
    hint: "{name} hint",
    minimum: 2,
  })))

  _ = researcher.send(Server.scoring.edit_candidate(id, acme.id, Edit.of(acme, Candidate {
    ..acme,
    note: "{name} note",
  })))

  researcher.send(Server.scoring.remove_candidate(id, Seen.of(sheet.candidates[2])))
}

// Leaves a shortlist at each later stage, and makes the calls that the test can't find by itself.
fn add_later_stages(researcher: TestClient, member: TestClient, name: Str) {
  offered = scored_shortlist(member, "{name} offered")
  member.send(Server.team.invite(offered, ["{name}@example.com", "typo-{name}@example.com"]))
  member.send(Server.team.withdraw_invitation(offered, "typo-{name}@example.com"))

  ids = List.filled_by(4, n => scored_shortlist(researcher, "{name} {n}"))
  for id in ids {
    researcher.send(Server.team.invite(id, ["member-{name}@example.com"]))
    member.send(Server.team.accept(id))
    lock_scores(researcher, id)
    weigh(member, id, [70, 10, 20])
    reveal_now(researcher, id)
  }

  researcher.send(dropping(researcher, ids[2], 1, "{name} drop"))
  researcher.send(returning(researcher, ids[2], 1))
  researcher.send(Server.stages.call_off(ids[3], seen_now(researcher, ids[3])))
  researcher.send(choosing(researcher, ids[0], 2, "{name} reason"))
  reopen_now(researcher, ids[1])
  member.send(Server.weighing.take_back(ids[1], Seen.of(points_of(member, ids[1]))))
}
