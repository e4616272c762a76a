// The totals are worked out beside `weighed_team`.
import tasks
import server/scenarios { TestClient }
import ./account { joined }
import ./board { Board }
import ./main { play }
import ./scoring { scored_shortlist, set_minimums, sheet_of }
import ./shortlists
import ./stages { Team, seen_now, weighed_team, weighting_team }

with scenarios

const acme = 0
const bolt = 1
const cedar = 2

pub fn dropping(
  client: TestClient,
  id: Str,
  position: Int,
  reason: DropReason = "Withdrew its bid",
) -> calls.ExportCall<()> {
  Server.drops.drop(id, sheet_of(client, id).candidates[position].id, reason)
}

pub fn returning(client: TestClient, id: Str, position: Int) -> calls.ExportCall<()> {
  Server.drops.bring_back(id, sheet_of(client, id).candidates[position].id)
}

test "nothing is dropped during scoring" {
  play(() => {
    rita = joined("Rita")
    id = scored_shortlist(rita)
    expect rita.send(dropping(rita, id, bolt)) fails e
      and e.message == "Weighting hasn't opened yet."
  })
}

test "only the researcher drops, with a reason, one that's in the running and isn't the last" {
  play(() => {
    Team { id, rita, ann, .. } = weighed_team(support_minimum: 5)
    before = ann.send(Server.board.get(id))
    var too_long = dropping(rita, id, bolt, "é".repeat(200))
    too_long.body = too_long.body.replace(`é"`, `éé"`)
    for (call, message) in [
      (dropping(rita, id, acme), "Acme is already out of the running."),
      (returning(rita, id, acme), "Acme is ruled out by a minimum, which is locked."),
      (returning(rita, id, bolt), "Bolt is already in the running."),
      (dropping(rita, id, bolt, "   "), "Tell the team why."),
      (dropping(rita, id, bolt, "\u{200b}"), "Tell the team why."),
      (too_long, "Keep the reason to 200 characters."),
      (Server.drops.drop(id, "Zed", "Who?"), "That isn't one of the candidates."),
    ] {
      expect rita.send(call) fails e and e.message == message
    }

    expect ann.send(dropping(ann, id, bolt)) fails e and e.kind is :forbidden
    expect ann.send(Server.board.get(id)) == before

    rita.send(dropping(rita, id, bolt, "é".repeat(200)))
    expect ann.send(returning(ann, id, bolt)) fails e and e.kind is :forbidden
    expect rita.send(dropping(rita, id, cedar)) fails e
      and e.message
        == "Cedar is the last one in the running. If it won't do, call the shortlist off."
    after = ann.send(Server.board.get(id))
    expect after.standings == [:ruled_out([1]), :dropped("é".repeat(200)), :running]
    expect Board { ..after, standings: before.standings, drop_log: [] } == before
  })
}

test "a shortlist allows 24 drops, and returns don't count" {
  play(() => {
    Team { id, rita, ann, .. } = weighting_team(support_minimum: 5)
    (out, back) = (dropping(rita, id, bolt), returning(rita, id, bolt))
    for _ in 0..24 {
      rita.send(out)
      rita.send(back)
    }

    for position in [bolt, cedar] {
      expect rita.send(dropping(rita, id, position)) fails e and e.message.contains("24 drops")
    }

    expect ann.send(Server.board.get(id)).drop_log.size == 48
  })
}

test "a copy keeps the minimums and every candidate, and has no drops" {
  play(() => {
    Team { id, rita, ann, .. } = weighting_team(support_minimum: 5)
    rita.send(dropping(rita, id, bolt))
    rita.send(Server.stages.call_off(id, seen_now(rita, id)))
    expect rita.send(returning(rita, id, bolt)) fails e and e.message.contains("called off")

    copy_id = rita.send(Server.shortlists.start_again(id))
    copied = rita.send(Server.board.get(copy_id))
    expect copied.sheet == sheet_of(rita, id) and copied.drop_log.is_empty()
    expect copied.standings == [:ruled_out([1]), :running, :running]
    set_minimums(rita, copy_id, [none, none])
    expect rita.send(Server.board.get(copy_id)).standings == [:running, :running, :running]

    original = ann.send(Server.board.get(id))
    expect original.standings == [:ruled_out([1]), :dropped("Withdrew its bid"), :running]
    expect original.drop_log.size == 1
  })
}

test "if the last two are dropped at once, one stays in the running" {
  play(() => {
    Team { id, rita, .. } = weighting_team(support_minimum: 5)
    racing = [dropping(rita, id, bolt), dropping(rita, id, cedar)]
    simulate(only: [], () => {
      is_saved = tasks.map_index(2, at => rita.post_call(racing[at]).status() == 200)
      standings = rita.send(Server.board.get(id)).standings
      expect is_saved[0] != is_saved[1]
      expect standings[1..].map(it => it is not :running) == is_saved
    })
  })
}
