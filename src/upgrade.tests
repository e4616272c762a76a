// Shortlists that an earlier release saved. It didn't mark weights as carried over, and took texts
// that today's refuses.
import calls { Edit }
import test_tabs
import server/scenarios
import ../share/running { LogEntry }
import ../share/sheet { courier_sheet }
import ./account { signed_in }
import ./board
import ./helpers/earlier_release { EarlierData, titled, upgrade_from }
import ./helpers/moves {
  change_candidate, choosing, lock_scores, reopen_now, reveal_now, set_minimums, sheet_of, weigh,
}
import ./helpers/screens { count_shown, file_of }
import ./shortlists
import ./state { Choice, Details, Shortlist }

with scenarios
with test_tabs

fn in_second_round() -> u8 {
  shortlist = Shortlist { ..titled("Couriers"), stage: :weighting, round: 2 }
  upgrade_from(EarlierData { shortlist, member_weights: [70, 10, 20] })
}

test "an earlier release's weights count as saved in the current round, and then carry over" {
  scenarios.run(in_second_round, () => {
    (rita, ann) = (signed_in("Rita"), signed_in("Ann"))
    expect count_shown(rita.open_tab("/shortlists/s")) == "Round 2. Weights are in from 1 of 1."
    expect not ann.open_tab("/").is_visible("Waiting for your weights")

    reveal_now(rita, "s")
    reopen_now(rita, "s")
    expect count_shown(rita.open_tab("/shortlists/s"))
      == "Round 3. Weights are in from 0 of 1, with 1 carried over."
    expect ann.open_tab("/").is_visible("Waiting for your weights")
  })
}

const blank = "\u{2800}"

fn with_blank_names() -> u8 {
  var sheet = courier_sheet()
  sheet.criteria[1].name = blank
  sheet.candidates[1].name = "Acme{blank}"
  upgrade_from(EarlierData { shortlist: titled(blank), sheet, member_name: blank })
}

test "a shortlist with blank and matching names can be edited, copied and taken to its choice" {
  scenarios.run(with_blank_names, () => {
    (rita, ann) = (signed_in("Rita"), signed_in("Ann"))
    details = Details { title: blank }
    _ = rita.send(Server.shortlists.rename("s", Edit.of(details, Details {
      ..details,
      brief: "Soon",
    })))

    set_minimums(rita, "s", [none, 2])
    change_candidate(rita, "s", 0, (edit acme) => { acme.ratings[0].score = 10 })
    expect sheet_of(rita, rita.send(Server.shortlists.start_again("s"))) == sheet_of(rita, "s")

    lock_scores(rita, "s")
    weigh(ann, "s", [70, 10, 20])
    reveal_now(rita, "s")
    rita.send(choosing(rita, "s", 0))
    expect file_of(ann, "s").ends_with("Combined,70,10,20,840,590,630,Acme\r\n")
  })
}

fn with_blank_reasons() -> u8 {
  made_at = Moment.epoch()
  drop = LogEntry {
    candidate_id: "Bolt",
    event: :drop(blank),
    made_at,
    round: 1,
    is_after_reveal: true,
  }

  choice = Choice { candidate_id: "Cedar", reason: blank, made_at }
  shortlist = Shortlist {
    ..titled("Couriers"),
    stage: :decided,
    round: 1,
    choice,
    drop_log: [drop],
  }

  upgrade_from(EarlierData { shortlist, member_weights: [70, 10, 20] })
}

test "a drop and a choice whose reasons are blank still stand" {
  scenarios.run(with_blank_reasons, () => {
    tab = signed_in("Ann").open_tab("/shortlists/s")
    expect tab.is_visible("Cedar was chosen") and tab.is_visible("Bolt was dropped: {blank}")
  })
}

// The title, the member's name and a criterion's are nothing but controls.
fn with_direction_controls() -> u8 {
  var sheet = courier_sheet()
  sheet.criteria[1].name = "\u{2067}"
  sheet.candidates[0].name = "Acme\u{202e}"
  upgrade_from(EarlierData { shortlist: titled("\u{202e}"), sheet, member_name: "\u{202b}" })
}

test "direction controls that were saved earlier aren't shown, and hold nothing up" {
  scenarios.run(with_direction_controls, () => {
    (rita, ann) = (signed_in("Rita"), signed_in("Ann"))
    details = rita.send(Server.board.get("s")).details
    _ = rita.send(Server.shortlists.rename("s", Edit.of(details, Details {
      ..details,
      brief: "Soon",
    })))

    lock_scores(rita, "s")
    weigh(ann, "s", [70, 10, 20])
    reveal_now(rita, "s")
    expect rita.open_tab("/shortlists/s").is_visible("Acme is the team's favorite")
    expect file_of(ann, "s")
      .contains("Weights,Price,{blank},Speed,Acme,Bolt,Cedar,Favorite\r\n,70,")
  })
}
