// Recording the choice, and the record that stays.
import calls { Seen }
import drafts
import editing { Draft }
import icons { Icon }
import locale
import widgets/dialog
import ../../share/visible
import ../../src/board { Board, ChoiceBasis, RecordedChoice }
import ../../src/results { Results }
import ../../src/stages
import ./layout { FormButtons }
import ./standings { OutBadge }

// These are one draft, so that a reason never comes back beside another candidate.
data Pick { candidate_id: Text, reason: stages.Reason }

pub view ChoiceDialog(board: Board, results: Results, seen: Seen<ChoiceBasis>, on.close) {
  live candidates = board.sheet.candidates

  // Nothing is picked for them if there's a tie.
  var draft = Draft<Pick>.blank().preset((edit new) => {
    if results.winners is [only] { new.candidate_id.set(board.sheet.candidates[only].id) }
  })

  live picked: Text = @draft.candidate_id.text()
  live needs_reason =
    not @picked.is_empty() and not results.winners.any(at => @candidates[at].id == @picked)

  fn record(pick: Pick) {
    await Server.stages.record_choice(board.id, seen, pick.candidate_id, pick.reason)
  }

  <dialog.Dialog aria-label="Record the choice" on.close={on.close()}>
    <form
      edits={edit @draft}
      key={board.id}
      on.submit={
        await record(form)
        form.reset()
      }
    >
      <h2>"Which did you choose?"</h2>
      <fieldset aria-label="Candidates">
        for at, candidate in @candidates {
          <div class="row">
            <label>
              <input
                type="radio"
                name="picked"
                value={candidate.id}
                checked={edit @draft.candidate_id}
                disabled={board.standings[at] is not :running}
                required
              />
              {candidate.name}
            </label>
            <OutBadge standing={board.standings[at]}/>
            if results.winners.has(at) {
              <span class="badge success">
                if results.winners.size > 1 { "Tied for first" } else { "Team's favorite" }
              </span>
            }
          </div>
        }
      </fieldset>
      <label>
        if @needs_reason { "Why go against the weights?" } else { "Reason (optional)" }
        <textarea value={edit @draft.reason}></textarea>
      </label>
      <p class="muted">"This is final, and the whole team will see it."</p>
      <drafts.Autosave name="choice in round {board.progress.round}"/>
      <FormButtons submit="Record it" on.cancel={on.close()}/>
    </form>
  </dialog.Dialog>
}

pub view ChoiceRecord(board: Board, choice: RecordedChoice, researcher: Text) {
  <div class="callout choice">
    <Icon name={icons.badge_check}/>
    <div class="stack">
      <h2 class="headline">"{choice.candidate} was chosen"</h2>
      if visible.has_ink(choice.reason) { <p class="prose-text">{choice.reason}</p> }
      for at, candidate in board.sheet.candidates {
        if board.standings[at] is :dropped(reason) {
          <p class="dropped">"{candidate.name} was dropped: {reason}"</p>
        }
      }
      <small>
        "Recorded by {researcher} on {locale.date_time(choice.made_at)}. "
        if choice.follows_weights {
          "It follows the combined weights."
        } else {
          <strong>"It goes against the combined weights."</strong>
        }
      </small>
    </div>
  </div>
}
